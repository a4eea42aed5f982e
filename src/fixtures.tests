// Small shifts for the tests.
import random
import ./cars
import ./line_file
import ./shift { Shift }
import ./simulation { Simulator }

// The line file for a line that moves 0.1 m/s, with a car each minute.
pub fn line_of(entries: Str, variation: Int = 0) -> Text {
  "line: cycle 60 s, spacing 6 m, variation {variation}%\noptions: sunroof\n{entries}"
}

pub fn shift_of(entries: Str, sequence: Str, variation: Int = 0) -> Shift {
  read_shift(line_of(entries, variation), cars_csv(sequence))
}

pub fn read_shift(line_text: Str, cars_text: Str) -> Shift {
  file = line_file.parse(line_text) catch mistake { panic("{mistake.message}") }
  sequence = cars.parse(cars_text, file.line.options) catch mistake { panic("{mistake.message}") }
  Shift { line: file.line, cars: sequence, posts: file.posts }
}

// A letter for each car: S for a sunroof and P for a plain one, in lower case if it's locked.
pub fn cars_csv(sequence: Str) -> Text {
  var text = "car,options,locked\n"
  for slot, letter in sequence.bytes {
    options = if letter is 'S' | 's' { "sunroof" } else { "" }
    locked = if letter is 's' | 'p' { "yes" } else { "" }
    text.add("C{slot + 1},{options},{locked}\n")
  }

  text
}

// Cars from K1 up, given the options for each number, and the numbers of those that are locked.
pub fn numbered_cars(count: Size, options: fn(Int) -> Text, locked: [Int] = []) -> Text {
  var text = "car,options,locked\n"
  for number in 1..=count {
    text.add("K{number},{options(number)},{if locked.has(number) { "yes" } else { "" }}\n")
  }

  text
}

// The lines of a printed plan that say where to train someone.
pub fn training_advice(report: Str) -> List<Text> {
  report.lines().filter(line => line.starts_with("No relief worker knows")).map(line => copy line)
}

// A sunroof takes 70 s and the walk back 5 s, so each one carries the worker 15 s downstream. A car
// is in the station for 90 s, so the third in a row stops the line for 10 s.
pub const roof = """
  station Roof: length 9 m, walk 1.1 m/s
    task Headliner: time 40 s
    task Frame: time 30 s, with sunroof
  """

// A short, crowded shift with a car each second. Its round numbers make many things happen at the
// same moment, unless it has variation.
pub fn random_shift(seed: Int) -> Shift {
  var rng = random.new(seed)
  var line = "line: cycle 1 s, spacing 1 m, variation {rng.below(2) * 30}%, "
  line.add("margin 0.{rng.below(3)} m\noptions: sunroof\n")

  station_count = rng.between(1, 4)
  conditions = ["", "", "with sunroof", "with sunroof", "without sunroof"]
  for station in 0..station_count {
    line.add("station S{station}: length 1.{rng.below(3) * 4} m, walk {rng.between(2, 9)} m/s\n")
    for task in 0..rng.below(8) {
      line.add("task T{task}: time 0.{rng.between(1, 5)} s, {conditions[rng.below(5)]}\n")
    }
  }

  for relief in 0..rng.below(4) {
    at = rng.below(station_count)
    post = "at S{at}, from S{rng.between(0, at)}, to S{rng.between(at, station_count - 1)}"
    line.add(
      "relief R{relief}: walk {rng.between(2, 9)} m/s, {if rng.chance(0.8) { post } else { "" }}\n"
    )
  }

  var sequence = ""
  for _ in 0..rng.between(1, 12) { sequence.push_char(Char("SSPPsp"[rng.below(6)])) }
  read_shift(line, cars_csv(sequence))
}

// A short shift with no variation, on which relief workers can prevent most of the stops, and so
// the stations compete for them.
pub fn contested_shift(seed: Int) -> Shift {
  var rng = random.new(seed), entries = ""
  station_count = rng.between(2, 4)
  for station in 0..station_count {
    entries.add("station S{station}: length {rng.between(6, 8)} m, walk 1.1 m/s\n")
    for task in 0..2 {
      entries.add("task T{task}: time {rng.between(30, 50)} s, with sunroof\n")
    }
  }

  for relief in 0..rng.between(1, 3) {
    entries.add("relief R{relief}: walk 1.4 m/s, at S{rng.below(station_count)}\n")
  }

  var sequence = ""
  for _ in 0..rng.between(4, 12) { sequence.push_char(Char("SPPPsp"[rng.below(6)])) }
  shift_of(entries, sequence)
}

// A short shift with no variation and one relief worker. Up to four of its stations are overloaded,
// and many of the others call on every car but keep up.
pub fn lopsided_shift(seed: Int, station_count: Int) -> Shift {
  var rng = random.new(seed)
  var line = "line: cycle 60 s, spacing 6 m, variation 0%, margin 1 m\noptions: sunroof\n"

  first = rng.below(station_count - 1)
  overloaded = [first, first + 1, rng.below(3 * station_count), rng.below(3 * station_count)]
  for station in 0..station_count {
    line.add("station S{station}: length 6 m, walk 1 m/s\n")
    if overloaded.has(station) {
      line.add("task Hang: time {rng.between(44, 45)} s\ntask Wire: time 20 s\n")
      line.add("task Seal: time 1 s, with sunroof\n")
    } else if rng.chance(0.7) {
      line.add("task Front: time 26 s\ntask Rear: time 26 s\n")
    }
  }

  post = if rng.chance(0.5) { "at S{rng.below(station_count)}" } else { "" }
  read_shift("{line}relief R0: walk 1.4 m/s, {post}", cars_csv("PSPPSSPP"))
}

// A short shift whose stations hold anything from a third of a car to seven cars.
pub fn uneven_shift(seed: Int) -> Shift {
  var rng = random.new(seed)
  var line = "line: cycle 1 s, spacing {rng.between(1, 3)} m, variation {rng.below(2) * 90}%, "
  line.add("margin {rng.below(4)} m\noptions: sunroof\n")

  for station in 0..3 {
    line.add("station S{station}: length {rng.between(1, 7)} m, walk 3.{rng.between(1, 9)} m/s\n")
    for task in 0..rng.below(6) {
      condition = if rng.chance(0.5) { "with sunroof" } else { "" }
      line.add("task T{task}: time 0.{rng.between(2, 9)} s, {condition}\n")
    }
  }

  for relief in 0..rng.below(4) {
    post = "at S{rng.below(3)}, from S0, to S2"
    line.add("relief R{relief}: walk {rng.between(4, 9)} m/s, {post}\n")
  }

  read_shift(line, cars_csv("SSPSSSPP"))
}

// A short shift whose standard times about fill each station, so that luck decides who calls. Its
// round lengths bring cars to the start of one station and the margin of another at the same
// moment.
pub fn tight_shift(seed: Int) -> Shift {
  var rng = random.new(seed)
  var line = "line: cycle 1 s, spacing 2 m, variation 90%, margin {rng.below(2)} m\n"
  line.add("options: sunroof\n")

  for station in 0..3 {
    line.add("station S{station}: length {rng.between(2, 3)} m, walk 9 m/s\n")
    line.add("task Long: time 0.{rng.between(4, 8)} s\ntask Short: time 0.1 s\n")
    line.add("task Extra: time 0.{rng.between(1, 4)} s, with sunroof\n")
  }

  for relief in 0..rng.below(3) {
    post = "at S{rng.below(3)}, from S0, to S2"
    line.add("relief R{relief}: walk {rng.between(6, 10)} m/s, {post}\n")
  }

  read_shift(line, cars_csv("PSPPSPSP"))
}

// One of each kind of crowded shift, with many of its tasks after others.
pub fn ordered_shifts(seed: Int) -> List<Shift> {
  var rng = random.stream(seed, 1)
  var shifts: List<Shift> = [random_shift(seed), uneven_shift(seed), tight_shift(seed)]
  for edit shift in shifts {
    for edit station in shift.line.stations {
      for index, edit task in station.tasks {
        for _ in 0..min(index, rng.below(3)) { task.after.push(rng.below(index)) }
      }
    }
  }

  shifts
}

// Most of the relief workers only know a few stations, of which a post covers at least one.
pub fn with_training(take shift: Shift, seed: Int) -> Shift {
  var rng = random.stream(seed, 2)
  last = shift.line.stations.size - 1
  for index, edit relief in shift.line.relief {
    if rng.chance(0.2) { continue }
    post = shift.posts[index]
    relief.trained_for.push(rng.between(post?.first else 0, post?.last else last))
    for _ in 0..rng.below(3) { relief.trained_for.push(rng.between(0, last)) }
  }

  shift
}

// Most of the relief workers have to go partway through. It's often just as some task begins or
// ends, or in the middle of one of her own.
pub fn with_departures(take shift: Shift, seed: Int) -> Shift {
  var rng = random.stream(seed, 3)
  for index in 0..shift.line.relief.size {
    log = Simulator(shift, seed).run(1, keeps_log: true).log
    hers = log.filter(work => work.person == shift.line.stations.size + index)
    work = rng.choice(if rng.chance(0.7) { hers } else { log }) else continue
    times = [work.began - 50, work.began, work.began + 1, work.ended, rng.between(0, work.ended)]
    shift.line.relief[index].until_ms = max(times[rng.below(times.size)], 0)
  }

  shift
}

// A short shift on which workers often leave a car to a relief worker, who then has to go. Its
// stations hold several cars, so a worker may have left one, and be partway through the next.
pub fn deserted_shift(seed: Int) -> Shift {
  var rng = random.new(seed)
  var line = "line: cycle 1 s, spacing 1 m, variation {rng.below(2) * 60}%, "
  line.add("margin {rng.below(3)} m\noptions: sunroof\n")

  for station in 0..2 {
    line.add("station S{station}: length {rng.between(1, 4)} m, walk {rng.between(2, 9)} m/s\n")
    line.add("task First: time 0.{rng.between(2, 6)} s\n")
    line.add("task Long: time {rng.between(1, 2)}.{rng.below(2) * 5} s, with sunroof\n")
    for task in 0..rng.between(1, 4) {
      after = if rng.chance(0.7) { "after Long" } else { "" }
      line.add("task T{task}: time 0.{rng.between(1, 6)} s, {after}\n")
    }
  }

  for relief in 0..rng.between(1, 4) {
    line.add("relief R{relief}: walk {rng.between(4, 9)} m/s, at S{rng.below(2)}, from S0, to S1\n")
  }

  var sequence = ""
  for _ in 0..6 { sequence.push_char(Char("SSP"[rng.below(3)])) }
  with_departures(read_shift(line, cars_csv(sequence)), seed)
}

// One of each kind of crowded shift, with relief workers who have to go.
pub fn shifts_with_departures(seed: Int) -> List<Shift> {
  ordered_shifts(seed).map(shift => with_departures(shift, seed)) + [deserted_shift(seed)]
}

// Every kind of drawn shift that a run is checked on. Add a new kind here, and both the model and
// the audit get it.
pub type ShiftKind = crowded | uneven | tight | ordered | trained | departing

pub fn drawn_shifts(kind: ShiftKind, seed: Int) -> List<Shift> {
  match kind {
    :crowded => [random_shift(seed)]
    :uneven => [uneven_shift(seed)]
    :tight => [tight_shift(seed)]
    :ordered => ordered_shifts(seed)
    :trained => ordered_shifts(seed).map(shift => with_training(shift, seed))
    :departing => shifts_with_departures(seed)
  }
}

// This seed, and more that follow from it. A test gets about as many runs however many kinds of
// shift it has, so one that tries them all needs several seeds in each run.
pub fn seeds_from(seed: Int, count: Size) -> List<Int> {
  var rng = random.stream(seed, 4)
  List.filled_by(count, index => if index == 0 { seed } else { rng.below(Int.max_value()) })
}
