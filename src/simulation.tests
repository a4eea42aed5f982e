import ./fixtures {
  ordered_shifts, random_shift, roof, shift_of, shifts_with_departures, tight_shift, uneven_shift,
}
import ./history { History }

fn run_of(entries: Str, sequence: Str) -> Run {
  Simulator(shift_of(entries, sequence), 1).run(1, keeps_log: true)
}

// When work on each car began at a station, in seconds.
fn starts(run: Run, station: Size) -> List<Int> {
  run.log
    .filter(work => work.station == station and work.job.task == 0)
    .map(work => work.began / 1000)
}

test "three sunroofs in a row carry the worker to the end of her station" {
  run = run_of(roof, "SSSPPP")
  expect run.stops == [Stop { station: 0, slot: 2, at: 210_000, ms: 10_000 }]
  expect starts(run, 0) == [0, 75, 150, 225, 270, 315]
}

test "the same cars don't stop the line if they're spread out" {
  run = run_of(roof, "SPSPPS")
  expect run.stops.is_empty()
  expect starts(run, 0) == [0, 75, 120, 195, 240, 300]
}

test "finishing just at the boundary isn't a stop, and a millisecond later is" {
  station = "station A: length 4 m, walk 1 m/s\ntask T: time"
  expect run_of("{station} 40 s", "P").stops.is_empty()
  expect run_of("{station} 40.001 s", "P").stopped_ms() == 1
}

test "a stop holds up every station" {
  run = run_of("{roof}\nstation Seats: length 6 m, walk 1 m/s\ntask Seat: time 20 s", "SSSP")
  expect starts(run, 1) == [90, 150, 210, 280]
}

test "two stations that hold the line together make one stop, put down to the slower" {
  entries = """
    station A: length 6 m, walk 1.1 m/s
      task T: time 63 s, without sunroof
    station B: length 6 m, walk 1.1 m/s
      task T: time 68 s, with sunroof
    """
  expect run_of(entries, "SP").stops == [Stop { station: 1, slot: 0, at: 120_000, ms: 8000 }]
}

test "a shift with no work has no stops" {
  expect run_of("station Empty: length 6 m, walk 1 m/s", "SP") == Run {}
}

test "a worker calls when she sees that she won't finish, even if nobody can come" {
  run = run_of("{roof}\nrelief Ana: walk 1.1 m/s", "SSSP")
  expect run.calls == [Call { station: 0, slot: 2 }]
  expect run.stopped_ms() == 10_000
}

test "a relief worker walks to the car and takes a task, and the line keeps moving" {
  run = run_of("{roof}\nrelief Ana: walk 1.4 m/s, at Roof", "SSSP")
  expect run.stops.is_empty()

  // The car is 3 m into the station and Ana is at 4.5 m, so they meet after a second.
  expect run.log.filter(work => work.person == 1) == [
    Work { person: 1, station: 0, job: Job { slot: 2, task: 1 }, began: 151_000, ended: 181_000 },
  ]
}

test "a relief worker who is too far away, or doesn't cover the station, is no help" {
  far = "station Far: length 100 m, walk 1 m/s"
  relief = each("walk 1 m/s, at Far, from Roof", "walk 9 m/s, at Far")
  expect run_of("{roof}\n{far}\nrelief Ana: {relief}", "SSSP") == run_of(roof, "SSSP")
}

// The cars SP make both of these call after a minute.
const two_calls = """
  station A: length 6 m, walk 1.1 m/s
    task One: time 50 s, without sunroof
    task Two: time 20 s, without sunroof
  station B: length 6 m, walk 1.1 m/s
    task One: time 50 s, with sunroof
    task Two: time 20 s, with sunroof
  """

fn relief_work(run: Run) -> List<(Int, Int, Int)> {
  run.log
    .filter(work => work.person >= 2)
    .map(work => (Int(work.person), Int(work.station), work.began))
}

test "two calls at once are answered in turn, with a walk between them" {
  run = run_of("{two_calls}\nrelief Ana: walk 1.1 m/s, at A, to B", "SP")
  expect relief_work(run) == [(2, 0, 62_500), (2, 1, 88_500)]
}

test "each call goes to the free relief worker who can get there first" {
  relief = "relief Ana: walk 1.1 m/s, at B, from A\nrelief Beto: walk 1.1 m/s, at A, to B"
  expect relief_work(run_of("{two_calls}\n{relief}", "SP")) == [(2, 1, 62_500), (3, 0, 62_500)]
}

const long_task = """
  station A: length 6 m, walk 1.1 m/s
    task Long: time 50 s
    task Short: time 1 s
  """

// The first run in which the shift's first task at this station holds the line for over 5 s.
fn unlucky_run(shift: Shift, station: Size = 0) -> Run {
  simulator = Simulator(shift, 1)
  for number in 1..=100 {
    run = simulator.run(number, keeps_log: true)
    first = run.log.first_where(work => work.station == station) else break
    if first.ended - first.began > 65_000 { return run }
  }

  panic("no task ran that long")
}

test "help that's called at the end of a station can arrive during the stop" {
  run = unlucky_run(shift_of("{long_task}\nrelief Ana: walk 1.5 m/s, at A", "P", variation: 90))
  expect run.stops[0].at == 60_000
  expect run.log[1].person == 1 and run.log[1].began == 62_000
}

test "a worker doesn't call for a task on the next car" {
  entries = long_task.replace("1 s", "1 s, with sunroof")
  run = unlucky_run(shift_of(entries, "PS", variation: 90))
  expect not run.calls.has(Call { station: 0, slot: 0 })
}

test "if her task ends just at the margin, she only calls if there's another after the next" {
  (more, early_ms, calls) = each(("", 0, 0), ("", 1, 1), ("task Last: time 1 s", 0, 1))
  var shift = shift_of("{long_task.replace("6 m", "10 m")}\n{more}", "P", variation: 90)
  shift.line.margin = (100_000 - unlucky_run(shift).log[0].ended + early_ms) * 1000
  expect unlucky_run(shift).calls.size == calls
}

test "of two kinds of call at the same moment, the one upstream is older" {
  // After a minute, the car leaves A and enters B.
  behind = "station B: length 6 m, walk 1.1 m/s\ntask One: time 50 s\ntask Two: time 20 s"
  run = unlucky_run(shift_of("{long_task}\n{behind}", "P", variation: 90))
  expect run.calls == [Call { station: 0, slot: 0 }, Call { station: 1, slot: 0 }]

  // After two, the third car enters B as the first leaves A.
  entries = "{behind.replace("0 s", "0 s, with sunroof")}\n{long_task}"
  reversed = unlucky_run(shift_of(entries, "PPS", variation: 90), station: 1)
  expect reversed.calls[..2] == [Call { station: 0, slot: 2 }, Call { station: 1, slot: 0 }]
}

test "nobody is at or past her margin with a task not begun, unless she calls, and just once" (
  seed: Int,
) {
  for shift in ordered_shifts(seed) + [tight_shift(seed), random_shift(seed), uneven_shift(seed)] {
    run = Simulator(shift, seed).run(1, keeps_log: true)
    history = History(shift.line.cycle_ms, run.stops)
    for work in run.log {
      (station, slot) = (work.station, work.job.slot)
      margin = shift.line.stations[station].end - shift.line.margin
      is_kept_waiting = run.log.any(other => {
        other.station == station and other.job.slot == slot and other.began < work.began
      })

      if is_kept_waiting and history.place_of(slot, work.began - 1) >= margin {
        expect run.calls.count(call => call == Call { station, slot }) == 1
      }
    }
  }
}

// Who began each task, and when, in tenths of a second. Ana reaches the first car after 2 s.
fn turns(tasks: Str, sequence: Str = "P") -> List<(Text, Text, Int)> {
  relief = "relief Ana: walk 1.4 m/s, at A\nrelief Luz: walk 0.9 m/s, at A"
  shift = shift_of("station A: length 6 m, walk 1.1 m/s\n{tasks}\n{relief}", sequence)
  Simulator(shift, 1).run(1, keeps_log: true).log.map(work => {
    name = copy shift.line.stations[0].tasks[work.job.task].name
    (name, copy ["worker", "Ana", "Luz"][work.person], work.began / 100)
  })
}

test "a relief worker who was waiting picks before the worker, and one who just arrives after her" {
  tasks = "task Y: time 60 s, after X\ntask Z: time 9 s, after X"
  expect turns("task X: time 2.1 s\n{tasks}")[1..] == [("Y", "Ana", 21), ("Z", "worker", 21)]
  expect turns("task X: time 2 s\n{tasks}")[1..] == [("Y", "worker", 20), ("Z", "Ana", 20)]
}

test "if both end a task at once, what's after them is ready, and the worker picks first" {
  tasks = "task X: time 40 s\ntask Y: time 38 s\ntask Z: time 9 s, after X, after Y"
  expect turns(tasks)[2] == ("Z", "worker", 400)
  expect turns(tasks.replace("38 s", "38.001 s"))[2] == ("Z", "Ana", 400)
}

test "a worker doesn't come back to a car that she left, and can get help with her next" {
  tasks = """
    task X: time 10 s
    task Y: time 53 s
    task Z: time 20 s, after Y
    task Last: time 5 s, after Y
    """
  expect turns(tasks)
    == [("X", "worker", 0), ("Y", "Ana", 20), ("Z", "Ana", 550), ("Last", "Ana", 750)]

  // This station holds two cars, so Ana is still on the first when Luz is called to the second.
  longer = "station A: length 12 m, walk 1.1 m/s\n{tasks.replace("53 s", "100 s")}"
  run = run_of("{longer}\nrelief Ana: walk 1.4 m/s, at A\nrelief Luz: walk 0.9 m/s, at A", "PP")
  expect run.log.map(work => (work.person, work.job.slot))
    == [(0, 0), (1, 0), (0, 1), (2, 1), (1, 0), (1, 0), (2, 1), (2, 1)]
  expect run.stops.map(stop => (stop.slot, stop.ms)) == [(0, 9000), (1, 2000)]
}

test "she begins a task up to the moment before she has to go, and finishes it" {
  // Ana reaches the third car after 151 s.
  var shift = shift_of("{roof}\nrelief Ana: walk 1.4 m/s, at Roof", "SSSP")
  helped = Simulator(shift, 1).run(1, keeps_log: true)
  shift.line.relief[0].until_ms = 151_001
  expect Simulator(shift, 1).run(1, keeps_log: true) == helped
  shift.line.relief[0].until_ms = each(0, 150_000, 150_001, 151_000)
  expect Simulator(shift, 1).run(1, keeps_log: true) == run_of(roof, "SSSP")
}

test "a call at the moment that she goes is someone else's, and one just before isn't passed on" {
  // Only A calls, after a minute. Ana is nearer.
  stations = two_calls.replace("Two: time 20 s, with sunroof", "Two: time 1 s, with sunroof")
  entries = "{stations}\nrelief Beto: walk 1.1 m/s, at B, from A\nrelief Ana: walk 1.1 m/s, at A"
  expect relief_work(run_of("{entries}, until 1 min", "SP")) == [(2, 0, 67_500)]
  expect relief_work(run_of("{entries}, until 1.001 min", "SP")).is_empty()
}

// The worker leaves a sunroof to Ana after 10 s. Ana has to go while she does Y, from 2 s to 56 s.
test "a worker comes back to a car that she left, if the relief worker goes" {
  entries = """
    station A: length 6 m, walk 1.1 m/s
      task X: time 10 s, with sunroof
      task Y: time 54 s, with sunroof
      task Z: time 20 s, with sunroof, after Y
    relief Ana: walk 1.4 m/s, at A, until 0.5 min
    relief Luz: walk 1 m/s, at A
    """

  // She's at the start of the station, whether or not a car is coming. The line stops as she walks.
  run = run_of(entries, each("S", "SPS"))
  expect run.log[2]
    == Work { person: 0, station: 0, job: Job { slot: 0, task: 2 }, began: 61_455, ended: 81_455 }
  expect run.stops[0] == Stop { station: 0, slot: 0, at: 60_000, ms: 21_455 }
  expect run.calls.count(call => call.slot == 0) == 1
}

test "she first finishes the task in her hands, and the car that she left stops the line" {
  // Ana does Y from 4 s to 104 s. The worker is on the second car by then, from 60 s to 130 s.
  entries = """
    station A: length 12 m, walk 1.1 m/s
      task X: time 10 s, with sunroof
      task Y: time 100 s, with sunroof
      task Z: time 20 s, with sunroof, after Y
      task One: time 70 s, without sunroof
      task Two: time 5 s, without sunroof
    relief Ana: walk 1.4 m/s, at A, until 0.5 min
    """
  run = run_of(entries, "SP")
  expect run.log.map(work => (work.person, work.job.slot, work.began))
    == [(0, 0, 0), (1, 0, 4000), (0, 1, 60_000), (0, 0, 135_455), (0, 1, 160_455)]
  expect run.stops == [Stop { station: 0, slot: 0, at: 120_000, ms: 35_455 }]
}

test "a second car that's handed back doesn't let the first run past the end" {
  // Ana goes after 108 s, and Luz after 171 s, when the worker is on the first car's last task.
  entries = """
    station A: length 18 m, walk 1.1 m/s
      task X: time 10 s
      task Y: time 102 s
      task Z: time 80 s, after Y
    relief Ana: walk 1.4 m/s, at A, until 1.5 min
    relief Luz: walk 0.9 m/s, at A, until 1.5 min
    """
  run = run_of(entries, "PP")
  expect run.log.map(work => (work.person, work.job.slot))
    == [(0, 0), (1, 0), (0, 1), (2, 1), (0, 0), (0, 1)]
  expect run.stops[0] == Stop { station: 0, slot: 0, at: 180_000, ms: run.log[4].ended - 180_000 }
}

test "a worker who has to come back still calls once for any car that carries her too far" (
  seed: Int,
) {
  for shift in shifts_with_departures(seed) {
    run = Simulator(shift, seed).run(1, keeps_log: true)
    history = History(shift.line.cycle_ms, run.stops)
    expect Set.of(run.calls).size == run.calls.size
    for work in run.log.filter(work => not work.is_relief()) {
      (station, slot) = (work.station, work.job.slot)
      margin = shift.line.stations[station].end - shift.line.margin
      for later in run.log {
        if later.station != station or later.job.slot != slot or later.began <= work.began {
          continue
        }

        if history.place_of(slot, min(later.began, work.ended) - 1) >= margin {
          expect run.calls.has(Call { station, slot })
        }
      }
    }
  }
}

test "at each step of a stop, it's put down to the first car that's holding the line" (seed: Int) {
  for shift in shifts_with_departures(seed) {
    simulator = Simulator(shift, seed)
    log = simulator.run(1, keeps_log: true).log
    var floor = simulator.start(1, keeps_log: false), step_began = 0
    while floor.pass_to_next_event() {
      if not floor.conveyor.is_moving {
        holding = log.filter(work => {
          work.ended > step_began
            and floor.conveyor.place_of(work.job.slot) == shift.line.stations[work.station].end
        })

        named = floor.run.stops.last().map(stop => (stop.station, stop.slot))
        expect named == holding.map(work => (work.station, work.job.slot)).min()
      }

      step_began = floor.conveyor.now
      floor.act()
    }
  }
}

test "until the first relief worker has to go, nothing is different" (seed: Int) {
  for shift in shifts_with_departures(seed) {
    first_ms = shift.line.relief.filter_map(relief => relief.until_ms).min() else continue
    var staying = shift
    for edit relief in staying.line.relief { relief.until_ms = none }
    logs = [shift, staying].map(each => Simulator(each, seed).run(1, keeps_log: true).log)
    expect logs[0].filter(work => work.began < first_ms)
      == logs[1].filter(work => work.began < first_ms)
  }
}

// How long each job took, by its car's id, its station and its task.
fn task_times(shift: Shift, seed: Int, number: Int) -> Map<(Text, Size, Size), Int> {
  Map.of(Simulator(shift, seed).run(number, keeps_log: true).log, work => {
    ((copy shift.cars[work.job.slot].id, work.station, work.job.task), work.ended - work.began)
  })
}

test "a car's task times don't depend on its slot or on who helps" (seed: Int, number: Int) {
  shift = random_shift(seed)
  changed = Shift {
    ..shift,
    cars: shift.cars.reversed(),
    posts: List.filled(shift.posts.size, none),
  }

  expect task_times(changed, seed, number) == task_times(shift, seed, number)
}

test "a run without a log has the same calls and stops" (seed: Int, number: Int) {
  shift = random_shift(seed)
  simulator = Simulator(shift, seed)
  expect simulator.run(number) == Run { ..simulator.run(number, keeps_log: true), log: [] }
}
