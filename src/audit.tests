import random
import ./fixtures { ShiftKind, cars_csv, drawn_shifts, read_shift, roof, seeds_from, shift_of }
import ./simulation { Simulator }

test "a simulated run keeps the rules" (first_seed: Int) {
  kind = each(ShiftKind.all)
  for seed in seeds_from(first_seed, 20) {
    for shift in drawn_shifts(kind, seed) {
      expect find_violation(shift, Simulator(shift, seed).run(1, keeps_log: true)) is none
    }
  }
}

// Audits a run after tampering with it. Its sixth and last job is Ana's, if she has a post.
fn audit_after(post: Str, tamper: fn(edit Run)) -> Violation? {
  shift = shift_of("{roof}\nrelief Ana: walk 1.4 m/s, {post}", "SSS")
  var run = Simulator(shift, 1).run(1, keeps_log: true)
  tamper(edit run)
  find_violation(shift, run)
}

fn Work.move_by(edit self, ms: Int) {
  @began += ms
  @ended += ms
}

test "a task that's missed, repeated or rushed is caught" {
  expect audit_after("", (edit run) => run.log.truncate(5)) == :task_missed_or_repeated
  expect audit_after("", (edit run) => run.log.push(run.log[5])) == :task_missed_or_repeated
  expect audit_after("", (edit run) => { run.log[0].ended -= 1 }) == :worked_too_fast
}

test "work beyond either end of a station is caught" {
  expect audit_after("", (edit run) => run.log[0].move_by(-1)) == :worked_outside_station
  expect audit_after("", (edit run) => { run.stops[0].ms -= 1 }) == :worked_outside_station
}

test "a stop that overlaps another, takes no time or comes before the shift is caught" {
  expect audit_after("", (edit run) => run.stops.push(run.stops[0])) == :stops_out_of_order
  expect audit_after("", (edit run) => { run.stops[0].ms = 0 }) == :stops_out_of_order
  expect audit_after("", (edit run) => { run.stops[0].at = -1 }) == :stops_out_of_order
}

test "arriving a millisecond too soon, or doing two jobs at once, is caught" {
  expect audit_after("at Roof", (edit run) => { run.log[4].person = 1 }) == :no_time_to_walk
  expect audit_after("", (edit run) => run.log[2].move_by(-1)) == :no_time_to_walk
}

test "a task that's begun a millisecond before one that it's after has ended is caught" {
  // A plain car doesn't get Y, so there Z waits for X.
  entries = """
    station A: length 6 m, walk 1 m/s
      task X: time 40 s
      task Y: time 20 s, with sunroof, after X
      task Z: time 30 s, after Y
    relief Ana: walk 1.4 m/s, at A
    """
  shift = shift_of(entries, each("S", "P"))
  var run = Simulator(shift, 1).run(1, keeps_log: true)
  expect find_violation(shift, run) is none
  run.log[run.log.size - 1].move_by(-1)
  expect find_violation(shift, run) == :task_begun_too_soon
}

test "a task that's begun at the moment that she has to go is caught, and not one just before" {
  var shift = shift_of("{roof}\nrelief Ana: walk 1.4 m/s, at Roof", "SSS")
  run = Simulator(shift, 1).run(1, keeps_log: true)
  shift.line.relief[0].until_ms = run.log[5].began + 1
  expect find_violation(shift, run) is none
  shift.line.relief[0].until_ms = run.log[5].began
  expect find_violation(shift, run) == :begun_after_she_goes
}

test "a relief worker has to walk from her post, at her own speed" {
  entries = "station A: length 100 m, walk 9 m/s\ntask T: time 1 s\nrelief Ana: walk 0.9 m/s, at A"
  shift = shift_of(entries, "P")
  var run = Simulator(shift, 1).run(1, keeps_log: true)

  // She's 50 m from the car, and they close in at 1 m/s.
  run.log[0].person = 1
  run.log[0].move_by(50_000)
  expect find_violation(shift, run) is none
  run.log[0].move_by(-1)
  expect find_violation(shift, run) == :no_time_to_walk
}

// Audits a run whose only job, at B, is put down to someone else. Everyone has time to walk there.
fn audit_if_done_by(person: Size, post: Str) -> Violation? {
  entries = """
    station A: length 6 m, walk 1 m/s
    station B: length 6 m, walk 1 m/s
      task T: time 10 s
    station C: length 6 m, walk 1 m/s
    relief Ana: walk 1 m/s, {post}
    """
  shift = shift_of(entries, "P")
  var run = Simulator(shift, 1).run(1, keeps_log: true)
  run.log[0].person = person
  find_violation(shift, run)
}

// A worker keeps to her own station, and a relief worker to those that her post covers and she
// knows.
test audit_if_done_by {
  0, "at B"                   => :not_her_station
  1, ""                       => none
  2, "at B"                   => :not_her_station
  3, ""                       => :not_her_station
  3, "at A"                   => :not_her_station
  3, "at C"                   => :not_her_station
  3, "at A, to B"             => none
  3, "at C, from B"           => none
  3, "at A, to B, knows A"    => :not_trained
  3, "at A, to B, knows B"    => none
  3, "at A, knows A, knows B" => :not_her_station
}

test "the rules hold at both ends of every range" {
  (cycle, spacing) = each(("1", "1"), ("3600", "1"), ("3600", "100"), ("10.01", "100"))
  walk = if cycle == "3600" { each("0.1", "10") } else { "10" }
  station = "length {each(1, 100)} m, walk {walk} m/s\ntask X: time {each("0.1", "3600")} s\ntask Y: time {each("0.1", "3600")} s"
  text = """
    line: cycle {cycle} s, spacing {spacing} m, variation {each(0, 90)}%, margin {each(0, 100)} m
    station A: {station}
    station B: {station}
    relief Ana: walk {walk} m/s, at A, to B
    """
  shift = read_shift(text, cars_csv("PPPPP"))
  expect find_violation(shift, Simulator(shift, Int.min_value()).run(1, keeps_log: true)) is none
}

// A number with three decimals, between two bounds that are given in thousandths. It's often near
// the lower one.
fn odd_number(edit rng: random.Rng, low: Int, high: Int) -> Text {
  thousandths = low + (rng.between(0, high - low) >> rng.below(14))
  "{thousandths / 1000}.{(thousandths % 1000).zero_pad(3)}"
}

test "the rules hold for uneven numbers, and for people who barely outwalk the line" (seed: Int) {
  var rng = random.new(seed)
  cycle = rng.between(20, 200)
  spacing = rng.between(1, 100)
  slowest = max((spacing * 1001).ceil_div(cycle), 100)
  var text = "line: cycle {cycle} s, spacing {spacing} m, variation {rng.between(0, 90)}%, "
  text.add("margin {odd_number(edit rng, 0, 100_000)} m\noptions: sunroof\n")

  for station in 0..5 {
    length = odd_number(edit rng, 1000, 100_000)
    walk = odd_number(edit rng, slowest, 10_000)
    text.add("station S{station}: length {length} m, walk {walk} m/s\n")
    for task in 0..rng.below(5) {
      condition = if rng.chance(0.3) { "with sunroof" } else { "" }
      text.add("task T{task}: time {odd_number(edit rng, 100, 3_600_000)} s, {condition}\n")
    }
  }

  for relief in 0..rng.below(4) {
    at = rng.below(5)
    post = "at S{at}, from S{rng.between(0, at)}, to S{rng.between(at, 4)}"
    text.add("relief R{relief}: walk {odd_number(edit rng, slowest, 10_000)} m/s, {post}\n")
  }

  shift = read_shift(text, cars_csv("SSPSPPSSSP".repeat(4)))
  expect find_violation(shift, Simulator(shift, seed).run(1, keeps_log: true)) is none
}
