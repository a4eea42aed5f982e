import random
import ./fixtures { shift_of, training_advice }
import ./forecast { Sampling }
import ./line { Post }
import ./plan { Plan }
import ./plan_report
import ./resequencing { SwapLimits }
import ./wording { mean_time }

// A plan for a line that has several overloaded stations, most of which nobody knows.
fn untrained_plan(seed: Int) -> Plan {
  var rng = random.new(seed), entries = "", sequence = ""
  for station in 0..4 {
    entries.add("station S{station}: length {rng.between(6, 8)} m, walk 1.1 m/s\n")
    entries.add("task A: time {rng.between(50, 70)} s, with sunroof\n")
    entries.add("task B: time {rng.between(1, 20)} s, with sunroof\n")
  }

  entries.add("relief Ana: walk 1.4 m/s, knows S{rng.below(4)}")
  for _ in 0..rng.between(1, 8) { sequence.push_char(Char("SSP"[rng.below(3)])) }
  shift = shift_of(entries, sequence, variation: rng.below(2) * 10)
  Plan(shift, Sampling { seed, runs: 3 }, SwapLimits { count: 1, reach: 2 })
}

test "no station that nobody knows is left out, if it would stop the line once the others didn't" (
  seed: Int,
) {
  plan = untrained_plan(seed)
  planned = plan.planned
  var expected = List<Text>()
  for index in 0..4 {
    if planned.shift.line.relief[0].knows(index) { continue }

    var alone = copy planned.shift
    for other in 0..4 {
      if other != index { alone.line.stations[other].tasks.clear() }
    }

    lost_ms = planned.stations[index].stopped_ms
    alone_ms = Forecast(alone, planned.sampling).stopped_ms()
    start = "No relief worker knows S{index}, which"
    if lost_ms >= 3000 {
      expected.push("{start} loses {mean_time(lost_ms, 3)} a shift.")
    } else if alone_ms >= 3000 {
      expected.push("{start} would lose {mean_time(alone_ms, 3)} a shift on its own.")
    }
  }

  expect training_advice(plan_report.text(plan)) == expected
}

test "a station that's named has work for a relief worker, and one that has isn't passed over" (
  seed: Int,
) {
  // Any task here stops the line, so every station that a car needs loses time on its own.
  var rng = random.new(seed), entries = "", sequence = ""
  conditions = ["", "with sunroof", "without sunroof"]
  for station in 0..3 {
    entries.add("station S{station}: length 6 m, walk 1 m/s\n")
    for task in 0..rng.between(1, 3) {
      entries.add("task T{task}: time {rng.between(61, 90)} s, {conditions[rng.below(3)]}\n")
    }
  }

  entries.add("station Spare: length 1 m, walk 1 m/s\nrelief Ana: walk 1.4 m/s, knows Spare")
  for _ in 0..rng.between(1, 3) { sequence.push_char(Char("SP"[rng.below(2)])) }
  shift = shift_of(entries, sequence)
  sampling = Sampling { seed, runs: 1 }
  plan = Plan(shift, sampling, SwapLimits { count: 0, reach: 0 })
  lines = training_advice(plan_report.text(plan))

  for index in 0..3 {
    var trained = copy shift
    trained.line.relief[0].trained_for.push(index)
    trained.posts[0] = Post { at: index, first: index, last: index }
    she_helps = Forecast(trained, sampling).relief[0].tasks > 0
    expect lines.any(line => line.contains("knows S{index},")) == she_helps
  }
}
