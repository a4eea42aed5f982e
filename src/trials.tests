import ./fixtures { roof, shift_of, shifts_with_departures }

test "trial runs differ from each other, from another seed's and from any that can be reported" {
  shift = shift_of(roof, "SSSSSSSS", variation: 20)
  trials = (runs(shift, 1) + runs(shift, 2)).map(run => run.stops)
  expect trials.size == 80 and trials.all(trial => trials.count(other => other == trial) == 1)

  simulator = Simulator(shift, 1)
  for number in 1..=1000 { expect not trials.has(simulator.run(number).stops) }
}

test "with no variation, one trial run stands for every reported run" (seed: Int) {
  number = each(1, 1000)
  for drawn in shifts_with_departures(seed) {
    var shift = copy drawn
    shift.line.variation = 0
    reported = Simulator(shift, seed).run(number, keeps_log: true)
    expect runs(shift, seed).map(run => run.stops) == [reported.stops]
  }
}

fn sunroofs(count: Int) -> Shift { shift_of(roof, "S".repeat(count)) }

test "only changes that lose less time are kept, best first, and ties keep their order" {
  expect improvements(sunroofs(4), 1, [5, 4, 3, 2], count => sunroofs(count)) == [2, 3]

  many = [14, 13, 12, 11, 10, 9, 8, 7, 6, 5, 4, 3, 2, 1]
  expect improvements(sunroofs(15), 1, many, count => sunroofs(count)) == [2, 1, 3, 4]
}
