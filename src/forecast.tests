import ./fixtures { random_shift, roof, shift_of }

const ten_runs = Sampling { seed: 1, runs: 10 }

test "stops are added up by station and by car" {
  forecast = Forecast(shift_of(roof, "SSSS"), ten_runs)
  expect forecast.stations == [StationTotals { calls: 20, stops: 20, stopped_ms: 250_000 }]
  expect forecast.costliest_first() == [
    Hotspot { station: 0, slot: 3, stops: 10, stopped_ms: 150_000, sum_of_times: 2_800_000 },
    Hotspot { station: 0, slot: 2, stops: 10, stopped_ms: 100_000, sum_of_times: 2_100_000 },
  ]
}

test "a car counts as helped once, however many tasks the relief worker takes" {
  entries = """
    station A: length 6 m, walk 1 m/s
      task One: time 50 s
      task Two: time 10 s
      task Three: time 10 s
    relief Ana: walk 1 m/s
    relief Beto: walk 1 m/s, at A
    """
  forecast = Forecast(shift_of(entries, "P"), ten_runs)
  expect forecast.stations == [StationTotals { calls: 10, cars_helped: 10 }]
  expect forecast.relief == [ReliefTotals {}, ReliefTotals { tasks: 20, worked_ms: 200_000 }]
}

test "runs differ, the seed decides how, and a bad day is the ninth of ten" {
  shift = shift_of(roof, "SSSS", variation: 20)
  forecast = Forecast(shift, ten_runs)
  expect forecast == Forecast(shift, ten_runs)
  expect forecast.stopped_ms() != Forecast(shift, Sampling { seed: 2, runs: 10 }).stopped_ms()
  expect forecast.stopped_ms_by_run.count(ms => ms > forecast.bad_day_ms()) == 1
}

test "every total is what a plain count of the runs gives" (seed: Int) {
  shift = random_shift(seed)
  runs = [1, 2, 3].map(number => Simulator(shift, seed).run(number, keeps_log: true))
  forecast = Forecast(shift, Sampling { seed, runs: 3 })
  stops = runs.flat_map(run => run.stops)
  expect forecast.stops() == stops.size and forecast.stopped_ms() == stops.sum(stop => stop.ms)

  for station in 0..shift.line.stations.size {
    here = stops.filter(stop => stop.station == station)
    expect forecast.stations[station] == StationTotals {
      calls: runs.sum(run => run.calls.count(call => call.station == station)),
      cars_helped: runs.sum(run => cars_helped(run, station)),
      stops: here.size,
      stopped_ms: here.sum(stop => stop.ms),
    }
  }

  for relief in 0..shift.line.relief.size {
    person = shift.line.stations.size + relief
    hers = runs.flat_map(run => run.log).filter(work => work.person == person)
    expect forecast.relief[relief]
      == ReliefTotals { tasks: hers.size, worked_ms: hers.sum(work => work.ended - work.began) }
  }

  expect forecast.costliest_first().sum(hotspot => hotspot.stops) == stops.size
  for hotspot in forecast.costliest_first() {
    here = stops.filter(stop => stop.station == hotspot.station and stop.slot == hotspot.slot)
    expect hotspot.stops == here.size and hotspot.stops <= runs.size
    expect hotspot.stopped_ms == here.sum(stop => stop.ms)
    expect hotspot.sum_of_times == here.sum(stop => stop.at)
  }
}

fn cars_helped(run: Run, station: Size) -> Int {
  help = run.log.filter(work => work.station == station and work.person != station)
  Set.of(help.map(work => work.job.slot)).size
}

fn losing(stopped_ms_by_run: [Int]) -> Forecast {
  Forecast { ..Forecast(shift_of(roof, "P"), Sampling { seed: 1, runs: 4 }), stopped_ms_by_run }
}

test "with fewer than ten runs, a bad day is the worst" {
  expect losing([10, 90, 10, 50]).bad_day_ms() == 90
}

test "a steady saving is clear, and the same saving from one lucky run isn't" {
  before = losing([10, 50, 10, 90])
  expect losing([8, 48, 8, 88]).clearly_beats(before)
  expect not losing([12, 55, 15, 70]).clearly_beats(before)
  expect not before.clearly_beats(before)
}

test "a clear saving is more than twice its standard error" {
  // Savings of 1, 1, 1 and 5 have a mean of 2, and a standard error of 1.
  before = losing([90, 90, 90, 90])
  expect not losing([89, 89, 89, 85]).clearly_beats(before)
  expect losing([79, 79, 79, 39]).clearly_beats(before)
  expect not before.clearly_beats(losing([79, 79, 79, 39]))
}

test "a single run has no spread to go by, so any saving counts" {
  one_run = Sampling { seed: 1, runs: 1 }
  before = Forecast(shift_of(roof, "SSSP"), one_run)
  expect Forecast(shift_of(roof, "SSPS"), one_run).clearly_beats(before)
  expect not before.clearly_beats(before)
}
