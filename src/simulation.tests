import ./fixtures { roof, shift_of }

fn run_of(entries: Str, sequence: Str) -> Run {
  Simulator(shift_of(entries, sequence), 1).run(1, keeps_log: true)
}

// When work on each car began at a station, in seconds.
fn starts(run: Run, station: Size) -> List<Int> {
  run.log
    .filter(work => work.station == station and work.job.task == 0)
    .map(work => work.began / 1000)
}

test "three sunroofs in a row carry the worker to the end of her station" {
  run = run_of(roof, "SSSPPP")
  expect run.stops == [Stop { station: 0, slot: 2, at: 210_000, ms: 10_000 }]
  expect starts(run, 0) == [0, 75, 150, 225, 270, 315]
}

test "the same cars don't stop the line if they're spread out" {
  run = run_of(roof, "SPSPPS")
  expect run.stops.is_empty()
  expect starts(run, 0) == [0, 75, 120, 195, 240, 300]
}

test "finishing just at the boundary isn't a stop, and a millisecond later is" {
  station = "station A: length 4 m, walk 1 m/s\ntask T: time"
  expect run_of("{station} 40 s", "P").stops.is_empty()
  expect run_of("{station} 40.001 s", "P").stopped_ms() == 1
}

test "a stop holds up every station" {
  run = run_of("{roof}\nstation Seats: length 6 m, walk 1 m/s\ntask Seat: time 20 s", "SSSP")
  expect starts(run, 1) == [90, 150, 210, 280]
}

test "two stations that hold the line together make one stop, put down to the slower" {
  entries = """
    station A: length 6 m, walk 1.1 m/s
      task T: time 63 s, without sunroof
    station B: length 6 m, walk 1.1 m/s
      task T: time 68 s, with sunroof
    """
  expect run_of(entries, "SP").stops == [Stop { station: 1, slot: 0, at: 120_000, ms: 8000 }]
}

test "a shift with no work has no stops" {
  expect run_of("station Empty: length 6 m, walk 1 m/s", "SP") == Run {}
}
