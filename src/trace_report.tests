import ./fixtures { ordered_shifts, random_shift }
import ./forecast { audited_run }
import ./simulation { Simulator }

// How long after a car reached the end of a station its work there was finished.
fn overrun_ms(shift: Shift, run: Run, station: Size, slot: Size) -> Int {
  var reached = slot * shift.line.cycle_ms + shift.line.stations[station].end / 1000
  for stop in run.stops {
    if stop.at < reached { reached += stop.ms }
  }

  done = run.log.filter(work => work.station == station and work.job.slot == slot)
  done.map(work => work.ended - reached).max() else 0
}

test "a chart shows a stop, and its length, just where a car reached the end unfinished" (
  seed: Int,
) {
  shift = each(random_shift(seed), ordered_shifts(seed)[1])
  run = audited_run(Simulator(shift, seed), 1)
  for station in 0..shift.line.stations.size {
    chart = text(shift, run, station, none)
    for slot, row in chart.lines().last_items(shift.cars.size) {
      ms = overrun_ms(shift, run, station, slot)
      expect row.contains("X") == (ms > 0) and row.contains("stop") == (ms > 0)
      if ms > 0 { expect row.contains("stop of {mean_time(ms)}") }
    }
  }
}
