import ./fixtures { roof, shift_of }
import ./forecast { Sampling }

test "a long list of stops says how many were left out" {
  shift = shift_of(roof, "S".repeat(15))
  listed = hotspots(Forecast(shift, Sampling { seed: 1, runs: 1 }))
  expect listed.lines().size == 12 and listed.ends_with("and 3 more\n")
}

test "a stop's time and length are averaged over just the runs that have it" {
  // The only task just fits its station, which the car leaves after ten minutes.
  shift = shift_of("station A: length 60 m, walk 1 m/s\ntask T: time 600 s", "P", variation: 10)
  forecast = Forecast(shift, Sampling { seed: 1, runs: 100 })
  stops = forecast.stops()
  expect 30 < stops < 70

  row = hotspots(forecast).lines()[1].words().list().join(" ")
  expect row == "0h10 A 1 C1 {stops}% {mean_time(forecast.stopped_ms(), stops)} -"
}
