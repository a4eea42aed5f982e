// The rules of the shop floor, as they apply to a finished run. Only claims use these. They're kept
// apart from the code that they judge, so that one slip can't change both.
import ./simulation { Stop }

// Every stop takes some time, and is over before any later one begins.
pub spec fn stops_are_in_order(stops: [Stop]) -> Bool {
  (every stop in stops { stop.at >= 0 and stop.ms > 0 }) and every later in 0..stops.size {
    every earlier in 0..later { stops[earlier].at + stops[earlier].ms <= stops[later].at }
  }
}

// How long the line has stood still by now.
pub spec fn stopped_by(stops: [Stop], now: Int) -> Int {
  stops.sum(stop => max(0, min(stop.ms, now - stop.at)))
}

pub spec fn car_place(cycle_ms: Int, stops: [Stop], slot: Int, now: Int) -> Int {
  (now - stopped_by(stops, now) - slot * cycle_ms) * 1000
}
