// Where the cars were at any moment of a finished run.
import ./motion { Conveyor }
import ./simulation { Stop }

// `lost_ms` has the total length of the stops before each one.
pub type History { cycle_ms: Int, stops: [Stop], lost_ms: List<Int> }

pub fn History.new(cycle_ms: Int, stops: [Stop]) -> History {
  var lost_ms = List<Int>(), total = 0
  for stop in stops {
    lost_ms.push(total)
    total += stop.ms
  }

  History { cycle_ms, stops, lost_ms }
}

pub fn History.place_of(self, slot: Size, now: Int) -> Int {
  latest = @stops.partition_point(stop => stop.at <= now) - 1
  lost_ms = if @stops.get(latest) is some(stop) {
    @lost_ms[latest] + min(stop.ms, now - stop.at)
  } else {
    0
  }

  Conveyor { cycle_ms: @cycle_ms, now, moved_ms: now - lost_ms }.place_of(slot)
}

test "a car stands still during each stop" {
  stops = [Stop { station: 0, slot: 0, at: 10, ms: 5 }, Stop { station: 0, slot: 0, at: 20, ms: 3 }]
  history = History(4, stops)
  expect [9, 12, 16, 22, 30].map(now => history.place_of(1, now))
    == [5000, 6000, 7000, 11_000, 18_000]
}
