// Where the cars were at any moment of a finished run.
import ./motion { Conveyor }
import ./rules { car_place, stopped_by, stops_are_in_order }
import ./simulation { Stop }

pub type History { pub readonly cycle_ms: Int, pub readonly stops: [Stop], lost_ms: List<Int> }
  // `lost_ms` has the total length of the stops before each one.
  claim @lost_ms.size == @stops.size
  claim every index, ms in @lost_ms { ms == @stops[..index].sum(stop => stop.ms) }

pub fn History.new(cycle_ms: Int, stops: [Stop]) -> History {
  claim result.cycle_ms == cycle_ms and result.stops == stops

  var lost_ms = List<Int>(), total = 0
  for stop in stops {
    lost_ms.push(total)
    total += stop.ms
  }

  History { cycle_ms, stops, lost_ms }
}

pub fn History.place_of(self, slot: Size, now: Int) -> Int {
  claim if stops_are_in_order(@stops) { result == car_place(@cycle_ms, @stops, slot, now) }

  latest = @stops.partition_point(stop => stop.at <= now) - 1
  lost_ms = if @stops.get(latest) is some(stop) {
    @lost_ms[latest] + min(stop.ms, now - stop.at)
  } else {
    0
  }

  prove if stops_are_in_order(@stops) { lost_ms == stopped_by(@stops, now) } by {
    only_latest_is_partial(@stops, latest, now)
  }

  Conveyor { cycle_ms: @cycle_ms, now, moved_ms: now - lost_ms }.place_of(slot)
}

// The stops before the latest to have begun count in full, and those after it not at all.
proof fn only_latest_is_partial(stops: [Stop], latest: Int, now: Int) {
  require stops_are_in_order(stops), -1 <= latest < stops.size
  require latest < 0 or stops[latest].at <= now
  require latest + 1 == stops.size or stops[latest + 1].at > now
  claim stopped_by(stops, now)
    == if latest < 0 {
      0
    } else {
      stops[..latest].sum(stop => stop.ms) + min(stops[latest].ms, now - stops[latest].at)
    }
}

test "a car stands still during each stop" {
  stops = [Stop { station: 0, slot: 0, at: 10, ms: 5 }, Stop { station: 0, slot: 0, at: 20, ms: 3 }]
  history = History(4, stops)
  expect [9, 12, 16, 22, 30].map(now => history.place_of(1, now))
    == [5000, 6000, 7000, 11_000, 18_000]
}
