// How good the posts are, against trying every one.
import ./fixtures {
  cars_csv, lopsided_shift, ordered_shifts, read_shift, with_departures, with_training,
}
import ./forecast { Sampling }
import ./post_choice { improve_posts }

// The most that the only relief worker could still save, at any post that names just these
// stations.
fn saving_left_ms(shift: Shift, stations: [Size]) -> Int {
  posted = improve_posts(Forecast(shift, Sampling { seed: 1, runs: 1 }))
  var moved = copy shift, least_ms = posted.stopped_ms()
  for at in stations {
    for first in stations.filter(station => station <= at) {
      for last in stations.filter(station => station >= at) {
        if not shift.line.relief[0].knows_any_of(Post { at, first, last }) { continue }
        moved.posts[0] = Post { at, first, last }
        least_ms = min(least_ms, Forecast(moved, posted.sampling).stopped_ms())
      }
    }
  }

  posted.stopped_ms() - least_ms
}

fn all_stations(shift: Shift) -> List<Size> {
  List.filled_by(shift.line.stations.size, station => Size(station))
}

type ShortLine = Int where 2 <= it <= 8
type LongLine = Int where 9 <= it <= 24

test "with no variation and up to eight stations, no other post saves her a second more" (
  seed: Int,
  station_count: ShortLine,
) {
  lopsided = lopsided_shift(seed, station_count)
  for drawn in [lopsided, with_departures(with_training(lopsided, seed), seed)]
      + ordered_shifts(seed) {
    if drawn.posts.is_empty() { continue }
    var shift = copy drawn
    shift.line.variation = 0
    shift.line.relief.truncate(1)
    shift.posts.truncate(1)
    expect saving_left_ms(shift, all_stations(shift)) < 1000
  }
}

test "on a longer line, no post among the overloaded stations saves her a second more" (
  seed: Int,
  station_count: LongLine,
) {
  shift = lopsided_shift(seed, station_count)
  overloaded = all_stations(shift).filter(station => {
    shift.line.stations[station].tasks.sum(task => Int(task.standard_ms)) > 60_000
  })

  expect saving_left_ms(shift, overloaded) < 1000
}

test "with variation too, the posts do as well as one person to each overloaded pair" {
  keeps_up = "task Front: time 26 s\ntask Rear: time 26 s"
  overloaded = "task Hang: time 45 s\ntask Wire: time 20 s"
  kinds = each("KOO", "KKKKKKKKKOOK", "KKKKKKKKKKOO", "KOOKKKKOOK")

  var line = "line: cycle 60 s, spacing 6 m, variation 10%, margin 1 m\n", pairs = List<Post?>()
  for station, kind in kinds.bytes {
    line.add("station S{station}: length 6 m, walk 1 m/s\n")
    line.add("{if kind == 'O' { overloaded } else { keeps_up }}\n")
    if kinds[station..].starts_with("OO") {
      pairs.push(Post { at: station, first: station, last: station + 1 })
    }
  }

  for relief in 0..pairs.size { line.add("relief R{relief}: walk 1.4 m/s\n") }

  shift = read_shift(line, cars_csv("P".repeat(12)))
  posted = improve_posts(Forecast(shift, Sampling { seed: 1, runs: 10 }))
  expect not Forecast(Shift { ..shift, posts: pairs }, posted.sampling).saves_enough_over(posted)
}
