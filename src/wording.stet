// How reports write numbers, options, posts and patterns.
import ./line { Line, Post }
import ./pattern { Pattern }

// A mean, to one decimal place.
pub fn mean(total: Int, count: Int) -> Text {
  tenths = (total * 10 + count / 2) / count
  if tenths == 0 and total > 0 { "<0.1" } else { "{tenths / 10}.{tenths % 10}" }
}

pub fn mean_time(total_ms: Int, count: Int = 1) -> Text {
  seconds = (total_ms / count + 500) / 1000
  if seconds < 120 { return "{mean(total_ms, count * 1000)} s" }
  "{seconds / 60} min {(seconds % 60).zero_pad(2)} s"
}

// Only what always happened is 100%, and only what never did is 0%.
pub fn chance(count: Int, runs: Int) -> Text {
  percent = count * 100 / runs
  if percent == 0 and count > 0 { "<1%" } else { "{percent}%" }
}

// Hours and minutes into the shift.
pub fn clock(ms: Int) -> Text { "{ms / 3_600_000}h{(ms / 60_000 % 60).zero_pad(2)}" }

pub fn options(names: [Text]) -> Text {
  if names.is_empty() { "-" } else { names.join(" ") }
}

// A post, as the line file would give it.
pub fn post(line: Line, given: Post?) -> Text {
  Post { at, first, last } = given else return "no post"
  var text = "at {line.stations[at].name}"
  if first != at { text.add(", from {line.stations[first].name}") }
  if last != at { text.add(", to {line.stations[last].name}") }
  text
}

pub fn pattern(found: Pattern?) -> Text {
  Pattern { option, is_fitted, recurrence } = found else return "-"
  name = if is_fitted { copy option } else { "no {option}" }
  match recurrence {
    :once => name
    :in_a_row(count) => "{name}, {count} in a row"
    :scattered(count, among) => "{name}, {count} of the last {among}"
  }
}

expect [mean(0, 100), mean(1, 100), mean(995, 100)] == ["0.0", "<0.1", "10.0"]
expect [mean_time(1, 100), mean_time(8250), mean_time(179_600)] == ["<0.1 s", "8.3 s", "3 min 00 s"]
expect [chance(1, 1000), chance(999, 1000), chance(5, 5)] == ["<1%", "99%", "100%"]
expect clock(3_900_000) == "1h05"
