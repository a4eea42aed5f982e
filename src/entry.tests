fn only_entry(text: Str) -> Entry { entries(text)[0] }

test "an entry has a kind, a name and fields" {
  found = entries("# Trim\r\n\r\n  Task\tFit the seat : Time 20 s,, with a, with b c # slow\r\n")
  expect found.size == 1
  expect found[0].kind == "task" and found[0].name == "Fit the seat" and found[0].line_number == 3
  expect found[0].value("time") == "20 s"
  expect found[0].values("with") == ["a", "b c"]
}

test "a comment that ends in a lone CR doesn't swallow the next task" {
  expect entries("task A: time 40 s # slow\rtask B: time 30 s") fails Mistake {
    line_number: some(1),
    ..,
  }
}

test "whatever ends a line, the next entry is read or the file is refused" {
  above = each("", "# Trim", "task A: time 40 s", "task A: time 40 s # slow")
  for ending in ["\n", "\r\n"] {
    expect entries("{above}{ending}task B: time 30 s").last()?.name == "B"
  }

  // These are Unicode's other line breaks.
  for ending in ["\r", "\u{b}", "\u{c}", "\u{85}", "\u{2028}", "\u{2029}"] {
    expect entries("{above}{ending}task B: time 30 s") fails Mistake { line_number: some(1), .. }
  }
}

test "a number is read in thousandths of its unit" {
  entry = only_entry("x: walk 1.25 m/s, length 100m")
  expect entry.thousandths("walk", :speed) == 1250
  expect entry.thousandths("length", :length) == 100_000
  expect entry.thousandths("margin", :margin, if_missing: 7) == 7
}

test "a no-break space is a space" {
  space = each("\u{a0}", "\u{202f}")
  entry = only_entry("station Roof: length 9 m".replace(" ", space))
  expect entry.kind == "station" and entry.name == "Roof"
  expect entry.thousandths("length", :length) == 9000
}

test "a number has to be in range" {
  value = each("0.999 m", "100.001 m", "-3 m", "1.0001 m", "1e99 m", "m", "600 cm")
  expect only_entry("x: length {value}").thousandths("length", :length) fails Mistake {
    message: "`length` has to be from 1 to 100 m, with at most three decimals",
    ..,
  }
}

test "each range takes in its ends, and not a thousandth more" {
  (quantity, below, low, high, above) = each(
    (Quantity.cycle, "0.999 s", "1 s", "3600 s", "3600.001 s"),
    (Quantity.task_time, "0.099 s", "0.1 s", "3600 s", "3600.001 s"),
    (Quantity.length, "0.999 m", "1 m", "100 m", "100.001 m"),
    (Quantity.margin, "-0.001 m", "0 m", "100 m", "100.001 m"),
    (Quantity.speed, "0.099 m/s", "0.1 m/s", "10 m/s", "10.001 m/s"),
    (Quantity.variation, "-0.001%", "0%", "90%", "90.001%"),
    (Quantity.time_into_shift, "-0.001 min", "0 min", "1440 min", "1440.001 min"),
  )
  for value in [low, high] {
    expect only_entry("x: n {value}").thousandths("n", quantity) succeeds
  }

  for value in [below, above] {
    expect only_entry("x: n {value}").thousandths("n", quantity) fails Mistake { .. }
  }
}

test "mistakes in the syntax are named" {
  expect entries("\nstation Doors") fails Mistake { line_number: some(2), .. }
  expect entries("a\u{1b}b:") fails Mistake { message: "there's a control character here", .. }

  entry = only_entry("x: length 6, walk 1 m/s, walk 2 m/s")
  expect entry.allow_only(["walk"]) fails Mistake { message: "`length` isn't one of: walk", .. }
  expect entry.value("walk") fails Mistake { message: "`walk` is given twice", .. }
  expect entry.thousandths("time", :task_time) fails Mistake { message: "`time` is missing", .. }
  expect entry.thousandths("length", :length) fails Mistake {
    message: "`length` needs its unit, which is m",
    ..,
  }
}
