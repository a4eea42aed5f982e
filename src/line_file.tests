const top = """
  line: cycle 60 s, spacing 6 m, variation 12.5%, margin 0.5 m
  options: Sunroof, tow
  station Toldo: length 8 m, walk 1.2 m/s
    task Panel: time 20.5 s, with SUNROOF, without tow
  station Vestidura: length 6 m, walk 1 m/s
  """

test "a line is read in the simulation's units" {
  line = parse(top).line
  expect line.cycle_ms == 60_000 and line.variation == 12_500 and line.margin == 5_000_000
  expect line.stations == [
    Station {
      name: "Toldo",
      start: 0,
      end: 80_000_000,
      pace: 12_000,
      tasks: [Task { name: "Panel", standard_ms: 20_500, needs: ["Sunroof"], excludes: ["tow"] }],
    },
    Station { name: "Vestidura", start: 80_000_000, end: 140_000_000, pace: 10_000, tasks: [] },
  ]
}

test "lengths and speeds that don't come out even are rounded down" {
  header = "line: cycle 50 s, spacing 7 m, variation 0%"
  station = parse("{header}\nstation A: length 8 m, walk 1 m/s").line.stations[0]
  expect station.end == 57_142_000 and station.pace == 7142
}

test "a name matches whatever its case, and however its accent was typed" {
  station = "station Suspensión: length 6 m, walk 1 m/s"
  file =
    parse("{top}\n{station}\nrelief Ana: walk 1 m/s, at {each("SUSPENSIÓN", "suspensio\u{301}n")}")
  expect file.posts == [Post { at: 2, first: 2, last: 2 }]
}

test "a relief worker may have no post, one station or several" {
  file = parse("""
    {top}
    relief Ana: walk 1.5 m/s
    relief Beto: walk 1 m/s, at toldo
    relief Cruz: walk 1 m/s, at Vestidura, from Toldo, to Last one
    station Last one: length 6 m, walk 1 m/s
    """)
  expect file.line.relief[0] == Relief { name: "Ana", pace: 15_000 }
  expect file.posts == [none, Post { at: 0, first: 0, last: 0 }, Post { at: 1, first: 0, last: 2 }]
}

test "a task is after any of those above it, whatever their case, and even twice" {
  tasks = parse("""
    {top}
    task Panel: time 1 s
    task Left seat: time 1 s
    task Belt: time 1 s, after LEFT SEAT, after panel, after Panel
    """).line.stations[1].tasks
  expect tasks.map(task => task.after) == [[], [], [1, 0, 0]]
}

test "a task can't be after itself, one below it, one at another station or one that isn't there" {
  name = each("Seat", "Belt", "Panel", "Sead", "")
  text = "{top}\ntask Mat: time 1 s\ntask Seat: time 1 s, after {name}\ntask Belt: time 1 s"
  _ = parse(text) catch mistake {
    message = "there's no task named `{name}` above this one at its station"
    expect mistake == Mistake { line_number: 7, message }
    return
  }

  expect false
}

test "a relief worker knows stations above or below her, and needn't know where she stands" {
  file = parse("""
    {top}
    relief Ana: walk 1 m/s, knows TOLDO, knows last one, knows Toldo
    relief Beto: walk 1 m/s, at Toldo, to Last one, knows Vestidura
    relief Cruz: walk 1 m/s
    station Last one: length 6 m, walk 1 m/s
    """)
  expect file.line.relief.map(relief => [0, 1, 2].filter(station => relief.knows(station)))
    == [[0, 2], [1], [0, 1, 2]]
  expect file.posts == [none, Post { at: 0, first: 0, last: 2 }, none]
}

test "the time that a relief worker goes is read to the millisecond" {
  (given, until_ms) = each(
    ("", none),
    ("until 0 min", some(0)),
    ("until 0.001 min", some(60)),
    ("at Toldo, Until 150min", some(9_000_000)),
    ("until 1440 min", some(86_400_000)),
  )
  expect parse("{top}\nrelief Ana: walk 1 m/s, {given}").line.relief[0].until_ms == until_ms
}

const until_range = "`until` has to be from 0 to 1440 min, with at most three decimals"

test "a mistake is reported with its line" {
  (entry, message) = each(
    ("stasion A: length 6 m", "expected options, station, task or relief, not `stasion`"),
    ("station: length 6 m, walk 1 m/s", "a station needs a name before the colon"),
    ("station A, B: length 6 m, walk 1 m/s", "a name can't have a comma in it"),
    ("station TOLDO: length 6 m, walk 1 m/s", "there's already a station named `TOLDO`"),
    ("station A: length 6 m, walk 0.1 m/s", "`walk` has to be faster than the line moves"),
    ("task A: time 5 s, with sunrof", "`sunrof` isn't in the `options:` above"),
    ("task A: time 5 s, whit tow", "`whit` isn't one of: time, with, without, after"),
    ("task A: time 5 s, with tow, without tow", "no car is both with and without `tow`"),
    ("options: tow bar", "an option is one word, so put a comma or a hyphen in `tow bar`"),
    ("relief A: walk 1 m/s, at Doors", "there's no station named `Doors`"),
    ("relief A: walk 1 m/s, knows Doors", "there's no station named `Doors`"),
    ("relief A: walk 1 m/s, knows", "there's no station named ``"),
    ("relief A: walk 1 m/s, at Toldo, knows Vestidura", "this post covers no station that A knows"),
    ("relief A: walk 1 m/s, at Vestidura, knows Toldo", "this post covers no station that A knows"),
    ("relief A: walk 1 m/s, until", "`until` needs its unit, which is min"),
    ("relief A: walk 1 m/s, until 90 s", "`until` needs its unit, which is min"),
    ("relief A: walk 1 m/s, until min", until_range),
    ("relief A: walk 1 m/s, until -1 min", until_range),
    ("relief A: walk 1 m/s, until 1.0001 min", until_range),
    ("relief A: walk 1 m/s, until 2h30 min", until_range),
    ("relief A: walk 1 m/s, until 5 min, until 5 min", "`until` is given twice"),
    ("station A: length 6 m, walk 1 m/s, until 5 min", "`until` isn't one of: length, walk"),
    ("relief A: walk 1 m/s, to Toldo", "`at` is missing"),
    (
      "relief A: walk 1 m/s, at Vestidura, to Toldo",
      "`from`, `at` and `to` have to be in that order along the line",
    ),
  )
  _ = parse("{top}\n{entry}") catch mistake {
    expect mistake == Mistake { line_number: 6, message }
    return
  }

  expect false
}

test "a file needs its header, and a station before any task" {
  header = "line: cycle 60 s, spacing 6 m, variation 0%"
  expect parse("") fails Mistake { line_number: none, .. }
  expect parse(header) fails Mistake { message: "there are no stations", .. }
  expect parse("{header}\ntask A: time 1 s") fails Mistake {
    message: "a task goes below its station",
    ..,
  }
}
