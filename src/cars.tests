const known: List<Text> = ["sunroof", "tow"]

fn mistake_in(text: Str) -> Mistake? {
  _ = parse(text, known) catch found { return found }
  none
}

test "a spreadsheet's export is read" {
  text = "\u{feff}Locked;Color;Car;Options\r\nSÍ;red; A1 ;TOW  sunroof tow\r\n;;;\r\n;blue;A2;\r\n"
  expect parse(text, known) == [
    Car { id: "A1", options: ["sunroof", "tow"], is_locked: true },
    Car { id: "A2", options: [], is_locked: false },
  ]
}

test "a no-break space separates options" {
  expect parse("car,options,locked\nA,sunroof\u{a0}tow,", known)[0].options == known
}

type LockWord = Int where 0 <= it < 8
data Row { has_sunroof: Bool, has_tow: Bool, lock: LockWord, is_after_gap: Bool }

test "each row becomes one car, in order, with its options and its lock" (
  first: Row,
  rest: List<Row>,
) {
  words = ["yes", " YES ", "si", "Sí", "si\u{301}", "no", "No", ""]
  var text = "car,options,locked\n", expected = List<Car>()
  for index, row in [first] + rest {
    var options = List<Text>()
    if row.has_sunroof { options.push("sunroof") }
    if row.has_tow { options.push("tow") }
    if row.is_after_gap { text.add(",,\n") }

    id = "K{1000 - index}"
    text.add("{id},{options.reversed().join(" ")},{words[row.lock]}\n")
    expected.push(Car { id, options, is_locked: row.lock < 5 })
  }

  expect parse(text, known) == expected
}

test "a mistake in a row is reported with its line" {
  (row, message) = each(
    (",tow,", "the car has no id"),
    (",,yes", "the car has no id"),
    ("B\u{1b},,", "the car's id has a control character"),
    ("a,,", "`a` is listed twice"),
    ("B,sunrof,", "`sunrof` isn't in the line's `options:`"),
    ("B,,maybe", "locked has to be yes, no or blank, not `maybe`"),
  )
  expect mistake_in("car,options,locked\nA,,\n{row}\n") == Mistake { line_number: 3, message }
}

test "a file needs its columns, whole rows and a car" {
  expect mistake_in("car,options,lockd\nA,,yes")?.message
    == "the first row has no column named `locked`"
  expect mistake_in("car,options,locked\nA,tow,sunroof,yes")?.line_number == 2
  expect mistake_in("car,options,locked\n")?.message == "there are no cars"
  expect mistake_in("") is not none
}

test "a lock can't be lost to a second column of that name, or to a short row" {
  expect mistake_in("car,options,locked,Locked\nA,,,yes")?.line_number == 1
  expect mistake_in("car,options,locked\nA,tow")?.line_number == 2
}

// A cell that isn't read. `is_open` says that its quotes are still open where a line ends.
table Note | cell: Str        | is_open: Bool {
  plain    | "rush"           | false
  quoted   | `"rush, red; 2"` | false
  inches   | `"17"" wheels"`  | false
  escaped  | `""""`           | false
  ditto    | `"`              | true
  unclosed | `"a ""b""`       | true
  with_lf  | "\"a\nb\""       | true
  with_cr  | "\"a\rb\""       | true
  blank    | "\"\r\n\""       | true
}

type Layout = Int where 0 <= it < 4
data NotedRow { note: Note, is_note_first: Bool, has_car: Bool, is_after_gap: Bool }

test "every car is read, or the file is refused at the first row that runs over a line" (
  heading: Note,
  rows: List<NotedRow>,
  layout: Layout,
) {
  (separator, ending) = [(",", "\n"), (";", "\r\n"), ("\t", "\n"), ("|", "\r\n")][layout]
  var lines: List<Text> = [["", "car", "options", "locked", heading.cell].join(separator)]
  var ids = List<Text>(), first_open: Int? = if heading.is_open { 1 } else { none }
  for index, row in rows {
    if row.is_after_gap { lines.push("") }
    id = if row.has_car or not row.note.is_open { "K{index}" } else { "" }
    (first, last) = if row.is_note_first { (row.note.cell, "") } else { ("", row.note.cell) }
    lines.push([first, id, "", "", last].join(separator))
    ids.push(id)
    if row.note.is_open and first_open is none { first_open = lines.size }
  }

  lines.push(["", "Last", "", "", ""].join(separator))
  text = lines.join(ending)
  if first_open is none {
    expect parse(text, known).map(car => car.id) == ids + ["Last"]
  } else {
    expect mistake_in(text) is some(found)
      and found.line_number == first_open
      and found.message.contains("look for a stray quote")
  }
}

test "a quote in the middle of a cell is still refused as that" {
  expect mistake_in("car,options,locked,notes\nA,,,17\" wheels\n")
    == Mistake { line_number: 2, message: "an unquoted cell contains a quote" }
}
