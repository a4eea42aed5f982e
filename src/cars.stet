// The shift's car sequence, which is read from a spreadsheet's CSV.
import csv
import unicode
import ./input { Mistake, is_same_name }

pub data Car { id: Text, options: List<Text>, is_locked: Bool }

// `locked` is required too, or a misspelled heading would unlock every car.
const columns: List<Text> = ["car", "options", "locked"]

table read_lock(word: Str) -> Bool? {
  "yes" or "sí" or "si" => true
  "no" or ""            => false
  else                  => none
}

fn mistake(reader: csv.Reader, message: Str) -> Mistake {
  Mistake { line_number: reader.line, message }
}

fn cell(reader: csv.Reader, column: Str) -> Text {
  unicode.trim(reader.get(column) else panic("the columns were checked"))
}

fn read_car(reader: csv.Reader, known_options: [Text]) -> Car {
  id = cell(reader, "car")
  if id.is_empty() { fail mistake(reader, "the car has no id") }
  if input.has_control_chars(id) { fail mistake(reader, "the car's id has a control character") }

  listed = cell(reader, "options")
  words = unicode.words(listed)
  for word in words {
    if not known_options.any(option => is_same_name(option, word)) {
      fail mistake(reader, "`{word}` isn't in the line's `options:`")
    }
  }

  lock = cell(reader, "locked")
  is_locked = read_lock(unicode.name_key(lock))
    else fail mistake(reader, "locked has to be yes, no or blank, not `{lock}`")

  // Spelled as in the line file, so that tasks can look them up exactly.
  options = known_options.filter(option => words.any(word => is_same_name(option, word)))
  Car { id, options, is_locked }
}

fn read_rows(text: Str, known_options: [Text]) -> List<Car> {
  var reader = csv.named_reader(text, csv.guess_separator(text))
  reader.rename_columns(name => unicode.name_key(name))
  if columns.first_where(column => not reader.names.has(column)) is some(missing) {
    fail mistake(reader, "the first row has no column named `{missing}`")
  }

  var cars = List<Car>(), ids = Set<Text>()
  while reader.next() {
    if reader.row.all(content => content.is_blank()) { continue }
    car = read_car(reader, known_options)
    if not ids.add(unicode.name_key(car.id)) { fail mistake(reader, "`{car.id}` is listed twice") }
    cars.push(car)
  }

  if cars.is_empty() {
    fail Mistake { line_number: none, message: "there are no cars" }
  }

  cars
}

// Every separator is tried, since an open quote also spoils the guess at which one the file has.
fn ends_inside_quotes(line: Str) -> Bool {
  separators: List<csv.Separator> = [',', ';', '\t', '|']
  separators.any(separator => {
    _ = csv.rows(line, separator) catch e { return e.kind is :unclosed_quote }
    false
  })
}

// CSV lets a quoted cell run over a line break, but then two ditto marks would join their rows.
fn check_one_row_to_a_line(text: Str) {
  for index, line in text.lines() {
    if line.split('\r').any(piece => ends_inside_quotes(piece)) {
      fail Mistake {
        line_number: index + 1,
        message: "a quote isn't closed, and a cell can't run over a line break: look for a stray quote",
      }
    }
  }
}

pub fn parse(text: Str, known_options: [Text]) -> List<Car> {
  check_one_row_to_a_line(text)
  read_rows(text, known_options) catch csv.ParseError(e) {
    fail Mistake { line_number: e.line, message: "{e.kind.message()}" }
  }
}
