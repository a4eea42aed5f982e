// The syntax of a line file, in which each entry reads `KIND NAME: key value, key value`.
import unicode
import ./input { Mistake }

data Field { key: Text, value: Text }

pub type Entry {
  pub readonly kind: Text,
  pub readonly name: Text,
  pub readonly items: List<Text>,  // what's between the commas
  line_number: Int,
}

type Number = Decimal(3)

// The ranges are far wider than any real line needs, and keep the simulation's sums in bounds.
pub table Quantity | unit: Str | low: Number | high: Number {
  cycle            | "s"       | 1           | 3600
  task_time        | "s"       | 0.1         | 3600
  length           | "m"       | 1           | 100
  margin           | "m"       | 0           | 100
  speed            | "m/s"     | 0.1         | 10
  variation        | "%"       | 0           | 90
  time_into_shift  | "min"     | 0           | 1440
}

fn split_field(text: Str) -> Field {
  (key, value) = unicode.split_prefix_where(unicode.trim(text), char => not char.is_space())
  Field { key: key.lower_ascii(), value: unicode.trim(value) }
}

// Returns the file's entries, leaving out blank lines and comments.
pub fn entries(text: Str) -> List<Entry> {
  var found = List<Entry>()
  for index, raw in text.lines() {
    line_number = index + 1
    if unicode.trim(raw).is_empty() { continue }

    // Comments are checked too, since one with an odd line break would hide the next entry.
    spaced = raw.replace("\t", " ")
    if input.has_control_chars(spaced) {
      fail Mistake { line_number, message: "there's a control character here" }
    }

    content = spaced.cut('#').0
    if unicode.trim(content).is_empty() { continue }

    (head, some(body)) = content.cut(':') else fail Mistake {
      line_number,
      message: "expected a colon, as in `task Fit seat: time 20 s`",
    }

    title = split_field(head)
    var items = List<Text>()
    for item in body.split(',') {
      if not unicode.trim(item).is_empty() { items.push(unicode.trim(item)) }
    }

    found.push(Entry { kind: title.key, name: title.value, items, line_number })
  }

  found
}

pub fn Entry.mistake(self, message: Str) -> Mistake {
  Mistake { line_number: @line_number, message }
}

// Refuses any other key, since a misspelled one would otherwise be ignored.
pub fn Entry.allow_only(self, keys: [Str]) {
  for item in @items {
    key = split_field(item).key
    if not keys.has(key) { fail @mistake("`{key}` isn't one of: {keys.join(", ")}") }
  }
}

pub fn Entry.values(self, key: Str) -> List<Text> {
  @items.map(item => split_field(item)).filter(field => field.key == key).map(field => field.value)
}

pub fn Entry.value(self, key: Str) -> Text? {
  var values = @values(key)
  if values.size > 1 { fail @mistake("`{key}` is given twice") }
  values.pop()
}

// Reads a number and its unit, and returns it in thousandths of that unit.
pub fn Entry.thousandths(self, key: Str, quantity: Quantity, if_missing: Int? = none) -> Int {
  unit = quantity.unit
  value = @value(key) else { return if_missing else fail @mistake("`{key}` is missing") }

  digits = value.strip_suffix(unit) else fail @mistake("`{key}` needs its unit, which is {unit}")
  if Number.read(unicode.trim(digits)) is some(number) and quantity.low <= number <= quantity.high {
    return number.units
  }

  low = quantity.low.text().without_trailing_zeros()
  high = quantity.high.text().without_trailing_zeros()
  fail @mistake("`{key}` has to be from {low} to {high} {unit}, with at most three decimals")
}
