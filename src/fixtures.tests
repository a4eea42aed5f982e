// Small shifts for the tests.
import ./cars
import ./line_file
import ./shift { Shift }

// Builds a shift on a line that moves 0.1 m/s, with a car each minute. `sequence` has a letter for
// each car: S for a sunroof and P for a plain one, in lower case if it's locked.
pub fn shift_of(entries: Str, sequence: Str, variation: Int = 0) -> Shift {
  header = "line: cycle 60 s, spacing 6 m, variation {variation}%\noptions: sunroof"
  read_shift("{header}\n{entries}", cars_csv(sequence))
}

pub fn read_shift(line_text: Str, cars_text: Str) -> Shift {
  file = line_file.parse(line_text) catch mistake { panic("{mistake.message}") }
  sequence = cars.parse(cars_text, file.line.options) catch mistake { panic("{mistake.message}") }
  Shift { line: file.line, cars: sequence, posts: file.posts }
}

pub fn cars_csv(sequence: Str) -> Text {
  var text = "car,options,locked\n"
  for slot, letter in sequence.bytes {
    options = if letter is 'S' | 's' { "sunroof" } else { "" }
    locked = if letter is 's' | 'p' { "yes" } else { "" }
    text.add("C{slot + 1},{options},{locked}\n")
  }

  text
}

// A sunroof takes 70 s and the walk back 5 s, so each one carries the worker 15 s downstream. A car
// is in the station for 90 s, so the third in a row stops the line for 10 s.
pub const roof = """
  station Roof: length 9 m, walk 1.1 m/s
    task Headliner: time 40 s
    task Frame: time 30 s, with sunroof
  """
