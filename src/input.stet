// What the readers of the supervisor's files have in common.
import unicode

// A mistake in a file. It has no line number if it's about the file as a whole.
pub data Mistake { line_number: Int?, message: Text }

// Names are typed by hand, so case and the way that an accent was typed don't count.
pub fn is_same_name(a: Str, b: Str) -> Bool { unicode.name_key(a) == unicode.name_key(b) }

// Names are printed in reports, where such a character could garble the terminal.
pub fn has_control_chars(text: Str) -> Bool { text.chars.any(char => char.is_unsafe_to_print()) }
