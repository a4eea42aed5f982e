// Finds options that are alternatives, such as a cloth or a leather bench. The line file doesn't
// say which they are, so it goes by the sequence: every car has exactly one of them.
import ./cars { Car }

// Each different combination of the options that are still in question.
type Kinds = List<List<Text>>

// Returns what the other cars have in place of this option, if it's one of several `named` options
// of which every car has exactly one. If there's more than one such set, they all count.
pub fn alternatives(option: Str, named: [Text], cars: [Car]) -> List<Text> {
  kinds = distinct(cars.map(car => car.options.filter(own => named.has(own))))
  if not kinds.any(kind => kind.has(option)) { return [] }

  rest = left_after(option, kinds)
  var dead_ends = Set<Kinds>()
  Set.of(rest.join([])).keys().filter(other => has_a_set(left_after(other, rest), edit dead_ends))
}

// Whether there are options of which each kind has exactly one. Different choices often leave the
// same kinds, so those that failed are remembered.
fn has_a_set(kinds: Kinds, edit dead_ends: Set<Kinds>) -> Bool {
  fewest = kinds.min_by(kind => kind.size) else return true
  if dead_ends.has(kinds) { return false }

  for option in fewest {
    if has_a_set(left_after(option, kinds), edit dead_ends) { return true }
  }

  dead_ends.add(kinds)
  false
}

// Once an option is in a set, the kinds that have it are done, and nothing else of theirs can join.
fn left_after(option: Str, kinds: Kinds) -> Kinds {
  ruled_out = Set.of(kinds.filter(kind => kind.has(option)).join([]))
  others = kinds.filter(kind => not kind.has(option))
  distinct(others.map(kind => kind.filter(own => not ruled_out.has(own))))
}

fn distinct(kinds: Kinds) -> Kinds { Set.of(kinds).keys() }
