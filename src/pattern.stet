// The rule for "Pattern": which option makes a car demanding at a station, and how often that has
// come lately.
import ./cars { Car }
import ./line { Task }
import ./shift { Shift, work_ms }

const recent_cars = 5

// It's the lack of the option that's blamed, unless `is_fitted`.
pub data Pattern { option: Text, is_fitted: Bool, recurrence: Recurrence }

// How many of the cars up to this one are like it.
pub type Recurrence = once | in_a_row(Int) | scattered(count: Int, among: Int)

// It's none if nothing puts the car's work above the shift's average.
pub fn find_pattern(shift: Shift, station: Size, slot: Size) -> Pattern? {
  car = shift.cars[slot]
  option = try demanding_option(car, shift.line.stations[station].tasks, shift.cars)
  is_fitted = car.options.has(option)
  are_alike = shift.cars[..slot + 1].map(earlier => earlier.options.has(option) == is_fitted)
  Pattern { option, is_fitted, recurrence: recurrence_of(are_alike) }
}

fn recurrence_of(are_alike: [Bool]) -> Recurrence {
  streak = are_alike.size - 1 - (are_alike.find_last_where(is_alike => not is_alike) else -1)
  recent = are_alike.last_items(recent_cars)
  count = recent.count(is_alike => is_alike)
  if streak < count { return :scattered(count, recent.size) }
  if streak > 1 { :in_a_row(streak) } else { :once }
}

// The option that puts a car's work furthest above the shift's average, by being there or by being
// left off. So work that nearly every car needs counts for little. Of a set of alternatives, only
// the car's own is judged.
fn demanding_option(car: Car, tasks: [Task], cars: [Car]) -> Text? {
  named = tasks.flat_map(task => task.needs + task.excludes)
  rivals = Map.of(car.options, own => (own, alternatives(own, named, cars)))

  var demanding: Text? = none, most = Excess { total_ms: 0, per_car_ms: 0 }
  for option in named {
    if rivals.any((_, others) => others.has(option)) { continue }
    excess = excess_for(car, option, rivals.get(option) else [], tasks, cars)
    if excess > most { (demanding, most) = (option, excess) }
  }

  demanding
}

// What having or lacking an option adds to a car's work, against the cars that differ in it. The
// total over those cars decides, and the time against one of them settles a tie.
data Excess { total_ms: Int, per_car_ms: Int }

Excess is Ordered

// Each car that differs has something else in the option's place. That's one of its `rivals` if it
// has any, and otherwise just the opposite: nothing for the option, or the option for nothing.
fn excess_for(car: Car, option: Str, rivals: [Text], tasks: [Task], cars: [Car]) -> Excess {
  is_fitted = car.options.has(option)
  var cars_with = Map<List<Text>, Int>()
  for other in cars {
    if other.options.has(option) == is_fitted { continue }
    cars_with.increment(other.options.filter(its => its == option or rivals.has(its)))
  }

  // An option that every car has, or none does, can only win a tie.
  if cars_with.is_empty() {
    opposite: List<Text> = if is_fitted { [] } else { [option] }
    return Excess { total_ms: 0, per_car_ms: added_ms(car, option, opposite, tasks) }
  }

  var total_ms = 0, differing = 0
  for instead, count in cars_with {
    total_ms += count * added_ms(car, option, instead, tasks)
    differing += count
  }

  Excess { total_ms, per_car_ms: total_ms / differing }
}

// How much longer the tasks take on a car than if it had these `instead`, in the option's place.
fn added_ms(car: Car, option: Str, instead: [Text], tasks: [Task]) -> Int {
  options = car.options.filter(own => own != option) + instead
  work_ms(car, tasks) - work_ms(Car { ..car, options }, tasks)
}

// Each different combination of the options that are still in question.
type Kinds = List<List<Text>>

// The line file doesn't say which options are alternatives, such as a cloth or a leather bench, so
// this goes by the sequence. It returns what the other cars have in place of this option, if it's
// one of several `named` options of which every car has exactly one. If there's more than one such
// set, they all count.
fn alternatives(option: Str, named: [Text], cars: [Car]) -> List<Text> {
  kinds = distinct(cars.map(car => car.options.filter(own => named.has(own))))
  if not kinds.any(kind => kind.has(option)) { return [] }

  rest = left_after(option, kinds)
  var dead_ends = Set<Kinds>()
  Set.of(rest.join([])).keys().filter(other => has_a_set(left_after(other, rest), edit dead_ends))
}

// Whether there are options of which each kind has exactly one. Different choices often leave the
// same kinds, so those that failed are remembered.
fn has_a_set(kinds: Kinds, edit dead_ends: Set<Kinds>) -> Bool {
  fewest = kinds.min_by(kind => kind.size) else return true
  if dead_ends.has(kinds) { return false }

  for option in fewest {
    if has_a_set(left_after(option, kinds), edit dead_ends) { return true }
  }

  dead_ends.add(kinds)
  false
}

// Once an option is in a set, the kinds that have it are done, and nothing else of theirs can join.
fn left_after(option: Str, kinds: Kinds) -> Kinds {
  ruled_out = Set.of(kinds.filter(kind => kind.has(option)).join([]))
  others = kinds.filter(kind => not kind.has(option))
  distinct(others.map(kind => kind.filter(own => not ruled_out.has(own))))
}

fn distinct(kinds: Kinds) -> Kinds { Set.of(kinds).keys() }
