// The assembly line: its stations, their tasks and its relief workers.
//
// Everything is counted in whole numbers, so that a run repeats exactly. Times are in milliseconds.
// A distance is the number of microseconds that the conveyor takes to cover it, which makes the
// conveyor's speed the same on every line. A place is a distance from the start of the line.

import ./rules

// The distance that the conveyor covers in a millisecond.
pub const conveyor_pace = 1000

// The distance that a person walks in a millisecond. Anyone slower could never catch a car.
pub type Pace = Int where it > conveyor_pace

// How far a task's time may be from its standard, either way, in thousandths of a percent.
pub type Variation = Int where 0 <= it <= 90_000
pub const hundred_percent = 100_000

pub type TaskMs = Int where 100 <= it <= 3_600_000

pub data Task {
  name: Text,
  standard_ms: TaskMs,
  needs: List<Text>,
  excludes: List<Text>,
  after: List<Size> = [],  // the tasks that it waits for, which are above it at its station
}

// One worker's stretch of the line. Both ends are multiples of `conveyor_pace`, so a car reaches
// them on a whole millisecond.
pub data Station { name: Text, start: Int, end: Int, pace: Pace, tasks: List<Task> }

pub fn Station.middle(self) -> Int { (@start + @end) / 2 }

pub fn Station.depends_on(self, option: Str) -> Bool {
  @tasks.any(task => task.needs.has(option) or task.excludes.has(option))
}

// Says of each task whether it's after this one, directly or through others.
pub fn Station.tasks_after(self, earlier: Size) -> List<Bool> {
  claim result.size == @tasks.size
  claim every later, is_after in result { is_after == rules.is_after(@tasks, later, earlier) }

  var found = List<Bool>()
  for task in @tasks {
    found.push(task.after.any(named => named == earlier or found[named]))
  }

  found
}

pub data Relief {
  name: Text,
  pace: Pace,
  trained_for: List<Size> = [],
  until_ms: Int? = none,  // how far into the shift she has to go, with line stops included
}

// Someone whose training isn't listed knows every station.
pub fn Relief.knows(self, station: Size) -> Bool {
  @trained_for.is_empty() or @trained_for.has(station)
}

pub fn Relief.knows_any_of(self, post: Post) -> Bool {
  @trained_for.is_empty() or @trained_for.any(station => post.covers(station))
}

// From that very moment on, she answers no call and begins no task.
pub fn Relief.has_to_go(self, now: Int) -> Bool { @until_ms is some(until) and until <= now }

// A relief worker stands halfway along the station `at`, and answers calls from `first` to `last`.
pub data Post { at: Size, first: Size, last: Size } where first <= at <= last

pub fn Post.covers(self, station: Size) -> Bool { @first <= station <= @last }

pub data Line {
  cycle_ms: Int,  // how often a car arrives while the line is moving
  variation: Variation,
  margin: Int,  // a worker calls if she expects to finish, or is carried, this near the end
  options: List<Text>,
  stations: List<Station>,
  relief: List<Relief>,
}

// In a run, everyone has a number. Each station's worker has the station's, and the relief workers
// follow in the order that they're listed.
pub fn Line.person_number(self, relief: Size) -> Size { @stations.size + relief }

// Which relief worker has this number. It's none for a station's worker.
pub fn Line.relief_index(self, person: Size) -> Size? { Size.of(person - @stations.size) }
