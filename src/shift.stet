// A shift, and the work that it asks of each station.
import ./cars { Car }
import ./line { Line, Post, Task }

// There's a post for each of the line's relief workers. One who has none answers no calls.
pub data Shift { line: Line, cars: List<Car>, posts: List<Post?> }

// Where a relief worker waits. One who has no post is never sent for, so her place doesn't matter.
pub fn Shift.relief_home(self, relief: Size) -> Int {
  if @posts[relief] is some(post) { @line.stations[post.at].middle() } else { 0 }
}

pub fn Shift.with_cars(self, cars: [Car]) -> Shift { Shift { line: @line, cars, posts: @posts } }

pub fn with_post(shift: Shift, relief: Size, post: Post?) -> Shift {
  // Her post changes, and nothing else does.
  claim result.line == shift.line and result.cars == shift.cars
  claim result.posts.size == shift.posts.size and result.posts[relief] == post
  claim every other, kept in shift.posts { other == relief or result.posts[other] == kept }

  var changed = shift
  changed.posts[relief] = post
  changed
}

// The other stations stay on the line, so that this one's tasks keep their luck. `station_needs`
// tries a station by itself with other luck, so neither way can replace the other.
pub fn Shift.with_tasks_only_at(self, station: Size) -> Shift {
  var alone = self
  for index, edit other in alone.line.stations {
    if index != station { other.tasks.clear() }
  }

  alone
}

// One of a station's tasks, on the car in one slot of the sequence.
pub data Job { slot: Size, task: Size }

pub fn requires(car: Car, task: Task) -> Bool {
  claim result
    == ((every option in task.needs { car.options.has(option) })
      and (every option in car.options { not task.excludes.has(option) }))

  task.needs.all(option => car.options.has(option))
    and not task.excludes.any(option => car.options.has(option))
}

// The standard time of those tasks that a car gets.
pub fn work_ms(car: Car, tasks: [Task]) -> Int {
  tasks.sum(task => if requires(car, task) { Int(task.standard_ms) } else { 0 })
}

// Returns a station's jobs by car, and then as listed.
pub fn jobs(cars: [Car], tasks: [Task]) -> List<Job> {
  // Each car is down for each task that it requires exactly once, and for nothing else.
  claim every job: Job {
    result.count_of(job) == if is_required(cars, tasks, job) { 1 } else { 0 }
  }

  var found = List<Job>()
  for slot, car in cars {
    for index, task in tasks {
      invariant every job: Job {
        found.count_of(job)
          == if (job.slot < slot or (job.slot == slot and job.task < index))
              and is_required(cars, tasks, job) {
                1
              } else {
                0
              }
      }

      if requires(car, task) { found.push(Job { slot, task: index }) }
    }
  }

  found
}

spec fn is_required(cars: [Car], tasks: [Task], job: Job) -> Bool {
  job.slot < cars.size and job.task < tasks.size and requires(cars[job.slot], tasks[job.task])
}
