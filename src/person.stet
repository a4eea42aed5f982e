// A worker or a relief worker during a run: what she's doing, and where she is.
import ./line { Pace }
import ./motion { Conveyor }

// A time that never comes.
pub const never_ms = Int.max_value()

// A car at a station. `start` is where the station begins, and `deadline` is the conveyor's
// `moved_ms` when the car reaches its end.
pub data Visit { station: Size, slot: Size, start: Int, deadline: Int }

pub type Activity =
  | idle                        // at her home, or on the way back to it
  | meeting(Visit)              // walking to a car, or waiting for it at the start of the station
  | waiting(Visit)              // moving along with a car, until one of its tasks is ready
  | working(Visit, task: Size)  // moving along with a car

// Her place is only brought up to date when her activity changes, or the line stops or starts.
pub type Person {
  pace: Pace,
  home: Int,
  last_place: Int,
  last_seen: Int = 0,
  pub readonly activity: Activity = :idle,
  pub readonly due: Int = never_ms,  // when she meets her car, or finishes her task
}

pub fn Person.new(pace: Pace, home: Int) -> Person { Person { pace, home, last_place: home } }

pub fn Person.visit(self) -> Visit? {
  match @activity {
    :idle => none
    :meeting(visit) | :waiting(visit) | :working(visit, _) => visit
  }
}

// The task that she's doing on this car. One that ends at this very moment is over.
pub fn Person.task_in_hand(self, visit: Visit, conveyor: Conveyor) -> Size? {
  if @activity is :working(car, task) and car == visit and @due > conveyor.now {
    task
  } else {
    none
  }
}

fn Person.place(self, conveyor: Conveyor) -> Int {
  goal = match @activity {
    :idle => @home
    :meeting(visit) => max(visit.start, conveyor.place_of(visit.slot))
    :waiting(visit) | :working(visit, _) => return conveyor.place_of(visit.slot)
  }

  motion.walk(@last_place, goal, @pace, conveyor.now - @last_seen)
}

fn Person.begin(edit self, activity: Activity, due: Int, conveyor: Conveyor) {
  @last_place = @place(conveyor)
  @last_seen = conveyor.now
  @activity = activity
  @due = due
}

// When she would meet a car if she set off now, and the line neither stopped nor started.
pub fn Person.arrival(self, visit: Visit, conveyor: Conveyor) -> Int {
  car = conveyor.place_of(visit.slot)
  ms = motion.time_to_meet(@place(conveyor), @pace, car, visit.start, conveyor.is_moving)
    else return never_ms
  conveyor.now + ms
}

pub fn Person.go_to(edit self, visit: Visit, conveyor: Conveyor) {
  @begin(:meeting(visit), @arrival(visit, conveyor), conveyor)
}

pub fn Person.go_home(edit self, conveyor: Conveyor) { @begin(:idle, never_ms, conveyor) }

// She can only wait beside a car, or work on it, once she has walked to it and her hands are free.
fn Person.car_beside(self, conveyor: Conveyor) -> Visit {
  require @activity is :waiting(_) or @due == conveyor.now

  @visit() else panic("she's at a car")
}

pub fn Person.wait(edit self, conveyor: Conveyor) {
  @begin(:waiting(@car_beside(conveyor)), never_ms, conveyor)
}

pub fn Person.work(edit self, task: Size, ms: Int, conveyor: Conveyor) {
  @begin(:working(@car_beside(conveyor), task), conveyor.now + ms, conveyor)
}
