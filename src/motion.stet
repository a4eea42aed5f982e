// How cars and people move along the line.
import ./line { Pace, conveyor_pace }

pub data Conveyor {
  cycle_ms: Int,
  now: Int = 0,       // the time since the first car entered the first station
  moved_ms: Int = 0,  // how much of that time the line has been moving
  is_moving: Bool = true,
}

pub fn Conveyor.place_of(self, slot: Size) -> Int { (@moved_ms - slot * @cycle_ms) * conveyor_pace }

// What `moved_ms` will be when this car reaches a place.
pub fn Conveyor.moved_ms_at(self, slot: Size, place: Int) -> Int {
  slot * @cycle_ms + place / conveyor_pace
}

pub fn Conveyor.pass(edit self, ms: Int) {
  @now += ms
  if @is_moving { @moved_ms += ms }
}

// Returns where someone is after walking toward a goal for a time.
pub fn walk(from: Int, goal: Int, pace: Pace, ms: Size) -> Int {
  // She goes straight there at her own speed, and stops when she arrives.
  claim (result - from).abs() == min(pace * ms, (goal - from).abs())
  claim min(from, goal) <= result <= max(from, goal)

  if ms >= (goal - from).abs().ceil_div(pace) { return goal }
  if goal > from { from + pace * ms } else { from - pace * ms }
}

// Returns how long someone takes to meet a car, at or past the start of a station. It's none if the
// line is stopped with the car still outside.
pub fn time_to_meet(from: Int, pace: Pace, car: Int, start: Int, is_moving: Bool) -> Int? {
  // It's the first millisecond at which she could have walked to where the car is by then.
  claim if result is some(ms) { ms >= 0 and can_meet(from, pace, car, start, is_moving, ms) }
  claim every ms: Size {
    if can_meet(from, pace, car, start, is_moving, ms) { result is some(first) and first <= ms }
  }

  if car < start and not is_moving { return none }

  car_pace = if is_moving { conveyor_pace } else { 0 }
  closing_pace = if from >= car { pace + car_pace } else { pace - car_pace }
  max((from - car).abs().ceil_div(closing_pace), (start - car).ceil_div(conveyor_pace))
}

spec fn can_meet(from: Int, pace: Int, car: Int, start: Int, is_moving: Bool, ms: Int) -> Bool {
  place = if is_moving { car + conveyor_pace * ms } else { car }
  place >= start and (place - from).abs() <= pace * ms
}
