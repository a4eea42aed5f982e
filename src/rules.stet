// The rules of the shop floor, as they apply to a finished run. Only claims use these. They're kept
// apart from the code that they judge, so that one slip can't change both.
import ./line { Relief, Task }
import ./shift { Job, Shift }
import ./simulation { Run, Stop, Work }

pub spec fn are_kept(shift: Shift, run: Run) -> Bool {
  stops_are_in_order(run.stops)
    and each_task_is_done_once(shift, run.log)
    and tasks_keep_their_order(shift, run.log)
    and everyone_has_time_to_walk(shift, run.stops, run.log)
    and every work in run.log { is_done_properly(shift, run.stops, work) }
}

// Every car gets each task that it requires exactly once, and no other task.
pub spec fn each_task_is_done_once(shift: Shift, log: [Work]) -> Bool {
  every station: Size, job: Job {
    times_done(log, station, job) == if is_required(shift, station, job) { 1 } else { 0 }
  }
}

pub spec fn times_done(log: [Work], station: Int, job: Job) -> Int {
  log.count(work => work.station == station and work.job == job)
}

pub spec fn is_required(shift: Shift, station: Int, job: Job) -> Bool {
  car = shift.cars.get(job.slot) else return false
  tasks = shift.line.stations.get(station)?.tasks else return false
  task = tasks.get(job.task) else return false
  (every option in task.needs { car.options.has(option) })
    and every option in car.options { not task.excludes.has(option) }
}

// No task is begun on a car until all the work there on tasks that it's after has ended.
pub spec fn tasks_keep_their_order(shift: Shift, log: [Work]) -> Bool {
  every later in log {
    every earlier in log {
      if has_to_follow(shift, later, earlier) { earlier.ended <= later.began }
    }
  }
}

pub spec fn has_to_follow(shift: Shift, later: Work, earlier: Work) -> Bool {
  station = shift.line.stations.get(later.station) else return false
  later.station == earlier.station
    and later.job.slot == earlier.job.slot
    and is_after(station.tasks, later.job.task, earlier.job.task)
}

// Directly or through others, whichever of them a car gets.
pub spec fn is_after(tasks: [Task], later: Int, earlier: Int) -> Bool {
  decreases max(later, 0)

  task = tasks.get(later) else return false
  any named in task.after {
    named == earlier or (named < later and is_after(tasks, named, earlier))
  }
}

// Everyone walks to her work from where she began the shift. Of any two jobs that she does, she
// finishes one, and then walks to the other.
pub spec fn everyone_has_time_to_walk(shift: Shift, stops: [Stop], log: [Work]) -> Bool {
  every index, work in log {
    could_be_at(shift, stops, log[..index], work.person, beside_car(shift, stops, work, work.began))
  }
}

// A place at a time.
pub spec data Point { place: Int, at: Int }

pub spec fn beside_car(shift: Shift, stops: [Stop], work: Work, at: Int) -> Point {
  Point { place: car_place(shift.line.cycle_ms, stops, work.job.slot, at), at }
}

// Whether someone could be at this point, and free, after all of her work in the log.
pub spec fn could_be_at(shift: Shift, stops: [Stop], log: [Work], person: Int, to: Point) -> Bool {
  pace = pace_of(shift, person)
  can_walk(pace, Point { place: starting_place(shift, person), at: 0 }, to) and every work in log {
    if work.person == person {
      can_walk(pace, beside_car(shift, stops, work, work.ended), to)
    }
  }
}

pub spec fn can_walk(pace: Int, from: Point, to: Point) -> Bool {
  from.at <= to.at and (to.place - from.place).abs() <= pace * (to.at - from.at)
}

pub spec fn pace_of(shift: Shift, person: Int) -> Int {
  if shift.line.stations.get(person) is some(station) { return station.pace }
  shift.line.relief.get(person - shift.line.stations.size)?.pace else 0
}

// A worker begins at the start of her station, and a relief worker halfway along hers.
pub spec fn starting_place(shift: Shift, person: Int) -> Int {
  stations = shift.line.stations
  if stations.get(person) is some(own) { return own.start }
  some(some(post)) = shift.posts.get(person - stations.size) else return 0
  station = stations.get(post.at) else return 0
  (station.start + station.end) / 2
}

pub spec fn is_done_properly(shift: Shift, stops: [Stop], work: Work) -> Bool {
  keeps_to_her_post(shift, work)
    and knows_the_station(shift, work)
    and begins_before_she_goes(shift, work)
    and takes_long_enough(shift, work)
    and stays_inside_station(shift, stops, work)
}

// A station's worker works only there, and a relief worker only where her post covers.
pub spec fn keeps_to_her_post(shift: Shift, work: Work) -> Bool {
  if work.person < shift.line.stations.size { return work.person == work.station }
  shift.posts.get(work.person - shift.line.stations.size) is some(some(post))
    and post.first <= work.station <= post.last
}

// A relief worker only works at a station that she knows.
pub spec fn knows_the_station(shift: Shift, work: Work) -> Bool {
  if work.person < shift.line.stations.size { return true }
  shift.line.relief.get(work.person - shift.line.stations.size) is some(relief)
    and knows(relief, work.station)
}

pub spec fn knows(relief: Relief, station: Int) -> Bool {
  relief.trained_for.size == 0 or any known in relief.trained_for { known == station }
}

// A relief worker begins no task at or after her `until`.
pub spec fn begins_before_she_goes(shift: Shift, work: Work) -> Bool {
  if work.person < shift.line.stations.size { return true }
  shift.line.relief.get(work.person - shift.line.stations.size) is some(relief)
    and is_still_there(relief, work.began)
}

pub spec fn is_still_there(relief: Relief, now: Int) -> Bool {
  if relief.until_ms is some(until) { now < until } else { true }
}

// Nobody works faster than the entered time and variation allow.
pub spec fn takes_long_enough(shift: Shift, work: Work) -> Bool {
  station = shift.line.stations.get(work.station) else return false
  task = station.tasks.get(work.job.task) else return false
  ms = work.ended - work.began
  ms > 0 and (task.standard_ms - ms) * 100_000 <= task.standard_ms * shift.line.variation
}

// The car is in the station at every moment of the work. So if it reaches the end unfinished, the
// line has to stop.
pub spec fn stays_inside_station(shift: Shift, stops: [Stop], work: Work) -> Bool {
  station = shift.line.stations.get(work.station) else return false
  every now in work.began..=work.ended {
    station.start <= car_place(shift.line.cycle_ms, stops, work.job.slot, now) <= station.end
  }
}

// Every stop takes some time, and is over before any later one begins.
pub spec fn stops_are_in_order(stops: [Stop]) -> Bool {
  (every stop in stops { stop.at >= 0 and stop.ms > 0 }) and every later in 0..stops.size {
    every earlier in 0..later { stops[earlier].at + stops[earlier].ms <= stops[later].at }
  }
}

// How long the line has stood still by now.
pub spec fn stopped_by(stops: [Stop], now: Int) -> Int {
  stops.sum(stop => max(0, min(stop.ms, now - stop.at)))
}

pub spec fn car_place(cycle_ms: Int, stops: [Stop], slot: Int, now: Int) -> Int {
  (now - stopped_by(stops, now) - slot * cycle_ms) * 1000
}

// A car never goes backward, or faster than the conveyor.
pub proof fn line_only_pauses(stops: [Stop], from: Int, to: Int) {
  require stops_are_in_order(stops), from <= to
  claim 0 <= stopped_by(stops, to) - stopped_by(stops, from) <= to - from

  if stops.last() is some(last) {
    earlier = stops[..stops.size - 1]
    until = max(from, min(to, last.at))

    // The earlier stops add nothing once the last one has begun.
    prove stopped_by(earlier, to) == stopped_by(earlier, until)
    line_only_pauses(earlier, from, until)
  }
}

// The harm that `until` is there to prevent: once she's wanted elsewhere, a forecast counts on her
// for no more than the one task that was already in her hands.
pub proof fn at_most_one_task_runs_late(shift: Shift, run: Run, relief: Size, until: Int) {
  require are_kept(shift, run), shift.line.relief.get(relief)?.until_ms == until
  claim run.log.count(work => {
    work.person == shift.line.stations.size + relief and work.ended > until
  }) <= 1

  nobody_does_two_jobs_at_once(shift, run, shift.line.stations.size + relief, until)
}

// The harm that the walking rule is there to prevent.
pub proof fn nobody_does_two_jobs_at_once(shift: Shift, run: Run, person: Size, now: Int) {
  require are_kept(shift, run)
  claim run.log.count(work => work.person == person and work.began <= now < work.ended) <= 1

  prove every index, later in run.log {
    every earlier in run.log[..index] {
      if earlier.person == later.person { earlier.ended <= later.began }
    }
  }
}
