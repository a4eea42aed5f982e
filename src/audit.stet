// Checks a finished run against the rules of the shop floor, using only its log and its stops.
part proofs/audit

import ./history { History }
import ./line { Pace, hundred_percent }
import ./rules { Point }
import ./shift { Job, Shift, jobs }
import ./simulation { Run, Stop, Work }

pub type Violation =
  | stops_out_of_order
  | task_missed_or_repeated
  | task_begun_too_soon
  | not_her_station
  | not_trained
  | begun_after_she_goes
  | worked_too_fast
  | worked_outside_station
  | no_time_to_walk

pub fn find_violation(shift: Shift, run: Run) -> Violation? {
  claim if result is none { rules.are_kept(shift, run) }

  if not are_in_order(run.stops) { return :stops_out_of_order }
  if not does_each_job_once(shift, run.log) { return :task_missed_or_repeated }
  if not keeps_the_order(shift, run.log) { return :task_begun_too_soon }

  history = History(shift.line.cycle_ms, run.stops)
  var sightings = first_sightings(shift)
  for done, work in run.log {
    invariant every earlier in run.log[..done] { rules.is_done_properly(shift, run.stops, earlier) }
    invariant rules.everyone_has_time_to_walk(shift, run.stops, run.log[..done])
    invariant are_possible(shift, run.stops, run.log[..done], sightings)

    if not is_her_station(shift, work) { return :not_her_station }
    if not is_trained(shift, work) { return :not_trained }
    if is_too_late(shift, work) { return :begun_after_she_goes }
    if is_too_fast(shift, work) { return :worked_too_fast }

    station = shift.line.stations[work.station]
    from = history.place_of(work.job.slot, work.began)
    to = history.place_of(work.job.slot, work.ended)
    if from < station.start or to > station.end { return :worked_outside_station }
    proof is_inside_throughout(shift, run.stops, work)

    // This also rules out two jobs at once, which would leave her less than no time.
    seen = sightings[work.person]
    walk_ms = (from - seen.place).abs().ceil_div(seen.pace)
    if work.began < seen.at + walk_ms { return :no_time_to_walk }

    // She walks to the car, and then it carries her along more slowly than she could walk.
    spec met = Point { place: from, at: work.began }
    spec left = Point { place: to, at: work.ended }
    proof walks_on(shift, run.stops, run.log[..done], work.person, seen.point(), met)
    proof rules.line_only_pauses(run.stops, work.began, work.ended)
    proof walks_on(shift, run.stops, run.log[..done], work.person, met, left)

    sightings[work.person] = Sighting { pace: seen.pace, place: to, at: work.ended }
  }

  none
}

// A History only knows where the cars were if this holds.
fn are_in_order(stops: [Stop]) -> Bool {
  claim if result { rules.stops_are_in_order(stops) }

  var restarted = 0
  for stop in stops {
    if stop.at < restarted or stop.ms <= 0 { return false }
    restarted = stop.at + stop.ms
  }

  true
}

fn does_each_job_once(shift: Shift, log: [Work]) -> Bool {
  claim if result { rules.each_task_is_done_once(shift, log) }

  var done = List.filled(shift.line.stations.size, List<Job>())
  for index, work in log {
    invariant every station: Size, job: Job {
      rules.times_done(log[..index], station, job)
        == if station < done.size { done[station].count_of(job) } else { 0 }
    }

    done[work.station].push(work.job)
  }

  done.map(begun => begun.sorted_by(job => (job.slot, job.task)))
    == shift.line.stations.map(station => jobs(shift.cars, station.tasks))
}

fn keeps_the_order(shift: Shift, log: [Work]) -> Bool {
  claim if result { rules.tasks_keep_their_order(shift, log) }

  // Stations with no `after` are left out, which spares most of the work.
  has_order =
    shift.line.stations.map(station => station.tasks.any(task => not task.after.is_empty()))
  ordered = log.filter(work => has_order[work.station])
  by_car = ordered.group_by(work => (work.station, work.job.slot))
  by_car.all((_, on_car) => car_keeps_the_order(shift, on_car))
}

fn car_keeps_the_order(shift: Shift, on_car: [Work]) -> Bool {
  claim if result { rules.tasks_keep_their_order(shift, on_car) }

  for earlier in on_car {
    is_after = shift.line.stations[earlier.station].tasks_after(earlier.job.task)
    if on_car.any(later => is_after[later.job.task] and later.began < earlier.ended) {
      return false
    }
  }

  true
}

fn is_her_station(shift: Shift, work: Work) -> Bool {
  claim result == rules.keeps_to_her_post(shift, work)

  relief = shift.line.relief_index(work.person) else return work.person == work.station
  shift.posts[relief] is some(post) and post.covers(work.station)
}

fn is_trained(shift: Shift, work: Work) -> Bool {
  claim result == rules.knows_the_station(shift, work)

  relief = shift.line.relief_index(work.person) else return true
  shift.line.relief[relief].knows(work.station)
}

fn is_too_late(shift: Shift, work: Work) -> Bool {
  claim result == not rules.begins_before_she_goes(shift, work)

  relief = shift.line.relief_index(work.person) else return false
  shift.line.relief[relief].has_to_go(work.began)
}

fn is_too_fast(shift: Shift, work: Work) -> Bool {
  claim result == not rules.takes_long_enough(shift, work)

  standard_ms = shift.line.stations[work.station].tasks[work.job.task].standard_ms
  (work.ended - work.began) * hundred_percent
    < standard_ms * (hundred_percent - shift.line.variation)
}

// Where someone was when she was last known to be free.
data Sighting { pace: Pace, place: Int, at: Int = 0 }

spec fn Sighting.point(self) -> Point { Point { place: @place, at: @at } }

spec fn are_possible(shift: Shift, stops: [Stop], log: [Work], sightings: [Sighting]) -> Bool {
  every person, seen in sightings {
    seen.pace == rules.pace_of(shift, person)
      and rules.could_be_at(shift, stops, log, person, seen.point())
  }
}

fn first_sightings(shift: Shift) -> List<Sighting> {
  claim every person, seen in result {
    seen.pace == rules.pace_of(shift, person)
      and seen.place == rules.starting_place(shift, person)
      and seen.at == 0
  }

  var sightings =
    shift.line.stations.map(station => Sighting { pace: station.pace, place: station.start })
  for index, relief in shift.line.relief {
    sightings.push(Sighting { pace: relief.pace, place: shift.relief_home(index) })
  }

  sightings
}
