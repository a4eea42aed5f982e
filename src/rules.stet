// The rules of the shop floor, as they apply to a finished run. Only claims use these. They're kept
// apart from the code that they judge, so that one slip can't change both.
import ./shift { Job, Shift }
import ./simulation { Run, Stop, Work }

pub spec fn are_kept(shift: Shift, run: Run) -> Bool {
  stops_are_in_order(run.stops)
    and each_task_is_done_once(shift, run.log)
    and every work in run.log { is_done_properly(shift, run.stops, work) }
}

// Every car gets each task that it requires exactly once, and no other task.
pub spec fn each_task_is_done_once(shift: Shift, log: [Work]) -> Bool {
  every station: Size, job: Job {
    times_done(log, station, job) == if is_required(shift, station, job) { 1 } else { 0 }
  }
}

pub spec fn times_done(log: [Work], station: Int, job: Job) -> Int {
  log.count(work => work.station == station and work.job == job)
}

pub spec fn is_required(shift: Shift, station: Int, job: Job) -> Bool {
  car = shift.cars.get(job.slot) else return false
  tasks = shift.line.stations.get(station)?.tasks else return false
  task = tasks.get(job.task) else return false
  (every option in task.needs { car.options.has(option) })
    and every option in car.options { not task.excludes.has(option) }
}

pub spec fn is_done_properly(shift: Shift, stops: [Stop], work: Work) -> Bool {
  keeps_to_her_post(shift, work)
    and takes_long_enough(shift, work)
    and stays_inside_station(shift, stops, work)
}

// A station's worker works only there, and a relief worker only where her post covers.
pub spec fn keeps_to_her_post(shift: Shift, work: Work) -> Bool {
  if work.person < shift.line.stations.size { return work.person == work.station }
  shift.posts.get(work.person - shift.line.stations.size) is some(some(post))
    and post.first <= work.station <= post.last
}

// Nobody works faster than the entered time and variation allow.
pub spec fn takes_long_enough(shift: Shift, work: Work) -> Bool {
  station = shift.line.stations.get(work.station) else return false
  task = station.tasks.get(work.job.task) else return false
  ms = work.ended - work.began
  ms > 0 and (task.standard_ms - ms) * 100_000 <= task.standard_ms * shift.line.variation
}

// The car is in the station at every moment of the work. So if it reaches the end unfinished, the
// line has to stop.
pub spec fn stays_inside_station(shift: Shift, stops: [Stop], work: Work) -> Bool {
  station = shift.line.stations.get(work.station) else return false
  every now in work.began..=work.ended {
    station.start <= car_place(shift.line.cycle_ms, stops, work.job.slot, now) <= station.end
  }
}

// Every stop takes some time, and is over before any later one begins.
pub spec fn stops_are_in_order(stops: [Stop]) -> Bool {
  (every stop in stops { stop.at >= 0 and stop.ms > 0 }) and every later in 0..stops.size {
    every earlier in 0..later { stops[earlier].at + stops[earlier].ms <= stops[later].at }
  }
}

// How long the line has stood still by now.
pub spec fn stopped_by(stops: [Stop], now: Int) -> Int {
  stops.sum(stop => max(0, min(stop.ms, now - stop.at)))
}

pub spec fn car_place(cycle_ms: Int, stops: [Stop], slot: Int, now: Int) -> Int {
  (now - stopped_by(stops, now) - slot * cycle_ms) * 1000
}

// A car never goes backward, or faster than the conveyor.
pub proof fn line_only_pauses(stops: [Stop], from: Int, to: Int) {
  require stops_are_in_order(stops), from <= to
  claim 0 <= stopped_by(stops, to) - stopped_by(stops, from) <= to - from

  if stops.last() is some(last) {
    earlier = stops[..stops.size - 1]
    until = max(from, min(to, last.at))
    prove every stop in earlier { stop.at + stop.ms <= last.at }
    prove stopped_by(earlier, to) == stopped_by(earlier, until)
    line_only_pauses(earlier, from, until)
  }
}
