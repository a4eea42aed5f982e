// The rules of the shop floor, as they apply to a finished run. Only claims use these. They're kept
// apart from the code that they judge, so that one slip can't change both.
import ./shift { Job, Shift }
import ./simulation { Run, Stop, Work }

pub spec fn are_kept(shift: Shift, run: Run) -> Bool {
  stops_are_in_order(run.stops) and each_task_is_done_once(shift, run.log)
}

// Every car gets each task that it requires exactly once, and no other task.
pub spec fn each_task_is_done_once(shift: Shift, log: [Work]) -> Bool {
  every station: Size, job: Job {
    times_done(log, station, job) == if is_required(shift, station, job) { 1 } else { 0 }
  }
}

pub spec fn times_done(log: [Work], station: Int, job: Job) -> Int {
  log.count(work => work.station == station and work.job == job)
}

pub spec fn is_required(shift: Shift, station: Int, job: Job) -> Bool {
  car = shift.cars.get(job.slot) else return false
  tasks = shift.line.stations.get(station)?.tasks else return false
  task = tasks.get(job.task) else return false
  (every option in task.needs { car.options.has(option) })
    and every option in car.options { not task.excludes.has(option) }
}

// Every stop takes some time, and is over before any later one begins.
pub spec fn stops_are_in_order(stops: [Stop]) -> Bool {
  (every stop in stops { stop.at >= 0 and stop.ms > 0 }) and every later in 0..stops.size {
    every earlier in 0..later { stops[earlier].at + stops[earlier].ms <= stops[later].at }
  }
}

// How long the line has stood still by now.
pub spec fn stopped_by(stops: [Stop], now: Int) -> Int {
  stops.sum(stop => max(0, min(stop.ms, now - stop.at)))
}

pub spec fn car_place(cycle_ms: Int, stops: [Stop], slot: Int, now: Int) -> Int {
  (now - stopped_by(stops, now) - slot * cycle_ms) * 1000
}
