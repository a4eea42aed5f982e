// What a station's worker does: which car she takes next, and when she calls for help.
part of simulation

// A worker who is beside her car begins the first job that's ready there, unless she has an earlier
// car to go back to. She never waits for a job, but leaves those that aren't ready to her helper.
fn Floor.take_worker_turn(edit self, visit: Visit) {
  // A relief worker who was already waiting there picks first.
  if @call_for(visit)?.helper is some(helper) and @people[helper].activity is :waiting(_) {
    @take_relief_turn(helper, visit)
  }

  if @earlier_car(visit) is not none {
    @margins.set(visit.station, never_ms)
    @send_on(visit.station)
  } else if @find_ready_job(visit.station, visit) is some(index) {
    @begin_worker_job(visit, index)
  } else {
    if @has_waiting_job(visit) { @left_cars.push(visit) }
    @send_on(visit.station)
  }
}

// As she begins a job, she decides whether to call for help with the rest of the car.
fn Floor.begin_worker_job(edit self, visit: Visit, index: Size) {
  is_behind = @is_behind(visit)
  @begin_job(visit.station, visit, index)
  if not @has_waiting_job(visit) {
    @margins.set(visit.station, never_ms)
    @close_call(visit)
  } else if is_behind {
    @open_call(visit)
  } else {
    @watch_margin(visit)
  }
}

// Whether a car's waiting jobs would carry one person too far. A worker goes by the standard times,
// since she can't know her luck.
fn Floor.is_behind(self, visit: Visit) -> Bool {
  station = @shift.line.stations[visit.station]
  var finish = @conveyor.place_of(visit.slot)
  for job in @waiting_jobs(visit.station) {
    if job.slot < visit.slot { continue }
    if job.slot > visit.slot { break }
    finish += station.tasks[job.task].standard_ms * conveyor_pace
  }

  finish > station.end - @shift.line.margin
}

// Has her call if the task in her hands runs long, and carries her to the margin. Most end short of
// it even if the line keeps moving, and needn't be watched. Nor need a car that she has called for.
fn Floor.watch_margin(edit self, visit: Visit) {
  at = visit.deadline - @shift.line.margin / conveyor_pace
  task_ms = @people[visit.station].due - @conveyor.now
  if @conveyor.moved_ms + task_ms > at and @call_for(visit) is none {
    @margins.set(visit.station, at)
  }
}

fn Floor.open_call(edit self, visit: Visit) {
  @margins.set(visit.station, never_ms)
  if @call_for(visit) is not none { return }
  @open_calls.push(OpenCall { visit })
  @run.calls.push(Call { station: visit.station, slot: visit.slot })
}

// Sends a station's worker to her next car.
fn Floor.send_on(edit self, station: Size) { @send(station, @next_visit(station)) }

// The first car that still has a task for this station's worker to begin.
fn Floor.next_visit(self, station: Size) -> Visit? {
  slot = (try @waiting_jobs(station).first_where(job => {
    not @left_cars.any(left => left.station == station and left.slot == job.slot)
  })).slot

  bounds = @shift.line.stations[station]
  Visit { station, slot, start: bounds.start, deadline: @conveyor.moved_ms_at(slot, bounds.end) }
}

// The car that a worker has to go back to from this one, if one has been handed back to her. The
// first test is quick, and nearly always settles it.
fn Floor.earlier_car(self, visit: Visit) -> Visit? {
  first = try @waiting_jobs(visit.station).first()
  if first.slot >= visit.slot { return none }

  next = try @next_visit(visit.station)
  if next.slot < visit.slot { next } else { none }
}

// If this car's worker had left it to the relief worker who has just gone, she has to come back. It
// can stop the line while she finishes a task on another.
fn Floor.hand_back(edit self, visit: Visit) {
  if not @left_cars.has(visit) { return }

  @left_cars.retain(left => left != visit)
  station = visit.station
  if @people[station].activity is :working(_, _) {
    @deadlines.set(station, @first_car_to_finish(station).deadline)
  } else {
    @send_on(station)
  }
}
