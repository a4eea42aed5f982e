// What a relief worker does: which call she answers, and how long she stays with its car.
part of simulation

fn Floor.relief(self, helper: Size) -> read Relief {
  @shift.line.relief[@shift.line.relief_index(helper) else panic("she's a relief worker")]
}

// A relief worker stays with her car while it has a job to begin, or until she has to go.
fn Floor.take_relief_turn(edit self, helper: Size, visit: Visit) {
  if @relief(helper).has_to_go(@conveyor.now) {
    @send(helper, none)
    @hand_back(visit)
  } else if not @has_waiting_job(visit) {
    @send(helper, none)
  } else if @find_ready_job(helper, visit) is some(index) {
    @begin_job(helper, visit, index)
    if not @has_waiting_job(visit) { @close_call(visit) }
  } else {
    @people[helper].wait(@conveyor)
    @schedule_relief_turn(helper)
  }
}

fn Floor.answer_calls(edit self) {
  for index in 0..@open_calls.size {
    call = @open_calls[index]
    if call.helper is not none { continue }
    helper = @nearest_free_relief(call.visit) else continue
    @open_calls[index].helper = helper
    @send_relief(helper, call.visit)
  }
}

fn Floor.nearest_free_relief(self, visit: Visit) -> Size? {
  // A call is never given to someone at or after her `until`.
  claim if result is some(person) {
    @shift.line.relief.get(person - @shift.line.stations.size) is some(relief)
      and rules.is_still_there(relief, @conveyor.now)
  }

  var nearest: Size? = none, soonest = never_ms
  for index, post in @shift.posts {
    person = @shift.line.person_number(index)
    if post is some(zone)
        and zone.covers(visit.station)
        and @people[person].activity is :idle
        and @shift.line.relief[index].knows(visit.station)
        and not @shift.line.relief[index].has_to_go(@conveyor.now) {
      arrival = @people[person].arrival(visit, @conveyor)
      if arrival < soonest { (nearest, soonest) = (person, arrival) }
    }
  }

  nearest
}

fn Floor.send_relief(edit self, helper: Size, visit: Visit) {
  require not @relief(helper).has_to_go(@conveyor.now)

  @send(helper, visit)
  @schedule_relief_turn(helper)
}

// While she's walking or waiting, her next turn comes early if she has to go.
fn Floor.schedule_relief_turn(edit self, helper: Size) {
  @dues.set(helper, min(@people[helper].due, @relief(helper).until_ms else never_ms))
}
