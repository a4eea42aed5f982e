// Steps a shift from one event to the next: someone meets a car, finishes a task or has to go, or
// an unfinished car reaches the margin or the end of a station. This file has the clock, and what
// everyone does alike. Each kind of person has a part of her own.
part simulation/worker, simulation/relief

import ./agenda { Agenda }
import ./line { Relief, conveyor_pace }
import ./luck { Luck }
import ./motion { Conveyor }
import ./person { Person, Visit, never_ms }
import ./rules
import ./shift { Job, Shift, jobs }

// If several stations hold the line at once, the stop is put down to the last to let it go.
pub data Stop { station: Size, slot: Size, at: Int, ms: Int }

// A worker's call for help with one car.
pub data Call { station: Size, slot: Size }

// A job that was done. `Line.person_number` says how people are numbered.
pub data Work { person: Size, station: Size, job: Job, began: Int, ended: Int }

pub fn Work.is_relief(self) -> Bool { @person != @station }

// What happened in one run, in order.
pub data Run { stops: List<Stop> = [], calls: List<Call> = [], log: List<Work> = [] }

pub fn Run.stopped_ms(self) -> Int { @stops.sum(stop => stop.ms) }

// A shift with each station's jobs worked out, ready for any number of runs.
pub type Simulator { pub readonly shift: read Shift, pub readonly seed: Int, jobs: List<List<Job>> }

pub fn Simulator.new(shift: Shift, seed: Int) -> Simulator {
  claim result.shift == shift and result.seed == seed

  Simulator {
    shift,
    seed,
    jobs: shift.line.stations.map(station => jobs(shift.cars, station.tasks)),
  }
}

pub fn Simulator.run(self, number: Int, keeps_log: Bool = false) -> Run {
  claim every work in result.log { takes_its_drawn_time(@shift, @seed, number, work) }

  var floor = @start(number, keeps_log)
  while floor.pass_to_next_event() { floor.act() }
  take floor.run
}

// The floor as the first car enters the line.
fn Simulator.start(self, number: Int, keeps_log: Bool) -> Floor {
  line = @shift.line
  var people = line.stations.map(station => Person(station.pace, station.start))
  for index, relief in line.relief { people.push(Person(relief.pace, @shift.relief_home(index))) }

  var floor = Floor {
    shift: @shift,
    jobs: @jobs,
    luck: @shift.cars.map(car => Luck(@seed, number, car.id)),
    keeps_log,
    conveyor: Conveyor { cycle_ms: line.cycle_ms },
    dues: Agenda(people.size),
    deadlines: Agenda(people.size),
    margins: Agenda(line.stations.size),
    people,
    jobs_begun: List.filled(line.stations.size, 0),
  }

  for station in 0..line.stations.size { floor.send_on(station) }
  floor
}

// A job's time follows its car's id, and not the car's slot or who does the work.
pub spec fn takes_its_drawn_time(shift: Shift, seed: Int, number: Int, work: Work) -> Bool {
  car = shift.cars.get(work.job.slot) else return false
  has_luck(shift, Luck(seed, number, car.id), work)
}

spec fn has_luck(shift: Shift, luck: Luck, work: Work) -> Bool {
  station = shift.line.stations.get(work.station) else return false
  task = station.tasks.get(work.job.task) else return false
  work.ended - work.began
    == luck.task_ms(work.station, work.job.task, task.standard_ms, shift.line.variation)
}

// However the cars are ordered and the relief workers posted, a task takes as long on the same car.
pub proof fn no_change_speeds_up_a_task(before: Simulator, after: Simulator, number: Int) {
  require before.shift.line == after.shift.line and before.seed == after.seed
  claim if before.run(number, true) returns first and after.run(number, true) returns second {
    every was in first.log {
      every now in second.log {
        if was.station == now.station
            and was.job.task == now.job.task
            and before.shift.cars[was.job.slot].id == after.shift.cars[now.job.slot].id {
          now.ended - now.began == was.ended - was.began
        }
      }
    }
  }
}

// A call stays open until every task on its car has been begun. It keeps its helper even after she
// has gone, so that nobody else answers it.
data OpenCall { visit: Visit, helper: Size? = none }

// The state of the shop floor during a run.
type Floor {
  shift: read Shift,
  jobs: List<List<Job>>,  // each station's, with those that have been begun first
  luck: List<Luck>,
  keeps_log: Bool,
  conveyor: Conveyor,
  people: List<Person>,
  dues: Agenda,                     // each person's `due`, or when she has to give up her car
  deadlines: Agenda,                // the deadline of each person's `first_car_to_finish`
  margins: Agenda,                  // the `moved_ms` at which each worker calls, if still busy
  jobs_begun: List<Int>,            // for each station
  open_calls: List<OpenCall> = [],  // oldest first
  left_cars: List<Visit> = [],      // those whose remaining tasks are left to a relief worker
  run: Run = Run {},
}
  claim every work in @run.log {
    @luck.get(work.job.slot) is some(luck) and has_luck(@shift, luck, work)
  }

fn Floor.waiting_jobs(self, station: Size) -> [Job] { @jobs[station][@jobs_begun[station]..] }

fn Floor.has_waiting_job(self, visit: Visit) -> Bool {
  @waiting_jobs(visit.station).first_where(job => job.slot >= visit.slot)?.slot == visit.slot
}

// Does all that's due at this moment. Workers take their turns from upstream down, which puts their
// calls in that order, and one whose task ends just at the margin begins the next first.
fn Floor.act(edit self) {
  loop {
    (due, margin) = (@dues.earliest(), @margins.earliest())
    is_due = due.at == @conveyor.now
    if margin.at == @conveyor.moved_ms and not (is_due and due.person <= margin.person) {
      @open_call(@people[margin.person].visit() else panic("she's in the middle of a task"))
    } else if not is_due {
      break
    } else {
      @take_turn(due.person)
    }
  }

  @answer_calls()
}

// Someone has met her car, ended a task on it, or has to go.
fn Floor.take_turn(edit self, person: Size) {
  visit = @people[person].visit() else panic("an idle person is never due")
  if person == visit.station { @take_worker_turn(visit) } else { @take_relief_turn(person, visit) }
}

// Sends someone to a car, or else home. A relief worker only goes to a car by `send_relief`.
fn Floor.send(edit self, person: Size, to: Visit?) {
  match to {
    some(visit) => @people[person].go_to(visit, @conveyor)
    none => @people[person].go_home(@conveyor)
  }

  @dues.set(person, @people[person].due)
  @deadlines.set(person, to?.deadline else never_ms)
}

// Returns a position among the station's waiting jobs. It's enough to find the first that isn't
// after the task in the other person's hands: if that one were after a task that nobody has begun,
// the task would be listed above it, and so have been found first.
fn Floor.find_ready_job(self, person: Size, visit: Visit) -> Size? {
  station = @shift.line.stations[visit.station]
  waiting = @waiting_jobs(visit.station)
  first = try waiting.find_where(job => job.slot >= visit.slot)
  if waiting[first].slot != visit.slot { return none }
  if station.tasks[waiting[first].task].after.is_empty() { return first }

  helper = @call_for(visit)?.helper else return first
  other = if person == helper { visit.station } else { helper }
  is_held_up = station.tasks_after(@people[other].task_in_hand(visit, @conveyor) else return first)
  for index in first..waiting.size {
    if waiting[index].slot != visit.slot { break }
    if not is_held_up[waiting[index].task] { return index }
  }

  none
}

// Sets someone to work on the job at this position among the station's waiting jobs.
fn Floor.begin_job(edit self, person: Size, visit: Visit, index: Size) {
  station = visit.station
  job = @waiting_jobs(station)[index]

  // The jobs that it passes over keep their order.
  begun = @jobs_begun[station]
  for at in reverse begun..begun + index { @jobs[station].swap(at, at + 1) }
  @jobs_begun[station] += 1

  standard_ms = @shift.line.stations[station].tasks[job.task].standard_ms
  ms = @luck[job.slot].task_ms(station, job.task, standard_ms, @shift.line.variation)
  @people[person].work(job.task, ms, @conveyor)
  @dues.set(person, @people[person].due)
  if @keeps_log {
    @run.log.push(Work { person, station, job, began: @conveyor.now, ended: @conveyor.now + ms })
  }
}

fn Floor.call_for(self, visit: Visit) -> OpenCall? {
  @open_calls.first_where(call => call.visit == visit)
}

// Whoever is still on her way to the car turns away, as there's nothing left for her to take.
fn Floor.close_call(edit self, visit: Visit) {
  index = @open_calls.find_where(call => call.visit == visit) else return
  helper = @open_calls.remove(index).helper else return
  if @people[helper].activity is :meeting(_) { @send(helper, none) }

  @left_cars.retain(left => left != visit)
  if @people[visit.station].activity == :meeting(visit) { @send_on(visit.station) }
}

// Stops or starts the line, and lets time pass. Returns false once all of the work is done.
fn Floor.pass_to_next_event(edit self) -> Bool {
  deadline = @deadlines.earliest().at
  if deadline == never_ms { return false }

  room_ms = deadline - @conveyor.moved_ms
  was_moving = @conveyor.is_moving
  @conveyor.is_moving = room_ms > 0
  if @conveyor.is_moving != was_moving { @reschedule_meetings() }

  due = @dues.earliest().at
  if @conveyor.is_moving {
    to_margin_ms = @margins.earliest().at - @conveyor.moved_ms
    @conveyor.pass(min(due - @conveyor.now, min(room_ms, to_margin_ms)))
  } else {
    held = @car_at_boundary()
    at = if was_moving { @conveyor.now } else { (@run.stops.pop() else panic("it has stopped")).at }
    @run.stops.push(Stop { station: held.station, slot: held.slot, at, ms: due - at })
    @conveyor.pass(due - @conveyor.now)
  }

  true
}

// Once the line stops or starts, everyone who is heading for a car will meet it at another time.
fn Floor.reschedule_meetings(edit self) {
  for person in 0..@people.size {
    :meeting(visit) = @people[person].activity else continue
    if person == visit.station { @send(person, visit) } else { @send_relief(person, visit) }
  }
}

// The unfinished car that's holding the line. If there are several, it's the furthest upstream.
fn Floor.car_at_boundary(self) -> Visit {
  var held: Visit? = none
  for person in 0..@people.size {
    if @deadlines.time_for(person) != @conveyor.moved_ms { continue }

    car = @first_car_to_finish(person)
    if held is some(other) and other.station <= car.station { continue }
    held = car
  }

  held else panic("a car is holding the line")
}

// The one that she's on or heading for, unless she's a worker with an earlier one to go back to.
fn Floor.first_car_to_finish(self, person: Size) -> Visit {
  visit = @people[person].visit() else panic("she has a car")
  if person == visit.station { @earlier_car(visit) else visit } else { visit }
}
