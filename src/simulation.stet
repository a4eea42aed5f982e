// Steps a shift from one event to the next: someone meets a car or finishes a task, or an
// unfinished car reaches the end of a station.
import ./luck { Luck }
import ./motion { Conveyor }
import ./person { Person, Visit, never_ms }
import ./shift { Job, Shift, jobs }

// If several stations hold the line at once, the stop is put down to the last to let it go.
pub data Stop { station: Size, slot: Size, at: Int, ms: Int }

// A job that was done. People are numbered by station.
pub data Work { person: Size, station: Size, job: Job, began: Int, ended: Int }

// What happened in one run, in order.
pub data Run { stops: List<Stop> = [], log: List<Work> = [] }

pub fn Run.stopped_ms(self) -> Int { @stops.sum(stop => stop.ms) }

// A shift with each station's jobs worked out, ready for any number of runs.
pub type Simulator { shift: read Shift, seed: Int, jobs: List<List<Job>> }

pub fn Simulator.new(shift: Shift, seed: Int) -> Simulator {
  Simulator {
    shift,
    seed,
    jobs: shift.line.stations.map(station => jobs(shift.cars, station.tasks)),
  }
}

pub fn Simulator.run(self, number: Int, keeps_log: Bool = false) -> Run {
  line = @shift.line
  var floor = Floor {
    shift: @shift,
    jobs: @jobs,
    luck: @shift.cars.map(car => Luck(@seed, number, car.id)),
    keeps_log,
    conveyor: Conveyor { cycle_ms: line.cycle_ms },
    people: line.stations.map(station => Person(station.pace, station.start)),
    jobs_begun: List.filled(line.stations.size, 0),
  }

  for station in 0..line.stations.size { floor.move_on(station) }
  while floor.pass_to_next_event() { floor.act() }
  take floor.run
}

// The state of the shop floor during a run.
type Floor {
  shift: read Shift,
  jobs: [List<Job>],
  luck: List<Luck>,
  keeps_log: Bool,
  conveyor: Conveyor,
  people: List<Person>,
  jobs_begun: List<Int>,  // for each station
  run: Run = Run {},
}

fn Floor.waiting_jobs(self, station: Size) -> [Job] { @jobs[station][@jobs_begun[station]..] }

// The first car that still has a task for someone to begin at this station.
fn Floor.next_visit(self, station: Size) -> Visit? {
  slot = (try @waiting_jobs(station).first()).slot
  bounds = @shift.line.stations[station]
  Visit { station, slot, start: bounds.start, deadline: @conveyor.moved_ms_at(slot, bounds.end) }
}

// Does all that's due at this moment.
fn Floor.act(edit self) {
  for person in 0..@people.size {
    if @people[person].due != @conveyor.now { continue }
    if @people[person].activity is :working(_) { @move_on(person) }
    if @people[person].due == @conveyor.now { @begin_job(person) }
  }
}

// Sends someone who has nothing in hand to her next job.
fn Floor.move_on(edit self, person: Size) {
  match @next_visit(person) {
    some(visit) => @people[person].go_to(visit, @conveyor)
    none => @people[person].go_home(@conveyor)
  }
}

// Gives someone who has reached her car the first job that's waiting there.
fn Floor.begin_job(edit self, person: Size) {
  station = (@people[person].visit() else panic("an idle person is never due")).station
  job = @waiting_jobs(station)[0]
  @jobs_begun[station] += 1

  standard_ms = @shift.line.stations[station].tasks[job.task].standard_ms
  ms = @luck[job.slot].task_ms(station, job.task, standard_ms, @shift.line.variation)
  @people[person].work(ms, @conveyor)
  if @keeps_log {
    @run.log.push(Work { person, station, job, began: @conveyor.now, ended: @conveyor.now + ms })
  }
}

// The unfinished car that's nearest to the end of its station. Ties go to the station upstream.
fn Floor.most_urgent(self) -> Visit? {
  var urgent: Visit? = none
  for person in @people {
    visit = person.visit() else continue
    if urgent is some(other)
        and (other.deadline, other.station) <= (visit.deadline, visit.station) {
      continue
    }

    urgent = visit
  }

  urgent
}

// Stops or starts the line, and lets time pass. Returns false once all of the work is done.
fn Floor.pass_to_next_event(edit self) -> Bool {
  urgent = @most_urgent() else return false
  room_ms = urgent.deadline - @conveyor.moved_ms
  was_moving = @conveyor.is_moving
  @conveyor.is_moving = room_ms > 0
  if @conveyor.is_moving != was_moving {
    for edit person in @people { person.adjust_to(@conveyor) }
  }

  var due = never_ms
  for person in @people { due = min(due, person.due) }

  if @conveyor.is_moving {
    @conveyor.pass(min(due - @conveyor.now, room_ms))
  } else {
    at = if was_moving { @conveyor.now } else { (@run.stops.pop() else panic("it has stopped")).at }
    @run.stops.push(Stop { station: urgent.station, slot: urgent.slot, at, ms: due - at })
    @conveyor.pass(due - @conveyor.now)
  }

  true
}
