// A slow model of a run, which moves every car and person a millisecond at a time. It shares only
// the shift and the drawn task times with the simulation.
import ./fixtures {
  ShiftKind, cars_csv, deserted_shift, drawn_shifts, ordered_shifts, random_shift, read_shift, roof,
  seeds_from, shift_of, tight_shift,
}
import ./history { History }
import ./luck { Luck }
import ./shift { Job, Shift }
import ./simulation { Call, Run, Simulator, Stop, Work }

// `car` is the car that she's working on, waiting beside or heading for.
data Hand {
  place: Int,
  home: Int,
  pace: Int,
  car: Call? = none,
  work_left: Int = 0,
  is_waiting: Bool = false,
  has_gone: Bool = false,
}

data Model {
  shift: Shift,
  seed: Int,
  car_places: List<Int>,
  hands: List<Hand> = [],
  waiting: List<List<Job>> = [],
  left: List<Call> = [],  // by their workers, to a relief worker
  answered: List<Call> = [],
  now: Int = 0,
  is_moving: Bool = true,
  run: Run = Run {},
}

fn new_model(shift: Shift, seed: Int) -> Model {
  car_places = List.filled_by(shift.cars.size, slot => -slot * shift.line.cycle_ms * 1000)
  var model = Model { shift, seed, car_places }
  for station in shift.line.stations {
    model.hands.push(Hand { place: station.start, home: station.start, pace: station.pace })
    var jobs = List<Job>()
    for slot, car in shift.cars {
      for index, task in station.tasks {
        is_skipped = if car.options.is_empty() {
          task.needs.size > 0
        } else {
          task.excludes.size > 0
        }

        if not is_skipped { jobs.push(Job { slot, task: index }) }
      }
    }

    model.waiting.push(jobs)
  }

  for index, relief in shift.line.relief {
    station = shift.line.stations[shift.posts[index]?.at else 0]
    home = (station.start + station.end) / 2
    model.hands.push(Hand { place: home, home, pace: relief.pace })
  }

  model
}

fn Model.has_waiting_task(self, car: Call) -> Bool {
  @waiting[car.station].any(job => job.slot == car.slot)
}

fn Model.is_ready(self, station: Size, job: Job) -> Bool {
  @shift.line.stations[station].tasks[job.task].after.all(task => {
    named = Job { slot: job.slot, task }
    if @waiting[station].has(named) { return false }
    match @run.log.first_where(work => work.station == station and work.job == named) {
      some(work) => work.ended <= @now
      none => @is_ready(station, named)  // The car doesn't get it.
    }
  })
}

fn Model.is_at_car(self, place: Int, car: Call, car_place: Int) -> Bool {
  place == car_place and place >= @shift.line.stations[car.station].start
}

fn Model.step_toward(self, place: Int, pace: Int, car: Call, car_place: Int) -> Int {
  max(car_place, @shift.line.stations[car.station].start).clamp(place - pace, place + pace)
}

// Her hands are free, so she gives up any car. What's left on it is for its worker.
fn Model.go_elsewhere(edit self, person: Size) {
  car = @hands[person].car.take() else return
  @hands[person].is_waiting = false
  if @left.has(car) {
    @left.retain(other => other != car)
    if @hands[car.station].work_left == 0 { @choose_work(car.station) }
  }
}

fn Model.choose_work(edit self, person: Size) {
  if @hands[person].has_gone { return @go_elsewhere(person) }

  if person < @waiting.size {
    next =
      @waiting[person].first_where(job => not @left.has(Call { station: person, slot: job.slot }))
    @hands[person].car = next.map(job => Call { station: person, slot: job.slot })
  } else if @hands[person].car is some(called) and not @has_waiting_task(called) {
    @hands[person].car = none
  }

  @hands[person].is_waiting = false
  car = @hands[person].car else return
  place = @hands[person].place
  if not @is_at_car(place, car, @car_places[car.slot]) { return }

  ready = @waiting[car.station].find_where(
    job => job.slot == car.slot and @is_ready(car.station, job)
  ) else {
    if person == car.station {
      @left.push(car)
      @choose_work(person)
    } else {
      @hands[person].is_waiting = true
    }

    return
  }

  station = @shift.line.stations[car.station]
  on_this_car = @waiting[car.station].filter(job => job.slot == car.slot)
  finish = place + on_this_car.sum(job => station.tasks[job.task].standard_ms * 1000)
  if person == car.station and on_this_car.size > 1 and finish + @shift.line.margin > station.end {
    @run.calls.push_unique(car)
  }

  job = @waiting[car.station].remove(ready)
  ms = Luck(@seed, 1, @shift.cars[car.slot].id)
    .task_ms(car.station, job.task, station.tasks[job.task].standard_ms, @shift.line.variation)
  @hands[person].work_left = ms
  @run.log.push(Work { person, station: car.station, job, began: @now, ended: @now + ms })
}

// Anyone who was already waiting beside a worker's car picks before she does.
fn Model.take_turn(edit self, person: Size) {
  if person < @waiting.size {
    for other in @waiting.size..@hands.size {
      if @hands[other].is_waiting and @hands[other].car == @hands[person].car {
        @choose_work(other)
      }
    }
  }

  @choose_work(person)
}

fn Model.call_at_margin(edit self, person: Size) {
  station = @shift.line.stations.get(person) else return
  car = @hands[person].car else return
  if @car_places[car.slot] + @shift.line.margin == station.end and @has_waiting_task(car) {
    @run.calls.push_unique(car)
  }
}

fn Model.steps_to(self, hand: Hand, car: Call) -> Int {
  var place = hand.place, car_place = @car_places[car.slot], steps = 0
  while not @is_at_car(place, car, car_place) {
    if @is_moving { car_place += 1000 }
    place = @step_toward(place, hand.pace, car, car_place)
    steps += 1
  }

  steps
}

fn Model.send_relief(edit self, call: Call) {
  if not @has_waiting_task(call) or @answered.has(call) { return }

  var free = List<(Int, Int)>()
  for index, post in @shift.posts {
    person = @waiting.size + index
    known = @shift.line.relief[index].trained_for
    if post is some(zone)
        and zone.first <= call.station <= zone.last
        and (known == [] or known.has(call.station))
        and not @hands[person].has_gone
        and @hands[person].car is none {
      free.push((@steps_to(@hands[person], call), person))
    }
  }

  if free.min() is some((_, nearest)) {
    @hands[nearest].car = call
    @answered.push(call)
  }
}

fn Model.car_at_boundary(self) -> Call? {
  for index, station in @shift.line.stations {
    car = Call { station: index, slot: @car_places.find(station.end) else continue }
    if @has_waiting_task(car) or @hands.any(hand => hand.car == car and hand.work_left > 0) {
      return car
    }
  }

  none
}

fn Model.tick(edit self) {
  for index, relief in @shift.line.relief {
    if relief.until_ms == @now { @hands[@waiting.size + index].has_gone = true }
  }

  // This repeats, since a relief worker who is sent for may be standing right beside the car, and
  // one may take the last task on a car that its worker is coming back to.
  loop {
    before = @hands
    for person in 0..@hands.size {
      if @hands[person].work_left == 0 { @take_turn(person) } else { @call_at_margin(person) }
    }

    for index in 0..@run.calls.size { @send_relief(@run.calls[index]) }
    if @hands == before { break }
  }

  held = @car_at_boundary()
  if held is some(car) {
    at = if @is_moving { @now } else { @run.stops.remove(@run.stops.size - 1).at }
    @run.stops.push(Stop { station: car.station, slot: car.slot, at, ms: @now + 1 - at })
  } else {
    for edit place in @car_places { place += 1000 }
  }

  @is_moving = held is none
  @now += 1
  for person in 0..@hands.size {
    hand = @hands[person]
    @hands[person].work_left = max(hand.work_left - 1, 0)
    @hands[person].place = match hand.car {
      some(car) => @step_toward(hand.place, hand.pace, car, @car_places[car.slot])
      none => hand.home.clamp(hand.place - hand.pace, hand.place + hand.pace)
    }
  }
}

fn modeled_run(shift: Shift, seed: Int) -> Run {
  var model = new_model(shift, seed)
  while model.waiting.any(jobs => jobs.size > 0) or model.hands.any(hand => hand.work_left > 0) {
    model.tick()
  }

  model.run
}

fn expect_modeled_run(shift: Shift, seed: Int) {
  expect Simulator(shift, seed).run(1, keeps_log: true) == modeled_run(shift, seed)
}

test "every job, call and stop matches the model to the millisecond" (first_seed: Int) {
  kind = each(ShiftKind.all)
  for seed in seeds_from(first_seed, 3) {
    for shift in drawn_shifts(kind, seed) { expect_modeled_run(shift, seed) }
  }
}

test "a run matches the model if a task outlasts a stop, and ends just at the margin" (seed: Int) {
  // With no relief workers, the margin can be moved without changing when a task ends.
  var shift = tight_shift(seed)
  (shift.line.relief, shift.posts) = ([], [])
  run = Simulator(shift, seed).run(1, keeps_log: true)
  work = run.log.first_where(work => {
    work.job.task == 0
      and run.stops.any(stop => work.began < stop.at and stop.at + stop.ms < work.ended)
  }) else return

  place = History(shift.line.cycle_ms, run.stops).place_of(work.job.slot, work.ended)
  shift.line.margin = shift.line.stations[work.station].end - place
  expect_modeled_run(shift, seed)
}

test "a worker doesn't call for a car that reaches the margin while she's away from it" {
  // If One runs long, the first car's stop holds the second just short of the margin. She then goes
  // back to the first, and the second passes the margin as she returns to it.
  text = """
    line: cycle 1 s, spacing 1 m, variation 60%, margin 0.95 m
    options: sunroof
    station A: length 2 m, walk 2 m/s
      task X: time 0.3 s, with sunroof
      task Y: time 1.2 s, with sunroof
      task Z: time 0.6 s, with sunroof, after Y
      task One: time 0.9 s, without sunroof
      task Two: time 0.1 s, without sunroof
    relief Ana: walk 9 m/s, at A, until 0.01 min
    """
  shift = read_shift(text, cars_csv("SP"))
  for seed in 0..30 { expect_modeled_run(shift, seed) }
}

test "random shifts often have stops and relief work" {
  var with_stops = 0, with_relief = 0
  for seed in 0..100 {
    shift = random_shift(seed)
    run = Simulator(shift, seed).run(1, keeps_log: true)
    with_stops += Int(run.stops.size > 0)
    with_relief += Int(run.log.any(work => work.person != work.station))
  }

  expect with_stops > 30 and with_relief > 20
}

test "on ordered shifts, tasks are often passed over, and cars left to a relief worker" {
  var passed_over = 0, left = 0
  for seed in 0..100 {
    for shift in ordered_shifts(seed) {
      log = Simulator(shift, seed).run(1, keeps_log: true).log
      pairs = log.flat_map(first => {
        log
          .filter(next => next.station == first.station and next.began > first.began)
          .map(next => (first.job, next.job))
      })

      passed_over += Int(
        pairs.any(((first, next)) => next.slot == first.slot and next.task < first.task)
      )
      left += Int(pairs.any(((first, next)) => next.slot < first.slot))
    }
  }

  expect passed_over > 30 and left > 10
}

test "on deserted shifts, a worker often comes back to a car from a later one" {
  var came_back = 0
  for seed in 0..100 {
    log = Simulator(deserted_shift(seed), seed).run(1, keeps_log: true).log
    came_back += Int([0, 1].any(worker => {
      not log.filter(work => work.person == worker).map(work => work.job.slot).is_sorted()
    }))
  }

  expect came_back > 20
}

test "a relief worker who is already beside the car begins at once" {
  shift = shift_of("{roof.replace("9 m", "12 m")}\nrelief Ana: walk 1 m/s, at Roof", "SSSSS")
  run = Simulator(shift, 1).run(1, keeps_log: true)
  expect run.log.last_items(2).map(work => work.began) == [300_000, 300_000]
  expect run == modeled_run(shift, 1)
}
