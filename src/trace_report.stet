// What `keepup trace` prints: a chart of one worker's drift, with a row for each car.
import unicode { format_table }
import ./cars { Car }
import ./history { History }
import ./line { Station }
import ./rules
import ./shift { Shift, requires }
import ./simulation { Run, Stop, Work }
import ./wording { clock, mean_time }

const chart_width = 30
const cars_before = 8
const cars_after = 4
const legend = "= the worker   + a relief worker   # both   X the line stops"

// What happened to one car at the station. `stop` is the part of a stop for which it held the line,
// even if that was put down to another station.
data Passage { work: List<Work> = [], has_call: Bool = false, stop: Stop? = none }

// Charts the cars near the slot `around`, or else all of them.
pub fn text(shift: Shift, run: Run, station_index: Size, around: Size?) -> Text {
  proved require rules.are_kept(shift, run)

  station = shift.line.stations[station_index]
  history = History(shift.line.cycle_ms, run.stops)
  ruler = "|start{"end".pad_start(chart_width - "start".size)}|"
  var rows: List<List<Text>> = [["When", "Slot", "Car", "Options", ruler]]
  for slot, passage in passages(shift, run, station_index, history) {
    if around is some(center) and not (center - cars_before <= slot <= center + cars_after) {
      continue
    }

    car = shift.cars[slot]
    rows.push([
      if passage.work.first() is some(first) { clock(first.began) } else { "-" },
      "{slot + 1}",
      car.id,
      wording.options(shown_options(car, station)),
      bar(passage, station, history),
      remarks(passage, shift, station_index),
    ])
  }

  "Where work is done along {station.name}\n{legend}\n\n{format_table(rows, [:right, :right])}"
}

fn shown_options(car: Car, station: Station) -> List<Text> {
  // They're enough to tell which of the station's tasks the car gets.
  claim every task in station.tasks {
    requires(Car { ..car, options: result }, task) == requires(car, task)
  }

  car.options.filter(option => station.depends_on(option))
}

fn passages(shift: Shift, run: Run, station: Size, history: History) -> List<Passage> {
  var by_slot = List.filled(shift.cars.size, Passage {})
  for work in run.log {
    if work.station == station { by_slot[work.job.slot].work.push(work) }
  }

  for call in run.calls {
    if call.station == station { by_slot[call.slot].has_call = true }
  }

  for slot, edit passage in by_slot {
    finished = passage.work.map(work => work.ended).max() else continue
    latest = run.stops[..run.stops.partition_point(stop => stop.at < finished)].last() else continue
    if history.place_of(slot, latest.at) == shift.line.stations[station].end {
      passage.stop = Stop { ..latest, ms: finished - latest.at }
    }
  }

  by_slot
}

table mark(has_worker: Bool, has_relief: Bool) -> Str {
  false | false => " "
  true  | false => "="
  false | true  => "+"
  true  | true  => "#"
}

fn bar(passage: Passage, station: Station, history: History) -> Text {
  length = station.end - station.start
  var worker = [false; chart_width], relief = [false; chart_width]
  for work in passage.work {
    from = history.place_of(work.job.slot, work.began) - station.start
    to = history.place_of(work.job.slot, work.ended) - station.start

    // Work on a car that's standing still takes up a cell too.
    first = min(from * chart_width / length, chart_width - 1)
    for cell in first..max((to * chart_width).ceil_div(length), first + 1) {
      if work.is_relief() { relief[cell] = true } else { worker[cell] = true }
    }
  }

  cells = List.filled_by(chart_width, cell => mark(worker[cell], relief[cell]))
  "|{cells.join("")}{if passage.stop is none { "|" } else { "X" }}"
}

fn remarks(passage: Passage, shift: Shift, station: Size) -> Text {
  var said = List<Text>()
  if passage.has_call { said.push("calls") }

  // Only one relief worker comes to a car, so this has her once for each task that she took.
  helpers = passage.work.filter_map(work => shift.line.relief_index(work.person))
  if helpers.first() is some(relief) {
    said.push("{shift.line.relief[relief].name} takes {helpers.size.with_noun("task", "tasks")}")
  }

  if passage.stop is some(stop) {
    said.push("stop of {mean_time(stop.ms)}")
    if stop.station != station {
      said.push("put down to {shift.line.stations[stop.station].name}")
    }
  }

  said.join(", ")
}
