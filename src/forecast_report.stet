// What `keepup forecast` prints.
import unicode { format_table }
import ./alternatives { alternatives }
import ./cars { Car }
import ./forecast { Forecast, Hotspot }
import ./line { Task }
import ./shift { Shift, requires }
import ./wording { chance, clock, mean, mean_time }

const hotspots_shown = 10
const cars_in_pattern = 5

pub fn heading(forecast: Forecast) -> Text {
  shift = forecast.shift
  cars = shift.cars.size.with_noun("car", "cars")
  runs = forecast.sampling.runs.with_noun("run", "runs")
  "{cars}, one every {mean_time(shift.line.cycle_ms)}. "
    + "Figures are for one shift, averaged over {runs} with seed {forecast.sampling.seed}.\n"
}

pub fn text(forecast: Forecast) -> Text {
  var sections: List<Text> = [heading(forecast), summary(forecast), stations(forecast)]
  if not forecast.relief.is_empty() { sections.push(relief(forecast)) }
  if forecast.stops() > 0 { sections.push("Costliest stops\n{hotspots(forecast)}") }

  sections.join("\n")
}

fn summary(forecast: Forecast) -> Text {
  if forecast.stops() == 0 { return "The line didn't stop in any run.\n" }
  runs = forecast.sampling.runs
  "Expect {mean(forecast.stops(), runs)} line stops, losing {mean_time(forecast.stopped_ms(), runs)}. "
    + "Nine runs in ten lose at most {mean_time(forecast.bad_day_ms())}.\n"
}

fn stations(forecast: Forecast) -> Text {
  shift = forecast.shift
  runs = forecast.sampling.runs
  var rows: List<List<Text>> = [
    ["Station", "Work per car", "Calls", "Helped", "Stops", "Time lost"],
  ]
  for index, station in shift.line.stations {
    totals = forecast.stations[index]
    rows.push([
      station.name,
      mean_time(shift.cars.sum(car => work_ms(car, station.tasks)), shift.cars.size),
      mean(totals.calls, runs),
      mean(totals.cars_helped, runs),
      mean(totals.stops, runs),
      mean_time(totals.stopped_ms, runs),
    ])
  }

  format_table(rows, [:left, :right, :right, :right, :right, :right])
}

pub fn relief(forecast: Forecast) -> Text {
  shift = forecast.shift
  runs = forecast.sampling.runs
  var rows: List<List<Text>> = [["Relief", "Post", "Tasks", "Working"]]
  for index, totals in forecast.relief {
    rows.push([
      shift.line.relief[index].name,
      wording.post(shift.line, shift.posts[index]),
      mean(totals.tasks, runs),
      mean_time(totals.worked_ms, runs),
    ])
  }

  format_table(rows, [:left, :left, :right, :right])
}

// The stops that lose the most time, in the order that they come.
pub fn hotspots(forecast: Forecast) -> Text {
  shift = forecast.shift
  costliest = forecast.costliest_first()
  var rows: List<List<Text>> = [["When", "Station", "Slot", "Car", "Chance", "Lasts", "Pattern"]]
  for hotspot in costliest.first_items(hotspots_shown)
      .sorted_by(each => each.sum_of_times / each.stops) {
    rows.push([
      clock(hotspot.sum_of_times / hotspot.stops),
      shift.line.stations[hotspot.station].name,
      "{hotspot.slot + 1}",
      shift.cars[hotspot.slot].id,
      chance(hotspot.stops, forecast.sampling.runs),
      mean_time(hotspot.stopped_ms, hotspot.stops),
      pattern(shift, hotspot),
    ])
  }

  table = format_table(rows, [:right, :left, :right, :left, :right, :right])
  left_out = costliest.size - hotspots_shown
  if left_out > 0 { "{table}and {left_out} more\n" } else { table }
}

// Names what makes the car demanding at this station, and says how often that has come lately.
fn pattern(shift: Shift, hotspot: Hotspot) -> Text {
  stopped = shift.cars[hotspot.slot]
  option = demanding_option(stopped, shift.line.stations[hotspot.station].tasks, shift.cars)
    else return "-"
  is_fitted = stopped.options.has(option)
  name = if is_fitted { copy option } else { "no {option}" }

  so_far = shift.cars[..hotspot.slot + 1]
  recent = so_far.last_items(cars_in_pattern)
  streak =
    hotspot.slot - (so_far.find_last_where(car => car.options.has(option) != is_fitted) else -1)
  count = recent.count(car => car.options.has(option) == is_fitted)
  if streak < count { return "{name}, {count} of the last {recent.size}" }
  if streak > 1 { "{name}, {streak} in a row" } else { name }
}

// The option that puts a car's work furthest above the shift's average, by being there or by being
// left off. So work that nearly every car needs counts for little. Of a set of alternatives, only
// the car's own is judged.
fn demanding_option(car: Car, tasks: [Task], cars: [Car]) -> Text? {
  named = tasks.flat_map(task => task.needs + task.excludes)
  rivals = Map.of(car.options, own => (own, alternatives(own, named, cars)))

  var demanding: Text? = none, most = (0, 0)
  for option in named {
    if rivals.any((_, others) => others.has(option)) { continue }
    excess = excess_ms(car, option, rivals.get(option) else [], tasks, cars)
    if excess > most { (demanding, most) = (option, excess) }
  }

  demanding
}

// What having or lacking an option adds to a car's work, against the cars that differ in it. It's
// the total over those cars, and then the time against one of them, which settles a tie.
fn excess_ms(car: Car, option: Str, rivals: [Text], tasks: [Task], cars: [Car]) -> (Int, Int) {
  others = cars.filter(other => other.options.has(option) != car.options.has(option))
  if rivals.is_empty() {
    ms = added_ms(car, option, tasks)
    return (ms * others.size, ms)
  }

  total_ms = others.sum(other => {
    options =
      car.options.filter(own => own != option) + other.options.filter(its => rivals.has(its))
    work_ms(car, tasks) - work_ms(Car { ..car, options }, tasks)
  })

  (total_ms, total_ms / others.size)
}

// How much longer these tasks take on a car than on one that differs from it in just this option.
fn added_ms(car: Car, option: Str, tasks: [Task]) -> Int {
  var other = copy car
  if car.options.has(option) {
    other.options.retain(kept => kept != option)
  } else {
    other.options.push(option)
  }

  work_ms(car, tasks) - work_ms(other, tasks)
}

fn work_ms(car: Car, tasks: [Task]) -> Int {
  tasks.sum(task => if requires(car, task) { Int(task.standard_ms) } else { 0 })
}
