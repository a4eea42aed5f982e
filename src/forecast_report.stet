// What `keepup forecast` prints.
import unicode { format_table }
import ./forecast { Forecast }
import ./pattern { find_pattern }
import ./shift { work_ms }
import ./wording { chance, clock, mean, mean_time }

const hotspots_shown = 10

pub fn heading(forecast: Forecast) -> Text {
  shift = forecast.shift
  cars = shift.cars.size.with_noun("car", "cars")
  runs = forecast.sampling.runs.with_noun("run", "runs")
  "{cars}, one every {mean_time(shift.line.cycle_ms)}. "
    + "Figures are for one shift, averaged over {runs} with seed {forecast.sampling.seed}.\n"
}

pub fn text(forecast: Forecast) -> Text {
  var sections: List<Text> = [heading(forecast), summary(forecast), stations(forecast)]
  if not forecast.relief.is_empty() { sections.push(relief(forecast)) }
  if forecast.stops() > 0 { sections.push("Costliest stops\n{hotspots(forecast)}") }

  sections.join("\n")
}

fn summary(forecast: Forecast) -> Text {
  if forecast.stops() == 0 { return "The line didn't stop in any run.\n" }
  runs = forecast.sampling.runs
  "Expect {mean(forecast.stops(), runs)} line stops, losing {mean_time(forecast.stopped_ms(), runs)}. "
    + "Nine runs in ten lose at most {mean_time(forecast.bad_day_ms())}.\n"
}

fn stations(forecast: Forecast) -> Text {
  shift = forecast.shift
  runs = forecast.sampling.runs
  var rows: List<List<Text>> = [
    ["Station", "Work per car", "Calls", "Helped", "Stops", "Time lost"],
  ]
  for index, station in shift.line.stations {
    totals = forecast.stations[index]
    rows.push([
      station.name,
      mean_time(shift.cars.sum(car => work_ms(car, station.tasks)), shift.cars.size),
      mean(totals.calls, runs),
      mean(totals.cars_helped, runs),
      mean(totals.stops, runs),
      mean_time(totals.stopped_ms, runs),
    ])
  }

  format_table(rows, [:left, :right, :right, :right, :right, :right])
}

pub fn relief(forecast: Forecast) -> Text {
  shift = forecast.shift
  runs = forecast.sampling.runs
  var rows: List<List<Text>> = [["Relief", "Post", "Tasks", "Working"]]
  for index, totals in forecast.relief {
    rows.push([
      shift.line.relief[index].name,
      wording.post(shift.line, shift.posts[index]),
      mean(totals.tasks, runs),
      mean_time(totals.worked_ms, runs),
    ])
  }

  format_table(rows, [:left, :left, :right, :right])
}

// The stops that lose the most time, in the order that they come.
pub fn hotspots(forecast: Forecast) -> Text {
  shift = forecast.shift
  costliest = forecast.costliest_first()
  var rows: List<List<Text>> = [["When", "Station", "Slot", "Car", "Chance", "Lasts", "Pattern"]]
  for hotspot in costliest.first_items(hotspots_shown)
      .sorted_by(each => each.sum_of_times / each.stops) {
    rows.push([
      clock(hotspot.sum_of_times / hotspot.stops),
      shift.line.stations[hotspot.station].name,
      "{hotspot.slot + 1}",
      shift.cars[hotspot.slot].id,
      chance(hotspot.stops, forecast.sampling.runs),
      mean_time(hotspot.stopped_ms, hotspot.stops),
      wording.pattern(find_pattern(shift, hotspot.station, hotspot.slot)),
    ])
  }

  table = format_table(rows, [:right, :left, :right, :left, :right, :right])
  left_out = costliest.size - hotspots_shown
  if left_out > 0 { "{table}and {left_out} more\n" } else { table }
}
