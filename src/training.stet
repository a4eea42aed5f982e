// The rule for where it could pay to train a relief worker.
import ./cars { Car }
import ./forecast { Forecast, least_saving_ms }
import ./line { Station }
import ./shift { requires }

// A station that nobody knows, and that loses at least a second a shift.
pub data TrainingGap {
  station: Size,
  lost_ms: Int,         // over all of the forecast's runs
  is_on_its_own: Bool,  // it only loses that as the only station with tasks
}

// They're in line order. This may make a whole new forecast for each station that nobody knows.
pub fn training_gaps(forecast: Forecast) -> List<TrainingGap> {
  line = forecast.shift.line
  if line.relief.is_empty() { return [] }

  var gaps = List<TrainingGap>()
  for index, station in line.stations {
    if line.relief.any(relief => relief.knows(index)) { continue }
    if not has_tasks_to_share(station, forecast.shift.cars) { continue }
    gaps.push(gap_at(index, forecast) else continue)
  }

  gaps
}

// A relief worker can't help with a car's only task. Tasks that are all `after` one another still
// count, since she can take over the rest of a car, which frees the worker for her next.
fn has_tasks_to_share(station: Station, cars: [Car]) -> Bool {
  cars.any(car => station.tasks.count(task => requires(car, task)) > 1)
}

// Other stations' stops can hide its own, so one that loses less is also tried by itself.
fn gap_at(station: Size, forecast: Forecast) -> TrainingGap? {
  least_ms = least_saving_ms * forecast.sampling.runs
  lost_ms = forecast.stations[station].stopped_ms
  if lost_ms >= least_ms {
    return TrainingGap { station, lost_ms, is_on_its_own: false }
  }

  alone_ms = Forecast(forecast.shift.with_tasks_only_at(station), forecast.sampling).stopped_ms()
  if alone_ms < least_ms { return none }
  TrainingGap { station, lost_ms: alone_ms, is_on_its_own: true }
}
