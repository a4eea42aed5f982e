// What `keepup plan` prints.
import unicode { format_table }
import ./forecast { Forecast, least_saving_ms }
import ./forecast_report
import ./plan { Plan }
import ./training { TrainingGap, training_gaps }
import ./wording { mean, mean_time }

pub fn text(plan: Plan) -> Text {
  var sections: List<Text> = [
    forecast_report.heading(plan.entered),
    comparison(plan),
    posts(plan),
    swaps(plan),
  ]
  if plan.planned.stops() > 0 {
    sections.push("Costliest stops that remain\n{forecast_report.hotspots(plan.planned)}")
  }

  sections.join("\n")
}

fn has_new_posts(plan: Plan) -> Bool { plan.planned.shift.posts != plan.entered.shift.posts }

fn comparison(plan: Plan) -> Text {
  var rows: List<List<Text>> = [
    ["", "Stops", "Time lost", "9 in 10 within"],
    outcome("As entered", plan.entered),
  ]
  if has_new_posts(plan) { rows.push(outcome("With the posts", plan.posted)) }
  if not plan.order.swaps.is_empty() {
    rows.push(
      outcome(
        if has_new_posts(plan) { "With posts and swaps" } else { "With the swaps" },
        plan.planned,
      )
    )
  }

  format_table(rows, [:left, :right, :right, :right])
}

fn outcome(title: Str, forecast: Forecast) -> List<Text> {
  runs = forecast.sampling.runs
  [
    title,
    mean(forecast.stops(), runs),
    mean_time(forecast.stopped_ms(), runs),
    mean_time(forecast.bad_day_ms()),
  ]
}

fn posts(plan: Plan) -> Text {
  if plan.planned.relief.is_empty() { return "The line has no relief workers to post.\n" }
  title = if has_new_posts(plan) {
    "Post the relief workers like this"
  } else {
    "No new posts were found that save {mean_time(least_saving_ms)} or more"
  }

  advice = training_gaps(plan.planned).map(gap => training_line(gap, plan.planned))
  "{title}\n{forecast_report.relief(plan.planned)}{advice.join("")}"
}

fn training_line(gap: TrainingGap, forecast: Forecast) -> Text {
  name = forecast.shift.line.stations[gap.station].name
  lost = mean_time(gap.lost_ms, forecast.sampling.runs)
  loss = if gap.is_on_its_own {
    "would lose {lost} a shift on its own"
  } else {
    "loses {lost} a shift"
  }

  "No relief worker knows {name}, which {loss}.\n"
}

fn swaps(plan: Plan) -> Text {
  if plan.order.swaps.is_empty() {
    if plan.order.limits.count == 0 { return "No swaps were asked for.\n" }
    if plan.planned.stops() == 0 { return "No swaps are needed.\n" }
    return "No permitted swap was found that saves {mean_time(least_saving_ms)} or more.\n"
  }

  var rows: List<List<Text>> = [["Slot", "Car", "Options", "", "Slot", "Car", "Options", "Saves"]]
  for index, swap in plan.order.swaps {
    saving = mean_time(plan.savings_ms[index], plan.planned.sampling.runs)
    rows.push(car_cells(plan, swap.first) + ["<->"] + car_cells(plan, swap.second) + [saving])
  }

  "Swap these cars\n"
    + format_table(rows, [:right, :left, :left, :left, :right, :left, :left, :right])
}

fn car_cells(plan: Plan, slot: Size) -> List<Text> {
  car = plan.order.entered[slot]
  ["{slot + 1}", car.id, wording.options(car.options)]
}
