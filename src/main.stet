// The keepup command. Only this module touches files or the terminal.
import cli
import io
import system
import ./cars
import ./forecast { Forecast, RunCount, Sampling }
import ./forecast_report
import ./input { Mistake, is_same_name }
import ./line_file
import ./plan { Plan }
import ./plan_report
import ./resequencing { SwapLimits }
import ./shift { Shift }
import ./simulation { Simulator }
import ./trace_report
import ./trials

// Only the trials, whose figures aren't reported, may skip the audit.
claim never uses Simulator.run except [forecast.audited_run, trials.trial_run]

// The same files and seed always give the same answer.
claim never uses Clock
claim never uses Random

// Predicts where an assembly line will stop. LINE describes the stations, their tasks and the
// relief workers. CARS is the shift's sequence, as a CSV with the columns car, options and locked.
data Arguments {
  seed: Int = 1,  // chooses the variation in task times
  command: Command,
}

type Command =
  | forecast(line: cli.File, cars: cli.File, ForecastOptions)  // predict calls and line stops
  | plan(line: cli.File, cars: cli.File, PlanOptions)  // recommend relief posts and swaps
  | trace(line: cli.File, cars: cli.File, station: Text, TraceOptions)  // chart one worker's drift

data ForecastOptions {
  runs: RunCount = 100,  // how many times to run the shift
}

data PlanOptions {
  runs: RunCount = 100,  // how many times to run the shift
  swaps: Size = 3,       // suggest at most this many swaps
  reach: Size = 5,       // move a car by at most this many slots
}

data TraceOptions {
  around: Text?,      // show only the cars near this one
  run: RunCount = 1,  // which of the forecast's runs to show
}

Arguments is cli.Cli { command as "COMMAND" }
TraceOptions is cli.Cli { around as "--around CAR" }

// The reason that a command can't be carried out.
type Refusal { message: Text }

// `save_as` is the format to suggest if the file isn't UTF-8.
fn read_file<T: Owned>(
  file: cli.File,
  parse: fn(Str) -> T fails Mistake,
  save_as: Str? = none,
) -> T {
  text = io.read_text(file.path()) catch e {
    var message = "{e.unquoted()}"
    if e.reason is :not_utf8 and save_as is some(format) {
      message.add(": save it as \"{format}\"")
    }

    fail Refusal { message }
  }

  parse(text) catch mistake {
    place = if mistake.line_number is some(number) { "{file}:{number}" } else { "{file}" }
    fail Refusal { message: "{place}: {mistake.message}" }
  }
}

fn read_shift(line: cli.File, sequence: cli.File) -> Shift {
  described = read_file(line, text => line_file.parse(text))
  Shift {
    cars: read_file(
      sequence,
      text => cars.parse(text, described.line.options),
      save_as: "CSV UTF-8",
    ),
    line: described.line,
    posts: described.posts,
  }
}

fn trace_station(shift: Shift, name: Str, options: TraceOptions, seed: Int) -> Text {
  // It charts the run that has this number in a forecast.
  claim before trace_report.text(charted, run, _, _) {
    charted == shift and run == Simulator(shift, seed).run(options.run, keeps_log: true)
  }

  station = shift.line.stations.find_where(each => is_same_name(each.name, name))
    else fail Refusal { message: "there's no station named `{name}`" }
  around = options.around.map(id => {
    shift.cars.find_where(car => is_same_name(car.id, id))
      else fail Refusal { message: "there's no car `{id}` in the sequence" }
  })

  trace_report.text(
    shift,
    forecast.audited_run(Simulator(shift, seed), options.run),
    station,
    around,
  )
}

fn report(arguments: Arguments) -> Text {
  // A plan is made with the seed, the runs and the limits that were asked for.
  claim before Plan.new(_, sampling, limits) {
    arguments.command is :plan(_, _, asked)
      and sampling.seed == arguments.seed
      and sampling.runs == asked.runs
      and limits.count == asked.swaps
      and limits.reach == asked.reach
  }

  // So are a forecast and a trace.
  claim before forecast_report.text(printed) {
    arguments.command is :forecast(_, _, asked)
      and printed.sampling == Sampling { seed: arguments.seed, runs: asked.runs }
  }

  claim before trace_station(_, _, traced, traced_seed) {
    arguments.command is :trace(_, _, _, asked)
      and traced == asked
      and traced_seed == arguments.seed
  }

  seed = arguments.seed
  match arguments.command {
    :forecast(line, sequence, options) => {
      shift = read_shift(line, sequence)
      forecast_report.text(Forecast(shift, Sampling { seed, runs: options.runs }))
    }
    :plan(line, sequence, options) => {
      sampling = Sampling { seed, runs: options.runs }
      limits = SwapLimits { count: options.swaps, reach: options.reach }
      plan_report.text(Plan(read_shift(line, sequence), sampling, limits))
    }
    :trace(line, sequence, station, options) =>
      trace_station(read_shift(line, sequence), station, options, seed)
  }
}

fn main() -> u8 {
  arguments = cli.read<Arguments>("keepup") catch e { return cli.report(e) }
  text = report(arguments) catch refusal {
    return io.report(2, "keepup: {system.unquoted_line(refusal.message)}")
  }

  Console.print(text.trim_end())
  0
}
