// Adds up many runs of a shift.
import parallel
import ./audit
import ./rules
import ./shift { Shift }
import ./simulation { Run, Simulator }

pub type RunCount = Int where 1 <= it <= 1000

// Moving someone, or pulling two cars out of the sequence, isn't worth it for less in a shift.
pub const least_saving_ms = 1000

// A forecast uses the runs that are numbered from 1 to `runs`.
pub data Sampling { seed: Int, runs: RunCount }

pub data StationTotals { calls: Int = 0, cars_helped: Int = 0, stops: Int = 0, stopped_ms: Int = 0 }
pub data ReliefTotals { tasks: Int = 0, worked_ms: Int = 0 }

// The stops that one car caused at one station. It causes at most one in each run.
pub data Hotspot {
  station: Size,
  slot: Size,
  stops: Int = 0,
  stopped_ms: Int = 0,
  sum_of_times: Int = 0,
}

// Its totals are over all of the runs. Other modules can only get one from `Forecast.new`.
pub type Forecast {
  pub readonly shift: Shift,
  pub readonly sampling: Sampling,
  pub readonly stations: List<StationTotals>,
  pub readonly relief: List<ReliefTotals>,
  hotspots: Map<(Size, Size), Hotspot> = Map(),
  stopped_ms_by_run: List<Int> = [],
}

// Every run that the supervisor is told about comes from here.
pub fn audited_run(simulator: Simulator, number: Int) -> Run {
  claim audit.find_violation(simulator.shift, result) is none
  claim rules.are_kept(simulator.shift, result) and result == simulator.run(number, keeps_log: true)

  run = simulator.run(number, keeps_log: true)
  if audit.find_violation(simulator.shift, run) is some(violation) {
    panic("run {number} broke a rule: {violation.name}")
  }

  run
}

pub fn Forecast.new(shift: Shift, sampling: Sampling) -> Forecast {
  // It's made of the seed's runs from 1 up, and each of them kept the rules.
  claim result.shift == shift and result.sampling == sampling
  claim result.stopped_ms_by_run.size == sampling.runs
  claim every index, ms in result.stopped_ms_by_run {
    run = Simulator(shift, sampling.seed).run(index + 1, keeps_log: true)
    rules.are_kept(shift, run) and ms == run.stops.sum(stop => stop.ms)
  }

  // A plan's claims go by `stopped_ms`, so this holds it to the total for those runs.
  claim result.stopped_ms() == result.stopped_ms_by_run.sum()

  simulator = Simulator(shift, sampling.seed)
  runs = parallel.filled_by(sampling.runs, index => {
    // Whole logs would take too much memory, so only the relief workers' part is kept.
    run = audited_run(simulator, index + 1)
    Run { stops: run.stops, calls: run.calls, log: run.log.filter(work => work.is_relief()) }
  })

  var forecast = Forecast {
    shift,
    sampling,
    stations: List.filled(shift.line.stations.size, StationTotals {}),
    relief: List.filled(shift.line.relief.size, ReliefTotals {}),
  }

  for done, run in runs {
    invariant forecast.stopped_ms_by_run.size == done
    invariant every index, ms in forecast.stopped_ms_by_run {
      ms == runs[index].stops.sum(stop => stop.ms)
    }

    forecast.add(run)
  }

  forecast
}

fn Forecast.add(edit self, run: Run) {
  @stopped_ms_by_run.push(run.stopped_ms())
  for call in run.calls { @stations[call.station].calls += 1 }

  for stop in run.stops {
    (station, slot) = (stop.station, stop.slot)
    @stations[station].stops += 1
    @stations[station].stopped_ms += stop.ms

    edit hotspot = @hotspots.get_or_insert((station, slot), Hotspot { station, slot })
    hotspot.stops += 1
    hotspot.stopped_ms += stop.ms
    hotspot.sum_of_times += stop.at
  }

  var helped = Set<(Size, Size)>()
  for work in run.log {
    index = @shift.line.relief_index(work.person) else panic("only relief work is kept")
    if helped.add((work.station, work.job.slot)) { @stations[work.station].cars_helped += 1 }
    edit relief = @relief[index]
    relief.tasks += 1
    relief.worked_ms += work.ended - work.began
  }
}

pub fn Forecast.stops(self) -> Int { @stations.sum(station => station.stops) }
pub fn Forecast.stopped_ms(self) -> Int { @stopped_ms_by_run.sum() }

// Whether the saving over another forecast of the same runs is worth a change.
pub fn Forecast.saves_enough_over(self, other: Forecast) -> Bool {
  other.stopped_ms() - @stopped_ms() >= least_saving_ms * @sampling.runs
}

// Whether the saving over another forecast of the same runs is more than twice its standard error.
// Any change reshuffles who is free for later calls, so a smaller one may well be chance.
pub fn Forecast.clearly_beats(self, other: Forecast) -> Bool {
  savings = List.filled_by(
    @sampling.runs,
    run => F64(other.stopped_ms_by_run[run] - @stopped_ms_by_run[run]),
  )
  count = F64(savings.size)
  mean = savings.sum() / count
  if savings.size == 1 { return mean > 0.0 }

  variance = savings.sum(saving => (saving - mean).powi(2)) / (count - 1.0)
  mean > 2.0 * (variance / count).sqrt()
}

// The stopped time that nine runs in ten don't exceed.
pub fn Forecast.bad_day_ms(self) -> Int {
  // It's the least such time.
  claim if @stopped_ms_by_run.size == @sampling.runs {
    @stopped_ms_by_run.count(ms => ms < result) * 10
      < @sampling.runs * 9
      <= @stopped_ms_by_run.count(ms => ms <= result) * 10
  }

  @stopped_ms_by_run.sorted()[(@sampling.runs * 9).ceil_div(10) - 1]
}

pub fn Forecast.costliest_first(self) -> List<Hotspot> {
  @hotspots.values().sorted_by(hotspot => (-hotspot.stopped_ms, hotspot.slot, hotspot.station))
}
