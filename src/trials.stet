// Compares possible changes to a shift. Trial runs are numbered below zero, apart from a
// forecast's, so that a change which only suits the luck of the trials doesn't look good in the
// report too.
import parallel
import ./shift { Shift }
import ./simulation { Run, Simulator }

const screening_runs = 3
const semifinal_runs = 12
const full_runs = 40
const finalist_count = 4

// With no variation, every run would be the same, so there's only one.
pub fn runs(shift: Shift, seed: Int, count: Size = full_runs) -> List<Run> {
  simulator = Simulator(shift, seed)
  distinct = if shift.line.variation == 0 { 1 } else { count }
  parallel.filled_by(distinct, index => trial_run(simulator, index))
}

fn trial_run(simulator: Simulator, index: Size) -> Run {
  // It's never one of the runs that are reported, which are numbered from 1.
  claim before Simulator.run(_, number, _) { number < 1 }

  simulator.run(-1 - index)
}

pub fn stopped_ms(shift: Shift, seed: Int, count: Size) -> Int {
  runs(shift, seed, count).sum(run => run.stopped_ms())
}

// Returns changes that stop the line for less time than `shift` does, best first. Each is tried
// briefly, and only the most promising are tried in full. Ties keep their order.
pub fn improvements<T: Plain>(
  shift: Shift,
  seed: Int,
  changes: [T],
  changed: pure fn(T) -> Shift,
) -> List<T> {
  claim every change in result {
    any given in changes { identical(given, change) }
  }

  if changes.is_empty() { return [] }

  to_beat = stopped_ms(shift, seed, full_runs)
  semifinalist_count = max(changes.size / 4, 2 * finalist_count)
  screened = ranked(changes, seed, screening_runs, changed).map(score => score.change)
  semifinal = ranked(screened.first_items(semifinalist_count), seed, semifinal_runs, changed)
  finalists = semifinal.first_items(finalist_count).map(score => score.change)
  ranked(finalists, seed, full_runs, changed)
    .filter(score => score.stopped_ms < to_beat)
    .map(score => score.change)
}

// Cuts a long list of changes down to the few that gain the most in a single run.
pub fn shortlist<T: Plain>(
  shift: Shift,
  seed: Int,
  changes: [T],
  changed: pure fn(T) -> Shift,
) -> List<T> {
  claim every change in result {
    any given in changes { identical(given, change) }
  }

  to_beat = stopped_ms(shift, seed, 1)
  ranked(changes, seed, 1, changed)
    .first_items(finalist_count)
    .filter(score => score.stopped_ms < to_beat)
    .map(score => score.change)
}

data Score<T> { change: T, stopped_ms: Int }

fn ranked<T: Plain>(
  changes: [T],
  seed: Int,
  count: Size,
  changed: pure fn(T) -> Shift,
) -> List<Score<T>> {
  claim every score in result {
    any given in changes { identical(given, score.change) }
  }

  scores = parallel.map(changes, change => Score {
    change,
    stopped_ms: stopped_ms(changed(change), seed, count),
  })

  scores.sorted_by(score => score.stopped_ms)
}
