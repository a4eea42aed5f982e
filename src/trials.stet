// Compares possible changes to a shift. Trial runs are numbered below zero, apart from a
// forecast's, so that a change which only suits the luck of the trials doesn't look good in the
// report too.
import parallel
import ./shift { Shift }
import ./simulation { Run, Simulator }

const screening_runs = 3
const full_runs = 24
const finalist_count = 8

pub fn runs(shift: Shift, seed: Int, count: Size = full_runs) -> List<Run> {
  simulator = Simulator(shift, seed)
  parallel.filled_by(count, index => simulator.run(-1 - index))
}

fn stopped_ms(shift: Shift, seed: Int, count: Size) -> Int {
  runs(shift, seed, count).sum(run => run.stopped_ms())
}

// Returns changes that stop the line for less time than `shift` does, best first. Each is tried
// briefly, and only the most promising are tried in full. Ties keep their order.
pub fn improvements<T: Plain>(
  shift: Shift,
  seed: Int,
  changes: [T],
  changed: pure fn(T) -> Shift,
) -> List<T> {
  if changes.is_empty() { return [] }

  screened =
    parallel.map(changes, change => (stopped_ms(changed(change), seed, screening_runs), change))
  finalists = screened.sorted_by(pair => pair.0).first_items(finalist_count).map(pair => pair.1)
  scored = parallel.map(finalists, change => (stopped_ms(changed(change), seed, full_runs), change))
  to_beat = stopped_ms(shift, seed, full_runs)
  scored.filter(pair => pair.0 < to_beat).sorted_by(pair => pair.0).map(pair => pair.1)
}
