// Looks for swaps that break up the runs of demanding cars behind the stops.
import parallel
import ./cars { Car }
import ./line { Line }
import ./resequencing { Resequencing, Swap }
import ./shift { Shift, requires }
import ./trials

// Drift builds up, so a stop is the fault of its car and a few before it.
const suspects_per_stop = 4
const suspects_tried = 32

// The costliest stops may be ones that no swap can shorten. So every other swap gets a quick try on
// just the cars near it, and the best of them join the suspects' swaps.
const outsiders_tried = 16
const nearby_slots = 10
const nearby_runs = 2

// Returns the permitted swaps in two batches: the likely ones, and then all the rest. Both are
// empty if the line never stops in trials.
pub fn swaps_to_try(shift: Shift, order: Resequencing, seed: Int) -> List<List<Swap>> {
  claim every batch in result {
    every swap in batch { order.permits(swap) and changes_the_work(shift, swap) }
  }

  var found = Set<Swap>(), tried = 0, suspected = 0
  for slot in suspects(shift, order, seed) {
    invariant every swap in found { order.permits(swap) and changes_the_work(shift, swap) }

    choices = swaps_for(slot, shift, order)
    if choices.is_empty() { continue }
    found.extend(choices)
    tried += 1
    if tried <= suspects_tried { suspected = found.size }
  }

  swaps = found.keys()
  outsiders = by_nearby_saving(swaps[suspected..], shift, seed)
  best = outsiders.first_items(outsiders_tried)
  [swaps[..suspected] + best, copy outsiders[best.size..]]
}

// Returns those of a batch that shorten the stops in trials, best first.
pub fn promising_swaps(batch: [Swap], shift: Shift, order: Resequencing, seed: Int) -> List<Swap> {
  claim every swap in result { batch.has(swap) }

  shortest_first = batch.sorted_by(swap => swap.second - swap.first)
  trials.improvements(shift, seed, shortest_first, swap => shift.with_cars(order.after(swap).cars))
}

// One of the two cars has a task that the other doesn't.
pub spec fn changes_the_work(shift: Shift, swap: Swap) -> Bool {
  first = shift.cars.get(swap.first) else return false
  second = shift.cars.get(swap.second) else return false
  any station in shift.line.stations {
    any task in station.tasks { requires(first, task) != requires(second, task) }
  }
}

// The slots of the movable cars that lead up to a stop, starting with the costliest stop. The other
// movable cars follow, since any of them may be keeping a relief worker busy.
fn suspects(shift: Shift, order: Resequencing, seed: Int) -> List<Size> {
  var stopped_ms = Map<Size, Int>()
  for run in trials.runs(shift, seed) {
    for stop in run.stops { stopped_ms.get_or_insert(stop.slot, 0) += stop.ms }
  }

  var movable = List<Size>(), found = Set<Size>()
  for slot in 0..shift.cars.size {
    if order.can_move(slot) { movable.push(slot) }
  }

  stops = stopped_ms.entry_list().sorted_by(entry => -entry.value)
  costliest = stops.first() else return []
  for stop in stops {
    up_to_stop = movable[..movable.partition_point(slot => slot <= stop.key)]
    found.extend(up_to_stop.last_items(suspects_per_stop))
  }

  found.extend(movable.sorted_by(slot => (slot - costliest.key).abs()))
  found.keys()
}

fn swaps_for(slot: Size, shift: Shift, order: Resequencing) -> List<Swap> {
  claim every swap in result { order.permits(swap) and changes_the_work(shift, swap) }

  var swaps = List<Swap>()
  reach = order.limits.reach
  for other in max(slot - reach, 0)..min(slot + reach + 1, shift.cars.size) {
    swap = Swap { first: min(slot, other), second: max(slot, other) }
    if order.permits(swap)
        and not have_same_tasks(shift.line, shift.cars[other], shift.cars[slot]) {
      swaps.push(swap)
    }
  }

  swaps
}

// Swapping two such cars could only look better by luck.
fn have_same_tasks(line: Line, a: Car, b: Car) -> Bool {
  line.stations.all(station => station.tasks.all(task => requires(a, task) == requires(b, task)))
}

// The greatest saving comes first, and the shorter swap wins a tie.
fn by_nearby_saving(swaps: [Swap], shift: Shift, seed: Int) -> List<Swap> {
  claim every swap in result { swaps.has(swap) }

  parallel
    .map(swaps, swap => (swap, nearby_saving_ms(swap, shift, seed)))
    .sorted_by(((swap, saving_ms)) => (-saving_ms, swap.second - swap.first))
    .map(((swap, _)) => swap)
}

// What a swap saves in a shift of just the cars around its two slots. That's only an estimate,
// since it misses any drift or stop that comes from further away.
fn nearby_saving_ms(swap: Swap, shift: Shift, seed: Int) -> Int {
  start = max(swap.first - nearby_slots, 0)
  end = min(swap.second + nearby_slots + 1, shift.cars.size)
  cut_start = min(swap.first + nearby_slots + 1, end)
  cut_end = max(swap.second - nearby_slots, cut_start)
  var excerpt = shift.with_cars(shift.cars[start..cut_start] + shift.cars[cut_end..end])

  // Its clock starts with its own first car.
  for edit relief in excerpt.line.relief {
    relief.until_ms = relief.until_ms.map(ms => max(ms - start * shift.line.cycle_ms, 0))
  }

  before_ms = trials.stopped_ms(excerpt, seed, nearby_runs)
  if before_ms == 0 { return 0 }

  excerpt.cars.swap(swap.first - start, swap.second - start - (cut_end - cut_start))
  before_ms - trials.stopped_ms(excerpt, seed, nearby_runs)
}
