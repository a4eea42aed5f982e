// Looks for swaps that break up the runs of demanding cars behind the stops.
import parallel
import ./cars { Car }
import ./line { Line }
import ./resequencing { Resequencing, Swap }
import ./shift { Shift, requires }
import ./trials

// Drift builds up, so a stop is the fault of its car and a few before it.
const suspects_per_stop = 4
const suspects_tried = 32

// The costliest stops may be ones that no swap can shorten. So every other swap gets a quick try on
// just the cars near it, and the best of them join the suspects' swaps.
const outsiders_tried = 16
const nearby_slots = 10
const nearby_runs = 2

// Every permitted swap that changes the work. A plan only turns to the rest if no likely one pays.
pub data Candidates { likely: List<Swap>, rest: List<Swap> }

// The likely swaps are those of the cars that are most suspected of causing the stops, and the few
// outsiders that look best. There are none at all if the line never stops in trials.
pub fn swaps_to_try(shift: Shift, order: Resequencing, seed: Int) -> Candidates {
  claim every swap in result.likely { order.permits(swap) and changes_the_work(shift, swap) }
  claim every swap in result.rest { order.permits(swap) and changes_the_work(shift, swap) }

  split = split_by_suspicion(shift, order, seed)
  outsiders = by_nearby_saving(split.rest, shift, seed)
  best = outsiders.first_items(outsiders_tried)
  Candidates { likely: split.likely + best, rest: copy outsiders[best.size..] }
}

// Takes a swap as likely if it moves one of the prime suspects. A car with no swap isn't one.
fn split_by_suspicion(shift: Shift, order: Resequencing, seed: Int) -> Candidates {
  claim every swap in result.likely { order.permits(swap) and changes_the_work(shift, swap) }
  claim every swap in result.rest { order.permits(swap) and changes_the_work(shift, swap) }

  var likely = Set<Swap>(), rest = Set<Swap>(), suspect_count = 0
  for slot in slots_by_suspicion(shift, order, seed) {
    swaps = swaps_for(slot, shift, order)
    if swaps.is_empty() { continue }

    if suspect_count < suspects_tried {
      suspect_count += 1
      likely.extend(swaps)
    } else {
      rest.extend(swaps.filter(swap => not likely.has(swap)))
    }
  }

  Candidates { likely: likely.keys(), rest: rest.keys() }
}

// Returns those of a batch that shorten the stops in trials, best first.
pub fn promising_swaps(batch: [Swap], shift: Shift, order: Resequencing, seed: Int) -> List<Swap> {
  claim every swap in result { batch.has(swap) }

  shortest_first = batch.sorted_by(swap => swap.second - swap.first)
  trials.improvements(shift, seed, shortest_first, swap => shift.with_cars(order.after(swap).cars))
}

// One of the two cars has a task that the other doesn't.
pub spec fn changes_the_work(shift: Shift, swap: Swap) -> Bool {
  first = shift.cars.get(swap.first) else return false
  second = shift.cars.get(swap.second) else return false
  any station in shift.line.stations {
    any task in station.tasks { requires(first, task) != requires(second, task) }
  }
}

// The slot of every movable car, or of none if the line never stops. Those that lead up to a stop
// come first, starting with the costliest stop. The others follow, since any of them may be keeping
// a relief worker busy.
fn slots_by_suspicion(shift: Shift, order: Resequencing, seed: Int) -> List<Size> {
  var stopped_ms = Map<Size, Int>()
  for run in trials.runs(shift, seed) {
    for stop in run.stops { stopped_ms.get_or_insert(stop.slot, 0) += stop.ms }
  }

  var movable = List<Size>(), found = Set<Size>()
  for slot in 0..shift.cars.size {
    if order.can_move(slot) { movable.push(slot) }
  }

  stops = stopped_ms.entry_list().sorted_by(entry => -entry.value)
  costliest = stops.first() else return []
  for stop in stops {
    up_to_stop = movable[..movable.partition_point(slot => slot <= stop.key)]
    found.extend(up_to_stop.last_items(suspects_per_stop))
  }

  found.extend(movable.sorted_by(slot => (slot - costliest.key).abs()))
  found.keys()
}

fn swaps_for(slot: Size, shift: Shift, order: Resequencing) -> List<Swap> {
  claim every swap in result { order.permits(swap) and changes_the_work(shift, swap) }

  var swaps = List<Swap>()
  reach = order.limits.reach
  for other in max(slot - reach, 0)..min(slot + reach + 1, shift.cars.size) {
    swap = Swap { first: min(slot, other), second: max(slot, other) }
    if order.permits(swap)
        and not have_same_tasks(shift.line, shift.cars[other], shift.cars[slot]) {
      swaps.push(swap)
    }
  }

  swaps
}

// Swapping two such cars could only look better by luck.
fn have_same_tasks(line: Line, a: Car, b: Car) -> Bool {
  line.stations.all(station => station.tasks.all(task => requires(a, task) == requires(b, task)))
}

// The greatest saving comes first, and the shorter swap wins a tie.
fn by_nearby_saving(swaps: [Swap], shift: Shift, seed: Int) -> List<Swap> {
  claim every swap in result { swaps.has(swap) }

  parallel
    .map(swaps, swap => (swap, nearby_saving_ms(swap, shift, seed)))
    .sorted_by(((swap, saving_ms)) => (-saving_ms, swap.second - swap.first))
    .map(((swap, _)) => swap)
}

// What a swap saves in a shift of just the cars around its two slots. That's only an estimate,
// since it misses any drift or stop that comes from further away.
fn nearby_saving_ms(swap: Swap, shift: Shift, seed: Int) -> Int {
  front = stretch_around(swap.first, shift)
  back = stretch_around(swap.second, shift)

  // The excerpt is the two stretches end to end. If they're apart, the cars between them are left
  // out, and if they overlap, the cars in both are only taken once.
  left_out = max(back.start - front.end, 0)
  var excerpt =
    shift.with_cars(shift.cars[front.start..front.end] + shift.cars[front.end + left_out..back.end])

  // Its clock starts with its own first car.
  for edit relief in excerpt.line.relief {
    relief.until_ms = relief.until_ms.map(ms => max(ms - front.start * shift.line.cycle_ms, 0))
  }

  before_ms = trials.stopped_ms(excerpt, seed, nearby_runs)
  if before_ms == 0 { return 0 }

  excerpt.cars.swap(swap.first - front.start, swap.second - front.start - left_out)
  before_ms - trials.stopped_ms(excerpt, seed, nearby_runs)
}

// The slots from `start` up to, but not including, `end`.
data Stretch { start: Size, end: Size }

fn stretch_around(slot: Size, shift: Shift) -> Stretch {
  Stretch { start: max(slot - nearby_slots, 0), end: min(slot + nearby_slots + 1, shift.cars.size) }
}
