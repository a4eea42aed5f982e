// Looks for swaps that break up the runs of demanding cars behind the costliest stops.
import ./cars { Car }
import ./line { Line }
import ./resequencing { Resequencing, Swap }
import ./shift { Shift, requires }
import ./trials

// Drift builds up, so a stop is the fault of its car and a few before it.
const suspects_per_stop = 4
const suspects_tried = 32

// Returns permitted swaps that shorten the stops in trials, best first.
pub fn promising_swaps(shift: Shift, order: Resequencing, seed: Int) -> List<Swap> {
  claim every swap in result { order.permits(swap) and changes_the_work(shift, swap) }

  var swaps = Set<Swap>(), tried = 0
  for slot in suspects(shift, order, seed) {
    invariant every swap in swaps { order.permits(swap) and changes_the_work(shift, swap) }

    choices = swaps_for(slot, shift, order)
    if choices.is_empty() { continue }
    swaps.extend(choices)
    tried += 1
    if tried == suspects_tried { break }
  }

  shortest_first = swaps.keys().sorted_by(swap => swap.second - swap.first)
  trials.improvements(shift, seed, shortest_first, swap => shift.with_cars(order.after(swap).cars))
}

// One of the two cars has a task that the other doesn't.
pub spec fn changes_the_work(shift: Shift, swap: Swap) -> Bool {
  first = shift.cars.get(swap.first) else return false
  second = shift.cars.get(swap.second) else return false
  any station in shift.line.stations {
    any task in station.tasks { requires(first, task) != requires(second, task) }
  }
}

// The slots of the movable cars that lead up to a stop, starting with the costliest stop. The other
// movable cars follow, since any of them may be keeping a relief worker busy.
fn suspects(shift: Shift, order: Resequencing, seed: Int) -> List<Size> {
  var stopped_ms = Map<Size, Int>()
  for run in trials.runs(shift, seed) {
    for stop in run.stops { stopped_ms.get_or_insert(stop.slot, 0) += stop.ms }
  }

  var movable = List<Size>(), found = Set<Size>()
  for slot in 0..shift.cars.size {
    if order.can_move(slot) { movable.push(slot) }
  }

  stops = stopped_ms.entry_list().sorted_by(entry => -entry.value)
  costliest = stops.first() else return []
  for stop in stops {
    up_to_stop = movable[..movable.partition_point(slot => slot <= stop.key)]
    found.extend(up_to_stop.last_items(suspects_per_stop))
  }

  found.extend(movable.sorted_by(slot => (slot - costliest.key).abs()))
  found.keys()
}

fn swaps_for(slot: Size, shift: Shift, order: Resequencing) -> List<Swap> {
  claim every swap in result { order.permits(swap) and changes_the_work(shift, swap) }

  var swaps = List<Swap>()
  for other, car in shift.cars {
    swap = Swap { first: min(slot, other), second: max(slot, other) }
    if order.permits(swap) and not have_same_tasks(shift.line, car, shift.cars[slot]) {
      swaps.push(swap)
    }
  }

  swaps
}

// Swapping two such cars could only look better by luck.
fn have_same_tasks(line: Line, a: Car, b: Car) -> Bool {
  line.stations.all(station => station.tasks.all(task => requires(a, task) == requires(b, task)))
}
