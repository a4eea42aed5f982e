import random
import ./fixtures { cars_csv, contested_shift, random_shift, read_shift, roof, shift_of }

fn plan_for(sequence: Str, count: Size = 3, reach: Size = 5, variation: Int = 0) -> Plan {
  Plan(
    shift_of(roof, sequence, variation),
    Sampling { seed: 1, runs: 2 },
    SwapLimits { count, reach },
  )
}

fn Plan.slots(self) -> List<(Size, Size)> { @order.swaps.map(swap => (swap.first, swap.second)) }

// The most that one more swap would save, found by trying every pair of cars that are neither
// locked nor in a slot that's already `moved`.
fn best_swap_saving_ms(before: Forecast, reach: Size, moved: [Size] = []) -> Int {
  cars = before.shift.cars
  var best_ms = 0
  for first in 0..cars.size {
    for second in first + 1..min(first + reach + 1, cars.size) {
      if [first, second].any(slot => cars[slot].is_locked or moved.has(slot)) { continue }
      var swapped = copy before.shift
      swapped.cars.swap(first, second)
      best_ms = max(best_ms, before.stopped_ms() - Forecast(swapped, before.sampling).stopped_ms())
    }
  }

  best_ms
}

test "the shortest swap that breaks up three sunroofs is suggested" {
  plan = plan_for("SSSPPP")
  expect plan.slots() == [(2, 3)]
  expect plan.planned.stops() == 0 and plan.savings_ms == [20_000]
}

test "swaps go around locked cars, if they can reach" {
  expect plan_for("sSspP").slots() == [(1, 4)]
  expect plan_for("sSspP", reach: 2).slots().is_empty()
  expect plan_for("sssPPP").slots().is_empty()
}

test "the costliest stop gets the only swap" {
  expect plan_for("SSSPPPPPSSSSPPP", count: 1, reach: 2).slots() == [(7, 8)]
  expect plan_for("SSSPPP", count: 0).slots().is_empty()
}

test "many stops that can't be mended don't hide one that can" {
  expect plan_for("{"S".repeat(60)}ppppppSSSP", reach: 1).slots() == [(68, 69)]
}

test "a later car is swapped if it keeps the relief worker from the one that stops the line" {
  station = """
    station A: length 6 m, walk 1.1 m/s
      task One: time 50 s, with sunroof
      task Two: time 50 s, with sunroof
    """
  entries = "{station}\n{station.replace("A", "B")}\nrelief Ana: walk 1.4 m/s, at A, to B"
  plan = Plan(
    shift_of(entries, "sSPP"),
    Sampling { seed: 1, runs: 1 },
    SwapLimits { count: 3, reach: 5 },
  )
  expect plan.entered.stopped_ms() == 40_000
  expect plan.slots() == [(1, 2)] and plan.planned.stops() == 0
}

test "a swap goes to the stop that comes after the relief worker has gone" {
  (until, swaps) = each(("", 0), ("until 5 min", 1))
  shift = shift_of("{roof}\nrelief Ana: walk 1.4 m/s, at Roof, {until}", "SSSPPPSSSP")
  plan = Plan(shift, Sampling { seed: 1, runs: 1 }, SwapLimits { count: 3, reach: 1 })
  expect plan.order.swaps.size == swaps and plan.planned.stops() == 0
  expect plan.slots().all(((first, _)) => first >= 5)
}

test "a short shift with no variation gets the best swap that there is" (seed: Int) {
  shift = contested_shift(seed)
  sampling = Sampling { seed, runs: 1 }
  plan = Plan(shift, sampling, SwapLimits { count: 1, reach: 2 })
  best_ms = best_swap_saving_ms(plan.posted, reach: 2)
  expect best_ms < 1000 or best_ms <= plan.savings_ms.sum()
}

// Puts some tow hitches ahead of a sequence. Each stops the line for a minute wherever it comes.
// Locked cars come between, so that those stops don't give anyone time to catch up on the sequence.
fn behind_hitches(count: Int, entries: Str, sequence: Str, variation: Int = 0) -> Shift {
  line = """
    line: cycle 60 s, spacing 6 m, variation {variation}%
    options: sunroof, tow
    {entries}
    station Gap: length 1 m, walk 1 m/s
    station Hitch: length 6 m, walk 9 m/s
      task Hitch: time 120 s, with tow
    """
  var shift = read_shift(line, cars_csv("PPPP".repeat(count) + "pppppp" + sequence))
  for hitch in 0..count { shift.cars[4 * hitch + 3].options.push("tow") }
  shift
}

type HitchCount = Int where 0 <= it <= 30

test "with no variation, a plan with swaps to spare leaves none that saves a second" (
  seed: Int,
  hitches: HitchCount,
) {
  // In the longer station, it takes 16 sunroofs in a row to stop the line.
  var rng = random.new(seed), sequence = ""
  (length, in_a_row) = if rng.chance(0.5) { (9, 3) } else { (28, 16) }
  for _ in 0..2 {
    sequence.add("S".repeat(in_a_row + rng.between(-1, 1)) + "PPPP")
  }

  relief = if rng.chance(0.3) { "relief Ana: walk 1.4 m/s, until {rng.below(120)} min" } else { "" }
  var shift = behind_hitches(hitches, "{roof.replace("9 m", "{length} m")}\n{relief}", sequence)
  for edit car in shift.cars { car.is_locked = rng.chance(0.2) }

  sampling = Sampling { seed, runs: 1 }
  plan = Plan(shift, sampling, SwapLimits { count: shift.cars.size, reach: 2 })
  moved = plan.order.swaps.flat_map(swap => [swap.first, swap.second])
  expect best_swap_saving_ms(plan.planned, reach: 2, moved: moved) < 1000
}

test "stops that no swap can shorten don't keep the best swap from a plan" (hitches: HitchCount) {
  // The first hitch is on the third sunroof in a row, so it's the costliest car, and a swap there
  // saves 10 s. One at the end saves 15 s.
  var shift = behind_hitches(hitches + 1, roof, "sssSP", variation: each(0, 3))
  for slot in 1..=3 { shift.cars[slot].options.push("sunroof") }

  plan = Plan(shift, Sampling { seed: 1, runs: 4 }, SwapLimits { count: 1, reach: 2 })
  expect plan.slots() == [(shift.cars.size - 2, shift.cars.size - 1)]
}

test "a swap is found even if the drift builds up too slowly for the cars near it to show" {
  shift = behind_hitches(20, roof.replace("9 m", "28 m"), "{"s".repeat(15)}SP")
  plan = Plan(shift, Sampling { seed: 1, runs: 1 }, SwapLimits { count: 1, reach: 1 })
  expect plan.slots() == [(101, 102)]
}

test "cars with the same tasks aren't swapped for their luck" {
  expect plan_for("SSSSSS", variation: 90).slots().is_empty()

  // Here a sunroof makes no difference to the work.
  shift = shift_of(roof.replace(", with sunroof", ""), "SPSPSP", variation: 90)
  order = Resequencing(shift.cars, SwapLimits { count: 3, reach: 5 })
  candidates = swaps_to_try(shift, order, 1)
  expect candidates.likely.is_empty() and candidates.rest.is_empty()
}

test "following a plan by hand gives the forecast that it promised" (seed: Int) {
  sampling = Sampling { seed, runs: 2 }
  var shift = random_shift(seed)
  plan = Plan(shift, sampling, SwapLimits { count: 2, reach: 3 })
  shift.posts = plan.posted.shift.posts
  for swap in reverse plan.order.swaps { shift.cars.swap(swap.first, swap.second) }
  expect Forecast(shift, sampling) == plan.planned
  expect plan.savings_ms.sum() == plan.posted.stopped_ms() - plan.planned.stopped_ms()
}
