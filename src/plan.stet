// The recommendation: posts for the relief workers, and then swaps for the stops that remain.
import ./forecast { Forecast, Sampling }
import ./post_search { improve_posts }
import ./resequencing { Resequencing, SwapLimits }
import ./shift { Shift }
import ./swap_search { promising_swaps }

// Pulling two cars out of the sequence isn't worth it for less than this in a shift.
pub const least_saving_ms = 1000

pub data Plan {
  entered: Forecast,
  posted: Forecast,   // with the new posts, before any swap
  planned: Forecast,  // with the new posts and every swap
  order: Resequencing,
  savings_ms: List<Int>,  // what each swap adds to those before it, over all of the runs
}

pub fn Plan.new(shift: Shift, sampling: Sampling, limits: SwapLimits) -> Plan {
  // It's forecast with the task times and walking speeds that were entered, on the same runs.
  claim result.planned.shift.line == shift.line and result.planned.sampling == sampling
  claim result.entered.shift == shift and result.entered.sampling == sampling

  // It never loses more time than the shift as it was entered, and each swap earns its place.
  claim result.planned.stopped_ms() + result.order.swaps.size * sampling.runs * 1000
    <= result.entered.stopped_ms()

  // The posts come first, on the entered sequence, and only change if that loses less time.
  claim result.posted.shift.line == shift.line and result.posted.shift.cars == shift.cars
  claim result.posted.sampling == sampling
    and result.planned.shift.posts == result.posted.shift.posts
  claim result.posted.shift.posts == shift.posts
    or result.posted.stopped_ms() < result.entered.stopped_ms()

  // Each swap saves a second a shift, and those savings add up to what's gained on top of the
  // posts.
  claim result.savings_ms.size == result.order.swaps.size
  claim every saving_ms in result.savings_ms { saving_ms >= sampling.runs * 1000 }
  claim result.savings_ms.sum() == result.posted.stopped_ms() - result.planned.stopped_ms()

  // Its sequence is the entered one after permitted swaps, and so no locked car has moved.
  claim result.order.entered == shift.cars and result.order.limits == limits
  claim result.planned.shift.cars == result.order.cars
  claim every slot, car in shift.cars {
    if car.is_locked { result.planned.shift.cars[slot] == car }
  }

  entered = Forecast(shift, sampling)
  posted = improve_posts(entered)
  var plan = Plan {
    entered,
    posted,
    planned: posted,
    order: Resequencing(shift.cars, limits),
    savings_ms: [],
  }

  while plan.order.swaps.size < limits.count {
    if not plan.add_swap() { break }
  }

  plan
}

// Adds the best swap from the trials that also pays in the forecast's own runs, if there is one.
fn Plan.add_swap(edit self) -> Bool {
  sampling = @planned.sampling
  for swap in promising_swaps(@planned.shift, @order, sampling.seed) {
    order = @order.after(swap)
    swapped = Forecast(@planned.shift.with_cars(order.cars), sampling)
    saving_ms = @planned.stopped_ms() - swapped.stopped_ms()
    if saving_ms < least_saving_ms * sampling.runs or not swapped.clearly_beats(@planned) {
      continue
    }

    @order = order
    @planned = swapped
    @savings_ms.push(saving_ms)
    return true
  }

  false
}
