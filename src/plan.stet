// The recommendation: posts for the relief workers, and then swaps for the stops that remain.
import ./forecast { Forecast, Sampling, least_saving_ms }
import ./post_choice { improve_posts }
import ./resequencing { Resequencing, SwapLimits }
import ./shift { Shift }
import ./swap_search { changes_the_work, promising_swaps, swaps_to_try }

pub type Plan {
  pub readonly entered: Forecast,
  pub readonly posted: Forecast,   // with the new posts, before any swap
  pub readonly planned: Forecast,  // with the new posts and every swap
  pub readonly order: Resequencing,
  pub readonly savings_ms: List<Int>,  // what each swap adds to those before it, over all the runs
}
  // The posts come first, on the entered sequence, and only change if that saves a second a shift.
  claim @posted.shift.line == @entered.shift.line and @posted.shift.cars == @entered.shift.cars
  claim @posted.shift.posts == @entered.shift.posts
    or @posted.stopped_ms() + @entered.sampling.runs * 1000 <= @entered.stopped_ms()
  claim @posted.stopped_ms() <= @entered.stopped_ms()

  // The swaps then change nothing but the sequence.
  claim @planned.shift.line == @posted.shift.line and @planned.shift.posts == @posted.shift.posts
  claim @order.entered == @entered.shift.cars and @order.cars == @planned.shift.cars
  claim @posted.sampling == @entered.sampling and @planned.sampling == @entered.sampling

  // Each saves a second a shift, and those savings add up to what's gained on top of the posts.
  claim @savings_ms.size == @order.swaps.size
  claim every saving_ms in @savings_ms { saving_ms >= @entered.sampling.runs * 1000 }
  claim @savings_ms.sum() == @posted.stopped_ms() - @planned.stopped_ms()

pub fn Plan.new(shift: Shift, sampling: Sampling, limits: SwapLimits) -> Plan {
  // It's forecast with the task times and walking speeds that were entered, on the same runs.
  claim result.planned.shift.line == shift.line and result.planned.sampling == sampling
  claim result.entered.shift == shift and result.entered.sampling == sampling

  // It never loses more time than the shift as it was entered, and each swap earns its place.
  claim result.planned.stopped_ms() + result.order.swaps.size * sampling.runs * 1000
    <= result.entered.stopped_ms()

  // Its sequence is the entered one after permitted swaps, and so no locked car has moved.
  claim result.order.entered == shift.cars and result.order.limits == limits
  claim every slot, car in shift.cars {
    if car.is_locked { result.planned.shift.cars[slot] == car }
  }

  // Each swap is between cars with different tasks, and the posts are just as they were chosen.
  claim every swap in result.order.swaps { changes_the_work(shift, swap) }
  claim result.posted == improve_posts(result.entered)

  entered = Forecast(shift, sampling)
  posted = improve_posts(entered)
  var plan = Plan {
    entered,
    posted,
    planned: posted,
    order: Resequencing(shift.cars, limits),
    savings_ms: [],
  }

  while plan.order.swaps.size < limits.count {
    if not plan.add_swap() { break }
  }

  plan
}

// Adds the best swap from the trials that also pays in the forecast's own runs, if there is one.
fn Plan.add_swap(edit self) -> Bool {
  claim identical(@entered, old @entered) and @order.limits == old @order.limits
  claim identical(@posted, old @posted)

  // Its gain isn't down to chance, or to the luck of two cars that need the same tasks.
  claim if result {
    @planned.clearly_beats(old @planned)
      and @order.swaps.last() is some(swap)
      and @order.swaps == old @order.swaps + [swap]
      and changes_the_work(old @planned.shift, swap)
  } else {
    identical(self, old self)
  }

  sampling = @planned.sampling
  if @planned.stopped_ms() < least_saving_ms * sampling.runs { return false }

  candidates = swaps_to_try(@planned.shift, @order, sampling.seed)
  for batch in [candidates.likely, candidates.rest] {
    for swap in promising_swaps(batch, @planned.shift, @order, sampling.seed) {
      order = @order.after(swap)
      swapped = Forecast(@planned.shift.with_cars(order.cars), sampling)
      if not swapped.saves_enough_over(@planned) or not swapped.clearly_beats(@planned) { continue }

      @savings_ms.push(@planned.stopped_ms() - swapped.stopped_ms())
      @order = order
      @planned = swapped
      return true
    }
  }

  false
}
