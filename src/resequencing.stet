// The rules for swapping cars. The search can only change a sequence through this type.
import ./cars { Car }

// Two slots whose cars change places.
pub data Swap { first: Size, second: Size }

pub data SwapLimits {
  count: Size,
  reach: Size,  // how many slots a car may move
}

pub type Resequencing {
  pub readonly entered: List<Car>,
  pub readonly limits: SwapLimits,
  pub readonly swaps: List<Swap>,
  pub readonly cars: List<Car>,
}
  // No car is lost or built twice, and a locked car keeps its slot.
  claim @cars.size == @entered.size and is_permutation(@cars, @entered)
  claim every slot, car in @entered {
    if car.is_locked { @cars[slot] == car }
  }

  // The swaps keep to the limits, and none of them names a locked car.
  claim @swaps.size <= @limits.count
  claim every swap in @swaps {
    swap.first < swap.second < @entered.size
      and swap.second - swap.first <= @limits.reach
      and not @entered[swap.first].is_locked
      and not @entered[swap.second].is_locked
  }

  // They can be made in any order, and they're all that has changed.
  claim every slot in 0..@cars.size {
    @swaps.count(swap => swap.first == slot or swap.second == slot) <= 1
  }
  claim every swap in @swaps {
    @cars[swap.first] == @entered[swap.second] and @cars[swap.second] == @entered[swap.first]
  }
  claim every slot, car in @entered {
    @cars[slot] == car or @swaps.any(swap => swap.first == slot or swap.second == slot)
  }

fn Swap.moves(self, slot: Int) -> Bool { @first == slot or @second == slot }

pub fn Resequencing.new(cars: [Car], limits: SwapLimits) -> Resequencing {
  Resequencing { entered: cars, limits, swaps: [], cars }
}

pub fn Resequencing.can_move(self, slot: Size) -> Bool {
  slot < @cars.size and not @cars[slot].is_locked and not @swaps.any(swap => swap.moves(slot))
}

pub fn Resequencing.permits(self, swap: Swap) -> Bool {
  @swaps.size < @limits.count
    and 0 < swap.second - swap.first <= @limits.reach
    and @can_move(swap.first)
    and @can_move(swap.second)
}

pub fn Resequencing.after(self, swap: Swap) -> Resequencing {
  require @permits(swap)
  claim result.entered == @entered and result.limits == @limits and result.swaps == @swaps + [swap]

  var cars = @cars
  cars.swap(swap.first, swap.second)
  Resequencing { entered: @entered, limits: @limits, swaps: @swaps + [swap], cars }
}
