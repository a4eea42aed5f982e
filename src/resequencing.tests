import ./fixtures { roof, shift_of }

fn start(sequence: Str, count: Size = 2) -> Resequencing {
  Resequencing(shift_of(roof, sequence).cars, SwapLimits { count, reach: 2 })
}

fn Resequencing.permitted(self) -> List<(Int, Int)> {
  var found = List<(Int, Int)>()
  for first in 0..9 {
    for second in 0..9 {
      if @permits(Swap { first, second }) { found.push((first, second)) }
    }
  }

  found
}

test "unlocked cars within reach may be swapped" {
  expect start("SsPPp").permitted() == [(0, 2), (2, 3)]
}

test "a car is moved at most once, and swaps run out" {
  swap = Swap { first: 0, second: 2 }
  expect start("SSPP").after(swap).cars.map(car => car.id) == ["C3", "C2", "C1", "C4"]
  expect start("SSPP").after(swap).permitted() == [(1, 3)]
  expect start("SSPP", count: 1).after(swap).permitted().is_empty()
}
