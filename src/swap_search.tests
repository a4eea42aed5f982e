import ./fixtures { roof, shift_of }

test "a swap's saving is estimated from the cars near it, however far apart its slots are" {
  between = each(0, 5, 20, 21, 22, 60)
  shift = shift_of(roof, "{"P".repeat(30)}SSS{"P".repeat(between + 3)}SSPP")
  expect nearby_saving_ms(Swap { first: 32, second: 33 + between }, shift, 1) == 10_000

  // This one only moves the third sunroof to another run.
  expect nearby_saving_ms(Swap { first: 32, second: 38 + between }, shift, 1) == 0
}

test "the estimate allows for when a relief worker has to go" {
  (until, saving_ms) = each((25, 10_000), (35, 0))
  entries = "{roof}\nrelief Ana: walk 1.4 m/s, at Roof, until {until} min"
  shift = shift_of(entries, "{"P".repeat(30)}SSSP")
  expect nearby_saving_ms(Swap { first: 32, second: 33 }, shift, 1) == saving_ms
}
