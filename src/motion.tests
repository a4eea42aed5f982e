expect walk(0, 10_000, 3000, 2) == 6000
expect walk(10_000, 0, 3000, 4) == 0

test "a moving car is met sooner from downstream than from upstream" {
  expect time_to_meet(24_000, 3000, 12_000, 0, is_moving: true) == 3
  expect time_to_meet(0, 3000, 12_000, 0, is_moving: true) == 6
  expect time_to_meet(0, 3000, 12_000, 0, is_moving: false) == 4
}

test "nobody meets a car before it enters the station" {
  expect time_to_meet(0, 3000, -12_000, 0, is_moving: true) == 12
  expect time_to_meet(0, 3000, -12_000, 0, is_moving: false) is none
}

test "cars stand still while the line is stopped" {
  var conveyor = Conveyor { cycle_ms: 60 }
  conveyor.pass(70)
  conveyor.is_moving = false
  conveyor.pass(5)
  expect conveyor.now == 75 and conveyor.place_of(1) == 10_000
  expect conveyor.moved_ms_at(1, 10_000) == 70
}
