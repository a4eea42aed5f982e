fn draw(seed: Int = 1, run: Int = 1, car: Str = "A", station: Size = 0, task: Size = 0) -> Int {
  Luck(seed, run, car).task_ms(station, task, 1_000_000, 20_000)
}

test "a time repeats, and each thing that it depends on changes it" {
  expect draw() == draw()
  times = [draw(), draw(seed: 2), draw(run: 2), draw(car: "B"), draw(station: 1), draw(task: 1)]
  expect Set.of(times).size == 6
}

test "times average their standard, and three in four are in the middle half" {
  times = List.filled_by(4000, run => draw(run: run))
  expect (times.sum() / 4000 - 1_000_000).abs() < 4000
  expect 2900 < times.count(time => (time - 1_000_000).abs() < 100_000) < 3100
}

expect Luck(1, 1, "A").task_ms(0, 0, 30_000, 0) == 30_000
