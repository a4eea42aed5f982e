import ./fixtures { roof, shift_of }

test "a station's jobs follow each car's options" {
  shift = shift_of("{roof}\ntask Blank panel: time 5 s, without sunroof", "SP")
  listed = jobs(shift.cars, shift.line.stations[0].tasks)
  expect listed.map(job => (job.slot, job.task)) == [(0, 0), (0, 1), (1, 0), (1, 2)]
}
