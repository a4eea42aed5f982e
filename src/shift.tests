import ./fixtures { read_shift, roof, shift_of }

test "a station's jobs follow each car's options" {
  shift = shift_of("{roof}\ntask Blank panel: time 5 s, without sunroof", "SP")
  listed = jobs(shift.cars, shift.line.stations[0].tasks)
  expect listed.map(job => (job.slot, job.task)) == [(0, 0), (0, 1), (1, 0), (1, 2)]
}

test "a task is for the cars that have every `with` and no `without`" {
  line = """
    line: cycle 60 s, spacing 6 m, variation 0%
    options: a, b, c, d
    station A: length 6 m, walk 1 m/s
      task T: time 1 s, with a, with B, without c, without D
    """
  shift = read_shift(line, "car,options,locked\n0,a,\n1,b,\n2,A b,\n3,a b C,\n4,a b d,")
  expect jobs(shift.cars, shift.line.stations[0].tasks) == [Job { slot: 2, task: 0 }]
}
