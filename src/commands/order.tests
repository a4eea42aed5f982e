// Tasks that are `after` others.
import server/scenarios
import /src/fixtures { line_of }
import /src/main { keepup, one_car, printed, refused }

test "a task may be after two others" with scenarios {
  entries = """
    station Roof: length 9 m, walk 1 m/s
      task Fit the headliner: time 40 s
      task Bolt in the sunroof: time 37 s
      task Connect the drains: time 30 s, after fit the HEADLINER, after Bolt in the sunroof
    relief Ana: walk 1.4 m/s, at Roof
    """
  expected = """
    1 car, one every 60.0 s. Figures are for one shift, averaged over 100 runs with seed 1.

    The line didn't stop in any run.

    Station  Work per car  Calls  Helped  Stops  Time lost
    Roof          107.0 s    1.0     1.0    0.0      0.0 s

    Relief  Post     Tasks  Working
    Ana     at Roof    1.0   37.0 s
    """
  expect keepup("forecast line cars", line_of(entries), one_car) == printed(expected)
}

test "a task waits for what a task that the car doesn't get is after" with scenarios {
  entries = """
    station Roof: length 6 m, walk 1 m/s
      task Fit the headliner: time 40 s
      task Bolt in the sunroof: time 18 s, with sunroof, after Fit the headliner
      task Clip the lamp: time 25 s, after Bolt in the sunroof
      task Fit the visors: time 10 s
    relief Ana: walk 1.4 m/s, at Roof
    """
  expected = """
    Where work is done along Roof
    = the worker   + a relief worker   # both   X the line stops

    When  Slot  Car  Options  |start                      end|
    0h00     1  K1   -        |=#####==============++++++++++X  calls, Ana takes 2 tasks, stop of 5.0 s
    """
  expect keepup("trace line cars Roof", line_of(entries), one_car) == printed(expected)
}

test "a task can't be after one that's listed below it" with scenarios {
  entries = """
    station Roof: length 9 m, walk 1 m/s
      task Fit the headliner: time 30 s
      task Fit the visors: time 10 s, after Fit the headliner
      task Connect the drains: time 8 s, with sunroof, after Bolt in the sunroof
      task Bolt in the sunroof: time 18 s, with sunroof
    """
  expect keepup("forecast line cars", line_of(entries), one_car)
    == refused("line:6: there's no task named `Bolt in the sunroof` above this one at its station")
}

test "a relief worker who is waiting isn't working, or free for another call" with scenarios {
  entries = """
    station Roof: length 6 m, walk 1 m/s
      task Bolt in the sunroof: time 52 s, with sunroof
      task Connect the drains: time 12 s, with sunroof, after Bolt in the sunroof
    station Seats: length 6 m, walk 1 m/s
      task Bolt in the seats: time 45 s
      task Fit the bench: time 25 s, without sunroof
    relief Ana: walk 1.4 m/s, at Roof, to Seats
    """
  expected = """
    2 cars, one every 60.0 s. Figures are for one shift, averaged over 100 runs with seed 1.

    Expect 1.0 line stops, losing 10.0 s. Nine runs in ten lose at most 10.0 s.

    Station  Work per car  Calls  Helped  Stops  Time lost
    Roof           32.0 s    1.0     1.0    0.0      0.0 s
    Seats          57.5 s    1.0     0.0    1.0     10.0 s

    Relief  Post               Tasks  Working
    Ana     at Roof, to Seats    1.0   12.0 s

    Costliest stops
    When  Station  Slot  Car  Chance   Lasts  Pattern
    0h02  Seats       1  K1     100%  10.0 s  no sunroof
    """
  expect keepup("forecast line cars", line_of(entries), "car,options,locked\nK1,,\nK2,sunroof,\n")
    == printed(expected)
}

test "a car that its worker has left still stops the line, and waiting isn't drawn" with scenarios {
  entries = """
    station Roof: length 9 m, walk 1 m/s
      task Bolt in the sunroof: time 50 s, with sunroof
      task Connect the drains: time 20 s, with sunroof, after Bolt in the sunroof
      task Fit the headliner: time 30 s, after Connect the drains
    relief Ana: walk 1.4 m/s, at Roof
    """
  expected = """
    Where work is done along Roof
    = the worker   + a relief worker   # both   X the line stops

    When  Slot  Car  Options  |start                      end|
    0h00     1  K1   sunroof  |================#+++++++++++++X  calls, Ana takes 2 tasks, stop of 10.0 s
    0h01     2  K2   -        |==========                    |
    """
  expect keepup("trace line cars Roof", line_of(entries), "car,options,locked\nK1,sunroof,\nK2,,\n")
    == printed(expected)
}
