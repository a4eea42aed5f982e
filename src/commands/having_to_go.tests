// Relief workers who have an `until`.
import server/scenarios
import /src/fixtures { line_of }
import /src/main { keepup, one_car, printed, refused }

const three_cars = "car,options,locked\nK1,,\nK2,,\nK3,,\n"

test "a relief worker finishes her task, and takes no more once she has to go" with scenarios {
  entries = """
    station Roof: length 6 m, walk 1 m/s
      task Fit the headliner: time 40 s
      task Fit the visors: time 20 s
      task Clip the lamp: time 12 s
    relief Ana: walk 1.4 m/s, at Roof, until 1.25 min
    """
  expected = """
    Where work is done along Roof
    = the worker   + a relief worker   # both   X the line stops

    When  Slot  Car  Options  |start                      end|
    0h00     1  K1   -        |=################===          |  calls, Ana takes 2 tasks
    0h01     2  K2   -        |=##########===============    |  calls, Ana takes 1 task
    0h02     3  K3   -        |==============================X  calls, stop of 12.0 s
    """
  expect keepup("trace line cars Roof", line_of(entries), three_cars) == printed(expected)
}

test "a task that runs past her time counts in full" with scenarios {
  entries = """
    station Roof: length 6 m, walk 1 m/s
      task Fit the headliner: time 50 s
      task Fit the visors: time 28 s
      task Clip the lamp: time 15 s
    relief Ana: walk 1.4 m/s, at Roof, until 0.5 min
    """
  expected = """
    1 car, one every 60.0 s. Figures are for one shift, averaged over 100 runs with seed 1.

    Expect 1.0 line stops, losing 5.0 s. Nine runs in ten lose at most 5.0 s.

    Station  Work per car  Calls  Helped  Stops  Time lost
    Roof           93.0 s    1.0     1.0    1.0      5.0 s

    Relief  Post     Tasks  Working
    Ana     at Roof    1.0   28.0 s

    Costliest stops
    When  Station  Slot  Car  Chance  Lasts  Pattern
    0h01  Roof        1  K1     100%  5.0 s  -
    """
  expect keepup("forecast line cars", line_of(entries), one_car) == printed(expected)
}

test "she gives up a car that she's waiting beside" with scenarios {
  entries = """
    station Roof: length 6 m, walk 1 m/s
      task Bolt in the sunroof: time 30 s
      task Connect the drains: time 25 s, after Bolt in the sunroof
      task Fit the trim: time 20 s, after Bolt in the sunroof
    relief Ana: walk 1.4 m/s, at Roof, until 0.25 min
    """
  expected = """
    Where work is done along Roof
    = the worker   + a relief worker   # both   X the line stops

    When  Slot  Car  Options  |start                      end|
    0h00     1  K1   -        |==============================X  calls, stop of 15.0 s
    """
  expect keepup("trace line cars Roof", line_of(entries), one_car) == printed(expected)
}

test "a call that she had answered isn't passed on, but a later one goes to someone else"
    with scenarios {
  entries = """
    station Roof: length 6 m, walk 1 m/s
      task Fit the headliner: time 45 s
      task Fit the visors: time 25 s
    station Gap: length 12 m, walk 1 m/s
    relief Ana: walk 1.4 m/s, at Roof, until 0.02 min
    relief Beto: walk 1.4 m/s, at Gap, from Roof
    """
  expected = """
    2 cars, one every 60.0 s. Figures are for one shift, averaged over 100 runs with seed 1.

    Expect 1.0 line stops, losing 10.0 s. Nine runs in ten lose at most 10.0 s.

    Station  Work per car  Calls  Helped  Stops  Time lost
    Roof           70.0 s    2.0     1.0    1.0     10.0 s
    Gap             0.0 s    0.0     0.0    0.0      0.0 s

    Relief  Post               Tasks  Working
    Ana     at Roof              0.0    0.0 s
    Beto    at Gap, from Roof    1.0   25.0 s

    Costliest stops
    When  Station  Slot  Car  Chance   Lasts  Pattern
    0h01  Roof        1  K1     100%  10.0 s  -
    """
  expect keepup("forecast line cars", line_of(entries), "car,options,locked\nK1,,\nK2,,\n")
    == printed(expected)
}

test "her time includes line stops" with scenarios {
  entries = """
    station Wiring: length 6 m, walk 1 m/s
      task Lay the harness: time 90 s
    station Gap: length 3 m, walk 1 m/s
    station Roof: length 6 m, walk 1 m/s
      task Fit the headliner: time 45 s
      task Fit the visors: time 25 s
    relief Ana: walk 1.4 m/s, at Roof, until 1.75 min
    """
  expected = """
    1 car, one every 60.0 s. Figures are for one shift, averaged over 100 runs with seed 1.

    Expect 2.0 line stops, losing 40.0 s. Nine runs in ten lose at most 40.0 s.

    Station  Work per car  Calls  Helped  Stops  Time lost
    Wiring         90.0 s    0.0     0.0    1.0     30.0 s
    Gap             0.0 s    0.0     0.0    0.0      0.0 s
    Roof           70.0 s    1.0     0.0    1.0     10.0 s

    Relief  Post     Tasks  Working
    Ana     at Roof    0.0    0.0 s

    Costliest stops
    When  Station  Slot  Car  Chance   Lasts  Pattern
    0h01  Wiring      1  K1     100%  30.0 s  -
    0h03  Roof        1  K1     100%  10.0 s  -
    """
  expect keepup("forecast line cars", line_of(entries), one_car) == printed(expected)
}

test "plan posts her for the time that she's there, and doesn't print it" with scenarios {
  entries = """
    station Roof: length 6 m, walk 1 m/s
      task Fit the headliner: time 45 s
      task Fit the visors: time 25 s
    relief Ana: walk 1.4 m/s, until 2 min
    """
  expected = """
    3 cars, one every 60.0 s. Figures are for one shift, averaged over 100 runs with seed 1.

                    Stops  Time lost  9 in 10 within
    As entered        3.0     40.9 s          40.9 s
    With the posts    1.0     10.0 s          10.0 s

    Post the relief workers like this
    Relief  Post     Tasks  Working
    Ana     at Roof    2.0   50.0 s

    No permitted swap was found that saves 1.0 s or more.

    Costliest stops that remain
    When  Station  Slot  Car  Chance   Lasts  Pattern
    0h03  Roof        3  K3     100%  10.0 s  -
    """
  expect keepup("plan line cars", line_of(entries), three_cars) == printed(expected)
}

test "plan doesn't take her post away, even if the shift goes better without her" with scenarios {
  line = """
    line: cycle 60 s, spacing 6 m, variation 0%, margin 0 m
    options: sunroof
    station Roof: length 12 m, walk 1 m/s
      task Frame: time 30 s, with sunroof
      task Panel: time 58 s, without sunroof
      task Glass: time 60 s, with sunroof
      task Drains: time 35 s, with sunroof, after Glass
    relief Ana: walk 1.4 m/s, at Roof, from Roof, to Roof, until 0.5 min
    """
  expected = """
    2 cars, one every 60.0 s. Figures are for one shift, averaged over 100 runs with seed 1.

                Stops  Time lost  9 in 10 within
    As entered    1.0     39.2 s          39.2 s

    No new posts were found that save 1.0 s or more
    Relief  Post     Tasks  Working
    Ana     at Roof    1.0   60.0 s

    No permitted swap was found that saves 1.0 s or more.

    Costliest stops that remain
    When  Station  Slot  Car  Chance   Lasts  Pattern
    0h02  Roof        1  K1     100%  39.2 s  sunroof
    """
  sequence = "car,options,locked\nK1,sunroof,yes\nK2,,yes\n"
  expect keepup("plan line cars", line, sequence) == printed(expected)
  expect keepup("forecast line cars", line.replace("0.5 min", "0 min"), sequence).stdout
    .contains("losing 8.5 s.")
}

test "an `until` needs its unit, and has to be within a day" with scenarios {
  (until, message) = each(
    ("90", "needs its unit, which is min"),
    ("1440.001 min", "has to be from 0 to 1440 min, with at most three decimals"),
  )
  entries = """
    station Roof: length 6 m, walk 1 m/s
      task Fit the headliner: time 45 s
      task Fit the visors: time 25 s
    relief Ana: walk 1.4 m/s, until {until}
    """
  expect keepup("forecast line cars", line_of(entries), three_cars)
    == refused("line:6: `until` {message}")
}
