// What a forecast prints, and when a worker calls.
import server/scenarios
import /src/fixtures { numbered_cars }
import /src/main {
  headliner, keepup, one_car, posted_line, printed, roof_line, slow_walker, three_sunroofs,
}

test "forecast names the car that stops the line" with scenarios {
  expected = """
    6 cars, one every 60.0 s. Figures are for one shift, averaged over 3 runs with seed 7.

    Expect 1.0 line stops, losing 10.0 s. Nine runs in ten lose at most 10.0 s.

    Station  Work per car  Calls  Helped  Stops  Time lost
    Roof           55.0 s    1.0     0.0    1.0     10.0 s

    Costliest stops
    When  Station  Slot  Car  Chance   Lasts  Pattern
    0h03  Roof        3  C3     100%  10.0 s  sunroof, 3 in a row
    """
  expect keepup("forecast line cars --runs 3 --seed 7", roof_line, three_sunroofs)
    == printed(expected)
}

test "forecast counts a relief worker's help" with scenarios {
  expected = """
    6 cars, one every 60.0 s. Figures are for one shift, averaged over 100 runs with seed 1.

    The line didn't stop in any run.

    Station  Work per car  Calls  Helped  Stops  Time lost
    Roof           55.0 s    1.0     1.0    0.0      0.0 s

    Relief  Post     Tasks  Working
    Ana     at Roof    1.0   30.0 s
    """
  expect keepup("forecast line cars", posted_line, three_sunroofs) == printed(expected)
}

test "of stops that cost the same, the earliest are listed, each with its own pattern"
    with scenarios {
  expected = """
    18 cars, one every 60.0 s. Figures are for one shift, averaged over 100 runs with seed 1.

    Expect 15.0 line stops, losing 4 min 33 s. Nine runs in ten lose at most 4 min 33 s.

    Station  Work per car  Calls  Helped  Stops   Time lost
    Roof           71.7 s   15.0     0.0   15.0  4 min 33 s

    Costliest stops
    When  Station  Slot  Car  Chance   Lasts  Pattern
    0h03  Roof        3  K3     100%  20.5 s  sunroof, 3 in a row
    0h04  Roof        4  K4     100%  20.5 s  sunroof, 4 in a row
    0h06  Roof        5  K5     100%  20.5 s  sunroof, 5 in a row
    0h07  Roof        6  K6     100%  20.5 s  sunroof, 6 in a row
    0h11  Roof        9  K9     100%  20.5 s  sunroof, 4 of the last 5
    0h12  Roof       10  K10    100%  20.5 s  sunroof, 4 of the last 5
    0h13  Roof       11  K11    100%  20.5 s  sunroof, 4 in a row
    0h15  Roof       12  K12    100%  20.5 s  sunroof, 5 in a row
    0h18  Roof       15  K15    100%  20.5 s  sunroof, 4 of the last 5
    0h20  Roof       16  K16    100%  20.5 s  sunroof, 4 of the last 5
    and 5 more
    """
  sequence = numbered_cars(18, number => if number is 7 | 13 { "" } else { "sunroof" })
  expect keepup("forecast line cars", slow_walker, sequence) == printed(expected)
}

test "a worker whose task runs long calls at the margin" with scenarios {
  expected = """
    1 car, one every 60.0 s. Figures are for one shift, averaged over 1 run with seed 13.

    The line didn't stop in any run.

    Station  Work per car  Calls  Helped  Stops  Time lost
    Roof           53.0 s    1.0     1.0    0.0      0.0 s

    Relief  Post     Tasks  Working
    Ana     at Roof    1.0    4.1 s
    """
  chart = """
    Where work is done along Roof
    = the worker   + a relief worker   # both   X the line stops

    When  Slot  Car  Options  |start                      end|
    0h00     1  K1   -        |===========================###X  calls, Ana takes 1 task, stop of 1.5 s
    """
  expect keepup("forecast line cars --runs 1 --seed 13", headliner, one_car) == printed(expected)
  expect keepup("trace line cars Roof --seed 24", headliner, one_car) == printed(chart)
}

test "with no margin she calls at the end, even if help then comes too late" with scenarios {
  expected = """
    1 car, one every 60.0 s. Figures are for one shift, averaged over 1 run with seed 24.

    Expect 1.0 line stops, losing 6.3 s. Nine runs in ten lose at most 6.3 s.

    Station  Work per car  Calls  Helped  Stops  Time lost
    Roof           53.0 s    1.0     0.0    1.0      6.3 s

    Relief  Post     Tasks  Working
    Ana     at Roof    0.0    0.0 s

    Costliest stops
    When  Station  Slot  Car  Chance  Lasts  Pattern
    0h01  Roof        1  K1     100%  6.3 s  -
    """
  no_margin = headliner.replace(", margin 0.6 m", "")
  expect keepup("forecast line cars --runs 1 --seed 24", no_margin, one_car) == printed(expected)
}
