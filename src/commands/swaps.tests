// The swaps that a plan suggests.
import server/scenarios
import /src/fixtures { cars_csv, numbered_cars }
import /src/main { keepup, printed, roof_line, three_sunroofs, two_stations }

test "plan suggests a swap" with scenarios {
  expected = """
    6 cars, one every 60.0 s. Figures are for one shift, averaged over 100 runs with seed 1.

                    Stops  Time lost  9 in 10 within
    As entered        1.0     10.0 s          10.0 s
    With the swaps    0.0      0.0 s           0.0 s

    The line has no relief workers to post.

    Swap these cars
    Slot  Car  Options       Slot  Car  Options   Saves
       3  C3   sunroof  <->     4  C4   -        10.0 s
    """
  expect keepup("plan line cars", roof_line, three_sunroofs) == printed(expected)
  expect keepup("plan line cars --swaps 0", roof_line, three_sunroofs).stdout
    .contains("No swaps were asked for.")
  expect keepup("plan line cars --reach 0", roof_line, three_sunroofs).stdout
    .contains("No permitted swap was found")
}

test "plan gives the posts and each swap their own saving, and lists what's left" with scenarios {
  expected = """
    17 cars, one every 60.0 s. Figures are for one shift, averaged over 2 runs with seed 7.

                          Stops  Time lost  9 in 10 within
    As entered             10.0     85.0 s          85.0 s
    With the posts          4.0     45.0 s          45.0 s
    With posts and swaps    2.0     20.0 s          20.0 s

    Post the relief workers like this
    Relief  Post     Tasks     Working
    Ana     at Roof   10.0  4 min 10 s

    Swap these cars
    Slot  Car  Options       Slot  Car  Options   Saves
      10  C10  sunroof  <->    11  C11  -        15.0 s
       3  C3   sunroof  <->     4  C4   -        10.0 s

    Costliest stops that remain
    When  Station  Slot  Car  Chance   Lasts  Pattern
    0h10  Glass       9  C9     100%  10.0 s  sunroof, 3 in a row
    0h18  Glass      17  C17    100%  10.0 s  sunroof, 3 in a row
    """
  bunched = cars_csv("ssSPppsssSPpppsss")
  expect keepup("plan line cars --runs 2 --reach 1 --seed 7", two_stations, bunched)
    == printed(expected)
}

test "the only swap goes to the stop where it saves the most after the posts" with scenarios {
  line = """
    line: cycle 60 s, spacing 6 m, variation 0%, margin 0 m
    options: sunroof
    station Roof: length 6 m, walk 1 m/s
      task Headliner: time 40 s, with sunroof
      task Frame: time 25 s, with sunroof
    station Glass: length 9 m, walk 1 m/s
      task Pane: time 70 s, with sunroof
    relief Ana: walk 1.4 m/s
    """
  expected = """
    21 cars, one every 60.0 s. Figures are for one shift, averaged over 100 runs with seed 1.

                          Stops  Time lost  9 in 10 within
    As entered             11.0     98.6 s          98.6 s
    With the posts          5.0     63.6 s          63.6 s
    With posts and swaps    4.0     48.2 s          48.2 s

    Post the relief workers like this
    Relief  Post     Tasks     Working
    Ana     at Roof   11.0  4 min 35 s

    Swap these cars
    Slot  Car  Options       Slot  Car  Options   Saves
      20  K20  sunroof  <->    21  K21  -        15.5 s

    Costliest stops that remain
    When  Station  Slot  Car  Chance   Lasts  Pattern
    0h04  Glass       3  K3     100%  10.9 s  sunroof, 3 in a row
    0h11  Glass      10  K10    100%  10.9 s  sunroof, 3 in a row
    0h12  Glass      11  K11    100%  15.5 s  sunroof, 4 in a row
    0h21  Glass      19  K19    100%  10.9 s  sunroof, 3 in a row
    """
  sequence = cars_csv("ssSPpppsssSpPpppsssSP").replace("C", "K")
  expect keepup("plan line cars --swaps 1 --reach 1", line, sequence) == printed(expected)
}

test "eight tow hitches don't hide three sunroofs in a row" with scenarios {
  line = """
    line: cycle 60 s, spacing 6 m, variation 0%
    options: sunroof, tow
    station Roof: length 9 m, walk 1 m/s
      task Headliner: time 45 s
      task Sunroof: time 30 s, with sunroof
    station Hitch: length 6 m, walk 1 m/s
      task Hitch: time 90 s, with tow
    """
  expected = """
    120 cars, one every 60.0 s. Figures are for one shift, averaged over 100 runs with seed 1.

                    Stops   Time lost  9 in 10 within
    As entered       10.0  4 min 26 s      4 min 26 s
    With the swaps    8.0  4 min 00 s      4 min 00 s

    The line has no relief workers to post.

    Swap these cars
    Slot  Car   Options       Slot  Car   Options   Saves
     102  K102  sunroof  <->   107  K107  -        25.9 s

    Costliest stops that remain
    When  Station  Slot  Car  Chance   Lasts  Pattern
    0h11  Hitch      10  K10    100%  30.0 s  tow
    0h22  Hitch      20  K20    100%  30.0 s  tow
    0h32  Hitch      30  K30    100%  30.0 s  tow
    0h43  Hitch      40  K40    100%  30.0 s  tow
    0h53  Hitch      50  K50    100%  30.0 s  tow
    1h04  Hitch      60  K60    100%  30.0 s  tow
    1h14  Hitch      70  K70    100%  30.0 s  tow
    1h25  Hitch      80  K80    100%  30.0 s  tow
    """
  locked = [95, 96, 97, 98, 99, 100, 101, 103, 104, 105, 106, 108, 109, 110]
  sequence = numbered_cars(120, locked: locked, options: number => match number {
    1..=80 if number % 10 == 0 => "tow"
    101..=103 => "sunroof"
    else => ""
  })

  expect keepup("plan line cars", line, sequence) == printed(expected)
}
