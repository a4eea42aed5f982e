// The posts that a plan recommends.
import server/scenarios
import /src/fixtures { numbered_cars }
import /src/main { keepup, one_car, posted_line, printed, roof_line, three_sunroofs }

test "plan posts a relief worker" with scenarios {
  expected = """
    6 cars, one every 60.0 s. Figures are for one shift, averaged over 1 run with seed 1.

                    Stops  Time lost  9 in 10 within
    As entered        1.0     10.0 s          10.0 s
    With the posts    0.0      0.0 s           0.0 s

    Post the relief workers like this
    Relief  Post     Tasks  Working
    Ana     at Roof    1.0   30.0 s

    No swaps are needed.
    """
  expect keepup("plan line cars --runs 1", "{roof_line}\nrelief Ana: walk 1.4 m/s", three_sunroofs)
    == printed(expected)
  expect keepup("plan line cars", posted_line, three_sunroofs).stdout
    .contains("No new posts were found that save 1.0 s or more\n")
}

test "plan moves someone to save a second, and not for less" with scenarios {
  lamp = """
    line: cycle 60 s, spacing 6 m, variation 0%
    options: sunroof
    station Roof: length 6 m, walk 1 m/s
      task Fit the headliner: time 60 s
      task Clip the lamp: time 0.9 s
    station Seats: length 6 m, walk 1 m/s
      task Bolt in the seats: time 40 s
    relief Ana: walk 1.4 m/s, at Seats
    """
  stays = """
    1 car, one every 60.0 s. Figures are for one shift, averaged over 100 runs with seed 1.

                Stops  Time lost  9 in 10 within
    As entered    1.0      0.9 s           0.9 s

    No new posts were found that save 1.0 s or more
    Relief  Post      Tasks  Working
    Ana     at Seats    0.0    0.0 s

    No permitted swap was found that saves 1.0 s or more.

    Costliest stops that remain
    When  Station  Slot  Car  Chance  Lasts  Pattern
    0h01  Roof        1  K1     100%  0.9 s  -
    """
  moves = """
    1 car, one every 60.0 s. Figures are for one shift, averaged over 100 runs with seed 1.

                    Stops  Time lost  9 in 10 within
    As entered        1.0      1.0 s           1.0 s
    With the posts    0.0      0.0 s           0.0 s

    Post the relief workers like this
    Relief  Post     Tasks  Working
    Ana     at Roof    1.0    1.0 s

    No swaps are needed.
    """
  expect keepup("plan line cars", lamp, one_car) == printed(stays)
  expect keepup("plan line cars", lamp.replace("0.9 s", "1 s"), one_car) == printed(moves)
}

test "plan doesn't have two people trade places to save less than a second" with scenarios {
  trade = """
    line: cycle 60 s, spacing 6 m, variation 0%
    options: sunroof
    station Roof: length 6 m, walk 1 m/s
      task Fit the headliner: time 30 s
      task Bolt in the sunroof: time 58.5 s
    station Seats: length 6 m, walk 1 m/s
      task Bolt in the seats: time 40 s
      task Fit the bench: time 40 s
    relief Ana: walk 1.4 m/s, at Seats
    relief Luz: walk 1.1 m/s, at Roof
    """
  expected = """
    1 car, one every 60.0 s. Figures are for one shift, averaged over 100 runs with seed 1.

                Stops  Time lost  9 in 10 within
    As entered    1.0      1.0 s           1.0 s

    No new posts were found that save 1.0 s or more
    Relief  Post      Tasks  Working
    Ana     at Seats    1.0   40.0 s
    Luz     at Roof     1.0   58.5 s

    No permitted swap was found that saves 1.0 s or more.

    Costliest stops that remain
    When  Station  Slot  Car  Chance  Lasts  Pattern
    0h01  Roof        1  K1     100%  1.0 s  -
    """
  expect keepup("plan line cars", trade, one_car) == printed(expected)
}

test "her post leaves out a station that calls, but never stops the line" with scenarios {
  line = """
    line: cycle 60 s, spacing 6 m, variation 0%, margin 1 m
    station Glass: length 6 m, walk 1 m/s
      task Front: time 26 s
      task Rear: time 26 s
    station Left: length 6 m, walk 1 m/s
      task Hang: time 44 s
      task Wire: time 24 s
    station Right: length 6 m, walk 1 m/s
      task Hang: time 44 s
      task Wire: time 24 s
    relief Ana: walk 1.4 m/s
    """
  expected = """
    12 cars, one every 60.0 s. Figures are for one shift, averaged over 100 runs with seed 1.

                    Stops   Time lost  9 in 10 within
    As entered       13.0  2 min 42 s      2 min 42 s
    With the posts    2.0       0.8 s           0.8 s

    Post the relief workers like this
    Relief  Post               Tasks     Working
    Ana     at Left, to Right   24.0  9 min 36 s

    No permitted swap was found that saves 1.0 s or more.

    Costliest stops that remain
    When  Station  Slot  Car  Chance  Lasts  Pattern
    0h12  Right      10  K10    100%  0.2 s  -
    0h13  Right      11  K11    100%  0.6 s  -
    """
  sequence = numbered_cars(12, _ => "")
  expect keepup("plan line cars", line, sequence) == printed(expected)
}

test "she's posted for the two overloaded stations of eight" with scenarios {
  line = """
    line: cycle 60 s, spacing 6 m, variation 0%, margin 1 m
    station Wiring: length 6 m, walk 1 m/s
      task Fit: time 40 s
    station Roof: length 6 m, walk 1 m/s
      task Fit: time 40 s
    station Cockpit: length 6 m, walk 1 m/s
      task Fit: time 40 s
    station Carpet: length 6 m, walk 1 m/s
      task Front: time 26 s
      task Rear: time 26 s
    station Seats: length 6 m, walk 1 m/s
      task Front: time 26 s
      task Rear: time 26 s
    station Glass: length 6 m, walk 1 m/s
      task Front: time 26 s
      task Rear: time 26 s
    station Left: length 6 m, walk 1 m/s
      task Hang: time 40 s
      task Wire: time 25 s
    station Right: length 6 m, walk 1 m/s
      task Hang: time 40 s
      task Wire: time 25 s
    relief Ana: walk 1.4 m/s
    """
  expected = """
    12 cars, one every 60.0 s. Figures are for one shift, averaged over 100 runs with seed 1.

                    Stops   Time lost  9 in 10 within
    As entered       13.0  2 min 06 s      2 min 06 s
    With the posts    6.0      14.1 s          14.1 s

    Post the relief workers like this
    Relief  Post               Tasks     Working
    Ana     at Left, to Right   22.0  9 min 10 s

    No permitted swap was found that saves 1.0 s or more.

    Costliest stops that remain
    When  Station  Slot  Car  Chance  Lasts  Pattern
    0h10  Right       3  K3     100%  1.8 s  -
    0h11  Right       4  K4     100%  2.6 s  -
    0h12  Right       5  K5     100%  2.4 s  -
    0h16  Right       9  K9     100%  2.2 s  -
    0h17  Right      10  K10    100%  2.6 s  -
    0h18  Right      11  K11    100%  2.4 s  -
    """
  sequence = numbered_cars(12, _ => "")
  expect keepup("plan line cars", line, sequence) == printed(expected)
}
