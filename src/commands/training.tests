// Who knows which station, and the advice on where to train someone.
import server/scenarios
import /src/fixtures { cars_csv, line_of, numbered_cars, training_advice }
import /src/main { keepup, one_car, printed, refused, roof_line }

// The advice in a plan for a line that has these entries after Roof.
fn advice_for(entries: Str, sequence: Str, options: Str = "") -> List<Text> {
  outcome = keepup("plan line cars {options}", "{roof_line}\n{entries}", cars_csv(sequence))
  training_advice(outcome.stdout)
}

test "a call goes to someone who knows the station, even if another is nearer" with scenarios {
  entries = """
    station Roof: length 6 m, walk 1 m/s
      task Fit the headliner: time 40 s
      task Fit the visors: time 30 s
    station Glass: length 6 m, walk 1 m/s
      task Set the windshield: time 40 s
    station Seats: length 6 m, walk 1 m/s
      task Bolt in the seats: time 40 s
      task Fit the bench: time 35 s
    relief Ana: walk 1.4 m/s, at Roof, to Seats, knows Glass, knows Seats
    relief Luz: walk 1.4 m/s, at Glass, from Roof, to Seats, knows Roof
    """
  expected = """
    1 car, one every 60.0 s. Figures are for one shift, averaged over 100 runs with seed 1.

    The line didn't stop in any run.

    Station  Work per car  Calls  Helped  Stops  Time lost
    Roof           70.0 s    1.0     1.0    0.0      0.0 s
    Glass          40.0 s    0.0     0.0    0.0      0.0 s
    Seats          75.0 s    1.0     1.0    0.0      0.0 s

    Relief  Post                           Tasks  Working
    Ana     at Roof, to Seats                1.0   35.0 s
    Luz     at Glass, from Roof, to Seats    1.0   30.0 s
    """
  expect keepup("forecast line cars", line_of(entries), one_car) == printed(expected)
}

test "a post has to cover a station that she knows" with scenarios {
  entries = """
    station Roof: length 6 m, walk 1 m/s
      task Fit the headliner: time 40 s
    station Glass: length 6 m, walk 1 m/s
      task Set the windshield: time 40 s
    station Seats: length 6 m, walk 1 m/s
      task Bolt in the seats: time 40 s
    relief Ana: walk 1.4 m/s, at Glass, from Roof, knows Roof
    relief Luz: walk 1.4 m/s, at Roof, to Glass, knows Seats
    """
  expect keepup("plan line cars", line_of(entries), one_car)
    == refused("line:10: this post covers no station that Luz knows")
}

test "plan says where to train someone" with scenarios {
  entries = """
    station Roof: length 6 m, walk 1 m/s
      task Fit the headliner: time 40 s
      task Fit the visors: time 35 s
    station Glass: length 6 m, walk 1 m/s
      task Set the windshield: time 40 s
      task Set the rear window: time 35.5 s
    station Seats: length 6 m, walk 1 m/s
      task Bolt in the seats: time 40 s
      task Fit the bench: time 59 s
    relief Ana: walk 1.4 m/s, knows Seats
    """
  expected = """
    1 car, one every 60.0 s. Figures are for one shift, averaged over 100 runs with seed 1.

                    Stops  Time lost  9 in 10 within
    As entered        3.0     54.0 s          54.0 s
    With the posts    3.0     16.0 s          16.0 s

    Post the relief workers like this
    Relief  Post      Tasks  Working
    Ana     at Seats    1.0   59.0 s
    No relief worker knows Roof, which loses 15.0 s a shift.
    No relief worker knows Glass, which would lose 15.5 s a shift on its own.

    No permitted swap was found that saves 1.0 s or more.

    Costliest stops that remain
    When  Station  Slot  Car  Chance   Lasts  Pattern
    0h01  Roof        1  K1     100%  15.0 s  -
    0h02  Glass       1  K1     100%   0.5 s  -
    0h03  Seats       1  K1     100%   0.5 s  -
    """
  expect keepup("plan line cars", line_of(entries), one_car) == printed(expected)
}

test "the advice is in line order, for a second or more, after the swaps" with scenarios {
  entries = """
    station Spare: length 1 m, walk 1 m/s
    station Lamp: length 6 m, walk 1 m/s
      task Clip: time 31 s, without sunroof
      task Aim: time 30 s, without sunroof
    relief Ana: walk 1.4 m/s, knows Spare
    """
  roof_advice = "No relief worker knows Roof, which loses 10.0 s a shift."
  lamp_advice = "No relief worker knows Lamp, which loses 1.0 s a shift."
  expect advice_for(entries, "SSSP", "--swaps 0") == [roof_advice, lamp_advice]
  expect advice_for(entries.replace("31 s", "30.999 s"), "sssp") == [roof_advice]
  expect advice_for(entries, "SSSP") == [lamp_advice]
}

test "a station is named for training even if another's stops hide its own" with scenarios {
  line = """
    line: cycle 60 s, spacing 6 m, variation 0%
    station Left: length 6 m, walk 1 m/s
      task Hang: time 40 s
      task Wire: time 35 s
    station Right: length 6 m, walk 1 m/s
      task Hang: time 40 s
      task Wire: time 34 s
    station Wheels: length 6 m, walk 1 m/s
      task Bolt on: time 30 s
    relief Ana: walk 1.4 m/s, knows Wheels
    """
  expected = """
    6 cars, one every 60.0 s. Figures are for one shift, averaged over 100 runs with seed 1.

                Stops  Time lost  9 in 10 within
    As entered    6.0    117.3 s         117.3 s

    No new posts were found that save 1.0 s or more
    Relief  Post     Tasks  Working
    Ana     no post    0.0    0.0 s
    No relief worker knows Left, which loses 117.3 s a shift.
    No relief worker knows Right, which would lose 111.3 s a shift on its own.

    No permitted swap was found that saves 1.0 s or more.

    Costliest stops that remain
    When  Station  Slot  Car  Chance   Lasts  Pattern
    0h01  Left        1  K1     100%  15.0 s  -
    0h02  Left        2  K2     100%  20.5 s  -
    0h03  Left        3  K3     100%  20.5 s  -
    0h04  Left        4  K4     100%  20.5 s  -
    0h06  Left        5  K5     100%  20.5 s  -
    0h07  Left        6  K6     100%  20.5 s  -
    """
  sequence = numbered_cars(6, _ => "")
  expect keepup("plan line cars", line, sequence) == printed(expected)
}

test "a station whose stop is hidden is named for a second or more, before rounding"
    with scenarios {
  // Lamp's stop on the first car comes during Wheels' on the second.
  entries = """
    station Wheels: length 6 m, walk 1 m/s
      task Front: time 35 s, with sunroof
      task Rear: time 35 s, with sunroof
    station Lamp: length 6 m, walk 1 m/s
      task Clip: time 31 s, without sunroof
      task Aim: time 30 s, without sunroof
    relief Ana: walk 1.4 m/s, knows Roof
    """
  wheels_advice = "No relief worker knows Wheels, which loses 10.0 s a shift."
  lamp_advice = "No relief worker knows Lamp, which would lose 1.0 s a shift on its own."
  expect advice_for(entries, "ps") == [wheels_advice, lamp_advice]
  expect advice_for(entries.replace("31 s", "30.999 s"), "ps") == [wheels_advice]
}

test "a station where a car has only one task isn't named for training" with scenarios {
  line = """
    line: cycle 60 s, spacing 6 m, variation 0%
    options: tow
    station Roof: length 6 m, walk 1 m/s
      task Headliner: time 45 s
    station Hitch: length 6 m, walk 1 m/s
      task Hitch: time 90 s, with tow
    station Bumpers: length 6 m, walk 1 m/s
      task Front: time 24 s
      task Rear: time 24 s
      task Trailer loom: time 20 s, with tow
    relief Ana: walk 1.4 m/s, at Roof, from Roof, to Roof, knows Roof
    """
  expected = """
    3 cars, one every 60.0 s. Figures are for one shift, averaged over 100 runs with seed 1.

                Stops  Time lost  9 in 10 within
    As entered    1.0     30.0 s          30.0 s

    No new posts were found that save 1.0 s or more
    Relief  Post     Tasks  Working
    Ana     at Roof    0.0    0.0 s
    No relief worker knows Bumpers, which would lose 8.0 s a shift on its own.

    No permitted swap was found that saves 1.0 s or more.

    Costliest stops that remain
    When  Station  Slot  Car  Chance   Lasts  Pattern
    0h03  Hitch       2  K2     100%  30.0 s  tow
    """
  sequence = numbered_cars(3, number => if number == 2 { "tow" } else { "" }, locked: [1, 2, 3])
  expect keepup("plan line cars", line, sequence) == printed(expected)
}

test "a station whose tasks are all after one another is named, since help there pays"
    with scenarios {
  line = """
    line: cycle 60 s, spacing 6 m, variation 0%, margin 0 m
    options: sunroof
    station Roof: length 9 m, walk 1 m/s
      task Headliner: time 40 s
      task Lamp: time 30 s, after Headliner
    station Wheels: length 6 m, walk 1 m/s
      task Bolt on: time 30 s
    relief Ana: walk 1.4 m/s, knows Wheels
    """
  untrained = """
    6 cars, one every 60.0 s. Figures are for one shift, averaged over 100 runs with seed 1.

                Stops  Time lost  9 in 10 within
    As entered    4.0     57.3 s          57.3 s

    No new posts were found that save 1.0 s or more
    Relief  Post     Tasks  Working
    Ana     no post    0.0    0.0 s
    No relief worker knows Roof, which loses 57.3 s a shift.

    No permitted swap was found that saves 1.0 s or more.

    Costliest stops that remain
    When  Station  Slot  Car  Chance   Lasts  Pattern
    0h03  Roof        3  K3     100%  10.9 s  -
    0h04  Roof        4  K4     100%  15.5 s  -
    0h05  Roof        5  K5     100%  15.5 s  -
    0h07  Roof        6  K6     100%  15.5 s  -
    """
  trained = """
    6 cars, one every 60.0 s. Figures are for one shift, averaged over 100 runs with seed 1.

                    Stops  Time lost  9 in 10 within
    As entered        4.0     57.3 s          57.3 s
    With the posts    2.0     11.8 s          11.8 s

    Post the relief workers like this
    Relief  Post     Tasks  Working
    Ana     at Roof    2.0   60.0 s

    No permitted swap was found that saves 1.0 s or more.

    Costliest stops that remain
    When  Station  Slot  Car  Chance   Lasts  Pattern
    0h03  Roof        3  K3     100%  10.9 s  -
    0h05  Roof        5  K5     100%   0.9 s  -
    """
  sequence = numbered_cars(6, _ => "")
  expect keepup("plan line cars", line, sequence) == printed(untrained)
  expect keepup("plan line cars", line.replace("knows Wheels", "knows Roof"), sequence)
    == printed(trained)
}

test "there's no advice for a station that anyone knows, or with no relief workers" with scenarios {
  // These tasks can't be done side by side, so she gets no post.
  lamp =
    "station Lamp: length 6 m, walk 1 m/s\ntask Clip: time 40 s\ntask Aim: time 30 s, after Clip"
  ana = "relief Ana: walk 1.4 m/s, knows Roof"
  expect advice_for("{lamp}\n{ana}", "P").size == 1
  expect advice_for("{lamp}\n{ana}\nrelief Luz: walk 1 m/s, knows Lamp", "P").is_empty()
  expect advice_for("{lamp}\n{ana}\nrelief Luz: walk 1 m/s", "P").is_empty()
  expect advice_for(lamp, "P").is_empty()
}

test "someone who is absent still knows her stations" with scenarios {
  entries = """
    station Lamp: length 6 m, walk 1 m/s
      task Clip: time 40 s, without sunroof
      task Aim: time 30 s, without sunroof
    relief Ana: walk 1.4 m/s, knows Lamp, until 0 min
    """
  expect advice_for(entries, "sssp") == ["No relief worker knows Roof, which loses 10.0 s a shift."]
}
