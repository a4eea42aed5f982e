// Which option a stop is blamed on.
import server/scenarios
import /src/fixtures { numbered_cars }
import /src/main { keepup, printed }

test "a sunroof is blamed, and not the cloth bench that's quicker than the others'" with scenarios {
  line = """
    line: cycle 60 s, spacing 6 m, variation 0%
    options: sunroof, cloth, leather
    station Trim: length 9 m, walk 1 m/s
      task Headliner: time 15 s
      task Cloth bench: time 28 s, with cloth
      task Leather bench: time 32 s, with leather
      task Sunroof: time 26 s, with sunroof
    """
  expected = """
    40 cars, one every 60.0 s. Figures are for one shift, averaged over 100 runs with seed 1.

    Expect 2.0 line stops, losing 15.9 s. Nine runs in ten lose at most 15.9 s.

    Station  Work per car  Calls  Helped  Stops  Time lost
    Trim           48.6 s    2.0     0.0    2.0     15.9 s

    Costliest stops
    When  Station  Slot  Car  Chance   Lasts  Pattern
    0h22  Trim       22  K22    100%   1.5 s  sunroof, 2 in a row
    0h23  Trim       23  K23    100%  14.5 s  sunroof, 3 in a row
    """
  sequence = numbered_cars(40, number => {
    bench = if number % 10 == 3 { "cloth" } else { "leather" }
    if 21 <= number <= 23 { "sunroof {bench}" } else { bench }
  })

  expect keepup("forecast line cars", line, sequence) == printed(expected)
}

test "a sunroof is blamed, and not the leather bench that's only a little slower" with scenarios {
  line = """
    line: cycle 60 s, spacing 6 m, variation 0%
    options: sunroof, cloth, leather, vinyl
    station Trim: length 9 m, walk 1 m/s
      task Headliner: time 15 s
      task Cloth bench: time 28 s, with cloth
      task Leather bench: time 32 s, with leather
      task Vinyl bench: time 27 s, with vinyl
      task Sunroof: time 26 s, with sunroof
    """
  expected = """
    40 cars, one every 60.0 s. Figures are for one shift, averaged over 100 runs with seed 1.

    Expect 1.0 line stops, losing 11.9 s. Nine runs in ten lose at most 11.9 s.

    Station  Work per car  Calls  Helped  Stops  Time lost
    Trim           45.1 s    1.0     0.0    1.0     11.9 s

    Costliest stops
    When  Station  Slot  Car  Chance   Lasts  Pattern
    0h23  Trim       23  K23    100%  11.9 s  sunroof, 3 in a row
    """
  sequence = numbered_cars(40, number => {
    bench = if number % 10 == 3 { "leather" } else if number % 4 == 0 { "vinyl" } else { "cloth" }
    if 21 <= number <= 23 { "sunroof {bench}" } else { bench }
  })

  expect keepup("forecast line cars", line, sequence) == printed(expected)
}

test "a bench is blamed if it's much slower than the others'" with scenarios {
  line = """
    line: cycle 60 s, spacing 6 m, variation 0%
    options: sunroof, cloth, leather
    station Trim: length 9 m, walk 1 m/s
      task Headliner: time 15 s
      task Cloth bench: time 28 s, with cloth
      task Leather bench: time 62 s, with leather
      task Sunroof: time 6 s, with sunroof
    """
  expected = """
    12 cars, one every 60.0 s. Figures are for one shift, averaged over 100 runs with seed 1.

    Expect 2.0 line stops, losing 37.9 s. Nine runs in ten lose at most 37.9 s.

    Station  Work per car  Calls  Helped  Stops  Time lost
    Trim           52.0 s    2.0     0.0    2.0     37.9 s

    Costliest stops
    When  Station  Slot  Car  Chance   Lasts  Pattern
    0h06  Trim        6  K6     100%   9.5 s  leather, 2 in a row
    0h07  Trim        7  K7     100%  28.5 s  leather, 3 in a row
    """
  sequence = numbered_cars(12, number => match number {
    5 | 6 => "leather"
    7 => "sunroof leather"
    else => "cloth"
  })

  expect keepup("forecast line cars", line, sequence) == printed(expected)
}
