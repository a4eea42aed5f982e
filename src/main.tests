// These tests run the real main on a simulated machine. Those on reading the files are here, and
// commands/ has a file for each other subject.
import server/scenarios { CommandResult, run_command }
import ./fixtures { cars_csv, line_of, numbered_cars, roof }

pub const roof_line = line_of(roof)
pub const posted_line = "{roof_line}\nrelief Ana: walk 1.4 m/s, at Roof"
pub const three_sunroofs = cars_csv("sSSPPP")
pub const one_car = "car,options,locked\nK1,,\n"

// Roof loses 5 s on a sunroof, and 10 s on each that follows it. If Ana helps there, Glass loses
// 10 s on the third in a row, and 15 s on the fourth.
pub const two_stations = """
  line: cycle 60 s, spacing 6 m, variation 0%
  options: sunroof
  station Roof: length 6 m, walk 1.1 m/s
    task Headliner: time 40 s, with sunroof
    task Frame: time 25 s, with sunroof
  station Glass: length 9 m, walk 1.1 m/s
    task Pane: time 70 s, with sunroof
  relief Ana: walk 1.4 m/s
  """

// One station, at which the standard times finish a car a second short of the margin.
pub const headliner = """
  line: cycle 60 s, spacing 6 m, variation 30%, margin 0.6 m
  options: sunroof
  station Roof: length 6 m, walk 1 m/s
    task Fit the headliner: time 48 s
    task Fit the visors: time 5 s
  relief Ana: walk 1.4 m/s, at Roof
  """

// Like `roof_line`, but a sunroof carries the worker further.
pub const slow_walker = """
  line: cycle 60 s, spacing 6 m, variation 0%, margin 0 m
  options: sunroof
  station Roof: length 9 m, walk 1 m/s
    task Headliner: time 45 s
    task Sunroof: time 30 s, with sunroof
  """

// Runs a command on a new machine that has two files, named `line` and `cars`.
pub fn keepup(arguments: Str, line: [u8], cars: [u8]) -> CommandResult {
  var outcome = CommandResult {}
  scenarios.run(main, autostart: false, files: [("line", line), ("cars", cars)], () => {
    outcome = run_command(arguments)
  })

  outcome
}

pub fn printed(text: Str) -> CommandResult { CommandResult { stdout: "{text}\n" } }

pub fn refused(message: Str) -> CommandResult {
  CommandResult { exit_code: 2, stderr: "keepup: {message}\n" }
}

test "plan suggests a swap" with scenarios {
  expected = """
    6 cars, one every 60.0 s. Figures are for one shift, averaged over 100 runs with seed 1.

                    Stops  Time lost  9 in 10 within
    As entered        1.0     10.0 s          10.0 s
    With the swaps    0.0      0.0 s           0.0 s

    The line has no relief workers to post.

    Swap these cars
    Slot  Car  Options       Slot  Car  Options   Saves
       3  C3   sunroof  <->     4  C4   -        10.0 s
    """
  expect keepup("plan line cars", roof_line, three_sunroofs) == printed(expected)
  expect keepup("plan line cars --swaps 0", roof_line, three_sunroofs).stdout
    .contains("No swaps were asked for.")
  expect keepup("plan line cars --reach 0", roof_line, three_sunroofs).stdout
    .contains("No permitted swap was found")
}

test "plan posts a relief worker" with scenarios {
  expected = """
    6 cars, one every 60.0 s. Figures are for one shift, averaged over 1 run with seed 1.

                    Stops  Time lost  9 in 10 within
    As entered        1.0     10.0 s          10.0 s
    With the posts    0.0      0.0 s           0.0 s

    Post the relief workers like this
    Relief  Post     Tasks  Working
    Ana     at Roof    1.0   30.0 s

    No swaps are needed.
    """
  expect keepup("plan line cars --runs 1", "{roof_line}\nrelief Ana: walk 1.4 m/s", three_sunroofs)
    == printed(expected)
  expect keepup("plan line cars", posted_line, three_sunroofs).stdout
    .contains("No new posts were found that save 1.0 s or more\n")
}

test "plan gives the posts and each swap their own saving, and lists what's left" with scenarios {
  expected = """
    17 cars, one every 60.0 s. Figures are for one shift, averaged over 2 runs with seed 7.

                          Stops  Time lost  9 in 10 within
    As entered             10.0     85.0 s          85.0 s
    With the posts          4.0     45.0 s          45.0 s
    With posts and swaps    2.0     20.0 s          20.0 s

    Post the relief workers like this
    Relief  Post     Tasks     Working
    Ana     at Roof   10.0  4 min 10 s

    Swap these cars
    Slot  Car  Options       Slot  Car  Options   Saves
      10  C10  sunroof  <->    11  C11  -        15.0 s
       3  C3   sunroof  <->     4  C4   -        10.0 s

    Costliest stops that remain
    When  Station  Slot  Car  Chance   Lasts  Pattern
    0h10  Glass       9  C9     100%  10.0 s  sunroof, 3 in a row
    0h18  Glass      17  C17    100%  10.0 s  sunroof, 3 in a row
    """
  bunched = cars_csv("ssSPppsssSPpppsss")
  expect keepup("plan line cars --runs 2 --reach 1 --seed 7", two_stations, bunched)
    == printed(expected)
}

test "bad input is refused, with the file and the line" with scenarios {
  expect keepup("forecast line cars", roof_line, "car,options,locked\nA,sunrof,\n")
    == refused("cars:2: `sunrof` isn't in the line's `options:`")
  expect keepup("forecast gone cars", roof_line, three_sunroofs)
    == refused("gone: no such file or folder")
  expect keepup("forecast line cars --runs 0", roof_line, three_sunroofs).exit_code == 2
}

// Changes one byte of a file, or cuts the file off there.
test "a damaged file is planned or refused" (damages_line: Bool, position: u16, byte: u8?)
    with scenarios {
  var line = copy posted_line.bytes, cars = copy three_sunroofs.bytes
  edit bytes = if damages_line { line } else { cars }
  index = Int(position) % bytes.size
  if byte is some(new) { bytes[index] = new } else { bytes.truncate(index) }

  outcome = keepup("plan line cars --runs 1", line, cars)
  expect outcome.exit_code == 0
    or (outcome.exit_code == 2 and outcome.stderr.starts_with("keepup: "))
}

test "ditto marks are refused, unless they're quoted" with scenarios {
  dittos = "car,options,locked,notes\nK1,sunroof,,rush\nK2,sunroof,,\"\nK3,sunroof,yes,\"\nK4,,,\n"
  expected = """
    4 cars, one every 60.0 s. Figures are for one shift, averaged over 100 runs with seed 1.

    The line didn't stop in any run.

    Station  Work per car  Calls  Helped  Stops  Time lost
    Roof           53.0 s    0.0     0.0    0.0      0.0 s

    Relief  Post     Tasks  Working
    Ana     at Roof    0.0    0.0 s
    """
  steady = headliner.replace("30%", "0%")
  expect keepup("forecast line cars", steady, dittos) == refused(
    "cars:3: a quote isn't closed, and a cell can't run over a line break: look for a stray quote"
  )

  quoted = dittos.replace(`"`, `""""`).replace("rush", `"rush, red"`).replace("\n", "\r\n")
  expect keepup("forecast line cars", steady, quoted) == printed(expected)
}

test "plan moves someone to save a second, and not for less" with scenarios {
  lamp = """
    line: cycle 60 s, spacing 6 m, variation 0%
    options: sunroof
    station Roof: length 6 m, walk 1 m/s
      task Fit the headliner: time 60 s
      task Clip the lamp: time 0.9 s
    station Seats: length 6 m, walk 1 m/s
      task Bolt in the seats: time 40 s
    relief Ana: walk 1.4 m/s, at Seats
    """
  stays = """
    1 car, one every 60.0 s. Figures are for one shift, averaged over 100 runs with seed 1.

                Stops  Time lost  9 in 10 within
    As entered    1.0      0.9 s           0.9 s

    No new posts were found that save 1.0 s or more
    Relief  Post      Tasks  Working
    Ana     at Seats    0.0    0.0 s

    No permitted swap was found that saves 1.0 s or more.

    Costliest stops that remain
    When  Station  Slot  Car  Chance  Lasts  Pattern
    0h01  Roof        1  K1     100%  0.9 s  -
    """
  moves = """
    1 car, one every 60.0 s. Figures are for one shift, averaged over 100 runs with seed 1.

                    Stops  Time lost  9 in 10 within
    As entered        1.0      1.0 s           1.0 s
    With the posts    0.0      0.0 s           0.0 s

    Post the relief workers like this
    Relief  Post     Tasks  Working
    Ana     at Roof    1.0    1.0 s

    No swaps are needed.
    """
  expect keepup("plan line cars", lamp, one_car) == printed(stays)
  expect keepup("plan line cars", lamp.replace("0.9 s", "1 s"), one_car) == printed(moves)
}

test "plan doesn't have two people trade places to save less than a second" with scenarios {
  trade = """
    line: cycle 60 s, spacing 6 m, variation 0%
    options: sunroof
    station Roof: length 6 m, walk 1 m/s
      task Fit the headliner: time 30 s
      task Bolt in the sunroof: time 58.5 s
    station Seats: length 6 m, walk 1 m/s
      task Bolt in the seats: time 40 s
      task Fit the bench: time 40 s
    relief Ana: walk 1.4 m/s, at Seats
    relief Luz: walk 1.1 m/s, at Roof
    """
  expected = """
    1 car, one every 60.0 s. Figures are for one shift, averaged over 100 runs with seed 1.

                Stops  Time lost  9 in 10 within
    As entered    1.0      1.0 s           1.0 s

    No new posts were found that save 1.0 s or more
    Relief  Post      Tasks  Working
    Ana     at Seats    1.0   40.0 s
    Luz     at Roof     1.0   58.5 s

    No permitted swap was found that saves 1.0 s or more.

    Costliest stops that remain
    When  Station  Slot  Car  Chance  Lasts  Pattern
    0h01  Roof        1  K1     100%  1.0 s  -
    """
  expect keepup("plan line cars", trade, one_car) == printed(expected)
}

const not_utf8 = "it isn't UTF-8 text"

test "a sequence in Windows-1252 is refused, with how to save it" with scenarios {
  sequence = concat(["car,options,locked\r\nK1,,s", [u8(0xed)], "\r\n"])
  expect keepup("forecast line cars", roof_line, sequence)
    == refused("cars: {not_utf8}: save it as \"CSV UTF-8\"")
}

type HighByte = u8 where it >= 0x80

test "every command says how to save a sequence that isn't UTF-8, but not a line file" (
  position: u16,
  byte: HighByte,
) with scenarios {
  var bad_line = copy roof_line.bytes, bad_cars = copy three_sunroofs.bytes
  bad_line[Int(position) % bad_line.size] = byte
  bad_cars[Int(position) % bad_cars.size] = byte

  for (command, rest) in [("forecast", ""), ("plan", ""), ("trace", "Roof")] {
    expect keepup("{command} line cars {rest}", roof_line, bad_cars)
      == refused("cars: {not_utf8}: save it as \"CSV UTF-8\"")
    expect keepup("{command} line cars {rest}", bad_line, three_sunroofs)
      == refused("line: {not_utf8}")
    expect keepup("{command} line gone {rest}", roof_line, three_sunroofs)
      == refused("gone: no such file or folder")
  }
}

test "her post leaves out a station that calls, but never stops the line" with scenarios {
  line = """
    line: cycle 60 s, spacing 6 m, variation 0%, margin 1 m
    station Glass: length 6 m, walk 1 m/s
      task Front: time 26 s
      task Rear: time 26 s
    station Left: length 6 m, walk 1 m/s
      task Hang: time 44 s
      task Wire: time 24 s
    station Right: length 6 m, walk 1 m/s
      task Hang: time 44 s
      task Wire: time 24 s
    relief Ana: walk 1.4 m/s
    """
  expected = """
    12 cars, one every 60.0 s. Figures are for one shift, averaged over 100 runs with seed 1.

                    Stops   Time lost  9 in 10 within
    As entered       13.0  2 min 42 s      2 min 42 s
    With the posts    2.0       0.8 s           0.8 s

    Post the relief workers like this
    Relief  Post               Tasks     Working
    Ana     at Left, to Right   24.0  9 min 36 s

    No permitted swap was found that saves 1.0 s or more.

    Costliest stops that remain
    When  Station  Slot  Car  Chance  Lasts  Pattern
    0h12  Right      10  K10    100%  0.2 s  -
    0h13  Right      11  K11    100%  0.6 s  -
    """
  sequence = numbered_cars(12, _ => "")
  expect keepup("plan line cars", line, sequence) == printed(expected)
}

test "she's posted for the two overloaded stations of eight" with scenarios {
  line = """
    line: cycle 60 s, spacing 6 m, variation 0%, margin 1 m
    station Wiring: length 6 m, walk 1 m/s
      task Fit: time 40 s
    station Roof: length 6 m, walk 1 m/s
      task Fit: time 40 s
    station Cockpit: length 6 m, walk 1 m/s
      task Fit: time 40 s
    station Carpet: length 6 m, walk 1 m/s
      task Front: time 26 s
      task Rear: time 26 s
    station Seats: length 6 m, walk 1 m/s
      task Front: time 26 s
      task Rear: time 26 s
    station Glass: length 6 m, walk 1 m/s
      task Front: time 26 s
      task Rear: time 26 s
    station Left: length 6 m, walk 1 m/s
      task Hang: time 40 s
      task Wire: time 25 s
    station Right: length 6 m, walk 1 m/s
      task Hang: time 40 s
      task Wire: time 25 s
    relief Ana: walk 1.4 m/s
    """
  expected = """
    12 cars, one every 60.0 s. Figures are for one shift, averaged over 100 runs with seed 1.

                    Stops   Time lost  9 in 10 within
    As entered       13.0  2 min 06 s      2 min 06 s
    With the posts    6.0      14.1 s          14.1 s

    Post the relief workers like this
    Relief  Post               Tasks     Working
    Ana     at Left, to Right   22.0  9 min 10 s

    No permitted swap was found that saves 1.0 s or more.

    Costliest stops that remain
    When  Station  Slot  Car  Chance  Lasts  Pattern
    0h10  Right       3  K3     100%  1.8 s  -
    0h11  Right       4  K4     100%  2.6 s  -
    0h12  Right       5  K5     100%  2.4 s  -
    0h16  Right       9  K9     100%  2.2 s  -
    0h17  Right      10  K10    100%  2.6 s  -
    0h18  Right      11  K11    100%  2.4 s  -
    """
  sequence = numbered_cars(12, _ => "")
  expect keepup("plan line cars", line, sequence) == printed(expected)
}

test "eight tow hitches don't hide three sunroofs in a row" with scenarios {
  line = """
    line: cycle 60 s, spacing 6 m, variation 0%
    options: sunroof, tow
    station Roof: length 9 m, walk 1 m/s
      task Headliner: time 45 s
      task Sunroof: time 30 s, with sunroof
    station Hitch: length 6 m, walk 1 m/s
      task Hitch: time 90 s, with tow
    """
  expected = """
    120 cars, one every 60.0 s. Figures are for one shift, averaged over 100 runs with seed 1.

                    Stops   Time lost  9 in 10 within
    As entered       10.0  4 min 26 s      4 min 26 s
    With the swaps    8.0  4 min 00 s      4 min 00 s

    The line has no relief workers to post.

    Swap these cars
    Slot  Car   Options       Slot  Car   Options   Saves
     102  K102  sunroof  <->   107  K107  -        25.9 s

    Costliest stops that remain
    When  Station  Slot  Car  Chance   Lasts  Pattern
    0h11  Hitch      10  K10    100%  30.0 s  tow
    0h22  Hitch      20  K20    100%  30.0 s  tow
    0h32  Hitch      30  K30    100%  30.0 s  tow
    0h43  Hitch      40  K40    100%  30.0 s  tow
    0h53  Hitch      50  K50    100%  30.0 s  tow
    1h04  Hitch      60  K60    100%  30.0 s  tow
    1h14  Hitch      70  K70    100%  30.0 s  tow
    1h25  Hitch      80  K80    100%  30.0 s  tow
    """
  locked = [95, 96, 97, 98, 99, 100, 101, 103, 104, 105, 106, 108, 109, 110]
  sequence = numbered_cars(120, locked: locked, options: number => match number {
    1..=80 if number % 10 == 0 => "tow"
    101..=103 => "sunroof"
    else => ""
  })

  expect keepup("plan line cars", line, sequence) == printed(expected)
}

test "the only swap goes to the stop where it saves the most after the posts" with scenarios {
  line = """
    line: cycle 60 s, spacing 6 m, variation 0%, margin 0 m
    options: sunroof
    station Roof: length 6 m, walk 1 m/s
      task Headliner: time 40 s, with sunroof
      task Frame: time 25 s, with sunroof
    station Glass: length 9 m, walk 1 m/s
      task Pane: time 70 s, with sunroof
    relief Ana: walk 1.4 m/s
    """
  expected = """
    21 cars, one every 60.0 s. Figures are for one shift, averaged over 100 runs with seed 1.

                          Stops  Time lost  9 in 10 within
    As entered             11.0     98.6 s          98.6 s
    With the posts          5.0     63.6 s          63.6 s
    With posts and swaps    4.0     48.2 s          48.2 s

    Post the relief workers like this
    Relief  Post     Tasks     Working
    Ana     at Roof   11.0  4 min 35 s

    Swap these cars
    Slot  Car  Options       Slot  Car  Options   Saves
      20  K20  sunroof  <->    21  K21  -        15.5 s

    Costliest stops that remain
    When  Station  Slot  Car  Chance   Lasts  Pattern
    0h04  Glass       3  K3     100%  10.9 s  sunroof, 3 in a row
    0h11  Glass      10  K10    100%  10.9 s  sunroof, 3 in a row
    0h12  Glass      11  K11    100%  15.5 s  sunroof, 4 in a row
    0h21  Glass      19  K19    100%  10.9 s  sunroof, 3 in a row
    """
  sequence = cars_csv("ssSPpppsssSpPpppsssSP").replace("C", "K")
  expect keepup("plan line cars --swaps 1 --reach 1", line, sequence) == printed(expected)
}

test "a spreadsheet's own way of saving a sequence is read, locks included" with scenarios {
  rows = [
    "\u{feff}Locked;Car;Notes;Options",
    "sí;K1;;SUNROOF",
    "no;K2;rush;SUNROOF",
    "sí;K3;;SUNROOF",
    "sí;K4;;",
    "no;K5;;",
  ]
  expected = """
    5 cars, one every 60.0 s. Figures are for one shift, averaged over 100 runs with seed 1.

                    Stops  Time lost  9 in 10 within
    As entered        2.0     25.9 s          25.9 s
    With the swaps    1.0      6.8 s           6.8 s

    The line has no relief workers to post.

    Swap these cars
    Slot  Car  Options       Slot  Car  Options   Saves
       2  K2   sunroof  <->     5  K5   -        19.1 s

    Costliest stops that remain
    When  Station  Slot  Car  Chance  Lasts  Pattern
    0h05  Roof        5  K2     100%  6.8 s  sunroof, 3 of the last 5
    """
  expect keepup("plan line cars", slow_walker, "{rows.join("\r\n")}\r\n") == printed(expected)
}

test "two cars can't have the same id, even in different case" with scenarios {
  expect keepup("forecast line cars", slow_walker, "car,options,locked\nK1,sunroof,\nK2,,\nk1,,\n")
    == refused("cars:4: `k1` is listed twice")
}
