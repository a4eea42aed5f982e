// These tests run the real main on a simulated machine. Those on reading the files are here, and
// commands/ has a file for each other subject.
import server/scenarios { CommandResult, run_command }
import ./fixtures { cars_csv, line_of, roof }

pub const roof_line = line_of(roof)
pub const posted_line = "{roof_line}\nrelief Ana: walk 1.4 m/s, at Roof"
pub const three_sunroofs = cars_csv("sSSPPP")
pub const one_car = "car,options,locked\nK1,,\n"

// Roof loses 5 s on a sunroof, and 10 s on each that follows it. If Ana helps there, Glass loses
// 10 s on the third in a row, and 15 s on the fourth.
pub const two_stations = """
  line: cycle 60 s, spacing 6 m, variation 0%
  options: sunroof
  station Roof: length 6 m, walk 1.1 m/s
    task Headliner: time 40 s, with sunroof
    task Frame: time 25 s, with sunroof
  station Glass: length 9 m, walk 1.1 m/s
    task Pane: time 70 s, with sunroof
  relief Ana: walk 1.4 m/s
  """

// One station, at which the standard times finish a car a second short of the margin.
pub const headliner = """
  line: cycle 60 s, spacing 6 m, variation 30%, margin 0.6 m
  options: sunroof
  station Roof: length 6 m, walk 1 m/s
    task Fit the headliner: time 48 s
    task Fit the visors: time 5 s
  relief Ana: walk 1.4 m/s, at Roof
  """

// Like `roof_line`, but a sunroof carries the worker further.
pub const slow_walker = """
  line: cycle 60 s, spacing 6 m, variation 0%, margin 0 m
  options: sunroof
  station Roof: length 9 m, walk 1 m/s
    task Headliner: time 45 s
    task Sunroof: time 30 s, with sunroof
  """

// Runs a command on a new machine that has two files, named `line` and `cars`.
pub fn keepup(arguments: Str, line: [u8], cars: [u8]) -> CommandResult {
  var outcome = CommandResult {}
  scenarios.run(main, autostart: false, files: [("line", line), ("cars", cars)], () => {
    outcome = run_command(arguments)
  })

  outcome
}

pub fn printed(text: Str) -> CommandResult { CommandResult { stdout: "{text}\n" } }

pub fn refused(message: Str) -> CommandResult {
  CommandResult { exit_code: 2, stderr: "keepup: {message}\n" }
}

const not_utf8 = "it isn't UTF-8 text"

type HighByte = u8 where it >= 0x80

test "bad input is refused, with the file and the line" with scenarios {
  expect keepup("forecast line cars", roof_line, "car,options,locked\nA,sunrof,\n")
    == refused("cars:2: `sunrof` isn't in the line's `options:`")
  expect keepup("forecast gone cars", roof_line, three_sunroofs)
    == refused("gone: no such file or folder")
  expect keepup("forecast line cars --runs 0", roof_line, three_sunroofs).exit_code == 2
}

test "two cars can't have the same id, even in different case" with scenarios {
  expect keepup("forecast line cars", slow_walker, "car,options,locked\nK1,sunroof,\nK2,,\nk1,,\n")
    == refused("cars:4: `k1` is listed twice")
}

test "a spreadsheet's own way of saving a sequence is read, locks included" with scenarios {
  rows = [
    "\u{feff}Locked;Car;Notes;Options",
    "sí;K1;;SUNROOF",
    "no;K2;rush;SUNROOF",
    "sí;K3;;SUNROOF",
    "sí;K4;;",
    "no;K5;;",
  ]
  expected = """
    5 cars, one every 60.0 s. Figures are for one shift, averaged over 100 runs with seed 1.

                    Stops  Time lost  9 in 10 within
    As entered        2.0     25.9 s          25.9 s
    With the swaps    1.0      6.8 s           6.8 s

    The line has no relief workers to post.

    Swap these cars
    Slot  Car  Options       Slot  Car  Options   Saves
       2  K2   sunroof  <->     5  K5   -        19.1 s

    Costliest stops that remain
    When  Station  Slot  Car  Chance  Lasts  Pattern
    0h05  Roof        5  K2     100%  6.8 s  sunroof, 3 of the last 5
    """
  expect keepup("plan line cars", slow_walker, "{rows.join("\r\n")}\r\n") == printed(expected)
}

test "ditto marks are refused, unless they're quoted" with scenarios {
  dittos = "car,options,locked,notes\nK1,sunroof,,rush\nK2,sunroof,,\"\nK3,sunroof,yes,\"\nK4,,,\n"
  expected = """
    4 cars, one every 60.0 s. Figures are for one shift, averaged over 100 runs with seed 1.

    The line didn't stop in any run.

    Station  Work per car  Calls  Helped  Stops  Time lost
    Roof           53.0 s    0.0     0.0    0.0      0.0 s

    Relief  Post     Tasks  Working
    Ana     at Roof    0.0    0.0 s
    """
  steady = headliner.replace("30%", "0%")
  expect keepup("forecast line cars", steady, dittos) == refused(
    "cars:3: a quote isn't closed, and a cell can't run over a line break: look for a stray quote"
  )

  quoted = dittos.replace(`"`, `""""`).replace("rush", `"rush, red"`).replace("\n", "\r\n")
  expect keepup("forecast line cars", steady, quoted) == printed(expected)
}

test "a sequence in Windows-1252 is refused, with how to save it" with scenarios {
  sequence = concat(["car,options,locked\r\nK1,,s", [u8(0xed)], "\r\n"])
  expect keepup("forecast line cars", roof_line, sequence)
    == refused("cars: {not_utf8}: save it as \"CSV UTF-8\"")
}

test "every command says how to save a sequence that isn't UTF-8, but not a line file" (
  position: u16,
  byte: HighByte,
) with scenarios {
  var bad_line = copy roof_line.bytes, bad_cars = copy three_sunroofs.bytes
  bad_line[Int(position) % bad_line.size] = byte
  bad_cars[Int(position) % bad_cars.size] = byte

  for (command, rest) in [("forecast", ""), ("plan", ""), ("trace", "Roof")] {
    expect keepup("{command} line cars {rest}", roof_line, bad_cars)
      == refused("cars: {not_utf8}: save it as \"CSV UTF-8\"")
    expect keepup("{command} line cars {rest}", bad_line, three_sunroofs)
      == refused("line: {not_utf8}")
    expect keepup("{command} line gone {rest}", roof_line, three_sunroofs)
      == refused("gone: no such file or folder")
  }
}

// Changes one byte of a file, or cuts the file off there.
test "a damaged file is planned or refused" (damages_line: Bool, position: u16, byte: u8?)
    with scenarios {
  var line = copy posted_line.bytes, cars = copy three_sunroofs.bytes
  edit bytes = if damages_line { line } else { cars }
  index = Int(position) % bytes.size
  if byte is some(new) { bytes[index] = new } else { bytes.truncate(index) }

  outcome = keepup("plan line cars --runs 1", line, cars)
  expect outcome.exit_code == 0
    or (outcome.exit_code == 2 and outcome.stderr.starts_with("keepup: "))
}
