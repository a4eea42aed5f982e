import random
import ./fixtures { numbered_cars, read_shift, roof, shift_of }
import ./forecast { Sampling }

fn pattern_at_end(sequence: Str) -> Text {
  pattern(shift_of(roof, sequence), Hotspot { station: 0, slot: sequence.size - 1 })
}

expect pattern_at_end("PSSSSSS") == "sunroof, 6 in a row"
expect pattern_at_end("SSSPSS") == "sunroof, 4 of the last 5"
expect pattern_at_end("PS") == "sunroof"
expect pattern_at_end("SSP") == "-"

// The patterns of the stops at a station with these tasks besides its headliner, given each car's
// options.
fn patterns(tasks: Str, cars: [Text]) -> List<Text> {
  line = """
    line: cycle 60 s, spacing 6 m, variation 0%
    options: radio, sunroof, tow
    station Roof: length 9 m, walk 1.1 m/s
      task Headliner: time 40 s
      {tasks}
    """
  rows = List.filled_by(cars.size, slot => "C{slot},{cars[slot]},\n")
  shift = read_shift(line, "car,options,locked\n{rows.join("")}")
  Forecast(shift, Sampling { seed: 1, runs: 1 }).costliest_first().map(stop => pattern(shift, stop))
}

test "three sunroofs are blamed for their stop, and not the radio that every car has" {
  tasks = "task Frame: time 30 s, with sunroof\ntask Aerial: time 1 s, with radio"
  cars = List.filled(3, Text("radio")) + List.filled(3, Text("radio sunroof"))
  expect patterns(tasks, cars) == ["sunroof, 3 in a row"]
}

test "work that most cars need is only blamed if nothing stands out more" {
  tasks = "task Cover: time 30 s, without tow\ntask Frame: time 25 s, with sunroof"
  expect patterns(tasks, ["sunroof", "tow", "", "tow", "", ""]).has("sunroof")
  expect patterns(tasks, ["", "", ""]) == ["no tow, 3 in a row"]
}

test "the lack of an alternative isn't blamed, since the car has another in its place" {
  tasks = "task Cover: time 60 s, without tow\ntask Blank: time 61 s, without radio"
  expect patterns(tasks, ["radio", "tow"]).sorted() == ["-", "tow"]
}

test "an option that every car has can still be blamed, if no car has another in its place" {
  tasks = "task Frame: time 30 s, with sunroof\ntask Hitch: time 5 s, with tow"
  expect patterns(tasks, List.filled(3, Text("sunroof"))) == ["sunroof, 3 in a row"]
}

data Order { is_demanding: Bool, has_radio: Bool, has_tow: Bool }

test "a stop is put down to what makes its car demanding, whatever else it has" (
  orders: [Order; 12],
) {
  // Only the long task can stop the line. A radio and a tow each add or save a second.
  (long, blamed) = each(("with", "sunroof"), ("without", "no sunroof"))
  tasks = """
    task Long: time 60 s, {long} sunroof
    task Aerial: time 1 s, {each("with", "without")} radio
    task Clip: time 1 s, {each("with", "without")} tow
    """
  easy = Order { is_demanding: false, has_radio: true, has_tow: true }
  cars = ([easy] + orders[..]).map(order => {
    var options = ""
    if order.is_demanding == (long == "with") { options.add("sunroof") }
    if order.has_radio { options.add(" radio") }
    if order.has_tow { options.add(" tow") }
    options
  })

  found = patterns(tasks, cars)
  expect found.size == orders.count(order => order.is_demanding)
  for named in found { expect named.cut(',').0 == blamed }
}

test "the choice that puts a car furthest above the average is named, among alternatives too" (
  seed: Int,
) {
  // Every car makes three choices: one of four benches, one of two consoles, and a sunroof or none.
  choices: List<List<Text>> = [["b0", "b1", "b2", "b3"], ["c0", "c1"], ["sunroof", ""]]
  var rng = random.new(seed), seconds = Map<Text, Int>(), tasks = ""
  for option in choices.join([]).filter(option => option != "") {
    seconds[option] = rng.between(1, 40)
    tasks.add("task Fit {option}: time {seconds[option]} s, with {option}\n")
  }

  // The first five cars keep different choices from passing for each other's alternatives.
  var cars: List<List<Text>> = [["b0", "c0", ""], ["b0", "c1", ""], ["b1", "c0", ""]]
  cars.append([["b0", "c0", "sunroof"], ["b1", "c1", "sunroof"]])
  for _ in 0..12 {
    cars.push(choices.map(options => options[rng.below(options.size)]))
  }

  line = """
    line: cycle 60 s, spacing 6 m, variation 0%
    options: {seconds.keys().join(", ")}
    station Trim: length 9 m, walk 1 m/s
    {tasks}
    """
  shift = read_shift(line, numbered_cars(cars.size, number => cars[number - 1].join(" ")))
  for slot, car in cars {
    // What each choice adds to this car's time, less what it adds to the average, times the cars.
    above = List.filled_by(choices.size, choice => {
      cars.sum(other => (seconds.get(car[choice]) else 0) - (seconds.get(other[choice]) else 0))
    })

    most = above.max() else panic("there are three")
    named = pattern(shift, Hotspot { station: 0, slot }).cut(',').0
    expect if most > 0 { car.find(named) is some(at) and above[at] == most } else { named == "-" }
  }
}

test "a long list of stops says how many were left out" {
  shift = shift_of(roof, "S".repeat(15))
  listed = hotspots(Forecast(shift, Sampling { seed: 1, runs: 1 }))
  expect listed.lines().size == 12 and listed.ends_with("and 3 more\n")
}

test "a stop's time and length are averaged over just the runs that have it" {
  // The only task just fits its station, which the car leaves after ten minutes.
  shift = shift_of("station A: length 60 m, walk 1 m/s\ntask T: time 600 s", "P", variation: 10)
  forecast = Forecast(shift, Sampling { seed: 1, runs: 100 })
  stops = forecast.stops()
  expect 30 < stops < 70

  row = hotspots(forecast).lines()[1].words().list().join(" ")
  expect row == "0h10 A 1 C1 {stops}% {mean_time(forecast.stopped_ms(), stops)} -"
}
