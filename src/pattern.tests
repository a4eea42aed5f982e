import random
import ./fixtures { numbered_cars, read_shift, roof, shift_of }
import ./forecast { Forecast, Sampling }
import ./wording

fn pattern_at(shift: Shift, slot: Size) -> Text { wording.pattern(find_pattern(shift, 0, slot)) }

fn pattern_at_end(sequence: Str) -> Text { pattern_at(shift_of(roof, sequence), sequence.size - 1) }

expect pattern_at_end("PSSSSSS") == "sunroof, 6 in a row"
expect pattern_at_end("SSSPSS") == "sunroof, 4 of the last 5"
expect pattern_at_end("PS") == "sunroof"
expect pattern_at_end("SSP") == "-"

// The patterns of the stops at a station with these tasks besides its headliner, given each car's
// options.
fn patterns(tasks: Str, cars: [Text]) -> List<Text> {
  line = """
    line: cycle 60 s, spacing 6 m, variation 0%
    options: radio, sunroof, tow
    station Roof: length 9 m, walk 1.1 m/s
      task Headliner: time 40 s
      {tasks}
    """
  rows = List.filled_by(cars.size, slot => "C{slot},{cars[slot]},\n")
  shift = read_shift(line, "car,options,locked\n{rows.join("")}")
  stops = Forecast(shift, Sampling { seed: 1, runs: 1 }).costliest_first()
  stops.map(stop => pattern_at(shift, stop.slot))
}

test "three sunroofs are blamed for their stop, and not the radio that every car has" {
  tasks = "task Frame: time 30 s, with sunroof\ntask Aerial: time 1 s, with radio"
  cars = List.filled(3, Text("radio")) + List.filled(3, Text("radio sunroof"))
  expect patterns(tasks, cars) == ["sunroof, 3 in a row"]
}

test "work that most cars need is only blamed if nothing stands out more" {
  tasks = "task Cover: time 30 s, without tow\ntask Frame: time 25 s, with sunroof"
  expect patterns(tasks, ["sunroof", "tow", "", "tow", "", ""]).has("sunroof")
  expect patterns(tasks, ["", "", ""]) == ["no tow, 3 in a row"]
}

test "the lack of an alternative isn't blamed, since the car has another in its place" {
  tasks = "task Cover: time 60 s, without tow\ntask Blank: time 61 s, without radio"
  expect patterns(tasks, ["radio", "tow"]).sorted() == ["-", "tow"]
}

test "an option that every car has can still be blamed, if no car has another in its place" {
  tasks = "task Frame: time 30 s, with sunroof\ntask Hitch: time 5 s, with tow"
  expect patterns(tasks, List.filled(3, Text("sunroof"))) == ["sunroof, 3 in a row"]
}

data Order { is_demanding: Bool, has_radio: Bool, has_tow: Bool }

test "a stop is put down to what makes its car demanding, whatever else it has" (
  orders: [Order; 12],
) {
  // Only the long task can stop the line. A radio and a tow each add or save a second.
  (long, blamed) = each(("with", "sunroof"), ("without", "no sunroof"))
  tasks = """
    task Long: time 60 s, {long} sunroof
    task Aerial: time 1 s, {each("with", "without")} radio
    task Clip: time 1 s, {each("with", "without")} tow
    """
  easy = Order { is_demanding: false, has_radio: true, has_tow: true }
  cars = ([easy] + orders[..]).map(order => {
    var options = ""
    if order.is_demanding == (long == "with") { options.add("sunroof") }
    if order.has_radio { options.add(" radio") }
    if order.has_tow { options.add(" tow") }
    options
  })

  found = patterns(tasks, cars)
  expect found.size == orders.count(order => order.is_demanding)
  for named in found { expect named.cut(',').0 == blamed }
}

test "the choice that puts a car furthest above the average is named, among alternatives too" (
  seed: Int,
) {
  // Every car makes three choices: one of four benches, one of two consoles, and a sunroof or none.
  choices: List<List<Text>> = [["b0", "b1", "b2", "b3"], ["c0", "c1"], ["sunroof", ""]]
  var rng = random.new(seed), seconds = Map<Text, Int>(), tasks = ""
  for option in choices.join([]).filter(option => option != "") {
    seconds[option] = rng.between(1, 40)
    tasks.add("task Fit {option}: time {seconds[option]} s, with {option}\n")
  }

  // The first five cars keep different choices from passing for each other's alternatives.
  var cars: List<List<Text>> = [["b0", "c0", ""], ["b0", "c1", ""], ["b1", "c0", ""]]
  cars.append([["b0", "c0", "sunroof"], ["b1", "c1", "sunroof"]])
  for _ in 0..12 {
    cars.push(choices.map(options => options[rng.below(options.size)]))
  }

  line = """
    line: cycle 60 s, spacing 6 m, variation 0%
    options: {seconds.keys().join(", ")}
    station Trim: length 9 m, walk 1 m/s
    {tasks}
    """
  shift = read_shift(line, numbered_cars(cars.size, number => cars[number - 1].join(" ")))
  for slot, car in cars {
    // What each choice adds to this car's time, less what it adds to the average, times the cars.
    above = List.filled_by(choices.size, choice => {
      cars.sum(other => (seconds.get(car[choice]) else 0) - (seconds.get(other[choice]) else 0))
    })

    most = above.max() else panic("there are three")
    named = pattern_at(shift, slot).cut(',').0
    expect if most > 0 { car.find(named) is some(at) and above[at] == most } else { named == "-" }
  }
}

// Each letter of a word is one of a car's options.
fn cars_of(words: [Str]) -> List<Car> {
  words.map(word => Car { id: word, options: letters(word), is_locked: false })
}

fn letters(word: Str) -> List<Text> { word.char_list().map(letter => "{letter}") }

fn alternatives_to_a(words: [Str], named: Str = "abcd") -> Text {
  alternatives("a", letters(named), cars_of(words)).sorted().join("")
}

expect alternatives_to_a(["a", "b", "cd", "ad"]) == "bc"
expect alternatives_to_a(["a", "bc"]) == "bc"

// One car has none of them, or two, or one that the station's tasks don't name.
expect alternatives_to_a(["a", "b", ""]) == ""
expect alternatives_to_a(["a", "b", "ab"]) == ""
expect alternatives_to_a(["a", "b", "c"], named: "ab") == ""

// Every car has it, or none does.
expect alternatives_to_a(["a", "a"]) == ""
expect alternatives_to_a(["b", "c"]) == ""

test "the alternatives are those that trying every set of options finds" (seed: Int) {
  var rng = random.new(seed)
  named = letters("abcdef")
  cars = List.filled_by(rng.between(1, 6), _ => {
    Car { id: "K", options: named.filter(_ => rng.chance(0.35)), is_locked: false }
  })

  var expected = Set<Text>()
  for bits in 0..64 {
    var set = List<Text>()
    for index, option in named {
      if ((bits >> index) & 1) == 1 { set.push(option) }
    }

    if set.has("a")
        and set.all(option => cars.any(car => car.options.has(option)))
        and cars.all(car => car.options.count(option => set.has(option)) == 1) {
      expected.extend(set.filter(option => option != "a"))
    }
  }

  expect Set.of(alternatives("a", named, cars)) == expected
}

test "a set that nearly works in a great many ways is soon ruled out" {
  // Either option would do for each of 40 models, but no set suits the last three cars.
  var cars = cars_of(["a"])
  for model in 0..40 {
    cars.push(Car { id: "K", options: ["x{model}", "y{model}"], is_locked: false })
  }

  cars.append(cars_of(["bc", "cd", "bd"]))
  expect alternatives("a", cars.flat_map(car => copy car.options), cars).is_empty()
}
