import random

// Each letter of a word is one of a car's options.
fn cars_of(words: [Str]) -> List<Car> {
  words.map(word => Car { id: word, options: letters(word), is_locked: false })
}

fn letters(word: Str) -> List<Text> { word.char_list().map(letter => "{letter}") }

fn alternatives_to_a(words: [Str], named: Str = "abcd") -> Text {
  alternatives("a", letters(named), cars_of(words)).sorted().join("")
}

expect alternatives_to_a(["a", "b", "cd", "ad"]) == "bc"
expect alternatives_to_a(["a", "bc"]) == "bc"

// One car has none of them, or two, or one that the station's tasks don't name.
expect alternatives_to_a(["a", "b", ""]) == ""
expect alternatives_to_a(["a", "b", "ab"]) == ""
expect alternatives_to_a(["a", "b", "c"], named: "ab") == ""

// Every car has it, or none does.
expect alternatives_to_a(["a", "a"]) == ""
expect alternatives_to_a(["b", "c"]) == ""

test "the alternatives are those that trying every set of options finds" (seed: Int) {
  var rng = random.new(seed)
  named = letters("abcdef")
  cars = List.filled_by(rng.between(1, 6), _ => {
    Car { id: "K", options: named.filter(_ => rng.chance(0.35)), is_locked: false }
  })

  var expected = Set<Text>()
  for bits in 0..64 {
    var set = List<Text>()
    for index, option in named {
      if ((bits >> index) & 1) == 1 { set.push(option) }
    }

    if set.has("a")
        and set.all(option => cars.any(car => car.options.has(option)))
        and cars.all(car => car.options.count(option => set.has(option)) == 1) {
      expected.extend(set.filter(option => option != "a"))
    }
  }

  expect Set.of(alternatives("a", named, cars)) == expected
}

test "a set that nearly works in a great many ways is soon ruled out" {
  // Either option would do for each of 40 models, but no set suits the last three cars.
  var cars = cars_of(["a"])
  for model in 0..40 {
    cars.push(Car { id: "K", options: ["x{model}", "y{model}"], is_locked: false })
  }

  cars.append(cars_of(["bc", "cd", "bd"]))
  expect alternatives("a", cars.flat_map(car => copy car.options), cars).is_empty()
}
