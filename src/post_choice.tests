import ./fixtures { contested_shift, ordered_shifts, roof, shift_of, with_training }
import ./forecast { Sampling }
import ./line { Relief }
import ./wording

const far = "station Far: length 100 m, walk 1 m/s"
const ana = "relief Ana: walk 1.4 m/s"

fn posts_for(entries: [Str], sequence: Str = "SSSSP") -> List<Text> {
  entered = Forecast(shift_of(entries.join("\n"), sequence), Sampling { seed: 1, runs: 1 })
  shift = improve_posts(entered).shift
  shift.posts.map(post => wording.post(shift.line, post))
}

test "a relief worker is posted where the line stops, wherever she was" {
  expect posts_for([far, roof, ana]) == ["at Roof"]
  expect posts_for([far, roof, "{ana}, at Far"]) == ["at Roof"]
}

test "one relief worker covers two stations, even if the first one's stop hid the second's" {
  posts = posts_for([roof, roof.replace("Roof", "Glass"), far, ana], "SSSP")
  expect posts == ["at Roof, to Glass"]
}

test "two stations that are far apart get one each" {
  posts = posts_for([roof, far, roof.replace("Roof", "Glass"), ana, "relief Beto: walk 1 m/s"])
  expect posts == ["at Roof", "at Glass"]
}

test "two are posted together if neither would gain anything alone, whichever knows what" {
  (hers, his, expected) = each(
    ("", "", "at A; at B"),
    ("knows B", "knows A", "at B; at A"),
    ("", "knows A", "at B; at A"),
    ("knows B", "", "at B; at A"),
  )

  first = "station A: length 3 m, walk 1 m/s\ntask X: time 3 s, with sunroof\ntask Y: time 28.5 s, with sunroof"
  gap = "station Gap: length 3 m, walk 1 m/s"
  second = first.replace("A", "B").replace("with", "without")
  relief = "{ana}, {hers}\nrelief Beto: walk 1.4 m/s, {his}"
  expect posts_for([first, gap, second, relief], "PS").join("; ") == expected
}

test "a post is printed as the line file would give it" {
  given = each("at Roof", "at Roof, from Far", "at Far, to Glass", "at Roof, from Far, to Glass")
  shift = shift_of([far, roof, roof.replace("Roof", "Glass"), "{ana}, {given}"].join("\n"), "P")
  expect wording.post(shift.line, shift.posts[0]) == given
}

test "nobody is posted or moved for nothing" {
  expect posts_for([roof, far, ana, "relief Beto: walk 1 m/s"]) == ["at Roof", "no post"]
  expect posts_for([roof, far, "{ana}, at Far"], "SPSP") == ["at Far"]
  expect posts_for(["station A: length 6 m, walk 1 m/s", "task Only: time 70 s", ana])
    == ["no post"]
  expect posts_for([roof]).is_empty()
}

test "a move is taken back once someone else's makes it needless" {
  station = """
    station A: length 6 m, walk 1.1 m/s
      task One: time 50 s, with sunroof
      task Two: time 50 s, with sunroof
    """
  posts = posts_for(
    [station, station.replace("A", "B"), "{ana}, at A", "relief Beto: walk 1.4 m/s"],
    "SSP",
  )
  expect posts == ["at A", "at B"]
}

// With one car and no help, this station holds the line for as long as its last task takes.
fn overrun(name: Str, seconds: Str) -> Text {
  "station {name}: length 6 m, walk 1.1 m/s\ntask Long: time 60 s\ntask Last: time {seconds} s"
}

test "each person has to save a second, even if another saves much more" {
  (seconds, widened, posted) = each(("0.999", "at A", "no post"), ("1", "at A, to B", "at B"))
  stations = "{overrun("A", "20")}\n{overrun("B", seconds)}"
  expect posts_for([stations, "{ana}, at A"], "P") == [widened]

  // These two are too slow to cover both stations alone.
  relief = "relief Ana: walk 0.11 m/s\nrelief Beto: walk 0.11 m/s"
  expect posts_for([stations, relief], "P") == ["at A", posted]
}

test "a move that saves too little doesn't hide someone else's that saves enough" {
  // Ana could save 0.95 s by covering B too. Beto is quicker, and saves all 1.3 s alone.
  busy = "station A: length 6 m, walk 1.1 m/s\ntask One: time 30 s\ntask Two: time 56.6 s"
  relief = "relief Ana: walk 0.7 m/s, at A\nrelief Beto: walk 1 m/s"
  expect posts_for([busy, overrun("B", "1.3"), relief], "P") == ["at A", "at A, to B"]
}

test "someone who is absent isn't moved, and makes no difference to the others' posts" (seed: Int) {
  sampling = Sampling { seed, runs: 1 }
  var shift = contested_shift(seed)
  without_her = improve_posts(Forecast(shift, sampling)).shift.posts
  shift.line.relief.insert(0, Relief { name: "Ana", pace: 90_000, until_ms: 0 })
  shift.posts.insert(0, each(none, some(Post { at: 0, first: 0, last: 1 })))
  expect improve_posts(Forecast(shift, sampling)).shift.posts == shift.posts[..1] + without_her
}

test "she's posted for the stops that come before she goes" {
  // Glass loses more, but only once the cars have come through Far.
  glass = roof.replace("Roof", "Glass").replace("30 s", "35 s")
  slow = "relief Ana: walk 0.11 m/s"
  expect posts_for([roof, far, glass, slow]) == ["at Glass"]
  expect posts_for([roof, far, glass, "{slow}, until 10 min"]) == ["at Roof"]
  expect posts_for([roof, far, glass, "{slow}, until 1 min"]) == ["no post"]
}

// The gaps keep one station's stop from giving the next time to catch up.
fn three_apart() -> Text {
  ["A", "B", "C"]
    .map(name => "{overrun(name, "50")}\nstation After {name}: length 1 m, walk 1 m/s")
    .join("\n")
}

test "she's only posted for stations that she knows" {
  expect posts_for([three_apart(), "{ana}, knows B"], "P") == ["at B"]
  expect posts_for([three_apart(), "{ana}, knows After A, knows B, knows C"], "P") == ["at B, to C"]
  expect posts_for([three_apart(), "{ana}, knows After A"], "P") == ["no post"]
}

test "an entered post may end at stations that she doesn't know, but a new one doesn't" {
  expect posts_for([three_apart(), far, "{ana}, at B, from A, to Far, knows B"], "P")
    == ["at B, from A, to Far"]
  expect posts_for([three_apart(), far, "{ana}, at Far, from A, knows B"], "P") == ["at B"]
}

test "she stands at a station that she doesn't know, if that's the quickest way to the calls" {
  // The call comes as the car enters Long, which is nearer the middle of Short than its own.
  short = "station Short: length 1 m, walk 1 m/s\ntask X: time 6 s\ntask Y: time 5 s"
  long = "station Long: length 30 m, walk 1 m/s\ntask X: time 290 s\ntask Y: time 299 s"
  expect posts_for([short, long, "{ana}, knows Long"], "P") == ["at Short, to Long"]
}

test "a new post covers a station that she knows, and names no other but where she stands" (
  seed: Int,
) {
  for drawn in ordered_shifts(seed) + [contested_shift(seed)] {
    entered = with_training(drawn, seed)
    posts = improve_posts(Forecast(entered, Sampling { seed, runs: 1 })).shift.posts
    for index, post in posts {
      known = entered.line.relief[index].trained_for.map(station => "S{station}")
      if post == entered.posts[index] or known.is_empty() { continue }

      names = wording.post(entered.line, post).split_text(", ").map(part => part.last_bytes(2))
      expect names.any(name => known.has(name)) and names[1..].all(name => known.has(name))
    }
  }
}
