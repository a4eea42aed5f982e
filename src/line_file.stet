// Reads a line file, which describes the line and says where its relief workers stand now.
import ./entry as syntax { Entry }
import ./input { Mistake, is_same_name }
import ./line { Line, Pace, Post, Relief, Station, Task, conveyor_pace }

const ms_per_thousandth_of_minute = 60

// There's a post for each relief worker, which is none if she hasn't been given one.
pub data LineFile { line: Line, posts: List<Post?> }

// Turns meters into the simulation's distances, going by how fast the line moves.
data Scale { cycle_ms: Int, spacing_mm: Int }

fn Scale.distance(self, mm: Int) -> Int {
  // It's rounded down, to a whole millisecond of the conveyor's travel.
  claim result % 1000 == 0
  claim if mm >= 0 and @cycle_ms > 0 and @spacing_mm > 0 {
    result * @spacing_mm <= mm * @cycle_ms * 1000 < (result + 1000) * @spacing_mm
  }

  mm * @cycle_ms / @spacing_mm * conveyor_pace
}

fn read_pace(entry: Entry, scale: Scale) -> Pace {
  // It's rounded down, so nobody is taken to walk faster than was entered.
  claim if succeeds and scale.spacing_mm > 0 {
    result * scale.spacing_mm
      <= entry.thousandths("walk", :speed) * scale.cycle_ms
      < (result + 1) * scale.spacing_mm
  }

  mm_per_second = entry.thousandths("walk", :speed)
  Pace.of(mm_per_second * scale.cycle_ms / scale.spacing_mm)
    else fail entry.mistake("`walk` has to be faster than the line moves")
}

fn read_name(entry: Entry, taken: [Text]) -> Text {
  if entry.name.is_empty() {
    fail entry.mistake("a {entry.kind} needs a name before the colon")
  }

  if entry.name.contains(",") { fail entry.mistake("a name can't have a comma in it") }
  if taken.any(name => is_same_name(name, entry.name)) {
    fail entry.mistake("there's already a {entry.kind} named `{entry.name}`")
  }

  entry.name
}

fn add_options(entry: Entry, edit options: List<Text>) {
  for option in entry.items {
    if option.chars.any(char => char.is_space()) {
      fail entry.mistake("an option is one word, so put a comma or a hyphen in `{option}`")
    }

    if not options.any(known => is_same_name(known, option)) { options.push(option) }
  }
}

fn read_options(entry: Entry, key: Str, options: [Text]) -> List<Text> {
  entry.values(key).map(name => {
    copy (options.first_where(option => is_same_name(option, name))
      else fail entry.mistake("`{name}` isn't in the `options:` above"))
  })
}

fn read_after(entry: Entry, earlier: [Task]) -> List<Size> {
  entry.values("after").map(name => {
    earlier.find_where(task => is_same_name(task.name, name))
      else fail entry.mistake("there's no task named `{name}` above this one at its station")
  })
}

fn read_task(entry: Entry, earlier: [Task], options: [Text]) -> Task {
  entry.allow_only(["time", "with", "without", "after"])
  needs = read_options(entry, "with", options)
  excludes = read_options(entry, "without", options)
  if needs.first_where(option => excludes.has(option)) is some(both) {
    fail entry.mistake("no car is both with and without `{both}`")
  }

  Task {
    name: read_name(entry, earlier.map(task => task.name)),
    standard_ms: entry.thousandths("time", :task_time),
    needs,
    excludes,
    after: read_after(entry, earlier),
  }
}

// Each station begins where the one before it ends.
fn read_station(entry: Entry, earlier: [Station], scale: Scale) -> Station {
  entry.allow_only(["length", "walk"])
  start = earlier.last()?.end else 0
  Station {
    name: read_name(entry, earlier.map(station => station.name)),
    start,
    end: start + scale.distance(entry.thousandths("length", :length)),
    pace: read_pace(entry, scale),
    tasks: [],
  }
}

fn read_until(entry: Entry) -> Int? {
  if entry.value("until") is none { return none }
  entry.thousandths("until", :time_into_shift) * ms_per_thousandth_of_minute
}

fn station_named(entry: Entry, name: Str, stations: [Station]) -> Size {
  stations.find_where(station => is_same_name(station.name, name))
    else fail entry.mistake("there's no station named `{name}`")
}

fn find_station(entry: Entry, key: Str, stations: [Station]) -> Size? {
  station_named(entry, try entry.value(key), stations)
}

fn read_post(entry: Entry, relief: Relief, stations: [Station]) -> Post? {
  from = find_station(entry, "from", stations)
  to = find_station(entry, "to", stations)
  at = find_station(entry, "at", stations) else {
    if from is none and to is none { return none }
    fail entry.mistake("`at` is missing")
  }

  first = from else at
  last = to else at
  if not (first <= at <= last) {
    fail entry.mistake("`from`, `at` and `to` have to be in that order along the line")
  }

  post = Post { at, first, last }
  if not relief.knows_any_of(post) {
    fail entry.mistake("this post covers no station that {relief.name} knows")
  }

  post
}

pub fn parse(text: Str) -> LineFile {
  entries = syntax.entries(text)
  if entries.is_empty() or entries[0].kind != "line" {
    message = "the first entry has to be like `line: cycle 60 s, spacing 6 m, variation 10%`"
    fail Mistake { line_number: none, message }
  }

  header = entries[0]
  header.allow_only(["cycle", "spacing", "variation", "margin"])
  scale = Scale {
    cycle_ms: header.thousandths("cycle", :cycle),
    spacing_mm: header.thousandths("spacing", :length),
  }

  var line = Line {
    cycle_ms: scale.cycle_ms,
    variation: header.thousandths("variation", :variation),
    margin: scale.distance(header.thousandths("margin", :margin, if_missing: 0)),
    options: [],
    stations: [],
    relief: [],
  }

  for entry in entries[1..] {
    match entry.kind {
      "options" => add_options(entry, edit line.options)
      "station" => line.stations.push(read_station(entry, line.stations, scale))
      "task" => {
        edit station = line.stations.last() else fail entry.mistake("a task goes below its station")
        station.tasks.push(read_task(entry, station.tasks, line.options))
      }
      "relief" => {
        entry.allow_only(["walk", "at", "from", "to", "knows", "until"])
        name = read_name(entry, line.relief.map(relief => relief.name))
        line.relief.push(Relief {
          name,
          pace: read_pace(entry, scale),
          until_ms: read_until(entry),
        })
      }
      else => fail entry.mistake("expected options, station, task or relief, not `{entry.kind}`")
    }
  }

  if line.stations.is_empty() {
    fail Mistake { line_number: none, message: "there are no stations" }
  }

  // Training and posts are read last, so that relief workers may be listed above their stations.
  var posts = List<Post?>()
  for index, entry in entries.filter(entry => entry.kind == "relief") {
    line.relief[index].trained_for =
      entry.values("knows").map(name => station_named(entry, name, line.stations))
    posts.push(read_post(entry, line.relief[index], line.stations))
  }

  LineFile { line, posts }
}
