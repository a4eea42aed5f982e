// Chooses where the relief workers stand, and which stations each of them covers.
import ./forecast { Forecast }
import ./line { Line, Post, Relief }
import ./line_division { present, with_line_divided }
import ./needs { Need, known_to, station_needs }
import ./post_rules { differs_only_in_posts, new_posts_suit, suits }
import ./shift { Shift }
import ./trials

// Posts are chosen for one person at a time, so later rounds let each adapt to the others.
const rounds = 3

// Every post among this many stations is tried, so a line that has no more gets the best there is.
const stations_tried_in_full = 8

pub fn improve_posts(entered: Forecast) -> Forecast {
  // Nothing changes but the posts, and the line loses no more time for it.
  claim result.shift.line == entered.shift.line and result.shift.cars == entered.shift.cars
  claim result.sampling == entered.sampling and result.stopped_ms() <= entered.stopped_ms()

  // Posts only change if that saves a second a shift, and that goes for each person's too.
  claim result.shift.posts == entered.shift.posts
    or result.stopped_ms() + entered.sampling.runs * 1000 <= entered.stopped_ms()
  claim every relief, post in entered.shift.posts {
    result.shift.posts[relief] == post
      or result.stopped_ms() + entered.sampling.runs * 1000
        <= Forecast(with_post(result.shift, relief, post), result.sampling).stopped_ms()
  }

  // A new post covers a station that she knows, and she knows any `from` or `to` that it prints.
  claim new_posts_suit(result.shift, entered.shift)

  if entered.shift.posts.is_empty() { return entered }

  needs = station_needs(entered.shift, entered.sampling.seed)
  found = search(entered, needs)
  kept = without_small_moves(found, entered)
  if kept.stopped_ms() <= found.stopped_ms() { return kept }

  // The small moves may have shared out a gain that one person could have had alone.
  retried = without_small_moves(move_in_turn(kept, needs, allows_small_moves: false), entered)
  if retried.stopped_ms() < kept.stopped_ms() { retried } else { kept }
}

// The search may move someone for less than a second, since that can lead to a larger gain, as when
// two stations hold the line at once. This takes back the moves that didn't.
fn without_small_moves(found: Forecast, entered: Forecast) -> Forecast {
  proved require differs_only_in_posts(found, entered)
  proved require new_posts_suit(found.shift, entered.shift)
  claim differs_only_in_posts(result, entered) and new_posts_suit(result.shift, entered.shift)
  claim identical(result, entered) or result.saves_enough_over(entered)
  claim every relief, post in entered.shift.posts {
    result.shift.posts[relief] == post
      or result.saves_enough_over(Forecast(with_post(result.shift, relief, post), result.sampling))
  }

  var best = found
  while without_a_move(best, entered.shift.posts) is some(undone) { best = undone }
  if best.saves_enough_over(entered) { best } else { entered }
}

// Sends someone back to her entered post, if her move adds too little to the others'.
fn without_a_move(moved: Forecast, entered: [Post?]) -> Forecast? {
  for relief, post in entered {
    if moved.shift.posts[relief] == post { continue }
    undone = Forecast(with_post(moved.shift, relief, post), moved.sampling)
    if not moved.saves_enough_over(undone) { return undone }
  }

  none
}

fn search(entered: Forecast, needs: [Need]) -> Forecast {
  claim differs_only_in_posts(result, entered) and new_posts_suit(result.shift, entered.shift)
  claim identical(result, entered) or result.stopped_ms() < entered.stopped_ms()

  adjusted = move_in_turn(entered, needs)
  if present(entered.shift.line).size <= 1 or adjusted.stopped_ms() == 0 { return adjusted }

  // Some gains take two moves at once, as when two people who cover the whole line should each take
  // half. So the search also starts afresh, with the line divided among them.
  divided = move_in_turn(Forecast(with_line_divided(entered.shift, needs), entered.sampling), needs)
  if divided.stopped_ms() < adjusted.stopped_ms() { divided } else { adjusted }
}

// Looks for a better post for each relief worker in turn, while the others stay where they are.
fn move_in_turn(start: Forecast, needs: [Need], allows_small_moves: Bool = true) -> Forecast {
  claim differs_only_in_posts(result, start) and new_posts_suit(result.shift, start.shift)

  relief_count = start.shift.posts.size
  var best = start, settled = 0
  for turn in 0..rounds * relief_count {
    if settled == relief_count or best.stopped_ms() == 0 { break }

    relief = turn % relief_count
    post = find_post(best.shift, relief, best.sampling.seed, needs)
    settled += 1
    if post == best.shift.posts[relief] { continue }

    moved = Forecast(with_post(best.shift, relief, post), best.sampling)
    if not allows_small_moves and not moved.saves_enough_over(best) { continue }
    if moved.stopped_ms() < best.stopped_ms() { (best, settled) = (moved, 1) }
  }

  best
}

fn with_post(shift: Shift, relief: Size, post: Post?) -> Shift {
  // Her post changes, and nothing else does.
  claim result.line == shift.line and result.cars == shift.cars
  claim result.posts.size == shift.posts.size and result.posts[relief] == post
  claim every other, kept in shift.posts { other == relief or result.posts[other] == kept }

  var changed = shift
  changed.posts[relief] = post
  changed
}

// Tries her at each station that calls, and adjusts the best post. That can end at a post from
// which only a leap gains anything, so every post among the neediest stations is tried against it.
fn find_post(shift: Shift, relief: Size, seed: Int, needs: [Need]) -> Post? {
  claim result == shift.posts[relief] or suits(shift.line, relief, result)

  callers = needs.map(need => need.station)
  known = callers.filter(station => shift.line.relief[relief].knows(station))
  start = better_post(shift, relief, seed, starting_posts(callers, known)) else shift.posts[relief]
  post = adjusted_post(with_post(shift, relief, start), relief, seed, known)

  posted = with_post(shift, relief, post)
  leaps = suitable_posts(shift.line, relief, posts_among(neediest_stations(shift, relief, needs)))
  likely = trials.shortlist(posted, seed, leaps, leap => with_post(shift, relief, leap))
  leap = better_post(posted, relief, seed, likely) else return post
  adjusted_post(with_post(shift, relief, leap), relief, seed, known)
}

// Adjusts her post for as long as that helps.
fn adjusted_post(shift: Shift, relief: Size, seed: Int, known: [Size]) -> Post? {
  claim result == shift.posts[relief] or suits(shift.line, relief, result)

  var post = shift.posts[relief]
  while post is some(current) {
    nearby = adjustments(current, known)
    post = better_post(with_post(shift, relief, current), relief, seed, nearby) else break
  }

  post
}

fn better_post(shift: Shift, relief: Size, seed: Int, posts: [Post]) -> Post? {
  claim result is none or suits(shift.line, relief, result)

  suitable = suitable_posts(shift.line, relief, posts)
  trials.improvements(shift, seed, suitable, post => with_post(shift, relief, post)).first()
}

// They're narrowest first, so that of posts that do equally well, the one that covers the fewest
// stations wins.
fn suitable_posts(line: Line, relief: Size, posts: [Post]) -> List<Post> {
  claim every post in result { suits(line, relief, post) }

  var suitable = List<Post>()
  for post in posts {
    suitable.push_unique(trimmed(post, line.relief[relief]) else continue)
  }

  suitable.sorted_by(post => post.last - post.first)
}

// Leaves off the stations at either end that she doesn't know, as far as the one where she stands.
// It's none if she knows none of them.
fn trimmed(post: Post, relief: Relief) -> Post? {
  var first = post.first, last = post.last
  while first < post.at and not relief.knows(first) { first += 1 }
  while last > post.at and not relief.knows(last) { last -= 1 }
  if first == last and not relief.knows(post.at) { return none }
  Post { at: post.at, first, last }
}

// She may stand at any of the callers, and covers one or all of those that she knows.
fn starting_posts(callers: [Size], known: [Size]) -> List<Post> {
  if known.is_empty() { return [] }

  var posts = List<Post>()
  for at in callers {
    posts.push(Post { at, first: at, last: at })
    posts.push(Post { at, first: min(at, known[0]), last: max(at, known[known.size - 1]) })
  }

  posts
}

// The posts that differ from this one in where she stands, or at one end of what she covers.
fn adjustments(post: Post, callers: [Size]) -> List<Post> {
  var posts = List<Post>()
  for at in post.first..=post.last { posts.push(Post { ..post, at }) }
  for station in callers {
    if station <= post.at { posts.push(Post { ..post, first: station }) }
    if station >= post.at { posts.push(Post { ..post, last: station }) }
  }

  posts.filter(other => other != post)
}

// The stations that she knows and that would lose the most without help, and then any others.
fn neediest_stations(shift: Shift, relief: Size, needs: [Need]) -> List<Size> {
  hers = known_to(shift.line.relief[relief], needs).sorted_by(need => -need.stopped_ms)
  var stations = Set.of(hers.map(need => need.station))
  for station in 0..shift.line.stations.size { stations.add(station) }
  stations.keys().first_items(stations_tried_in_full).sorted()
}

// Every post whose `at`, `from` and `to` are all among these stations.
fn posts_among(stations: [Size]) -> List<Post> {
  var posts = List<Post>()
  for at in stations {
    for first in stations {
      for last in stations {
        if first <= at <= last { posts.push(Post { at, first, last }) }
      }
    }
  }

  posts
}
