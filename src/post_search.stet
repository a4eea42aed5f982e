// Chooses where the relief workers stand, and which stations each of them covers.
import ./forecast { Forecast }
import ./line { Line, Post }
import ./shift { Shift }
import ./trials

// Posts are chosen for one person at a time, so later rounds let each adapt to the others.
const rounds = 3

pub fn improve_posts(entered: Forecast) -> Forecast {
  // Nothing changes but the posts, and the line loses no more time for it.
  claim result.shift.line == entered.shift.line and result.shift.cars == entered.shift.cars
  claim result.sampling == entered.sampling and result.stopped_ms() <= entered.stopped_ms()

  relief_count = entered.shift.posts.size
  neediest = neediest_stations(entered.shift, entered.sampling.seed)
  var best = entered, settled = 0
  for turn in 0..rounds * relief_count {
    if settled == relief_count or best.stopped_ms() == 0 { break }

    relief = turn % relief_count
    post = find_post(best.shift, relief, best.sampling.seed, neediest.sorted())
    settled += 1
    if post == best.shift.posts[relief] { continue }

    moved = Forecast(with_post(best.shift, relief, post), best.sampling)
    if moved.stopped_ms() < best.stopped_ms() { (best, settled) = (moved, 1) }
  }

  // Where two stations hold the line at the same time, it may take two people to gain anything.
  together = Forecast(with_spares_posted(best.shift, neediest), best.sampling)
  if together.stopped_ms() < best.stopped_ms() { together } else { best }
}

fn with_post(shift: Shift, relief: Size, post: Post?) -> Shift {
  var changed = shift
  changed.posts[relief] = post
  changed
}

// Tries her at each station that calls, and then adjusts the best post for as long as that helps.
fn find_post(shift: Shift, relief: Size, seed: Int, callers: [Size]) -> Post? {
  var post = better_post(shift, relief, seed, starting_posts(callers)) else shift.posts[relief]
  while post is some(current) {
    nearby = adjustments(current, callers)
    post = better_post(with_post(shift, relief, current), relief, seed, nearby) else break
  }

  post
}

fn better_post(shift: Shift, relief: Size, seed: Int, posts: [Post]) -> Post? {
  // Of posts that do equally well, the one that covers the fewest stations wins.
  narrowest_first = posts.sorted_by(post => post.last - post.first)
  trials.improvements(shift, seed, narrowest_first, post => with_post(shift, relief, post)).first()
}

// Returns the stations that call for help, starting with the one that would lose the most time.
// Each is tried by itself, since one station's stops let the others catch up, and so hide their
// need.
fn neediest_stations(shift: Shift, seed: Int) -> List<Size> {
  var needs = List<(Int, Size)>()
  for index, station in shift.line.stations {
    line = Line { ..shift.line, stations: [station], relief: [] }
    runs = trials.runs(Shift { line, cars: copy shift.cars, posts: [] }, seed)
    if runs.any(run => run.calls.size > 0) {
      needs.push((runs.sum(run => run.stopped_ms()), index))
    }
  }

  needs.sorted_by(need => -need.0).map(need => need.1)
}

// Puts those who have no post at the neediest stations where nobody stands.
fn with_spares_posted(shift: Shift, neediest: [Size]) -> Shift {
  var changed = shift
  for at in neediest {
    if changed.posts.any(post => post?.at == at) { continue }
    spare = changed.posts.find(none) else break
    changed.posts[spare] = Post { at, first: at, last: at }
  }

  changed
}

fn starting_posts(callers: [Size]) -> List<Post> {
  var posts = List<Post>()
  for at in callers {
    posts.push(Post { at, first: at, last: at })
    posts.push_unique(Post { at, first: callers[0], last: callers[callers.size - 1] })
  }

  posts
}

// The posts that differ from this one in where she stands, or at one end of what she covers.
fn adjustments(post: Post, callers: [Size]) -> List<Post> {
  var posts = List<Post>()
  for at in post.first..=post.last { posts.push(Post { ..post, at }) }
  for station in callers {
    if station <= post.at { posts.push(Post { ..post, first: station }) }
    if station >= post.at { posts.push(Post { ..post, last: station }) }
  }

  posts.filter(other => other != post)
}
