// Lists the posts that the search tries for one relief worker: some to start from, the small steps
// from where she is, and the leaps that no such steps may lead to.
import ./line { Line, Post, Relief }
import ./needs { Need, known_to }
import ./post_rules { suits }
import ./shift { Shift }

// Every post among this many stations is tried, so a line that has no more gets the best there is.
const stations_tried_in_full = 8

// She may stand at any of the callers, and covers one or all of those that she knows.
pub fn starting_posts(callers: [Size], known: [Size]) -> List<Post> {
  if known.is_empty() { return [] }

  var posts = List<Post>()
  for at in callers {
    posts.push(Post { at, first: at, last: at })
    posts.push(Post { at, first: min(at, known[0]), last: max(at, known[known.size - 1]) })
  }

  posts
}

// The posts that differ from this one in where she stands, or at one end of what she covers.
pub fn adjustments(post: Post, known: [Size]) -> List<Post> {
  var posts = List<Post>()
  for at in post.first..=post.last { posts.push(Post { ..post, at }) }
  for station in known {
    if station <= post.at { posts.push(Post { ..post, first: station }) }
    if station >= post.at { posts.push(Post { ..post, last: station }) }
  }

  posts.filter(other => other != post)
}

// Every post among the neediest stations.
pub fn leaps(shift: Shift, relief: Size, needs: [Need]) -> List<Post> {
  posts_among(neediest_stations(shift, relief, needs))
}

// The stations that she knows and that would lose the most without help, and then any others.
fn neediest_stations(shift: Shift, relief: Size, needs: [Need]) -> List<Size> {
  hers = known_to(shift.line.relief[relief], needs).sorted_by(need => -need.stopped_ms)
  var stations = Set.of(hers.map(need => need.station))
  for station in 0..shift.line.stations.size { stations.add(station) }
  stations.keys().first_items(stations_tried_in_full).sorted()
}

// Every post whose `at`, `from` and `to` are all among these stations.
fn posts_among(stations: [Size]) -> List<Post> {
  var posts = List<Post>()
  for at in stations {
    for first in stations {
      for last in stations {
        if first <= at <= last { posts.push(Post { at, first, last }) }
      }
    }
  }

  posts
}

// They're narrowest first, so that of posts that do equally well, the one that covers the fewest
// stations wins.
pub fn suitable_posts(line: Line, relief: Size, posts: [Post]) -> List<Post> {
  claim every post in result { suits(line, relief, post) }

  var suitable = List<Post>()
  for post in posts {
    suitable.push_unique(trimmed(post, line.relief[relief]) else continue)
  }

  suitable.sorted_by(post => post.last - post.first)
}

// Leaves off the stations at either end that she doesn't know, as far as the one where she stands.
// It's none if she knows none of them.
fn trimmed(post: Post, relief: Relief) -> Post? {
  var first = post.first, last = post.last
  while first < post.at and not relief.knows(first) { first += 1 }
  while last > post.at and not relief.knows(last) { last -= 1 }
  if first == last and not relief.knows(post.at) { return none }
  Post { at: post.at, first, last }
}
