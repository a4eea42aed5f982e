// Searches for where the relief workers should stand, and which stations each should cover.
import ./forecast { Forecast }
import ./line { Post }
import ./line_division { present, with_line_divided }
import ./needs { Need }
import ./post_lists { adjustments, leaps, starting_posts, suitable_posts }
import ./post_rules { differs_only_in_posts, new_posts_suit, suits }
import ./shift { Shift, with_post }
import ./trials

// Posts are chosen for one person at a time, so later rounds let each adapt to the others.
const rounds = 3

// A move that saves next to nothing can still lead to a larger gain, so the search takes any.
const any_gain_ms = 1

pub fn search(entered: Forecast, needs: [Need]) -> Forecast {
  claim differs_only_in_posts(result, entered) and new_posts_suit(result.shift, entered.shift)
  claim identical(result, entered) or result.stopped_ms() < entered.stopped_ms()

  adjusted = move_in_turn(entered, needs, any_gain_ms)
  if present(entered.shift.line).size <= 1 or adjusted.stopped_ms() == 0 { return adjusted }

  // Some gains take two moves at once, as when two people who cover the whole line should each take
  // half. So the search also starts afresh, with the line divided among them.
  fresh_start = Forecast(with_line_divided(entered.shift, needs), entered.sampling)
  divided = move_in_turn(fresh_start, needs, any_gain_ms)
  if divided.stopped_ms() < adjusted.stopped_ms() { divided } else { adjusted }
}

// Looks for a better post for each relief worker in turn, and moves her if that saves at least
// `least_gain_ms` over all of the forecast's runs.
pub fn move_in_turn(start: Forecast, needs: [Need], least_gain_ms: Int) -> Forecast {
  claim differs_only_in_posts(result, start) and new_posts_suit(result.shift, start.shift)

  relief_count = start.shift.posts.size
  var best = start, settled = 0
  for turn in 0..rounds * relief_count {
    if settled == relief_count or best.stopped_ms() == 0 { break }

    relief = turn % relief_count
    post = find_post(best.shift, relief, best.sampling.seed, needs)
    settled += 1
    if post == best.shift.posts[relief] { continue }

    moved = Forecast(with_post(best.shift, relief, post), best.sampling)
    if best.stopped_ms() - moved.stopped_ms() >= least_gain_ms { (best, settled) = (moved, 1) }
  }

  best
}

// Starts her at the best of the stations that call, and climbs from there in small steps. A climb
// can end at a post from which only a leap gains anything, so if one does, she climbs again from
// there.
fn find_post(shift: Shift, relief: Size, seed: Int, needs: [Need]) -> Post? {
  claim result == shift.posts[relief] or suits(shift.line, relief, result)

  callers = needs.map(need => need.station)
  known = callers.filter(station => shift.line.relief[relief].knows(station))
  var climber = Climber { shift, relief, seed, known, post: shift.posts[relief] }
  _ = climber.move_to_best(starting_posts(callers, known))
  climber.climb()
  if climber.move_to_best(climber.shortlist(leaps(shift, relief, needs))) { climber.climb() }
  climber.post
}

// One relief worker's way to a better post, while the others stay where `shift` has them.
type Climber {
  shift: read Shift,
  relief: Size,
  seed: Int,
  known: List<Size>,  // the stations that call, and that she knows
  post: Post?,        // the best so far
}
  claim @shift.posts.get(@relief) == some(@post) or suits(@shift.line, @relief, @post)

fn Climber.shift_with(self, post: Post?) -> Shift { with_post(@shift, @relief, post) }

// Returns false, and stays where she is, if none of these does better in trials.
fn Climber.move_to_best(edit self, posts: [Post]) -> Bool {
  suitable = suitable_posts(@shift.line, @relief, posts)
  better = trials.improvements(@shift_with(@post), @seed, suitable, post => @shift_with(post))
  @post = better.first() else return false
  true
}

// Adjusts her post for as long as that helps.
fn Climber.climb(edit self) {
  while @post is some(current) {
    if not @move_to_best(adjustments(current, @known)) { break }
  }
}

// The few that are worth full trials, out of a long list.
fn Climber.shortlist(self, posts: [Post]) -> List<Post> {
  suitable = suitable_posts(@shift.line, @relief, posts)
  trials.shortlist(@shift_with(@post), @seed, suitable, post => @shift_with(post))
}
