// Searches for where the relief workers should stand, and which stations each should cover.
import ./forecast { Forecast }
import ./line { Post }
import ./line_division { present, with_line_divided }
import ./needs { Need }
import ./post_lists { adjustments, leaps, starting_posts, suitable_posts }
import ./post_rules { differs_only_in_posts, new_posts_suit, suits }
import ./shift { Shift, with_post }
import ./trials

// Posts are chosen for one person at a time, so later rounds let each adapt to the others.
const rounds = 3

pub fn search(entered: Forecast, needs: [Need]) -> Forecast {
  claim differs_only_in_posts(result, entered) and new_posts_suit(result.shift, entered.shift)
  claim identical(result, entered) or result.stopped_ms() < entered.stopped_ms()

  adjusted = move_in_turn(entered, needs)
  if present(entered.shift.line).size <= 1 or adjusted.stopped_ms() == 0 { return adjusted }

  // Some gains take two moves at once, as when two people who cover the whole line should each take
  // half. So the search also starts afresh, with the line divided among them.
  divided = move_in_turn(Forecast(with_line_divided(entered.shift, needs), entered.sampling), needs)
  if divided.stopped_ms() < adjusted.stopped_ms() { divided } else { adjusted }
}

// Looks for a better post for each relief worker in turn, while the others stay where they are.
pub fn move_in_turn(start: Forecast, needs: [Need], allows_small_moves: Bool = true) -> Forecast {
  claim differs_only_in_posts(result, start) and new_posts_suit(result.shift, start.shift)

  relief_count = start.shift.posts.size
  var best = start, settled = 0
  for turn in 0..rounds * relief_count {
    if settled == relief_count or best.stopped_ms() == 0 { break }

    relief = turn % relief_count
    post = find_post(best.shift, relief, best.sampling.seed, needs)
    settled += 1
    if post == best.shift.posts[relief] { continue }

    moved = Forecast(with_post(best.shift, relief, post), best.sampling)
    if not allows_small_moves and not moved.saves_enough_over(best) { continue }
    if moved.stopped_ms() < best.stopped_ms() { (best, settled) = (moved, 1) }
  }

  best
}

// Tries her at each station that calls, and adjusts the best post. That can end at a post from
// which only a leap gains anything, so every post among the neediest stations is tried against it.
fn find_post(shift: Shift, relief: Size, seed: Int, needs: [Need]) -> Post? {
  claim result == shift.posts[relief] or suits(shift.line, relief, result)

  callers = needs.map(need => need.station)
  known = callers.filter(station => shift.line.relief[relief].knows(station))
  start = better_post(shift, relief, seed, starting_posts(callers, known)) else shift.posts[relief]
  post = adjusted_post(with_post(shift, relief, start), relief, seed, known)

  posted = with_post(shift, relief, post)
  suitable = suitable_posts(shift.line, relief, leaps(shift, relief, needs))
  likely = trials.shortlist(posted, seed, suitable, leap => with_post(shift, relief, leap))
  leap = better_post(posted, relief, seed, likely) else return post
  adjusted_post(with_post(shift, relief, leap), relief, seed, known)
}

// Adjusts her post for as long as that helps.
fn adjusted_post(shift: Shift, relief: Size, seed: Int, known: [Size]) -> Post? {
  claim result == shift.posts[relief] or suits(shift.line, relief, result)

  var post = shift.posts[relief]
  while post is some(current) {
    nearby = adjustments(current, known)
    post = better_post(with_post(shift, relief, current), relief, seed, nearby) else break
  }

  post
}

fn better_post(shift: Shift, relief: Size, seed: Int, posts: [Post]) -> Post? {
  claim result is none or suits(shift.line, relief, result)

  suitable = suitable_posts(shift.line, relief, posts)
  trials.improvements(shift, seed, suitable, post => with_post(shift, relief, post)).first()
}
