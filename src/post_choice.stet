// Decides which of the posts that the search finds are worth recommending. Nobody is moved for less
// than a second a shift.
import ./forecast { Forecast, least_saving_ms }
import ./line { Post }
import ./needs { station_needs }
import ./post_rules { differs_only_in_posts, new_posts_suit }
import ./post_search { move_in_turn, search }
import ./shift { with_post }

pub fn improve_posts(entered: Forecast) -> Forecast {
  // Nothing changes but the posts, and the line loses no more time for it.
  claim result.shift.line == entered.shift.line and result.shift.cars == entered.shift.cars
  claim result.sampling == entered.sampling and result.stopped_ms() <= entered.stopped_ms()

  // Posts only change if that saves a second a shift, and that goes for each person's too.
  claim result.shift.posts == entered.shift.posts
    or result.stopped_ms() + entered.sampling.runs * 1000 <= entered.stopped_ms()
  claim every relief, post in entered.shift.posts {
    result.shift.posts[relief] == post
      or result.stopped_ms() + entered.sampling.runs * 1000
        <= Forecast(with_post(result.shift, relief, post), result.sampling).stopped_ms()
  }

  // A new post covers a station that she knows, and she knows any `from` or `to` that it prints.
  claim new_posts_suit(result.shift, entered.shift)

  if entered.shift.posts.is_empty() { return entered }

  needs = station_needs(entered.shift, entered.sampling.seed)
  found = search(entered, needs)
  kept = without_small_moves(found, entered)
  if kept.stopped_ms() <= found.stopped_ms() { return kept }

  // The small moves may have shared out a gain that one person could have had alone.
  large_moves = move_in_turn(kept, needs, least_saving_ms * entered.sampling.runs)
  retried = without_small_moves(large_moves, entered)
  if retried.stopped_ms() < kept.stopped_ms() { retried } else { kept }
}

// The search may move someone for less than a second, since that can lead to a larger gain, as when
// two stations hold the line at once. This takes back the moves that didn't.
fn without_small_moves(found: Forecast, entered: Forecast) -> Forecast {
  proved require differs_only_in_posts(found, entered)
  proved require new_posts_suit(found.shift, entered.shift)
  claim differs_only_in_posts(result, entered) and new_posts_suit(result.shift, entered.shift)
  claim identical(result, entered) or result.saves_enough_over(entered)
  claim every relief, post in entered.shift.posts {
    result.shift.posts[relief] == post
      or result.saves_enough_over(Forecast(with_post(result.shift, relief, post), result.sampling))
  }

  var best = found
  while without_a_move(best, entered.shift.posts) is some(undone) { best = undone }
  if best.saves_enough_over(entered) { best } else { entered }
}

// Sends someone back to her entered post, if her move adds too little to the others'.
fn without_a_move(moved: Forecast, entered: [Post?]) -> Forecast? {
  for relief, post in entered {
    if moved.shift.posts[relief] == post { continue }
    undone = Forecast(with_post(moved.shift, relief, post), moved.sampling)
    if not moved.saves_enough_over(undone) { return undone }
  }

  none
}
