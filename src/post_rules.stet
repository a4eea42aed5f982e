// What a change of posts has to keep to. Only claims use these, and not the search itself.
import ./forecast { Forecast }
import ./line { Line, Post }
import ./rules
import ./shift { Shift }

pub spec fn differs_only_in_posts(a: Forecast, b: Forecast) -> Bool {
  a.shift.line == b.shift.line
    and a.shift.cars == b.shift.cars
    and a.shift.posts.size == b.shift.posts.size
    and a.sampling == b.sampling
}

pub spec fn new_posts_suit(moved: Shift, entered: Shift) -> Bool {
  every relief, post in moved.posts {
    entered.posts.get(relief) == some(post) or suits(entered.line, relief, post)
  }
}

// If `from` and `to` are both left out, she only covers the station where she stands.
pub spec fn suits(line: Line, index: Int, given: Post?) -> Bool {
  relief = line.relief.get(index) else return false
  post = given else return false
  (post.first == post.at or rules.knows(relief, post.first))
    and (post.last == post.at or rules.knows(relief, post.last))
    and (post.first < post.last or rules.knows(relief, post.at))
}
