// Divides the line among the relief workers, as a fresh start for the search for posts.
import ./line { Line, Post }
import ./needs { Need, known_to }
import ./post_rules { new_posts_suit }
import ./shift { Shift }

// Gives each relief worker a stretch of her own, with about an equal share of the calls, and posts
// her at the busiest station there that she knows. Those that she doesn't are left for the others.
pub fn with_line_divided(shift: Shift, needs: [Need]) -> Shift {
  claim new_posts_suit(result, shift)

  people = shift.line.relief
  var divided = shift, rest = copy needs, free = present(shift.line)
  loop {
    rest.retain(need => free.any(relief => people[relief].knows(need.station)))
    stretch = rest[..fair_share(rest, free.size)]

    // Of those who could take it, it goes to the one who's of least use further down the line.
    relief = free
        .filter(each => not known_to(people[each], stretch).is_empty())
        .min_by(each => known_to(people[each], rest[stretch.size..]).sum(need => need.calls))
      else break
    hers = known_to(people[relief], stretch)
    busiest = hers.max_by(need => need.calls) else panic("she knows one")
    divided.posts[relief] = Post {
      at: busiest.station,
      first: hers[0].station,
      last: hers[hers.size - 1].station,
    }

    rest.retain(need => not hers.has(need))
    free.retain(other => other != relief)
  }

  divided
}

// The relief workers who aren't absent for the whole shift.
pub fn present(line: Line) -> List<Size> {
  List
    .filled_by(line.relief.size, relief => Size(relief))
    .filter(relief => not line.relief[relief].has_to_go(0))
}

// How many of these stations the first of several people takes. She leaves one for each of the
// others.
fn fair_share(needs: [Need], people: Int) -> Int {
  total = needs.sum(need => need.calls)
  var size = min(1, needs.size)
  while size + people <= needs.size and needs[..size].sum(need => need.calls) * people < total {
    size += 1
  }

  size
}
