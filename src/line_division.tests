import ./fixtures { roof, shift_of }

const ana = "relief Ana: walk 1.4 m/s"

test "the line is divided by its calls, with a station for everyone while they last" {
  shift = shift_of("{roof}\n{ana}\nrelief Beto: walk 1 m/s", "P")
  needs = [(1, 2), (2, 5), (4, 3), (7, 4)].map(((station, calls)) => Need { station, calls })
  expect with_line_divided(shift, needs).posts
    == [Post { at: 2, first: 1, last: 2 }, Post { at: 7, first: 4, last: 7 }]
  expect with_line_divided(shift, needs[..2]).posts.map(post => post?.at) == [1, 2]
  expect with_line_divided(shift, needs[..1]).posts.map(post => post?.at) == [1, none]
}

test "someone who is absent gets no stretch" {
  shift = shift_of("{roof}\n{ana}, until 0 min\nrelief Beto: walk 1 m/s, until 9 min", "P")
  needs = [(1, 2), (2, 5), (4, 3)].map(((station, calls)) => Need { station, calls })
  expect with_line_divided(shift, needs).posts == [none, Post { at: 2, first: 1, last: 4 }]
}

test "a stretch's stations that she doesn't know go to someone else, or to nobody" {
  stations =
    ["A", "B", "C", "D", "E"].map(name => "station {name}: length 6 m, walk 1.1 m/s").join("\n")
  relief = "{ana}, knows A, knows C\nrelief Beto: walk 1 m/s, knows B, knows D"
  needs = List.filled_by(5, station => Need { station, calls: if station == 3 { 5 } else { 1 } })
  expect with_line_divided(shift_of("{stations}\n{relief}", "P"), needs).posts
    == [Post { at: 0, first: 0, last: 2 }, Post { at: 3, first: 1, last: 3 }]
}
