type Small = Int where 0 <= it < 5

test "the earliest is what a plain search finds" (
  extra_people: Small,
  changes: List<(Small, Small)>,
) {
  var times = List.filled(extra_people + 1, never_ms)
  var agenda = Agenda(times.size)
  for (who, at) in changes {
    person = who % times.size
    agenda.set(person, at)
    times[person] = at
    expect times.min() == agenda.earliest().at
    expect times.find(agenda.earliest().at) == agenda.earliest().person
  }
}
