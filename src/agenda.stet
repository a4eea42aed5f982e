// A time for each person, which gives the earliest at once, however long the line is.
import ./person { never_ms }

pub data Appointment { at: Int, person: Size }

// A tournament tree. Node 1 is the root, node n has the earlier of nodes 2n and 2n + 1, and the
// second half of the list has the people in order.
pub type Agenda { nodes: List<Appointment> }

pub fn Agenda.new(people: Size) -> Agenda {
  var leaves = 1
  while leaves < people { leaves *= 2 }
  Agenda { nodes: List.filled(2 * leaves, Appointment { at: never_ms, person: 0 }) }
}

// A tie goes to the person with the lowest number.
pub fn Agenda.earliest(self) -> Appointment { @nodes[1] }

pub fn Agenda.time_for(self, person: Size) -> Int { @nodes[@nodes.size / 2 + person].at }

pub fn Agenda.set(edit self, person: Size, at: Int) {
  var node = @nodes.size / 2 + person
  if @nodes[node].at == at { return }

  @nodes[node] = Appointment { at, person }
  while node > 1 {
    node /= 2
    left = 2 * node
    @nodes[node] = @nodes[left + Int(@nodes[left + 1].at < @nodes[left].at)]
  }
}
