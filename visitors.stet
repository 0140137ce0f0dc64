// Who is waiting and who is inside. It knows a group by its index in the layout.

import ./doors { Doors }

pub type Status = absent | waiting | inside

internal type Visitors<Visitor: Key + Copy + Owned> {
  crowds: List<Crowd<Visitor>>,
  groups: Map<Visitor, Int> = Map(),
  arrivals: Int = 0,
}

// One group's visitors. Each waiter has the number of its arrival, since a Map loses its order when
// one of them gives up.
type Crowd<Visitor: Key + Copy + Owned> {
  inside: Set<Visitor> = Set(),
  waiting: Map<Visitor, Int> = Map(),
}

internal fn Visitors.new(group_count: Size) -> Visitors<Visitor> {
  Visitors { crowds: List.filled(group_count, Crowd<Visitor> {}) }
}

internal fn Visitors.group_of(self, visitor: Visitor) -> Int? { @groups.get(visitor) }

internal fn Visitors.status(self, visitor: Visitor) -> Status {
  group = @groups.get(visitor) else return :absent
  if @crowds[group].inside.has(visitor) { :inside } else { :waiting }
}

internal fn Visitors.inside_count(self, group: Int) -> Size { @crowds[group].inside.size }

internal fn Visitors.waiting_count(self, group: Int) -> Size { @crowds[group].waiting.size }

internal fn Visitors.add_waiter(edit self, visitor: Visitor, group: Int) {
  require not @groups.has(visitor)

  @groups[visitor] = group
  @crowds[group].waiting[visitor] = @arrivals
  @arrivals += 1
}

internal fn Visitors.remove(edit self, visitor: Visitor) {
  group = @groups.swap_remove(visitor) else panic("the visitor is here")
  @crowds[group].inside.swap_remove(visitor)
  @crowds[group].waiting.swap_remove(visitor)
}

// Lets in the waiters of every group that no longer has to wait, and returns them in the order that
// they arrived.
internal fn Visitors.admit(edit self, doors: Doors) -> List<Visitor> {
  var admitted = List<(Visitor, Int)>()
  for group in 0..@crowds.size {
    if not doors.is_waiting(group) { @crowds[group].let_in(edit admitted) }
  }

  admitted.sort_by_int(((_, arrival)) => arrival)
  admitted.map(((visitor, _)) => visitor)
}

fn Crowd.let_in(edit self, edit admitted: List<(Visitor, Int)>) {
  for visitor, arrival in @waiting {
    @inside.add(visitor)
    admitted.push((visitor, arrival))
  }

  @waiting.clear()
}
