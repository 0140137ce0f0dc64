// Who is waiting and who is inside. It knows a group by its index in the layout.

import sorted { SortedMap }
import ./doors { Doors }

pub type Status = absent | waiting | inside

internal type Visitors<Visitor: Key + Copy + Owned> {
  crowds: List<Crowd<Visitor>>,
  arrivals: Map<Visitor, Arrival> = Map(),
  next_number: Int = 0,
}
  // Each visitor is either inside or waiting, in its own group's crowd and no other.
  claim every visitor, arrival in @arrivals {
    0 <= arrival.group < @crowds.size
      and arrival.number < @next_number
      and @crowds[arrival.group].inside.has(visitor)
        != (@crowds[arrival.group].waiting.get(arrival.number) == visitor)
  }

  claim every group, crowd in @crowds {
    (every visitor in crowd.inside { @arrivals.get(visitor)?.group == group })
      and every entry in crowd.waiting.entries() {
        @arrivals.get(entry.value) == Arrival { group, number: entry.key }
      }
  }

// Visitors are numbered in the order that they arrive.
data Arrival { group: Int, number: Int }

// One group's visitors. The waiters are kept by their numbers, so that both the first and one that
// gives up are quick to remove.
type Crowd<Visitor: Key + Copy + Owned> {
  inside: Set<Visitor> = Set(),
  waiting: SortedMap<Int, Visitor> = SortedMap.new(),
}
  claim @waiting.is_valid()

internal fn Visitors.new(group_count: Size) -> Visitors<Visitor> {
  Visitors { crowds: List.filled(group_count, Crowd<Visitor> {}) }
}

internal fn Visitors.group_of(self, visitor: Visitor) -> Int? { @arrivals.get(visitor)?.group }

internal fn Visitors.status(self, visitor: Visitor) -> Status {
  group = @group_of(visitor) else return :absent
  if @crowds[group].inside.has(visitor) { :inside } else { :waiting }
}

internal fn Visitors.inside_count(self, group: Int) -> Size {
  require 0 <= group < @crowds.size

  @crowds[group].inside.size
}

internal fn Visitors.waiting_count(self, group: Int) -> Size {
  require 0 <= group < @crowds.size

  @crowds[group].waiting.size
}

internal fn Visitors.add_waiter(edit self, visitor: Visitor, group: Int) {
  require 0 <= group < @crowds.size
  require not @arrivals.has(visitor)

  claim @group_of(visitor) == group and @status(visitor) is :waiting
  claim @inside_count(group) == (old self).inside_count(group) and @waiting_count(group) > 0
  claim @has_only_changed(visitor, group, old self)

  @arrivals[visitor] = Arrival { group, number: @next_number }
  _ = @crowds[group].waiting.put(@next_number, visitor)
  @next_number += 1
}

internal fn Visitors.remove(edit self, visitor: Visitor) {
  claim @status(visitor) is :absent
  claim if (old self).group_of(visitor) is some(group) {
    was_inside = (old self).status(visitor) is :inside
    @inside_count(group) == (old self).inside_count(group) - (if was_inside { 1 } else { 0 })
      and @waiting_count(group)
        == (old self).waiting_count(group) - (if was_inside { 0 } else { 1 })
      and @has_only_changed(visitor, group, old self)
  }

  arrival = @arrivals.swap_remove(visitor) else panic("the visitor is here")
  edit crowd = @crowds[arrival.group]
  if not crowd.inside.swap_remove(visitor) { _ = crowd.waiting.remove(arrival.number) }
}

// Lets in as many of each group's first waiters as the doors have, and returns them in the order
// that they arrived.
internal fn Visitors.admit(edit self, doors: Doors) -> List<Visitor> {
  require doors.layout.timings.size == @crowds.size

  claim @group_count() == (old self).group_count()
  claim every group in 0..@group_count() {
    was_inside = (old self).inside_count(group)
    was_waiting = (old self).waiting_count(group)
    if doors.is_in_line(group) {
      @inside_count(group) == was_inside and @waiting_count(group) == was_waiting
    } else {
      (@inside_count(group) > 0) == (was_inside + was_waiting > 0) and @waiting_count(group) == 0
    }
  }

  claim every visitor: Visitor {
    goes_in = @group_of(visitor) is some(group) and not doors.is_in_line(group)
    @group_of(visitor) == (old self).group_of(visitor)
      and @status(visitor) == if goes_in { :inside } else { (old self).status(visitor) }
  }

  // The result has just those who went in, once each.
  claim every visitor: Visitor {
    result.count_of(visitor) == if @has_admitted(visitor, old self) { 1 } else { 0 }
  }

  claim every group in 0..@group_count() {
    @has_any_of(result, group)
      == (not doors.is_in_line(group) and (old self).waiting_count(group) > 0)
  }

  claim result.is_empty() == every group in 0..@group_count() { not @has_any_of(result, group) }

  var admitted = List<(Visitor, Int)>()
  for group in 0..@crowds.size {
    invariant every index, crowd in @crowds {
      if index >= group or doors.is_in_line(index) {
        identical(crowd, old @crowds[index])
      } else {
        crowd.has_let_in(old @crowds[index])
      }
    }

    invariant every visitor: Visitor {
      has_gone_in = (old self).group_of(visitor) is some(own)
        and own < group
        and not doors.is_in_line(own)
        and (old self).status(visitor) is :waiting

      admitted.count(entry => entry.0 == visitor) == if has_gone_in { 1 } else { 0 }
    }

    @crowds[group].let_in(doors.waiting_count(group), edit admitted)
  }

  admitted.sort_by_int(((_, arrival)) => arrival)
  in_order = admitted.map(((visitor, _)) => visitor)
  prove every visitor: Visitor {
    in_order.count_of(visitor) == if @has_admitted(visitor, old self) { 1 } else { 0 }
  }

  prove every visitor in in_order {
    @group_of(visitor) is some(group)
      and not doors.is_in_line(group)
      and (old self).waiting_count(group) > 0
  }

  // Any one of a group's waiters shows that the result has some of that group.
  prove every group, crowd in old @crowds {
    if not doors.is_in_line(group) and crowd.waiting.size > 0 { @has_any_of(in_order, group) }
  } by {
    spec first = crowd.waiting.entries()[0].value
    prove @group_of(first) == group and @has_admitted(first, old self)
    prove in_order.count_of(first) == 1
  }

  in_order
}

fn Crowd.let_in(edit self, left_outside: Int, edit admitted: List<(Visitor, Int)>) {
  claim @has_let_in(old self)
  claim every visitor: Visitor {
    added = if (old self).has_waiter(visitor) { 1 } else { 0 }
    admitted.count(entry => entry.0 == visitor)
      == (old admitted).count(entry => entry.0 == visitor) + added
  }

  while @waiting.size > left_outside and @waiting.pop_first() is some(first) {
    @inside.add(first.value)
    admitted.push((first.value, first.key))
  }
}

// The claims above are written in terms of these definitions, which are never compiled.

internal spec fn Visitors.group_count(self) -> Int { @crowds.size }

internal spec fn Visitors.has_any_of(self, visitors: [Visitor], group: Int) -> Bool {
  opaque

  any visitor in visitors { @group_of(visitor) == group }
}

// Every other visitor and every other group is as it was.
spec fn Visitors.has_only_changed(
  self,
  visitor: Visitor,
  group: Int,
  before: Visitors<Visitor>,
) -> Bool {
  @group_count() == before.group_count()
    and (every other: Visitor {
      if other != visitor {
        @group_of(other) == before.group_of(other) and @status(other) == before.status(other)
      }
    })
    and every other in 0..@group_count() {
      if other != group {
        @inside_count(other) == before.inside_count(other)
          and @waiting_count(other) == before.waiting_count(other)
      }
    }
}

spec fn Visitors.has_admitted(self, visitor: Visitor, before: Visitors<Visitor>) -> Bool {
  @status(visitor) is :inside and before.status(visitor) is :waiting
}

spec fn Crowd.has_let_in(self, before: Crowd<Visitor>) -> Bool {
  @waiting.is_empty()
    and @inside.is_empty() == (before.inside.is_empty() and before.waiting.is_empty())
    and every visitor: Visitor {
      @inside.has(visitor) == (before.inside.has(visitor) or before.has_waiter(visitor))
    }
}

spec fn Crowd.has_waiter(self, visitor: Visitor) -> Bool {
  any entry in @waiting.entries() { entry.value == visitor }
}
