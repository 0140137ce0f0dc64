// Who is waiting and who is inside. It knows a group by its index in the layout.

import sorted { SortedMap }
import ./doors { Doors }
import ./recheck { recheck }

pub type Status = absent | waiting | inside

internal type Visitors<Visitor: Key + Copy + Owned> {
  crowds: List<Crowd<Visitor>>,
  arrivals: Map<Visitor, Arrival> = Map(),
  next_number: Int = 0,
}
  claim every crowd in @crowds { crowd.waiting.is_valid() }

  // Each visitor is either inside or waiting, in its own group's crowd and no other.
  claim every visitor, arrival in @arrivals {
    0 <= arrival.group < @crowds.size
      and arrival.number < @next_number
      and @crowds[arrival.group].inside.has(visitor)
        != @crowds[arrival.group].waiting.has(arrival.number)
  }

  claim every group, crowd in @crowds {
    every visitor in crowd.inside { @arrivals.get(visitor)?.group == group }
  }

  claim every group, crowd in @crowds {
    every entry in crowd.waiting.entries() {
      @arrivals.get(entry.value) == Arrival { group, number: entry.key }
    }
  }

  // No two have the same number, and nobody is inside while an earlier one of its group waits.
  claim every a, first in @arrivals {
    every b, second in @arrivals {
      (if first.number == second.number { a == b })
        and if first.group == second.group
            and first.number < second.number
            and @crowds[second.group].inside.has(b) {
              @crowds[first.group].inside.has(a)
            }
    }
  }

// Visitors are numbered in the order that they arrive.
internal data Arrival { group: Int, number: Int }

// One group's visitors. The waiters are kept by their numbers, so that both the first and one that
// gives up are quick to remove.
type Crowd<Visitor: Key + Copy + Owned> {
  inside: Set<Visitor> = Set(),
  waiting: SortedMap<Int, Visitor> = SortedMap.new(),
}

internal fn Visitors.new(group_count: Size) -> Visitors<Visitor> {
  Visitors { crowds: List.filled(group_count, Crowd<Visitor> {}) }
}

internal fn Visitors.group_count(self) -> Size { @crowds.size }

internal fn Visitors.group_of(self, visitor: Visitor) -> Int? { @arrivals.get(visitor)?.group }

internal fn Visitors.status(self, visitor: Visitor) -> Status {
  group = @group_of(visitor) else return :absent
  recheck(0 <= group < @crowds.size)
  if @crowds[group].inside.has(visitor) { :inside } else { :waiting }
}

internal fn Visitors.inside_count(self, group: Int) -> Size {
  require 0 <= group < @crowds.size

  @crowds[group].inside.size
}

internal fn Visitors.waiting_count(self, group: Int) -> Size {
  require 0 <= group < @crowds.size

  @crowds[group].waiting.size
}

internal fn Visitors.add_waiter(edit self, visitor: Visitor, group: Int) {
  claim @group_of(visitor) == group and @status(visitor) is :waiting
  claim @inside_count(group) == (old self).inside_count(group)
  claim @waiting_count(group) == (old self).waiting_count(group) + 1
  claim every other: Visitor {
    if (old self).status(other) is not :absent { @came_before(other, visitor) }
  }

  claim @has_only_changed(visitor, group, old self)

  recheck(0 <= group < @crowds.size and not @arrivals.has(visitor))
  @arrivals[visitor] = Arrival { group, number: @next_number }
  _ = @crowds[group].waiting.put(@next_number, visitor)
  @next_number += 1
}

internal fn Visitors.remove(edit self, visitor: Visitor) {
  claim @status(visitor) is :absent
  claim if (old self).group_of(visitor) is some(group) {
    was_inside = (old self).status(visitor) is :inside
    @inside_count(group) == (old self).inside_count(group) - (if was_inside { 1 } else { 0 })
      and @waiting_count(group)
        == (old self).waiting_count(group) - (if was_inside { 0 } else { 1 })
      and @has_only_changed(visitor, group, old self)
  }

  arrival = @arrivals.swap_remove(visitor) else panic("the visitor is here")
  recheck(0 <= arrival.group < @crowds.size)
  edit crowd = @crowds[arrival.group]
  if not crowd.inside.swap_remove(visitor) { _ = crowd.waiting.remove(arrival.number) }
}

// Lets in as many of each group's first waiters as the doors have, and returns them in the order
// that they arrived.
internal fn Visitors.admit(edit self, doors: Doors) -> List<Visitor> {
  claim @has_only_let_in_since(old self)
  claim @has_caught_up(@group_count(), doors, old self)

  // The result has just those who went in, once each.
  claim every visitor: Visitor {
    result.count_of(visitor) == if @has_admitted(visitor, old self) { 1 } else { 0 }
  }

  claim every group in 0..@group_count() {
    @has_any_of(result, group) == (@waiting_count(group) < (old self).waiting_count(group))
  }

  claim every group in 0..@group_count() {
    @count_in(result, group) == (old self).waiting_count(group) - @waiting_count(group)
  }

  claim result.is_empty() == every group in 0..@group_count() { not @has_any_of(result, group) }

  recheck(doors.group_count() == @crowds.size)
  var admitted = List<(Visitor, Int)>()
  for group in 0..@crowds.size {
    invariant @has_only_let_in_since(old self) and @lists_entries(admitted, old self)
    invariant @has_caught_up(group, doors, old self) and @is_untouched_from(group, old self)

    while @waiting_count(group) > doors.waiting_count(group) {
      decreases @waiting_count(group)

      admitted.push(@let_in(group))
    }
  }

  admitted.sort_by_int(((_, number)) => number)
  in_order = admitted.map(((visitor, _)) => visitor)
  prove every visitor: Visitor {
    in_order.count_of(visitor) == if @has_admitted(visitor, old self) { 1 } else { 0 }
  }

  prove every visitor in in_order { @has_admitted(visitor, old self) }
  prove every visitor: Visitor {
    if @has_admitted(visitor, old self) { in_order.has(visitor) }
  }

  in_order
}

// Moves the group's first waiter inside, and returns it with its number.
fn Visitors.let_in(edit self, group: Int) -> (Visitor, Int) {
  require 0 <= group < @crowds.size

  claim @has_admitted(result.0, old self) and @group_of(result.0) == group
  claim identical(@arrivals, old @arrivals)
  claim @inside_count(group) == (old self).inside_count(group) + 1
  claim @waiting_count(group) == (old self).waiting_count(group) - 1
  claim @has_only_changed(result.0, group, old self)

  first = @crowds[group].waiting.pop_first() else panic("the group has a waiter")
  @crowds[group].inside.add(first.value)
  (first.value, first.key)
}

// The claims above are written in terms of these definitions, which are never compiled.

internal spec fn Visitors.has_any_of(self, visitors: [Visitor], group: Int) -> Bool {
  opaque

  any visitor in visitors { @group_of(visitor) == group }
}

internal spec fn Visitors.count_in(self, visitors: [Visitor], group: Int) -> Int {
  opaque

  claim result >= 0

  visitors.count(visitor => @arrivals.get(visitor)?.group == group)
}

// Every other visitor and every other group is as it was.
spec fn Visitors.has_only_changed(
  self,
  visitor: Visitor,
  group: Int,
  before: Visitors<Visitor>,
) -> Bool {
  @group_count() == before.group_count()
    and (every other: Visitor {
      if other != visitor {
        @arrival(other) == before.arrival(other) and @status(other) == before.status(other)
      }
    })
    and every other in 0..@group_count() {
      if other != group {
        @inside_count(other) == before.inside_count(other)
          and @waiting_count(other) == before.waiting_count(other)
      }
    }
}

spec fn Visitors.has_admitted(self, visitor: Visitor, before: Visitors<Visitor>) -> Bool {
  @status(visitor) is :inside and before.status(visitor) is :waiting
}

internal spec fn Visitors.arrival(self, visitor: Visitor) -> Arrival? { @arrivals.get(visitor) }

// Whether both are here, and arrived in this order.
internal spec fn Visitors.came_before(self, first: Visitor, second: Visitor) -> Bool {
  @arrival(first) is some(earlier)
    and @arrival(second) is some(later)
    and earlier.number < later.number
}

// Some waiters may have gone in. Apart from that, nobody has come or gone.
spec fn Visitors.has_only_let_in_since(self, before: Visitors<Visitor>) -> Bool {
  @group_count() == before.group_count()
    and (every group in 0..@group_count() {
      @waiting_count(group) <= before.waiting_count(group)
        and @inside_count(group) + @waiting_count(group)
          == before.inside_count(group) + before.waiting_count(group)
    })
    and every visitor: Visitor {
      @arrival(visitor) == before.arrival(visitor)
        and (@status(visitor) == before.status(visitor) or @has_admitted(visitor, before))
    }
}

// The same, and the list has just those who went in, once each.
internal spec fn Visitors.has_let_in_just(
  self,
  admitted: [Visitor],
  before: Visitors<Visitor>,
) -> Bool {
  @has_only_let_in_since(before) and every visitor: Visitor {
    admitted.count_of(visitor) == if @has_admitted(visitor, before) { 1 } else { 0 }
  }
}

// The list has each visitor that has gone in once, and just their groups have fewer waiters.
spec fn Visitors.lists_entries(
  self,
  admitted: [(Visitor, Int)],
  before: Visitors<Visitor>,
) -> Bool {
  (every visitor: Visitor {
    admitted.count(entry => entry.0 == visitor)
      == if @has_admitted(visitor, before) { 1 } else { 0 }
  })
    and every group in 0..@group_count() {
      (@waiting_count(group) < before.waiting_count(group)) == any visitor: Visitor {
        @has_admitted(visitor, before) and @group_of(visitor) == group
      }
    }
}

// The first `count` groups have as many waiters as the doors say, unless they had fewer already.
spec fn Visitors.has_caught_up(self, count: Int, doors: Doors, before: Visitors<Visitor>) -> Bool {
  every group in 0..count {
    @waiting_count(group) == min(doors.waiting_count(group), before.waiting_count(group))
  }
}

spec fn Visitors.is_untouched_from(self, start: Int, before: Visitors<Visitor>) -> Bool {
  every group in start..@group_count() { @waiting_count(group) == before.waiting_count(group) }
}
