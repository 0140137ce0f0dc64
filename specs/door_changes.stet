// The terms in which claims compare the doors with how they were before. They're never compiled.
// Each uses only those above it, and those in door_states.stet.

part of doors

// ---- Who has gone in or come out ----

internal spec fn Doors.has_same_doors(self, other: Doors) -> Bool { @doors == other.doors }

internal spec fn Doors.has_gone_in(self, group: Int, before: Doors) -> Bool {
  @inside_count(group) > before.inside_count(group)
}

// Whether the group's door has closed, or any of its waiters has gone in.
spec fn Doors.has_moved(self, group: Int, before: Doors) -> Bool {
  (before.is_open(group) and not @is_open(group)) or @has_gone_in(group, before)
}

// Each group that has emptied has the present time as its last exit. No other exit is forgotten,
// and none is made up for a group that had nobody inside.
internal spec fn Doors.has_noted_exits_since(self, before: Doors) -> Bool {
  every group in 0..@doors.size {
    if before.is_occupied(group) and not @is_occupied(group) {
      @last_exit(group) == @now
    } else {
      @last_exit(group) == before.last_exit(group)
        or (before.is_occupied(group) and @last_exit(group) == @now)
    }
  }
}

// Wherever more are inside than before, they're within the number that was last set.
internal spec fn Doors.has_kept_to_capacities_since(self, before: Doors) -> Bool {
  (@inside <= before.inside or fits(@inside, @layout.last_set_for_plan))
    and every group, door in @doors {
      door.inside <= before.inside_count(group)
        or fits(door.inside, @layout.last_set_for_group[group])
    }
}

// ---- The line keeps its order, and no group gets a second turn during a rival's wait ----

spec fn Doors.has_kept_position(self, group: Int, before: Doors) -> Bool {
  if not @is_in_line(group) { return true }
  if before.is_in_line(group) and before.is_occupied(group) == @is_occupied(group) {
    @position(group) == before.position(group)
  } else {
    @position(group) >= before.next_position
  }
}

// A group that has begun to wait, or has finished draining, is behind all that were waiting. Every
// other group that's still waiting has kept its position.
internal spec fn Doors.has_kept_line_since(self, before: Doors) -> Bool {
  every group in 0..@doors.size { @has_kept_position(group, before) }
}

// A group that was draining, or had already had its turn, stays out while that rival is waiting.
internal spec fn Doors.remembers_turns_since(self, before: Doors) -> Bool {
  every group in 0..@doors.size {
    every rival in 0..@doors.size {
      was_draining = before.is_draining(group) and @layout.conflicts(group, rival)
      if (was_draining or before.has_had_turn(group, rival)) and @is_in_line(rival) {
        (@has_had_turn(group, rival) or @has_gone_in(rival, before))
          and not @has_gone_in(group, before)
      }
    }
  }
}

// ---- A turn lasts its minimum, and ends only for a rival ----

// The group's turn that began at this time is still going on, or else it has lasted its minimum and
// has ended for a conflicting group, which is waiting or has just gone in.
internal spec fn Doors.keeps_turn(self, group: Int, began: MonotonicTime) -> Bool {
  if @is_open(group) { return @turn_began(group) == began }
  @now - began >= @layout.timings[group].min_turn
    and (any rival in 0..@doors.size {
      @layout.conflicts(group, rival) and (@is_in_line(rival) or @is_occupied(rival))
    })
    and every rival in 0..@doors.size {
      if @layout.conflicts(group, rival) and @is_in_line(rival) {
        @has_had_turn(group, rival) or @is_occupied(rival)
      }
    }
}

// Every turn has been kept, and none has begun for a group that had already had one.
spec fn Doors.has_kept_turns_since(self, before: Doors) -> Bool {
  every group, door in @doors {
    if before.turn_began(group) is some(began) {
      @keeps_turn(group, began)
    } else if @has_gone_in(group, before) {
      @keeps_turn(group, @now)
        and every rival in 0..@doors.size { not before.has_had_turn(group, rival) }
    } else {
      door == before.doors[group]
    }
  }
}

// ---- A turn ends just when it has to ----

// Whether a group that's in its turn has kept this one waiting during a call. A conflicting group
// that's inside can only have gone in during that call, and so it counts as having waited.
spec fn Doors.has_kept_waiting(self, group: Int, rival: Int) -> Bool {
  @layout.conflicts(group, rival) and (@is_in_line(rival) or @is_occupied(rival))
}

spec fn Doors.had_rival(self, group: Int) -> Bool {
  any rival in 0..@doors.size { @has_kept_waiting(group, rival) }
}

spec fn Doors.had_impatient_rival(self, group: Int, before: Doors) -> Bool {
  any rival in 0..@doors.size {
    @has_kept_waiting(group, rival)
      and is_due((before.wait_began(rival) else @now) + @layout.timings[rival].patience, @now)
  }
}

// Whether a call that found the doors as `before` had to end this turn. `has_queue` says whether
// any of the group were waiting for a place.
internal spec fn Doors.had_to_end(
  self,
  group: Int,
  turn: Turn,
  has_queue: Bool,
  before: Doors,
) -> Bool {
  timing = @layout.timings[group]
  has_gap = not has_queue and is_due(turn.last_entry + timing.gap, @now)
  is_due(turn.began + timing.min_turn, @now)
    and ((has_gap and @had_rival(group)) or @had_impatient_rival(group, before))
}

// The group's turn is this one, unless that had to end.
spec fn Doors.has_timed(self, group: Int, turn: Turn, has_queue: Bool, before: Doors) -> Bool {
  @turn(group) == if @had_to_end(group, turn, has_queue, before) { none } else { turn }
}

// The group's turn, even one that began in this call, goes on unless it had to end. Each entry
// moves its last entry, and nothing else does. Nobody gets in on a turn that was already over.
internal spec fn Doors.times_turn(self, group: Int, has_entry: Bool, before: Doors) -> Bool {
  opaque

  had_queue = before.doors[group].waiting > 0
  has_queue = @doors[group].waiting > 0
  if has_entry {
    @has_timed(group, before.turn_after_entry(group, @now), has_queue, before)
      and if before.turn(group) is some(turn) { not @had_to_end(group, turn, had_queue, before) }
  } else if before.turn(group) is some(turn) {
    @has_timed(group, turn, had_queue and has_queue, before)
  } else {
    not @is_open(group)
  }
}

spec fn Doors.has_timed_turn_since(self, group: Int, before: Doors) -> Bool {
  @times_turn(group, @has_gone_in(group, before), before)
}

// ---- Groups take turns at places ----

// While one group has lacked only a place and has got none, any other has got at most one. It has
// done so with a ticket that was no higher, and its new one is the higher.
spec fn Doors.has_shared_places_since(self, before: Doors) -> Bool {
  opaque

  @layout.last_set_for_plan is none
    or (@last_ticket >= before.last_ticket and every other in 0..@doors.size {
      if @has_gone_in(other, before) {
        @ticket(other) > before.last_ticket and every group in 0..@doors.size {
          if @lacks_only_a_place(group) and not @has_gone_in(group, before) {
            @inside_count(other) == before.inside_count(other) + 1
              and before.ticket(other) <= before.ticket(group)
          }
        }
      } else {
        @ticket(other) == before.ticket(other)
      }
    })
}

// The same for a whole call, which has let in this many of the other group and none of this one.
internal spec fn Doors.shares_places(
  self,
  group: Int,
  other: Int,
  entries: Int,
  before: Doors,
) -> Bool {
  opaque

  if @layout.last_set_for_plan is none or not @lacks_only_a_place(group) { return true }
  had_to_yield = before.doors[group].waiting > 0 and before.ticket(other) > before.ticket(group)
  entries <= (if had_to_yield { 0 } else { 1 })
    and if had_to_yield or entries > 0 { @ticket(other) > @ticket(group) }
}

// ---- What each step of a call may change ----

// Only an arrival ends a turn before the doors settle, and it doesn't count itself as waiting.
spec fn Doors.has_judged_arrival(self, group: Int, turn: Turn, were_waiting: Int) -> Bool {
  @keeps_turn(group, turn.began)
    and if @doors[group].waiting > were_waiting {
      @has_timed(group, turn, were_waiting > 0, self)
    } else {
      @turn(group) == turn
    }
}

// A call has told the doors of its time, and of any visitor that has come or gone, or capacity that
// has been set. They have yet to settle.
internal spec fn Doors.has_noted_call_since(self, before: Doors) -> Bool {
  @layout.has_same_times(before.layout)
    and @next_position >= before.next_position
    and @has_kept_line_since(before)
    and @remembers_turns_since(before)
    and every group in 0..@doors.size {
      not @has_gone_in(group, before)
        and @ticket(group) >= before.ticket(group)
        and (if before.doors[group].waiting > 0 { @ticket(group) == before.ticket(group) })
        and (if @wait_began(group) is some(began) { began == (before.wait_began(group) else @now) })
        and if before.turn(group) is some(turn) {
          @has_judged_arrival(group, turn, before.doors[group].waiting)
        } else {
          not @is_open(group)
        }
    }
}

// Some waiters may have gone in. Apart from that, nobody has come or gone. Every wait is as it was,
// except that a group whose turn has ended with some left outside has just joined the line.
internal spec fn Doors.has_only_admitted_since(self, before: Doors) -> Bool {
  @layout == before.layout
    and @now == before.now
    and @next_position >= before.next_position
    and every group, door in @doors {
      was = before.doors[group]
      door.last_exit == was.last_exit
        and door.inside >= was.inside
        and door.inside + door.waiting == was.inside + was.waiting
        and if before.is_open(group) or @has_gone_in(group, before) {
          if door.phase is :waiting(wait) {
            wait.began == @now and wait.position >= before.next_position
          }
        } else {
          door.phase == was.phase
        }
    }
}

// Of the first `count` doors, just those that were due have closed. The rest are as they were.
spec fn Doors.has_closed_due_doors(self, before: Doors, count: Int) -> Bool {
  @inside == before.inside and @last_ticket == before.last_ticket and every group, door in @doors {
    if group < count and before.must_close(group, @now) {
      not @is_open(group)
        and door.inside == before.doors[group].inside
        and door.ticket == before.ticket(group)
    } else {
      door == before.doors[group]
    }
  }
}

// Just one of the group has gone in, and the group has taken a new ticket.
spec fn Doors.has_let_in(self, group: Int, before: Doors) -> Bool {
  @doors == before.doors.with_item_at(group, @doors[group])
    and @inside_count(group) == before.inside_count(group) + 1
    and @ticket(group) > before.last_ticket
    and @last_ticket >= before.last_ticket
    and @turn(group) == before.turn_after_entry(group, @now)
}

// Each door is as it was, unless it's open and some of its group have just gone in.
spec fn Doors.has_only_opened_since(self, before: Doors) -> Bool {
  every group, door in @doors {
    if @has_gone_in(group, before) {
      @turn(group) == before.turn_after_entry(group, @now)
    } else {
      door == before.doors[group]
    }
  }
}

// What stays true while places are filled.
spec fn Doors.has_only_filled_since(self, before: Doors) -> Bool {
  @has_only_admitted_since(before)
    and @has_only_opened_since(before)
    and @has_kept_turns_since(before)
    and if before.is_settled() { self == before }
}

// The same, with no door opening.
spec fn Doors.has_only_filled_open_doors_since(self, before: Doors) -> Bool {
  @has_only_filled_since(before)
    and every group in 0..@doors.size { @is_open(group) == before.is_open(group) }
}
