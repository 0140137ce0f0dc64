// Lemmas that the claims in doors.stet and turns.stet rest on.

part of doors

// It doesn't matter whether a turn is judged from before a call, or from just before it settles.
internal proof fn ends_alike(before: Doors, unsettled: Doors, after: Doors) {
  require before.layout == after.layout and after.has_only_admitted_since(unsettled)
  require after.has_kept_turns_since(unsettled)
  require every group in 0..after.doors.size {
    if unsettled.wait_began(group) is some(began) {
      began == (before.wait_began(group) else after.now)
    }
  }

  claim every group in 0..after.doors.size {
    turn = before.turn(group) else after.new_turn()
    if unsettled.has_space(group) or after.has_space(group) {
      after.had_to_end(group, turn, unsettled) == after.had_to_end(group, turn, before)
    }
  }
}

// Settling doesn't undo what an arrival decided about its own group's turn.
internal proof fn arrival_decides(arrived: Doors, after: Doors, group: Int, turn: Turn) {
  require after.has_only_admitted_since(arrived) and after.has_kept_turns_since(arrived)
  require after.has_timed_turns_since(arrived) and 0 <= group < after.doors.size
  require not arrived.must_close(group, arrived.now)
  require arrived.is_open(group) != arrived.is_over(group, turn, arrived.now)
  require arrived.is_open(group)
    or any rival in 0..after.doors.size { arrived.has_had_turn(group, rival) }

  claim after.turn(group) == arrived.turn(group)
  claim after.is_open(group) != after.had_to_end(group, turn, arrived)
}

// The doors that close last have occupants, so nothing is due once they have closed.
proof fn closing_opens_nothing(before: Doors, after: Doors) {
  require before.is_draining_if_due()
  require every group in 0..before.doors.size { not before.may_open(group, before.now) }
  require after.has_only_admitted_since(before)
  require after.has_closed_due_doors(before, before.doors.size)

  claim after.is_settled()
}

proof fn keeps_turns_through(first: Doors, middle: Doors, last: Doors) {
  require middle.has_only_admitted_since(first) and middle.has_kept_turns_since(first)
  require last.has_only_admitted_since(middle) and last.has_kept_turns_since(middle)

  claim last.has_kept_turns_since(first)
}

// What comes of settling: closing the due doors, opening others, and closing the due ones again.
proof fn times_turns_through(first: Doors, drained: Doors, opened: Doors, last: Doors) {
  require drained.has_only_admitted_since(first) and opened.has_only_admitted_since(first)
  require last.has_only_admitted_since(opened)
  require drained.has_closed_due_doors(first, first.doors.size)
  require opened.has_only_opened_since(drained)
  require last.has_closed_due_doors(opened, first.doors.size)

  claim last.has_timed_turns_since(first)
  claim last == first or any group in 0..first.doors.size { last.has_moved(group, first) } by {
    prove if every group in 0..first.doors.size { not last.has_moved(group, first) } {
      every group, door in last.doors { door == first.doors[group] }
    }
  }

  prove every group in 0..first.doors.size {
    if first.turn(group) is some(turn) {
      first.is_over(group, turn, first.now) == last.had_to_end(group, turn, first)
    }
  }

  prove every group in 0..first.doors.size {
    if opened.turn(group) is some(turn) {
      opened.is_over(group, turn, first.now) == last.had_to_end(group, turn, first)
    }
  }
}

// If nobody is inside, some door is due to move before long. The group that's first in the line can
// only be held up by a turn that has to end, or by a clearing time.
internal proof fn moves_when_empty(doors: Doors, group: Int, longest: Duration) {
  require 0 <= group < doors.doors.size and doors.is_in_line(group)
  require every other in 0..doors.doors.size { not doors.is_occupied(other) }
  require doors.layout.has_no_time_over(longest)
  require longest >= 0s and doors.now + longest < unscheduled

  decreases doors.position(group)
  claim not doors.is_settled_at(doors.now + longest)

  ahead = range_list(0, doors.doors.size)
    .first_where(other => doors.is_in_line(other) and doors.position(other) < doors.position(group))
  if ahead is some(other) { moves_when_empty(doors, other, longest) }
}
