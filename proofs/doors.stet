// Lemmas that the claims in doors.stet and turns.stet rest on.

part of doors

// What comes of a whole call, which the doors first note and then settle.
internal proof fn call_keeps_rules(before: Doors, noted: Doors, after: Doors) {
  require noted.has_noted_call_since(before)
  require after.has_only_admitted_since(noted) and after.has_kept_turns_since(noted)
  require every group in 0..after.doors.size { after.has_timed_turn_since(group, noted) }

  claim every group in 0..after.doors.size {
    after.times_turn(group, after.has_gone_in(group, noted), before)
  } by {
    call_times_turn(before, noted, after, group)
  }

  claim every group in 0..after.doors.size {
    if before.turn_began(group) is some(began) { after.keeps_turn(group, began) }
  } by {
    call_keeps_turn(before, noted, after, group)
  }

  claim every group in 0..after.doors.size { after.has_kept_position(group, before) } by {
    call_keeps_position(before, noted, after, group)
  }

  claim after.remembers_turns_since(noted)
}

proof fn call_keeps_turn(before: Doors, noted: Doors, after: Doors, group: Int) {
  require noted.has_noted_call_since(before) and 0 <= group < after.doors.size
  require after.has_only_admitted_since(noted) and after.has_kept_turns_since(noted)

  claim if before.turn_began(group) is some(began) {
    after.keeps_turn(group, began)
      and (noted.is_open(group) or after.doors[group] == noted.doors[group])
  }

  if before.is_open(group) {
    prove noted.has_no_rival_in_space(group)
    keeps_rivals(noted, after, group)
  }
}

// A group that's let in and rejoins the line in one call has a rival, so it wasn't draining.
proof fn call_keeps_position(before: Doors, noted: Doors, after: Doors, group: Int) {
  require noted.has_noted_call_since(before) and 0 <= group < after.doors.size
  require after.has_only_admitted_since(noted) and after.has_kept_turns_since(noted)

  claim after.has_kept_position(group, before)

  if before.is_draining(group) and after.has_gone_in(group, noted) {
    prove noted.has_no_rival_in_space(group)
  }
}

proof fn call_times_turn(before: Doors, noted: Doors, after: Doors, group: Int) {
  require noted.has_noted_call_since(before) and 0 <= group < after.doors.size
  require after.has_only_admitted_since(noted) and after.has_kept_turns_since(noted)
  require after.has_timed_turn_since(group, noted)

  claim after.times_turn(group, after.has_gone_in(group, noted), before)

  if before.is_open(group) {
    prove noted.has_no_rival_in_space(group)
    ends_alike(before, noted, after, group)
    keeps_rivals(noted, after, group)
    call_keeps_turn(before, noted, after, group)
  } else if after.has_gone_in(group, noted) {
    ends_alike(before, noted, after, group)
  }
}

spec fn Doors.has_no_rival_in_space(self, group: Int) -> Bool {
  every rival in 0..@doors.size { not (@layout.conflicts(group, rival) and @has_space(rival)) }
}

// It doesn't matter whether a turn is judged from before a call, or from just before it settles.
proof fn ends_alike(before: Doors, noted: Doors, after: Doors, group: Int) {
  require noted.has_noted_call_since(before) and after.has_only_admitted_since(noted)
  require 0 <= group < after.doors.size
  require noted.has_no_rival_in_space(group) or after.has_no_rival_in_space(group)

  claim after.had_impatient_rival(group, noted) == after.had_impatient_rival(group, before)
}

// Settling doesn't change which rivals a turn has kept waiting.
proof fn keeps_rivals(before: Doors, after: Doors, group: Int) {
  require after.has_only_admitted_since(before) and 0 <= group < after.doors.size
  require before.has_no_rival_in_space(group)

  claim after.had_rival(group) == before.had_rival(group)
  claim after.had_impatient_rival(group, before) == before.had_impatient_rival(group, before)
}

// A door is due to close just if, looking back, its turn had to end.
proof fn closes_if_it_had_to(before: Doors, after: Doors, group: Int) {
  require after.has_only_admitted_since(before) and 0 <= group < after.doors.size

  claim if before.turn(group) is some(turn) {
    before.must_close(group, before.now)
      == after.had_to_end(group, turn, before.doors[group].waiting > 0, before)
  }
}

// The doors that close last have occupants, so nothing is due once they have closed.
proof fn closing_opens_nothing(before: Doors, after: Doors) {
  require before.is_draining_if_due()
  require every group in 0..before.doors.size { not before.may_enter(group) }
  require after.has_only_admitted_since(before)
  require after.has_closed_due_doors(before, before.doors.size)

  claim after.is_settled()
}

proof fn keeps_turns_through(first: Doors, middle: Doors, last: Doors) {
  require middle.has_only_admitted_since(first) and middle.has_kept_turns_since(first)
  require last.has_only_admitted_since(middle) and last.has_kept_turns_since(middle)

  claim last.has_kept_turns_since(first)
}

// What comes of settling: closing the due doors, filling places, and closing the due ones again.
proof fn times_turn_through(first: Doors, drained: Doors, opened: Doors, last: Doors, group: Int) {
  require drained.has_only_admitted_since(first) and opened.has_only_admitted_since(first)
  require last.has_only_admitted_since(opened) and last.has_only_admitted_since(first)
  require drained.has_closed_due_doors(first, first.doors.size)
  require opened.has_only_opened_since(drained)
  require last.has_closed_due_doors(opened, first.doors.size)
  require drained.has_kept_turns_since(first) and opened.has_kept_turns_since(drained)
  require 0 <= group < first.doors.size

  claim last.has_timed_turn_since(group, first)

  closes_if_it_had_to(first, last, group)
  closes_if_it_had_to(opened, last, group)
  if opened.has_gone_in(group, drained) {
    prove opened.turn(group) == drained.turn_after_entry(group, first.now)
    prove drained.doors[group] == first.doors[group]
    waits_alike(first, opened, last, group)
  } else if opened.is_open(group) {
    prove opened.doors[group] == first.doors[group]
    waits_alike(first, opened, last, group)
  }
}

proof fn waits_alike(first: Doors, opened: Doors, last: Doors, group: Int) {
  require opened.has_only_admitted_since(first) and last.has_only_admitted_since(opened)
  require 0 <= group < first.doors.size and opened.is_open(group)

  claim last.had_impatient_rival(group, opened) == last.had_impatient_rival(group, first)
}

proof fn moves_unless_settled(first: Doors, drained: Doors, opened: Doors, last: Doors) {
  require drained.has_only_admitted_since(first) and opened.has_only_admitted_since(drained)
  require last.has_only_admitted_since(opened)
  require drained.has_closed_due_doors(first, first.doors.size)
  require opened.has_only_opened_since(drained)
  require last.has_closed_due_doors(opened, first.doors.size) and last.is_settled()

  claim first.is_settled() or any group in 0..first.doors.size { last.has_moved(group, first) }

  if every group in 0..first.doors.size { not last.has_moved(group, first) } {
    settled_alike(first, last)
  }
}

proof fn settled_alike(first: Doors, last: Doors) {
  require first.doors == last.doors and first.layout == last.layout and first.now == last.now
  require last.is_settled()

  claim first.is_settled()
}

// If nobody is inside, some door is due to move before long. The group that's first in the line can
// only be held up by a turn that has to end, or by a clearing time.
internal proof fn moves_when_empty(doors: Doors, group: Int, longest: Duration) {
  require 0 <= group < doors.doors.size and doors.is_in_line(group) and doors.is_settled()
  require every other in 0..doors.doors.size { not doors.is_occupied(other) }
  require doors.layout.has_no_time_over(longest)
  require longest >= 0s and doors.now + longest < unscheduled

  decreases doors.position(group)
  claim not doors.is_settled_at(doors.now + longest)

  ahead = range_list(0, doors.doors.size)
    .first_where(other => doors.is_in_line(other) and doors.position(other) < doors.position(group))
  if ahead is some(other) { moves_when_empty(doors, other, longest) }
}

proof fn fills_one_more(start: Doors, before: Doors, after: Doors, group: Int, checked: [Int]) {
  require before.has_only_filled_since(start) and before.has_checked(checked)
  require 0 <= group < before.doors.size and before.may_enter(group)
  require after.has_only_admitted_since(before) and after.has_let_in(group, before)

  claim after.has_only_filled_since(start)
  claim after.has_checked(checked) by { stays_checked(before, after, group, checked) }
}

proof fn fills_open_doors(
  start: Doors,
  before: Doors,
  after: Doors,
  kept_out: [Bool],
  checked: [Int],
) {
  require before.has_only_filled_since(start) and after.has_only_filled_open_doors_since(before)
  require before.keeps_out(kept_out) and before.has_checked(checked)

  claim after.has_only_filled_since(start)
  claim after.keeps_out(kept_out) and after.has_checked(checked)
}

// An entry puts nobody back in a group's way, unless it keeps that group out.
proof fn stays_checked(before: Doors, after: Doors, group: Int, checked: [Int]) {
  require 0 <= group < before.doors.size and before.has_checked(checked)
  require after.has_only_admitted_since(before) and after.has_let_in(group, before)

  claim after.has_checked(checked)
}

// Letting others in never leaves a group with fewer in its way.
proof fn lacked_a_place_before(before: Doors, after: Doors, group: Int) {
  require after.has_only_admitted_since(before) and 0 <= group < after.doors.size
  require every other in 0..after.doors.size {
    if before.has_space(other) { after.has_space(other) }
  }

  require after.lacks_only_a_place(group) and not after.has_gone_in(group, before)

  claim before.lacks_only_a_place(group)
}

proof fn shares_one_more(start: Doors, before: Doors, after: Doors, chosen: Int) {
  require before.has_only_admitted_since(start) and before.has_shared_places_since(start)
  require before.is_next_of(chosen, before.doors.size)
  require after.has_only_admitted_since(before) and after.has_let_in(chosen, before)

  claim after.has_shared_places_since(start)

  prove every group in 0..after.doors.size {
    if after.lacks_only_a_place(group) and group != chosen {
      before.lacks_only_a_place(group) and before.ticket(chosen) <= before.ticket(group)
    }
  } by {
    lacked_a_place_before(before, after, group)
  }
}

proof fn shares_places_through(first: Doors, drained: Doors, opened: Doors, last: Doors) {
  require drained.layout == first.layout and opened.layout == first.layout
  require drained.has_closed_due_doors(first, first.doors.size)
  require opened.has_shared_places_since(drained) and opened.is_draining_if_due()
  require last.has_only_admitted_since(opened)
    and last.has_closed_due_doors(opened, first.doors.size)

  claim last.has_shared_places_since(first)

  prove every group in 0..last.doors.size {
    if last.lacks_only_a_place(group) { opened.lacks_only_a_place(group) }
  }
}

internal proof fn call_shares_places(before: Doors, noted: Doors, after: Doors) {
  require noted.has_noted_call_since(before)
  require after.layout == noted.layout and after.has_shared_places_since(noted)

  claim every group in 0..after.doors.size {
    every other in 0..after.doors.size {
      entries = after.inside_count(other) - noted.inside_count(other)
      after.has_gone_in(group, noted) or after.shares_places(group, other, entries, before)
    }
  }
}
