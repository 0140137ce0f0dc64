// The terms in which claims describe the doors at one moment. They're never compiled. Each uses
// only those above it, and door_changes.stet builds on them all.

part of doors

// ---- How each group stands ----

internal spec fn Doors.inside_count(self, group: Int) -> Int { @doors[group].inside }

internal spec fn Doors.total_inside(self) -> Int { @inside }

internal spec fn Doors.is_occupied(self, group: Int) -> Bool { @inside_count(group) > 0 }

spec fn Doors.has_space(self, group: Int) -> Bool { @is_open(group) or @is_occupied(group) }

internal spec fn Doors.is_draining(self, group: Int) -> Bool {
  @is_occupied(group) and not @is_open(group)
}

internal spec fn Doors.last_exit(self, group: Int) -> MonotonicTime? { @doors[group].last_exit }

internal spec fn Doors.turn(self, group: Int) -> Turn? {
  if @doors[group].phase is :open(turn) { turn } else { none }
}

internal spec fn Doors.turn_began(self, group: Int) -> MonotonicTime? {
  if @doors[group].phase is :open(turn) { turn.began } else { none }
}

// What the group's turn would be if one of its visitors went in at this time.
spec fn Doors.turn_after_entry(self, group: Int, time: MonotonicTime) -> Turn {
  Turn { began: @turn_began(group) else time, last_entry: time }
}

internal spec fn Doors.is_in_line(self, group: Int) -> Bool { @doors[group].phase is :waiting(_) }

internal spec fn Doors.position(self, group: Int) -> Int {
  if @doors[group].phase is :waiting(wait) { wait.position } else { @next_position }
}

internal spec fn Doors.wait_began(self, group: Int) -> MonotonicTime? {
  if @doors[group].phase is :waiting(wait) { wait.began } else { none }
}

internal spec fn Doors.ticket(self, group: Int) -> Int { @doors[group].ticket }

internal spec fn Doors.is_unused(self) -> Bool {
  @now == MonotonicTime.distant_past() and every door in @doors {
    door.phase is :closed and door.inside == 0 and door.last_exit is none
  }
}

// ---- When a door must close ----

spec fn is_due(deadline: MonotonicTime, time: MonotonicTime) -> Bool {
  deadline != MonotonicTime.distant_future() and time >= deadline
}

// Whether the rival is waiting through a gap in the group's turn, or has run out of patience.
spec fn Doors.ends_turn(self, rival: Int, group: Int, turn: Turn, time: MonotonicTime) -> Bool {
  @layout.conflicts(group, rival)
    and @doors[rival].phase is :waiting(wait)
    and ((@doors[group].waiting == 0 and is_due(turn.last_entry + @layout.timings[group].gap, time))
      or is_due(wait.began + @layout.timings[rival].patience, time))
}

spec fn Doors.is_over(self, group: Int, turn: Turn, time: MonotonicTime) -> Bool {
  is_due(turn.began + @layout.timings[group].min_turn, time)
    and any rival in 0..@doors.size { @ends_turn(rival, group, turn, time) }
}

spec fn Doors.must_close(self, group: Int, time: MonotonicTime) -> Bool {
  @doors[group].phase is :open(turn) and @is_over(group, turn, time)
}

// ---- When a door may open ----

spec fn fits(count: Int, capacity: Int?) -> Bool {
  if capacity is some(most) { count <= most } else { true }
}

// Whether the group has a waiter, and one more inside would be within both capacities.
spec fn Doors.has_place(self, group: Int) -> Bool {
  @doors[group].waiting > 0
    and fits(@inside_count(group) + 1, @layout.last_set_for_group[group])
    and fits(@inside + 1, @layout.last_set_for_plan)
}

spec fn Doors.has_open_rival(self, group: Int) -> Bool {
  any rival in 0..@doors.size { @is_open(rival) and @layout.conflicts(rival, group) }
}

// Whether a turn of the group's has closed or been draining during a conflicting rival's wait.
internal spec fn Doors.has_had_turn(self, group: Int, rival: Int) -> Bool {
  @layout.conflicts(group, rival)
    and @doors[rival].phase is :waiting(wait)
    and (@is_draining(group) or wait.position < @doors[group].line_end_after_turn)
}

// Whether the rival keeps a waiting group's door from opening at that time.
spec fn Doors.holds_up(self, rival: Int, group: Int, wait: Wait, time: MonotonicTime) -> Bool {
  clearing = @layout.clearing(rival, group) else return false
  door = @doors[rival]
  @has_space(rival)
    or (door.last_exit is some(exit) and not is_due(exit + clearing, time))
    or @has_had_turn(group, rival)
    or (door.phase is :waiting(other)
      and other.position < wait.position
      and not @has_open_rival(rival))
}

spec fn Doors.may_open(self, group: Int, time: MonotonicTime) -> Bool {
  @has_place(group)
    and @doors[group].phase is :waiting(wait)
    and every rival in 0..@doors.size { not @holds_up(rival, group, wait, time) }
}

// ---- Who gets the next place ----

spec fn Doors.may_enter(self, group: Int) -> Bool {
  (@is_open(group) and @has_place(group)) or @may_open(group, @now)
}

// Of the first `count` groups, this is the one with the lowest ticket that may go in, if any may.
spec fn Doors.is_next_of(self, choice: Int?, count: Int) -> Bool {
  (if choice is some(group) { 0 <= group < count and @may_enter(group) })
    and every other in 0..count {
      if @may_enter(other) {
        choice is some(group) and @doors[group].ticket <= @doors[other].ticket
      }
    }
}

spec fn Doors.has_given_way(self, rival: Int, group: Int) -> Bool {
  clearing = @layout.clearing(rival, group) else return true
  not @has_space(rival)
    and (if @last_exit(rival) is some(exit) { is_due(exit + clearing, @now) })
    and if @is_in_line(rival) {
      @position(group) < @position(rival) and not @is_occupied(group)
    }
}

// The group has a waiter and room of its own, and its door is open, or could open without passing
// anybody in the line. So only the plan's capacity can be keeping that waiter out.
internal spec fn Doors.lacks_only_a_place(self, group: Int) -> Bool {
  opaque

  @doors[group].waiting > 0
    and fits(@inside_count(group) + 1, @layout.last_set_for_group[group])
    and (@is_open(group) or every rival in 0..@doors.size { @has_given_way(rival, group) })
}

// ---- What the lists that speed up a search have to hold ----

// The marks are on just the groups that have a rival whose door is open.
spec fn Doors.keeps_out(self, marks: [Bool]) -> Bool {
  marks.size == @doors.size
    and every group, is_marked in marks { is_marked == @has_open_rival(group) }
}

// For each group in the line that isn't kept out, that many leading groups are out of its way.
spec fn Doors.has_checked(self, checked: [Int]) -> Bool {
  checked.size == @doors.size and every group, count in checked {
    0 <= count <= @doors.size
      and if @doors[group].phase is :waiting(wait) and not @has_open_rival(group) {
        every rival in 0..count { not @holds_up(rival, group, wait, @now) }
      }
  }
}

// ---- When nothing is overdue ----

// No door would be overdue to open or close at that time, if nobody came or went until then.
internal spec fn Doors.is_settled_at(self, time: MonotonicTime) -> Bool {
  every group in 0..@doors.size { not @may_open(group, time) and not @must_close(group, time) }
}

// No door is overdue, and nobody waits at an open door while there's a place for them.
internal spec fn Doors.is_settled(self) -> Bool {
  @is_settled_at(@now)
    and every group in 0..@doors.size { not (@is_open(group) and @has_place(group)) }
}

// Any door that has to close has occupants, so closing it won't let another one open.
spec fn Doors.is_draining_if_due(self) -> Bool {
  every group in 0..@doors.size {
    if @must_close(group, @now) { @is_occupied(group) }
  }
}
