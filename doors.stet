// Decides when each group's door opens and closes. It knows a group by its index in the layout,
// and knows how many of that group are waiting and inside, but not who.

part proofs/doors

import ./plan { Layout, has_room }

// When something happens if nothing has been scheduled. This time never counts as having come.
const unscheduled = MonotonicTime.distant_future()

// Groups that wait form a line, in which a lower position is further ahead.
type Wait { position: Int, began: MonotonicTime }

internal data Turn { began: MonotonicTime, last_entry: MonotonicTime }

// A group is in the line while it has waiters at a closed door. Any at an open door lack a place.
type Phase = closed | waiting(Wait) | open(Turn)

type Door {
  phase: Phase = :closed,
  inside: Int = 0,
  waiting: Int = 0,
  last_exit: MonotonicTime? = none,

  // Groups take turns at places. A group takes a new ticket when it comes to have waiters, and at
  // each entry, so the lowest has had waiters for longest with none going in.
  ticket: Int = 0,

  // The next position in the line when this door last closed, or when the group then finished
  // draining. So a group that has a lower position has already waited through one of its turns.
  line_end_after_turn: Int = 0,
}

internal type Doors {
  pub readonly layout: Layout,
  doors: List<Door>,
  inside: Int = 0,
  next_position: Int = 0,
  last_ticket: Int = 0,

  // The latest time that any call was given.
  pub readonly now: MonotonicTime = MonotonicTime.distant_past(),
}
  claim @doors.size == @layout.timings.size

  // While a group has the space, no conflicting group has it, and they've all had time to clear.
  claim every group in 0..@doors.size {
    every rival, door in @doors {
      if @has_space(group) and @layout.clearing(rival, group) is some(clearing) {
        not @has_space(rival) and if door.last_exit is some(exit) { @now - exit >= clearing }
      }
    }
  }

  // Nothing is dated in the future.
  claim every door in @doors {
    (if door.phase is :open(turn) { turn.began <= turn.last_entry <= @now })
      and if door.last_exit is some(exit) { exit <= @now }
  }

  // A group joins the line at its end.
  claim @next_position >= 0 and every door in @doors {
    0 <= door.line_end_after_turn <= @next_position
      and if door.phase is :waiting(wait) {
        door.line_end_after_turn <= wait.position < @next_position
      }
  }

  // A door stays closed while a conflicting group that has waited through its turn is waiting. That
  // group isn't draining, so it won't lose its position.
  claim every group in 0..@doors.size {
    every rival in 0..@doors.size {
      if @has_had_turn(group, rival) { not @is_open(group) and not @is_occupied(rival) }
    }
  }

internal fn Doors.new(take layout: Layout) -> Doors {
  Doors { doors: List.filled(layout.timings.size, Door {}), layout }
}

internal fn Doors.is_open(self, group: Int) -> Bool {
  require 0 <= group < @doors.size

  @doors[group].phase is :open(_)
}

internal fn Doors.waiting_count(self, group: Int) -> Int {
  require 0 <= group < @doors.size

  @doors[group].waiting
}

// An earlier time than the last one counts as the last one, so an exit is never dated before its
// entry, and a clearing time can only be made longer.
internal fn Doors.set_time(edit self, now: MonotonicTime) { @now = max(@now, now) }

// Somebody has come to the group's door. They wait there until `settle` lets them in.
internal fn Doors.arrive(edit self, group: Int) {
  require 0 <= group < @doors.size

  claim @layout == old @layout and @now == old @now
  claim @doors == (old @doors).with_item_at(group, @doors[group])
  claim @last_exit(group) == (old self).last_exit(group)
  claim @is_open(group) or @is_in_line(group)
  claim if (old self).is_in_line(group) {
    @doors[group] == old @doors[group]
  } else if @doors[group].phase is :waiting(wait) {
    wait.began == @now and wait.position == old @next_position
  }

  claim if (old self).turn_began(group) is some(began) {
    @keeps_turn(group, began)
      and if not @is_open(group) {
        any rival in 0..@doors.size { @has_had_turn(group, rival) }
      }
  } else {
    not @is_open(group)
      and @doors[group].line_end_after_turn == old @doors[group].line_end_after_turn
  }

  claim if (old self).turn(group) is some(turn) {
    @turn(group) == if @is_over(group, turn, @now) { none } else { turn }
  }

  claim not @must_close(group, @now)
  claim @inside_count(group) == (old self).inside_count(group)
  claim @waiting_count(group) == (old self).waiting_count(group) + 1

  // If the caller's timer is late, an arrival mustn't revive a turn that's over.
  @close_if_due(group)

  if @doors[group].waiting == 0 {
    @last_ticket += 1
    @doors[group].ticket = @last_ticket
  }

  @doors[group].waiting += 1
  if @doors[group].phase is :closed {
    @doors[group].phase = :waiting(Wait { position: @next_position, began: @now })
    @next_position += 1
  }
}

// One of the group's occupants has left. The last exit after its door has closed ends its turn, and
// its waiters go behind every group that's waiting. They keep the time that they've waited.
internal fn Doors.come_out(edit self, group: Int) {
  require 0 <= group < @doors.size
  require @doors[group].inside > 0

  claim @layout == old @layout and @now == old @now
  claim @doors == (old @doors).with_item_at(group, @doors[group])
  claim @inside_count(group) == (old self).inside_count(group) - 1
  claim @last_exit(group) == if @is_occupied(group) { (old self).last_exit(group) } else { @now }
  claim @turn(group) == (old self).turn(group)
  claim @wait_began(group) == (old self).wait_began(group) and @has_kept_line_since(old self)
  claim every a in 0..@doors.size {
    every b in 0..@doors.size { @has_had_turn(a, b) == (old self).has_had_turn(a, b) }
  }

  @inside -= 1
  @doors[group].inside -= 1
  if @doors[group].inside > 0 { return }

  @doors[group].last_exit = @now
  if @is_open(group) { return }

  @doors[group].line_end_after_turn = @next_position
  if @doors[group].phase is :waiting(wait) {
    @doors[group].phase = :waiting(Wait { ..wait, position: @next_position })
    @next_position += 1
  }
}

// One of the group's waiters has given up.
internal fn Doors.give_up(edit self, group: Int) {
  require 0 <= group < @doors.size
  require @doors[group].waiting > 0

  edit door = @doors[group]
  door.waiting -= 1
  if door.waiting == 0 and door.phase is :waiting(_) { door.phase = :closed }
}

// Moves every door whose time has come, and fills the free places. Doors close first, so a place
// that's freed as a turn ends comes too late for it.
internal fn Doors.settle(edit self) {
  claim terminates
  claim @is_settled()
  claim if (old self).is_settled() {
    self == old self
  } else {
    any group in 0..@doors.size { @has_moved(group, old self) }
  }

  claim @has_only_admitted_since(old self) and @has_kept_turns_since(old self)
  claim @has_timed_turns_since(old self)

  @close_due_doors()
  spec drained = self

  @fill_places()

  // A turn may be over as soon as it has begun.
  spec opened = self
  @close_due_doors()
  proof closing_opens_nothing(opened, self)
  proof keeps_turns_through(old self, opened, self)
  proof times_turns_through(old self, drained, opened, self)
}

// When a door will next open or close, if nobody comes or goes before then.
internal fn Doors.next_change(self) -> MonotonicTime? {
  claim every time: MonotonicTime {
    (result is some(change) and change <= time) != @is_settled_at(time)
  }

  claim if result is some(change) { change < unscheduled }

  kept_out = @kept_out()
  var earliest = unscheduled
  for group in 0..@doors.size {
    invariant every time: MonotonicTime {
      is_due(earliest, time)
        == any done in 0..group { @may_open(done, time) or @must_close(done, time) }
    }

    earliest = min(earliest, min(@opens_at(group, kept_out), @closes_at(group)))
  }

  if earliest < unscheduled { earliest } else { none }
}

fn Doors.has_come(self, time: MonotonicTime) -> Bool { time <= @now and time < unscheduled }

fn Doors.close_due_doors(edit self) {
  claim @has_closed_due_doors(old self, @doors.size)
  claim @has_only_admitted_since(old self) and @has_kept_turns_since(old self)

  for group in 0..@doors.size {
    invariant @has_only_admitted_since(old self) and @has_kept_turns_since(old self)
    invariant @has_closed_due_doors(old self, group)

    @close_if_due(group)
  }
}

// If anybody is left outside, the group begins to wait for its next turn.
fn Doors.close_if_due(edit self, group: Int) {
  require 0 <= group < @doors.size

  if not @has_come(@closes_at(group)) { return }
  @doors[group].phase = :closed
  @doors[group].line_end_after_turn = @next_position
  if @doors[group].waiting > 0 {
    @doors[group].phase = :waiting(Wait { position: @next_position, began: @now })
    @next_position += 1
  }
}

fn Doors.fill_places(edit self) {
  // Most calls have nobody to let in, and needn't pay for the lists below.
  if @doors.all(door => door.waiting == 0) { return }

  var kept_out = @kept_out(), checked = List.filled(@doors.size, 0)
  while @next_to_enter(kept_out, edit checked) is some(group) {
    // A door that opens may let other groups join its turn.
    if not @is_open(group) { @mark_rivals(group, edit kept_out) }
    @let_in(group)

    // Groups compete only for the plan's places, so without a limit there's no need to choose
    // again.
    while @layout.capacity is none and @has_place_for_waiter(group) { @let_in(group) }
  }
}

// Of the groups that could use a place now, the one with the lowest ticket.
//
// For each group, `checked` counts the leading groups that are known to be out of its way. An entry
// can only put one back in its way by keeping it out, so each search goes on where the last
// stopped. Starting again would make a call that opens many doors take the cube of the number of
// groups.
fn Doors.next_to_enter(self, kept_out: [Bool], edit checked: [Int]) -> Int? {
  var best: Int? = none
  for group, door in @doors {
    if kept_out[group] or not @has_place_for_waiter(group) { continue }
    if best is some(other) and @doors[other].ticket <= door.ticket { continue }
    if door.phase is :waiting(wait) {
      checked[group] = @first_in_way(group, wait, kept_out, checked[group])
      if checked[group] < @doors.size { continue }
    }

    best = group
  }

  best
}

// The first rival from `start` on that holds the group up now, or else the number of groups.
fn Doors.first_in_way(self, group: Int, wait: Wait, kept_out: [Bool], start: Int) -> Int {
  for rival in start..@doors.size {
    if not @has_come(@gives_way_at(rival, group, wait, kept_out)) { return rival }
  }

  @doors.size
}

fn Doors.has_place_for_waiter(self, group: Int) -> Bool {
  require 0 <= group < @doors.size

  door = @doors[group]
  door.waiting > 0
    and has_room(@layout.group_capacities[group], door.inside)
    and has_room(@layout.capacity, @inside)
}

// Admits the group's first waiter, which begins a turn unless the door is open already.
fn Doors.let_in(edit self, group: Int) {
  require 0 <= group < @doors.size

  edit door = @doors[group]
  began = if door.phase is :open(turn) { turn.began } else { @now }
  door.phase = :open(Turn { began, last_entry: @now })
  door.waiting -= 1
  door.inside += 1
  @inside += 1
  @last_ticket += 1
  door.ticket = @last_ticket
}

// A door closes only for a conflicting group that's waiting, and never during its minimum turn.
// After that it closes at the first gap in the arrivals, or when such a group has waited enough.
// There's no gap while anybody is waiting for a place.
fn Doors.closes_at(self, group: Int) -> MonotonicTime {
  require 0 <= group < @doors.size

  claim every time: MonotonicTime { is_due(result, time) == @must_close(group, time) }

  :open(turn) = @doors[group].phase else return unscheduled
  timing = @layout.timings[group]
  gap_ends = if @doors[group].waiting > 0 { unscheduled } else { turn.last_entry + timing.gap }
  var earliest = unscheduled
  for rival, door in @doors {
    if door.phase is :waiting(wait) and @layout.conflicts(group, rival) {
      out_of_patience = wait.began + @layout.timings[rival].patience
      earliest = min(earliest, min(gap_ends, out_of_patience))
    }
  }

  max(turn.began + timing.min_turn, earliest)
}

// A waiting group's door opens once it has a place, and every conflicting group has given way.
fn Doors.opens_at(self, group: Int, kept_out: [Bool]) -> MonotonicTime {
  require 0 <= group < @doors.size
  proved require @keeps_out(kept_out)

  claim every time: MonotonicTime { is_due(result, time) == @may_open(group, time) }

  :waiting(wait) = @doors[group].phase else return unscheduled
  if not @has_place_for_waiter(group) { return unscheduled }
  var all_clear = MonotonicTime.distant_past()
  for rival in 0..@doors.size {
    all_clear = max(all_clear, @gives_way_at(rival, group, wait, kept_out))
    if all_clear == unscheduled { return unscheduled }
  }

  all_clear
}

// A conflicting group is in a waiting one's way until it has gone and has cleared. The waiting one
// may pass one that's ahead in the line in order to join a turn which keeps that group out anyway,
// but not if that group has already waited through one of its turns. While it's draining, every
// conflicting waiter is waiting through its turn, and so goes first.
fn Doors.gives_way_at(self, rival: Int, group: Int, wait: Wait, kept_out: [Bool]) -> MonotonicTime {
  require 0 <= rival < @doors.size and 0 <= group < @doors.size

  clearing = @layout.clearing(rival, group) else return MonotonicTime.distant_past()
  door = @doors[rival]
  if door.inside > 0 or door.phase is :open(_) { return unscheduled }
  if door.phase is :waiting(other) {
    own = @doors[group]
    has_had_turn = own.inside > 0 or other.position < own.line_end_after_turn
    if has_had_turn or (other.position < wait.position and not kept_out[rival]) {
      return unscheduled
    }
  }

  if door.last_exit is some(exit) { exit + clearing } else { MonotonicTime.distant_past() }
}

// For each group, whether a conflicting one has its door open.
fn Doors.kept_out(self) -> List<Bool> {
  claim @keeps_out(result)

  var kept_out = List.filled(@doors.size, false)
  for group in 0..@doors.size {
    if @is_open(group) { @mark_rivals(group, edit kept_out) }
  }

  kept_out
}

fn Doors.mark_rivals(self, group: Int, edit marks: [Bool]) {
  require 0 <= group < @doors.size and marks.size == @doors.size

  claim every rival, is_marked in marks {
    is_marked == ((old marks)[rival] or @layout.conflicts(group, rival))
  }

  for rival in 0..marks.size {
    if @layout.conflicts(group, rival) { marks[rival] = true }
  }
}

// The claims above are written in terms of these definitions, which are never compiled.

spec fn is_due(deadline: MonotonicTime, time: MonotonicTime) -> Bool {
  deadline != MonotonicTime.distant_future() and time >= deadline
}

internal spec fn Doors.is_in_line(self, group: Int) -> Bool { @doors[group].phase is :waiting(_) }

internal spec fn Doors.inside_count(self, group: Int) -> Int { @doors[group].inside }

internal spec fn Doors.is_occupied(self, group: Int) -> Bool { @inside_count(group) > 0 }

internal spec fn Doors.last_exit(self, group: Int) -> MonotonicTime? { @doors[group].last_exit }

internal spec fn Doors.is_unused(self) -> Bool {
  @now == MonotonicTime.distant_past() and every door in @doors {
    door.phase is :closed and door.inside == 0 and door.last_exit is none
  }
}

// Whether the group's door has closed, or its waiters have gone in.
spec fn Doors.has_moved(self, group: Int, before: Doors) -> Bool {
  (before.is_open(group) and not @is_open(group))
    or (before.is_in_line(group) and not @is_in_line(group))
}

internal spec fn Doors.has_same_doors(self, other: Doors) -> Bool { @doors == other.doors }

spec fn Doors.has_space(self, group: Int) -> Bool { @is_open(group) or @is_occupied(group) }

internal spec fn Doors.is_draining(self, group: Int) -> Bool {
  @is_occupied(group) and not @is_open(group)
}

// Each group that has emptied has the present time as its last exit. No other exit is forgotten,
// and none is made up for a group that had nobody inside.
internal spec fn Doors.has_noted_exits_since(self, before: Doors) -> Bool {
  every group in 0..@doors.size {
    if before.is_occupied(group) and not @is_occupied(group) {
      @last_exit(group) == @now
    } else {
      @last_exit(group) == before.last_exit(group)
        or (before.is_occupied(group) and @last_exit(group) == @now)
    }
  }
}

// A group that has begun to wait, or has finished draining, is behind all that were waiting. Every
// other group that's still waiting has kept its position.
internal spec fn Doors.has_kept_line_since(self, before: Doors) -> Bool {
  every group in 0..@doors.size {
    if @is_in_line(group) {
      if before.is_in_line(group) and before.is_occupied(group) == @is_occupied(group) {
        @position(group) == before.position(group)
      } else {
        @position(group) >= before.next_position
      }
    }
  }
}

// Some waiting groups may have gone in. Apart from that, nobody has come or gone, and every wait
// is as it was.
spec fn Doors.has_only_admitted_since(self, before: Doors) -> Bool {
  @layout == before.layout
    and @now == before.now
    and @next_position == before.next_position
    and every group, door in @doors {
      was = before.doors[group]
      has_gone_in = before.is_in_line(group) and not @is_in_line(group)
      door.last_exit == was.last_exit
        and (door.inside > 0) == (was.inside > 0 or has_gone_in)
        and if @is_in_line(group) { door.phase == was.phase }
    }
}

// Whether a turn of the group's has closed or been draining during a conflicting rival's wait.
internal spec fn Doors.has_had_turn(self, group: Int, rival: Int) -> Bool {
  @layout.conflicts(group, rival)
    and @doors[rival].phase is :waiting(wait)
    and (@is_draining(group) or wait.position < @doors[group].line_end_after_turn)
}

// A group that was draining, or had already had its turn, stays out while that rival is waiting.
internal spec fn Doors.remembers_turns_since(self, before: Doors) -> Bool {
  every group in 0..@doors.size {
    every rival in 0..@doors.size {
      was_draining = before.is_draining(group) and @layout.conflicts(group, rival)
      if (was_draining or before.has_had_turn(group, rival)) and @is_in_line(rival) {
        @has_had_turn(group, rival) and if before.is_in_line(group) { @is_in_line(group) }
      }
    }
  }
}

spec fn Doors.position(self, group: Int) -> Int {
  if @doors[group].phase is :waiting(wait) { wait.position } else { @next_position }
}

internal spec fn Doors.wait_began(self, group: Int) -> MonotonicTime? {
  if @doors[group].phase is :waiting(wait) { wait.began } else { none }
}

internal spec fn Doors.turn(self, group: Int) -> Turn? {
  if @doors[group].phase is :open(turn) { turn } else { none }
}

internal spec fn Doors.new_turn(self) -> Turn { Turn { began: @now, last_entry: @now } }

// Each door is as it was, unless its group was waiting and has just begun a turn.
spec fn Doors.has_only_opened_since(self, before: Doors) -> Bool {
  every group, door in @doors {
    door == before.doors[group] or (before.is_in_line(group) and @turn(group) == @new_turn())
  }
}

// Whether a call that found the doors as `before` had to end this turn. A conflicting group that's
// inside can only have gone in during that call, and so it counts as having waited.
internal spec fn Doors.had_to_end(self, group: Int, turn: Turn, before: Doors) -> Bool {
  is_due(turn.began + @layout.timings[group].min_turn, @now) and any rival in 0..@doors.size {
    @layout.conflicts(group, rival)
      and (@is_in_line(rival) or @is_occupied(rival))
      and (is_due(turn.last_entry + @layout.timings[group].gap, @now)
        or is_due((before.wait_began(rival) else @now) + @layout.timings[rival].patience, @now))
  }
}

// Each turn that was going on, or has begun since, is as it was unless it had to end.
spec fn Doors.has_timed_turns_since(self, before: Doors) -> Bool {
  every group in 0..@doors.size {
    turn = before.turn(group) else @new_turn()
    if before.is_open(group) or (before.is_in_line(group) and not @is_in_line(group)) {
      @turn(group) == if @had_to_end(group, turn, before) { none } else { turn }
    }
  }
}

internal spec fn Doors.turn_began(self, group: Int) -> MonotonicTime? {
  if @doors[group].phase is :open(turn) { turn.began } else { none }
}

// The group's turn that began at this time is still going on, or else it has lasted its minimum and
// has ended for a conflicting group, which is waiting or has just gone in.
internal spec fn Doors.keeps_turn(self, group: Int, began: MonotonicTime) -> Bool {
  if @is_open(group) { return @turn_began(group) == began }
  @now - began >= @layout.timings[group].min_turn
    and (any rival in 0..@doors.size {
      @layout.conflicts(group, rival) and (@is_in_line(rival) or @is_occupied(rival))
    })
    and every rival in 0..@doors.size {
      if @layout.conflicts(group, rival) and @is_in_line(rival) { @has_had_turn(group, rival) }
    }
}

// Every turn has been kept, and none has begun for a group that had already had one.
spec fn Doors.has_kept_turns_since(self, before: Doors) -> Bool {
  every group, door in @doors {
    if before.turn_began(group) is some(began) {
      @keeps_turn(group, began)
    } else if before.is_in_line(group) and not @is_in_line(group) {
      @keeps_turn(group, @now)
        and every rival in 0..@doors.size { not before.has_had_turn(group, rival) }
    } else {
      door == before.doors[group]
    }
  }
}

spec fn Doors.has_open_rival(self, group: Int) -> Bool {
  any rival in 0..@doors.size { @is_open(rival) and @layout.conflicts(rival, group) }
}

spec fn Doors.keeps_out(self, marks: [Bool]) -> Bool {
  marks.size == @doors.size
    and every group, is_marked in marks { is_marked == @has_open_rival(group) }
}

spec fn Doors.ends_turn(self, rival: Int, group: Int, turn: Turn, time: MonotonicTime) -> Bool {
  @layout.conflicts(group, rival)
    and @doors[rival].phase is :waiting(wait)
    and (is_due(turn.last_entry + @layout.timings[group].gap, time)
      or is_due(wait.began + @layout.timings[rival].patience, time))
}

spec fn Doors.is_over(self, group: Int, turn: Turn, time: MonotonicTime) -> Bool {
  is_due(turn.began + @layout.timings[group].min_turn, time)
    and any rival in 0..@doors.size { @ends_turn(rival, group, turn, time) }
}

spec fn Doors.must_close(self, group: Int, time: MonotonicTime) -> Bool {
  @doors[group].phase is :open(turn) and @is_over(group, turn, time)
}

spec fn Doors.holds_up(self, rival: Int, group: Int, wait: Wait, time: MonotonicTime) -> Bool {
  clearing = @layout.clearing(rival, group) else return false
  door = @doors[rival]
  @has_space(rival)
    or (door.last_exit is some(exit) and not is_due(exit + clearing, time))
    or @has_had_turn(group, rival)
    or (door.phase is :waiting(other)
      and other.position < wait.position
      and not @has_open_rival(rival))
}

spec fn Doors.may_open(self, group: Int, time: MonotonicTime) -> Bool {
  @doors[group].phase is :waiting(wait)
    and every rival in 0..@doors.size { not @holds_up(rival, group, wait, time) }
}

// No door would be overdue to open or close at that time, if nobody came or went until then.
internal spec fn Doors.is_settled_at(self, time: MonotonicTime) -> Bool {
  every group in 0..@doors.size { not @may_open(group, time) and not @must_close(group, time) }
}

internal spec fn Doors.is_settled(self) -> Bool { @is_settled_at(@now) }

// Any door that has to close has occupants, so closing it won't let another one open.
spec fn Doors.is_draining_if_due(self) -> Bool {
  every group in 0..@doors.size {
    if @must_close(group, @now) { @is_occupied(group) }
  }
}

// Of the first `count` doors, just those that were due have closed. The rest are as they were.
spec fn Doors.has_closed_due_doors(self, before: Doors, count: Int) -> Bool {
  every group, door in @doors {
    if group < count and before.must_close(group, @now) {
      door.phase is :closed
    } else {
      door == before.doors[group]
    }
  }
}

// What a settled space means for a waiter: some conflicting group is inside, has its door open, is
// still clearing, or is waiting and goes first. One that's behind in the line goes first only while
// the waiter's group is draining. So waiters never just wait for each other.
internal proof fn waits_only_for_a_reason(doors: Doors, group: Int) {
  require doors.is_settled() and 0 <= group < doors.doors.size and doors.now < unscheduled

  claim if doors.doors[group].phase is :waiting(wait) {
    any rival, door in doors.doors {
      doors.layout.clearing(rival, group) is some(clearing)
        and (door.inside > 0
          or door.phase is :open(_)
          or (door.last_exit is some(exit) and doors.now < exit + clearing)
          or (door.phase is :waiting(other)
            and (other.position < wait.position or doors.is_draining(group))))
    }
  }
}

// However steadily a group keeps coming, only its minimum turn outlasts a rival's patience.
internal proof fn patience_ends_a_turn(doors: Doors, group: Int, rival: Int) {
  require doors.is_settled() and doors.now < unscheduled
  require 0 <= group < doors.doors.size and 0 <= rival < doors.doors.size
  require doors.layout.conflicts(group, rival)

  claim if doors.doors[group].phase is :open(turn) and doors.doors[rival].phase is :waiting(wait) {
    doors.now < turn.began + doors.layout.timings[group].min_turn
      or doors.now < wait.began + doors.layout.timings[rival].patience
  }
}
