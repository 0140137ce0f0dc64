// Decides when each group's door opens and closes. It knows a group by its index in the layout,
// and knows how many of that group are waiting and inside, but not who.
//
// The terms that its claims use are defined in specs/, and the lemmas that they rest on in proofs/.

part specs/door_states, specs/door_changes, proofs/doors

import ./plan { Layout, Scope, is_allowed_capacity }
import ./recheck { recheck }

// When something happens if nothing has been scheduled. This time never counts as having come.
const unscheduled = MonotonicTime.distant_future()

// Groups that wait form a line, in which a lower position is further ahead.
type Wait { position: Int, began: MonotonicTime }

internal data Turn { began: MonotonicTime, last_entry: MonotonicTime }

// A group is in the line while it has waiters at a closed door. Any at an open door lack a place.
type Phase = closed | waiting(Wait) | open(Turn)

type Door {
  phase: Phase = :closed,
  inside: Int = 0,
  waiting: Int = 0,
  last_exit: MonotonicTime? = none,

  // Groups take turns at places. A group takes a new ticket when it comes to have waiters, and at
  // each entry, so the lowest has had waiters for longest with none going in.
  ticket: Int = 0,

  // The next position in the line when this door last closed, or when the group then finished
  // draining. So a group that has a lower position has already waited through one of its turns.
  line_end_after_turn: Int = 0,
}

fn Door.go_to_end_of_line(edit self, edit next_position: Int, wait_began: MonotonicTime) {
  @phase = :waiting(Wait { position: next_position, began: wait_began })
  next_position += 1
}

fn Door.take_ticket(edit self, edit last_ticket: Int) {
  last_ticket += 1
  @ticket = last_ticket
}

internal type Doors {
  pub readonly layout: Layout,
  doors: List<Door>,
  inside: Int = 0,
  next_position: Int = 0,
  last_ticket: Int = 0,

  // The latest time that any call was given.
  pub readonly now: MonotonicTime = MonotonicTime.distant_past(),
}
  claim @doors.size == @layout.timings.size

  // While a group has the space, no conflicting group has it, and they've all had time to clear.
  claim every group in 0..@doors.size {
    every rival, door in @doors {
      if @has_space(group) and @layout.clearing(rival, group) is some(clearing) {
        not @has_space(rival) and if door.last_exit is some(exit) { @now - exit >= clearing }
      }
    }
  }

  claim every door in @doors { door.inside >= 0 }
  claim @inside == @doors.sum(door => door.inside)

  claim every door in @doors {
    match door.phase {
      :closed => door.waiting == 0
      :waiting(_) => door.waiting > 0
      :open(_) => door.waiting >= 0
    }
  }

  claim every door in @doors { door.ticket <= @last_ticket }

  // Nothing is dated in the future.
  claim every door in @doors {
    (if door.phase is :open(turn) { turn.began <= turn.last_entry <= @now })
      and if door.last_exit is some(exit) { exit <= @now }
  }

  // A group joins the line at its end.
  claim @next_position >= 0 and every door in @doors {
    0 <= door.line_end_after_turn <= @next_position
      and if door.phase is :waiting(wait) {
        door.line_end_after_turn <= wait.position < @next_position
      }
  }

  // A door stays closed while a conflicting group that has waited through its turn is waiting. That
  // group isn't draining, so it won't lose its position.
  claim every group in 0..@doors.size {
    every rival in 0..@doors.size {
      if @has_had_turn(group, rival) { not @is_open(group) and not @is_occupied(rival) }
    }
  }

internal fn Doors.new(take layout: Layout) -> Doors {
  Doors { doors: List.filled(layout.timings.size, Door {}), layout }
}

internal fn Doors.group_count(self) -> Size { @doors.size }

internal fn Doors.is_open(self, group: Int) -> Bool {
  require 0 <= group < @doors.size

  @doors[group].phase is :open(_)
}

internal fn Doors.waiting_count(self, group: Int) -> Int {
  require 0 <= group < @doors.size

  @doors[group].waiting
}

// Nobody is thrown out, so a capacity that was set below the number inside only comes down as they
// leave. It has no free place until then, so entries can go by the number that was set.
internal fn Doors.capacity(self, scope: Scope<Int>) -> Int? {
  require @layout.has_scope(scope)

  inside = match scope {
    :plan => @inside
    :group(group) => @doors[group].inside
  }

  max(try @layout.last_set(scope), inside)
}

// Any new places stay free until `settle` fills them.
internal fn Doors.set_capacity(edit self, scope: Scope<Int>, capacity: Int?) {
  require @layout.has_scope(scope) and is_allowed_capacity(capacity)

  claim @has_same_doors(old self) and @now == old @now and @has_noted_call_since(old self)

  @layout.set_capacity(scope, capacity)
}

// An earlier time than the last one counts as the last one, so an exit is never dated before its
// entry, and a clearing time can only be made longer.
internal fn Doors.set_time(edit self, now: MonotonicTime) { @now = max(@now, now) }

// Somebody has come to the group's door. They wait there until `settle` lets them in.
internal fn Doors.arrive(edit self, group: Int) {
  claim @layout == old @layout and @now == old @now
  claim @doors == (old @doors).with_item_at(group, @doors[group])
  claim @last_exit(group) == (old self).last_exit(group)
  claim @is_open(group) or @is_in_line(group)
  claim if (old self).is_in_line(group) {
    @doors[group].phase == old @doors[group].phase
  } else if @doors[group].phase is :waiting(wait) {
    wait.began == @now and wait.position == old @next_position
  }

  claim if (old self).turn_began(group) is some(began) {
    @keeps_turn(group, began)
      and if not @is_open(group) {
        any rival in 0..@doors.size { @has_had_turn(group, rival) }
      }
  } else {
    not @is_open(group)
      and @doors[group].line_end_after_turn == old @doors[group].line_end_after_turn
  }

  claim if (old self).turn(group) is some(turn) {
    @turn(group) == if (old self).is_over(group, turn, @now) { none } else { turn }
  }

  claim not @must_close(group, @now) and @has_noted_call_since(old self)
  claim @inside_count(group) == (old self).inside_count(group)
  claim @waiting_count(group) == (old self).waiting_count(group) + 1

  recheck(0 <= group < @doors.size)

  // If the caller's timer is late, an arrival mustn't revive a turn that's over.
  @close_if_due(group)

  edit door = @doors[group]
  if door.waiting == 0 { door.take_ticket(edit @last_ticket) }
  door.waiting += 1
  if door.phase is :closed {
    door.go_to_end_of_line(edit @next_position, wait_began: @now)
  }
}

// One of the group's occupants has left. The last exit after its door has closed ends its turn, and
// its waiters go behind every group that's waiting. They keep the time that they've waited.
internal fn Doors.come_out(edit self, group: Int) {
  claim @layout == old @layout and @now == old @now
  claim @doors == (old @doors).with_item_at(group, @doors[group])
  claim @inside_count(group) == (old self).inside_count(group) - 1
  claim @waiting_count(group) == (old self).waiting_count(group)
  claim @last_exit(group) == if @is_occupied(group) { (old self).last_exit(group) } else { @now }
  claim @turn(group) == (old self).turn(group)
  claim @wait_began(group) == (old self).wait_began(group) and @has_noted_call_since(old self)
  claim every a in 0..@doors.size {
    every b in 0..@doors.size { @has_had_turn(a, b) == (old self).has_had_turn(a, b) }
  }

  recheck(0 <= group < @doors.size and @doors[group].inside > 0)
  @inside -= 1
  @doors[group].inside -= 1
  if @doors[group].inside > 0 { return }

  @doors[group].last_exit = @now
  if @is_open(group) { return }

  @doors[group].line_end_after_turn = @next_position
  if @doors[group].phase is :waiting(wait) {
    @doors[group].go_to_end_of_line(edit @next_position, wait.began)
  }
}

// One of the group's waiters has given up.
internal fn Doors.give_up(edit self, group: Int) {
  claim @layout == old @layout and @now == old @now
  claim @doors == (old @doors).with_item_at(group, @doors[group])
  claim @inside_count(group) == (old self).inside_count(group)
  claim @waiting_count(group) == (old self).waiting_count(group) - 1
  claim @last_exit(group) == (old self).last_exit(group)
  claim @has_noted_call_since(old self)

  recheck(0 <= group < @doors.size and @doors[group].waiting > 0)
  edit door = @doors[group]
  door.waiting -= 1
  if door.waiting == 0 and door.phase is :waiting(_) { door.phase = :closed }
}

// Moves every door whose time has come, and fills the free places. Doors close first, so a place
// that's freed as a turn ends comes too late for it.
internal fn Doors.settle(edit self) {
  claim terminates
  claim @is_settled()
  claim if (old self).is_settled() {
    self == old self
  } else {
    any group in 0..@doors.size { @has_moved(group, old self) }
  }

  claim @has_only_admitted_since(old self) and @has_kept_turns_since(old self)
  claim every group in 0..@doors.size { @has_timed_turn_since(group, old self) }
  claim @has_shared_places_since(old self)
  claim @has_kept_to_capacities_since(old self)

  @close_due_doors()
  spec drained = self

  @fill_places()

  // A turn may be over as soon as it has begun.
  spec opened = self
  @close_due_doors()
  proof closing_opens_nothing(opened, self)
  proof shares_places_through(old self, drained, opened, self)
  proof keeps_turns_through(old self, opened, self)
  proof moves_unless_settled(old self, drained, opened, self)
  prove every group in 0..@doors.size { @has_timed_turn_since(group, old self) } by {
    times_turn_through(old self, drained, opened, self, group)
  }
}

// When a door will next open or close, if nobody comes or goes before then.
internal fn Doors.next_change(self) -> MonotonicTime? {
  claim every time: MonotonicTime {
    (result is some(change) and change <= time) != @is_settled_at(time)
  }

  claim if result is some(change) { change < unscheduled }

  kept_out = @kept_out()
  var earliest = unscheduled
  for group in 0..@doors.size {
    invariant every time: MonotonicTime {
      is_due(earliest, time)
        == any done in 0..group { @may_open(done, time) or @must_close(done, time) }
    }

    earliest = min(earliest, min(@opens_at(group, kept_out), @closes_at(group)))
  }

  if earliest < unscheduled { earliest } else { none }
}

fn Doors.has_come(self, time: MonotonicTime) -> Bool { time <= @now and time < unscheduled }

fn Doors.close_due_doors(edit self) {
  claim @has_closed_due_doors(old self, @doors.size)
  claim if (old self).is_settled() { self == old self }
  claim @has_only_admitted_since(old self) and @has_kept_turns_since(old self)

  for group in 0..@doors.size {
    invariant @has_only_admitted_since(old self) and @has_kept_turns_since(old self)
    invariant @has_closed_due_doors(old self, group)
    invariant if (old self).is_settled() { self == old self }

    @close_if_due(group)
  }
}

// If anybody is left outside, the group begins to wait for its next turn.
fn Doors.close_if_due(edit self, group: Int) {
  require 0 <= group < @doors.size

  if not @has_come(@closes_at(group)) { return }
  @doors[group].phase = :closed
  @doors[group].line_end_after_turn = @next_position
  if @doors[group].waiting > 0 {
    @doors[group].go_to_end_of_line(edit @next_position, wait_began: @now)
  }
}

// Gives out places one at a time, each to the group with the lowest ticket that could use it.
fn Doors.fill_places(edit self) {
  claim terminates
  claim every group in 0..@doors.size { not @may_enter(group) }
  claim @has_only_filled_since(old self) and @has_shared_places_since(old self)
  claim @has_kept_to_capacities_since(old self)

  // Most calls have nobody to let in, and needn't pay for the lists below.
  if @doors.all(door => door.waiting == 0) { return }

  last_earlier_ticket = @last_ticket
  var kept_out = @kept_out(), checked = List.filled(@doors.size, Size(0))
  while @next_to_enter(kept_out, edit checked) is some(group) {
    decreases @doors.sum(door => door.waiting)
    invariant @has_only_filled_since(old self) and @has_kept_to_capacities_since(old self)
    invariant @keeps_out(kept_out) and @has_checked(checked)
    invariant @has_shared_places_since(old self)

    spec before = self
    if @may_stop_searching(group, last_earlier_ticket) {
      @fill_open_doors()
      proof fills_open_doors(old self, before, self, kept_out, checked)
    } else {
      // A door that opens may let other groups join its turn.
      if not @is_open(group) {
        @mark_rivals(group, edit kept_out)
        @doors[group].phase = :open(Turn { began: @now, last_entry: @now })
      }

      @let_in(group)
      proof fills_one_more(old self, before, self, group, checked)
      proof shares_one_more(old self, before, self, group)
    }
  }
}

// Whether the rest of a call's entries will all be at doors that are already open. If the group
// that's next has already gone in during this call, every door that can open has. Where the plan
// has a capacity, places are still searched for one by one, since that's proved to share them.
fn Doors.may_stop_searching(self, next: Int, last_earlier_ticket: Int) -> Bool {
  require 0 <= next < @doors.size

  @layout.last_set_for_plan is none and @doors[next].ticket > last_earlier_ticket
}

// A shortcut for `fill_places`, which spares each visitor a look at every group. The groups still
// take turns, as their tickets will count if the plan is later given a capacity.
fn Doors.fill_open_doors(edit self) {
  claim terminates
  claim @has_only_filled_open_doors_since(old self) and @has_kept_to_capacities_since(old self)
  claim every group in 0..@doors.size { not (@is_open(group) and @has_place(group)) }

  var round = @groups_by_ticket()
  while round.pop_front() is some(group) {
    decreases @doors.sum(door => door.waiting) + round.size
    invariant every other in round { 0 <= other < @doors.size }
    invariant every other in 0..@doors.size {
      if @is_open(other) and @has_place(other) { round.items().has(other) }
    }

    invariant @has_only_filled_open_doors_since(old self)
      and @has_kept_to_capacities_since(old self)

    if @is_open(group) and @has_place_for_waiter(group) {
      @let_in(group)
      round.push_back(group)
    }
  }
}

fn Doors.groups_by_ticket(self) -> Deque<Int> {
  claim every group in result { 0 <= group < @doors.size }
  claim every group in 0..@doors.size { result.items().has(group) }

  var groups = List.filled_by(@doors.size, group => group)
  groups.sort_by_int(group => @doors[group].ticket)
  Deque.of(groups)
}

// Of the groups that could use a place now, the one with the lowest ticket.
//
// For each group, `checked` counts the leading groups that are known to be out of its way. An entry
// can only put one back in its way by keeping it out, so each search goes on where the last
// stopped. Starting again would make a call that opens many doors take the cube of the number of
// groups.
fn Doors.next_to_enter(self, kept_out: [Bool], edit checked: [Size]) -> Int? {
  require kept_out.size == @doors.size and checked.size == @doors.size

  spec has_true_lists = @keeps_out(kept_out) and @has_checked(old checked)

  claim if has_true_lists { @has_checked(checked) and @is_next_of(result, @doors.size) }

  var best: Int? = none
  for group, door in @doors {
    // `best` is the choice among the groups before this one.
    invariant if has_true_lists { @has_checked(checked) and @is_next_of(best, group) }

    if kept_out[group] or not @has_place_for_waiter(group) { continue }
    if best is some(other) and @doors[other].ticket <= door.ticket { continue }
    if door.phase is :waiting(wait) {
      checked[group] = @first_in_way(group, wait, kept_out, checked[group])
      if checked[group] < @doors.size { continue }
    }

    best = group
  }

  best
}

// The first rival from `start` on that holds the group up now, or else the number of groups.
fn Doors.first_in_way(self, group: Int, wait: Wait, kept_out: [Bool], start: Size) -> Size {
  require 0 <= group < @doors.size and kept_out.size == @doors.size

  claim min(start, @doors.size) <= result <= @doors.size
  claim if @keeps_out(kept_out) and @is_in_line(group) {
    (every rival in start..result { not @holds_up(rival, group, wait, @now) })
      and (result == @doors.size or @holds_up(result, group, wait, @now))
  }

  for rival in start..@doors.size {
    if not @has_come(@gives_way_at(rival, group, wait, kept_out)) { return rival }
  }

  @doors.size
}

fn Doors.has_place_for_waiter(self, group: Int) -> Bool {
  require 0 <= group < @doors.size

  claim result == @has_place(group)

  door = @doors[group]
  door.waiting > 0
    and has_room(@layout.last_set_for_group[group], door.inside)
    and has_room(@layout.last_set_for_plan, @inside)
}

// Whether one more may go in while this many are inside.
fn has_room(capacity: Int?, inside: Int) -> Bool {
  most = capacity else return true
  inside < most
}

// Admits the first waiter at the group's open door.
fn Doors.let_in(edit self, group: Int) {
  require 0 <= group < @doors.size
  require @is_open(group) and @doors[group].waiting > 0

  claim @has_let_in(group, old self) and @has_only_admitted_since(old self)

  edit door = @doors[group]
  if edit door.phase is :open(turn) { turn.last_entry = @now }
  door.waiting -= 1
  door.inside += 1
  @inside += 1
  door.take_ticket(edit @last_ticket)
}

// A door closes only for a conflicting group that's waiting, and never during its minimum turn.
// After that it closes at the first gap in the arrivals, or when such a group has waited enough.
// There's no gap while anybody is waiting for a place.
fn Doors.closes_at(self, group: Int) -> MonotonicTime {
  require 0 <= group < @doors.size

  claim every time: MonotonicTime { is_due(result, time) == @must_close(group, time) }

  :open(turn) = @doors[group].phase else return unscheduled
  timing = @layout.timings[group]
  gap_ends = if @doors[group].waiting > 0 { unscheduled } else { turn.last_entry + timing.gap }
  var earliest = unscheduled
  for rival, door in @doors {
    if door.phase is :waiting(wait) and @layout.conflicts(group, rival) {
      out_of_patience = wait.began + @layout.timings[rival].patience
      earliest = min(earliest, min(gap_ends, out_of_patience))
    }
  }

  max(turn.began + timing.min_turn, earliest)
}

// A waiting group's door opens once it has a place, and every conflicting group has given way.
fn Doors.opens_at(self, group: Int, kept_out: [Bool]) -> MonotonicTime {
  require 0 <= group < @doors.size and kept_out.size == @doors.size

  claim if @keeps_out(kept_out) {
    every time: MonotonicTime { is_due(result, time) == @may_open(group, time) }
  }

  :waiting(wait) = @doors[group].phase else return unscheduled
  if not @has_place_for_waiter(group) { return unscheduled }
  var all_clear = MonotonicTime.distant_past()
  for rival in 0..@doors.size {
    invariant if @keeps_out(kept_out) {
      every time: MonotonicTime {
        is_due(all_clear, time) == every done in 0..rival { not @holds_up(done, group, wait, time) }
      }
    }

    all_clear = max(all_clear, @gives_way_at(rival, group, wait, kept_out))
    if all_clear == unscheduled { return unscheduled }
  }

  all_clear
}

// A conflicting group is in a waiting one's way until it has gone and has cleared. The waiting one
// may pass one that's ahead in the line in order to join a turn which keeps that group out anyway,
// but not if that group has already waited through one of its turns. While it's draining, every
// conflicting waiter is waiting through its turn, and so goes first.
fn Doors.gives_way_at(self, rival: Int, group: Int, wait: Wait, kept_out: [Bool]) -> MonotonicTime {
  require 0 <= rival < @doors.size and 0 <= group < @doors.size
  require kept_out.size == @doors.size

  claim if @keeps_out(kept_out) and @is_in_line(group) {
    every time: MonotonicTime { is_due(result, time) != @holds_up(rival, group, wait, time) }
  }

  clearing = @layout.clearing(rival, group) else return MonotonicTime.distant_past()
  door = @doors[rival]
  if door.inside > 0 or door.phase is :open(_) { return unscheduled }
  if door.phase is :waiting(other) {
    own = @doors[group]
    has_had_turn = own.inside > 0 or other.position < own.line_end_after_turn
    if has_had_turn or (other.position < wait.position and not kept_out[rival]) {
      return unscheduled
    }
  }

  if door.last_exit is some(exit) { exit + clearing } else { MonotonicTime.distant_past() }
}

// For each group, whether a conflicting one has its door open.
fn Doors.kept_out(self) -> List<Bool> {
  claim @keeps_out(result)

  var kept_out = List.filled(@doors.size, false)
  for group in 0..@doors.size {
    if @is_open(group) { @mark_rivals(group, edit kept_out) }
  }

  kept_out
}

fn Doors.mark_rivals(self, group: Int, edit marks: [Bool]) {
  require 0 <= group < @doors.size and marks.size == @doors.size

  claim every rival, is_marked in marks {
    is_marked == ((old marks)[rival] or @layout.conflicts(group, rival))
  }

  for rival in 0..marks.size {
    if @layout.conflicts(group, rival) { marks[rival] = true }
  }
}
