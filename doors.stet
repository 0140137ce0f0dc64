// Decides when each group's door opens and closes. It knows a group by its index in the layout,
// and knows how many of that group are waiting and inside, but not who.

part proofs/doors

import ./plan { Layout, Scope, is_allowed_capacity }
import ./recheck { recheck }

// When something happens if nothing has been scheduled. This time never counts as having come.
const unscheduled = MonotonicTime.distant_future()

// Groups that wait form a line, in which a lower position is further ahead.
type Wait { position: Int, began: MonotonicTime }

internal data Turn { began: MonotonicTime, last_entry: MonotonicTime }

// A group is in the line while it has waiters at a closed door. Any at an open door lack a place.
type Phase = closed | waiting(Wait) | open(Turn)

type Door {
  phase: Phase = :closed,
  inside: Int = 0,
  waiting: Int = 0,
  last_exit: MonotonicTime? = none,

  // Groups take turns at places. A group takes a new ticket when it comes to have waiters, and at
  // each entry, so the lowest has had waiters for longest with none going in.
  ticket: Int = 0,

  // The next position in the line when this door last closed, or when the group then finished
  // draining. So a group that has a lower position has already waited through one of its turns.
  line_end_after_turn: Int = 0,
}

internal type Doors {
  pub readonly layout: Layout,
  doors: List<Door>,
  inside: Int = 0,
  next_position: Int = 0,
  last_ticket: Int = 0,

  // The latest time that any call was given.
  pub readonly now: MonotonicTime = MonotonicTime.distant_past(),
}
  claim @doors.size == @layout.timings.size

  // While a group has the space, no conflicting group has it, and they've all had time to clear.
  claim every group in 0..@doors.size {
    every rival, door in @doors {
      if @has_space(group) and @layout.clearing(rival, group) is some(clearing) {
        not @has_space(rival) and if door.last_exit is some(exit) { @now - exit >= clearing }
      }
    }
  }

  claim every door in @doors { door.inside >= 0 }
  claim @inside == @doors.sum(door => door.inside)

  claim every door in @doors {
    match door.phase {
      :closed => door.waiting == 0
      :waiting(_) => door.waiting > 0
      :open(_) => door.waiting >= 0
    }
  }

  claim every door in @doors { door.ticket <= @last_ticket }

  // Nothing is dated in the future.
  claim every door in @doors {
    (if door.phase is :open(turn) { turn.began <= turn.last_entry <= @now })
      and if door.last_exit is some(exit) { exit <= @now }
  }

  // A group joins the line at its end.
  claim @next_position >= 0 and every door in @doors {
    0 <= door.line_end_after_turn <= @next_position
      and if door.phase is :waiting(wait) {
        door.line_end_after_turn <= wait.position < @next_position
      }
  }

  // A door stays closed while a conflicting group that has waited through its turn is waiting. That
  // group isn't draining, so it won't lose its position.
  claim every group in 0..@doors.size {
    every rival in 0..@doors.size {
      if @has_had_turn(group, rival) { not @is_open(group) and not @is_occupied(rival) }
    }
  }

internal fn Doors.new(take layout: Layout) -> Doors {
  Doors { doors: List.filled(layout.timings.size, Door {}), layout }
}

internal fn Doors.group_count(self) -> Size { @doors.size }

internal fn Doors.is_open(self, group: Int) -> Bool {
  require 0 <= group < @doors.size

  @doors[group].phase is :open(_)
}

internal fn Doors.waiting_count(self, group: Int) -> Int {
  require 0 <= group < @doors.size

  @doors[group].waiting
}

// Nobody is thrown out, so a capacity that was set below the number inside only comes down as they
// leave. It has no free place until then, so entries can go by the number that was set.
internal fn Doors.capacity(self, scope: Scope<Int>) -> Int? {
  require @layout.has_scope(scope)

  inside = match scope {
    :plan => @inside
    :group(group) => @doors[group].inside
  }

  max(try @layout.last_set(scope), inside)
}

// Any new places stay free until `settle` fills them.
internal fn Doors.set_capacity(edit self, scope: Scope<Int>, capacity: Int?) {
  require @layout.has_scope(scope) and is_allowed_capacity(capacity)

  claim @has_same_doors(old self) and @now == old @now and @has_noted_call_since(old self)

  @layout.set_capacity(scope, capacity)
}

// An earlier time than the last one counts as the last one, so an exit is never dated before its
// entry, and a clearing time can only be made longer.
internal fn Doors.set_time(edit self, now: MonotonicTime) { @now = max(@now, now) }

// Somebody has come to the group's door. They wait there until `settle` lets them in.
internal fn Doors.arrive(edit self, group: Int) {
  claim @layout == old @layout and @now == old @now
  claim @doors == (old @doors).with_item_at(group, @doors[group])
  claim @last_exit(group) == (old self).last_exit(group)
  claim @is_open(group) or @is_in_line(group)
  claim if (old self).is_in_line(group) {
    @doors[group].phase == old @doors[group].phase
  } else if @doors[group].phase is :waiting(wait) {
    wait.began == @now and wait.position == old @next_position
  }

  claim if (old self).turn_began(group) is some(began) {
    @keeps_turn(group, began)
      and if not @is_open(group) {
        any rival in 0..@doors.size { @has_had_turn(group, rival) }
      }
  } else {
    not @is_open(group)
      and @doors[group].line_end_after_turn == old @doors[group].line_end_after_turn
  }

  claim if (old self).turn(group) is some(turn) {
    @turn(group) == if (old self).is_over(group, turn, @now) { none } else { turn }
  }

  claim not @must_close(group, @now) and @has_noted_call_since(old self)
  claim @inside_count(group) == (old self).inside_count(group)
  claim @waiting_count(group) == (old self).waiting_count(group) + 1

  recheck(0 <= group < @doors.size)

  // If the caller's timer is late, an arrival mustn't revive a turn that's over.
  @close_if_due(group)

  if @doors[group].waiting == 0 {
    @last_ticket += 1
    @doors[group].ticket = @last_ticket
  }

  @doors[group].waiting += 1
  if @doors[group].phase is :closed {
    @doors[group].phase = :waiting(Wait { position: @next_position, began: @now })
    @next_position += 1
  }
}

// One of the group's occupants has left. The last exit after its door has closed ends its turn, and
// its waiters go behind every group that's waiting. They keep the time that they've waited.
internal fn Doors.come_out(edit self, group: Int) {
  claim @layout == old @layout and @now == old @now
  claim @doors == (old @doors).with_item_at(group, @doors[group])
  claim @inside_count(group) == (old self).inside_count(group) - 1
  claim @waiting_count(group) == (old self).waiting_count(group)
  claim @last_exit(group) == if @is_occupied(group) { (old self).last_exit(group) } else { @now }
  claim @turn(group) == (old self).turn(group)
  claim @wait_began(group) == (old self).wait_began(group) and @has_noted_call_since(old self)
  claim every a in 0..@doors.size {
    every b in 0..@doors.size { @has_had_turn(a, b) == (old self).has_had_turn(a, b) }
  }

  recheck(0 <= group < @doors.size and @doors[group].inside > 0)
  @inside -= 1
  @doors[group].inside -= 1
  if @doors[group].inside > 0 { return }

  @doors[group].last_exit = @now
  if @is_open(group) { return }

  @doors[group].line_end_after_turn = @next_position
  if @doors[group].phase is :waiting(wait) {
    @doors[group].phase = :waiting(Wait { ..wait, position: @next_position })
    @next_position += 1
  }
}

// One of the group's waiters has given up.
internal fn Doors.give_up(edit self, group: Int) {
  claim @layout == old @layout and @now == old @now
  claim @doors == (old @doors).with_item_at(group, @doors[group])
  claim @inside_count(group) == (old self).inside_count(group)
  claim @waiting_count(group) == (old self).waiting_count(group) - 1
  claim @last_exit(group) == (old self).last_exit(group)
  claim @has_noted_call_since(old self)

  recheck(0 <= group < @doors.size and @doors[group].waiting > 0)
  edit door = @doors[group]
  door.waiting -= 1
  if door.waiting == 0 and door.phase is :waiting(_) { door.phase = :closed }
}

// Moves every door whose time has come, and fills the free places. Doors close first, so a place
// that's freed as a turn ends comes too late for it.
internal fn Doors.settle(edit self) {
  claim terminates
  claim @is_settled()
  claim if (old self).is_settled() {
    self == old self
  } else {
    any group in 0..@doors.size { @has_moved(group, old self) }
  }

  claim @has_only_admitted_since(old self) and @has_kept_turns_since(old self)
  claim every group in 0..@doors.size { @has_timed_turn_since(group, old self) }
  claim @has_shared_places_since(old self)
  claim @has_kept_to_capacities_since(old self)

  @close_due_doors()
  spec drained = self

  @fill_places()

  // A turn may be over as soon as it has begun.
  spec opened = self
  @close_due_doors()
  proof closing_opens_nothing(opened, self)
  proof shares_places_through(old self, drained, opened, self)
  proof keeps_turns_through(old self, opened, self)
  proof moves_unless_settled(old self, drained, opened, self)
  prove every group in 0..@doors.size { @has_timed_turn_since(group, old self) } by {
    times_turn_through(old self, drained, opened, self, group)
  }
}

// When a door will next open or close, if nobody comes or goes before then.
internal fn Doors.next_change(self) -> MonotonicTime? {
  claim every time: MonotonicTime {
    (result is some(change) and change <= time) != @is_settled_at(time)
  }

  claim if result is some(change) { change < unscheduled }

  kept_out = @kept_out()
  var earliest = unscheduled
  for group in 0..@doors.size {
    invariant every time: MonotonicTime {
      is_due(earliest, time)
        == any done in 0..group { @may_open(done, time) or @must_close(done, time) }
    }

    earliest = min(earliest, min(@opens_at(group, kept_out), @closes_at(group)))
  }

  if earliest < unscheduled { earliest } else { none }
}

fn Doors.has_come(self, time: MonotonicTime) -> Bool { time <= @now and time < unscheduled }

fn Doors.close_due_doors(edit self) {
  claim @has_closed_due_doors(old self, @doors.size)
  claim if (old self).is_settled() { self == old self }
  claim @has_only_admitted_since(old self) and @has_kept_turns_since(old self)

  for group in 0..@doors.size {
    invariant @has_only_admitted_since(old self) and @has_kept_turns_since(old self)
    invariant @has_closed_due_doors(old self, group)
    invariant if (old self).is_settled() { self == old self }

    @close_if_due(group)
  }
}

// If anybody is left outside, the group begins to wait for its next turn.
fn Doors.close_if_due(edit self, group: Int) {
  require 0 <= group < @doors.size

  if not @has_come(@closes_at(group)) { return }
  @doors[group].phase = :closed
  @doors[group].line_end_after_turn = @next_position
  if @doors[group].waiting > 0 {
    @doors[group].phase = :waiting(Wait { position: @next_position, began: @now })
    @next_position += 1
  }
}

fn Doors.fill_places(edit self) {
  claim terminates
  claim every group in 0..@doors.size { not @may_enter(group) }
  claim @has_only_filled_since(old self) and @has_shared_places_since(old self)
  claim @has_kept_to_capacities_since(old self)

  // Most calls have nobody to let in, and needn't pay for the lists below.
  if @doors.all(door => door.waiting == 0) { return }

  last_earlier_ticket = @last_ticket
  var kept_out = @kept_out(), checked = List.filled(@doors.size, Size(0))
  while @next_to_enter(kept_out, edit checked) is some(group) {
    decreases @doors.sum(door => door.waiting)
    invariant @has_only_filled_since(old self) and @has_kept_to_capacities_since(old self)
    invariant @keeps_out(kept_out) and @has_checked(checked)
    invariant @has_shared_places_since(old self)

    is_second_entry = @doors[group].ticket > last_earlier_ticket

    // A door that opens may let other groups join its turn.
    spec chosen = self
    if not @is_open(group) {
      @mark_rivals(group, edit kept_out)
      @doors[group].phase = :open(Turn { began: @now, last_entry: @now })
    }

    @let_in(group)
    proof fills_one_more(old self, chosen, self, group, checked)
    proof shares_one_more(old self, chosen, self, group)

    // Once a group has gone in twice, every door that can open has. So if the plan has no capacity,
    // there's no need to search again. The groups still take turns, as their tickets will count if
    // it's given one.
    if @layout.last_set_for_plan is not none or not is_second_entry { continue }
    spec waiters = @doors.sum(door => door.waiting)
    var round = @groups_by_ticket()
    while round.pop_front() is some(next) {
      decreases @doors.sum(door => door.waiting) + round.size
      invariant every other in round { 0 <= other < @doors.size }
      invariant @doors.sum(door => door.waiting) <= waiters
      invariant @has_only_filled_since(old self) and @has_kept_to_capacities_since(old self)
      invariant @keeps_out(kept_out) and @has_checked(checked)

      if not (@is_open(next) and @has_place_for_waiter(next)) { continue }
      spec before = self
      @let_in(next)
      proof fills_one_more(old self, before, self, next, checked)
      round.push_back(next)
    }
  }
}

fn Doors.groups_by_ticket(self) -> Deque<Int> {
  claim every group in result { 0 <= group < @doors.size }

  var groups = List.filled_by(@doors.size, group => group)
  groups.sort_by_int(group => @doors[group].ticket)
  Deque.of(groups)
}

// Of the groups that could use a place now, the one with the lowest ticket.
//
// For each group, `checked` counts the leading groups that are known to be out of its way. An entry
// can only put one back in its way by keeping it out, so each search goes on where the last
// stopped. Starting again would make a call that opens many doors take the cube of the number of
// groups.
fn Doors.next_to_enter(self, kept_out: [Bool], edit checked: [Size]) -> Int? {
  require kept_out.size == @doors.size and checked.size == @doors.size

  spec has_true_lists = @keeps_out(kept_out) and @has_checked(old checked)

  claim if has_true_lists { @has_checked(checked) and @is_next_of(result, @doors.size) }

  var best: Int? = none
  for group, door in @doors {
    // `best` is the choice among the groups before this one.
    invariant if has_true_lists { @has_checked(checked) and @is_next_of(best, group) }

    if kept_out[group] or not @has_place_for_waiter(group) { continue }
    if best is some(other) and @doors[other].ticket <= door.ticket { continue }
    if door.phase is :waiting(wait) {
      checked[group] = @first_in_way(group, wait, kept_out, checked[group])
      if checked[group] < @doors.size { continue }
    }

    best = group
  }

  best
}

// The first rival from `start` on that holds the group up now, or else the number of groups.
fn Doors.first_in_way(self, group: Int, wait: Wait, kept_out: [Bool], start: Size) -> Size {
  require 0 <= group < @doors.size and kept_out.size == @doors.size

  claim min(start, @doors.size) <= result <= @doors.size
  claim if @keeps_out(kept_out) and @is_in_line(group) {
    (every rival in start..result { not @holds_up(rival, group, wait, @now) })
      and (result == @doors.size or @holds_up(result, group, wait, @now))
  }

  for rival in start..@doors.size {
    if not @has_come(@gives_way_at(rival, group, wait, kept_out)) { return rival }
  }

  @doors.size
}

fn Doors.has_place_for_waiter(self, group: Int) -> Bool {
  require 0 <= group < @doors.size

  claim result == @has_place(group)

  door = @doors[group]
  door.waiting > 0
    and has_room(@layout.last_set_for_group[group], door.inside)
    and has_room(@layout.last_set_for_plan, @inside)
}

// Whether one more may go in while this many are inside.
fn has_room(capacity: Int?, inside: Int) -> Bool {
  most = capacity else return true
  inside < most
}

// Admits the first waiter at the group's open door.
fn Doors.let_in(edit self, group: Int) {
  require 0 <= group < @doors.size
  require @is_open(group) and @doors[group].waiting > 0

  claim @has_let_in(group, old self) and @has_only_admitted_since(old self)

  edit door = @doors[group]
  if edit door.phase is :open(turn) { turn.last_entry = @now }
  door.waiting -= 1
  door.inside += 1
  @inside += 1
  @last_ticket += 1
  door.ticket = @last_ticket
}

// A door closes only for a conflicting group that's waiting, and never during its minimum turn.
// After that it closes at the first gap in the arrivals, or when such a group has waited enough.
// There's no gap while anybody is waiting for a place.
fn Doors.closes_at(self, group: Int) -> MonotonicTime {
  require 0 <= group < @doors.size

  claim every time: MonotonicTime { is_due(result, time) == @must_close(group, time) }

  :open(turn) = @doors[group].phase else return unscheduled
  timing = @layout.timings[group]
  gap_ends = if @doors[group].waiting > 0 { unscheduled } else { turn.last_entry + timing.gap }
  var earliest = unscheduled
  for rival, door in @doors {
    if door.phase is :waiting(wait) and @layout.conflicts(group, rival) {
      out_of_patience = wait.began + @layout.timings[rival].patience
      earliest = min(earliest, min(gap_ends, out_of_patience))
    }
  }

  max(turn.began + timing.min_turn, earliest)
}

// A waiting group's door opens once it has a place, and every conflicting group has given way.
fn Doors.opens_at(self, group: Int, kept_out: [Bool]) -> MonotonicTime {
  require 0 <= group < @doors.size and kept_out.size == @doors.size

  claim if @keeps_out(kept_out) {
    every time: MonotonicTime { is_due(result, time) == @may_open(group, time) }
  }

  :waiting(wait) = @doors[group].phase else return unscheduled
  if not @has_place_for_waiter(group) { return unscheduled }
  var all_clear = MonotonicTime.distant_past()
  for rival in 0..@doors.size {
    invariant if @keeps_out(kept_out) {
      every time: MonotonicTime {
        is_due(all_clear, time) == every done in 0..rival { not @holds_up(done, group, wait, time) }
      }
    }

    all_clear = max(all_clear, @gives_way_at(rival, group, wait, kept_out))
    if all_clear == unscheduled { return unscheduled }
  }

  all_clear
}

// A conflicting group is in a waiting one's way until it has gone and has cleared. The waiting one
// may pass one that's ahead in the line in order to join a turn which keeps that group out anyway,
// but not if that group has already waited through one of its turns. While it's draining, every
// conflicting waiter is waiting through its turn, and so goes first.
fn Doors.gives_way_at(self, rival: Int, group: Int, wait: Wait, kept_out: [Bool]) -> MonotonicTime {
  require 0 <= rival < @doors.size and 0 <= group < @doors.size
  require kept_out.size == @doors.size

  claim if @keeps_out(kept_out) and @is_in_line(group) {
    every time: MonotonicTime { is_due(result, time) != @holds_up(rival, group, wait, time) }
  }

  clearing = @layout.clearing(rival, group) else return MonotonicTime.distant_past()
  door = @doors[rival]
  if door.inside > 0 or door.phase is :open(_) { return unscheduled }
  if door.phase is :waiting(other) {
    own = @doors[group]
    has_had_turn = own.inside > 0 or other.position < own.line_end_after_turn
    if has_had_turn or (other.position < wait.position and not kept_out[rival]) {
      return unscheduled
    }
  }

  if door.last_exit is some(exit) { exit + clearing } else { MonotonicTime.distant_past() }
}

// For each group, whether a conflicting one has its door open.
fn Doors.kept_out(self) -> List<Bool> {
  claim @keeps_out(result)

  var kept_out = List.filled(@doors.size, false)
  for group in 0..@doors.size {
    if @is_open(group) { @mark_rivals(group, edit kept_out) }
  }

  kept_out
}

fn Doors.mark_rivals(self, group: Int, edit marks: [Bool]) {
  require 0 <= group < @doors.size and marks.size == @doors.size

  claim every rival, is_marked in marks {
    is_marked == ((old marks)[rival] or @layout.conflicts(group, rival))
  }

  for rival in 0..marks.size {
    if @layout.conflicts(group, rival) { marks[rival] = true }
  }
}

// The claims above are written in terms of these definitions, which are never compiled.

spec fn is_due(deadline: MonotonicTime, time: MonotonicTime) -> Bool {
  deadline != MonotonicTime.distant_future() and time >= deadline
}

spec fn fits(count: Int, capacity: Int?) -> Bool {
  if capacity is some(most) { count <= most } else { true }
}

// Wherever more are inside than before, they're within the number that was last set.
internal spec fn Doors.has_kept_to_capacities_since(self, before: Doors) -> Bool {
  (@inside <= before.inside or fits(@inside, @layout.last_set_for_plan))
    and every group, door in @doors {
      door.inside <= before.inside_count(group)
        or fits(door.inside, @layout.last_set_for_group[group])
    }
}

internal spec fn Doors.is_in_line(self, group: Int) -> Bool { @doors[group].phase is :waiting(_) }

internal spec fn Doors.inside_count(self, group: Int) -> Int { @doors[group].inside }

internal spec fn Doors.is_occupied(self, group: Int) -> Bool { @inside_count(group) > 0 }

internal spec fn Doors.last_exit(self, group: Int) -> MonotonicTime? { @doors[group].last_exit }

internal spec fn Doors.is_unused(self) -> Bool {
  @now == MonotonicTime.distant_past() and every door in @doors {
    door.phase is :closed and door.inside == 0 and door.last_exit is none
  }
}

// Whether the group's door has closed, or any of its waiters has gone in.
spec fn Doors.has_moved(self, group: Int, before: Doors) -> Bool {
  (before.is_open(group) and not @is_open(group)) or @has_gone_in(group, before)
}

internal spec fn Doors.has_gone_in(self, group: Int, before: Doors) -> Bool {
  @inside_count(group) > before.inside_count(group)
}

internal spec fn Doors.has_same_doors(self, other: Doors) -> Bool { @doors == other.doors }

spec fn Doors.has_space(self, group: Int) -> Bool { @is_open(group) or @is_occupied(group) }

internal spec fn Doors.is_draining(self, group: Int) -> Bool {
  @is_occupied(group) and not @is_open(group)
}

// Each group that has emptied has the present time as its last exit. No other exit is forgotten,
// and none is made up for a group that had nobody inside.
internal spec fn Doors.has_noted_exits_since(self, before: Doors) -> Bool {
  every group in 0..@doors.size {
    if before.is_occupied(group) and not @is_occupied(group) {
      @last_exit(group) == @now
    } else {
      @last_exit(group) == before.last_exit(group)
        or (before.is_occupied(group) and @last_exit(group) == @now)
    }
  }
}

// A group that has begun to wait, or has finished draining, is behind all that were waiting. Every
// other group that's still waiting has kept its position.
internal spec fn Doors.has_kept_line_since(self, before: Doors) -> Bool {
  every group in 0..@doors.size { @has_kept_position(group, before) }
}

spec fn Doors.has_kept_position(self, group: Int, before: Doors) -> Bool {
  if not @is_in_line(group) { return true }
  if before.is_in_line(group) and before.is_occupied(group) == @is_occupied(group) {
    @position(group) == before.position(group)
  } else {
    @position(group) >= before.next_position
  }
}

// Some waiters may have gone in. Apart from that, nobody has come or gone. Every wait is as it was,
// except that a group whose turn has ended with some left outside has just joined the line.
spec fn Doors.has_only_admitted_since(self, before: Doors) -> Bool {
  @layout == before.layout
    and @now == before.now
    and @next_position >= before.next_position
    and every group, door in @doors {
      was = before.doors[group]
      door.last_exit == was.last_exit
        and door.inside >= was.inside
        and door.inside + door.waiting == was.inside + was.waiting
        and if before.is_open(group) or @has_gone_in(group, before) {
          if door.phase is :waiting(wait) {
            wait.began == @now and wait.position >= before.next_position
          }
        } else {
          door.phase == was.phase
        }
    }
}

// Whether a turn of the group's has closed or been draining during a conflicting rival's wait.
internal spec fn Doors.has_had_turn(self, group: Int, rival: Int) -> Bool {
  @layout.conflicts(group, rival)
    and @doors[rival].phase is :waiting(wait)
    and (@is_draining(group) or wait.position < @doors[group].line_end_after_turn)
}

// A group that was draining, or had already had its turn, stays out while that rival is waiting.
internal spec fn Doors.remembers_turns_since(self, before: Doors) -> Bool {
  every group in 0..@doors.size {
    every rival in 0..@doors.size {
      was_draining = before.is_draining(group) and @layout.conflicts(group, rival)
      if (was_draining or before.has_had_turn(group, rival)) and @is_in_line(rival) {
        (@has_had_turn(group, rival) or @has_gone_in(rival, before))
          and not @has_gone_in(group, before)
      }
    }
  }
}

spec fn Doors.position(self, group: Int) -> Int {
  if @doors[group].phase is :waiting(wait) { wait.position } else { @next_position }
}

internal spec fn Doors.wait_began(self, group: Int) -> MonotonicTime? {
  if @doors[group].phase is :waiting(wait) { wait.began } else { none }
}

internal spec fn Doors.turn(self, group: Int) -> Turn? {
  if @doors[group].phase is :open(turn) { turn } else { none }
}

// What the group's turn would be if one of its visitors went in at this time.
spec fn Doors.turn_after_entry(self, group: Int, time: MonotonicTime) -> Turn {
  Turn { began: @turn_began(group) else time, last_entry: time }
}

// Each door is as it was, unless it's open and some of its group have just gone in.
spec fn Doors.has_only_opened_since(self, before: Doors) -> Bool {
  every group, door in @doors {
    if @has_gone_in(group, before) {
      @turn(group) == before.turn_after_entry(group, @now)
    } else {
      door == before.doors[group]
    }
  }
}

spec fn Doors.has_only_filled_since(self, before: Doors) -> Bool {
  @has_only_admitted_since(before)
    and @has_only_opened_since(before)
    and @has_kept_turns_since(before)
    and if before.is_settled() { self == before }
}

// Whether a group that's in its turn has kept this one waiting during a call. A conflicting group
// that's inside can only have gone in during that call, and so it counts as having waited.
spec fn Doors.has_kept_waiting(self, group: Int, rival: Int) -> Bool {
  @layout.conflicts(group, rival) and (@is_in_line(rival) or @is_occupied(rival))
}

spec fn Doors.had_rival(self, group: Int) -> Bool {
  any rival in 0..@doors.size { @has_kept_waiting(group, rival) }
}

spec fn Doors.had_impatient_rival(self, group: Int, before: Doors) -> Bool {
  any rival in 0..@doors.size {
    @has_kept_waiting(group, rival)
      and is_due((before.wait_began(rival) else @now) + @layout.timings[rival].patience, @now)
  }
}

// Whether a call that found the doors as `before` had to end this turn. `has_queue` says whether
// any of the group were waiting for a place.
internal spec fn Doors.had_to_end(
  self,
  group: Int,
  turn: Turn,
  has_queue: Bool,
  before: Doors,
) -> Bool {
  timing = @layout.timings[group]
  has_gap = not has_queue and is_due(turn.last_entry + timing.gap, @now)
  is_due(turn.began + timing.min_turn, @now)
    and ((has_gap and @had_rival(group)) or @had_impatient_rival(group, before))
}

// The group's turn is this one, unless that had to end.
spec fn Doors.has_timed(self, group: Int, turn: Turn, has_queue: Bool, before: Doors) -> Bool {
  @turn(group) == if @had_to_end(group, turn, has_queue, before) { none } else { turn }
}

// The group's turn, even one that began in this call, goes on unless it had to end. Each entry
// moves its last entry, and nothing else does. Nobody gets in on a turn that was already over.
internal spec fn Doors.times_turn(self, group: Int, has_entry: Bool, before: Doors) -> Bool {
  opaque

  had_queue = before.doors[group].waiting > 0
  has_queue = @doors[group].waiting > 0
  if has_entry {
    @has_timed(group, before.turn_after_entry(group, @now), has_queue, before)
      and if before.turn(group) is some(turn) { not @had_to_end(group, turn, had_queue, before) }
  } else if before.turn(group) is some(turn) {
    @has_timed(group, turn, had_queue and has_queue, before)
  } else {
    not @is_open(group)
  }
}

spec fn Doors.has_timed_turn_since(self, group: Int, before: Doors) -> Bool {
  @times_turn(group, @has_gone_in(group, before), before)
}

// A call has told the doors of its time, and of any visitor that has come or gone, or capacity that
// has been set. They have yet to settle.
spec fn Doors.has_noted_call_since(self, before: Doors) -> Bool {
  @layout.has_same_times(before.layout)
    and @next_position >= before.next_position
    and @has_kept_line_since(before)
    and @remembers_turns_since(before)
    and every group in 0..@doors.size {
      not @has_gone_in(group, before)
        and @ticket(group) >= before.ticket(group)
        and (if before.doors[group].waiting > 0 { @ticket(group) == before.ticket(group) })
        and (if @wait_began(group) is some(began) { began == (before.wait_began(group) else @now) })
        and if before.turn(group) is some(turn) {
          @has_judged_arrival(group, turn, before.doors[group].waiting)
        } else {
          not @is_open(group)
        }
    }
}

// Only an arrival ends a turn before the doors settle, and it doesn't count itself as waiting.
spec fn Doors.has_judged_arrival(self, group: Int, turn: Turn, were_waiting: Int) -> Bool {
  @keeps_turn(group, turn.began)
    and if @doors[group].waiting > were_waiting {
      @has_timed(group, turn, were_waiting > 0, self)
    } else {
      @turn(group) == turn
    }
}

internal spec fn Doors.turn_began(self, group: Int) -> MonotonicTime? {
  if @doors[group].phase is :open(turn) { turn.began } else { none }
}

// The group's turn that began at this time is still going on, or else it has lasted its minimum and
// has ended for a conflicting group, which is waiting or has just gone in.
internal spec fn Doors.keeps_turn(self, group: Int, began: MonotonicTime) -> Bool {
  if @is_open(group) { return @turn_began(group) == began }
  @now - began >= @layout.timings[group].min_turn
    and (any rival in 0..@doors.size {
      @layout.conflicts(group, rival) and (@is_in_line(rival) or @is_occupied(rival))
    })
    and every rival in 0..@doors.size {
      if @layout.conflicts(group, rival) and @is_in_line(rival) {
        @has_had_turn(group, rival) or @is_occupied(rival)
      }
    }
}

// Every turn has been kept, and none has begun for a group that had already had one.
spec fn Doors.has_kept_turns_since(self, before: Doors) -> Bool {
  every group, door in @doors {
    if before.turn_began(group) is some(began) {
      @keeps_turn(group, began)
    } else if @has_gone_in(group, before) {
      @keeps_turn(group, @now)
        and every rival in 0..@doors.size { not before.has_had_turn(group, rival) }
    } else {
      door == before.doors[group]
    }
  }
}

spec fn Doors.has_open_rival(self, group: Int) -> Bool {
  any rival in 0..@doors.size { @is_open(rival) and @layout.conflicts(rival, group) }
}

spec fn Doors.keeps_out(self, marks: [Bool]) -> Bool {
  marks.size == @doors.size
    and every group, is_marked in marks { is_marked == @has_open_rival(group) }
}

spec fn Doors.ends_turn(self, rival: Int, group: Int, turn: Turn, time: MonotonicTime) -> Bool {
  @layout.conflicts(group, rival)
    and @doors[rival].phase is :waiting(wait)
    and ((@doors[group].waiting == 0 and is_due(turn.last_entry + @layout.timings[group].gap, time))
      or is_due(wait.began + @layout.timings[rival].patience, time))
}

spec fn Doors.is_over(self, group: Int, turn: Turn, time: MonotonicTime) -> Bool {
  is_due(turn.began + @layout.timings[group].min_turn, time)
    and any rival in 0..@doors.size { @ends_turn(rival, group, turn, time) }
}

spec fn Doors.must_close(self, group: Int, time: MonotonicTime) -> Bool {
  @doors[group].phase is :open(turn) and @is_over(group, turn, time)
}

spec fn Doors.holds_up(self, rival: Int, group: Int, wait: Wait, time: MonotonicTime) -> Bool {
  clearing = @layout.clearing(rival, group) else return false
  door = @doors[rival]
  @has_space(rival)
    or (door.last_exit is some(exit) and not is_due(exit + clearing, time))
    or @has_had_turn(group, rival)
    or (door.phase is :waiting(other)
      and other.position < wait.position
      and not @has_open_rival(rival))
}

// Whether the group has a waiter, and one more inside would be within both capacities.
spec fn Doors.has_place(self, group: Int) -> Bool {
  @doors[group].waiting > 0
    and fits(@inside_count(group) + 1, @layout.last_set_for_group[group])
    and fits(@inside + 1, @layout.last_set_for_plan)
}

spec fn Doors.may_open(self, group: Int, time: MonotonicTime) -> Bool {
  @has_place(group)
    and @doors[group].phase is :waiting(wait)
    and every rival in 0..@doors.size { not @holds_up(rival, group, wait, time) }
}

spec fn Doors.may_enter(self, group: Int) -> Bool {
  (@is_open(group) and @has_place(group)) or @may_open(group, @now)
}

// Of the first `count` groups, this is the one with the lowest ticket that may go in, if any may.
spec fn Doors.is_next_of(self, choice: Int?, count: Int) -> Bool {
  (if choice is some(group) { 0 <= group < count and @may_enter(group) })
    and every other in 0..count {
      if @may_enter(other) {
        choice is some(group) and @doors[group].ticket <= @doors[other].ticket
      }
    }
}

internal spec fn Doors.ticket(self, group: Int) -> Int { @doors[group].ticket }

spec fn Doors.has_let_in(self, group: Int, before: Doors) -> Bool {
  @doors == before.doors.with_item_at(group, @doors[group])
    and @inside_count(group) == before.inside_count(group) + 1
    and @ticket(group) > before.last_ticket
    and @last_ticket >= before.last_ticket
    and @turn(group) == before.turn_after_entry(group, @now)
}

// The group has a waiter and room of its own, and its door is open, or could open without passing
// anybody in the line. So only the plan's capacity can be keeping that waiter out.
internal spec fn Doors.lacks_only_a_place(self, group: Int) -> Bool {
  opaque

  @doors[group].waiting > 0
    and fits(@inside_count(group) + 1, @layout.last_set_for_group[group])
    and (@is_open(group) or every rival in 0..@doors.size { @has_given_way(rival, group) })
}

spec fn Doors.has_given_way(self, rival: Int, group: Int) -> Bool {
  clearing = @layout.clearing(rival, group) else return true
  not @has_space(rival)
    and (if @last_exit(rival) is some(exit) { is_due(exit + clearing, @now) })
    and if @is_in_line(rival) {
      @position(group) < @position(rival) and not @is_occupied(group)
    }
}

// While one group has lacked only a place and has got none, any other has got at most one. It has
// done so with a ticket that was no higher, and its new one is the higher.
spec fn Doors.has_shared_places_since(self, before: Doors) -> Bool {
  opaque

  @layout.last_set_for_plan is none
    or (@last_ticket >= before.last_ticket and every other in 0..@doors.size {
      if @has_gone_in(other, before) {
        @ticket(other) > before.last_ticket and every group in 0..@doors.size {
          if @lacks_only_a_place(group) and not @has_gone_in(group, before) {
            @inside_count(other) == before.inside_count(other) + 1
              and before.ticket(other) <= before.ticket(group)
          }
        }
      } else {
        @ticket(other) == before.ticket(other)
      }
    })
}

// The same for a whole call, which has let in this many of the other group and none of this one.
internal spec fn Doors.shares_places(
  self,
  group: Int,
  other: Int,
  entries: Int,
  before: Doors,
) -> Bool {
  opaque

  if @layout.last_set_for_plan is none or not @lacks_only_a_place(group) { return true }
  had_to_yield = before.doors[group].waiting > 0 and before.ticket(other) > before.ticket(group)
  entries <= (if had_to_yield { 0 } else { 1 })
    and if had_to_yield or entries > 0 { @ticket(other) > @ticket(group) }
}

spec fn Doors.has_checked(self, checked: [Int]) -> Bool {
  checked.size == @doors.size and every group, count in checked {
    0 <= count <= @doors.size
      and if @doors[group].phase is :waiting(wait) and not @has_open_rival(group) {
        every rival in 0..count { not @holds_up(rival, group, wait, @now) }
      }
  }
}

// No door would be overdue to open or close at that time, if nobody came or went until then.
internal spec fn Doors.is_settled_at(self, time: MonotonicTime) -> Bool {
  every group in 0..@doors.size { not @may_open(group, time) and not @must_close(group, time) }
}

// No door is overdue, and nobody waits at an open door while there's a place for them.
internal spec fn Doors.is_settled(self) -> Bool {
  @is_settled_at(@now)
    and every group in 0..@doors.size { not (@is_open(group) and @has_place(group)) }
}

// Any door that has to close has occupants, so closing it won't let another one open.
spec fn Doors.is_draining_if_due(self) -> Bool {
  every group in 0..@doors.size {
    if @must_close(group, @now) { @is_occupied(group) }
  }
}

// Of the first `count` doors, just those that were due have closed. The rest are as they were.
spec fn Doors.has_closed_due_doors(self, before: Doors, count: Int) -> Bool {
  @inside == before.inside and @last_ticket == before.last_ticket and every group, door in @doors {
    if group < count and before.must_close(group, @now) {
      not @is_open(group)
        and door.inside == before.doors[group].inside
        and door.ticket == before.ticket(group)
    } else {
      door == before.doors[group]
    }
  }
}

// What a settled space means for a waiter that has a place: some conflicting group is inside, has
// its door open, is still clearing, or is waiting and goes first. One that's behind in the line
// goes first only while the waiter's group is draining. So waiters never just wait for each other.
internal proof fn waits_only_for_a_reason(doors: Doors, group: Int) {
  require doors.is_settled() and 0 <= group < doors.doors.size and doors.now < unscheduled

  claim if doors.has_place(group) {
    doors.doors[group].phase is :waiting(wait) and any rival, door in doors.doors {
      doors.layout.clearing(rival, group) is some(clearing)
        and (door.inside > 0
          or door.phase is :open(_)
          or (door.last_exit is some(exit) and doors.now < exit + clearing)
          or (door.phase is :waiting(other)
            and (other.position < wait.position or doors.is_draining(group))))
    }
  }
}

// However steadily a group keeps coming, only its minimum turn outlasts a rival's patience.
internal proof fn patience_ends_a_turn(doors: Doors, group: Int, rival: Int) {
  require doors.is_settled() and doors.now < unscheduled
  require 0 <= group < doors.doors.size and 0 <= rival < doors.doors.size
  require doors.layout.conflicts(group, rival)

  claim if doors.doors[group].phase is :open(turn) and doors.doors[rival].phase is :waiting(wait) {
    doors.now < turn.began + doors.layout.timings[group].min_turn
      or doors.now < wait.began + doors.layout.timings[rival].patience
  }
}
