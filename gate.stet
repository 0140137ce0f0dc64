// A space for tasks. `with_turn` waits until its group may go in, does some work, and leaves.
//
//     with Gates = GateTable.new() {
//       database = Gate.new(plan)
//       database.with_turn(:maintenance, () => rebuild_indexes())
//     }

pub module

// A panic in a method of the table would end the whole process.
must only panic explicitly

import tasks { CancelReason, Notify }
import ./recheck { recheck }
import ./turns { BadPlan, CapacityRefusal, GroupStatus, Plan, Refusal, Scope, Space }

// Keeps the state of every gate that's made under it. Provide it once, around all the tasks and
// cores that share a gate.
pub locked port Gates = GateTable

// Refers to one space, as do all its copies. It lasts as long as the `Gates` it was made under.
pub type Gate<Name: Key + Copy + Owned> { key: Notify, names: Set<Name> }

pub fn Gate.new(plan: Plan<Name>) -> Gate<Name> fails BadPlan uses Gates, tasks {
  claim before recheck(fact) { fact }

  (names, layout) = plan.check()
  indexes = Set.of(List.filled_by(names.size, index => index))
  key = Notify.new()
  Gates.add(key, Space.with_layout(indexes, layout))
  Gate { key, names }
}

// Waits until the group may go in and there's a place, calls `work` and returns its result. The
// task leaves however `work` ends, even by a panic.
//
// It fails without calling `work` if the task is canceled, or with `:timed_out` if the task's
// deadline passes first, or if it finds that it's still waiting after `timeout`. `timeout` limits
// only the wait.
//
// Careful: a call inside `work` on the same gate may wait for its own caller to leave. That's so
// even for the same group, since its door may have closed in the meantime, or the caller may hold
// the last place. Use `with_pass` there.
pub fn Gate.with_turn<Name: Key + Copy + Owned, R: Any, E>(
  self,
  name: Name,
  timeout: Duration = forever,
  work: fn() -> R fails E,
) -> R fails E | Refusal | CancelReason uses Gates, Clock, tasks {
  group = @names.position(name) else fail Refusal.unknown_group

  // `may_wait` may let other tasks run, and still returns true if one of them cancels this one.
  if not tasks.may_wait() or tasks.is_canceled() { fail_as_canceled() }
  start = Clock.monotonic()
  deadline = start + timeout

  visit = Visit { gate: @key, visitor: Notify.new() }
  Gates.arrive(visit.gate, visit.visitor, group) catch WrongTable(_) { panic(wrong_table) }

  // This is read before each poll, so a task only times out if its door wasn't due by the deadline.
  var now = start
  while Gates.poll(visit.gate, visit.visitor) is :wait_until(alarm) {
    if now >= deadline { fail CancelReason.timed_out }
    next_poll = min(alarm, now + longest_sleep(now - start))
    _ = visit.visitor.wait(min(next_poll, deadline) - Clock.monotonic())
    if tasks.is_canceled() { fail_as_canceled() }
    now = Clock.monotonic()
  }

  work()
}

// Shows that its holder is part of a visit that's under way. It's only ever lent to a turn's work,
// and can't be copied, so no call that's made with it can outlast that visit.
pub unique type Pass { gate: Notify, group: Int }

// These aren't cases of Refusal, because its callers' matches would then stop compiling.
pub type WrongPass = other_gate | other_group

WrongPass is Shown {
  fn text(self) -> Text {
    match self {
      :other_gate => "that pass is for a turn at another gate"
      :other_group => "that pass is for another group's turn"
    }
  }
}

// Without a `pass`, this is `with_turn`, except that `work` is lent a pass for the visit.
//
// With one, the call is part of that visit, and takes no place. It calls `work` at once, even if
// the door has closed and whatever `timeout` is, and lends it the same pass. It fails without
// calling `work` if the pass is for another gate or group, or if the task is canceled or past its
// deadline.
//
// The result has to own its data, or it could carry the pass out of the visit.
pub fn Gate.with_pass<Name: Key + Copy + Owned, R: Any + Owned, E>(
  self,
  name: Name,
  pass: read Pass? = none,
  timeout: Duration = forever,
  work: fn(Pass) -> R fails E,
) -> R fails E | Refusal | WrongPass | CancelReason uses Gates, Clock, tasks {
  // A call with a pass neither waits nor touches any gate's state, apart from what `work` does.
  claim if pass is not none { Gate.with_turn never called } except [work]
  claim never uses Gates except [work, Gate.with_turn]

  // Gates.leave is the cleanup of with_turn's visit.
  claim never uses tasks except [
    work,
    Gate.with_turn,
    Gates.leave,
    tasks.is_canceled,
    tasks.cancel_reason,
  ]

  group = @names.position(name) else fail Refusal.unknown_group
  held = pass else return @with_turn(name, timeout, () => work(Pass { gate: @key, group }))
  if held.gate != @key { fail WrongPass.other_gate }
  if held.group != group { fail WrongPass.other_group }

  // This doesn't call `may_wait`, which could let other tasks run first.
  if tasks.is_canceled() { fail_as_canceled() }
  work(held)
}

// Returns none if the plan has no such group.
pub fn Gate.group_status(self, name: Name) -> GroupStatus? uses Gates {
  group = try @names.position(name)
  Gates.group_status(@key, group) catch WrongTable(_) { panic(wrong_table) }
}

// Sets one of this gate's capacities, where none is no limit, and wakes those who may now go in.
// If more than that are inside, they stay, and the capacity comes down as they leave. It never
// waits, so any task may call it, even from inside a turn.
pub fn Gate.set_capacity(self, scope: Scope<Name>, capacity: Int?) fails CapacityRefusal
    uses Gates, Clock, tasks {
  indexed = scope.by_index(@names) else fail :unknown_group
  Gates.set_capacity(@key, indexed, capacity) catch WrongTable(_) { panic(wrong_table) }
}

// What a capacity now is, or none for no limit. That's more than it was set to for as long as more
// are still inside.
pub fn Gate.capacity(self, scope: Scope<Name>) -> Int? fails CapacityRefusal uses Gates {
  indexed = scope.by_index(@names) else fail :unknown_group
  Gates.capacity(@key, indexed) catch WrongTable(_) { panic(wrong_table) }
}

// What the last accepted change set a capacity to, or else what the plan gave. It's none for no
// limit, and never depends on who is inside. Another task may change it before you set a new one.
pub fn Gate.last_set_capacity(self, scope: Scope<Name>) -> Int? fails CapacityRefusal uses Gates {
  indexed = scope.by_index(@names) else fail :unknown_group
  Gates.last_set_capacity(@key, indexed) catch WrongTable(_) { panic(wrong_table) }
}

const wrong_table = "a gate can only be used under the Gates that it was made under"

fn fail_as_canceled() -> never fails CancelReason {
  fail tasks.cancel_reason() else panic("the task has been canceled")
}

// The timekeeper's core may be busy, so every waiter polls now and then. The sleeps grow with the
// wait, so one of an hour has about 55 polls.
fn longest_sleep(waited: Duration) -> Duration { max(waited / 4, 10ms) }

// A task is known by the key that wakes it.
unique type Visit { gate: Notify, visitor: Notify } cleanup Gates.leave(gate, visitor)

pub port type GateTable { rooms: Map<Notify, Room> = Map() }

// The gate has no task of its own. The first of `waiters` is its timekeeper, which wakes when a
// door is due to move. A change wakes only that task and those that it admits.
type Room {
  space: Space<Int, Notify>,
  waiters: Set<Notify> = Set(),

  // When a door is next due to move, or none if no poll has worked that out since the last change.
  alarm: MonotonicTime? = none,
}
  claim if @alarm is some(time) {
    time == (@space.next_change() else MonotonicTime.distant_future())
  }

internal type Progress = inside | wait_until(MonotonicTime)

pub fn GateTable.new() -> GateTable { GateTable {} }

internal fn GateTable.add(edit self, gate: Notify, take space: Space<Int, Notify>) {
  @rooms[gate] = Room { space }
}

// The gate was made under another table. It's for the Gate's own call to panic, because a panic
// here would end the whole process.
internal data WrongTable {}

fn GateTable.room(self, gate: Notify) -> edit Room fails WrongTable {
  @rooms.get(gate) else fail WrongTable {}
}

internal fn GateTable.arrive(edit self, gate: Notify, visitor: Notify, group: Int) fails WrongTable
    uses Clock, tasks {
  edit room = @room(gate)
  room.waiters.add(visitor)
  room.change((edit space) => space.arrive(visitor, group, Clock.monotonic())) catch _ {
    panic("the visitor is new, and its group is in the plan")
  }
}

internal fn GateTable.poll(edit self, gate: Notify, visitor: Notify) -> Progress uses Clock, tasks {
  edit room = @rooms.get(gate) else panic("the visitor has arrived at this gate")
  alarm = room.keep_time(Clock.monotonic())
  if room.space.status(visitor) is :inside { return :inside }
  is_timekeeper = room.waiters.position(visitor) == 0
  :wait_until(if is_timekeeper { alarm } else { MonotonicTime.distant_future() })
}

// This is a cleanup, so it may run twice, or for a visitor that never arrived.
internal fn GateTable.leave(edit self, gate: Notify, visitor: Notify) uses Clock, tasks {
  edit room = @rooms.get(gate) else return
  room.waiters.swap_remove(visitor)
  room.change((edit space) => space.leave(visitor, Clock.monotonic())) catch _ {}
}

internal fn GateTable.group_status(self, gate: Notify, group: Int) -> GroupStatus?
    fails WrongTable {
  @room(gate).space.group_status(group)
}

internal fn GateTable.set_capacity(edit self, gate: Notify, scope: Scope<Int>, capacity: Int?)
    fails WrongTable | CapacityRefusal uses Clock, tasks {
  @room(gate).change((edit space) => space.set_capacity(scope, capacity, Clock.monotonic()))
}

internal fn GateTable.capacity(self, gate: Notify, scope: Scope<Int>) -> Int?
    fails WrongTable | CapacityRefusal {
  @room(gate).space.capacity(scope)
}

internal fn GateTable.last_set_capacity(self, gate: Notify, scope: Scope<Int>) -> Int?
    fails WrongTable | CapacityRefusal {
  @room(gate).space.last_set_capacity(scope)
}

// Makes a call that changes the space, and wakes the tasks that have to know of it.
fn Room.change<E>(edit self, call: fn(edit Space<Int, Notify>) -> List<Notify> fails E) fails E {
  // A failure skips what follows the call. So this comes first, and the alarm can't be left stale
  // whatever a call did before it failed.
  @alarm = none
  admitted = call(edit @space)
  @wake(admitted)
}

// Moves the doors that are due, and returns when the next one will be.
fn Room.keep_time(edit self, now: MonotonicTime) -> MonotonicTime {
  if @alarm is some(known) and now < known { return known }

  admitted = @space.advance(now)
  alarm = @space.next_change() else MonotonicTime.distant_future()
  @alarm = alarm
  if not admitted.is_empty() { @wake(admitted) }
  alarm
}

// Wakes those who were admitted, and then the timekeeper, which may be new or need a new alarm.
fn Room.wake(edit self, admitted: [Notify]) {
  for visitor in admitted {
    @waiters.swap_remove(visitor)
    visitor.wake_all()
  }

  if not @waiters.is_empty() { @waiters.key_at(0).wake_all() }
}
