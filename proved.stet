// This file is only here for its proofs. It states the package's promises in terms of the plan that
// the user wrote, and of any calls at any times. Each `pub` function is one promise, and they're
// under the same headings as in README.md.

part proofs/proved

import ./doors { Turn }
import ./turns {
  Group, Plan, Scope, Space, changes_when_empty, counts_everyone, has_capacity_if_lacking,
}

// Groups are named by Texts here, and visitors by Ints.
pub type Call =
  | arrive(Int, Text, MonotonicTime)
  | leave(Int, MonotonicTime)
  | advance(MonotonicTime)
  | set_capacity(Scope<Text>, Int?, MonotonicTime)

// Returns those who were admitted, which is nobody if the call was refused.
fn make(edit space: Space<Text, Int>, call: Call) -> List<Int> {
  claim is_step(old space, space, result) and space.has_noted_exits_since(old space)
  claim space.outcome(result, old space).times_turns()
    and space.outcome(result, old space).times_waits()
  claim space.keeps_arrivals(old space)
  claim space.has_kept_to_capacities_since(old space)

  // Only a change that's accepted sets a capacity, and only the one that it names.
  claim every scope: Scope<Text> {
    space.last_set(scope)
      == if call is :set_capacity(_, capacity, _) and sets(call, scope) and space.has_scope(scope) {
        capacity
      } else {
        (old space).last_set(scope)
      }
  }

  match call {
    :arrive(visitor, name, now) => space.arrive(visitor, name, now) catch _ { [] }
    :leave(visitor, now) => space.leave(visitor, now) catch _ { [] }
    :advance(now) => space.advance(now)
    :set_capacity(scope, capacity, now) => space.set_capacity(scope, capacity, now) catch _ { [] }
  }
}

// Whether the call gives this scope a capacity that's allowed.
spec fn sets(call: Call, scope: Scope<Text>) -> Bool {
  call is :set_capacity(named, capacity, _) and named == scope and (capacity else 1) >= 1
}

spec fn is_step(before: Space<Text, Int>, after: Space<Text, Int>, admitted: [Int]) -> Bool {
  (identical(after, before) and admitted.is_empty())
    or (after.has_same_groups_and_times(before)
      and after.outcome(admitted, before).keeps_turns()
      and after.outcome(admitted, before).repeats_no_turn()
      and after.outcome(admitted, before).shares_places())
}

spec fn is_inside(space: Space<Text, Int>, visitor: Int, name: Text) -> Bool {
  space.is_in_group(visitor, name) and space.status(visitor) is :inside
}

fn is_open(space: Space<Text, Int>, name: Text) -> Bool {
  space.group_status(name) is some(status) and status.is_open
}

fn has_waiters(space: Space<Text, Int>, name: Text) -> Bool {
  space.group_status(name) is some(status) and status.waiting > 0
}

fn has_occupants(space: Space<Text, Int>, name: Text) -> Bool {
  space.group_status(name) is some(status) and status.inside > 0
}

// A turn is under way until its door has closed and its last visitor has left.
fn has_space(space: Space<Text, Int>, name: Text) -> Bool {
  space.group_status(name) is some(status) and (status.is_open or status.inside > 0)
}

spec fn is_full(plan: Plan<Text>, space: Space<Text, Int>, group: Group<Text>) -> Bool {
  (space.capacity_now(:group(group.name)) is some(own) and space.inside_count(group.name) == own)
    or (space.capacity_now(:plan) is some(most) and space.inside_of_all(plan) == most)
}

// ---- Who is inside ----

// Conflicting groups are never inside together.
pub fn never_together(plan: Plan<Text>, calls: [Call]) -> Space<Text, Int> {
  claim if succeeds {
    every a: Int {
      every b: Int {
        every group_a in plan.groups {
          every group_b in plan.groups {
            if is_inside(result, a, group_a.name) and is_inside(result, b, group_b.name) {
              not plan.conflicts(group_a.name, group_b.name)
            }
          }
        }
      }
    }
  }

  var space = Space<Text, Int>.new(plan)
  for call in calls {
    invariant space.follows(plan)

    _ = make(edit space, call)
  }

  space
}

// After anyone's exit, nobody conflicting is inside until the full clearing time has passed.
pub fn clears_after_exit(
  plan: Plan<Text>,
  edit space: Space<Text, Int>,
  leaver: Int,
  from: Text,
  left_at: MonotonicTime,
  calls: [Call],
) {
  proved require space.follows(plan) and is_inside(space, leaver, from)

  claim succeeds and every visitor: Int {
    every to in plan.groups {
      if is_inside(space, visitor, to.name) and plan.conflicts(from, to.name) {
        every time: Duration {
          if plan.gives_clearing(from, to.name, time) { space.now() - left_at >= time }
        }
      }
    }
  }

  _ = space.leave(leaver, left_at)
  for call in calls {
    invariant space.follows(plan) and space.now() >= left_at
    invariant space.was_inside_until(from, left_at)

    _ = make(edit space, call)
  }

  // Without this step, the search is long and unsteady.
  proof has_cleared(plan, space, from, left_at)
}

// ---- Capacities ----

// There are never more inside than the number set, unless that many were inside before the call.
pub fn never_overfull(
  plan: Plan<Text>,
  edit space: Space<Text, Int>,
  scope: Scope<Text>,
  call: Call,
) {
  proved require space.follows(plan)

  claim if space.last_set(scope) is some(most) {
    inside_of(plan, space, scope) <= max(most, inside_of(plan, old space, scope))
  }

  _ = make(edit space, call)
  proof fits_after_step(plan, old space, space, scope)
}

spec fn inside_of(plan: Plan<Text>, space: Space<Text, Int>, scope: Scope<Text>) -> Int {
  match scope {
    :plan => space.inside_of_all(plan)
    :group(name) => space.inside_count(name)
  }
}

// Asking for a capacity gives the number set, or the number inside while that's more.
pub proof fn tells_capacity(plan: Plan<Text>, space: Space<Text, Int>, scope: Scope<Text>) {
  require space.follows(plan)

  claim if space.last_set(scope) is some(most) {
    space.capacity_now(scope) is some(capacity)
      and capacity == max(most, inside_of(plan, space, scope))
  } else {
    space.capacity_now(scope) is none
  }
}

// The plan's number holds until a change is accepted, and there are no more inside until then.
// After that the number set is the last accepted change's, whoever has come or gone since.
pub fn keeps_plan_until_changed(
  plan: Plan<Text>,
  scope: Scope<Text>,
  planned: Int?,
  calls: [Call],
) -> ProofOnly<Bool> {
  proved require plan.is_valid() and match scope {
    :plan => plan.capacity == planned
    :group(name) => any group in plan.groups { group.name == name and group.capacity == planned }
  }

  claim succeeds and result

  var space = Space<Text, Int>.new(plan)
  spec var expected = planned
  spec var is_changed = false
  for call in calls {
    invariant space.follows(plan) and space.last_set(scope) == expected
    invariant is_changed or (expected == planned and keeps_to(plan, space, scope, planned))

    spec before = space
    _ = make(edit space, call)
    proof fits_after_step(plan, before, space, scope)
    proof tells_capacity(plan, space, scope)
    spec is_changed = is_changed or sets(call, scope)
    spec expected = if call is :set_capacity(_, capacity, _) and sets(call, scope) {
      capacity
    } else {
      expected
    }
  }

  answer = space.last_set_capacity(scope)
  proof_only(answer == expected and (is_changed or keeps_to(plan, space, scope, planned)))
}

// Asking for the capacity gives this one, and there are no more inside.
spec fn keeps_to(
  plan: Plan<Text>,
  space: Space<Text, Int>,
  scope: Scope<Text>,
  capacity: Int?,
) -> Bool {
  space.capacity_now(scope) == capacity
    and if capacity is some(most) { inside_of(plan, space, scope) <= most }
}

// Setting a capacity to what it was last set to does only what letting time pass would do.
pub fn same_capacity_only_advances(
  edit space: Space<Text, Int>,
  scope: Scope<Text>,
  capacity: Int?,
  now: MonotonicTime,
) -> ProofOnly<Bool> {
  proved require space.has_scope(scope) and capacity == space.last_set(scope)

  claim succeeds and result

  var twin = copy space
  admitted = space.set_capacity(scope, capacity, now)
  admitted_by_twin = twin.advance(now)
  proof_only(admitted == admitted_by_twin and identical(space, twin))
}

// ---- Turns ----

// A turn is never closed when nobody conflicting is waiting.
pub fn stays_open(
  plan: Plan<Text>,
  edit space: Space<Text, Int>,
  group: Text,
  call: Call,
) -> List<Int> {
  proved require space.follows(plan) and is_open(space, group)

  claim is_open(space, group) or any rival in plan.groups {
    plan.conflicts(group, rival.name)
      and (has_waiters(space, rival.name) or space.has_any_of(result, rival.name))
  }

  make(edit space, call)
}

// A turn lasts its minimum, and then for as long as its group keeps coming. It ends as soon as a
// conflicting group is waiting through a gap in the entries, or has waited out its patience.
// There's no gap while any of the group is waiting for a place.
pub fn ends_on_time(
  plan: Plan<Text>,
  edit space: Space<Text, Int>,
  group: Group<Text>,
  call: Call,
) -> List<Int> {
  proved require space.follows(plan) and plan.groups.has(group)

  claim if is_open(old space, group.name) or space.has_any_of(result, group.name) {
    if space.now() < MonotonicTime.distant_future() {
      is_open(space, group.name) != is_over(plan, old space, space, result, group)
    }
  }

  spec before = space
  admitted = make(edit space, call)
  proof over_as_planned(plan, before, space, admitted, group)
  admitted
}

// The group's turn, once the call's entries are counted. It may begin with that call.
spec fn turn_in(
  before: Space<Text, Int>,
  after: Space<Text, Int>,
  admitted: [Int],
  name: Text,
) -> Turn {
  turn = before.turn(name) else Turn { began: after.now(), last_entry: after.now() }
  if after.has_any_of(admitted, name) { Turn { ..turn, last_entry: after.now() } } else { turn }
}

// Whether any of the group were waiting for a place in that turn. One who has only just arrived,
// and found nobody waiting, doesn't count.
spec fn has_queue(
  before: Space<Text, Int>,
  after: Space<Text, Int>,
  admitted: [Int],
  name: Text,
) -> Bool {
  has_waiters(after, name) and (has_waiters(before, name) or after.has_any_of(admitted, name))
}

spec fn is_over(
  plan: Plan<Text>,
  before: Space<Text, Int>,
  after: Space<Text, Int>,
  admitted: [Int],
  group: Group<Text>,
) -> Bool {
  now = after.now()
  turn = turn_in(before, after, admitted, group.name)
  has_gap =
    now - turn.last_entry >= group.gap and not has_queue(before, after, admitted, group.name)
  now - turn.began >= group.min_turn and any rival in plan.groups {
    waited = now - (before.wait_began(rival.name) else now)
    plan.conflicts(group.name, rival.name)
      and (has_waiters(after, rival.name) or after.has_any_of(admitted, rival.name))
      and (has_gap or waited >= rival.patience)
  }
}

// However steadily a group keeps coming, only its minimum turn outlasts a rival's patience.
pub proof fn patience_ends_a_turn(
  plan: Plan<Text>,
  space: Space<Text, Int>,
  group: Group<Text>,
  rival: Group<Text>,
) {
  require space.follows(plan) and plan.groups.has(group) and plan.groups.has(rival)
  require plan.conflicts(group.name, rival.name) and space.now() < MonotonicTime.distant_future()

  claim if space.turn(group.name) is some(turn) and space.wait_began(rival.name) is some(began) {
    space.now() < turn.began + group.min_turn or space.now() < began + rival.patience
  }
}

// A visitor that comes during its group's turn goes straight in, unless that turn is over or
// there's no place.
pub fn open_door_admits(
  plan: Plan<Text>,
  edit space: Space<Text, Int>,
  visitor: Int,
  group: Group<Text>,
  now: MonotonicTime,
) -> List<Int> {
  proved require space.follows(plan) and plan.groups.has(group)
  proved require is_open(space, group.name) and space.status(visitor) is :absent

  claim succeeds
    and if result.has(visitor) {
      is_open(space, group.name) or has_waiters(old space, group.name)
    } else {
      not is_open(space, group.name) or is_full(plan, space, group)
    }

  admitted = space.arrive(visitor, group.name, now)
  prove if admitted.has(visitor) { space.has_any_of(admitted, group.name) }
  proof entry_keeps_door_open(old space, space, admitted, group.name)
  proof uses_every_place(plan, space, group)
  admitted
}

// The times that a space goes by are the ones that its caller saw. A turn begins with the call that
// first admits somebody, and each call that admits somebody is its last entry. A wait begins with
// the call that leaves a group with waiters at a closed door, unless it found them so and let none
// in.
pub fn keeps_true_times(edit space: Space<Text, Int>, name: Text, call: Call) -> List<Int> {
  claim space.turn(name)
    == if not is_open(space, name) {
      none
    } else if space.has_any_of(result, name) {
      Turn { began: (old space).turn(name)?.began else space.now(), last_entry: space.now() }
    } else {
      (old space).turn(name)
    }

  claim space.wait_began(name)
    == if not has_waiters(space, name) or is_open(space, name) {
      none
    } else if has_waiters(old space, name)
        and not is_open(old space, name)
        and not space.has_any_of(result, name) {
          (old space).wait_began(name)
        } else {
          space.now()
        }

  make(edit space, call)
}

// ---- Waiting ----

// Nobody waits at an open door while there's a place that they could use.
pub proof fn uses_every_place(plan: Plan<Text>, space: Space<Text, Int>, group: Group<Text>) {
  require space.follows(plan) and plan.groups.has(group)

  claim if is_open(space, group.name) and has_waiters(space, group.name) {
    is_full(plan, space, group)
  }
}

// A waiter that has a place is only kept out by a conflicting group. So waiters never just wait for
// each other.
pub proof fn waits_only_for_a_reason(
  plan: Plan<Text>,
  space: Space<Text, Int>,
  group: Group<Text>,
) {
  require space.follows(plan) and plan.groups.has(group)
  require space.now() < MonotonicTime.distant_future()

  claim if has_waiters(space, group.name) and not is_full(plan, space, group) {
    not is_open(space, group.name) and any rival in plan.groups {
      plan.conflicts(rival.name, group.name) and is_in_way(plan, space, rival.name, group.name)
    }
  }
}

// The rival is inside, has its door open, is still clearing, or is waiting and goes first. One
// that's behind in the line goes first only while the group is draining.
spec fn is_in_way(plan: Plan<Text>, space: Space<Text, Int>, rival: Text, group: Text) -> Bool {
  is_clearing = space.last_exit(rival) is some(exit) and any time: Duration {
    plan.gives_clearing(rival, group, time) and space.now() < exit + time
  }

  has_space(space, rival)
    or is_clearing
    or space.is_ahead_of(rival, group)
    or (has_waiters(space, rival) and has_occupants(space, group))
}

// For as long as both are here, a visitor isn't inside unless each of its group who came first is.
pub fn keeps_order(
  edit space: Space<Text, Int>,
  first: Int,
  second: Int,
  name: Text,
  now: MonotonicTime,
  calls: [Call],
) {
  proved require space.is_in_group(first, name) and space.status(second) is :absent

  claim succeeds and if space.status(second) is :inside { space.status(first) is not :waiting }

  _ = space.arrive(second, name, now)
  for call in calls {
    invariant space.is_in_group(first, name) and space.is_in_group(second, name)
    invariant space.came_before(first, second)

    _ = make(edit space, call)
    if space.status(first) is :absent or space.status(second) is :absent { break }
  }

  // Without this step, the search is long and unsteady.
  proof enters_in_order(space, first, second, name)
}

// While a group has waiters and none goes in, a conflicting one has at most one turn, counting one
// that was open or still draining when the wait began. The first call may be the one that begins
// it.
pub fn one_turn_per_wait(
  plan: Plan<Text>,
  edit space: Space<Text, Int>,
  group: Text,
  rival: Text,
  calls: [Call],
) -> ProofOnly<Bool> {
  proved require space.follows(plan) and plan.conflicts(group, rival)

  claim result

  spec var turns = if has_space(space, rival) { 1 } else { 0 }
  spec var has_gone_in = false
  for call in calls {
    invariant turns <= 1
      and if not has_gone_in {
        if turns == 0 {
          not has_space(space, rival)
        } else {
          turns == 1 and (has_space(space, rival) or space.has_had_turn(rival, group))
        }
      }

    spec before = space
    admitted = make(edit space, call)
    if not has_waiters(space, group) { break }
    spec has_gone_in = has_gone_in or space.has_any_of(admitted, group)
    proof rival_after_step(plan, before, space, admitted, group, rival)
    spec is_new_turn = not is_open(before, rival) and space.has_any_of(admitted, rival)
    spec turns += if is_new_turn and not has_gone_in { 1 } else { 0 }
  }

  proof_only(turns <= 1)
}

// While a group lacks only a place in the whole space, no other gets two before it gets one. The
// first call may be the one that leaves it so.
pub fn one_place_per_wait(
  plan: Plan<Text>,
  edit space: Space<Text, Int>,
  group: Text,
  other: Text,
  calls: [Call],
) -> ProofOnly<Bool> {
  proved require space.follows(plan)

  claim result

  spec var places = 0
  spec var is_lacking = true
  for call in calls {
    invariant if is_lacking and places == 1 {
      has_waiters(space, group) and space.yields_to(other, group)
    }

    spec before = space
    admitted = make(edit space, call)
    spec is_lacking =
      is_lacking and space.lacks_only_a_place(group) and not space.has_any_of(admitted, group)
    proof other_after_step(plan, before, space, admitted, group, other)
    spec places += if is_lacking { space.count_in(admitted, other) } else { 0 }
  }

  proof_only(places <= 1)
}

// ---- The timer ----

// `next_change` is never early, late or missing. From that time on, `advance` admits somebody or
// closes a door. Before it, `advance` does neither, and `next_change` stays as it was.
pub fn next_change_is_exact(
  plan: Plan<Text>,
  edit space: Space<Text, Int>,
  now: MonotonicTime,
) -> ProofOnly<Bool> {
  proved require space.follows(plan)

  claim result

  spec before = space
  alarm = space.next_change()
  admitted = space.advance(now)
  next_alarm = space.next_change()
  spec has_closed = any group in plan.groups {
    is_open(before, group.name) and not is_open(space, group.name)
  }

  proof_only(
    if alarm is some(time) and time <= now {
      has_closed or not admitted.is_empty()
    } else {
      not has_closed and admitted.is_empty() and next_alarm == alarm
    }
  )
}

// Waiters are never left stuck at an empty space. `next_change` then gives a time, which is no
// further off than the plan's longest minimum turn, gap or clearing time.
pub proof fn never_stalls(
  plan: Plan<Text>,
  space: Space<Text, Int>,
  name: Text,
  longest: Duration,
) {
  require space.follows(plan) and plan.has_no_time_over(longest)
  require longest >= 0s and space.now() + longest < MonotonicTime.distant_future()
  require has_waiters(space, name)
  require every group in plan.groups { not has_occupants(space, group.name) }

  claim space.next_change() is some(time) and time <= space.now() + longest

  changes_when_empty(plan, space, name, longest)
}
