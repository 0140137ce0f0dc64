// This file is only here for its proofs. It states the package's promises in terms of the plan that
// the user wrote, and of any calls at any times.

import ./turns { Plan, Space }

// Groups are named by Texts here, and visitors by Ints.
pub type Call =
  | arrive(Int, Text, MonotonicTime)
  | leave(Int, MonotonicTime)
  | advance(MonotonicTime)

// Returns those who were admitted, which is nobody if the call was refused.
fn make(edit space: Space<Text, Int>, call: Call) -> List<Int> {
  claim is_step(old space, space, result)

  match call {
    :arrive(visitor, name, now) => space.arrive(visitor, name, now) catch _ { [] }
    :leave(visitor, now) => space.leave(visitor, now) catch _ { [] }
    :advance(now) => space.advance(now)
  }
}

spec fn is_step(before: Space<Text, Int>, after: Space<Text, Int>, admitted: [Int]) -> Bool {
  (identical(after, before) and admitted.is_empty())
    or (after.has_same_plan(before)
      and after.keeps_turns(admitted, before)
      and after.repeats_no_turn(admitted, before))
}

spec fn is_inside(space: Space<Text, Int>, visitor: Int, name: Text) -> Bool {
  space.is_in_group(visitor, name) and space.status(visitor) is :inside
}

// Conflicting groups are never inside together.
pub fn never_together(plan: Plan<Text>, calls: [Call]) -> Space<Text, Int> {
  claim if succeeds {
    every a: Int {
      every b: Int {
        every group_a in plan.groups {
          every group_b in plan.groups {
            if is_inside(result, a, group_a.name) and is_inside(result, b, group_b.name) {
              not plan.conflicts(group_a.name, group_b.name)
            }
          }
        }
      }
    }
  }

  var space = Space<Text, Int>.new(plan)
  for call in calls {
    invariant space.follows(plan)

    _ = make(edit space, call)
  }

  space
}

// After anyone's exit, nobody conflicting is inside until the full clearing time has passed.
pub fn clears_after_exit(
  plan: Plan<Text>,
  edit space: Space<Text, Int>,
  leaver: Int,
  from: Text,
  left_at: MonotonicTime,
  calls: [Call],
) {
  proved require space.follows(plan) and is_inside(space, leaver, from)

  claim succeeds and every visitor: Int {
    every to in plan.groups {
      if is_inside(space, visitor, to.name) and plan.conflicts(from, to.name) {
        every time: Duration {
          if plan.gives_clearing(from, to.name, time) { space.now() - left_at >= time }
        }
      }
    }
  }

  _ = space.leave(leaver, left_at)
  for call in calls {
    invariant space.follows(plan) and space.now() >= left_at
    invariant space.was_inside_until(from, left_at)

    _ = make(edit space, call)
  }
}

fn is_open(space: Space<Text, Int>, name: Text) -> Bool {
  space.group_status(name) is some(status) and status.is_open
}

fn has_waiters(space: Space<Text, Int>, name: Text) -> Bool {
  space.group_status(name) is some(status) and status.waiting > 0
}

// A turn is under way until its door has closed and its last visitor has left.
fn has_space(space: Space<Text, Int>, name: Text) -> Bool {
  space.group_status(name) is some(status) and (status.is_open or status.inside > 0)
}

// While a group has waiters, a conflicting one has at most one turn, counting one that was open or
// still draining when the wait began. The first call may be the one that begins it.
pub fn one_turn_per_wait(
  plan: Plan<Text>,
  edit space: Space<Text, Int>,
  group: Text,
  rival: Text,
  calls: [Call],
) -> ProofOnly<Bool> {
  proved require space.follows(plan) and plan.conflicts(group, rival)

  claim result

  spec var turns = if has_space(space, rival) { 1 } else { 0 }
  for call in calls {
    invariant if turns == 0 {
      not has_space(space, rival)
    } else {
      turns == 1 and (has_space(space, rival) or space.has_had_turn(rival, group))
    }

    spec before = space
    admitted = make(edit space, call)
    if not has_waiters(space, group) { break }
    proof rival_after_step(plan, before, space, admitted, group, rival)
    spec turns += if not is_open(before, rival) and space.has_any_of(admitted, rival) {
      1
    } else {
      0
    }
  }

  proof_only(turns <= 1)
}

proof fn rival_after_step(
  plan: Plan<Text>,
  before: Space<Text, Int>,
  after: Space<Text, Int>,
  admitted: [Int],
  group: Text,
  rival: Text,
) {
  require before.follows(plan) and plan.conflicts(group, rival)
  require is_step(before, after, admitted) and has_waiters(after, group)

  spec has_had_space = has_space(before, rival) or before.has_had_turn(rival, group)

  claim if has_had_space and not is_open(before, rival) { not after.has_any_of(admitted, rival) }
  claim if has_had_space or after.has_any_of(admitted, rival) {
    has_space(after, rival) or after.has_had_turn(rival, group)
  } else {
    not has_space(after, rival)
  }
}

// A turn is never closed when nobody conflicting is waiting.
pub fn stays_open(
  plan: Plan<Text>,
  edit space: Space<Text, Int>,
  group: Text,
  call: Call,
) -> List<Int> {
  proved require space.follows(plan) and is_open(space, group)

  claim is_open(space, group) or any rival in plan.groups {
    plan.conflicts(group, rival.name)
      and (has_waiters(space, rival.name) or space.has_any_of(result, rival.name))
  }

  make(edit space, call)
}
