// This file is only here for its proofs. It states the package's promises in terms of the plan that
// the user wrote, and of any calls at any times.

import ./turns { Plan, Space }

// Groups are named by Texts here, and visitors by Ints.
pub type Call =
  | arrive(Int, Text, MonotonicTime)
  | leave(Int, MonotonicTime)
  | advance(MonotonicTime)

// Returns those who were admitted, which is nobody if the call was refused.
fn make(edit space: Space<Text, Int>, call: Call) -> List<Int> {
  match call {
    :arrive(visitor, name, now) => space.arrive(visitor, name, now) catch _ { [] }
    :leave(visitor, now) => space.leave(visitor, now) catch _ { [] }
    :advance(now) => space.advance(now)
  }
}

spec fn is_inside(space: Space<Text, Int>, visitor: Int, name: Text) -> Bool {
  space.is_in_group(visitor, name) and space.status(visitor) is :inside
}

// Conflicting groups are never inside together.
pub fn never_together(plan: Plan<Text>, calls: [Call]) -> Space<Text, Int> {
  claim if succeeds {
    every a: Int {
      every b: Int {
        every group_a in plan.groups {
          every group_b in plan.groups {
            if is_inside(result, a, group_a.name) and is_inside(result, b, group_b.name) {
              not plan.conflicts(group_a.name, group_b.name)
            }
          }
        }
      }
    }
  }

  var space = Space<Text, Int>.new(plan)
  for call in calls {
    invariant space.follows(plan)

    _ = make(edit space, call)
  }

  space
}

// After anyone's exit, nobody conflicting is inside until the full clearing time has passed.
pub fn clears_after_exit(
  plan: Plan<Text>,
  edit space: Space<Text, Int>,
  leaver: Int,
  from: Text,
  left_at: MonotonicTime,
  calls: [Call],
) {
  proved require space.follows(plan) and is_inside(space, leaver, from)

  claim succeeds and every visitor: Int {
    every to in plan.groups {
      if is_inside(space, visitor, to.name) and plan.conflicts(from, to.name) {
        every time: Duration {
          if plan.gives_clearing(from, to.name, time) { space.now() - left_at >= time }
        }
      }
    }
  }

  _ = space.leave(leaver, left_at)
  for call in calls {
    invariant space.follows(plan) and space.now() >= left_at
    invariant space.was_inside_until(from, left_at)

    _ = make(edit space, call)
  }
}
