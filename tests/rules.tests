// Holds random traffic to the spec's promises, judging only by what a caller sees.
import turns { GroupStatus, Plan }
import ./plans { closed_door_limit, wait_limit }
import ./traffic { Capacities, Run, Step, Timer, Times, random_run }

test "nobody meets a conflicting visitor, or follows one too soon" (seed: u64, timer: Timer) {
  run = random_run(seed, timer, each(Capacities.all))
  var inside = Set<Int>(), last_exit = Map<Int, MonotonicTime>()
  for step in run.steps {
    if step.call is :leave(visitor) and inside.swap_remove(visitor) {
      last_exit[run.group_of[visitor]] = step.now
    }

    for visitor in step.admitted {
      group = run.group_of[visitor]
      expect inside.all(other => not run.conflicts(group, run.group_of[other]))
      for rival, exit in last_exit {
        if run.conflicts(rival, group) { expect step.now - exit >= run.clearing(rival, group) }
      }

      inside.add(visitor)
    }
  }
}

test "all who don't give up are admitted, once and in order" (seed: u64, timer: Timer) {
  run = random_run(seed, timer, each(Capacities.all))
  var waiting = Set<Int>()
  for step in run.steps {
    match step.call {
      :arrive(visitor) => waiting.add(visitor)
      :leave(visitor) => waiting.swap_remove(visitor)
      :advance | :set_capacity(_, _) => {}
    }

    expect step.admitted.is_sorted()
    for visitor in step.admitted {
      expect waiting.swap_remove(visitor)
      expect waiting.all(other => other > visitor or run.group_of[other] != run.group_of[visitor])
    }

    expect step.groups.sum(group => group.waiting) == waiting.size
  }

  expect waiting.is_empty()
}

test "no capacity is exceeded, and only a full one keeps anybody at an open door" (
  seed: u64,
  timer: Timer,
) {
  run = random_run(seed, timer, each(Capacities.all))
  for step in run.steps {
    free_in_all =
      (step.capacity[:plan] else Int.max_value()) - step.groups.sum(group => group.inside)
    for group, status in step.groups {
      free = min(free_in_all, (step.capacity[:group(group)] else Int.max_value()) - status.inside)
      expect free >= 0
      if status.is_open and status.waiting > 0 { expect free == 0 }
    }
  }
}

// This goes by what the caller set, and doesn't ask the space.
test "nobody goes in beyond the number that was last set" (seed: u64, timer: Timer) {
  run = random_run(seed, timer, each(Capacities.all))
  var plan = copy run.plan
  for step in run.steps {
    match step.call {
      :set_capacity(:plan, capacity) => plan.capacity = capacity
      :set_capacity(:group(group), capacity) => plan.groups[group].capacity = capacity
      :arrive(_) | :leave(_) | :advance => {}
    }

    for visitor in step.admitted {
      group = run.group_of[visitor]
      if plan.groups[group].capacity is some(most) { expect step.groups[group].inside <= most }
      if plan.capacity is some(most) { expect step.groups.sum(status => status.inside) <= most }
    }
  }
}

fn Run.admits(self, step: Step, group: Int) -> Bool {
  step.admitted.any(visitor => @group_of[visitor] == group)
}

// A turn counts if its door is open or anybody is inside, just before the wait or during it.
// If some of a group go in, a new wait begins for the rest.
test "while a group waits, no rival gets two turns" (seed: u64, timer: Timer) {
  run = random_run(seed, timer, each(Capacities.all))
  count = run.plan.groups.size
  for group in 0..count {
    for rival in 0..count {
      if not run.conflicts(group, rival) { continue }
      var turns_seen = 0, was_open = false
      for step in run.steps {
        is_open = step.groups[rival].is_open
        if step.groups[group].waiting == 0 or run.admits(step, group) {
          turns_seen = if is_open or step.groups[rival].inside > 0 { 1 } else { 0 }
        } else if not was_open and run.admits(step, rival) {
          turns_seen += 1
        }

        expect turns_seen <= 1
        was_open = is_open
      }
    }
  }
}

// Whether the group could go in but for the plan's capacity. This leaves out one that could pass a
// waiting rival, which a caller can't tell.
fn Run.lacks_only_a_place(
  self,
  step: Step,
  group: Int,
  last_exit: Map<Int, MonotonicTime>,
) -> Bool {
  own = step.groups[group]
  if own.waiting == 0 or own.inside == step.capacity[:group(group)] { return false }
  own.is_open or @plan.groups.all(rival => {
    not @conflicts(group, rival.name)
      or (step.groups[rival.name] == GroupStatus { is_open: false, inside: 0, waiting: 0 }
        and not (last_exit.get(rival.name) is some(exit)
          and step.now - exit < @clearing(rival.name, group)))
  })
}

test "while a group lacks only a place, no other gets two" (seed: u64, timer: Timer) {
  run = random_run(seed, timer, each(Capacities.for_plan, Capacities.for_both, Capacities.changing))
  for group in 0..run.plan.groups.size {
    var inside = Set<Int>(), last_exit = Map<Int, MonotonicTime>()
    var served = Set<Int>(), was_lacking = false
    for step in run.steps {
      if step.call is :leave(visitor) and inside.swap_remove(visitor) {
        last_exit[run.group_of[visitor]] = step.now
      }

      inside.extend(step.admitted)
      is_lacking = run.lacks_only_a_place(step, group, last_exit)
      if was_lacking and is_lacking and not run.admits(step, group) {
        for visitor in step.admitted { expect served.add(run.group_of[visitor]) }
      } else {
        served.clear()
      }

      was_lacking = is_lacking
    }
  }
}

// The longest that any visitor of each group was inside.
fn Run.longest_stays(self) -> List<Duration> {
  var longest = List.filled(@plan.groups.size, 0s), entered = Map<Int, MonotonicTime>()
  for step in @steps {
    if step.call is :leave(visitor) and entered.get(visitor) is some(time) {
      group = @group_of[visitor]
      longest[group] = max(longest[group], step.now - time)
    }

    for visitor in step.admitted { entered[visitor] = step.now }
  }

  longest
}

// Checks each time that a group had waiters with none going in, while its status was one that
// `counts`. The plan counts as having a capacity only if it had one during that wait.
fn Run.expect_waits_within(
  self,
  limit: fn(Plan<Int>) -> Duration,
  counts: fn(GroupStatus) -> Bool,
) {
  with_capacity = limit(Plan { ..@plan, capacity: 1 })
  without_capacity = limit(Plan { ..@plan, capacity: none })
  for group in 0..@plan.groups.size {
    var began: MonotonicTime? = none, had_capacity = false
    for step in @steps {
      if began is some(time) {
        expect step.now - time <= if had_capacity { with_capacity } else { without_capacity }
      }

      if @admits(step, group) { began = none }
      had_capacity = step.capacity[:plan] is not none or (had_capacity and began is not none)
      status = step.groups[group]
      began = if status.waiting > 0 and counts(status) { began else step.now } else { none }
    }
  }
}

test "no wait is longer than the limit for its plan's own times" (seed: u64) {
  capacities = each(Capacities.all)

  // Few runs come near the limit, so each seed stands for several.
  for offset in 0..10 {
    for times in Times.all {
      run = random_run(seed +% u64(offset), :prompt, capacities, times)
      stays = run.longest_stays()
      run.expect_waits_within(plan => wait_limit(plan, group => stays[group]), _ => true)
      run.expect_waits_within(
        plan => closed_door_limit(plan, group => stays[group]),
        status => not status.is_open,
      )
    }
  }
}

test "a turn ends only for a waiting rival, after its minimum" (seed: u64, timer: Timer) {
  run = random_run(seed, timer, each(Capacities.all))
  count = run.plan.groups.size
  for group, settings in run.plan.groups {
    var began: MonotonicTime? = none
    for step in run.steps {
      if began is none and run.admits(step, group) { began = step.now }
      if began is some(time) and not step.groups[group].is_open {
        expect step.now - time >= settings.min_turn
        expect List.filled_by(count, rival => rival).any(rival => {
          run.conflicts(group, rival)
            and (step.groups[rival].waiting > 0 or run.admits(step, rival))
        })

        began = none
      }
    }
  }
}

test "next_change is exactly when advance first does something" (seed: u64, timer: Timer) {
  run = random_run(seed, timer, each(Capacities.all))
  for index in 1..run.steps.size {
    before = run.steps[index - 1]
    step = run.steps[index]
    if step.next_change is some(time) { expect time > step.now }
    if step.call is :advance {
      is_due = before.next_change is some(time) and time <= step.now
      expect is_due == (step.groups != before.groups)
    }
  }
}
