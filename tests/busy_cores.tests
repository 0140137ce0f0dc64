// A waiter whose core is busy doesn't run. These tests see what that does to it and to others.
import random
import sim { Sim }
import tasks
import turns { Clearing, Group, Plan, Space }
import turns/gate { Gate, GateTable, Gates }
import ./traffic { Times, random_plan }

with Gates = GateTable.new()

const two_groups = Plan<Int> {
  groups: [Group { name: 0, patience: 0s }, Group { name: 1, patience: 0s }],
  clearing: 3s,
}

// Begins to wait, and then doesn't run for an hour. Simulated cores can only be blocked all
// together, so a paused process stands for the busy one.
fn wait_on_busy_core(gate: Gate<Int>, group: Int) {
  _ = sim.process(() => {
    _ = tasks.all(
      () => gate.with_turn(group, () => {}) catch _ { panic("nothing limits its wait") },
      () => {
        _ = tasks.sleep(1ms)
        sim.pause(Sim.caller(), 1h)
      },
    )

    0
  })
}

test "a task doesn't time out at a free door because an earlier waiter's core is busy" {
  sim.set_max_delay(0ms)
  gate = Gate.new(two_groups)
  gate.with_turn(0, () => {})
  _ = tasks.all(
    () => {
      _ = tasks.sleep(1s)
      expect gate.with_turn(1, 1m, () => {}) succeeds
    },
    () => wait_on_busy_core(gate, 1),
  )
}

test "waiters whose timeouts end as their door opens all go in, whichever runs first" {
  gate = Gate.new(two_groups)
  gate.with_turn(0, () => {})
  simulate(only: [], () => tasks.each_index(3, _ => {
    expect gate.with_turn(1, 3s, () => {}) succeeds
  }))
}

// Holds its task up once, just before or just after one reading of the clock. Only a reading shows
// a task that time has passed, so that stands for a hold-up between any two of its steps.
shared type HoldingClock { side: Side, readings_left: Int = 0, until: MonotonicTime }

type Side = before_reading | after_reading

HoldingClock is Clock {
  forward now, monotonic_micros

  fn monotonic(edit self) -> MonotonicTime {
    now = Clock.monotonic()
    @readings_left -= 1
    if @readings_left != 0 { return now }
    sim.block_core(@until - now)
    if @side is :after_reading { now } else { Clock.monotonic() }
  }
}

// One of these hold-ups comes right after the last poll that finds that the door isn't due yet.
test "wherever a task is held up, it doesn't time out at a door that was due in time" {
  sim.set_max_delay(0ms)
  more_than_enough = 100
  reading = each(1..=more_than_enough)
  start = Clock.monotonic()
  with Clock = HoldingClock { side: each(Side.all), until: start + 3500ms },
      Gates = GateTable.new() {
    gate = Gate.new(two_groups)
    gate.with_turn(0, () => {})
    Clock.readings_left = reading
    gate.with_turn(1, 3s, () => {
      was_held_up = Clock.readings_left <= 0
      expect not (was_held_up and reading == more_than_enough)
      Clock.readings_left = 0
      waited = Clock.monotonic() - start
      if was_held_up and Clock.side is :after_reading {
        // It may already have worked out how long to sleep.
        expect 3500ms <= waited <= 3500ms + 3s / 4
      } else {
        expect waited == if was_held_up { 3500ms } else { 3s }
      }
    })
  }
}

// Group 1 has cleared at 3 s, and may then pass group 3 to join group 2's turn, which ends at 3.2
// s.
test "a chance to join a turn is lost if no waiter runs until that turn is over" {
  sim.set_max_delay(0ms)
  gate = Gate.new(Plan {
    groups: [0, 1, 2, 3].map(name => Group<Int> {
      name,
      min_turn: if name == 2 { 3200ms } else { 0s },
      patience: 0s,
    }),
    compatible: [(0, 2), (1, 2)],
    clearing: 3s,
  })

  for group in [0, 2] {
    gate.with_turn(group, () => {})
  }

  held_until = each(3100ms, 3500ms)
  _ = tasks.all(
    () => gate.with_turn(3, () => {}),
    () => {
      _ = tasks.sleep(1s)
      has_entered = gate.with_turn(1, 2s, () => true) catch tasks.CancelReason.timed_out { false }
      expect has_entered == (held_until < 3200ms)
    },
    () => {
      _ = tasks.sleep(2900ms)
      sim.block_core(held_until - 2900ms)
    },
  )
}

// Group 2 has cleared at 3 s. Group 1 has waited for longer, but only clears at 3.2 s.
test "a chance at the last place is lost if no waiter runs until an earlier group can use it" {
  sim.set_max_delay(0ms)
  gate = Gate.new(Plan {
    groups: [0, 1, 2].map(name => Group<Int> { name, patience: 0s }),
    compatible: [(1, 2)],
    clearing: 3s,
    clearings: [Clearing { from: 0, to: 1, time: 3200ms }],
    capacity: 1,
  })

  gate.with_turn(0, () => {})
  held_until = each(3100ms, 3500ms)
  _ = tasks.all(
    () => gate.with_turn(1, () => { _ = tasks.sleep(1s) }),
    () => {
      _ = tasks.sleep(1s)
      has_entered = gate.with_turn(2, 2s, () => true) catch tasks.CancelReason.timed_out { false }
      expect has_entered == (held_until < 3200ms)
    },
    () => {
      _ = tasks.sleep(2900ms)
      sim.block_core(held_until - 2900ms)
    },
  )
}

// Group 2 has cleared at 3 s, while one of group 1 is inside.
test "a chance at the last place is lost if no waiter runs until a change takes it away" {
  sim.set_max_delay(0ms)
  gate = Gate.new(Plan {
    groups: [0, 1, 2].map(name => Group<Int> { name, patience: 0s }),
    compatible: [(0, 1), (1, 2)],
    clearing: 3s,
    capacity: 2,
  })

  gate.with_turn(0, () => {})
  is_held = each(false, true)
  _ = tasks.all(
    () => gate.with_turn(1, () => {
      _ = tasks.sleep(2900ms)
      if is_held { sim.block_core(200ms) } else { _ = tasks.sleep(200ms) }
      gate.set_capacity(:plan, 1)
      _ = tasks.sleep(1m)
    }),
    () => {
      has_entered = gate.with_turn(2, 5s, () => true) catch tasks.CancelReason.timed_out { false }
      expect has_entered != is_held
    },
  )
}

const stuck_group = -1
const stuck_groups_rival = -2

// Adds two groups that conflict only with each other, and so shouldn't matter to the rest.
fn with_bystanders(take plan: Plan<Int>) -> Plan<Int> {
  for name in [stuck_group, stuck_groups_rival] {
    for other in plan.groups {
      if other.name >= 0 { plan.compatible.push((name, other.name)) }
    }

    plan.groups.push(Group { name, min_turn: 1s, patience: 0s })
  }

  plan
}

// When the space would admit the next visitor, if its timer were on time.
fn entry_time(take space: Space<Int, Int>, group: Int, arrived: MonotonicTime) -> MonotonicTime {
  var now = arrived
  _ = space.arrive(0, group, now)
  while space.status(0) is :waiting {
    now = space.next_change() else panic("nobody is inside")
    _ = space.advance(now)
  }

  now
}

// Makes the same visit at both, with a timeout that allows `spare` more than the wait should take.
fn visit_both(gate: Gate<Int>, edit space: Space<Int, Int>, group: Int, spare: Duration) {
  arrived = Clock.monotonic()
  due = entry_time(space, group, arrived)
  wait = due - arrived
  entered = gate.with_turn(group, wait + spare, () => Clock.monotonic())
  expect due <= entered <= due + max(wait / 4, 10ms)

  _ = space.arrive(0, group, arrived)
  _ = space.advance(entered)
  _ = space.leave(0, entered)
}

test "however many others don't run, a waiter goes in soon after it's due" (
  seed: u64,
  times: Times,
) {
  sim.set_max_delay(0ms)
  var rng = random.new(seed)
  plan = random_plan(edit rng, times)
  stuck_count = rng.below(20)
  var space = Space<Int, Int>.new(plan)
  gate = Gate.new(with_bystanders(plan))
  gate.with_turn(stuck_groups_rival, () => {})
  _ = tasks.all(
    () => {
      for _ in 0..10 {
        _ = tasks.sleep(rng.below(2000) * 1ms)
        spare = if rng.chance(0.5) { 0s } else { forever }
        visit_both(gate, edit space, rng.below(plan.groups.size), spare)
      }
    },
    () => tasks.each_index(stuck_count, _ => wait_on_busy_core(gate, stuck_group)),
  )
}
