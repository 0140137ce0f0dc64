// Runs gates on real cores and the real clock. Unlike in a simulation, time passes between
// any two lines here, so an alarm can be overdue before its task has begun to wait.
import cores
import tasks { CancelReason }
import turns { Group, Plan }
import turns/gate { Gate, GateTable, Gates }

type Side = left | right | alone

const plan = Plan<Side> {
  groups: Side.all.map(name => Group<Side> { name, min_turn: 3us, gap: 2us, patience: 200us }),
  compatible: [(:left, :right)],
  clearing: 5us,
}

const small_plan = Plan<Side> {
  ..plan,
  groups: plan.groups.map(group => Group<Side> { ..group, capacity: 3 }),
  capacity: 5,
}

const core_count = 4
const tasks_per_core = 25
const rounds = 100

// The tasks' own record of who is inside, which knows nothing of the gate.
locked port Witness = Register { enter, exit, summary }

type Register {
  most_of_a_side: Int? = none,
  most_in_all: Int? = none,
  inside: List<Side> = [],
  last_exits: Map<Side, MonotonicTime> = Map(),
  entries: Int = 0,
  violations: Int = 0,
}

fn conflict(a: Side, b: Side) -> Bool { (a is :alone) != (b is :alone) }

fn Register.enter(edit self, side: Side, now: MonotonicTime) {
  @violations += @inside.count(other => conflict(side, other))
  @violations += @last_exits.count(
    (other, exit) => conflict(side, other) and now - exit < plan.clearing
  )
  if @inside.size == @most_in_all or @inside.count(other => other == side) == @most_of_a_side {
    @violations += 1
  }

  @inside.push(side)
  @entries += 1
}

fn Register.exit(edit self, side: Side, now: MonotonicTime) {
  _ = @inside.swap_remove(@inside.find(side) else panic("it went in"))
  @last_exits[side] = now
}

fn Register.summary(self) -> (Int, Int) { (@entries, @violations) }

fn visit_patiently<E>(gate: Gate<Side>, side: Side, work: fn() fails E) {
  start = Clock.monotonic()
  gate.with_turn(side, 30s, work)

  // A task that overslept would still get in, once its timeout came.
  if Clock.monotonic() - start >= 30s { panic("a task slept until its timeout") }
}

// With no other task to wake it, this one depends on alarms that are due almost as they're set.
fn change_sides_alone() {
  gate = Gate.new(Plan {
    groups: Side.all.map(name => Group<Side> { name, patience: 0s }),
    clearing: 1us,
  })

  for round in 0..2000 {
    visit_patiently(gate, Side.all[round % Side.all.size], () => {})
  }
}

// The first waiter's core computes, with no wait, until a task on another core has gone in.
fn visit_beside_busy_core() {
  gate = Gate.new(Plan { ..plan, clearing: 200ms })
  gate.with_turn(:alone, () => {})
  cores.each(2, core => {
    if core == 0 {
      _ = tasks.all(
        () => gate.with_turn(:left, () => {}),
        () => {
          wait_for_arrival(gate, :left)
          start = Clock.monotonic()
          while gate.group_status(:right)?.is_open == false {
            if Clock.monotonic() - start > 10s { panic("a busy core held up another's waiter") }
          }
        },
      )
    } else {
      wait_for_arrival(gate, :left)
      gate.with_turn(:right, () => {})
    }
  })
}

fn wait_for_arrival(gate: Gate<Side>, side: Side) {
  while gate.group_status(side) is some(status) and status.waiting == 0 and not status.is_open {
    if tasks.sleep(1ms) is not :woke { return }
  }
}

// Helpers on every core go in with one visit's pass, behind a door that a rival has closed.
fn share_pass_between_cores() {
  gate = Gate.new(plan)
  _ = tasks.all(
    () => gate.with_pass(:left, pass => {
      while gate.group_status(:left)?.is_open == true {
        if tasks.sleep(1ms) is not :woke { return }
      }

      cores.each(core_count, _ => tasks.each_index(tasks_per_core, _ => {
        for _ in 0..rounds { gate.with_pass(:left, pass, 0s, _ => stay(:left)) }
      }))
    }),
    () => {
      wait_for_arrival(gate, :left)
      visit_patiently(gate, :alone, () => stay(:alone))
    },
  )
}

fn stay(side: Side) {
  Witness.enter(side, Clock.monotonic())
  _ = tasks.sleep(0s)
  Witness.exit(side, Clock.monotonic())
}

// Each round has a patient visit, and then one that's quick to give up. No change goes above
// `small_plan`'s capacities.
fn keep_visiting(gate: Gate<Side>, side: Side, makes_changes: Bool) {
  for round in 0..rounds {
    visit_patiently(gate, side, () => {
      if makes_changes { gate.set_capacity(:plan, 1 + round % 5) }
      stay(side)
    })

    if makes_changes { gate.set_capacity(:group(side), 1 + round % 3) }
    gate.with_turn(side, 10us, () => {}) catch CancelReason(_) {}
  }
}

// Returns whether every patient visit was made, and within the rules.
fn survives_rush(rules: Plan<Side>, makes_changes: Bool = false) -> Bool {
  with Witness = Register {
    most_of_a_side: rules.groups[0].capacity,
    most_in_all: rules.capacity,
  } {
    gate = Gate.new(rules)
    cores.each(core_count, _ => {
      tasks.each_index(
        tasks_per_core,
        task => keep_visiting(gate, Side.all[task % Side.all.size], makes_changes),
      )
    })

    (entries, violations) = Witness.summary()
    remaining = Side.all
      .filter_map(side => gate.group_status(side))
      .sum(status => status.inside + status.waiting)
    Console.print("{entries} entries, {violations} violations, {remaining} never left")
    entries == core_count * tasks_per_core * rounds and violations == 0 and remaining == 0
  }
}

fn main() -> u8 {
  with Gates = GateTable.new() {
    change_sides_alone()
    visit_beside_busy_core()
    with Witness = Register {} {
      share_pass_between_cores()
      if Witness.summary() != (core_count * tasks_per_core * rounds + 1, 0) {
        panic("a helper was lost, or was inside with a rival")
      }
    }

    if survives_rush(plan)
        and survives_rush(small_plan)
        and survives_rush(small_plan, makes_changes: true) {
      0
    } else {
      1
    }
  }
}
