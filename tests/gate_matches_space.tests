// Sends the same random callers to a Gate, as tasks, and to a Space whose timer is on time. Each
// group has its own times, and many pairs have their own clearing time. Some plans have capacities,
// which may change.
import cores
import random { Rng }
import sim
import tasks { CancelReason }
import turns { GroupStatus, Plan, Scope, Space }
import turns/gate { Gate, GateTable, Gates, Pass }
import ./traffic { Capacities, Times, random_change, random_plan }

with Gates = GateTable.new()

// What ends a caller's wait if it takes too long. A deadline or a cancel cuts its stay short too.
table Limit | reason: CancelReason | ends_stay: Bool {
  timeout   | :timed_out           | false
  deadline  | :timed_out           | true
  cancel    | :by_sibling          | true
}

data Caller {
  group: Int,
  arrives: Duration,
  stays: Duration,
  limit: Limit,
  allows: Duration,
  helpers: List<Helper> = [],
}

// A task that calls the gate during its caller's stay, `depth` calls deep. It begins that long
// after the caller's entry, and is done by the end of the stay.
data Helper { begins: Duration, works: Duration, depth: Int, timeout: Duration, breaks: Bool }

data Broke {}

data Change { time: Duration, scope: Scope<Int>, capacity: Int? }

// Times are from the start. `groups` is how things stood just before the caller left.
type Outcome = stayed(Stay) | gave_up(Duration, CancelReason)

data Stay { entered: Duration, left: Duration, groups: List<GroupStatus> }

// A plan's times are whole ticks, and each arrival, departure and change adds a different power of
// two in milliseconds, which is as fine as a task's timer goes. So no two happen at once, and the
// order in which tasks run decides nothing.
const tick = 80m
const caller_count = 9

fn plan_in_ticks(edit rng: Rng, times: Times, capacities: Capacities) -> Plan<Int> {
  var plan = random_plan(edit rng, times, capacities)
  plan.clearing *= tick.seconds()
  for edit own in plan.clearings { own.time *= tick.seconds() }
  for edit group in plan.groups {
    group.min_turn *= tick.seconds()
    group.gap *= tick.seconds()
    group.patience *= tick.seconds()
  }

  plan
}

fn random_callers(edit rng: Rng, group_count: Int) -> List<Caller> {
  List.filled_by(caller_count, index => {
    arrival_mark = 4.pow(index) * 1ms
    departure_mark = 2 * arrival_mark
    Caller {
      group: rng.below(group_count),
      arrives: rng.below(15) * tick + arrival_mark,
      stays: rng.below(5) * tick + departure_mark,
      limit: Limit.all[rng.below(Limit.all.size)],
      allows: (if rng.chance(0.5) { 1000 } else { rng.below(8) }) * tick + departure_mark,
    }
  })
}

fn random_changes(edit rng: Rng, group_count: Int, capacities: Capacities) -> List<Change> {
  if capacities is not :changing { return [] }
  List.filled_by(4, index => {
    mark = 4.pow(caller_count) * 2.pow(index) * 1ms
    (scope, capacity) = random_change(edit rng, group_count)
    Change { time: rng.below(20) * tick + mark, scope, capacity }
  })
}

fn random_helper(edit rng: Rng, stay: Duration) -> Helper {
  begins = rng.below(stay.ms() + 1) * 1ms
  Helper {
    begins,
    works: rng.below((stay - begins).ms() + 1) * 1ms,
    depth: 1 + rng.below(3),
    timeout: [0s, tick, forever][rng.below(3)],
    breaks: rng.chance(0.25),
  }
}

fn Caller.departure(self, entered: Duration?) -> Duration {
  limit = @arrives + @allows
  entry = entered else return limit
  if @limit.ends_stay { min(entry + @stays, limit) } else { entry + @stays }
}

fn outcomes_at_space(plan: Plan<Int>, callers: [Caller], changes: [Change]) -> List<Outcome> {
  start = Clock.monotonic()
  var space = Space<Int, Int>.new(plan)
  var entered = Map<Int, Duration>(), outcomes = Map<Int, Outcome>()
  var changes_left = changes.sorted_by(change => change.time)

  // When each caller that hasn't left will next make a call.
  var due = Map.of_pairs(List.filled_by(callers.size, index => (index, callers[index].arrives)))
  while due.keys().min_by(index => due[index]) is some(index) {
    caller = callers[index]
    alarm = space.next_change().map(next => next - start) else forever
    time = min(min(due[index], alarm), changes_left.first()?.time else forever)
    admitted = if changes_left.first()?.time == time {
      change = changes_left.remove(0)
      space.set_capacity(change.scope, change.capacity, start + time)
    } else if time < due[index] {
      space.advance(start + time)
    } else if space.status(index) is :absent {
      due[index] = caller.departure(none)
      space.arrive(index, caller.group, start + time)
    } else {
      groups = plan.groups.filter_map(group => space.group_status(group.name))
      outcomes[index] = match entered.get(index) {
        some(entry) => :stayed(Stay { entered: entry, left: time, groups })
        none => :gave_up(time, caller.limit.reason)
      }

      due.swap_remove(index)
      space.leave(index, start + time)
    }

    for visitor in admitted {
      entered[visitor] = time
      due[visitor] = callers[visitor].departure(time)
    }
  }

  List.filled_by(callers.size, index => outcomes[index])
}

fn outcome_at_gate(
  gate: Gate<Int>,
  plan: Plan<Int>,
  caller: Caller,
  start: MonotonicTime,
) -> Outcome {
  _ = tasks.sleep(caller.arrives)
  match caller.limit {
    :timeout => visit(gate, plan, caller, start, caller.allows)
    :deadline => tasks.limit_waits(caller.allows, () => visit(gate, plan, caller, start))
    :cancel => tasks.cancel_when(
      () => visit(gate, plan, caller, start),
      () => { _ = tasks.sleep(caller.allows) },
    )
  }
}

fn visit(
  gate: Gate<Int>,
  plan: Plan<Int>,
  caller: Caller,
  start: MonotonicTime,
  timeout: Duration = forever,
) -> Outcome {
  {
    if caller.helpers.is_empty() {
      return gate.with_turn(caller.group, timeout, () => stay(gate, plan, caller, start))
    }

    gate.with_pass(caller.group, timeout: timeout, pass => {
      (outcome, _) = tasks.all(
        () => stay(gate, plan, caller, start),
        () => tasks.map(caller.helpers, helper => help(gate, caller.group, pass, helper)),
      )

      outcome
    })
  } catch CancelReason(reason) {
    :gave_up(Clock.monotonic() - start, reason)
  }
}

fn stay(gate: Gate<Int>, plan: Plan<Int>, caller: Caller, start: MonotonicTime) -> Outcome {
  entered = Clock.monotonic() - start
  _ = tasks.sleep(caller.stays)
  groups = plan.groups.filter_map(group => gate.group_status(group.name))
  :stayed(Stay { entered, left: Clock.monotonic() - start, groups })
}

// A helper goes in at once unless it has been canceled, and its caller learns how its work ended.
fn help(gate: Gate<Int>, group: Int, pass: Pass, helper: Helper) {
  _ = tasks.sleep(helper.begins)
  called = Clock.monotonic()
  if tasks.cancel_reason() is some(reason) {
    expect nested_entry(gate, group, pass, helper, helper.depth) fails CancelReason(why)
      and why == reason
  } else if helper.breaks {
    expect nested_entry(gate, group, pass, helper, helper.depth) fails Broke {}
  } else {
    expect nested_entry(gate, group, pass, helper, helper.depth) == called
  }
}

// Returns when the innermost call went in.
fn nested_entry(
  gate: Gate<Int>,
  group: Int,
  pass: Pass,
  helper: Helper,
  depth: Int,
) -> MonotonicTime {
  gate.with_pass(group, pass, helper.timeout, inner => {
    expect not tasks.is_canceled()
    if depth > 1 { return nested_entry(gate, group, inner, helper, depth - 1) }
    entered = Clock.monotonic()
    _ = tasks.sleep(helper.works)
    if helper.breaks { fail Broke {} }
    entered
  })
}

// The number that a change replaces.
fn set_before(change: Change, plan: Plan<Int>, changes: [Change]) -> Int? {
  earlier = changes.filter(other => other.scope == change.scope and other.time < change.time)
  if earlier.max_by(other => other.time) is some(last) { return last.capacity }
  if change.scope is :group(group) { plan.groups[group].capacity } else { plan.capacity }
}

fn expect_same_outcomes(plan: Plan<Int>, callers: [Caller], changes: [Change]) {
  sim.set_max_delay(0ms)
  expected = outcomes_at_space(plan, callers, changes)

  gate = Gate.new(plan)
  is_on_cores = each(false, true)
  simulate(only: [], () => {
    start = Clock.monotonic()
    _ = tasks.all(
      () => if is_on_cores {
        cores.each(callers.size, index => {
          expect outcome_at_gate(gate, plan, callers[index], start) == expected[index]
        })
      } else {
        expect tasks.map(callers, caller => outcome_at_gate(gate, plan, caller, start)) == expected
      },
      () => tasks.map(changes, change => {
        _ = tasks.sleep(change.time)
        expect gate.last_set_capacity(change.scope) == set_before(change, plan, changes)
        gate.set_capacity(change.scope, change.capacity)
        expect gate.last_set_capacity(change.scope) == change.capacity
      }),
    )
  })

  for group in plan.groups {
    expect gate.group_status(group.name) is some(status) and status.inside + status.waiting == 0
  }
}

test "tasks go in and give up at a gate just when they would at a Space" (seed: u64, times: Times) {
  var rng = random.new(seed)
  capacities = each(Capacities.all)
  plan = plan_in_ticks(edit rng, times, capacities)
  callers = random_callers(edit rng, plan.groups.size)
  expect_same_outcomes(plan, callers, random_changes(edit rng, plan.groups.size, capacities))
}

// The Space is never told of the helpers.
test "calls from inside a turn never wait, and change nobody's times or counts" (
  seed: u64,
  times: Times,
) {
  var rng = random.new(seed)
  capacities = each(Capacities.all)
  plan = plan_in_ticks(edit rng, times, capacities)
  var callers = random_callers(edit rng, plan.groups.size)
  for edit caller in callers {
    caller.helpers = List.filled_by(rng.below(4), _ => random_helper(edit rng, caller.stays))
  }

  expect_same_outcomes(plan, callers, random_changes(edit rng, plan.groups.size, capacities))
}
