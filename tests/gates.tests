// Sends the same random callers to a Gate, as tasks, and to a Space whose timer is on time. Each
// group has its own times, and many pairs have their own clearing time.
import cores
import random { Rng }
import sim
import tasks { CancelReason }
import turns { GroupStatus, Plan, Space }
import turns/gate { Gate, GateTable, Gates }
import ./traffic { Times, random_plan }

with Gates = GateTable.new()

// What ends a caller's wait if it takes too long. A deadline or a cancel cuts its stay short too.
table Limit | reason: CancelReason | ends_stay: Bool {
  timeout   | :timed_out           | false
  deadline  | :timed_out           | true
  cancel    | :by_sibling          | true
}

data Caller { group: Int, arrives: Duration, stays: Duration, limit: Limit, allows: Duration }

// Times are from the start. `groups` is how things stood just before the caller left.
type Outcome = stayed(Stay) | gave_up(Duration, CancelReason)

data Stay { entered: Duration, left: Duration, groups: List<GroupStatus> }

// A plan's times are whole ticks, and each arrival and departure adds a different power of two in
// milliseconds, which is as fine as a task's timer goes. So no two happen at once, and the order in
// which tasks run decides nothing.
const tick = 5m

fn plan_in_ticks(edit rng: Rng, times: Times) -> Plan<Int> {
  var plan = random_plan(edit rng, times)
  plan.clearing *= tick.seconds()
  for edit own in plan.clearings { own.time *= tick.seconds() }
  for edit group in plan.groups {
    group.min_turn *= tick.seconds()
    group.gap *= tick.seconds()
    group.patience *= tick.seconds()
  }

  plan
}

fn random_callers(edit rng: Rng, group_count: Int) -> List<Caller> {
  List.filled_by(9, index => {
    arrival_mark = 4.pow(index) * 1ms
    departure_mark = 2 * arrival_mark
    Caller {
      group: rng.below(group_count),
      arrives: rng.below(15) * tick + arrival_mark,
      stays: rng.below(5) * tick + departure_mark,
      limit: Limit.all[rng.below(Limit.all.size)],
      allows: (if rng.chance(0.5) { 1000 } else { rng.below(8) }) * tick + departure_mark,
    }
  })
}

fn Caller.departure(self, entered: Duration?) -> Duration {
  limit = @arrives + @allows
  entry = entered else return limit
  if @limit.ends_stay { min(entry + @stays, limit) } else { entry + @stays }
}

fn outcomes_at_space(plan: Plan<Int>, callers: [Caller]) -> List<Outcome> {
  start = Clock.monotonic()
  var space = Space<Int, Int>.new(plan)
  var entered = Map<Int, Duration>(), outcomes = Map<Int, Outcome>()

  // When each caller that hasn't left will next make a call.
  var due = Map.of_pairs(List.filled_by(callers.size, index => (index, callers[index].arrives)))
  while due.keys().min_by(index => due[index]) is some(index) {
    caller = callers[index]
    time = min(due[index], space.next_change().map(alarm => alarm - start) else forever)
    admitted = if time < due[index] {
      space.advance(start + time)
    } else if space.status(index) is :absent {
      due[index] = caller.departure(none)
      space.arrive(index, caller.group, start + time)
    } else {
      groups = plan.groups.filter_map(group => space.group_status(group.name))
      outcomes[index] = match entered.get(index) {
        some(entry) => :stayed(Stay { entered: entry, left: time, groups })
        none => :gave_up(time, caller.limit.reason)
      }

      due.swap_remove(index)
      space.leave(index, start + time)
    }

    for visitor in admitted {
      entered[visitor] = time
      due[visitor] = callers[visitor].departure(time)
    }
  }

  List.filled_by(callers.size, index => outcomes[index])
}

fn outcome_at_gate(
  gate: Gate<Int>,
  plan: Plan<Int>,
  caller: Caller,
  start: MonotonicTime,
) -> Outcome {
  _ = tasks.sleep(caller.arrives)
  match caller.limit {
    :timeout => visit(gate, plan, caller, start, caller.allows)
    :deadline => tasks.limit_waits(caller.allows, () => visit(gate, plan, caller, start))
    :cancel => tasks.cancel_when(
      () => visit(gate, plan, caller, start),
      () => { _ = tasks.sleep(caller.allows) },
    )
  }
}

fn visit(
  gate: Gate<Int>,
  plan: Plan<Int>,
  caller: Caller,
  start: MonotonicTime,
  timeout: Duration = forever,
) -> Outcome {
  gate.with_turn(caller.group, timeout, () => {
    entered = Clock.monotonic() - start
    _ = tasks.sleep(caller.stays)
    groups = plan.groups.filter_map(group => gate.group_status(group.name))
    Outcome.stayed(Stay { entered, left: Clock.monotonic() - start, groups })
  }) catch CancelReason(reason) {
    :gave_up(Clock.monotonic() - start, reason)
  }
}

test "tasks go in and give up at a gate just when they would at a Space" (seed: u64, times: Times) {
  sim.set_max_delay(0ms)
  var rng = random.new(seed)
  plan = plan_in_ticks(edit rng, times)
  callers = random_callers(edit rng, plan.groups.size)
  expected = outcomes_at_space(plan, callers)

  gate = Gate.new(plan)
  is_on_cores = each(false, true)
  simulate(only: [], () => {
    start = Clock.monotonic()
    if is_on_cores {
      cores.each(callers.size, index => {
        expect outcome_at_gate(gate, plan, callers[index], start) == expected[index]
      })
    } else {
      expect tasks.map(callers, caller => outcome_at_gate(gate, plan, caller, start)) == expected
    }
  })

  for group in plan.groups {
    expect gate.group_status(group.name) is some(status) and status.inside + status.waiting == 0
  }
}
