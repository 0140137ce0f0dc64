// What a Gate adds to a Space, case by case: waking tasks, timeouts, cancels, and leaving however
// the work ends. tests/gate_matches_space.tests compares the two on random callers.
import cores
import sim
import ./turns { Clearing, Group }
import ./tests/gate_trips { GateTrip, Mode, canceled_after, entry_times, new_gate, plan }

with Gates = GateTable.new()

fn is_deserted(gate: Gate<Mode>) -> Bool {
  Mode.all.all(
    mode => gate.group_status(mode) is some(status) and status.inside + status.waiting == 0
  )
}

test "tasks share a turn, drain, and wait out the clearing time" {
  gate = new_gate()
  trips = [
    GateTrip { mode: :reading, arrives: 0s, stays: 10s },
    GateTrip { mode: :writing, arrives: 1s },
    GateTrip { mode: :maintenance, arrives: 2s, stays: 4s },
    GateTrip { mode: :reading, arrives: 4s },
    GateTrip { mode: :writing, arrives: 5s },
  ]

  expect entry_times(gate, trips) == [0, 1, 13, 20, 20]
  expect is_deserted(gate)
}

test "a task that begins to wait during a draining turn goes before that group's next" {
  sim.set_max_delay(0ms)
  groups = Mode.all.map(name => Group<Mode> { name, patience: 0s })
  trips = [
    GateTrip { mode: :reading, arrives: 0s, stays: 60s },
    GateTrip { mode: :writing, arrives: 1s, stays: 10s },
    GateTrip { mode: :reading, arrives: 2s, stays: 60s },
    GateTrip { mode: :maintenance, arrives: 3s },
  ]

  expect entry_times(Gate.new(Plan { groups, clearing: 1s }), trips) == [0, 61, 74, 72]
}

test "a gate keeps each group's own times, and each pair's own clearing time" {
  sim.set_max_delay(0ms)
  gate = Gate.new(Plan<Mode> {
    groups: [
      Group { name: :maintenance, min_turn: 20s, patience: 7s },
      Group { name: :writing, gap: 4s, patience: 1m },
      Group { name: :reading, gap: 1m, patience: 1m },
    ],
    clearing: 1s,
    clearings: [Clearing { from: :maintenance, to: :writing, time: 30s }],
  })

  trips = [
    GateTrip { mode: :reading, arrives: 0s },
    GateTrip { mode: :maintenance, arrives: 1s },  // It goes in when its patience runs out.
    GateTrip { mode: :reading, arrives: 9s },      // It waits for that group's minimum turn.
    GateTrip { mode: :maintenance, arrives: 29s },
    GateTrip { mode: :writing, arrives: 40s },  // It waits for the pair's own clearing time.
    GateTrip { mode: :reading, arrives: 41s },  // It waits for a gap in the writing.
  ]

  expect entry_times(gate, trips) == [0, 8, 28, 36, 67, 71]
}

test "a gate gives each group's own status" {
  gate = new_gate()
  trips = [
    GateTrip { mode: :reading, arrives: 0s, stays: 10s },
    GateTrip { mode: :writing, arrives: 3s, stays: 10s },
    GateTrip { mode: :writing, arrives: 4s, stays: 10s },
    GateTrip { mode: :maintenance, arrives: 4s },
  ]

  _ = tasks.all(
    () => entry_times(gate, trips),
    () => {
      _ = tasks.sleep(4500ms)
      expect gate.group_status(:reading) == GroupStatus { is_open: false, inside: 1, waiting: 0 }
      expect gate.group_status(:writing) == GroupStatus { is_open: true, inside: 2, waiting: 0 }
      expect gate.group_status(:maintenance)
        == GroupStatus { is_open: false, inside: 0, waiting: 1 }
    },
  )
}

test "another waiter keeps time when the first one gives up" {
  gate = new_gate()
  trips = [
    GateTrip { mode: :reading, arrives: 0s, stays: 5s },
    GateTrip { mode: :maintenance, arrives: 1s, timeout: 6s },
    GateTrip { mode: :maintenance, arrives: 2s },
  ]

  expect entry_times(gate, trips) == [0, none, 8]
}

// After an hour's wait a task seldom polls, so a change that didn't wake it would show as a delay.
test "a timekeeper that has waited long is woken by an arrival, an exit and an admission" {
  sim.set_max_delay(0ms)
  gate = Gate.new(Plan {
    groups: List.filled_by(4, name => Group<Int> { name, patience: 0s }),
    compatible: [(0, 2), (0, 3), (1, 2), (1, 3)],
    clearing: 3s,
  })

  start = Clock.monotonic()
  trips = [(0, 0s, 2h), (1, 1s, 1h), (2, 1h, 0s), (3, 1h + 1s, 1h - 2s), (2, 1h + 5s, 0s)]
  entries = tasks.map(trips, ((group, arrives, stays)) => {
    _ = tasks.sleep(arrives)
    gate.with_turn(group, () => {
      entered = Clock.monotonic() - start
      _ = tasks.sleep(stays)
      entered
    })
  })

  expect entries == [0s, 2h + 3s, 1h, 1h + 3s, 2h + 4s]
}

test "only the timekeeper wakes for each gap that a steady stream might leave" {
  sim.set_max_delay(0ms)
  groups = Mode.all.map(name => Group<Mode> { name, gap: 15s, patience: 1h })
  readers = List.filled_by(360, index => GateTrip { mode: :reading, arrives: index * 10s })
  waiters = List.filled(20, GateTrip { mode: :maintenance, arrives: 1s })
  entries = entry_times(Gate.new(Plan { groups, clearing: 0s }), readers + waiters)
  expect entries[readers.size..].all(entry => entry == 3601)

  // A reader polls once, and wakes the timekeeper as it comes and as it goes.
  expect Gates.poll.calls.size <= 3 * readers.size + 60 * waiters.size
}

test "a timeout limits only the wait, and one of zero admits whoever needn't wait" {
  gate = new_gate()
  trips = [
    GateTrip { mode: :reading, arrives: 0s, stays: 1m, timeout: 0s },
    GateTrip { mode: :maintenance, arrives: 1s, timeout: 0s },
  ]

  expect entry_times(gate, trips) == [0, none]
}

test "a timeout of zero is enough to close a conflicting turn that's over" {
  gate = new_gate()
  gate.with_turn(:reading, () => {
    _ = tasks.sleep(2s)
    expect gate.with_turn(:maintenance, 0s, () => {}) fails CancelReason.timed_out
    expect gate.group_status(:reading) == GroupStatus { is_open: false, inside: 1, waiting: 0 }
  })
}

test "a task that was admitted before it could run goes in, even after its timeout" {
  sim.set_max_delay(0ms)
  gate = Gate.new(Plan { ..plan, clearing: 0s })
  (_, entries) = tasks.all(
    () => gate.with_turn(:reading, () => {
      _ = tasks.sleep(2s)
      sim.block_core(8s)
    }),
    () => entry_times(gate, [GateTrip { mode: :maintenance, arrives: 1s, timeout: 2s }]),
  )

  expect entries == [10]
}

test "a call inside a turn waits for its own caller once a rival has closed the door" {
  gate = new_gate()
  (_, entries) = tasks.all(
    () => gate.with_turn(:reading, () => {
      _ = tasks.sleep(5s)
      expect gate.with_turn(:reading, 1m, () => {}) fails CancelReason.timed_out
    }),
    () => entry_times(gate, [GateTrip { mode: :maintenance, arrives: 1s }]),
  )

  expect entries == [68]
}

test "a task's deadline ends its wait, and a late task doesn't go in" {
  gate = new_gate()
  gate.with_turn(:reading, () => {
    _ = tasks.within(1m, () => {
      expect gate.with_turn(:maintenance, () => panic("it went in")) fails CancelReason.timed_out
      expect gate.with_turn(:writing, () => panic("it went in")) fails CancelReason.timed_out
    })
  })

  expect is_deserted(gate)
}

test "a waiting task that's canceled is told why, at once, and leaves" {
  gate = new_gate()
  start = Clock.monotonic()
  gate.with_turn(:reading, () => {
    expect canceled_after(1s, () => {
      gate.with_turn(:maintenance, each(1m, forever), () => panic("it went in"))
    }) fails CancelReason.by_sibling
  })

  expect Clock.monotonic() - start == 1s
  expect is_deserted(gate)
}

test "a task that's already canceled is told why, and causes no clearing time" {
  gate = new_gate()
  expect canceled_after(1s, () => {
    _ = tasks.sleep(forever)
    gate.with_turn(:reading, () => panic("it went in"))
  }) fails CancelReason.by_sibling

  expect entry_times(gate, [GateTrip { mode: :maintenance, arrives: 0s }]) == [0]
}

test "a task that's canceled as it comes to an open door does no work" {
  gate = Gate.new(plan)
  simulate(only: [], () => tasks.each_index(2, _ => {
    canceled_after(0s, () => gate.with_turn(:reading, () => {
      expect not tasks.is_canceled()
    })) catch CancelReason(reason) {
      expect reason is :by_sibling
    }
  }))
}

test "a task that's canceled just as it's admitted does no work, and a clearing time follows" {
  sim.set_max_delay(0ms)
  gate = Gate.new(Plan {
    groups: Mode.all.map(name => Group<Mode> { name, patience: 0s }),
    clearing: 0s,
    clearings: [Clearing { from: :maintenance, to: :writing, time: 7s }],
  })

  // The reader's exit admits the waiter, and its end then cancels the waiter before that has run.
  expect tasks.cancel_when(
    () => gate.with_turn(:maintenance, () => panic("it went in")),
    () => gate.with_turn(:reading, () => { _ = tasks.sleep(1s) }) catch _ { panic("it's first") },
  ) fails CancelReason.by_sibling

  expect is_deserted(gate)
  expect entry_times(gate, [GateTrip { mode: :writing, arrives: 0s }]) == [7]
}

test "another waiter keeps time when the first one is canceled" {
  gate = new_gate()
  trips = [
    GateTrip { mode: :reading, arrives: 0s, stays: 5s },
    GateTrip { mode: :maintenance, arrives: 2s },
  ]
  (entries, _) = tasks.all(
    () => entry_times(gate, trips),
    () => {
      _ = tasks.sleep(1s)
      expect canceled_after(6s, () => {
        gate.with_turn(:maintenance, () => panic("it went in"))
      }) fails CancelReason.by_sibling
    },
  )

  expect entries == [0, 8]
}

test "a task that's canceled during its work is inside until the work ends" {
  gate = new_gate()
  inside = canceled_after(1s, () => gate.with_turn(:reading, () => {
    expect tasks.sleep(forever) is :canceled
    gate.group_status(:reading)?.inside
  }))

  expect inside == 1
  expect entry_times(gate, [GateTrip { mode: :maintenance, arrives: 0s }]) == [3]
}

data Broke {}

test "a task leaves if its work fails" {
  gate = new_gate()
  expect gate.with_turn(:reading, () => fail Broke {}) fails Broke {}
  expect is_deserted(gate)
}

test "a task leaves if its work panics" {
  gate = new_gate()
  sim.allow_panics(1)
  expect tasks.isolated(() => gate.with_turn(:reading, () => if true {
    panic("a bug")
  })) fails tasks.StopReport { .. }

  expect entry_times(gate, [GateTrip { mode: :maintenance, arrives: 0s }]) == [3]
}

test "a place goes to the next waiter if its holder's work panics" {
  sim.set_max_delay(0ms)
  sim.allow_panics(1)
  gate = Gate.new(Plan { ..plan, capacity: 1 })
  _ = tasks.all(
    () => {
      expect tasks.isolated(() => gate.with_turn(:reading, () => {
        if tasks.sleep(10s) is :woke { panic("a bug") }
      })) fails tasks.StopReport { .. }
    },
    () => {
      expect entry_times(gate, [GateTrip { mode: :writing, arrives: 1s }]) == [10]
    },
  )
}

test "a place goes to the next waiter if the first is canceled, before or just as it's admitted" {
  sim.set_max_delay(0ms)
  gate = Gate.new(Plan { ..plan, capacity: 1 })
  _ = tasks.all(
    () => {
      expect tasks.cancel_when(
        () => gate.with_turn(:reading, () => panic("it went in")),
        () => gate.with_turn(:reading, () => { _ = tasks.sleep(10s) }) catch _ {
          panic("it's first")
        },
      ) fails CancelReason.by_sibling
    },
    () => {
      _ = tasks.sleep(1s)
      expect canceled_after(
        5s,
        () => gate.with_turn(:reading, () => panic("it went in")),
      ) fails CancelReason.by_sibling
    },
    () => {
      expect entry_times(gate, [GateTrip { mode: :reading, arrives: 2s }]) == [10]
    },
  )

  expect is_deserted(gate)
}

test "gates are independent" {
  first = new_gate()
  second = new_gate()
  expect first.with_turn(:reading, () => second.with_turn(:maintenance, 0s, () => 7)) == 7
}

test "a gate refuses a bad plan" {
  expect Gate.new(Plan { ..plan, clearing: -1s }) fails BadPlan {
    part: :clearing,
    problem: :negative_time,
  }
}

test "a group has to be in the plan" {
  gate = Gate.new(Plan { ..plan, groups: plan.groups[..2] })
  expect gate.with_turn(:maintenance, () => 7) fails Refusal.unknown_group
  expect gate.group_status(:maintenance) is none
}

test "a gate neither admits anyone nor gives a status under another table" {
  gate = new_gate()
  sim.allow_panics(2)
  with Gates = GateTable.new() {
    expect tasks.isolated(() => gate.group_status(:reading)) fails tasks.StopReport { .. }
    expect tasks.isolated(() => gate.with_turn(:reading, () => 7)) fails tasks.StopReport { .. }
  }
}

test "a gate neither sets nor gives a capacity under another table" {
  gate = new_gate()
  sim.allow_panics(3)
  with Gates = GateTable.new() {
    expect tasks.isolated(() => gate.set_capacity(:plan, 1)) fails tasks.StopReport { .. }
    expect tasks.isolated(() => gate.capacity(:plan)) fails tasks.StopReport { .. }
    expect tasks.isolated(() => gate.last_set_capacity(:plan)) fails tasks.StopReport { .. }
  }
}

data Stay { mode: Mode, entered: MonotonicTime, left: MonotonicTime }
data Caller { mode: Mode, arrives: u8, stays: u8, gives_up_after: u8?, canceled_after: u8? }
type Callers = List<Caller> where it.size <= 6

fn Caller.is_patient(self) -> Bool { @gives_up_after is none and @canceled_after is none }

// Times are a few whole seconds, so a cancel or a timeout often comes just as a door opens.
fn time_limit(drawn: u8?) -> Duration { drawn.map(seconds => Int(seconds % 8) * 1s) else 1h }

fn call(gate: Gate<Mode>, caller: Caller) -> Stay? {
  _ = tasks.sleep(Int(caller.arrives % 8) * 1s)
  canceled_after(time_limit(caller.canceled_after), () => {
    gate.with_turn(caller.mode, time_limit(caller.gives_up_after), () => {
      expect not tasks.is_canceled()
      entered = Clock.monotonic()
      _ = tasks.sleep(Int(caller.stays % 4) * 1s)
      some(Stay { mode: caller.mode, entered, left: Clock.monotonic() })
    })
  }) catch CancelReason(_) {
    none
  }
}

test "racing callers never conflict, and the patient ones all get in" (callers: Callers) {
  capacity: Int? = each(none, 1, 2)
  gate = Gate.new(Plan { ..plan, capacity })
  is_on_cores = each(false, true)
  start = Clock.monotonic()
  stays = simulate(only: [], () => {
    if is_on_cores { return cores.map(callers, caller => call(gate, caller)) }
    tasks.map(callers, caller => call(gate, caller))
  })

  // A caller that was forgotten would sleep until its timeout.
  expect Clock.monotonic() - start < 5m
  for index, stay in stays { expect stay is not none or not callers[index].is_patient() }

  made = stays.filter_map(stay => stay)
  if capacity is some(most) {
    for a in made {
      expect made.count(b => b.entered <= a.entered < b.left) <= most
    }
  }

  for a in made.filter(stay => stay.mode is :maintenance) {
    for b in made.filter(stay => stay.mode is not :maintenance) {
      expect a.entered - b.left >= 3s or b.entered - a.left >= 3s
    }
  }

  expect is_deserted(gate)
}
