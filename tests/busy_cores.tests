// A waiter whose core is busy doesn't run. These tests see what that does to the other waiters.
import sim { Sim }
import tasks
import turns { Group, Plan }
import turns/gate { Gate, GateTable, Gates }

with Gates = GateTable.new()

const two_groups = Plan<Int> {
  groups: [Group { name: 0, patience: 0s }, Group { name: 1, patience: 0s }],
  clearing: 3s,
}

// Begins to wait, and then doesn't run for an hour. Simulated cores can only be blocked all
// together, so a paused process stands for the busy one.
fn wait_on_busy_core(gate: Gate<Int>, group: Int) {
  _ = sim.process(() => {
    _ = tasks.all(
      () => gate.with_turn(group, () => {}) catch _ { panic("nothing limits its wait") },
      () => {
        _ = tasks.sleep(1ms)
        sim.pause(Sim.caller(), 1h)
      },
    )

    0
  })
}

test "a task doesn't time out at a free door because an earlier waiter's core is busy" {
  sim.set_max_delay(0ms)
  gate = Gate.new(two_groups)
  gate.with_turn(0, () => {})
  _ = tasks.all(
    () => {
      _ = tasks.sleep(1s)
      expect gate.with_turn(1, 1m, () => {}) succeeds
    },
    () => wait_on_busy_core(gate, 1),
  )
}

test "waiters whose timeouts end as their door opens all go in, whichever runs first" {
  gate = Gate.new(two_groups)
  gate.with_turn(0, () => {})
  simulate(only: [], () => tasks.each_index(3, _ => {
    expect gate.with_turn(1, 3s, () => {}) succeeds
  }))
}
