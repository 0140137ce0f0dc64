// Plays trips that a test has written out through a Gate, each as a task of its own.
import sim
import tasks { CancelReason }
import turns { Group, Plan }
import turns/gate { Gate }

pub type Mode = reading | writing | maintenance

pub const plan = Plan<Mode> {
  groups: Mode.all.map(name => Group<Mode> { name, min_turn: 2s, gap: 1s, patience: 5s }),
  compatible: [(:reading, :writing)],
  clearing: 3s,
}

pub fn new_gate() -> Gate<Mode> {
  sim.set_max_delay(0ms)
  Gate.new(plan)
}

// A task that arrives after a while, and stays for a while if it gets in.
pub data GateTrip {
  mode: Mode,
  arrives: Duration,
  stays: Duration = 1s,
  timeout: Duration = forever,
}

// Returns the second at which each trip went in, or none if it gave up.
pub fn entry_times(gate: Gate<Mode>, trips: [GateTrip]) -> List<Int?> {
  exact_entry_times(gate, trips).map(entry => entry?.seconds())
}

pub fn exact_entry_times(gate: Gate<Mode>, trips: [GateTrip]) -> List<Duration?> {
  start = Clock.monotonic()
  tasks.map(trips, trip => {
    _ = tasks.sleep(trip.arrives)
    gate.with_turn(trip.mode, trip.timeout, () => {
      entered = Clock.monotonic()
      _ = tasks.sleep(trip.stays)
      some(entered - start)
    }) catch CancelReason(_) {
      none
    }
  })
}

// Runs `work`, and cancels it from another task after a while.
pub fn canceled_after<R: Any, E>(delay: Duration, work: fn() -> R fails E) -> R fails E {
  tasks.cancel_when(work, () => { _ = tasks.sleep(delay) })
}
