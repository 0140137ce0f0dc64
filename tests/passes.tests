// Calls from inside a turn, on README.md's plan.
import sim
import tasks
import turns { Group, Plan }
import turns/gate { Gate, GateTable, Gates, Pass }

with Gates = GateTable.new()

type Use = reads | writes | maintenance

const plan = Plan<Use> {
  groups: [
    Group { name: :reads, min_turn: 2s, gap: 500ms, patience: 1s },
    Group { name: :writes, min_turn: 2s, gap: 500ms, patience: 1s },
    Group { name: :maintenance, patience: 30s },
  ],
  compatible: [(:reads, :writes)],
  clearing: 100ms,
}

// A gate, and the moment that a test's times count from.
data Scene { gate: Gate<Use>, start: MonotonicTime }

fn new_scene() -> Scene {
  sim.set_max_delay(0ms)
  Scene { gate: Gate.new(plan), start: Clock.monotonic() }
}

fn Scene.now(self) -> Duration { Clock.monotonic() - @start }

fn Scene.sleep_until(self, time: Duration) { _ = tasks.sleep(time - @now()) }

// Works for a second, and returns when it began.
fn Scene.work(self) -> Duration {
  began = @now()
  _ = tasks.sleep(1s)
  began
}

// Arrives as a new visitor, and returns when it went in.
fn Scene.visit(self, use: Use, arrives: Duration) -> Duration {
  @sleep_until(arrives)
  @gate.with_turn(use, () => @work())
}

fn Scene.helper(self, pass: read Pass? = none) -> Duration {
  @gate.with_pass(:reads, pass, _ => @work())
}

// Goes in for reads at once, does `work` at 3 s, and leaves at 5 s.
fn Scene.report<E>(self, work: fn(Pass) fails E) {
  @gate.with_pass(:reads, pass => {
    @sleep_until(3s)
    work(pass)
    @sleep_until(5s)
  })
}

test "a helper goes straight in behind a closed door, and everyone else keeps their turn" {
  scene = new_scene()
  _ = tasks.all(
    () => scene.report(pass => { expect scene.helper(pass) == 3s }),
    () => { expect scene.visit(:maintenance, arrives: 1s) == 5100ms },
    () => { expect scene.visit(:reads, arrives: 4s) == 6200ms },
  )
}
