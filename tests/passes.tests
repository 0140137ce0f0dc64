// Calls from inside a turn, on README.md's plan.
import sim
import tasks { CancelReason }
import turns { Group, GroupStatus, Plan, Refusal }
import turns/gate { Gate, GateTable, Gates, Pass, WrongPass }

with Gates = GateTable.new()

type Use = reads | writes | maintenance

const plan = Plan<Use> {
  groups: [
    Group { name: :reads, min_turn: 2s, gap: 500ms, patience: 1s },
    Group { name: :writes, min_turn: 2s, gap: 500ms, patience: 1s },
    Group { name: :maintenance, patience: 30s },
  ],
  compatible: [(:reads, :writes)],
  clearing: 100ms,
}

// A gate, and the moment that a test's times count from.
data Scene { gate: Gate<Use>, start: MonotonicTime }

fn new_scene(most_reads: Int? = none) -> Scene {
  sim.set_max_delay(0ms)
  var limited = copy plan
  limited.groups[0].capacity = most_reads
  Scene { gate: Gate.new(limited), start: Clock.monotonic() }
}

fn Scene.now(self) -> Duration { Clock.monotonic() - @start }

fn Scene.sleep_until(self, time: Duration) { _ = tasks.sleep(time - @now()) }

// Works for a second, and returns when it began.
fn Scene.work(self) -> Duration {
  began = @now()
  _ = tasks.sleep(1s)
  began
}

// Arrives as a new visitor, and returns when it went in.
fn Scene.visit(self, use: Use, arrives: Duration) -> Duration {
  @sleep_until(arrives)
  @gate.with_turn(use, () => @work())
}

fn Scene.helper(self, pass: read Pass? = none) -> Duration {
  @gate.with_pass(:reads, pass, _ => @work())
}

// Goes in for reads at once, does `work` at 3 s, and leaves at 5 s.
fn Scene.report<E>(self, work: fn(Pass) fails E) {
  @gate.with_pass(:reads, pass => {
    @sleep_until(3s)
    work(pass)
    @sleep_until(5s)
  })
}

test "a helper goes straight in behind a closed door, and everyone else keeps their turn" {
  scene = new_scene()
  _ = tasks.all(
    () => scene.report(pass => { expect scene.helper(pass) == 3s }),
    () => { expect scene.visit(:maintenance, arrives: 1s) == 5100ms },
    () => { expect scene.visit(:reads, arrives: 4s) == 6200ms },
  )
}

// Maintenance arrives at 1 s, so the door for reads closes at 2 s. It goes in once the report's
// exit at 5 s has cleared, whatever else happens.
fn Scene.beside_maintenance<E>(self, others: fn() fails E) {
  _ = tasks.all(others, () => { expect @visit(:maintenance, arrives: 1s) == 5100ms })
}

test "a pass works at any depth, in the work's own tasks, and isn't counted" {
  scene = new_scene()
  scene.beside_maintenance(() => scene.report(pass => {
    _ = tasks.all(
      () => tasks.each_index(2, _ => scene.gate.with_pass(:reads, pass, 0s, inner => {
        expect scene.now() == 3s
        expect scene.gate.with_pass(:reads, inner, 0s, _ => scene.work()) == 3s
      })),
      () => {
        scene.sleep_until(3500ms)
        expect scene.gate.group_status(:reads)
          == GroupStatus { is_open: false, inside: 1, waiting: 0 }
      },
    )
  }))
}

test "calls with a pass neither extend a turn nor reopen it" {
  scene = new_scene()
  scene.beside_maintenance(() => {
    _ = tasks.all(
      () => scene.gate.with_pass(:reads, pass => {
        for call in 1..=12 {
          time = call * 400ms
          scene.sleep_until(time)
          expect scene.gate.with_pass(:reads, pass, _ => scene.now()) == time
        }

        scene.sleep_until(5s)
      }),
      () => {
        for time in [1999ms, 2001ms, 4900ms] {
          scene.sleep_until(time)
          expect scene.gate.group_status(:reads)?.is_open == (time < 2s)
        }
      },
      () => { expect scene.visit(:reads, arrives: 2200ms) == 6200ms },
    )
  })
}

fn Scene.statuses(self) -> List<GroupStatus?> { Use.all.map(use => @gate.group_status(use)) }

fn Scene.expect_others_refused(self, pass: Pass) {
  before = @statuses()
  for use in [Use.writes, :maintenance] {
    expect @gate.with_pass(use, pass, _ => panic("it went in")) fails WrongPass.other_group
  }

  expect @now() == 3s and @statuses() == before
}

test "a pass is refused at once for any other group, even a compatible one" {
  scene = new_scene()
  scene.beside_maintenance(() => scene.report(pass => scene.expect_others_refused(pass)))
}

test "a pass is refused for other groups on a quiet gate too, and the door stays open" {
  scene = new_scene()
  scene.report(pass => {
    scene.expect_others_refused(pass)
    scene.sleep_until(4s)
    expect scene.gate.group_status(:reads)?.is_open == true
  })
}

test "a pass is refused at another gate with the same plan" {
  scene = new_scene()
  other = Gate.new(plan)
  scene.beside_maintenance(() => other.with_turn(:maintenance, () => scene.report(pass => {
    expect other.with_pass(each(Use.all), pass, _ => panic("it went in")) fails WrongPass.other_gate
    expect scene.now() == 3s
  })))
}

test "a refusal says why" {
  expect "{WrongPass.other_gate}" == "that pass is for a turn at another gate"
  expect "{WrongPass.other_group}" == "that pass is for another group's turn"
}

test "a group has to be in the plan, with a pass or without" {
  gate = Gate.new(Plan { ..plan, groups: plan.groups[..2] })
  expect gate.with_pass(:maintenance, _ => 7) fails Refusal.unknown_group
  expect gate.with_pass(
    :reads,
    pass => gate.with_pass(:maintenance, pass, _ => 7),
  ) fails Refusal.unknown_group
}

test "a late task's call names its first fault, and the task can still change a capacity" {
  groups = ["east", "west"].map(name => Group<Text> { name, patience: 0s })
  bridge = Plan<Text> { groups, clearing: 0s, capacity: 1 }
  first = Gate.new(bridge)
  second = Gate.new(bridge)
  first.with_pass("east", pass => tasks.limit_waits(0s, () => {
    expect second.with_pass("north", pass, _ => panic("it went in")) fails Refusal.unknown_group
    expect second.with_pass("west", pass, _ => panic("it went in")) fails WrongPass.other_gate
    expect first.with_pass("west", pass, _ => panic("it went in")) fails WrongPass.other_group
    expect first.with_pass("east", pass, _ => panic("it went in")) fails CancelReason.timed_out

    first.set_capacity(:plan, 3)
    expect first.capacity(:plan) == 3 and first.last_set_capacity(:plan) == 3
  }))
}

test "a call with a pass works at once under another table of gates" {
  scene = new_scene()
  scene.report(pass => {
    with Gates = GateTable.new() { expect scene.helper(pass) == 3s }
  })
}

data Broke {}

test "a helper's failure reaches its caller, and isn't an exit" {
  scene = new_scene()
  scene.beside_maintenance(() => scene.report(pass => {
    expect scene.gate.with_pass(:reads, pass, _ => fail Broke {}) fails Broke {}
    expect scene.helper(pass) == 3s
  }))
}

test "a helper's panic isn't an exit" {
  scene = new_scene()
  sim.allow_panics(1)
  scene.beside_maintenance(() => scene.report(pass => {
    expect tasks.isolated(() => scene.gate.with_pass(:reads, pass, _ => if true {
      panic("a bug")
    })) fails tasks.StopReport { .. }
  }))
}

test "a task that's canceled or past its deadline does no work with a pass" {
  scene = new_scene()
  scene.beside_maintenance(() => scene.report(pass => {
    expect tasks.limit_waits(0s, () => scene.helper(pass)) fails CancelReason.timed_out
    expect tasks.cancel_when(
      () => {
        _ = tasks.sleep(forever)
        scene.helper(pass)
      },
      () => {},
    ) fails CancelReason.by_sibling
  }))
}

test "a call without the pass is a new visitor, inside a turn or outside one" {
  scene = new_scene()
  scene.beside_maintenance(() => {
    _ = tasks.all(
      () => scene.report(_ => {
        expect scene.gate.with_turn(:reads, 1s, () => {}) fails CancelReason.timed_out
        expect scene.now() == 4s
      }),
      () => {
        scene.sleep_until(3s)
        expect scene.helper() == 6200ms
      },
    )
  })
}

test "a call with a pass takes no place, and one without waits for its own caller's" {
  scene = new_scene(most_reads: 1)
  _ = tasks.all(
    () => {
      expect scene.gate.with_pass(:reads, pass => {
        scene.sleep_until(3s)
        expect scene.helper(pass) == 3s
        scene.sleep_until(5s)
        expect scene.gate.with_turn(:reads, 1s, () => {}) fails CancelReason.timed_out
        expect scene.now() == 6s
        scene.sleep_until(10s)
        fail Broke {}
      }) fails Broke {}
    },
    () => {
      scene.sleep_until(1s)
      expect scene.gate.with_turn(:reads, 3s, () => {}) fails CancelReason.timed_out
      expect scene.now() == 4s
    },
    () => { expect scene.visit(:reads, arrives: 2s) == 10s },
    () => {
      scene.sleep_until(3500ms)
      expect scene.gate.group_status(:reads) == GroupStatus { is_open: true, inside: 1, waiting: 2 }
    },
  )
}

type Nested = went_in(Duration) | gave_up(Duration, CancelReason)

// Two tasks go in at once. At 2 s each calls for its own group, and it leaves 2 s after that ends.
// At 1 s another task sets the plan's capacity, if one is given.
fn nested_calls(capacity: Int?, has_passes: Bool) -> List<Nested> {
  sim.set_max_delay(0ms)
  gate = Gate.new(Plan<Use> { groups: [Group { name: :reads, patience: 0s }], clearing: 0s })
  scene = Scene { gate, start: Clock.monotonic() }
  (outcomes, _) = tasks.all(
    () => tasks.map([1, 2], _ => gate.with_pass(:reads, pass => {
      scene.sleep_until(2s)
      outcome = gate.with_pass(:reads, if has_passes { pass } else { none }, 20s, _ => {
        Nested.went_in(scene.now())
      }) catch CancelReason(reason) {
        Nested.gave_up(scene.now(), reason)
      }

      _ = tasks.sleep(2s)
      outcome
    })),
    () => {
      scene.sleep_until(1s)
      if capacity is not none { gate.set_capacity(:plan, capacity) }
    },
  )

  outcomes
}

test "a new capacity stops calls from inside a turn that had worked, unless they have a pass" {
  expect nested_calls(none, has_passes: false) == List.filled(2, Nested.went_in(2s))
  expect nested_calls(2, has_passes: false) == List.filled(2, Nested.gave_up(22s, :timed_out))
  expect nested_calls(2, has_passes: true) == List.filled(2, Nested.went_in(2s))
}
