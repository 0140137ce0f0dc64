// Asks for the number that was set, and sets another from it.
import cores
import sim
import tasks
import turns { Group, Plan, Scope, Space }
import turns/gate { Gate, GateTable, Gates }
import ./trips { Trip, at, play_with_changes, trips_of }

with Gates = GateTable.new()

const rig = Plan<Text> {
  groups: [Group { name: "tests", patience: 0s }],
  clearing: 0s,
  capacity: 4,
}

// The rig's visitors arrive one each second from 0.
const visitor_count = 10
const stay = 20s

// A caller asks for the plan's number at this time. Unless `by` is 0, it then sets that many more.
data Resize { time: Duration, by: Int }

data Answer { last_set: Int?, capacity: Int? }

// What each resize was told, and when each visitor went in.
data Outcome { answers: List<Answer>, entries: List<Duration> }

// A resize comes after the exits of the second that it's in.
fn in_event_loop(resizes: [Resize]) -> Outcome {
  arrivals = List.filled_by(visitor_count, second => second)
  trips = trips_of("tests", arrivals).map(trip => Trip { ..trip, stays: stay.seconds() })
  var answers = List<Answer>()
  history = play_with_changes(rig, trips, (edit space, second) => {
    resize = resizes.first_where(resize => resize.time.seconds() == second) else return []
    last_set = space.last_set_capacity(:plan)
    answers.push(Answer { last_set, capacity: space.capacity(:plan) })
    if last_set is some(benches) and resize.by != 0 {
      expect space.set_capacity(:plan, benches + resize.by, at(second)) == []
    }

    []
  })

  expect history.entered.keys() == trips
  Outcome { answers, entries: history.entered.map((_, second) => second * 1s) }
}

fn at_gate(resizes: [Resize]) -> Outcome {
  sim.set_max_delay(0ms)
  gate = Gate.new(rig)
  start = Clock.monotonic()
  (entries, answers) = tasks.all(
    () => tasks.map(List.filled_by(visitor_count, visitor => visitor * 1s), arrives => {
      _ = tasks.sleep(arrives)
      gate.with_turn("tests", () => {
        entered = Clock.monotonic() - start
        _ = tasks.sleep(stay)
        entered
      })
    }),
    () => tasks.map(resizes, resize => {
      _ = tasks.sleep(resize.time)
      answer = Answer { last_set: gate.last_set_capacity(:plan), capacity: gate.capacity(:plan) }
      if answer.last_set is some(benches) and resize.by != 0 {
        gate.set_capacity(:plan, benches + resize.by)
      }

      expect Clock.monotonic() - start == resize.time
      answer
    }),
  )

  Outcome { answers, entries }
}

fn play(resizes: [Resize]) -> Outcome {
  is_at_gate = each(false, true)
  if is_at_gate { at_gate(resizes) } else { in_event_loop(resizes) }
}

test "taking one bench away twice leaves two fewer, though nobody has left" {
  outcome = play([
    Resize { time: 10s, by: -1 },
    Resize { time: 11s, by: -1 },
    Resize { time: 12s, by: 0 },
    Resize { time: 20.5s, by: 0 },
  ])

  expect outcome.answers.map(answer => answer.last_set) == [4, 3, 2, 2]
  expect outcome.answers.map(answer => answer.capacity) == [4, 4, 4, 3]
  expect outcome.entries[..7] == [0s, 1s, 2s, 3s, 22s, 23s, 42s]
}

test "taking two benches away and giving one back leaves one fewer" {
  outcome = play([Resize { time: 10s, by: -2 }, Resize { time: 11s, by: 1 }])
  expect outcome.answers.map(answer => answer.last_set) == [4, 2]
  expect outcome.entries[..8] == [0s, 1s, 2s, 3s, 21s, 22s, 23s, 41s]
}

test "a refused change leaves the number that was set, and an unknown group has none" {
  var space = Space<Text, Int>.new(rig)
  scope: Scope<Text> = each(:plan, :group("tests"))
  _ = space.set_capacity(scope, 1, Clock.monotonic())
  expect space.set_capacity(scope, 0, Clock.monotonic()) fails :capacity_below_one
  expect space.last_set_capacity(scope) == 1
  expect space.last_set_capacity(:group("north")) fails :unknown_group
}

test "each gate has its own numbers, which only an accepted change sets" {
  plan = Plan<Text> {
    groups: [
      Group { name: "east", patience: 0s, capacity: 2 },
      Group { name: "west", patience: 0s },
    ],
    clearing: 0s,
  }

  gate = Gate.new(plan)
  other = Gate.new(plan)
  east: Scope<Text> = :group("east")
  gate.with_turn("east", () => gate.with_turn("east", () => {
    expect gate.last_set_capacity(east) == 2 and other.last_set_capacity(east) == 2
    expect gate.last_set_capacity(:group("west")) is none and gate.last_set_capacity(:plan) is none

    gate.set_capacity(east, 1)
    expect gate.set_capacity(east, 0) fails :capacity_below_one
    expect gate.last_set_capacity(east) == 1 and gate.capacity(east) == 2
    expect other.last_set_capacity(east) == 2

    gate.set_capacity(east, none)
    expect gate.last_set_capacity(east) is none and gate.capacity(east) is none
    expect other.last_set_capacity(east) == 2
    expect gate.last_set_capacity(:group("north")) fails :unknown_group
  }))
}

test "tasks that take turns at resizing lose none of each other's changes" {
  gate = Gate.new(rig)
  resizers = Gate.new(Plan { ..rig, capacity: 1 })
  simulate(only: [], () => cores.each(3, _ => {
    gate.with_turn("tests", () => resizers.with_turn("tests", () => {
      benches = gate.last_set_capacity(:plan) else panic("the rig has a capacity")
      _ = tasks.sleep(1s)
      gate.set_capacity(:plan, benches - 1)
    }))
  }))

  expect gate.last_set_capacity(:plan) == 1
}
