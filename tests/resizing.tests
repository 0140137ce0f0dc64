// Changing a capacity: at a Space, at a Gate, and then at both by asking for the number that was
// set.
import cores
import sim
import tasks
import turns { Clearing, Group, Plan, Scope, Space }
import turns/gate { Gate, GateTable, Gates }
import ./gate_trips { GateTrip, Mode, canceled_after, exact_entry_times, new_gate }
import ./trips {
  History, Tie, Trip, after_maintenance, at, bridge, database, play_with_changes, trips_of, usual,
}

with Gates = GateTable.new()

data Change { second: Int, scope: Scope<Text>, capacity: Int? }

fn play_change(
  plan: Plan<Text>,
  trips: [Trip],
  change: Change,
  tie: Tie = :timer_first,
) -> History {
  play_with_changes(plan, trips, tie, (edit space, second) => {
    if second != change.second { return [] }
    space.set_capacity(change.scope, change.capacity, at(second))
  })
}

// A space at which these visitors have arrived, one each second from 0. A visitor's group is the
// first letter of its name.
fn after_arrivals(plan: Plan<Text>, names: [Str]) -> Space<Text, Text> {
  var space = Space<Text, Text>.new(plan)
  for second, name in names { _ = space.arrive(name, name.first_bytes(1), at(second)) }
  space
}

test "a larger capacity admits waiters at once, and so does lifting it" {
  trips = trips_of("e", [0, 1, 2, 3, 4])
  change = Change { second: 6, scope: :group("e"), capacity: 4 }
  expect play_change(bridge, trips, change).calls
    == [(0, "e1"), (1, "e2"), (6, "e3 e4"), (10, "e5")]
  expect play_change(bridge, trips, Change { ..change, capacity: none }).calls
    == [(0, "e1"), (1, "e2"), (6, "e3 e4 e5")]
}

test "a change sets just the one capacity" {
  var space = after_arrivals(bridge, ["e1", "e2", "e3", "e4", "e5"])
  expect space.set_capacity(:group("e"), 4, at(6)) == ["e3", "e4"]
  expect space.capacity(:group("e")) == 4 and space.capacity(:group("w")) == 2
  expect space.capacity(:plan) is none
  expect space.capacity(:group("n")) fails :unknown_group
}

test "a change during a clearing time neither cuts it short nor starts it again" {
  trips = trips_of("e", [0]) + trips_of("w", [1, 2, 3])
  change = Change { second: 11, scope: :group("w"), capacity: 1 }
  expect play_change(bridge, trips, change).calls == [(0, "e1"), (13, "w1"), (23, "w2"), (33, "w3")]
  expect play_change(bridge, trips, Change { ..change, capacity: 3 }).calls
    == [(0, "e1"), (13, "w1 w2 w3")]
  expect play_change(bridge, trips, Change { ..change, scope: :group("e") }).calls
    == [(0, "e1"), (13, "w1 w2"), (23, "w3")]
}

test "groups take turns at new places, as they do at freed ones" {
  trips = trips_of("r", [0, 1, 2, 3]) + trips_of("w", [4, 5])
  expect play_change(database(1), trips, Change { second: 6, scope: :plan, capacity: 4 }).calls
    == [(0, "r1"), (6, "r2 r3 w1"), (10, "w2"), (16, "r4")]
}

test "a place that's added just as a door is due to close comes too late for that turn" {
  var trips = trips_of("e", [0, 0, 0]) + trips_of("w", [1])
  for edit trip in trips[..2] { trip.stays = 30 }
  change = Change { second: 20, scope: :group("e"), capacity: 3 }
  in_time = play_change(bridge, trips, change)
  expect in_time.calls == [(0, "e1"), (0, "e2"), (20, "e3"), (33, "w1")]
  expect in_time.closings("e") == [21]
  expect play_change(bridge, trips, Change { ..change, second: 21 }, each(Tie.all)).calls
    == [(0, "e1"), (0, "e2"), (33, "w1"), (46, "e3")]
}

test "a capacity where there was none counts those who are already inside" {
  trips = trips_of("r", [0, 3, 4, 5]) + trips_of("w", [1, 6])
  change = Change { second: 2, scope: :plan, capacity: 3 }
  expect play_change(database(none), trips, change).calls
    == [(0, "r1"), (1, "w1"), (3, "r2"), (10, "r3"), (11, "w2"), (13, "r4")]
}

test "a refused change says why, and doesn't even move a door that's overdue" {
  var space = after_arrivals(bridge, ["e1", "w1"])
  _ = space.leave("e1", at(10))
  expect space.set_capacity(:group("e"), 0, at(15)) fails :capacity_below_one
  expect space.set_capacity(:plan, -1, at(15)) fails :capacity_below_one
  expect space.set_capacity(:group("n"), each(0, 1), at(15)) fails :unknown_group
  expect space.capacity(:group("e")) == 2 and space.capacity(:group("w")) == 2
  expect space.capacity(:plan) is none
  expect space.status("w1") == :waiting and space.next_change() == at(13)
  expect space.set_capacity(:group("e"), 2, at(15)) == ["w1"]
}

test "a capacity that's set below the number inside comes down as they leave" {
  scope: Scope<Text> = each(:plan, :group("r"))
  var space = after_arrivals(database(none), ["r1", "r2", "r3"])
  expect space.set_capacity(scope, 1, at(3)) == [] and space.capacity(scope) == 3
  expect space.arrive("r4", "r", at(4)) == []
  expect space.leave("r1", at(10)) == [] and space.capacity(scope) == 2
  expect space.leave("r2", at(11)) == [] and space.capacity(scope) == 1
  expect space.leave("r3", at(12)) == ["r4"]
  expect space.leave("r4", at(22)) == [] and space.capacity(scope) == 1
}

test "a later change replaces one that's still coming down" {
  var space = after_arrivals(bridge, ["e1", "e2", "e3"])
  for capacity in [1, 2] {
    expect space.set_capacity(:group("e"), capacity, at(3)) == []
  }

  expect space.leave("e1", at(10)) == ["e3"]
}

// At 13 they go in as r1, w1 and r2, so writes have then gone for longer without an entry.
test "the order of entries before the plan had a capacity decides who gets its first place" {
  plan = Plan { ..database(none), groups: [usual("r", 2), usual("w", 1), usual("m")] }
  change = Change { second: 14, scope: :plan, capacity: 1 }
  expect play_change(plan, after_maintenance, change).calls
    == [(0, "m1"), (13, "r1 r2 w1"), (23, "w2"), (33, "r3"), (43, "w3"), (53, "r4")]
}

test "a change wakes those that it admits, from inside a turn or outside, and at that gate only" {
  sim.set_max_delay(0ms)
  var one_reader = copy gate_trips.plan
  one_reader.groups[0].capacity = 1
  gate = Gate.new(one_reader)
  other = Gate.new(one_reader)
  is_from_inside = each(false, true)
  start = Clock.monotonic()
  _ = tasks.all(
    () => gate.with_turn(:reading, () => {
      _ = tasks.sleep(4s)
      if is_from_inside { gate.set_capacity(:group(:reading), 2) }
      expect Clock.monotonic() - start == 4s
      _ = tasks.sleep(6s)
    }),
    () => {
      _ = tasks.sleep(1s)
      expect gate.with_turn(:reading, () => Clock.monotonic() - start) == 4s
    },
    () => {
      _ = tasks.sleep(4s)
      if not is_from_inside { gate.set_capacity(:group(:reading), 2) }
    },
  )

  expect gate.capacity(:group(:reading)) == 2 and other.capacity(:group(:reading)) == 1
  expect gate.capacity(:group(:writing)) is none and gate.capacity(:plan) is none
}

// The plan has one place, and a clearing time only from maintenance to writing.
fn gate_with_one_place(writers_min_turn: Duration = 0s) -> Gate<Mode> {
  sim.set_max_delay(0ms)
  Gate.new(Plan<Mode> {
    groups: [
      Group { name: :reading, patience: 100s },
      Group { name: :writing, min_turn: writers_min_turn, patience: 100s },
      Group { name: :maintenance, patience: 100s },
    ],
    compatible: [(:reading, :writing)],
    clearing: 0s,
    clearings: [Clearing { from: :maintenance, to: :writing, time: 3s }],
    capacity: 1,
  })
}

fn entries_with_second_place(
  gate: Gate<Mode>,
  trips: [GateTrip],
  added: Duration,
) -> List<Duration?> {
  (entries, _) = tasks.all(
    () => exact_entry_times(gate, trips),
    () => {
      _ = tasks.sleep(added)
      gate.set_capacity(:plan, 2)
    },
  )

  entries
}

test "a change that admits nobody still wakes the timekeeper, for a door that's now due sooner" {
  trips = [
    GateTrip { mode: :maintenance, arrives: 0s, stays: 20s },
    GateTrip { mode: :writing, arrives: 1s },
    GateTrip { mode: :reading, arrives: 2s, stays: 15s },
  ]

  expect entries_with_second_place(gate_with_one_place(), trips, 22.9s) == [0s, 23s, 20s]
}

test "a turn that a change begins lasts its whole minimum from then" {
  trips = [
    GateTrip { mode: :reading, arrives: 0s, stays: 11s },
    GateTrip { mode: :writing, arrives: 1s },
    GateTrip { mode: :maintenance, arrives: 12s },
  ]

  expect entries_with_second_place(gate_with_one_place(5s), trips, 10s) == [0s, 10s, 15s]
}

test "a change to fewer than are inside doesn't wait for them, even if its caller is one" {
  gate = new_gate()
  gate.with_turn(:reading, () => {
    gate.with_turn(:writing, () => {
      gate.set_capacity(:plan, 1)
      expect gate.capacity(:plan) == 2
    })

    expect gate.capacity(:plan) == 1
    expect gate.with_turn(:writing, 1m, () => {}) fails tasks.CancelReason.timed_out
  })
}

test "a task that has been canceled can still make a change" {
  gate = new_gate()
  canceled_after(1s, () => {
    _ = tasks.sleep(forever)
    gate.set_capacity(:plan, 7)
    expect gate.last_set_capacity(:plan) == 7
  })

  expect gate.capacity(:plan) == 7
}

test "a gate says why it refuses a change" {
  gate = Gate.new(Plan { ..gate_trips.plan, groups: gate_trips.plan.groups[..2] })
  expect gate.set_capacity(:group(:maintenance), each(0, 1)) fails :unknown_group
  expect gate.capacity(:group(:maintenance)) fails :unknown_group

  scope: Scope<Mode> = each(:plan, :group(:writing))
  expect gate.set_capacity(scope, each(0, -1)) fails :capacity_below_one
  expect gate.capacity(scope) is none
}

const rig = Plan<Text> {
  groups: [Group { name: "tests", patience: 0s }],
  clearing: 0s,
  capacity: 4,
}

// The rig's visitors arrive one each second from 0.
const visitor_count = 10
const stay = 20s

// A caller asks for the plan's number at this time. Unless `by` is 0, it then sets that many more.
data Resize { time: Duration, by: Int }

data Answer { last_set: Int?, capacity: Int? }

// What each resize was told, and when each visitor went in.
data Outcome { answers: List<Answer>, entries: List<Duration> }

// A resize comes after the exits of the second that it's in.
fn in_event_loop(resizes: [Resize]) -> Outcome {
  arrivals = List.filled_by(visitor_count, second => second)
  trips = trips_of("tests", arrivals).map(trip => Trip { ..trip, stays: stay.seconds() })
  var answers = List<Answer>()
  history = play_with_changes(rig, trips, (edit space, second) => {
    resize = resizes.first_where(resize => resize.time.seconds() == second) else return []
    last_set = space.last_set_capacity(:plan)
    answers.push(Answer { last_set, capacity: space.capacity(:plan) })
    if last_set is some(benches) and resize.by != 0 {
      expect space.set_capacity(:plan, benches + resize.by, at(second)) == []
    }

    []
  })

  expect history.entered.keys() == trips
  Outcome { answers, entries: history.entered.map((_, second) => second * 1s) }
}

fn at_gate(resizes: [Resize]) -> Outcome {
  sim.set_max_delay(0ms)
  gate = Gate.new(rig)
  start = Clock.monotonic()
  (entries, answers) = tasks.all(
    () => tasks.map(List.filled_by(visitor_count, visitor => visitor * 1s), arrives => {
      _ = tasks.sleep(arrives)
      gate.with_turn("tests", () => {
        entered = Clock.monotonic() - start
        _ = tasks.sleep(stay)
        entered
      })
    }),
    () => tasks.map(resizes, resize => {
      _ = tasks.sleep(resize.time)
      answer = Answer { last_set: gate.last_set_capacity(:plan), capacity: gate.capacity(:plan) }
      if answer.last_set is some(benches) and resize.by != 0 {
        gate.set_capacity(:plan, benches + resize.by)
      }

      expect Clock.monotonic() - start == resize.time
      answer
    }),
  )

  Outcome { answers, entries }
}

fn play_resizes(resizes: [Resize]) -> Outcome {
  is_at_gate = each(false, true)
  if is_at_gate { at_gate(resizes) } else { in_event_loop(resizes) }
}

test "taking one bench away twice leaves two fewer, though nobody has left" {
  outcome = play_resizes([
    Resize { time: 10s, by: -1 },
    Resize { time: 11s, by: -1 },
    Resize { time: 12s, by: 0 },
    Resize { time: 20.5s, by: 0 },
  ])

  expect outcome.answers.map(answer => answer.last_set) == [4, 3, 2, 2]
  expect outcome.answers.map(answer => answer.capacity) == [4, 4, 4, 3]
  expect outcome.entries[..7] == [0s, 1s, 2s, 3s, 22s, 23s, 42s]
}

test "taking two benches away and giving one back leaves one fewer" {
  outcome = play_resizes([Resize { time: 10s, by: -2 }, Resize { time: 11s, by: 1 }])
  expect outcome.answers.map(answer => answer.last_set) == [4, 2]
  expect outcome.entries[..8] == [0s, 1s, 2s, 3s, 21s, 22s, 23s, 41s]
}

test "a refused change leaves the number that was set, and an unknown group has none" {
  var space = Space<Text, Int>.new(rig)
  scope: Scope<Text> = each(:plan, :group("tests"))
  _ = space.set_capacity(scope, 1, Clock.monotonic())
  expect space.set_capacity(scope, 0, Clock.monotonic()) fails :capacity_below_one
  expect space.last_set_capacity(scope) == 1
  expect space.last_set_capacity(:group("north")) fails :unknown_group
}

// As in README.md.
fn one_bench_fewer(gate: Gate<Text>) {
  if gate.last_set_capacity(:plan) is some(benches) { gate.set_capacity(:plan, benches - 1) }
}

test "one bench fewer stops at one bench, and leaves a gate with no limit alone" {
  gate = Gate.new(Plan { ..rig, capacity: 2 })
  one_bench_fewer(gate)
  expect gate.last_set_capacity(:plan) == 1
  expect one_bench_fewer(gate) fails :capacity_below_one
  expect gate.last_set_capacity(:plan) == 1

  unlimited = Gate.new(Plan { ..rig, capacity: none })
  expect one_bench_fewer(unlimited) succeeds
  expect unlimited.last_set_capacity(:plan) is none
}

test "each gate has its own numbers, which only an accepted change sets" {
  plan = Plan<Text> {
    groups: [
      Group { name: "east", patience: 0s, capacity: 2 },
      Group { name: "west", patience: 0s },
    ],
    clearing: 0s,
  }

  gate = Gate.new(plan)
  other = Gate.new(plan)
  east: Scope<Text> = :group("east")
  gate.with_turn("east", () => gate.with_turn("east", () => {
    expect gate.last_set_capacity(east) == 2 and other.last_set_capacity(east) == 2
    expect gate.last_set_capacity(:group("west")) is none and gate.last_set_capacity(:plan) is none

    gate.set_capacity(east, 1)
    expect gate.set_capacity(east, 0) fails :capacity_below_one
    expect gate.last_set_capacity(east) == 1 and gate.capacity(east) == 2
    expect other.last_set_capacity(east) == 2

    gate.set_capacity(east, none)
    expect gate.last_set_capacity(east) is none and gate.capacity(east) is none
    expect other.last_set_capacity(east) == 2
    expect gate.last_set_capacity(:group("north")) fails :unknown_group
  }))
}

test "tasks that take turns at resizing lose none of each other's changes" {
  gate = Gate.new(rig)
  resizers = Gate.new(Plan { ..rig, capacity: 1 })
  simulate(only: [], () => cores.each(3, _ => {
    gate.with_turn("tests", () => resizers.with_turn("tests", () => {
      benches = gate.last_set_capacity(:plan) else panic("the rig has a capacity")
      _ = tasks.sleep(1s)
      gate.set_capacity(:plan, benches - 1)
    }))
  }))

  expect gate.last_set_capacity(:plan) == 1
}
