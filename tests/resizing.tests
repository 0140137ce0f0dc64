// Asks for the number that was set, and sets another from it.
import turns { Group, Plan, Scope, Space }

const rig = Plan<Text> {
  groups: [Group { name: "tests", patience: 0s }],
  clearing: 0s,
  capacity: 4,
}

// The rig's visitors arrive one each second from 0.
const visitor_count = 10
const stay = 20s

// A caller asks for the plan's number at this time. Unless `by` is 0, it then sets that many more.
data Resize { time: Duration, by: Int }

data Answer { last_set: Int?, capacity: Int? }

// What each resize was told, and when each visitor went in.
data Outcome { answers: List<Answer> = [], entries: List<Duration> = [] }

fn in_event_loop(resizes: [Resize]) -> Outcome {
  var space = Space<Text, Int>.new(rig), outcome = Outcome {}
  start = Clock.monotonic()
  for half_seconds in 0..240 {
    time = half_seconds * 500ms
    var admitted = List<Int>()
    for visitor in 0..visitor_count {
      if time == visitor * 1s { admitted += space.arrive(visitor, "tests", start + time) }
      if outcome.entries.get(visitor) == time - stay {
        admitted += space.leave(visitor, start + time)
      }
    }

    for visitor in admitted {
      expect visitor == outcome.entries.size
      outcome.entries.push(time)
    }

    resize = resizes.first_where(resize => resize.time == time) else continue
    last_set = space.last_set_capacity(:plan)
    outcome.answers.push(Answer { last_set, capacity: space.capacity(:plan) })
    if last_set is some(benches) and resize.by != 0 {
      expect space.set_capacity(:plan, benches + resize.by, start + time) == []
    }
  }

  outcome
}

fn play(resizes: [Resize]) -> Outcome { in_event_loop(resizes) }

test "taking one bench away twice leaves two fewer, though nobody has left" {
  outcome = play([
    Resize { time: 10s, by: -1 },
    Resize { time: 11s, by: -1 },
    Resize { time: 12s, by: 0 },
    Resize { time: 20.5s, by: 0 },
  ])

  expect outcome.answers.map(answer => answer.last_set) == [4, 3, 2, 2]
  expect outcome.answers.map(answer => answer.capacity) == [4, 4, 4, 3]
  expect outcome.entries[..7] == [0s, 1s, 2s, 3s, 22s, 23s, 42s]
}

test "taking two benches away and giving one back leaves one fewer" {
  outcome = play([Resize { time: 10s, by: -2 }, Resize { time: 11s, by: 1 }])
  expect outcome.answers.map(answer => answer.last_set) == [4, 2]
  expect outcome.entries[..8] == [0s, 1s, 2s, 3s, 21s, 22s, 23s, 41s]
}

test "a refused change leaves the number that was set, and an unknown group has none" {
  var space = Space<Text, Int>.new(rig)
  scope: Scope<Text> = each(:plan, :group("tests"))
  _ = space.set_capacity(scope, 1, Clock.monotonic())
  expect space.set_capacity(scope, 0, Clock.monotonic()) fails :capacity_below_one
  expect space.last_set_capacity(scope) == 1
  expect space.last_set_capacity(:group("north")) fails :unknown_group
}
