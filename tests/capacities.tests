// Who goes in when, at a bridge and a database that have room for only a few.
import turns { Clearing, Group, GroupStatus, Plan, Space }
import ./plans { closed_door_limit, wait_limit }
import ./trips { Tie, Trip, after_maintenance, at, bridge, database, play, trips_of, usual }

test "those without a place wait at an open door, in order, and may give up" {
  var trips = trips_of("e", [0, 1, 2, 3, 4])
  trips[2].gives_up = 6
  history = play(bridge, trips)
  expect history.calls == [(0, "e1"), (1, "e2"), (10, "e4"), (11, "e5")]
  expect history.status("e", 5) == GroupStatus { is_open: true, inside: 2, waiting: 3 }
  expect history.closings("e") == []
}

test "a name that comes again is a new visitor, of whichever group it then gives" {
  plan = Plan<Text> { groups: [usual("e"), usual("w")], clearing: 3s, capacity: 1 }
  trips = [
    Trip { name: "Ann", group: "e", arrives: 0 },
    Trip { name: "Bo", group: "e", arrives: 1, gives_up: 3 },
    Trip { name: "Cy", group: "e", arrives: 2 },
    Trip { name: "Bo", group: "e", arrives: 4 },
    Trip { name: "Ann", group: "w", arrives: 11 },
  ]

  expect play(plan, trips).calls == [(0, "Ann"), (10, "Cy"), (20, "Bo"), (33, "Ann")]
}

test "a gap doesn't end a turn while anybody waits for a place" {
  history = play(bridge, trips_of("e", [0, 1, 2]) + trips_of("w", [3]))
  expect history.calls == [(0, "e1"), (1, "e2"), (10, "e3"), (23, "w1")]
  expect history.closings("e") == [12]
}

test "the gap counts from the last entry, so a turn may end as its last waiter gives up" {
  var trips = trips_of("e", [0, 1, 2]) + trips_of("w", [3])
  trips[2].gives_up = 7
  history = play(bridge, trips)
  expect history.calls == [(0, "e1"), (1, "e2"), (14, "w1")]
  expect history.closings("e") == [7]
}

test "patience ends a turn with a backlog, whose own patience counts from then" {
  rush = trips_of("e", [0; 5]) + trips_of("w", [0; 5])
  history = play(bridge, rush, each(Tie.all))
  expect history.calls == [
    (0, "e1"),
    (0, "e2"),
    (10, "e3"),
    (10, "e4"),
    (23, "w1 w2"),
    (33, "w3"),
    (33, "w4"),
    (46, "e5"),
    (59, "w5"),
  ]
  expect history.closings("e") == [20, 51] and history.closings("w") == [40]
  expect history.status("e", 20) == GroupStatus { is_open: false, inside: 0, waiting: 1 }
}

test "a door that opens fills the free places, even if it closes at once" {
  groups = ["e", "w"].map(name => Group<Text> { name, patience: 0s, capacity: 2 })
  history = play(Plan { ..bridge, groups }, trips_of("e", [0, 2]) + trips_of("w", [1, 1, 1]))
  expect history.calls == [(0, "e1"), (13, "w1 w2"), (26, "e2"), (39, "w3")]
}

test "a full group whose rival has given up reopens only when it has a place" {
  var trips = trips_of("e", [0, 0, 6]) + trips_of("w", [1])
  trips[3].gives_up = 7
  history = play(bridge, trips)
  expect history.status("e", 9) == GroupStatus { is_open: false, inside: 2, waiting: 1 }
  expect history.calls == [(0, "e1"), (0, "e2"), (10, "e3")]
}

test "a group that begins to wait during the draining goes before those who were left outside" {
  plan = Plan { ..bridge, groups: [usual("e", 1), usual("w"), usual("n")] }
  var trips = trips_of("e", [0, 0]) + trips_of("w", [0]) + trips_of("n", [25])
  trips[0].stays = 30
  expect play(plan, trips).calls == [(0, "e1"), (33, "w1"), (46, "n1"), (59, "e2")]
}

test "an arrival that finds no place doesn't revive a turn whose gap has passed" {
  var space = Space<Text, Text>.new(bridge)
  for name in ["e1", "e2", "w1"] { _ = space.arrive(name, name.first_bytes(1), at(0)) }
  expect space.arrive("e3", "e", at(each(5, 6))) == []
  expect space.group_status("e") == GroupStatus { is_open: false, inside: 2, waiting: 1 }
}

test "groups take turns at the plan's places, one visitor at a time" {
  expect play(database(3), after_maintenance).calls
    == [(0, "m1"), (13, "r1 r2 w1"), (23, "w2"), (23, "r3"), (23, "w3"), (33, "r4")]
}

test "a group's capacity and the plan's both apply" {
  expect play(database(3, writes: 1), after_maintenance).calls
    == [(0, "m1"), (13, "r1 r2 w1"), (23, "r3"), (23, "r4"), (23, "w2"), (33, "w3")]
}

test "a door opens only when there's a place, and its group keeps its position until then" {
  var trips = trips_of("r", [0, 1]) + trips_of("w", [2]) + trips_of("m", [3])
  trips[0].stays = 30
  history = play(database(1), trips)
  expect history.status("r", 10).is_open and not history.status("w", 10).is_open
  expect history.closings("r") == [23]
  expect history.calls == [(0, "r1"), (30, "w1"), (43, "m1"), (56, "r2")]
}

test "a group keeps its claim to the next place when its first waiter gives up, but not its last" {
  var trips = trips_of("r", [0, 2]) + trips_of("w", [1, 4])
  trips[2].gives_up = 5
  expect play(database(1), trips).calls == [(0, "r1"), (10, "w2"), (20, "r2")]

  trips[2].gives_up = 3
  expect play(database(1), trips).calls == [(0, "r1"), (10, "r2"), (20, "w2")]
}

test "with a late timer, an arrival at an open door doesn't take a place that was due to another" {
  var space = Space<Text, Text>.new(Plan { ..database(1), compatible: [("r", "w"), ("r", "m")] })
  for name in ["r1", "m1"] {
    expect space.arrive(name, name.first_bytes(1), at(0)) == [name]
    _ = space.leave(name, at(0))
  }

  expect space.arrive("w1", "w", at(1)) == []
  expect space.arrive("r2", "r", at(9)) == ["w1"]
}

// g's door is open from 10 to 45, while y, x and b each take the one place. Then g lines up behind
// x, y and m, and b takes the place again during each clearing time.
test "a wait may take one round of places at an open door, and another once that has closed" {
  plan = Plan<Text> {
    groups: ["x", "y", "m", "g", "b"].map(name => Group<Text> { name, patience: 0s }),
    compatible: [
      ("x", "m"),
      ("x", "g"),
      ("y", "g"),
      ("b", "x"),
      ("b", "y"),
      ("b", "m"),
      ("b", "g"),
    ],
    clearing: 1s,
    clearings: [Clearing { from: "y", to: "x", time: 0s }],
    capacity: 1,
  }

  var trips = trips_of("g", [1, 1])
    + trips_of("y", [2, 41, 44])
    + trips_of("x", [3, 43])
    + trips_of("m", [45])
    + trips_of("b", [0, 4, 4, 4, 4, 4])

  // y2 only closes x's door, so that x2 lines up ahead of y3.
  trips[3].gives_up = 42
  calls = play(plan, trips).calls
  expect calls.map(((_, names)) => names).join(" ") == "b1 g1 y1 x1 b2 b3 x2 b4 y3 b5 m1 b6 g2"
  expect calls.has((10, "g1")) and calls.has((120, "g2"))
  expect closed_door_limit(plan, _ => 10s) == 105s and wait_limit(plan, _ => 10s) == 155s
}
