// Who goes in when, mostly at a database whose visitors stay long after their door has closed.
import turns { Clearing, Group, GroupStatus, Plan }
import ./plans { wait_limit }
import ./trips { Tie, Trip, at, play, play_with_changes, trips_of, usual }

// How many seconds each group's visitors stay.
const stays =
  Map<Text, Int>.of_pairs([("reports", 60), ("backup", 10), ("schema", 1), ("browsing", 10)])

fn hasty(name: Str) -> Group<Text> { Group { name, patience: 0s } }

const usual_plan = Plan<Text> {
  groups: [hasty("reports"), hasty("backup"), hasty("schema")],
  clearing: 1s,
}

fn job(name: Str, group: Str, arrives: Int) -> Trip {
  Trip { name, group, arrives, stays: stays[group] }
}

const r1 = job("r1", "reports", arrives: 0)
const b1 = job("b1", "backup", arrives: 1)
const r2 = job("r2", "reports", arrives: 2)
const s1 = job("s1", "schema", arrives: 3)

// Who went in at which second.
fn entries(plan: Plan<Text>, trips: [Trip], tie: Tie = :timer_first) -> List<(Text, Int)> {
  play(plan, trips, tie).entered.map((trip, second) => (copy trip.name, second))
}

test "a group that begins to wait during a draining turn goes before that group's next" {
  expect entries(usual_plan, [r1, b1, r2, s1]) == [("r1", 0), ("b1", 61), ("s1", 72), ("r2", 74)]
}

test "if an arrival and the last exit are at the same time, the order of the calls decides" {
  trips = [r1, b1, r2, Trip { ..s1, arrives: 60 }]
  expect entries(usual_plan, trips) == [("r1", 0), ("b1", 61), ("r2", 72), ("s1", 133)]
  expect entries(usual_plan, trips, :arrival_first)
    == [("r1", 0), ("b1", 61), ("s1", 72), ("r2", 74)]
}

test "a draining group doesn't reopen while any rival waits" {
  trips = [r1, Trip { ..b1, gives_up: 10 }, r2, s1]
  expect entries(usual_plan, trips) == [("r1", 0), ("s1", 61), ("r2", 63)]
}

test "a draining group reopens when its last rival gives up" {
  trips = [r1, Trip { ..b1, gives_up: 10 }, r2, Trip { ..s1, gives_up: 20 }]
  expect entries(usual_plan, trips) == [("r1", 0), ("r2", 20)]
}

test "a group that lets a later one go first still counts its patience from its own arrival" {
  groups: List<Group<Text>> = [
    Group { name: "reports", patience: 30s },
    hasty("backup"),
    Group { name: "schema", gap: 10s, patience: 0s },
  ]

  s2 = job("s2", "schema", arrives: 75)
  expect entries(Plan { ..usual_plan, groups }, [r1, b1, r2, s1, s2])
    == [("r1", 0), ("b1", 61), ("s1", 72), ("r2", 74), ("s2", 135)]
}

test "a group doesn't join a compatible turn while a rival that saw it drain is waiting" {
  plan = Plan {
    ..usual_plan,
    groups: usual_plan.groups + [Group<Text> { name: "browsing", min_turn: 100s, patience: 0s }],
    compatible: [("browsing", "reports")],
  }

  browser = job("browser", "browsing", arrives: 0)
  trips = [browser, r1, Trip { ..b1, gives_up: 10 }, s1, Trip { ..r2, arrives: 70 }]
  expect entries(plan, trips) == [("browser", 0), ("r1", 0), ("s1", 100), ("r2", 102)]
}

test "a wait that begins during a clearing time is within the limit" {
  plan = Plan {
    ..usual_plan,
    clearing: 0s,
    clearings: ["backup", "schema"].map(to => Clearing<Text> { from: "reports", to, time: 30s }),
  }

  expect entries(plan, [r1, b1, r2, Trip { ..s1, arrives: 61 }])
    == [("r1", 0), ("b1", 90), ("r2", 100), ("s1", 190)]
  expect at(190) - at(61) <= wait_limit(plan, group => stays[group] * 1s)
  expect wait_limit(plan, group => stays[group] * 1s) == 131s
}

test "a plan may list a compatible pair twice, or a group as compatible with itself" {
  plan = Plan<Text> {
    groups: [usual("e"), usual("w"), usual("b")],
    compatible: [("w", "w"), ("e", "b"), ("e", "b"), ("b", "e")],
    clearing: 3s,
  }

  expect entries(plan, trips_of("e", [0]) + trips_of("b", [1]) + trips_of("w", [2]))
    == [("e1", 0), ("b1", 1), ("w1", 14)]
}

test "a door whose rival has given up stays closed, until its next visitor begins a new turn" {
  plan = Plan<Text> { groups: [usual("e"), usual("w")], clearing: 3s }
  var trips = trips_of("e", [0, 10]) + trips_of("w", [1, 11])
  trips[0].stays = 30
  trips[2].gives_up = 7
  history = play_with_changes(plan, trips, (edit space, second) => {
    if second == 8 { expect space.next_change() is none }
    []
  })

  expect history.status("e", 8) == GroupStatus { is_open: false, inside: 1, waiting: 0 }
  expect history.closings("e") == [5, 15]
  expect history.calls == [(0, "e1"), (10, "e2"), (33, "w2")]
}
