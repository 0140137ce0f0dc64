// Who goes in when, at a database whose visitors stay long after their door has closed.
import turns { Clearing, Group, Plan, Space }
import ./plans { wait_limit }

table Job  | stay: Duration {
  reports  | 60s
  backup   | 10s
  schema   | 1s
  browsing | 10s
}

fn hasty(name: Job) -> Group<Job> { Group { name, patience: 0s } }

const usual_plan = Plan<Job> {
  groups: [hasty(:reports), hasty(:backup), hasty(:schema)],
  clearing: 1s,
}

// Times are in seconds from the start.
data Trip { name: Text, job: Job, arrives: Int, gives_up: Int? = none }

const r1 = Trip { name: "r1", job: :reports, arrives: 0 }
const b1 = Trip { name: "b1", job: :backup, arrives: 1 }
const r2 = Trip { name: "r2", job: :reports, arrives: 2 }
const s1 = Trip { name: "s1", job: :schema, arrives: 3 }

// Which the space is told first, if they happen at the same time.
type Tie = exit_first | arrival_first

fn at(seconds: Int) -> MonotonicTime { MonotonicTime.distant_past() + 1h + seconds * 1s }

// Plays the trips with a timer that's on time, and returns who went in at which second.
fn entries(plan: Plan<Job>, trips: [Trip], tie: Tie = :exit_first) -> List<(Text, Int)> {
  var space = Space<Job, Trip>.new(plan), entered = Map<Trip, Int>()
  for second in 0..300 {
    now = at(second)
    var admitted = if space.next_change() == now { space.advance(now) } else { [] }
    arriving = trips.filter(trip => trip.arrives == second)
    leaving = trips.filter(trip => match entered.get(trip) {
      some(entry) => at(entry) + trip.job.stay == now
      none => trip.gives_up == second
    })

    for trip in if tie is :exit_first { leaving + arriving } else { arriving + leaving } {
      is_new = space.status(trip) is :absent
      admitted += if is_new { space.arrive(trip, trip.job, now) } else { space.leave(trip, now) }
    }

    for trip in admitted { entered[trip] = second }
  }

  entered.map((trip, second) => (copy trip.name, second))
}

test "a group that begins to wait during a draining turn goes before that group's next" {
  expect entries(usual_plan, [r1, b1, r2, s1]) == [("r1", 0), ("b1", 61), ("s1", 72), ("r2", 74)]
}

test "if an arrival and the last exit are at the same time, the order of the calls decides" {
  trips = [r1, b1, r2, Trip { ..s1, arrives: 60 }]
  expect entries(usual_plan, trips, :exit_first) == [("r1", 0), ("b1", 61), ("r2", 72), ("s1", 133)]
  expect entries(usual_plan, trips, :arrival_first)
    == [("r1", 0), ("b1", 61), ("s1", 72), ("r2", 74)]
}

test "a draining group doesn't reopen while any rival waits" {
  trips = [r1, Trip { ..b1, gives_up: 10 }, r2, s1]
  expect entries(usual_plan, trips) == [("r1", 0), ("s1", 61), ("r2", 63)]
}

test "a draining group reopens when its last rival gives up" {
  trips = [r1, Trip { ..b1, gives_up: 10 }, r2, Trip { ..s1, gives_up: 20 }]
  expect entries(usual_plan, trips) == [("r1", 0), ("r2", 20)]
}

test "a group that lets a later one go first still counts its patience from its own arrival" {
  groups: List<Group<Job>> = [
    Group { name: :reports, patience: 30s },
    hasty(:backup),
    Group { name: :schema, gap: 10s, patience: 0s },
  ]

  s2 = Trip { name: "s2", job: :schema, arrives: 75 }
  expect entries(Plan { ..usual_plan, groups }, [r1, b1, r2, s1, s2])
    == [("r1", 0), ("b1", 61), ("s1", 72), ("r2", 74), ("s2", 135)]
}

test "a group doesn't join a compatible turn while a rival that saw it drain is waiting" {
  plan = Plan {
    ..usual_plan,
    groups: usual_plan.groups + [Group<Job> { name: :browsing, min_turn: 100s, patience: 0s }],
    compatible: [(:browsing, :reports)],
  }

  browser = Trip { name: "browser", job: :browsing, arrives: 0 }
  trips = [browser, r1, Trip { ..b1, gives_up: 10 }, s1, Trip { ..r2, arrives: 70 }]
  expect entries(plan, trips) == [("browser", 0), ("r1", 0), ("s1", 100), ("r2", 102)]
}

test "a wait that begins during a clearing time is within the limit" {
  plan = Plan {
    ..usual_plan,
    clearing: 0s,
    clearings: [Job.backup, :schema].map(to => Clearing<Job> { from: :reports, to, time: 30s }),
  }

  expect entries(plan, [r1, b1, r2, Trip { ..s1, arrives: 61 }])
    == [("r1", 0), ("b1", 90), ("r2", 100), ("s1", 190)]
  expect at(190) - at(61) <= wait_limit(plan, job => job.stay)
  expect wait_limit(plan, job => job.stay) == 131s
}
