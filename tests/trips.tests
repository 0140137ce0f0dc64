// Plays trips that a test has written out through a Space, with a timer that's on time. Times are
// in seconds from the start.
import turns { Group, GroupStatus, Plan, Space }

pub fn at(second: Int) -> MonotonicTime { MonotonicTime.distant_past() + 1h + second * 1s }

pub fn usual(name: Str, capacity: Int? = none) -> Group<Text> {
  Group { name, min_turn: 5s, gap: 2s, patience: 20s, capacity }
}

// Its groups are east and west.
pub const bridge = Plan<Text> { groups: [usual("e", 2), usual("w", 2)], clearing: 3s }

// Its groups are reads, writes and maintenance.
pub fn database(capacity: Int?, writes: Int? = none) -> Plan<Text> {
  Plan {
    groups: [usual("r"), usual("w", writes), usual("m")],
    compatible: [("r", "w")],
    clearing: 3s,
    capacity,
  }
}

pub data Trip { name: Text, group: Text, arrives: Int, stays: Int = 10, gives_up: Int? = none }

// One trip for each time, named after the group and numbered from 1.
pub fn trips_of(group: Str, arrivals: [Int]) -> List<Trip> {
  List.filled_by(arrivals.size, index => Trip {
    name: "{group}{index + 1}",
    group,
    arrives: arrivals[index],
  })
}

// At the database, reads and writes queue up behind one visitor.
pub const after_maintenance =
  trips_of("m", [0]) + trips_of("r", [1, 2, 3, 4]) + trips_of("w", [5, 6, 7])

pub type Event = timer | exits | change | arrivals

// The order in which the space is told of what happens in the same second.
pub table Tie   | order: [Event; 4] {
  timer_first   | [:timer, :exits, :change, :arrivals]
  timer_after   | [:exits, :change, :timer, :arrivals]
  arrival_first | [:timer, :arrivals, :exits, :change]
}

pub data History {
  // Each call that admitted anybody, with its second.
  calls: List<(Int, Text)> = [],

  // When each trip went in, in that order.
  entered: Map<Trip, Int> = Map(),

  // How each group stood at the end of each second.
  statuses: Map<(Text, Int), GroupStatus> = Map(),
}

const last_second = 500

pub fn play(plan: Plan<Text>, trips: [Trip], tie: Tie = :timer_first) -> History {
  play_with_changes(plan, trips, tie, (edit _space, _) => [])
}

// `change` is called once each second, and returns those that it admitted.
pub fn play_with_changes<E>(
  plan: Plan<Text>,
  trips: [Trip],
  tie: Tie = :timer_first,
  change: fn(edit Space<Text, Text>, Int) -> List<Text> fails E,
) -> History {
  var space = Space<Text, Text>.new(plan), history = History {}

  // A name may come again, on another trip.
  var latest = Map<Text, Trip>()
  for second in 0..=last_second {
    now = at(second)
    var results = List<List<Text>>()
    for event in tie.order {
      match event {
        :timer => if space.next_change() == now { results.push(space.advance(now)) }
        :exits => for trip in trips {
          if history.departure(trip) == second { results.push(space.leave(trip.name, now)) }
        }
        :change => results.push(change(edit space, second))
        :arrivals => for trip in trips.filter(trip => trip.arrives == second) {
          latest[trip.name] = trip
          results.push(space.arrive(trip.name, trip.group, now))
        }
      }
    }

    for admitted in results.filter(admitted => not admitted.is_empty()) {
      for name in admitted { history.entered[latest[name]] = second }
      history.calls.push((second, admitted.join(" ")))
    }

    for group in plan.groups {
      history.statuses[(group.name, second)] = space.group_status(group.name) else panic("declared")
    }
  }

  history
}

fn History.departure(self, trip: Trip) -> Int? {
  @entered.get(trip).map(entry => entry + trip.stays) else trip.gives_up
}

pub fn History.status(self, group: Text, second: Int) -> GroupStatus { @statuses[(group, second)] }

// The seconds at which the group's door closed, after it had been open for a while.
pub fn History.closings(self, group: Text) -> List<Int> {
  List
    .filled_by(last_second, before => before + 1)
    .filter(second => @status(group, second - 1).is_open and not @status(group, second).is_open)
}
