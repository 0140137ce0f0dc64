// A one-lane bridge at rush hour, played out in made-up time. A steady stream of cars heads east,
// and those who want to go the other way still get their turn.
import turns { Clearing, Group, Plan, Space }

table Traffic | crossing: Duration {
  eastbound   | 8s
  westbound   | 8s
  cyclists    | 12s
}

// Cyclists ride east, so they may share the bridge with the eastbound cars.
const plan = Plan<Traffic> {
  groups: [
    Group { name: :eastbound, min_turn: 10s, gap: 5s, patience: 30s },
    Group { name: :westbound, min_turn: 10s, gap: 5s, patience: 15s },
    Group { name: :cyclists, patience: 30s },
  ],
  compatible: [(:eastbound, :cyclists)],
  clearing: 3s,
  clearings: [Clearing { from: :cyclists, to: :westbound, time: 6s }],
}

data Traveler { name: Text, traffic: Traffic }
type Event = arrives(Traveler) | leaves(Traveler) | timer

// What's still to happen, with the earliest first.
type Agenda { events: List<(MonotonicTime, Event)> = [] }

fn Agenda.add(edit self, time: MonotonicTime, take event: Event) {
  @events.insert(@events.partition_point(((other, _)) => other <= time), (time, event))
}

// Removes and returns the next event, unless the space's alarm comes before it.
fn Agenda.next(edit self, alarm: MonotonicTime?) -> (MonotonicTime, Event)? {
  if alarm is some(time) and @events.all(((other, _)) => time <= other) { return (time, :timer) }
  if @events.is_empty() { none } else { @events.remove(0) }
}

fn rush_hour(start: MonotonicTime) -> Agenda {
  var agenda = Agenda {}
  for index in 0..8 {
    car = Traveler { name: "east {index + 1}", traffic: :eastbound }
    agenda.add(start + index * 4s, :arrives(car))
  }

  agenda.add(start + 6s, :arrives(Traveler { name: "west 1", traffic: :westbound }))
  agenda.add(start + 15s, :arrives(Traveler { name: "Ann's bike", traffic: :cyclists }))
  agenda.add(start + 18s, :arrives(Traveler { name: "west 2", traffic: :westbound }))
  agenda.add(start + 26s, :arrives(Traveler { name: "Bo's bike", traffic: :cyclists }))
  agenda
}

fn main() {
  var bridge = Space<Traffic, Traveler>.new(plan)
  start = Clock.monotonic()
  var agenda = rush_hour(start)
  while agenda.next(bridge.next_change()) is some((now, event)) {
    admitted = match event {
      :arrives(traveler) => bridge.arrive(traveler, traveler.traffic, now)
      :leaves(traveler) => bridge.leave(traveler, now)
      :timer => bridge.advance(now)
    }

    time = "{now - start}".pad_start(4)
    if event is :arrives(traveler) and bridge.status(traveler) is :waiting {
      Console.print("{time}  {traveler.name} waits")
    }

    for traveler in admitted {
      leaves = now + traveler.traffic.crossing
      Console.print("{time}  {traveler.name} crosses, until {leaves - start}")
      agenda.add(leaves, :leaves(traveler))
    }
  }
}
