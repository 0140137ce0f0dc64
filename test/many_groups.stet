// Times calls on plans with 1,000 groups. Checking a plan looks at each pair of groups once, so on
// any machine it's a measure for a call.
import random { Rng }
import turns { Group, Plan, Space }

const group_count = 1000

// The shortest of a few tries, since other work on the machine can only add to it.
fn time_of(work: fn()) -> Duration {
  var shortest = forever
  for _ in 0..7 {
    start = Clock.monotonic()
    work()
    shortest = min(shortest, Clock.monotonic() - start)
  }

  shortest
}

fn new_space(take compatible: List<(Int, Int)> = [], capacity: Int? = none) -> Space<Int, Int> {
  groups = List.filled_by(group_count, name => Group<Int> { name, min_turn: 1h, patience: 0s })
  Space.new(Plan { groups, compatible, clearing: 1s, capacity }) catch _ {
    panic("the plan is valid")
  }
}

// A visitor of each group arrives, in this order.
data Rush { title: Text, compatible: List<(Int, Int)> = [], order: List<Int> }

// One group's door is open, and all the others are waiting.
fn behind(holder: Int) -> Rush {
  others = List.filled_by(group_count, group => group).filter(group => group != holder)
  Rush { title: "behind group {holder}", order: [holder] + others }
}

// The groups that come first, up to half of them, all share the space. Some other pairs may too.
fn drawn_rush(edit rng: Rng) -> Rush {
  sharing = 1 + rng.below(group_count / 2)
  first = rng.below(group_count)
  var order = List.filled_by(group_count, index => (first + index) % group_count)
  rng.shuffle(edit order[sharing..])

  var compatible = List<(Int, Int)>()
  for index, group in order[..sharing] {
    for other in order[..index] { compatible.push((group, other)) }
  }

  for _ in 0..rng.below(50 * group_count) {
    compatible.push((rng.below(group_count), rng.below(group_count)))
  }

  Rush { title: "behind {sharing} groups from {first} on", compatible, order }
}

fn is_quick(rush: Rush) -> Bool {
  checking = time_of(() => { _ = new_space() })

  var space = new_space(rush.compatible)
  now = Clock.monotonic()
  for group in rush.order { _ = space.arrive(group, group, now) }

  call = max(time_of(() => { _ = space.advance(now) }), time_of(() => { _ = space.next_change() }))
  Console.print("{rush.title}, a call takes {call}, and checking a plan {checking}")
  call <= 10 * checking
}

// Pairs of rivals wait behind one group, and one call then opens a door for each pair.
fn opens_many_quickly(capacity: Int?) -> Bool {
  checking = time_of(() => { _ = new_space() })

  var compatible = List<(Int, Int)>()
  for a in 1..group_count {
    for b in 1..a {
      if a + b != group_count { compatible.push((a, b)) }
    }
  }

  var space = new_space(compatible, capacity)
  now = Clock.monotonic()
  pairs = List.filled_by(group_count / 2 - 1, index => [index + 1, group_count - 1 - index])
  _ = space.arrive(0, 0, now)
  for pair in pairs {
    for group in reverse pair { _ = space.arrive(group, group, now) }
  }

  _ = space.leave(0, now)
  call = time_of(() => {
    var trial = copy space
    if trial.advance(now + 1h).size != pairs.size { panic("one of each pair goes in") }
  })

  Console.print("opening {pairs.size} doors takes {call}, and checking a plan {checking}")
  call <= 10 * checking
}

fn main() -> u8 {
  var rng = random.new(1)
  rushes = List.filled_by(8, _ => drawn_rush(edit rng))
    + [0, group_count / 2, group_count - 1].map(holder => behind(holder))
  if rushes.all(rush => is_quick(rush))
      and opens_many_quickly(none)
      and opens_many_quickly(group_count) {
    0
  } else {
    1
  }
}
