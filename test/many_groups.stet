// Times a call with 1,000 groups, wherever the one that has the space comes in the plan. Checking
// a plan looks at each pair of groups once, so on any machine it's a measure for a call.
import turns { Group, Plan, Space }

const group_count = 1000

// The shortest of a few tries, since other work on the machine can only add to it.
fn time_of(work: fn()) -> Duration {
  var shortest = forever
  for _ in 0..7 {
    start = Clock.monotonic()
    work()
    shortest = min(shortest, Clock.monotonic() - start)
  }

  shortest
}

fn new_space() -> Space<Int, Int> {
  groups = List.filled_by(group_count, name => Group<Int> { name, min_turn: 1h, patience: 0s })
  Space.new(Plan { groups, clearing: 1s }) catch _ { panic("the plan is valid") }
}

// One group's door is open, and all the others are waiting.
fn is_quick_behind(holder: Int) -> Bool {
  var space = new_space()
  checking = time_of(() => { space = new_space() })

  now = Clock.monotonic()
  _ = space.arrive(holder, holder, now)
  for group in 0..group_count {
    if group != holder { _ = space.arrive(group, group, now) }
  }

  call = time_of(() => { _ = space.advance(now) })
  Console.print("behind group {holder}, a call takes {call}, and checking the plan {checking}")
  call <= 10 * checking
}

fn main() -> u8 {
  if [0, group_count / 2, group_count - 1].all(holder => is_quick_behind(holder)) { 0 } else { 1 }
}
