// Sends 200,000 visitors through a space with one place, while every second one gives up. Then lets
// as many in by changing capacities.
import turns { Group, Plan, Space }

const visitor_count = 200_000

fn main() -> u8 {
  if time_exits() <= 3s and time_changes() <= 3s { 0 } else { 1 }
}

fn long_queue(start: MonotonicTime) -> Space<Text, Int> {
  group = Group<Text> { name: "reads", min_turn: 5s, gap: 2s, patience: 20s, capacity: 5 }
  var space = Space<Text, Int>.new(Plan { groups: [group], clearing: 3s, capacity: 1 })
  for visitor in 0..visitor_count {
    check(space.arrive(visitor, "reads", start), if visitor == 0 { 0 } else { none })
  }

  space
}

fn time_exits() -> Duration {
  start = Clock.monotonic()
  var space = long_queue(start)
  for visitor in 1..visitor_count by 2 { check(space.leave(visitor, start + 1s), none) }

  var now = start
  for visitor in 0..visitor_count by 2 {
    now += 10s
    next = visitor + 2
    check(space.leave(visitor, now), if next < visitor_count { next } else { none })
  }

  spent = Clock.monotonic() - start
  Console.print("{2 * visitor_count} calls took {spent}")
  spent
}

// Half go in one at a time, and the rest all at once.
fn time_changes() -> Duration {
  start = Clock.monotonic()
  var space = long_queue(start)
  half = visitor_count / 2
  check(space.set_capacity(:group("reads"), none, start), none)
  for visitor in 1..half {
    check(space.set_capacity(:plan, visitor + 1, start), visitor)
  }

  if space.set_capacity(:plan, Int.max_value(), start)
      != List.filled_by(half, index => half + index) {
    panic("the rest didn't all go in, in order")
  }

  spent = Clock.monotonic() - start
  Console.print("{visitor_count} arrivals and {half + 1} changes took {spent}")
  spent
}

fn check(admitted: [Int], due: Int?) {
  if admitted.size > 1 or admitted.first() != due {
    panic("a call admitted {admitted} out of turn")
  }
}
