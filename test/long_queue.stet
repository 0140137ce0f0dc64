// Sends 200,000 visitors through a space with one place, while every second one gives up.
import turns { Group, Plan, Space }

const visitor_count = 200_000

fn main() -> u8 {
  group = Group<Text> { name: "reads", min_turn: 5s, gap: 2s, patience: 20s, capacity: 5 }
  var space = Space<Text, Int>.new(Plan { groups: [group], clearing: 3s, capacity: 1 })
  start = Clock.monotonic()
  for visitor in 0..visitor_count {
    check(space.arrive(visitor, "reads", start), if visitor == 0 { 0 } else { none })
  }

  for visitor in 1..visitor_count by 2 { check(space.leave(visitor, start + 1s), none) }

  var now = start
  for visitor in 0..visitor_count by 2 {
    now += 10s
    next = visitor + 2
    check(space.leave(visitor, now), if next < visitor_count { next } else { none })
  }

  spent = Clock.monotonic() - start
  Console.print("{2 * visitor_count} calls took {spent}")
  if spent <= 3s { 0 } else { 1 }
}

fn check(admitted: [Int], due: Int?) {
  if admitted.size > 1 or admitted.first() != due {
    panic("a call admitted {admitted} out of turn")
  }
}
