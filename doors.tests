import ./plan { Group, Plan }

const start = MonotonicTime.distant_past() + 1h

// Three groups that all conflict.
fn three_doors() -> Doors {
  groups = List.filled_by(3, name => Group<Int> { name, patience: 0s })
  (_, layout) = Plan { groups, clearing: 5s }.check() catch _ { panic("the plan is valid") }
  var doors = Doors.new(layout)
  doors.set_time(start)
  doors
}

fn Doors.arrive_and_settle(edit self, group: Int) {
  @arrive(group)
  @settle()
}

test "a door stays open while nobody conflicting waits" {
  var doors = three_doors()
  doors.arrive_and_settle(0)
  doors.come_out(0)
  doors.set_time(start + 24h)
  doors.settle()
  expect doors.is_open(0) and doors.next_change() is none
}

test "the next door opens when the clearing time has followed the last exit" {
  var doors = three_doors()
  doors.arrive_and_settle(0)
  doors.arrive_and_settle(1)
  expect not doors.is_open(0) and doors.waiting_count(1) == 1 and doors.next_change() is none

  doors.set_time(start + 1m)
  doors.come_out(0)
  expect doors.next_change() == start + 65s

  doors.set_time(start + 65s - 1us)
  doors.settle()
  expect doors.waiting_count(1) == 1

  doors.set_time(start + 65s)
  doors.settle()
  expect doors.is_open(1)
}

test "groups go in the order that they began to wait" {
  var doors = three_doors()
  for group in [0, 2, 1, 2] { doors.arrive_and_settle(group) }
  doors.come_out(0)
  doors.set_time(start + 5s)
  doors.settle()
  expect doors.doors[2].inside == 2 and doors.waiting_count(1) == 1
}

test "a group that stops waiting holds nobody up" {
  var doors = three_doors()
  for group in [0, 1, 0] { doors.arrive_and_settle(group) }
  doors.give_up(1)
  doors.settle()
  expect doors.is_open(0)
}

test "a clearing time isn't cut short by the end of the clock" {
  var doors = three_doors()
  doors.set_time(MonotonicTime.distant_future() - 1s)
  for group in [0, 1] { doors.arrive_and_settle(group) }
  doors.come_out(0)
  doors.set_time(MonotonicTime.distant_future())
  doors.settle()
  expect doors.waiting_count(1) == 1 and doors.next_change() is none
}
