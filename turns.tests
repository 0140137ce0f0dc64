type Way = east | west | walkers

fn at(seconds: Int) -> MonotonicTime { MonotonicTime.distant_past() + 1h + seconds * 1s }

// Walkers may share the bridge with the eastbound cars only.
fn bridge(min_turn: Duration = 0s, gap: Duration = 0s) -> Space<Way, Text> {
  Space.new(Plan {
    groups: Way.all.map(name => Group<Way> { name, min_turn, gap, patience: 30s }),
    compatible: [(:east, :walkers)],
    clearing: 5s,
    clearings: [Clearing { from: :walkers, to: :west, time: 20s }],
  })
}

test "compatible visitors go in together" {
  var space = bridge()
  expect space.arrive("e1", :east, at(0)) == ["e1"]
  expect space.arrive("e2", :east, at(1)) == ["e2"]
  expect space.arrive("ann", :walkers, at(2)) == ["ann"]
  expect space.group_status(:east) == GroupStatus { is_open: true, inside: 2, waiting: 0 }
  expect space.next_change() is none
}

test "a conflicting visitor waits for the last exit, and then for the clearing time" {
  var space = bridge()
  for car in ["e1", "e2"] { _ = space.arrive(car, :east, at(0)) }
  expect space.arrive("w1", :west, at(1)) == []
  expect space.status("w1") == :waiting and space.status("e1") == :inside
  expect space.leave("e2", at(10)) == [] and space.next_change() is none
  expect space.leave("e1", at(20)) == [] and space.next_change() == at(25)
  expect space.advance(at(25) - 1us) == []
  expect space.advance(at(25)) == ["w1"]
  expect space.status("w1") == :inside and space.status("e1") == :absent
}

test "the clearing time that ends last counts, even if its group left first" {
  var space = bridge()
  _ = space.arrive("ann", :walkers, at(0))
  _ = space.arrive("e1", :east, at(0))
  _ = space.leave("ann", at(1))
  _ = space.leave("e1", at(10))
  expect space.arrive("w1", :west, at(11)) == [] and space.next_change() == at(21)
}

test "a space that has been empty for long enough admits anyone at once" {
  var space = bridge()
  _ = space.arrive("e1", :east, at(0))
  _ = space.leave("e1", at(1))
  expect space.arrive("w1", :west, at(6)) == ["w1"]
}

test "waiters are admitted in the order that they arrived, less those who gave up" {
  var space = bridge()
  _ = space.arrive("e1", :east, at(0))
  for car in ["w1", "w2", "w3", "w4"] { _ = space.arrive(car, :west, at(1)) }
  _ = space.leave("w1", at(2))
  _ = space.leave("e1", at(3))
  expect space.advance(at(8)) == ["w2", "w3", "w4"]
}

test "a door reopens if those it closed for give up, and they cause no clearing time" {
  var space = bridge()
  _ = space.arrive("e1", :east, at(0))
  _ = space.arrive("w1", :west, at(1))
  expect space.arrive("e2", :east, at(2)) == []
  expect space.leave("w1", at(3)) == ["e2"]
}

test "a time that goes backward doesn't shorten a clearing time" {
  var space = bridge()
  _ = space.arrive("e1", :east, at(100))
  _ = space.leave("e1", at(0))
  expect space.arrive("w1", :west, at(101)) == [] and space.next_change() == at(105)
}

test "a refused call changes nothing" {
  var space = bridge()
  _ = space.arrive("e1", :east, at(0))
  _ = space.arrive("w1", :west, at(0))
  before = copy space
  expect space.arrive(each("e1", "w1"), each(Way.all), at(9)) fails :already_here
  expect space.leave("nobody", at(9)) fails :not_here
  expect space.set_capacity(:plan, 0, at(9)) fails :capacity_below_one
  expect space == before
}

test "a group has to be in the plan" {
  var space = Space<Text, Int>.new(Plan { groups: [], clearing: 0s })
  expect space.arrive(1, "stray", at(0)) fails :unknown_group
  expect space.group_status("stray") is none and space.status(1) == :absent
}

test "a refused call says why" {
  expect "{Refusal.unknown_group}" == "the plan has no such group"
  expect "{Refusal.already_here}" == "that visitor is already waiting or inside"
  expect "{Refusal.not_here}" == "that visitor is neither waiting nor inside"
  expect "{CapacityRefusal.unknown_group}" == "the plan has no such group"
  expect "{CapacityRefusal.capacity_below_one}" == "a capacity can't be below 1"
}

fn Space.is_open(self, name: Name) -> Bool { @group_status(name)?.is_open == true }

test "a turn lasts its minimum, even if the space is empty and the others have waited enough" {
  var space = bridge(min_turn: 60s)
  _ = space.arrive("e1", :east, at(0))
  _ = space.leave("e1", at(1))
  expect space.arrive("w1", :west, at(2)) == [] and space.next_change() == at(60)
  expect space.arrive("e2", :east, at(60) - 1us) == ["e2"]
  expect space.arrive("e3", :east, at(60)) == []
}

test "a turn is extended while arrivals keep coming, and ends at the first gap" {
  var space = bridge(gap: 3s)
  _ = space.arrive("e0", :east, at(0))
  _ = space.arrive("w1", :west, at(0))
  for second in [2, 4, 6] {
    expect space.arrive("e{second}", :east, at(second)) == ["e{second}"]
    expect space.next_change() == at(second + 3)
  }

  _ = space.advance(at(9))
  expect not space.is_open(:east)
}

test "a steady stream is cut off when the others have waited enough" {
  var space = bridge(gap: 3s)
  for second in 0..130 {
    expect space.arrive("e{second}", :east, at(second)) == ["e{second}"]
    if second == 100 { _ = space.arrive("w1", :west, at(second)) }
  }

  expect space.arrive("e130", :east, at(130)) == []
}

test "a group's wait goes on for as long as it has any waiters" {
  var space = bridge(gap: 1h)
  _ = space.arrive("e1", :east, at(0))
  _ = space.arrive("w1", :west, at(0))
  _ = space.arrive("w2", :west, at(20))
  _ = space.leave("w1", at(21))
  expect space.next_change() == at(30)
}

test "a turn goes on if its only rival gives up in time" {
  var space = bridge(min_turn: 10s)
  _ = space.arrive("e1", :east, at(0))
  _ = space.arrive("w1", :west, at(1))
  _ = space.leave("w1", at(2))
  _ = space.advance(at(1000))
  expect space.is_open(:east)
}

test "a late timer doesn't let an arrival revive a turn that's over" {
  var space = bridge(gap: 3s)
  _ = space.arrive("e1", :east, at(0))
  _ = space.arrive("w1", :west, at(0))
  expect space.arrive("e2", :east, at(4)) == []
}

test "a late timer doesn't shorten the next turn" {
  var space = bridge(min_turn: 10s)
  _ = space.arrive("e1", :east, at(0))
  _ = space.arrive("w1", :west, at(0))
  _ = space.leave("e1", at(1))
  expect space.arrive("e2", :east, at(500)) == ["w1"]
  expect space.next_change() == at(510)
}

test "a whole compatible set goes in together, wherever its groups are in the line" {
  (first, last) = each((Way.east, Way.walkers), (Way.walkers, Way.east))
  var space = bridge()
  _ = space.arrive("w1", :west, at(0))
  _ = space.arrive("first", first, at(1))
  _ = space.arrive("w2", :west, at(2))
  _ = space.arrive("last", last, at(3))
  _ = space.leave("w1", at(10))
  expect space.advance(at(15)) == ["first", "last"]
}

test "a group joins a compatible turn that's under way, but only once while a rival waits" {
  var space = bridge(gap: 10s)
  _ = space.arrive("e1", :east, at(0))
  _ = space.arrive("w1", :west, at(1))
  expect space.arrive("ann", :walkers, at(2)) == ["ann"]
  expect space.arrive("e2", :east, at(9)) == ["e2"]
  expect space.arrive("bo", :walkers, at(13)) == [] and space.is_open(:east)
}

test "nobody joins a turn that's draining" {
  var space = bridge()
  _ = space.arrive("e1", :east, at(0))
  _ = space.arrive("w1", :west, at(1))
  expect space.arrive("ann", :walkers, at(2)) == []
}

test "groups that don't conflict take their turns independently" {
  var space = Space<Text, Int>.new(Plan {
    groups: ["a", "b", "c", "d"].map(name => Group<Text> { name, patience: 0s }),
    compatible: [("a", "c"), ("a", "d"), ("b", "c"), ("b", "d")],
    clearing: 0s,
  })

  // b is stuck behind an occupant that never leaves.
  _ = space.arrive(-1, "a", at(0))
  _ = space.arrive(-2, "b", at(0))
  _ = space.arrive(0, "c", at(0))
  for visitor in 1..10 {
    expect space.arrive(visitor, if visitor % 2 == 0 { "c" } else { "d" }, at(visitor)) == []
    expect space.leave(visitor - 1, at(visitor)) == [visitor]
  }
}
