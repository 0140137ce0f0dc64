// Admits visitors to a shared space that only compatible groups may occupy together.
//
// A Space reads no clock and never waits. Each call that changes it is given the time, and returns
// the visitors that may now go in. Call `advance` when `next_change` says to.

pub module

import ./doors { Doors }
import ./plan { Layout }

pub type Plan<Name: Key + Copy + Owned> = plan.Plan<Name>
pub type Group<Name: Key + Copy + Owned> = plan.Group<Name>
pub type Clearing<Name: Key + Copy + Owned> = plan.Clearing<Name>
pub type BadPlan = plan.BadPlan
pub type PlanPart = plan.PlanPart
pub type PlanProblem = plan.PlanProblem

pub type Refusal = unknown_group | already_here | not_here

Refusal is Shown {
  fn text(self) -> Text {
    match self {
      :unknown_group => "the plan has no such group"
      :already_here => "that visitor is already waiting or inside"
      :not_here => "that visitor is neither waiting nor inside"
    }
  }
}

pub type Status = absent | waiting | inside

// Whether a group's door is open, and how many of its visitors are inside and waiting.
pub data GroupStatus { is_open: Bool, inside: Size, waiting: Size }

// A Name stands for a group, and a Visitor is whatever the caller knows one visitor by.
pub type Space<Name: Key + Copy + Owned, Visitor: Key + Copy + Owned> {
  names: Set<Name>,
  doors: Doors,
  crowds: List<Crowd<Visitor>>,
  group_of: Map<Visitor, Int> = Map(),
  arrivals: Int = 0,
}

// One group's visitors. Each waiter has the number of its arrival, since a Map loses its order when
// one of them gives up.
type Crowd<Visitor: Key + Copy + Owned> {
  inside: Set<Visitor> = Set(),
  waiting: Map<Visitor, Int> = Map(),
}

pub fn Space.new(plan: Plan<Name>) -> Space<Name, Visitor> fails BadPlan {
  (names, layout) = plan.check()
  Space.with_layout(names, layout)
}

internal fn Space.with_layout(take names: Set<Name>, take layout: Layout) -> Space<Name, Visitor> {
  require names.size == layout.timings.size

  crowds = List.filled(names.size, Crowd<Visitor> {})
  Space { names, doors: Doors.new(layout), crowds }
}

// Adds a visitor, and returns all who may now go in, in the order that they arrived. If this
// visitor isn't among them, it waits until a later call returns it.
pub fn Space.arrive(edit self, visitor: Visitor, name: Name, now: MonotonicTime) -> List<Visitor>
    fails Refusal {
  group = @names.position(name) else fail :unknown_group
  if @group_of.has(visitor) { fail :already_here }

  @group_of[visitor] = group
  @crowds[group].waiting[visitor] = @arrivals
  @arrivals += 1
  @doors.set_time(now)
  @doors.arrive(group)
  @admit()
}

// Removes a visitor that has come out, or that has given up waiting. Returns all who may now go in.
pub fn Space.leave(edit self, visitor: Visitor, now: MonotonicTime) -> List<Visitor> fails Refusal {
  group = @group_of.swap_remove(visitor) else fail :not_here

  @doors.set_time(now)
  edit crowd = @crowds[group]
  if crowd.inside.swap_remove(visitor) {
    if crowd.inside.is_empty() { @doors.vacate(group) }
  } else {
    crowd.waiting.swap_remove(visitor)
    if crowd.waiting.is_empty() { @doors.stop_waiting(group) }
  }

  @admit()
}

// Lets time pass, and returns all who may now go in.
pub fn Space.advance(edit self, now: MonotonicTime) -> List<Visitor> {
  @doors.set_time(now)
  @admit()
}

// When to call `advance`, or none if nothing will happen until somebody arrives or leaves. Ask
// again after each call that changes the space.
pub fn Space.next_change(self) -> MonotonicTime? { @doors.next_change() }

pub fn Space.status(self, visitor: Visitor) -> Status {
  group = @group_of.get(visitor) else return :absent
  if @crowds[group].inside.has(visitor) { :inside } else { :waiting }
}

// Returns none if the plan has no such group.
pub fn Space.group_status(self, name: Name) -> GroupStatus? {
  group = try @names.position(name)
  crowd = @crowds[group]
  GroupStatus {
    is_open: @doors.is_open(group),
    inside: crowd.inside.size,
    waiting: crowd.waiting.size,
  }
}

// Moves the doors, and lets in the waiters of every group that no longer has to wait.
fn Space.admit(edit self) -> List<Visitor> {
  @doors.settle()
  var admitted = List<(Visitor, Int)>()
  for group, edit crowd in @crowds {
    if @doors.is_waiting(group) { continue }
    for visitor, arrival in crowd.waiting {
      crowd.inside.add(visitor)
      admitted.push((visitor, arrival))
    }

    crowd.waiting.clear()
  }

  admitted.sort_by_int(((_, arrival)) => arrival)
  admitted.map(((visitor, _)) => visitor)
}
