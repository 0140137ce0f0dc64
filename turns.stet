// Admits visitors to a shared space that only compatible groups may occupy together.
//
// A Space reads no clock and never waits. Each call that changes it is given the time, and returns
// the visitors that may now go in. Call `advance` when `next_change` says to.

pub module

must only panic explicitly

part proofs/turns

import ./doors { Doors, Turn, call_keeps_rules, call_shares_places, moves_when_empty }
import ./plan { Layout, is_allowed_capacity }
import ./recheck { recheck }
import ./visitors { Visitors }

pub type Plan<Name: Key + Copy + Owned> = plan.Plan<Name>
pub type Group<Name: Key + Copy + Owned> = plan.Group<Name>
pub type Clearing<Name: Key + Copy + Owned> = plan.Clearing<Name>
pub type Scope<Name: Key + Copy + Owned> = plan.Scope<Name>
pub type BadPlan = plan.BadPlan
pub type PlanPart = plan.PlanPart
pub type PlanProblem = plan.PlanProblem
pub type Status = visitors.Status

pub type Refusal = unknown_group | already_here | not_here

Refusal is Shown {
  fn text(self) -> Text {
    match self {
      :unknown_group => "the plan has no such group"
      :already_here => "that visitor is already waiting or inside"
      :not_here => "that visitor is neither waiting nor inside"
    }
  }
}

// This is a type of its own, because a new case of Refusal would stop its callers' matches from
// compiling.
pub type CapacityRefusal = unknown_group | capacity_below_one

CapacityRefusal is Shown {
  fn text(self) -> Text {
    match self {
      :unknown_group => "{Refusal.unknown_group}"
      :capacity_below_one => "a capacity can't be below 1"
    }
  }
}

// Whether a group's door is open, and how many of its visitors are inside and waiting.
pub data GroupStatus { is_open: Bool, inside: Size, waiting: Size }

// A Name stands for a group, and a Visitor is whatever the caller knows one visitor by.
pub type Space<Name: Key + Copy + Owned, Visitor: Key + Copy + Owned> {
  names: Set<Name>,
  doors: Doors,
  visitors: Visitors<Visitor>,
}
  claim @visitors.group_count() == @names.size and @doors.layout.timings.size == @names.size

  // The doors know how many of each group are inside and waiting.
  claim counts_agree(@doors, @visitors)
  claim @doors.is_settled()

  // Each call that changes a space keeps these rules. Those that need its result can't be claimed
  // here, and are in `Outcome.keeps_rules`.
  claim every method { @has_same_groups_and_times(old self) }
  claim every method { @doors.has_noted_exits_since(old @doors) }
  claim every method { @doors.has_kept_line_since(old @doors) }
  claim every method { @doors.has_kept_to_capacities_since(old @doors) }

  // A call that's refused changes nothing.
  claim every method {
    if fails { identical(self, old self) }
  }

  // No recheck ever panics. This only covers methods that edit, so the others say it themselves.
  claim every method {
    before recheck(fact) { fact }
  }

pub fn Space.new(plan: Plan<Name>) -> Space<Name, Visitor> fails BadPlan {
  claim succeeds == plan.is_valid()
  claim if succeeds { result.follows(plan) and result.is_unused() }
  claim if succeeds { result.has_capacities_of(plan) }
  claim before recheck(fact) { fact }

  (names, layout) = plan.check()
  Space.with_layout(names, layout)
}

internal fn Space.with_layout(take names: Set<Name>, take layout: Layout) -> Space<Name, Visitor> {
  recheck(names.size == layout.timings.size)
  Space { visitors: Visitors.new(names.size), names, doors: Doors.new(layout) }
}

// Adds a visitor, and returns all who may now go in, in the order that they arrived. If this
// visitor isn't among them, it waits until a later call returns it.
pub fn Space.arrive(edit self, visitor: Visitor, name: Name, now: MonotonicTime) -> List<Visitor>
    fails Refusal {
  claim fails == (not @names.has(name) or (old self).status(visitor) is not :absent)
  claim if succeeds { @is_in_group(visitor, name) }
  claim if succeeds {
    result.count_of(visitor) == if @status(visitor) is :inside { 1 } else { 0 }
  }

  claim if succeeds {
    every other: Visitor {
      if (old self).status(other) is not :absent { @came_before(other, visitor) }
    }
  }

  claim if succeeds { @reports(result, old self, visitor) }
  claim if succeeds { @has_reached(now, old self) }
  claim if succeeds { @outcome(result, old self).keeps_rules() }

  group = @names.position(name) else fail :unknown_group
  if @status(visitor) is not :absent { fail :already_here }

  @visitors.add_waiter(visitor, group)
  @doors.set_time(now)
  @doors.arrive(group)
  prove has_noted_call(@doors, @visitors, old @doors)
  finish_call(edit @doors, edit @visitors, proof_only(old @doors))
}

// Removes a visitor that has come out, or that has given up waiting. Returns all who may now go in.
pub fn Space.leave(edit self, visitor: Visitor, now: MonotonicTime) -> List<Visitor> fails Refusal {
  claim fails == ((old self).status(visitor) is :absent)
  claim if succeeds { @status(visitor) is :absent and not result.has(visitor) }
  claim if succeeds { @reports(result, old self, visitor) }
  claim if succeeds { @has_reached(now, old self) }
  claim if succeeds { @outcome(result, old self).keeps_rules() }

  group = @visitors.group_of(visitor) else fail :not_here
  was_inside = @status(visitor) is :inside

  @visitors.remove(visitor)
  @doors.set_time(now)
  if was_inside { @doors.come_out(group) } else { @doors.give_up(group) }
  prove has_noted_call(@doors, @visitors, old @doors)
  finish_call(edit @doors, edit @visitors, proof_only(old @doors))
}

// Lets time pass, and returns all who may now go in.
pub fn Space.advance(edit self, now: MonotonicTime) -> List<Visitor> {
  claim if (old self).is_due_to_change(now) {
    not result.is_empty()
      or any group in 0..@names.size { (old @doors).is_open(group) and not @doors.is_open(group) }
  } else {
    result.is_empty() and @doors.has_same_doors(old @doors)
  }

  claim @reports(result, old self, none) and @has_reached(now, old self)
  claim @outcome(result, old self).keeps_rules()

  @doors.set_time(now)
  prove @doors.is_settled() != (old self).is_due_to_change(now)
  prove has_noted_call(@doors, @visitors, old @doors)
  finish_call(edit @doors, edit @visitors, proof_only(old @doors))
}

// Sets a capacity, where none is no limit, and then lets time pass. Returns all who may now go in.
// If more than that are inside, they stay, and the capacity comes down as they leave.
pub fn Space.set_capacity(
  edit self,
  scope: Scope<Name>,
  capacity: Int?,
  now: MonotonicTime,
) -> List<Visitor> fails CapacityRefusal {
  claim if not @has_scope(scope) {
    fails :unknown_group
  } else if capacity is some(most) and most < 1 {
    fails :capacity_below_one
  } else {
    succeeds
  }

  claim if succeeds {
    every other: Scope<Name> {
      @last_set(other) == if other == scope { capacity } else { (old self).last_set(other) }
    }
  }

  // A change isn't an exit.
  claim every group in 0..@names.size { @doors.last_exit(group) == (old @doors).last_exit(group) }

  claim if succeeds { @reports(result, old self, none) }
  claim if succeeds { @has_reached(now, old self) }
  claim if succeeds { @outcome(result, old self).keeps_rules() }

  indexed = @indexed(scope)
  if not is_allowed_capacity(capacity) { fail :capacity_below_one }

  @doors.set_time(now)
  @doors.set_capacity(indexed, capacity)
  prove has_noted_call(@doors, @visitors, old @doors)
  finish_call(edit @doors, edit @visitors, proof_only(old @doors))
}

// Ends each call that changes a space, once the doors have been told of it. Moves those that are
// due, and returns the visitors that they let in. `before` is the doors as the call found them.
//
// This can't be a method, because a Space's claims don't hold until it's done.
//
// A program with claims of its own proves the four calls again as it's released. To keep that
// quick, this claims all that they need of it, and each proves `has_noted_call` once, just before
// it.
fn finish_call<Visitor: Key + Copy + Owned>(
  edit doors: Doors,
  edit visitors: Visitors<Visitor>,
  before: ProofOnly<Doors>,
) -> List<Visitor> {
  spec noted = old doors
  spec is_in_step = counts_agree(noted, old visitors)
  spec is_noted = has_noted_call(noted, old visitors, before)

  claim doors.is_settled() and doors.has_only_admitted_since(noted)
  claim doors.has_kept_to_capacities_since(noted)
  claim visitors.has_let_in_just(result, old visitors)
  claim if is_in_step { counts_agree(doors, visitors) }
  claim before recheck(fact) { fact or not is_in_step }

  // Something happens just if it was due.
  claim if is_in_step {
    if noted.is_settled() {
      result.is_empty() and doors == noted
    } else {
      not result.is_empty()
        or any group in 0..doors.group_count() { noted.is_open(group) and not doors.is_open(group) }
    }
  }

  claim if is_noted { doors.has_kept_line_since(before) } by {
    call_keeps_rules(before, noted, doors)
  }

  claim if is_noted {
    Outcome { before, after: doors, visitors, admitted: result }.keeps_rules()
  } by {
    call_keeps_rules(before, noted, doors)
    call_shares_places(before, noted, doors)
    prove every group in 0..visitors.group_count() {
      visitors.has_any_of(result, group) == doors.has_gone_in(group, noted)
    }
  }

  doors.settle()
  visitors.admit(doors)
}

// What a capacity now is, or none for no limit. That's more than it was set to for as long as more
// are still inside.
pub fn Space.capacity(self, scope: Scope<Name>) -> Int? fails CapacityRefusal {
  claim succeeds == @has_scope(scope)
  claim if succeeds { result == @capacity_now(scope) }

  @doors.capacity(@indexed(scope))
}

// What the last accepted change set a capacity to, or else what the plan gave. It's none for no
// limit, and never depends on who is inside.
pub fn Space.last_set_capacity(self, scope: Scope<Name>) -> Int? fails CapacityRefusal {
  claim if @has_scope(scope) {
    succeeds and result == @last_set(scope)
  } else {
    fails :unknown_group
  }

  @doors.layout.last_set(@indexed(scope))
}

// The same scope as the doors know it.
fn Space.indexed(self, scope: Scope<Name>) -> Scope<Int> fails CapacityRefusal {
  claim if succeeds { @doors.layout.has_scope(result) }
  claim before recheck(fact) { fact }

  indexed = scope.by_index(@names) else fail :unknown_group
  recheck(@doors.layout.has_scope(indexed))
  indexed
}

// When to call `advance`, or none if nothing will happen until somebody arrives or leaves. Ask
// again after each call that changes the space.
pub fn Space.next_change(self) -> MonotonicTime? {
  claim if result is some(time) { @now() < time < MonotonicTime.distant_future() }
  claim every time: MonotonicTime {
    (result is some(change) and change <= time) == @is_due_to_change(time)
  }

  @doors.next_change()
}

pub fn Space.status(self, visitor: Visitor) -> Status {
  claim before recheck(fact) { fact }

  @visitors.status(visitor)
}

// Returns none if the plan has no such group.
pub fn Space.group_status(self, name: Name) -> GroupStatus? {
  claim before recheck(fact) { fact }

  group = try @names.position(name)
  recheck(group < @doors.group_count() and group < @visitors.group_count())
  GroupStatus {
    is_open: @doors.is_open(group),
    inside: @visitors.inside_count(group),
    waiting: @visitors.waiting_count(group),
  }
}

// The claims above are written in terms of these definitions, which are never compiled.

spec fn counts_agree<Visitor: Key + Copy + Owned>(
  doors: Doors,
  visitors: Visitors<Visitor>,
) -> Bool {
  doors.group_count() == visitors.group_count() and every group in 0..visitors.group_count() {
    doors.inside_count(group) == visitors.inside_count(group)
      and doors.waiting_count(group) == visitors.waiting_count(group)
  }
}

// The doors and the visitors have both been told of a call, which has yet to be finished.
spec fn has_noted_call<Visitor: Key + Copy + Owned>(
  doors: Doors,
  visitors: Visitors<Visitor>,
  before: Doors,
) -> Bool {
  doors.has_noted_call_since(before) and counts_agree(doors, visitors)
}

internal spec fn Space.follows(self, plan: Plan<Name>) -> Bool {
  plan.is_laid_out_as(@names, @doors.layout)
}

internal spec fn Space.has_capacities_of(self, plan: Plan<Name>) -> Bool {
  plan.has_capacities_of(@doors.layout)
}

internal spec fn Space.has_scope(self, scope: Scope<Name>) -> Bool {
  if scope is :group(name) { @names.has(name) } else { true }
}

internal spec fn Space.last_set(self, scope: Scope<Name>) -> Int? {
  @doors.layout.last_set(try scope.by_index(@names))
}

internal spec fn Space.capacity_now(self, scope: Scope<Name>) -> Int? {
  @doors.capacity(try scope.by_index(@names))
}

internal spec fn Space.is_unused(self) -> Bool {
  @doors.is_unused() and every visitor: Visitor { @status(visitor) is :absent }
}

// The latest time that any call was given.
internal spec fn Space.now(self) -> MonotonicTime { @doors.now }

// A call has moved the space's clock on to this time, unless it was already later.
spec fn Space.has_reached(self, time: MonotonicTime, before: Space<Name, Visitor>) -> Bool {
  @now() == max(before.now(), time)
}

// Whether a door would have to open or close at that time, if nobody came or went until then.
internal spec fn Space.is_due_to_change(self, time: MonotonicTime) -> Bool {
  not @doors.is_settled_at(time)
}

spec fn Space.group_of(self, visitor: Visitor) -> Int? { @visitors.group_of(visitor) }

internal spec fn Space.is_in_group(self, visitor: Visitor, name: Name) -> Bool {
  @names.has(name) and @group_of(visitor) == @names.position(name)
}

internal spec fn Space.came_before(self, first: Visitor, second: Visitor) -> Bool {
  @visitors.came_before(first, second)
}

// Everyone who's still here has the same group, and the same number in the order of arrival.
internal spec fn Space.keeps_arrivals(self, before: Space<Name, Visitor>) -> Bool {
  every visitor: Visitor {
    if before.status(visitor) is not :absent and @status(visitor) is not :absent {
      @visitors.arrival(visitor) == before.visitors.arrival(visitor)
    }
  }
}

// Whether the group is still inside, or its last exit was at this time or later.
internal spec fn Space.was_inside_until(self, name: Name, time: MonotonicTime) -> Bool {
  @names.position(name) is some(group)
    and (@doors.is_occupied(group) or (@doors.last_exit(group) is some(exit) and exit >= time))
}

// Apart from the visitor that the call was about, everyone is where they were, except for the
// waiters in `admitted`. Each of those is listed once, and is now inside.
spec fn Space.reports(
  self,
  admitted: [Visitor],
  before: Space<Name, Visitor>,
  caller: Visitor?,
) -> Bool {
  every visitor: Visitor {
    if some(visitor) != caller {
      @visitors.arrival(visitor) == before.visitors.arrival(visitor)
        and match admitted.count_of(visitor) {
          0 => @status(visitor) == before.status(visitor)
          1 => before.status(visitor) is :waiting and @status(visitor) is :inside
          else => false
        }
    }
  }
}

internal spec fn Space.has_any_of(self, visitors: [Visitor], name: Name) -> Bool {
  @names.position(name) is some(group) and @visitors.has_any_of(visitors, group)
}

internal spec fn Space.has_noted_exits_since(self, before: Space<Name, Visitor>) -> Bool {
  @now() >= before.now() and @doors.has_noted_exits_since(before.doors)
}

internal spec fn Space.has_kept_to_capacities_since(self, before: Space<Name, Visitor>) -> Bool {
  @doors.has_kept_to_capacities_since(before.doors)
}

// Their plans differ at most in their capacities.
internal spec fn Space.has_same_groups_and_times(self, other: Space<Name, Visitor>) -> Bool {
  identical(@names, other.names) and @doors.layout.has_same_times(other.doors.layout)
}

// What came of one call: the doors before and after it, and which of the visitors it admitted.
internal spec data Outcome<Visitor: Key + Copy + Owned> {
  before: Doors,
  after: Doors,
  visitors: Visitors<Visitor>,
  admitted: [Visitor],
}

internal spec fn Space.outcome(
  self,
  admitted: [Visitor],
  before: Space<Name, Visitor>,
) -> Outcome<Visitor> {
  Outcome { before: before.doors, after: @doors, visitors: @visitors, admitted }
}

spec fn Outcome.keeps_rules(self) -> Bool {
  opaque

  @keeps_turns() and @times_turns() and @times_waits() and @repeats_no_turn() and @shares_places()
}

// A turn begins only by admitting somebody. Every turn, even one that began in this call, is still
// going on, unless it has lasted its minimum and a conflicting group was waiting.
internal spec fn Outcome.keeps_turns(self) -> Bool {
  every group in 0..@visitors.group_count() {
    if @before.turn_began(group) is some(began) {
      @after.keeps_turn(group, began)
        and if @visitors.has_any_of(@admitted, group) { @after.is_occupied(group) }
    } else if @visitors.has_any_of(@admitted, group) {
      @after.keeps_turn(group, @after.now) and @after.is_occupied(group)
    } else {
      not @after.is_open(group) and if @after.is_occupied(group) { @before.is_occupied(group) }
    }
  }
}

internal spec fn Outcome.times_turns(self) -> Bool {
  opaque

  every group in 0..@visitors.group_count() {
    @after.times_turn(group, @visitors.has_any_of(@admitted, group), @before)
  }
}

// A wait counts from the call that began it, until any of the group goes in or none is left.
internal spec fn Outcome.times_waits(self) -> Bool {
  every group in 0..@visitors.group_count() {
    if @after.wait_began(group) is some(began) {
      began
        == if @visitors.has_any_of(@admitted, group) {
          @after.now
        } else {
          @before.wait_began(group) else @after.now
        }
    }
  }
}

// Once a group has waited through a rival's turn, or begins to wait while it's draining, that rival
// stays out for as long as it waits with none going in.
internal spec fn Outcome.repeats_no_turn(self) -> Bool {
  every group in 0..@visitors.group_count() {
    every rival in 0..@visitors.group_count() {
      was_draining = @before.is_draining(rival) and @after.layout.conflicts(rival, group)
      if (was_draining or @before.has_had_turn(rival, group)) and @after.is_in_line(group) {
        (@after.has_had_turn(rival, group) or @visitors.has_any_of(@admitted, group))
          and not @visitors.has_any_of(@admitted, rival)
      }
    }
  }
}

internal spec fn Outcome.shares_places(self) -> Bool {
  opaque

  every group in 0..@visitors.group_count() {
    every other in 0..@visitors.group_count() {
      @visitors.has_any_of(@admitted, group)
        or @after.shares_places(group, other, @visitors.count_in(@admitted, other), @before)
    }
  }
}

internal spec fn Space.lacks_only_a_place(self, name: Name) -> Bool {
  @names.position(name) is some(group) and @doors.lacks_only_a_place(group)
}

// Whether the first group would have to let the second have a place that both could use.
internal spec fn Space.yields_to(self, first: Name, second: Name) -> Bool {
  @names.position(first) is some(a)
    and @names.position(second) is some(b)
    and @doors.ticket(a) > @doors.ticket(b)
}

internal spec fn Space.count_in(self, visitors: [Visitor], name: Name) -> Int {
  if @names.position(name) is some(group) { @visitors.count_in(visitors, group) } else { 0 }
}

internal spec fn Space.turn(self, name: Name) -> Turn? { @doors.turn(try @names.position(name)) }

internal spec fn Space.wait_began(self, name: Name) -> MonotonicTime? {
  @doors.wait_began(try @names.position(name))
}

internal spec fn Space.had_to_end(
  self,
  name: Name,
  turn: Turn,
  has_queue: Bool,
  before: Space<Name, Visitor>,
) -> Bool {
  @names.position(name) is some(group) and @doors.had_to_end(group, turn, has_queue, before.doors)
}

internal spec fn Space.has_had_turn(self, name: Name, waiting: Name) -> Bool {
  @names.position(name) is some(group)
    and @names.position(waiting) is some(rival)
    and @doors.has_had_turn(group, rival)
}

internal spec fn Space.last_exit(self, name: Name) -> MonotonicTime? {
  @doors.last_exit(try @names.position(name))
}

// Whether both groups are in the line, in this order.
internal spec fn Space.is_ahead_of(self, first: Name, second: Name) -> Bool {
  @names.position(first) is some(a)
    and @names.position(second) is some(b)
    and @doors.is_in_line(a)
    and @doors.is_in_line(b)
    and @doors.position(a) < @doors.position(b)
}

internal spec fn Space.inside_count(self, name: Name) -> Int { @group_status(name)?.inside else 0 }

internal spec fn Space.inside_of_all(self, plan: Plan<Name>) -> Int {
  plan.groups.sum(group => @inside_count(group.name))
}

internal spec fn Space.total_inside(self) -> Int { @doors.total_inside() }
