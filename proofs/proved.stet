// Lemmas that the promises in proved.stet rest on.

part of proved

// This is for `clears_after_exit`.
proof fn has_cleared(
  plan: Plan<Text>,
  space: Space<Text, Int>,
  from: Text,
  left_at: MonotonicTime,
) {
  require space.follows(plan) and space.was_inside_until(from, left_at)

  claim every to in plan.groups {
    if has_occupants(space, to.name) and plan.conflicts(from, to.name) {
      every time: Duration {
        if plan.gives_clearing(from, to.name, time) { space.now() - left_at >= time }
      }
    }
  }
}

// This is for `never_overfull` and `keeps_plan_until_changed`.
proof fn fits_after_step(
  plan: Plan<Text>,
  before: Space<Text, Int>,
  after: Space<Text, Int>,
  scope: Scope<Text>,
) {
  require before.follows(plan)
    and after.follows(plan)
    and after.has_kept_to_capacities_since(before)

  claim if after.last_set(scope) is some(most) {
    inside_of(plan, after, scope) <= max(most, inside_of(plan, before, scope))
  }

  counts_everyone(plan, before)
  counts_everyone(plan, after)
}

// This is for `ends_on_time`.
proof fn over_as_planned(
  plan: Plan<Text>,
  before: Space<Text, Int>,
  after: Space<Text, Int>,
  admitted: [Int],
  group: Group<Text>,
) {
  require before.follows(plan) and plan.groups.has(group) and is_step(before, after, admitted)
  require after.outcome(admitted, before).times_turns()

  claim if is_open(before, group.name) or after.has_any_of(admitted, group.name) {
    if after.now() < MonotonicTime.distant_future() {
      after.had_to_end(
        group.name,
        turn_in(before, after, admitted, group.name),
        has_queue(before, after, admitted, group.name),
        before,
      ) == is_over(plan, before, after, admitted, group)
    }
  }

  if is_open(before, group.name) or after.has_any_of(admitted, group.name) {
    prove every rival in plan.groups {
      if plan.conflicts(group.name, rival.name) {
        after.has_any_of(admitted, rival.name) == has_occupants(after, rival.name)
      }
    }
  }
}

// This is for `open_door_admits`.
proof fn entry_keeps_door_open(
  before: Space<Text, Int>,
  after: Space<Text, Int>,
  admitted: [Int],
  name: Text,
) {
  require after.has_same_groups_and_times(before) and after.now() >= before.now()
  require after.outcome(admitted, before).times_turns() and is_open(before, name)

  claim if after.has_any_of(admitted, name) { is_open(after, name) or has_waiters(before, name) }
}

// This is for `keeps_order`.
proof fn enters_in_order(space: Space<Text, Int>, first: Int, second: Int, name: Text) {
  spec is_one_group = space.is_in_group(first, name) and space.is_in_group(second, name)

  claim if is_one_group and space.came_before(first, second) and space.status(second) is :inside {
    space.status(first) is :inside
  }
}

// This is for `one_turn_per_wait`.
proof fn rival_after_step(
  plan: Plan<Text>,
  before: Space<Text, Int>,
  after: Space<Text, Int>,
  admitted: [Int],
  group: Text,
  rival: Text,
) {
  require before.follows(plan) and plan.conflicts(group, rival)
  require is_step(before, after, admitted) and has_waiters(after, group)

  spec has_had_space = has_space(before, rival) or before.has_had_turn(rival, group)

  claim if has_had_space and not is_open(before, rival) { not after.has_any_of(admitted, rival) }
  claim if has_had_space or after.has_any_of(admitted, rival) {
    has_space(after, rival) or after.has_had_turn(rival, group) or after.has_any_of(admitted, group)
  } else {
    not has_space(after, rival)
  }
}

// This is for `one_place_per_wait`.
proof fn other_after_step(
  plan: Plan<Text>,
  before: Space<Text, Int>,
  after: Space<Text, Int>,
  admitted: [Int],
  group: Text,
  other: Text,
) {
  require before.follows(plan) and is_step(before, after, admitted)

  spec has_had_place = has_waiters(before, group) and before.yields_to(other, group)
  spec places = after.count_in(admitted, other) + if has_had_place { 1 } else { 0 }

  claim if after.lacks_only_a_place(group) and not after.has_any_of(admitted, group) {
    has_waiters(after, group) and (places == 0 or (places == 1 and after.yields_to(other, group)))
  }

  has_capacity_if_lacking(after, group)
}
