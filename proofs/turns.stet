// Lemmas for proved.stet that have to see inside a Space.

part of turns

// If a group is in the line and nobody is inside, some door is due to move before long. This is
// `moves_when_empty` in the plan's terms, for `never_stalls`.
internal proof fn changes_when_empty(
  plan: Plan<Text>,
  space: Space<Text, Int>,
  name: Text,
  longest: Duration,
) {
  require space.follows(plan) and plan.has_no_time_over(longest)
  require longest >= 0s and space.now() + longest < MonotonicTime.distant_future()
  require space.wait_began(name) is not none
  require every group in plan.groups { space.group_status(group.name)?.inside == 0 }

  claim space.is_due_to_change(space.now() + longest)

  if space.names.position(name) is some(group) { moves_when_empty(space.doors, group, longest) }
}

// A space is always settled, so a group that lacks only a place would have gone in if the plan had
// no capacity. `one_place_per_wait` needs this, as sharing is only proved where there is one.
internal proof fn has_capacity_if_lacking(space: Space<Text, Int>, name: Text) {
  claim if space.lacks_only_a_place(name) { space.last_set(:plan) is not none }
}

// The total that the doors go by is the sum of what `group_status` gives, which is what
// `never_overfull` is about.
internal proof fn counts_everyone(plan: Plan<Text>, space: Space<Text, Int>) {
  require space.follows(plan)

  claim space.inside_of_all(plan) == space.total_inside()
}
