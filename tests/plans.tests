// Reads a plan as its user would, from README.md and with none of the package's code.
import turns { Plan }

pub fn conflicts<Name: Key + Copy + Owned>(plan: Plan<Name>, a: Name, b: Name) -> Bool {
  a != b and not plan.compatible.has((a, b)) and not plan.compatible.has((b, a))
}

pub fn clearing<Name: Key + Copy + Owned>(plan: Plan<Name>, from: Name, to: Name) -> Duration {
  plan.clearings.first_where(own => own.from == from and own.to == to)?.time else plan.clearing
}

// The longest that a group may have waiters with none going in, if the timer is on time.
pub fn wait_limit<Name: Key + Copy + Owned>(
  plan: Plan<Name>,
  longest_stay: fn(Name) -> Duration,
) -> Duration {
  round_of_places(plan, longest_stay) + closed_door_limit(plan, longest_stay)
}

// The longest part of such a wait that the group's door may be closed for.
pub fn closed_door_limit<Name: Key + Copy + Owned>(
  plan: Plan<Name>,
  longest_stay: fn(Name) -> Duration,
) -> Duration {
  var rotation = 0s, head_start = 0s
  for group in plan.groups {
    rivals = plan.groups.filter(rival => conflicts(plan, group.name, rival.name))
    longest_clearing = rivals.map(rival => clearing(plan, group.name, rival.name)).max() else 0s
    rotation += group.min_turn + longest_stay(group.name) + longest_clearing
    head_start = max(head_start, max(group.patience, longest_clearing))
  }

  head_start + rotation + round_of_places(plan, longest_stay)
}

// Where the plan has a capacity, the longest stay of any group, once for each group.
fn round_of_places<Name: Key + Copy + Owned>(
  plan: Plan<Name>,
  longest_stay: fn(Name) -> Duration,
) -> Duration {
  if plan.capacity is none { return 0s }
  (plan.groups.map(group => longest_stay(group.name)).max() else 0s) * plan.groups.size
}
