// What the user declares about a space, and the check that turns it into a table.

// A kind of visitor, and the times that shape its turns.
pub data Group<Name: Key + Copy + Owned> {
  name: Name,

  // The door stays open at least this long, whoever is waiting.
  min_turn: Duration = 0s,

  // After that, it stays open until nobody of this group has gone in for this long, and none of
  // them is waiting for a place.
  gap: Duration = 0s,

  // Once this group has waited this long, arrivals no longer extend a conflicting group's turn.
  patience: Duration,

  // The most of its visitors that may be inside, or none for no limit.
  capacity: Int? = none,
}

// The time from the last exit of one group until another may go in. It applies in one direction.
pub data Clearing<Name: Key + Copy + Owned> { from: Name, to: Name, time: Duration }

pub data Plan<Name: Key + Copy + Owned> {
  groups: List<Group<Name>>,

  // The pairs that may be inside together, in either order. Any other two groups conflict.
  compatible: List<(Name, Name)> = [],

  // The clearing time between conflicting groups, unless `clearings` gives them their own.
  clearing: Duration,
  clearings: List<Clearing<Name>> = [],

  // The most that may be inside, of all groups together, or none for no limit.
  capacity: Int? = none,
}

// Whose capacity is meant: the plan's, which is for all groups together, or one group's.
pub type Scope<Name: Key + Copy + Owned> = plan | group(Name)

// The part of a plan that's at fault. A number is an index into that list.
pub type PlanPart = groups(Int) | compatible(Int) | clearing | clearings(Int) | capacity
pub type PlanProblem = repeated | unknown_group | negative_time | no_conflict | capacity_below_one
pub data BadPlan { part: PlanPart, problem: PlanProblem }

BadPlan is Shown {
  fn text(self) -> Text {
    part = match @part {
      :groups(at) => "groups[{at}]"
      :compatible(at) => "compatible[{at}]"
      :clearing => "clearing"
      :clearings(at) => "clearings[{at}]"
      :capacity => "capacity"
    }

    problem = match @problem {
      :repeated => "repeats an earlier entry"
      :unknown_group => "names a group that isn't declared"
      :negative_time => "has a negative time"
      :no_conflict => "is between groups that don't conflict"
      :capacity_below_one => "has room for nobody"
    }

    "the plan's {part} {problem}"
  }
}

// A plan that has been checked, with each capacity as it was last set. It knows each group by its
// index in the plan.
internal type Layout {
  pub readonly timings: List<Timing>,
  pub readonly last_set_for_group: List<Int?>,
  pub readonly last_set_for_plan: Int?,

  // Indexed by the group that leaves and then the one that enters. It's none if they're compatible.
  clearings: List<List<Duration?>>,
}
  claim @clearings.size == @timings.size and @last_set_for_group.size == @timings.size
  claim every row in @clearings { row.size == @timings.size }

  claim is_allowed_capacity(@last_set_for_plan)
    and every own in @last_set_for_group { is_allowed_capacity(own) }

  // Conflict is mutual, and no group conflicts with itself.
  claim every a, row in @clearings {
    row[a] is none and every b, clearing in row { (clearing is none) == (@clearings[b][a] is none) }
  }

internal data Timing { min_turn: Duration, gap: Duration, patience: Duration }

internal fn Layout.clearing(self, from: Int, to: Int) -> Duration? {
  require 0 <= from < @timings.size and 0 <= to < @timings.size

  @clearings[from][to]
}

internal fn Layout.conflicts(self, a: Int, b: Int) -> Bool {
  require 0 <= a < @timings.size and 0 <= b < @timings.size

  @clearing(a, b) is not none
}

internal fn Layout.has_scope(self, scope: Scope<Int>) -> Bool {
  if scope is :group(group) { 0 <= group < @timings.size } else { true }
}

internal fn Layout.last_set(self, scope: Scope<Int>) -> Int? {
  require @has_scope(scope)

  match scope {
    :plan => @last_set_for_plan
    :group(group) => @last_set_for_group[group]
  }
}

internal fn Layout.set_capacity(edit self, scope: Scope<Int>, capacity: Int?) {
  require @has_scope(scope)
  require is_allowed_capacity(capacity)

  match scope {
    :plan => @last_set_for_plan = capacity
    :group(group) => @last_set_for_group[group] = capacity
  }
}

// The same scope as a layout knows it, or none if its group isn't among the names.
internal fn Scope.by_index(self, names: Set<Name>) -> Scope<Int>? {
  match self {
    :plan => :plan
    :group(name) => :group(try names.position(name))
  }
}

// Returns the groups' names, each at its group's index, and the layout.
internal fn Plan.check(self) -> (Set<Name>, Layout) fails BadPlan {
  claim succeeds == @is_valid()
  claim if succeeds {
    @is_laid_out_as(result.0, result.1) and @has_capacities_of(result.1)
  }

  var names = Set<Name>()
  for at, group in @groups {
    invariant names.size == at
    invariant every index in 0..at { names.position(@groups[index].name) == index }
    invariant every index in 0..at { @is_valid_group(index) }

    if not names.add(group.name) { fail BadPlan { part: :groups(at), problem: :repeated } }
    if group.min_turn < 0s or group.gap < 0s or group.patience < 0s {
      fail BadPlan { part: :groups(at), problem: :negative_time }
    }

    if not is_allowed_capacity(group.capacity) {
      fail BadPlan { part: :groups(at), problem: :capacity_below_one }
    }
  }

  prove every name: Name { names.has(name) == @declares(name) } by {
    if names.position(name) is some(index) { prove @groups[index].name == name }
  }

  for at, (a, b) in @compatible {
    if not (names.has(a) and names.has(b)) {
      fail BadPlan { part: :compatible(at), problem: :unknown_group }
    }
  }

  if @clearing < 0s { fail BadPlan { part: :clearing, problem: :negative_time } }

  compatible = Set.of(@compatible)
  var own_times = Map<(Name, Name), Duration>()
  for at, clearing in @clearings {
    invariant every index in 0..at { @is_valid_clearing(index) }
    invariant every own in @clearings[..at] { own_times.get((own.from, own.to)) == own.time }
    invariant every key, _ in own_times {
      any own in @clearings[..at] { (own.from, own.to) == key }
    }

    pair = (clearing.from, clearing.to)
    part = PlanPart.clearings(at)
    if not (names.has(pair.0) and names.has(pair.1)) {
      fail BadPlan { part, problem: :unknown_group }
    }

    if clearing.time < 0s { fail BadPlan { part, problem: :negative_time } }
    if own_times.has(pair) { fail BadPlan { part, problem: :repeated } }

    // Ignoring this would let in together two groups that the user may have meant to keep apart.
    if may_share(compatible, pair.0, pair.1) { fail BadPlan { part, problem: :no_conflict } }
    own_times[pair] = clearing.time
  }

  if not is_allowed_capacity(@capacity) {
    fail BadPlan { part: :capacity, problem: :capacity_below_one }
  }

  timings = @groups.map(group => Timing {
    min_turn: group.min_turn,
    gap: group.gap,
    patience: group.patience,
  })

  clearings = @groups.map(from => @groups.map(to => {
    if may_share(compatible, from.name, to.name) { return none }
    some(own_times.get((from.name, to.name)) else @clearing)
  }))

  last_set_for_group = @groups.map(group => group.capacity)
  (names, Layout { timings, last_set_for_group, last_set_for_plan: @capacity, clearings })
}

// A capacity has to have room for somebody.
internal fn is_allowed_capacity(capacity: Int?) -> Bool {
  most = capacity else return true
  most >= 1
}

fn may_share<Name: Key + Copy + Owned>(compatible: Set<(Name, Name)>, a: Name, b: Name) -> Bool {
  a == b or compatible.has((a, b)) or compatible.has((b, a))
}

// The claims above are written in terms of these definitions, which are never compiled.

internal spec fn Plan.conflicts(self, a: Name, b: Name) -> Bool {
  a != b and not @compatible.has((a, b)) and not @compatible.has((b, a))
}

spec fn Plan.declares(self, name: Name) -> Bool {
  any group in @groups { group.name == name }
}

spec fn Plan.is_valid_group(self, at: Int) -> Bool {
  group = @groups[at]
  group.min_turn >= 0s
    and group.gap >= 0s
    and group.patience >= 0s
    and (if group.capacity is some(most) { most >= 1 })
    and every earlier in 0..at { @groups[earlier].name != group.name }
}

spec fn Plan.is_valid_clearing(self, at: Int) -> Bool {
  own = @clearings[at]
  own.time >= 0s
    and @declares(own.from)
    and @declares(own.to)
    and @conflicts(own.from, own.to)
    and every earlier in @clearings[..at] { (earlier.from, earlier.to) != (own.from, own.to) }
}

internal spec fn Plan.is_valid(self) -> Bool {
  opaque

  @clearing >= 0s
    and (if @capacity is some(most) { most >= 1 })
    and (every at in 0..@groups.size { @is_valid_group(at) })
    and (every pair in @compatible { @declares(pair.0) and @declares(pair.1) })
    and every at in 0..@clearings.size { @is_valid_clearing(at) }
}

// Whether the plan gives this as the clearing time from one group to another.
internal spec fn Plan.gives_clearing(self, from: Name, to: Name, time: Duration) -> Bool {
  (every own in @clearings {
    if own.from == from and own.to == to { time == own.time }
  }) and (time == @clearing or any own in @clearings { own.from == from and own.to == to })
}

// The layout has just the plan's groups, with the times and conflicts that were declared.
internal spec fn Plan.is_laid_out_as(self, names: Set<Name>, layout: Layout) -> Bool {
  names.size == @groups.size
    and layout.timings.size == @groups.size
    and (every index, group in @groups {
      timing = layout.timings[index]
      names.position(group.name) == index
        and timing.min_turn == group.min_turn
        and timing.gap == group.gap
        and timing.patience == group.patience
    })
    and every a, from in @groups {
      every b, to in @groups {
        layout.conflicts(a, b) == @conflicts(from.name, to.name)
          and if layout.clearing(a, b) is some(time) { @gives_clearing(from.name, to.name, time) }
      }
    }
}

internal spec fn Plan.has_capacities_of(self, layout: Layout) -> Bool {
  layout.last_set_for_plan == @capacity
    and layout.timings.size == @groups.size
    and every index, group in @groups { layout.last_set_for_group[index] == group.capacity }
}

// They differ at most in their capacities.
internal spec fn Layout.has_same_times(self, other: Layout) -> Bool {
  @timings == other.timings and @clearings == other.clearings
}

// Whether no minimum turn, gap or clearing time is longer than this.
internal spec fn Plan.has_no_time_over(self, longest: Duration) -> Bool {
  @clearing <= longest
    and (every own in @clearings { own.time <= longest })
    and every group in @groups { group.min_turn <= longest and group.gap <= longest }
}

internal spec fn Layout.has_no_time_over(self, longest: Duration) -> Bool {
  every from, timing in @timings {
    timing.min_turn <= longest and timing.gap <= longest and every to in 0..@timings.size {
      if @clearing(from, to) is some(time) { time <= longest }
    }
  }
}
