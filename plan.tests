fn plan_of(names: [Str]) -> Plan<Text> {
  Plan { groups: names.map(name => Group<Text> { name, patience: 1m }), clearing: 5s }
}

test "groups conflict unless they're declared compatible, in either order" {
  (_, layout) = Plan { ..plan_of(["a", "b", "c"]), compatible: [("b", "a"), ("b", "c")] }.check()
  expect not layout.conflicts(0, 0)
  expect not layout.conflicts(0, 1) and not layout.conflicts(1, 0)
  expect layout.conflicts(0, 2) and layout.conflicts(2, 0)
}

test "a pair's own clearing time applies in one direction" {
  var plan = plan_of(["a", "b"])
  plan.clearings.push(Clearing { from: "a", to: "b", time: 2s })
  (_, layout) = plan.check()
  expect layout.clearing(0, 1) == 2s and layout.clearing(1, 0) == 5s
}

test "a plan may have no groups" { expect plan_of([]).check() succeeds }

test "a group can't be declared twice" {
  expect plan_of(["a", "b", "a"]).check() fails BadPlan { part: :groups(2), problem: :repeated }
}

test "no time may be negative" {
  var plan = plan_of(["a", "b"])
  expect Plan { ..plan, clearing: -1us }.check() fails BadPlan {
    part: :clearing,
    problem: :negative_time,
  }

  match each(0..3) {
    0 => plan.groups[1].min_turn = -1us
    1 => plan.groups[1].gap = -1us
    else => plan.groups[1].patience = -1us
  }

  expect plan.check() fails BadPlan { part: :groups(1), problem: :negative_time }
}

test "a group's capacity has to be at least 1" {
  var plan = plan_of(["a", "b"])
  plan.groups[0].capacity = each(1, Int.max_value())
  expect plan.check() succeeds

  plan.groups[1].capacity = each(0, -1, Int.min_value())
  expect plan.check() fails BadPlan { part: :groups(1), problem: :capacity_below_one }
}

test "the plan's capacity has to be at least 1, and may be less than a group's" {
  var plan = Plan { ..plan_of(["a", "b"]), capacity: 1 }
  plan.groups[1].capacity = 5
  expect plan.check() succeeds

  plan.capacity = each(0, -1)
  expect plan.check() fails BadPlan { part: :capacity, problem: :capacity_below_one }
}

test "a compatible pair has to name declared groups" {
  var plan = plan_of(["a", "b"])
  plan.compatible = [("a", "b"), each(("a", "z"), ("z", "a"))]
  expect plan.check() fails BadPlan { part: :compatible(1), problem: :unknown_group }
}

fn problem_with_clearing(from: Str, to: Str, time: Duration) -> PlanProblem? {
  var plan = plan_of(["a", "b", "c"])
  plan.compatible = [("a", "c")]
  plan.clearings = [Clearing { from: "a", to: "b", time: 1s }, Clearing { from, to, time }]
  _ = plan.check() catch BadPlan { part: :clearings(1), problem } { return problem }
  none
}

test "a pair's own clearing time is checked" {
  expect problem_with_clearing("b", "a", 0s) is none
  expect problem_with_clearing("b", "a", -1us) == :negative_time
  expect problem_with_clearing("a", "b", 1s) == :repeated
  expect problem_with_clearing("z", "b", 1s) == :unknown_group
  expect problem_with_clearing("b", "z", 1s) == :unknown_group
  expect problem_with_clearing("c", "a", 1s) == :no_conflict
  expect problem_with_clearing("b", "b", 1s) == :no_conflict
}

test "a refusal says where the fault is" {
  refusal = BadPlan { part: :clearings(1), problem: :no_conflict }
  expect "{refusal}" == "the plan's clearings[1] is between groups that don't conflict"
}

fn refusal_text(part: PlanPart, problem: PlanProblem) -> Text { "{BadPlan { part, problem }}" }

test refusal_text {
  :groups(2), :repeated           => "the plan's groups[2] repeats an earlier entry"
  :compatible(0), :unknown_group  => "the plan's compatible[0] names a group that isn't declared"
  :clearing, :negative_time       => "the plan's clearing has a negative time"
  :groups(1), :capacity_below_one => "the plan's groups[1] has room for nobody"
  :capacity, :capacity_below_one  => "the plan's capacity has room for nobody"
}
