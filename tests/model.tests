// A slow, plain version of the rules, which calls none of the package's code. It keeps a real line
// and a list of every exit, and asks what may happen now without working out when.
import random
import turns { Group, Plan, Space }
import ./traffic { Call, Capacities, Run, Timer, random_run }

data Turn { group: Int, began: MonotonicTime, last_entry: MonotonicTime }

// `turns_seen` has the groups that had anybody inside when the wait began, or have closed since.
data Wait { group: Int, began: MonotonicTime, turns_seen: List<Int> }

type Model {
  // Its plan has each capacity as it was last set.
  run: Run,
  now: MonotonicTime = MonotonicTime.distant_past(),
  waiting: List<Int> = [],
  inside: List<Int> = [],
  exits: List<(Int, MonotonicTime)> = [],
  turns: List<Turn> = [],
  line: List<Wait> = [],

  // The groups that have waiters. The first has had them for longest with none going in.
  unserved: List<Int> = [],
}

fn Model.has_waiters(self, group: Int) -> Bool {
  @waiting.any(visitor => @run.group_of[visitor] == group)
}

fn Model.has_place(self, group: Int) -> Bool {
  own = @inside.count(visitor => @run.group_of[visitor] == group)
  own != capacity_now(@run.plan.groups[group].capacity, own)
    and @inside.size != capacity_now(@run.plan.capacity, @inside.size)
}

fn capacity_now(last_set: Int?, inside: Int) -> Int? {
  if last_set is some(most) and most < inside { inside } else { last_set }
}

fn Model.is_over(self, turn: Turn) -> Bool {
  settings = @run.plan.groups[turn.group]
  rivals = @line.filter(wait => @run.conflicts(turn.group, wait.group))
  has_gap = not @has_waiters(turn.group) and @now - turn.last_entry >= settings.gap
  @now - turn.began >= settings.min_turn
    and rivals.any(wait => has_gap or @now - wait.began >= @run.plan.groups[wait.group].patience)
}

fn Model.has_open_rival(self, group: Int) -> Bool {
  @turns.any(turn => @run.conflicts(turn.group, group))
}

fn Model.may_begin(self, position: Int) -> Bool {
  own = @line[position]
  group = own.group
  rivals = @line.filter(wait => @run.conflicts(wait.group, group))
  ahead = @line[..position].filter(wait => rivals.has(wait) and not own.turns_seen.has(wait.group))
  exits = @exits.filter(((rival, _)) => @run.conflicts(rival, group))
  not @has_open_rival(group)
    and not @inside.any(visitor => @run.conflicts(@run.group_of[visitor], group))
    and exits.all(((rival, time)) => @now - time >= @run.clearing(rival, group))
    and not rivals.any(wait => wait.turns_seen.has(group))
    and ahead.all(wait => @has_open_rival(wait.group))
}

fn Model.end_turn_if_over(edit self, group: Int) {
  position = @turns.find_where(turn => turn.group == group and @is_over(turn)) else return
  _ = @turns.remove(position)
  for edit wait in @line { wait.turns_seen.push(group) }
  if @has_waiters(group) { @join_line(group) }
}

fn Model.join_line(edit self, group: Int) {
  @line.push(Wait { group, began: @now, turns_seen: @inside.map(other => @run.group_of[other]) })
}

fn Model.end_turns(edit self) {
  for group in 0..@run.plan.groups.size { @end_turn_if_over(group) }
}

fn Model.is_open(self, group: Int) -> Bool { @turns.any(turn => turn.group == group) }

fn Model.could_use_place(self, group: Int) -> Bool {
  position = @line.find_where(wait => wait.group == group)
  @has_place(group) and (@is_open(group) or (position is some(own) and @may_begin(own)))
}

fn Model.let_in(edit self, group: Int) {
  first = @waiting.find_where(visitor => @run.group_of[visitor] == group) else panic("it waits")
  @inside.push(@waiting.remove(first))
  @line.retain(wait => wait.group != group)
  began = @turns.first_where(turn => turn.group == group)?.began else @now
  @turns.retain(turn => turn.group != group)
  @turns.push(Turn { group, began, last_entry: @now })

  @unserved.retain(other => other != group)
  if @has_waiters(group) { @unserved.push(group) }
}

fn Model.arrive(edit self, visitor: Int) {
  group = @run.group_of[visitor]
  @end_turn_if_over(group)
  if not @has_waiters(group) {
    @unserved.push(group)
    if not @is_open(group) { @join_line(group) }
  }

  @waiting.push(visitor)
}

fn Model.leave(edit self, visitor: Int) {
  if @inside.has(visitor) { @exits.push((@run.group_of[visitor], @now)) }
  @inside.retain(other => other != visitor)
  @waiting.retain(other => other != visitor)
  @line = @line.filter(wait => @has_waiters(wait.group))
  @unserved = @unserved.filter(group => @has_waiters(group))
}

// Returns the visitors that the call admits.
fn Model.make(edit self, call: Call) -> List<Int> {
  was_inside = copy @inside
  match call {
    :arrive(visitor) => @arrive(visitor)
    :leave(visitor) => @leave(visitor)
    :advance => {}
    :set_capacity(:plan, capacity) => @run.plan.capacity = capacity
    :set_capacity(:group(group), capacity) => @run.plan.groups[group].capacity = capacity
  }

  @end_turns()
  while @unserved.find_where(group => @could_use_place(group)) is some(first) {
    @let_in(@unserved[first])
  }

  @end_turns()
  @inside.filter(visitor => not was_inside.has(visitor)).sorted()
}

test "a Space agrees with the plain model" (seed: u64, timer: Timer) {
  run = random_run(seed, timer, each(Capacities.all))
  var model = Model { run }
  for step in run.steps {
    model.now = step.now
    expect step.admitted == model.make(step.call)
    expect step.capacity[:plan] == capacity_now(model.run.plan.capacity, model.inside.size)
    expect step.last_set[:plan] == model.run.plan.capacity
    for group, status in step.groups {
      expect step.last_set[:group(group)] == model.run.plan.groups[group].capacity
      expect step.capacity[:group(group)]
        == capacity_now(model.run.plan.groups[group].capacity, status.inside)
      expect status.is_open == model.turns.any(turn => turn.group == group)
      expect status.inside == model.inside.count(visitor => run.group_of[visitor] == group)
      expect status.waiting == model.waiting.count(visitor => run.group_of[visitor] == group)
    }
  }
}

// Random traffic seldom has several queues go in at once, just before the plan gets a capacity.
test "a Space agrees with the model on who's next after a rush" (seed: u64) {
  var rng = random.new(seed)
  var plan = Plan<Int> { groups: [], clearing: 0s }
  for name in 0..5 {
    plan.groups.push(Group { name, patience: 0s, capacity: 1 + rng.below(5) })
    for other in 1..name { plan.compatible.push((name, other)) }
  }

  // All the rest wait for visitor 0, whose group conflicts with theirs.
  group_of = List.filled_by(40, visitor => if visitor == 0 { 0 } else { 1 + rng.below(4) })
  var space = Space<Int, Int>.new(plan), model = Model { run: Run { plan, group_of } }
  for visitor, group in group_of {
    expect space.arrive(visitor, group, model.now) == model.make(:arrive(visitor))
  }

  expect space.leave(0, model.now) == model.make(:leave(0))
  expect space.set_capacity(:plan, 1, model.now) == model.make(:set_capacity(:plan, 1))
  while model.inside.first() is some(visitor) {
    expect space.leave(visitor, model.now) == model.make(:leave(visitor))
  }
}
