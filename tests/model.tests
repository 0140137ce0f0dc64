// A slow, plain version of the rules, which calls none of the package's code. It keeps a real line
// and a list of every exit, and asks what may happen now without working out when.
import ./traffic { Call, Run, Timer, random_run }

data Turn { group: Int, began: MonotonicTime, last_entry: MonotonicTime }

// `turns_seen` has the groups that had anybody inside when the wait began, or have closed since.
data Wait { group: Int, began: MonotonicTime, turns_seen: List<Int> }

type Model {
  run: Run,
  now: MonotonicTime = MonotonicTime.distant_past(),
  waiting: List<Int> = [],
  inside: List<Int> = [],
  exits: List<(Int, MonotonicTime)> = [],
  turns: List<Turn> = [],
  line: List<Wait> = [],
}

fn Model.is_over(self, turn: Turn) -> Bool {
  settings = @run.plan.groups[turn.group]
  rivals = @line.filter(wait => @run.conflicts(turn.group, wait.group))
  has_gap = @now - turn.last_entry >= settings.gap
  @now - turn.began >= settings.min_turn
    and rivals.any(wait => has_gap or @now - wait.began >= @run.plan.groups[wait.group].patience)
}

fn Model.has_open_rival(self, group: Int) -> Bool {
  @turns.any(turn => @run.conflicts(turn.group, group))
}

fn Model.may_begin(self, position: Int) -> Bool {
  own = @line[position]
  group = own.group
  rivals = @line.filter(wait => @run.conflicts(wait.group, group))
  ahead = @line[..position].filter(wait => rivals.has(wait) and not own.turns_seen.has(wait.group))
  exits = @exits.filter(((rival, _)) => @run.conflicts(rival, group))
  not @has_open_rival(group)
    and not @inside.any(visitor => @run.conflicts(@run.group_of[visitor], group))
    and exits.all(((rival, time)) => @now - time >= @run.clearing(rival, group))
    and not rivals.any(wait => wait.turns_seen.has(group))
    and ahead.all(wait => @has_open_rival(wait.group))
}

fn Model.end_turn_if_over(edit self, group: Int) {
  position = @turns.find_where(turn => turn.group == group and @is_over(turn)) else return
  _ = @turns.remove(position)
  for edit wait in @line { wait.turns_seen.push(group) }
}

fn Model.end_turns(edit self) {
  for group in 0..@run.plan.groups.size { @end_turn_if_over(group) }
}

fn Model.let_in(edit self, group: Int) {
  @inside.extend(@waiting.filter(visitor => @run.group_of[visitor] == group))
  @waiting = @waiting.filter(visitor => @run.group_of[visitor] != group)
}

fn Model.arrive(edit self, visitor: Int) {
  group = @run.group_of[visitor]
  @waiting.push(visitor)
  @end_turn_if_over(group)
  if @turns.find_where(turn => turn.group == group) is some(position) {
    @turns[position].last_entry = @now
    @let_in(group)
  } else if not @line.any(wait => wait.group == group) {
    @line.push(Wait { group, began: @now, turns_seen: @inside.map(other => @run.group_of[other]) })
  }
}

fn Model.leave(edit self, visitor: Int) {
  if @inside.has(visitor) { @exits.push((@run.group_of[visitor], @now)) }
  @inside.retain(other => other != visitor)
  @waiting.retain(other => other != visitor)
  @line = @line.filter(wait => @waiting.any(other => @run.group_of[other] == wait.group))
}

// Returns the visitors that the call admits.
fn Model.make(edit self, call: Call) -> List<Int> {
  was_inside = copy @inside
  match call {
    :arrive(visitor) => @arrive(visitor)
    :leave(visitor) => @leave(visitor)
    :advance => {}
  }

  @end_turns()
  var position = 0
  while position < @line.size {
    if @may_begin(position) {
      group = @line.remove(position).group
      @turns.push(Turn { group, began: @now, last_entry: @now })
      @let_in(group)
      position = 0
    } else {
      position += 1
    }
  }

  @end_turns()
  @inside.filter(visitor => not was_inside.has(visitor)).sorted()
}

test "a Space agrees with the plain model" (seed: u64, timer: Timer) {
  run = random_run(seed, timer)
  var model = Model { run }
  for step in run.steps {
    model.now = step.now
    expect step.admitted == model.make(step.call)
    for group, status in step.groups {
      expect status.is_open == model.turns.any(turn => turn.group == group)
      expect status.inside == model.inside.count(visitor => run.group_of[visitor] == group)
      expect status.waiting == model.waiting.count(visitor => run.group_of[visitor] == group)
    }
  }
}
