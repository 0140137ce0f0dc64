// Runs random traffic through a Space with a random plan, and records what a caller would see.
import random { Rng }
import turns { Clearing, Group, GroupStatus, Plan, Scope, Space }
import ./plans

const longest_stay = 6s

const start = MonotonicTime.distant_past() + 1h

// A group's name is its index in the plan, and a visitor's is its index in `Run.group_of`.
pub type Call = arrive(Int) | leave(Int) | advance | set_capacity(Scope<Int>, Int?)

// A call, and how things stood after it.
pub data Step {
  now: MonotonicTime,
  call: Call,
  admitted: List<Int>,
  groups: List<GroupStatus>,
  capacity: Map<Scope<Int>, Int?>,
  last_set: Map<Scope<Int>, Int?>,
  next_change: MonotonicTime?,
}

pub data Run { plan: Plan<Int>, group_of: List<Int> = [], steps: List<Step> = [] }

pub fn Run.conflicts(self, a: Int, b: Int) -> Bool { plans.conflicts(@plan, a, b) }

pub fn Run.clearing(self, from: Int, to: Int) -> Duration { plans.clearing(@plan, from, to) }

// A prompt caller calls `advance` every second. A late one often skips it.
pub type Timer = prompt | late

// In a lopsided run, most times are zero, clearing outlasts patience, and a group's visitors all
// stay equally long. So a limit that's worked out from its times has little to spare.
pub table Times | zero_chance: F64 | longest_patience: Duration | longest_clearing: Duration {
  mixed         | 0.2              | 12s                        | 4s
  lopsided      | 0.75             | 1s                         | 7s
}

// Which capacities a random plan may have. Those that are `changing` begin as any of the others.
pub type Capacities = unlimited | for_groups | for_plan | for_both | changing

type Traffic {
  rng: Rng,
  space: Space<Int, Int>,
  run: Run,
  now: MonotonicTime = start,

  // How long each group's visitors stay, unless that's drawn for each visitor.
  stays: List<Duration>?,

  // When each visitor will come out, or give up. One that will wait however long isn't listed.
  leaves_at: Map<Int, MonotonicTime> = Map(),
}

// Visitors arrive for two minutes, and the run goes on for long enough that all should be through.
pub fn random_run(seed: u64, timer: Timer, capacities: Capacities, times: Times = :mixed) -> Run {
  var rng = random.new(seed)
  plan = random_plan(edit rng, times, capacities)

  // At the full rate, a small space would hardly ever be without a queue.
  load = if capacities is :unlimited { 1.0 } else { 0.1 + 0.6 * rng.float() }
  rates = plan.groups.map(_ => load * rng.float().powi(2))
  stays = if times is :lopsided {
    plan.groups.map(_ => up_to(edit rng, longest_stay, times))
  } else {
    none
  }

  change_rate = if capacities is :changing { rng.float().powi(2) } else { none }
  var traffic = Traffic { rng, space: Space.new(plan), run: Run { plan }, stays }
  for second in 0..if capacities is :unlimited { 240 } else { 10_000 } {
    if second >= 240 and traffic.is_empty() { break }
    traffic.now = start + second * 1s
    if timer is :prompt or traffic.rng.chance(0.3) { traffic.make(:advance) }
    for group, rate in rates {
      if second < 120 and traffic.rng.chance(rate) { traffic.add_visitor(group) }
    }

    if change_rate is some(rate) and traffic.rng.chance(rate) {
      (scope, capacity) = random_change(edit traffic.rng, plan.groups.size)
      traffic.make(:set_capacity(scope, capacity))
    }

    while traffic.next_to_leave() is some(visitor) {
      traffic.leaves_at.swap_remove(visitor)
      traffic.make(:leave(visitor))
    }
  }

  traffic.run
}

// Times are a few whole seconds, and are often zero, so that there are many ties.
fn up_to(edit rng: Rng, longest: Duration, times: Times = :mixed) -> Duration {
  if rng.chance(times.zero_chance) { 0s } else { rng.below(longest.seconds() + 1) * 1s }
}

pub fn random_plan(edit rng: Rng, times: Times, capacities: Capacities = :unlimited) -> Plan<Int> {
  kind = if capacities is :changing {
    Capacities.all[rng.below(Int(capacities))]
  } else {
    capacities
  }

  var plan = Plan<Int> { groups: [], clearing: up_to(edit rng, times.longest_clearing, times) }
  for name in 0..2 + rng.below(5) {
    min_turn = up_to(edit rng, 5s, times)
    gap = up_to(edit rng, 4s, times)
    patience = up_to(edit rng, times.longest_patience, times)
    is_limited = (kind is :for_groups | :for_both) and rng.chance(0.7)
    capacity = if is_limited { 1 + rng.below(3) } else { none }
    plan.groups.push(Group { name, min_turn, gap, patience, capacity })
    for other in 0..name {
      pair = if rng.chance(0.5) { (name, other) } else { (other, name) }
      if rng.chance(0.45) {
        plan.compatible.push(pair)
      } else {
        time = up_to(edit rng, times.longest_clearing, times)
        plan.clearings.push(Clearing { from: pair.0, to: pair.1, time })
      }
    }
  }

  if kind is :for_plan | :for_both { plan.capacity = 1 + rng.below(5) }
  plan
}

pub fn random_change(edit rng: Rng, group_count: Int) -> (Scope<Int>, Int?) {
  scope: Scope<Int> = if rng.chance(0.5) { :plan } else { :group(rng.below(group_count)) }
  (scope, if rng.chance(0.3) { none } else { 1 + rng.below(5) })
}

fn Traffic.add_visitor(edit self, group: Int) {
  visitor = @run.group_of.size
  @run.group_of.push(group)
  if @rng.chance(0.25) { @leaves_at[visitor] = @now + up_to(edit @rng, 10s) }
  @make(:arrive(visitor))
}

fn Traffic.is_empty(self) -> Bool {
  @run.steps.last() is some(step) and step.groups.all(group => group.inside + group.waiting == 0)
}

fn Traffic.next_to_leave(self) -> Int? {
  @leaves_at.keys().first_where(visitor => @leaves_at[visitor] <= @now)
}

fn Traffic.make(edit self, call: Call) {
  admitted = match call {
    :arrive(visitor) => @space.arrive(visitor, @run.group_of[visitor], @now)
    :leave(visitor) => @space.leave(visitor, @now)
    :advance => @space.advance(@now)
    :set_capacity(scope, capacity) => @space.set_capacity(scope, capacity, @now)
  }

  for visitor in admitted {
    stay = @stays.map(stays => stays[@run.group_of[visitor]]) else up_to(edit @rng, longest_stay)
    @leaves_at[visitor] = @now + stay
  }

  groups = @run.plan.groups.map(group => @space.group_status(group.name) else panic("declared"))
  scopes = @run.plan.groups.map(group => Scope<Int>.group(group.name)) + [:plan]
  @run.steps.push(Step {
    now: @now,
    call,
    admitted,
    groups,
    capacity: Map.of(scopes, scope => (scope, @space.capacity(scope))),
    last_set: Map.of(scopes, scope => (scope, @space.last_set_capacity(scope))),
    next_change: @space.next_change(),
  })
}
