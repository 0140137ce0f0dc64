# turns
This Stet package shares a space between groups that can't all use it at once. A one-lane bridge can carry many cars if they all go the same way, and a database can serve many queries, but not during maintenance. You say which groups may be inside together, and the package tells each visitor when to go in, so that conflicting groups never meet and each gets its turn.

Before you nest one call inside another, read [the warning about calls from inside a turn](#warning-calls-from-inside-a-turn).

## How turns work
A **visitor** is one user of the space, such as a car or a query, and it belongs to one **group**. Two groups are **compatible** if they may be inside together. Otherwise they **conflict**, and each is the other's **rival**.

Each group has its own **door**. A group's **turn** begins when its door opens, and its visitors then go in as they arrive. The door stays open for as long as no rival is waiting. Once one is, three times decide when it closes.
- The door stays open for at least the group's **minimum turn**.
- After that, it closes when none of the group has gone in for a while, which is called the group's **gap**.
- A steady stream of visitors leaves no gap. So after the minimum turn, the door also closes when a rival has waited as long as that rival's **patience**.

Nobody is thrown out. The group **drains**, which means that those inside finish while newcomers wait, and its turn ends when the last has left. A **clearing time** then passes before a rival goes in. Groups that are waiting at closed doors form a **line**, in the order that they began to wait.

You can also give a group, or the whole space, a **capacity**, which is the most visitors that may be inside. A visitor then needs a free **place** as well as an open door.

You write the groups, their times and any capacities in a **plan**.

## Getting started
A **Gate** follows a plan, and makes each of your tasks wait for its turn. To try one, make a project, add the package, and let it use the clock and tasks.
```sh
stet new app tool empty
cd app
stet add PATH_TO_THIS_FOLDER local/turns
echo '  may use Clock, tasks' >> package.stet
```
Put this in src/main.stet, and run it with `stet run`.
```stet
import local/turns { Group, Plan }
import local/turns/gate { Gate, GateTable, Gates }

type Use = reads | writes | maintenance

const plan = Plan<Use> {
  groups: [
    Group { name: :reads, min_turn: 2s, gap: 500ms, patience: 1s },
    Group { name: :writes, min_turn: 2s, gap: 500ms, patience: 1s },
    Group { name: :maintenance, patience: 30s },
  ],
  compatible: [(:reads, :writes)],
  clearing: 100ms,
}

fn main() {
  with Gates = GateTable.new() {
    database = Gate.new(plan)
    database.with_turn(:reads, () => Console.print("reading"))
    database.with_turn(:maintenance, timeout: 1m, () => Console.print("alone, 2 s later"))
  }
}
```
It prints `reading` at once. It prints `alone, 2 s later` when the minimum turn for reads is over.

`with_turn` waits for the group's turn and for a place, does the work, and leaves however the work ends, even by a panic. Its place then goes to the next waiter. It fails with a `tasks.CancelReason` if the wait is canceled, or lasts longer than `timeout` or the task's deadline allows.

`with Gates` holds the state of the gates that are made under it, so put one such block around all the tasks and cores that share a gate. There's a longer demo in examples/database.stet.

## Warning: calls from inside a turn
A gate can't tell who is calling. So **a call from inside a turn at the same gate is a new visitor, and may wait for its own caller to leave.** That can happen even for the same group, since a rival may have closed its door. Where there's a capacity, **it may wait for its own caller's place, even with no rival.** With no timeout, that stops the gate for good.

Give such a call a **pass**, which shows that it's part of a visit that's already under way. `with_pass` is like `with_turn`, but it lends its work a pass, and can be given one. So one helper serves callers inside a turn and outside one. You can add this example and the later ones to the program above, with their `import` lines at its top.
```stet
import local/turns/gate { Pass }

fn count_orders(database: Gate<Use>, pass: read Pass? = none) -> Int {
  database.with_pass(:reads, pass, _ => 42)
}

fn report(database: Gate<Use>) {
  before = count_orders(database)  // This waits for a turn of its own.
  database.with_pass(:reads, pass => {
    after = count_orders(database, pass)  // This goes straight in.
    Console.print("{after - before} new orders")
  })
}
```
- A call with the pass does its work at once, even if the door has closed, and whatever its `timeout`. That holds at any depth, and in tasks that the work starts. A task that's canceled or past its deadline still fails without working.
- It's part of the outer visit. It takes no place, doesn't extend or reopen a turn, isn't counted among those inside, and has no exit of its own. So a capacity doesn't limit how many tasks work with one pass.
- At another gate, or for any other group of the plan, even a compatible one, it fails at once with a `WrongPass` that says which, and changes nothing.
- Code that would keep a pass after its visit doesn't compile. That's why the work's result has to own its data, as a Text does and a Str doesn't.

## Writing a plan
| Field | Meaning |
|-|-|
| A group's `name` | This is what you call the group, such as a case of your own variant or a Text. |
| A group's `min_turn` | Its door stays open at least this long, even if the space is empty or a rival's patience has run out. The default is 0s. |
| A group's `gap` | After that, its door stays open until nobody has gone in for this long, and none of the group is waiting for a place. The default is 0s. |
| A group's `patience` | Once it has waited this long, arrivals no longer extend a conflicting turn. It may still wait for minimum turns, draining, clearing and the groups ahead of it. |
| A group's `capacity` | At most this many of its visitors may be inside. The default is no limit. |
| `compatible` | These pairs may be inside together. Any other two groups conflict. |
| `clearing` | This long has to pass from a group's last exit until a conflicting one may go in. |
| `clearings` | These are exceptions to `clearing`, each for one direction, as in `Clearing { from: :maintenance, to: :writes, time: 5s }`. |
| `capacity` | At most this many may be inside, of all groups together. The default is no limit. |

`new` fails with a `BadPlan` that points to a negative time, a capacity below 1, an unknown or repeated group, or a clearing that's repeated or is between groups that don't conflict.

Both kinds of capacity apply. This plan lets in 20 queries at a time, of which at most 4 are writes:
```stet
const limited_plan = Plan<Use> {
  groups: [
    Group { name: :reads, min_turn: 2s, gap: 500ms, patience: 1s },
    Group { name: :writes, min_turn: 2s, gap: 500ms, patience: 1s, capacity: 4 },
    Group { name: :maintenance, patience: 30s, capacity: 1 },
  ],
  compatible: [(:reads, :writes)],
  clearing: 100ms,
  capacity: 20,
}
```

## Without tasks: Space
For your own event loop or a simulation, use a **Space**, which makes the decisions behind every gate. It reads no clock, never waits and needs no `may use` line. You name each visitor with a value of your own, and give each call the time. There's a longer demo in examples/bridge.stet.
```stet
import local/turns { Space }

test "maintenance follows the last exit" {
  var space = Space<Use, Text>.new(plan)
  start = Clock.monotonic()
  expect space.arrive("report", :reads, start) == ["report"]
  expect space.arrive("vacuum", :maintenance, start + 1s) == []
  expect space.leave("report", start + 5s) == []
  expect space.next_change() == start + 5100ms
  expect space.advance(start + 5100ms) == ["vacuum"]
}
```

| Call | What it does |
|-|-|
| `arrive(visitor, group, now)` | It adds a visitor, and fails if the group is unknown or the visitor is already here. |
| `leave(visitor, now)` | It removes a visitor that has come out or has given up waiting, and fails if the visitor isn't here. |
| `advance(now)` | It lets time pass. |
| `next_change()` | It says when to call `advance`, if at all. Ask again after each call that changes the space. |
| `status(visitor)` | It returns `:absent`, `:waiting` or `:inside`. |
| `group_status(group)` | It says whether the door is open, and how many are inside and waiting. A Gate has this too. |

The first three return **everyone who may now go in**, in the order that they arrived, and that may include other groups' waiters. If you call `advance` late, the next turn starts late and is still whole. A time that's earlier than the last one counts as the last one.

## Changing a capacity
A Gate and a Space both have three calls about capacities. Each takes a **scope**, which is `:plan` for the whole space or `:group(name)` for one group. In all three, `none` means no limit.
- `set_capacity` sets a capacity, even where there was none. At a Space it also takes the time, and returns everyone who may now go in, as `advance` does.
- `last_set_capacity` gives the **number set**, which is the plan's own until a change is accepted.
- `capacity` says what the capacity now is. That's the number set, or the number inside while that's more.

Asking doesn't wait and changes nothing, and it fails with `:unknown_group` for a group that isn't in the plan.
```stet
fn resize_pool(database: Gate<Use>) {
  database.set_capacity(:plan, 40)
  database.set_capacity(:group(:writes), none)
}

test "a larger capacity admits waiters, and a smaller one comes down as visitors leave" {
  var space = Space<Use, Text>.new(limited_plan)
  start = Clock.monotonic()
  expect space.arrive("vacuum", :maintenance, start) == ["vacuum"]
  expect space.arrive("reindex", :maintenance, start) == []
  expect space.set_capacity(:group(:maintenance), 2, start + 1s) == ["reindex"]

  expect space.set_capacity(:group(:maintenance), 1, start + 2s) == []
  expect space.capacity(:group(:maintenance)) == 2  // Both are still inside.
  expect space.last_set_capacity(:group(:maintenance)) == 1
  expect space.leave("vacuum", start + 3s) == []
  expect space.capacity(:group(:maintenance)) == 1
}
```
- **A capacity never falls below the number inside,** since nobody is thrown out. If you set it lower, it comes down as they leave, and lets nobody in meanwhile. So if the places stand for a test rig's benches, wait until `capacity` gives your number before you take a bench away.
- **A change can stop callers that worked until then.** A call from inside a turn with no pass needs a place of its own, even for the same group and with no rival. If two tasks make such calls and the capacity is now 2, both wait until their timeouts, or for good if they have none. So give those calls [the pass](#warning-calls-from-inside-a-turn) before you set or lower a capacity.
- New places are given out just as freed ones are. A change isn't an exit, so it starts no clearing time. Waiters keep their order, and a group that's still in the line keeps its position and the time that it has waited.
- At a gate, any task may make a change, even from inside a turn. The call doesn't wait, and wakes those that it admits. Other gates with the same plan are unaffected.
- A change fails with a `CapacityRefusal`, which is `:unknown_group` or else `:capacity_below_one`. It then changes nothing, and doesn't let time pass.

For "one bench fewer" or "one more", start from `last_set_capacity`. Starting from `capacity` would undo a cut that's still coming down.
```stet
fn one_bench_fewer(rig: Gate<Use>) {
  if rig.last_set_capacity(:plan) is some(benches) { rig.set_capacity(:plan, benches - 1) }
}
```
**Asking and setting are two calls,** so two tasks that both resize have to take turns themselves, or one's change may be lost. A second gate with a capacity of 1 will do for that.

## What's proved
`Space.new` accepts just the plans that have none of the faults listed above. It gives a space with the plan's capacities, no visitors, open doors or past exits, and its clock at the earliest time.

The rules below hold for a Space with any such plan, and any calls, including changes of capacity, at any times before `MonotonicTime.distant_future()`. They're proved with Texts for groups and Ints for visitors. The name after a rule is its proof in proved.stet.

**Who is inside**
- Visitors of conflicting groups are never inside together (`never_together`).
- After any exit, nobody conflicting is inside until the full clearing time has passed (`clears_after_exit`).

**Capacities**
- No call leaves more inside than the number set, for a group or for the whole space, unless that many were inside already (`never_overfull`).
- `capacity` gives the number set, or the number inside while that's more (`tells_capacity`).
- The plan's own capacity is kept until a change to it is accepted. `last_set_capacity` gives just what the last accepted change set, or else what the plan gave, whoever has come or gone since (`keeps_plan_until_changed`).
- Setting a capacity to what it was last set to does exactly what `advance` does (`same_capacity_only_advances`).

**Turns**
- A door never closes when nobody conflicting is waiting (`stays_open`).
- It stays open for its minimum turn, and then closes in just two cases. One is that a conflicting group has waited out its patience. The other is that a conflicting group is waiting, the gap has passed since the last entry, and none of the door's own group is waiting for a place (`ends_on_time`, `patience_ends_a_turn`).
- Until it closes, each arrival of its group goes straight in if there's a place (`open_door_admits`).
- Turns, gaps and waits are timed from the calls that began them (`keeps_true_times`).

**Waiting**
- Nobody waits at an open door unless a capacity is reached (`uses_every_place`).
- A group that has a place is kept waiting only by a conflicting one that's inside, has its door open, is still clearing, is ahead of it in the line, or is waiting for it to drain (`waits_only_for_a_reason`).
- Nobody is inside while an earlier visitor of its group is waiting (`keeps_order`).
- While a group has waiters and none goes in, each conflicting group gets at most one turn, counting one that was open or still draining when the wait began (`one_turn_per_wait`).
- While only the plan's capacity keeps a group out, no other group gets two places before it gets one (`one_place_per_wait`). This is proved for a group that needn't overtake a rival in the line. If one call gives out several places, as a change may, it's proved only for the group's first. That the rest are shared evenly is only tested.

**The timer**
- `next_change` is never early, late or missing. From that time on, `advance` admits somebody or closes a door, and before it, `advance` does neither (`next_change_is_exact`).
- If somebody is waiting and nobody is inside, `next_change` gives a time that's no further off than the plan's longest minimum turn, gap or clearing time, provided that this much is left on the clock (`never_stalls`).

**Each call.** These are claimed in turns.stet, on Space and its methods.
- Each call returns exactly the visitors that it admitted, once each, and moves nobody else. A call that's refused changes nothing.
- A group joins the line at its end. It keeps its position, and the time that it has waited, until its door opens or it has no waiters. But if it's draining, it goes to the end again when its last visitor leaves.
- A change is refused just for an unknown group or else a capacity below 1, and says which. Otherwise it sets only the capacity that it names, and starts no clearing time.
- `capacity` and `last_set_capacity` are refused just for an unknown group.

The proofs don't add these rules up to a limit on a wait, and can't make a caller call `advance` on time.

Of a Gate's own part, just one thing is proved, in gate.stet: a call with a pass neither waits nor touches any gate's state, apart from what its work does.

## What's only tested
- Every waiter gets in, within [the limit on a wait](#the-limit-on-a-wait). Random traffic is held to the limit for its own plan and stays.
- Groups go, places are given and visitors are returned in [the exact order](#who-goes-next) that this page describes. That includes a group that overtakes a rival to join a compatible turn, and its share of places. Random traffic is compared with a plain model, and checked against the rules from a caller's side.
- `new`, `arrive` and `leave` name the right fault when they fail, and `group_status` gives exact counts.
- A call's [cost](#time-and-memory) grows as described below. test/many_groups.stet times plans with 1,000 groups, and test/long_queue.stet a queue of 200,000.
- The rest of a Gate's own part is only tested: giving its plan and its changes to a Space, waking tasks, timeouts, cancels, `group_status`, `capacity`, `last_set_capacity`, and leaving after a failure or a panic. On random plans, with and without capacities and changes, tasks have to go in and give up at just the times that a Space gives. Other tests have callers race on several tasks and cores, or wait beside a busy core, and test/real_cores.stet does both on the real clock. One holds a waiter up past its timeout at each of its steps.
- The right calls with a pass do their work, and the others are refused. Random callers' helpers have to go in at once, and change nobody's times. test/real_cores.stet shares one pass between cores.
- A pass can't be kept. test/kept_passes.sh has the compiler refuse each way that we know of.
- A program that uses the package can be released, within the [limits](#limits) below. test/releases.sh releases the first examples of a Gate and a Space and both demos as separate projects, and one that makes every call with nine kinds of name. It also checks that such a release has none of the package's claims to prove, so that no type can make that fail.

## Details and rare cases

### Who goes next
A turn is under way until its door has closed and its last visitor has left. So a group that begins to wait while a conflicting group has anybody inside goes before that group's next turn, even if that group's new waiters came first. Their patience still counts from when they began to wait.

Otherwise groups go in the order that they began to wait, and at equal times the order of the calls decides. All of a group's waiters that have a place go in together. A group may overtake a conflicting one in order to join a turn that's keeping that one out anyway, but not if it has already had the space during that one's wait.

A group's visitors go in in the order that they arrived, each as soon as its door is open and there's a place. Until then they count as waiting, and may give up.
- A door opens only when its first waiter has a place, and its group keeps its position in the line until then. The free places are then filled, even if the door closes at once.
- Groups take turns at places, one visitor at a time. Of those that could use a free place, whether their door is open or could open, it goes to the one that has had waiters for longest with none going in.
- A gap doesn't end a turn while any of its group is waiting for a place, but a rival's patience does, after the minimum. A place that's freed just as a door is due to close comes too late for that turn.
- Those who are left outside keep their order for the next turn. For the line and for its patience, their group begins to wait when its door closes.

### The limit on a wait
There's a limit on how long a group has waiters with none going in, if those inside leave and `advance` is called on time. A **stay** is the time that one visitor spends inside.
- The limit is one rotation, plus the larger of the plan's largest patience and its longest clearing time. A rotation is the sum, over the groups, of each one's own minimum turn, longest stay and longest clearing time after it. The groups' own capacities add nothing.
- If the plan has a capacity at any time during the wait, add the longest stay of any group, **twice for each group**. Once is enough from when a group's door is closed. But it may first wait at its open door while each of the others takes a place, and see that door close before it gets one.
- Someone further back in a queue moves up by at least one in each such time. So with n of its own group ahead, a visitor waits at most n + 1 times the limit, and may sit through several turns of each rival. Nothing limits a queue's length, so give it a timeout. With no capacities, all go in together, and the limit holds for each visitor.

### Time and memory
A call's cost grows with the square of the number of groups, and with how many it admits, but hardly at all with how many visitors are waiting, even when one in the middle gives up. If the plan has a capacity, each visitor that it admits costs one more look at each group. With every group in conflict and waiting, we measured about 0.1 µs for 2 groups, 1 µs for 16, and up to 4 ms for 1,000. With one group and a queue of 200,000, it's still about 0.1 µs.

A gate's memory is only freed when its `with Gates` block ends, so a program that makes a gate for each request keeps growing. Plan for about 1.5 KB for a quiet gate of two groups. NOTES.md has figures for others.

### Busy cores
A gate has no task of its own, so one of its waiters keeps time for the rest. If that one's core is busy, a task on another core opens its own door, late by at most a quarter of its wait or 10 ms. It doesn't run out its `timeout` at a door that's due. But while no waiter runs at all, a brief chance to go in can be lost. NOTES.md says when, and has the other rare cases.

### Limits
- Code under `must not panic` can't call the package, which has counters and explicit panics. `must only panic explicitly` is fine.
- A program that has claims of its own proves some of the package's again for its types, so its first release can take about a minute. It can't be released if it names its visitors by a variant with a single case. Every other type that we tried works, including `()`.
- Using a gate under another `with Gates` is only caught at run time, by a panic. A call with a pass doesn't need the `Gates`, so it isn't checked.
- `MonotonicTime.distant_future()` never comes, so nothing that falls due at or after it happens.
