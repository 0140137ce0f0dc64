# Notes

## Open questions about the spec
- **Does rule 16 have to cover every proof that a caller asks for?** It doesn't in two cases. One is code under `must not panic`, which can't call the package. The other is a program that has claims of its own, and names a Space's visitors by a variant with a single case, so that it can only ever have one visitor. Its release proves `Visitors.admit` again, and the prover can't show that two equal values of that type have the same status. Naming that visitor by `()` or an Int works.

## Rules that must always hold
1. Nobody is inside together with someone from a conflicting group.
2. Nobody goes in until the full clearing time has passed since the last exit of every conflicting group.
3. While my group has waiters and none of us goes in, no conflicting group has the space for more than one turn, counting one that was open or still draining when we began to wait.
4. If the occupants leave and the timer is on time, my group never has waiters with none going in for longer than README.md's limit, worked out from that plan's own times. If the plan has a capacity at any time during the wait, that limit gains the longest stay twice for each group. With a late timer, we still get in.
5. My group's turn is never closed when nobody conflicting is waiting.
6. My group's turn lasts at least its minimum, and then for as long as we keep coming or any of us waits for a place, until someone conflicting has waited enough.
7. I'm told exactly once that I may go in, and I keep my place until I leave.
8. At a gate, a door that's due for me opens even if no other waiter runs, late by at most a quarter of my wait or 10 ms, and I don't run out my timeout in front of it. But if waiters run late, a place goes by who can use it when the gate looks.
9. A call with my pass never waits, and the call itself changes nobody else's turn.
10. Work that's done with a pass is never inside with a conflicting group, and the full clearing time follows it.
11. There are never more inside than my group's capacity, or the plan's.
12. I never wait at an open door while there's a place that I could use, and nobody of my group who came after me goes in before me.
13. While my group lacks only a place in the whole space, no other group gets two before we get one.
14. A change of capacity never costs me my order in my group's queue, and never costs a group that's still in the line its position or the time that it has waited.
15. A refused change changes nothing. Setting a capacity to what it was last set to does only what letting time pass would do.
16. The package never stops my program from being released, whichever of its calls I use, and whatever I name my groups and visitors by.
17. When I ask for the number that was set, I get just what the last accepted change gave, or else the plan, whoever has come or gone since.

## Other rules
- A minimum turn beats patience, even if the space is empty for most of it.
- Nobody is thrown out, so the groups that conflict with an occupant wait for as long as it stays. So do those that line up behind them, even the occupant's own group.
- A group keeps its position in the line, and the time that it has waited, until its door opens or it has no waiters, even if the first of them gives up. While it's still draining, though, every conflicting group that begins to wait goes ahead of it.
- A chance to pass a rival by joining another group's turn is lost if no waiter runs until that turn is over. Rule 8 doesn't cover it, so the waiter then goes after the rival, and may time out.
- That chance is also lost if no place comes free until that turn is over.
- If no waiter runs once my door is due, my place may go to a group that has waited for longer and has become due since, or be taken away by a lower capacity. My door is then no longer due, and I may time out.
- When groups take turns at places, a group's wait counts from its last entry, or from when it last came to have waiters if that's later. It doesn't start again when the first of them gives up, or when their door closes. Groups that go in at the same moment do so one visitor at a time, even while the plan has no capacity, and that order counts if it's then given one.
- No place is kept for a group whose door can't open yet, as during a clearing time. So a compatible group may take the last one just before.
- A visitor that arrives at the very moment when its door is due to close waits for the next turn. It doesn't count as waiting for a place in that one.
- A door that has closed stays closed if its rivals then give up, until its own group has somebody to let in, and a place for them. That begins a new turn. Anybody who's still inside counts as part of it, so a later rival waits through one turn and not two.
- A group may be listed as compatible with itself, or a pair listed twice. Neither changes anything.
- `MonotonicTime.distant_future()` never comes: nothing that falls due at or after it happens.
- A task that's canceled just as it's admitted leaves without doing its work. That counts as an exit, so a clearing time follows.
- A gate lasts as long as its `with Gates`, so a program that makes one for each request keeps growing. Plan for about 1.5 KB for a gate of two groups: a million peaked at 1.2 GB with one visit each, and at 1.5 GB with a visit from each group and every Gate kept in a list. One of 10 groups takes about 6 KB, one of 100 about 150 KB, and one of 1,000 about 12 MB.
- A gate also keeps the memory from its busiest moment, so add up to about 150 bytes for each visitor that a group has had at once.
- A task with a timeout of `0s` counts as waiting for an instant, which is enough to close a conflicting turn that's past its minimum and its gap. That group's next arrival then begins a new minimum turn.
- A task that was admitted before it next ran, as on a busy core, goes in even after its timeout, and its place is taken in the meantime. A task's deadline is strict.
- If a call with a pass has several faults, it names the first of these: a group that isn't in the plan (`Refusal.unknown_group`), another gate, another group, and a cancel.
- A task that's canceled or past its deadline can still change a capacity, or ask for one.
