# Notes

## Rules that must always hold
1. Nobody is inside together with someone from a conflicting group. That includes work that's done with a pass.
2. Nobody goes in until the full clearing time has passed since the last exit of every conflicting group, and since the end of any work that was done with its passes.
3. While my group has waiters and none of us goes in, no conflicting group has the space for more than one turn, counting one that was open or still draining when we began to wait.
4. If the occupants leave and the timer is on time, my group never has waiters with none going in for longer than README.md's limit, worked out from that plan's own times. If the plan has a capacity at any time during the wait, that limit gains the longest stay twice for each group. With a late timer, we still get in.
5. My group's turn is never closed when nobody conflicting is waiting. It lasts at least its minimum, and then for as long as we keep coming or any of us waits for a place, until someone conflicting has waited enough.
6. I'm told exactly once that I may go in, and I keep my place until I leave.
7. At a gate, a door that's due for me opens even if no other waiter runs, late by at most a quarter of my wait or 10 ms, and I don't run out my timeout in front of it. But if waiters run late, a place goes by who can use it when the gate looks.
8. A call with my pass never waits, and the call itself changes nobody else's turn.
9. There are never more inside than my group's capacity, or the plan's.
10. I never wait at an open door while there's a place that I could use, and nobody of my group who came after me goes in before me.
11. While my group lacks only a place in the whole space, no other group gets two before we get one.
12. A change of capacity never costs me my order in my group's queue, and never costs a group that's still in the line its position or the time that it has waited.
13. A refused change changes nothing. Setting a capacity to what it was last set to does only what letting time pass would do.
14. When I ask for the number that was set, I get just what the last accepted change gave, or else the plan, whoever has come or gone since.
15. The package never stops my program from being released, whichever of its calls I use, and whatever I name my groups and visitors by. There are two exceptions: code under `must not panic` can't call it, and a program with claims of its own can't name its visitors by a variant with a single case.

## Other rules
- A group may be listed as compatible with itself, or a pair listed twice. Neither changes anything.
- An occupant that stays on holds up the groups that line up behind its rivals too, even its own.
- A door that has closed stays closed if its rivals then give up, until its own group has somebody to let in, and a place for them. That begins a new turn. Anybody who's still inside counts as part of it, so a later rival waits through one turn and not two.
- A visitor that arrives at the very moment when its door is due to close waits for the next turn. It doesn't count as waiting for a place in that one.
- When groups take turns at places, a group's wait counts from its last entry, or from when it last came to have waiters if that's later. It doesn't start again when the first of them gives up, or when their door closes. Groups that go in at the same moment do so one visitor at a time, even while the plan has no capacity, and that order counts if it's then given one.
- No place is kept for a group whose door can't open yet, as during a clearing time. So a compatible group may take the last one just before.
- A chance to go in isn't kept for a waiter, who may then time out despite rule 7. One to pass a rival by joining another group's turn is lost if no waiter runs, or no place comes free, until that turn is over. One at a place is lost if no waiter runs until a group that has waited for longer can use it, or a lower capacity takes it away.
- A task with a timeout of `0s` counts as waiting for an instant, which is enough to close a conflicting turn that's past its minimum and its gap. That group's next arrival then begins a new minimum turn.
- A task that was admitted before it next ran, as on a busy core, goes in even after its timeout, and its place is taken in the meantime. A task's deadline is strict.
- A task that's canceled just as it's admitted leaves without doing its work. That counts as an exit, so a clearing time follows.
- A task that's canceled or past its deadline can still change a capacity, or ask for one.
- If a call with a pass has several faults, it names the first of these: a group that isn't in the plan (`Refusal.unknown_group`), another gate, another group, and a cancel.
- A gate of 10 groups takes about 6 KB, one of 100 about 150 KB, and one of 1,000 about 12 MB. It also keeps the memory from its busiest moment, so add up to about 150 bytes for each visitor that a group has had at once.
