# Notes

## Open questions about the spec
- **Which wins, a minimum turn or someone who has waited enough?** The minimum turn does, even if the space is empty for most of it.
- **What if an occupant never leaves?** Nobody is thrown out, so the groups that conflict with it wait for as long as it stays.

## Rules that must always hold
1. Nobody is inside together with someone from a conflicting group.
2. Nobody goes in until the full clearing time has passed since the last exit of every conflicting group.
3. While my group waits, no conflicting group has the space for more than one turn, counting one that was open or still draining when we began to wait.
4. If the occupants leave and the timer is on time, no wait is longer than README.md's limit, worked out from that plan's own times. With a late timer, we still get in.
5. My group's turn is never closed when nobody conflicting is waiting.
6. My group's turn lasts at least its minimum, and then for as long as we keep coming, until someone conflicting has waited enough.
7. I'm told exactly once that I may go in, and I keep my place until I leave.

## Other rules
- A group keeps its place in the line, and the time that it has waited, for as long as it has any waiters, even if the first of them gives up. While it's still draining, though, every conflicting group that begins to wait goes ahead of it.
- A visitor that arrives at the very moment when its door is due to close waits for the next turn.
- A door that has closed stays closed if its rivals then give up, until its own group has somebody to let in. That begins a new turn. Anybody who's still inside counts as part of it, so a later rival waits through one turn and not two.
- A group may be listed as compatible with itself, or a pair listed twice. Neither changes anything.
- `MonotonicTime.distant_future()` never comes: nothing that falls due at or after it happens.
- A task that's canceled just as it's admitted leaves without doing its work. That counts as an exit, so a clearing time follows.
- A task whose timeout is `0s` waits for an instant, which is enough to close a conflicting turn that's past its minimum and its gap.
