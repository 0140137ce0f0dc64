# Reviews

## 2027-01-08, after capacities became changeable
**No bug found.** I used the package from a separate project, and tried:
- About 80 million schedules from a search that aims at the limit on a wait, with 1 to 8 groups, ties, waiters that give up, and changing capacities. Some reached the limit exactly. None passed it, or left a waiter stuck.
- Gates on the real clock: panics with unfinished cleanups, stops for CPU time and memory, calls in `as_cleanup`, timeouts from negative to 20,000 years, an empty plan, times of `forever`, and handing one place back and forth between 2 and 4 cores.
- Sizes: 200,000 tasks at one gate (0.6 s), a queue of 2 million in a Space (1.4 s), and 20 million visits and changes (14 MB). With 999 doors open, a visit to a gate takes 8 ms.
- Nine more ways to keep a pass, none of which compiles, and README.md's examples, which all work.

### For the owner to decide
README.md or NOTES.md names each of these gaps. I saw each one, and the worst is first.
1. **After a cut, `capacity` gives the number inside, and no call gives the number that was set.** So "one bench fewer" or "one more", written as asking and then setting, goes wrong with no warning. Take a plan's capacity of 4, with 4 inside and 6 waiting. Taking one away twice sets 3 both times, and 3 then go in for 2 benches. Taking two away and then adding one sets 5, and a fifth goes in at once, with 3 benches. This bears on the open question in NOTES.md: should a caller be able to ask for the number that was set?
2. **A change can stop callers that worked until then.** A call for the same group from inside a turn, with no pass and no rival, goes straight in while there's no capacity. Once another task had set the plan's to 2, two such callers each waited for a place until their timeouts. With no timeout they'd stop the gate for good.
3. **A capacity doesn't limit work with a pass.** With a capacity of 1, 50 tasks worked at once on one pass. That matters if the capacity stands for a pool's connections.
4. **At a late gate, a cut takes a place that was already due.** A waiter was due at 50 ms, while its core was busy until 110 ms. The plan's capacity was then cut from 2 to 1, with one inside, and the waiter timed out at 300 ms.
5. **A gate's memory isn't freed until its `with Gates` ends.** A million gates of two groups, each visited once, peaked at 1.2 GB. NOTES.md says about 0.8 KB each.
