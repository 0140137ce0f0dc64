# Reviews

## 2027-01-08, again, from the side of a program that imports it
**One bug found.**

### Bug: a program that imports the package can't be released
**Input.** Run `stet new app tool empty`. In app, follow README.md: run `stet add PATH_TO_THIS_FOLDER local/turns`, and grant it `may use Clock, tasks`. Make README.md's first example, unchanged, the whole of src/main.stet. Commit, and run `stet release`.

**The right answer** is a program in out/main. SPEC.md asks for "a package that other programs import", and a release is how they're shipped.

**What it did.** The release fails, and builds nothing, even with `--thorough`:
```text
deps/local.turns/gate.stet:27:18: error: unproved: This call may not satisfy a `require` clause, and `must only panic explicitly` covers it. This is in package `local/turns`. Its author needs to fix it.
```
- No caller that I tried could be released, whether or not it had a `must` line of its own. An HTTP server with a Gate gets the same error.
- A Space fails too, at other lines. With examples/bridge.stet as the app's main, importing `local/turns`, there are nine errors: at turns.stet's lines 76, 119, 121, 126, 157 (twice), 162 and 192, and visitors.stet:142. A main that only makes a `Space<Text, Int>` and calls `arrive` gets five of them.
- Nothing warns of it earlier. In the app, `stet check`, `stet run` and `stet prove` all pass. In this project, so do `stet prove --thorough`, `stet release`, and the release of each example. It shows only in a separate project.
- It used to work. README.md's example and that small Space both release with the package at 95c3c49, and both fail at b2ac277.

### What else I tried, with no bug found
- Earlier callers: 200,000 random runs against the version before capacities, and as many against the one before changes, with up to 40 groups, ties, late timers and times that go backward. Every admission and `next_change` was the same. Calls are as fast as they were before changes.
- A gate in an HTTP server on 4 cores, for 50,000 requests with dropped connections, time limits, panics and changes of capacity. No conflicting visits met, no clearing time was cut short, and nobody was left behind.
- 200,000 tasks on 4 cores that queue for 8 places, all go in at once, or all time out at once. Each took at most about a second more than its waits.
- Work that runs out of stack, a panic under an inner `with`, a wait inside a port's `within`, and a caller's Clock that's an hour off the gate's. Optionals, lists, tuples and the empty text as groups and visitors.
- The 86 tests that can run as JavaScript, and `stet prove deps` in a caller.
- A caller's own `simulate`, for 700,000 runs without crashes. A task that `sim.with_crashes` ends can keep its place at a gate that was made outside that call. I don't count that, since a real crash takes the gate with it.

## 2027-01-08, after capacities became changeable
**No bug found.** I used the package from a separate project, and tried:
- About 80 million schedules from a search that aims at the limit on a wait, with 1 to 8 groups, ties, waiters that give up, and changing capacities. Some reached the limit exactly. None passed it, or left a waiter stuck.
- Gates on the real clock: panics with unfinished cleanups, stops for CPU time and memory, calls in `as_cleanup`, timeouts from negative to 20,000 years, an empty plan, times of `forever`, and handing one place back and forth between 2 and 4 cores.
- Sizes: 200,000 tasks at one gate (0.6 s), a queue of 2 million in a Space (1.4 s), and 20 million visits and changes (14 MB). With 999 doors open, a visit to a gate takes 8 ms.
- Nine more ways to keep a pass, none of which compiles, and README.md's examples, which all work.

### For the owner to decide
README.md or NOTES.md names each of these gaps. I saw each one, and the worst is first.
1. **After a cut, `capacity` gives the number inside, and no call gives the number that was set.** So "one bench fewer" or "one more", written as asking and then setting, goes wrong with no warning. Take a plan's capacity of 4, with 4 inside and 6 waiting. Taking one away twice sets 3 both times, and 3 then go in for 2 benches. Taking two away and then adding one sets 5, and a fifth goes in at once, with 3 benches. This bears on the open question in NOTES.md: should a caller be able to ask for the number that was set?
2. **A change can stop callers that worked until then.** A call for the same group from inside a turn, with no pass and no rival, goes straight in while there's no capacity. Once another task had set the plan's to 2, two such callers each waited for a place until their timeouts. With no timeout they'd stop the gate for good.
3. **A capacity doesn't limit work with a pass.** With a capacity of 1, 50 tasks worked at once on one pass. That matters if the capacity stands for a pool's connections.
4. **At a late gate, a cut takes a place that was already due.** A waiter was due at 50 ms, while its core was busy until 110 ms. The plan's capacity was then cut from 2 to 1, with one inside, and the waiter timed out at 300 ms.
5. **A gate's memory isn't freed until its `with Gates` ends.** A million gates of two groups, each visited once, peaked at 1.2 GB. NOTES.md says about 0.8 KB each.
