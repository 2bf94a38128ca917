# Reviews

## 2027-01-09, at e212e40
I found no bug in the package's code, and one small one in an example in README.md.

### What I tried
All of it ran in built programs outside the package, on the real clock.
- 200,000 exact copies of the shortest length that README.md promises, at delays from 0 to 16,320, in either direction, inverted or not, and across windows' ends. Every one failed its source.
- Steady biases from 0 to 100 percent. Whatever came out was even, with no duplicates.
- 40 races on four cores between the driver, an operator and ten reading tasks, half of whose reads had `fail_in_outage` and no timeout. In about 150,000 reads, none hung, and no traced bytes came twice or from before a flush.
- About 1,700 readers stopped in mid-read by a CPU limit, and one by a memory limit. None left a request behind.
- Boards of 0, 1 and 256 sources, capacities from 0 to 2^56, reads of 0 and 2^56 bytes, extreme reader numbers, a negative timeout, and crowds of up to 200,000 requests.

### Bugs
1. **README.md's `break_up_pairs` retires a mended source again.**
   - Input: on the board [50, 50] with seed 1, source 1 follows source 0 by 16 samples until capture 3,200, and is sound after that. Call `break_up_pairs()` every 10 ms for 1 s, which retires source 1 with 3 failures. Then call `Pool.reinstate(1)`, as README.md says to once a source is mended, and 30 ms later call `break_up_pairs()` again.
   - Right answer: source 1 stays in use. The example is for a pair that keeps failing, and this source hasn't failed since it was reinstated. Without that last call, it becomes healthy.
   - What happened: it was retired again, with no message, and still with 3 failures.

### For the owner to decide
These are gaps that README.md or NOTES.md names or implies, and that could hurt a user. The worst is first. The byte counts are for 2,000 rounds.
1. **Should a source that repeats from further back be caught?** One with an exact period of 20,480 samples stayed healthy, and gave 833,511 bytes that were about 2,100 over and over. One that replays the same 81,920 samples after each restart, and then sticks, passed probation every time, and 93% of its 93,954 bytes were repeats. So restarting a source can itself hand out the same keys again.
2. **Should a bias that alternates be caught?** A source with 60% ones in its even samples and 40% in its odd ones never failed. Its output had 56.1% ones, and one byte value came 5 times as often as it should. With 60% and 50%, it had 53.1% ones. README.md only promises to remove a steady bias, but rule 5 in NOTES.md doesn't say "steady".
3. **Should a noisy copy beyond the lags be caught?** A follower 17 samples behind, with a quarter of its samples flipped, never failed, and readers got the bytes of both sources. With a tenth flipped, the pair still gave 103,911 bytes between failures. A noisy period of 33 passes in the same way.
4. **Is a crowd's failing in an outage quick enough?** README.md's 1.3 s is for readers who had waited 1 s, and it grows with the wait. When 20,000 readers had each asked for 1 MB, the last failed 4.7 s after the outage began if they'd waited 5 s, and 9.5 s after if they'd waited 20 s. With no outage and a timeout of 5 s, the last timed out after 9.6 s. 2,000 readers took 0.14 s.
5. **Should the pool limit a request's size?** One read of 2^40 bytes took the program to 325 MB in its 5 s, and nothing else bounds that. Meanwhile, once the spare bytes were gone, every read with a timeout of `0s` was refused, though the board was sound.
6. **Should `fail_in_outage` refuse a read that the spare bytes complete?** With the driver stopped, such a read got its 32 bytes. This is the open question in NOTES.md.

### What README.md called proved
In a scratch copy I planted these six slips together, and `stet prove` passed all 240 claims. Each one alone fails the tests, so README.md now lists those parts as only tested.
- A flush replaces the bytes of a filled read with zeros.
- The pool doesn't tell a later run's driver of its retirements.
- `Pool.reinstate` reinstates the wrong number.
- The polls that `run` makes never switch a failed source off.
- The search for copies looks at the wrong samples when they span two words.
- A source that's stuck from the start is never restarted.
