# Reviews

## 2027-01-09, at e212e40
I found no bug in the package's code, and one small one in an example in README.md.

### What I tried
All of it ran in built programs outside the package, on the real clock.
- 200,000 exact copies of the shortest length that README.md promises, at delays from 0 to 16,320, in either direction, inverted or not, and across windows' ends. Every one failed its source.
- Steady biases from 0 to 100 percent. Whatever came out was even, with no duplicates.
- 40 races on four cores between the driver, an operator and ten reading tasks, half of whose reads had `fail_in_outage` and no timeout. In about 150,000 reads, none hung, and no traced bytes came twice or from before a flush.
- About 1,700 readers stopped in mid-read by a CPU limit, and one by a memory limit. None left a request behind.
- Boards of 0, 1 and 256 sources, capacities from 0 to 2^56, reads of 0 and 2^56 bytes, extreme reader numbers, a negative timeout, and crowds of up to 200,000 requests.

### Bugs
1. **README.md's `break_up_pairs` retires a mended source again.**
   - Input: on the board [50, 50] with seed 1, source 1 follows source 0 by 16 samples until capture 3,200, and is sound after that. Call `break_up_pairs()` every 10 ms for 1 s, which retires source 1 with 3 failures. Then call `Pool.reinstate(1)`, as README.md says to once a source is mended, and 30 ms later call `break_up_pairs()` again.
   - Right answer: source 1 stays in use. The example is for a pair that keeps failing, and this source hasn't failed since it was reinstated. Without that last call, it becomes healthy.
   - What happened: it was retired again, with no message, and still with 3 failures.

### For the owner to decide
These are gaps that README.md or NOTES.md names or implies, and that could hurt a user. The worst is first. The byte counts are for 2,000 rounds.
1. **Should a source that repeats from further back be caught?** One with an exact period of 20,480 samples stayed healthy, and gave 833,511 bytes that were about 2,100 over and over. One that replays the same 81,920 samples after each restart, and then sticks, passed probation every time, and 93% of its 93,954 bytes were repeats. So restarting a source can itself hand out the same keys again.
2. **Should a bias that alternates be caught?** A source with 60% ones in its even samples and 40% in its odd ones never failed. Its output had 56.1% ones, and one byte value came 5 times as often as it should. With 60% and 50%, it had 53.1% ones. README.md only promises to remove a steady bias, but rule 5 in NOTES.md doesn't say "steady".
3. **Should a noisy copy beyond the lags be caught?** A follower 17 samples behind, with a quarter of its samples flipped, never failed, and readers got the bytes of both sources. With a tenth flipped, the pair still gave 103,911 bytes between failures. A noisy period of 33 passes in the same way.
4. **Is a crowd's failing in an outage quick enough?** README.md's 1.3 s is for readers who had waited 1 s, and it grows with the wait. When 20,000 readers had each asked for 1 MB, the last failed 4.7 s after the outage began if they'd waited 5 s, and 9.5 s after if they'd waited 20 s. With no outage and a timeout of 5 s, the last timed out after 9.6 s. 2,000 readers took 0.14 s.
5. **Should the pool limit a request's size?** One read of 2^40 bytes took the program to 325 MB in its 5 s, and nothing else bounds that. Meanwhile, once the spare bytes were gone, every read with a timeout of `0s` was refused, though the board was sound.
6. **Should `fail_in_outage` refuse a read that the spare bytes complete?** With the driver stopped, such a read got its 32 bytes. This is the open question in NOTES.md.

### What README.md called proved
In a scratch copy I planted these six slips together, and `stet prove` passed all 240 claims. Each one alone fails the tests, so README.md now lists those parts as only tested.
- A flush replaces the bytes of a filled read with zeros.
- The pool doesn't tell a later run's driver of its retirements.
- `Pool.reinstate` reinstates the wrong number.
- The polls that `run` makes never switch a failed source off.
- The search for copies looks at the wrong samples when they span two words.
- A source that's stuck from the start is never restarted.

## 2027-01-09, at bdc4944
I looked where the review above didn't, and found one small bug, in which source a fault names. It lets no bad byte through.

### What I tried
All of it ran in built programs, on the real clock.
- Three sources that give the same samples in different rounds, and a board that's numbered backwards.
- False alarms: 60,000 rounds of 16 sources at each of 28, 50 and 72 percent, and 200,000 rounds of two sound sources beside six bad ones. No sound source failed more than 7 times in those 200,000, and the 16 at 50 percent never did.
- The driver stopped 200 times by a CPU limit, and 9 times by a memory limit, with a reader waiting. Each time the status then showed no sources, and a retirement outlasted the CPU limits.
- 6,000,000 reads from 600 tasks on three cores, with no spare bytes, each in its own unit of work. Memory stayed at 13 to 14 MB.
- Pauses of `0s`, `-1s` and `forever`, and flushes every 0.1 to 10 ms under a crowd. As the rules imply, no source ever starts with `forever`, and such flushes left most of 20,000 readers to time out.
- Calling the pool's internal methods from outside, and copying a reserve or a driver. The compiler refuses each.
- The same polls under valgrind, which has no AVX-512, gave the same bytes. 240 runs of the demo, 24 at a time, all told the same story.

### Bugs
1. **A copy's fault can name a source that gave the samples later, and not the one that gave them first.**
   - Input: on the simulated board [50, 50, 50] with seed 1, source 1 follows source 0 by 64 samples from capture 660, and source 2 follows source 0 by 128 from capture 704. Drive it through a `Board` that turns each number n into 2 - n, so that the original is source 2. Poll 12 times.
   - Right answer: source 0's last fault is "correlated with source 2". NOTES.md says that it names the source that first gave the samples, and source 2 gave that very word a capture before source 1 did. The original is named if the numbers aren't turned round, or if the second copy starts at capture 670.
   - What happened: it was "correlated with source 1", which sends an operator to the wrong oscillator.
   - It happens on a plain simulated board too. On [50, 50, 50, 50] with seed 1, retire source 0 before the first poll. Source 2 follows source 0 by 0 from capture 576, source 1 follows source 0 by 4,096 from 640, and source 3 follows source 2 by 8,192 from 704. After 12 polls, source 3 names source 1, though source 2 gave those samples a whole round earlier.

### For the owner to decide
These are new gaps, with the worst first. The byte counts are for 2,000 rounds with seed 1.
1. **Should stuck bits of a data register be caught?** The spec withholds output when a source sticks, but a source with its low byte stuck at 0x1d never failed, and its 836,403 bytes had 53.4% ones. With only bit 0 stuck at 1, they had 50.5%. Of 200 random values for a stuck byte, 164 went 200 rounds with no failure, as did 36 of 200 for 16 stuck bits. README.md's list of what gets through doesn't name this.
2. **Should README.md warn that retiring a follower can let duplicates out?** On [50, 50, 50], source 1 follows source 0 by 12,288 samples, and source 2 follows source 1 by as many. All three keep failing, and give nothing. With source 1 retired, the other two stay healthy, and 49% of their 1,670,460 bytes are repeats. That copy is beyond the search's limit, but each defect is within it.
3. **Should a second `run` on one pool be refused?** README.md says to run one, but nothing stops two, as for two boards of one source each. After I retired source 0 and flushed, a read still got 100,000 bytes, and the status listed source 0 as retired while showing it as healthy.
4. **Should the time to warm up be counted in rounds?** On a board whose second source takes 5 ms of real time, that source starts well while the pool is idle. Restarted just before a read of 100 MB, it failed 884 times in 1.7 s, since 16 busy rounds are far shorter than that. It recovered 0.65 s after the read.
5. **Should README.md say to wait before retrying after `:no_healthy_source`?** Such a read never lets another task run. A reader on the driver's core that retried at once kept a restarted source resting for the whole 3 s that I allowed, whatever the read's timeout.
6. **Is a share fair enough for a reader who makes one small read after another?** Beside two large readers on the driver's core, one who read 1,000 bytes at a time got 2.9 MB in 3 s, and they got about 100 MB each. On a core of its own it got 57 MB, to their 70. Rule 6 holds, since it only covers the time that a read waits.
7. **Are these costs of a huge crowd acceptable?** After 200,000 readers had each got 256 bytes, a pool with a capacity of 4,096 kept about 32 MB until it was dropped, though README.md says that the reserve gives its memory back after a crowd. After 20,000 it kept 5 MB. And 200,000 reads with timeouts of 1 to 2 s took 8.9 s to time out if they had one reader number, but 2.2 s if each had its own.
