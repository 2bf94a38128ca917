# Notes

## Open questions about the spec
- Was "programs that build today still do" meant for the two new faults too? It's said of refusing a second run, where it holds. But each new fault is a new case of `Fault`, so a program that matches every case with no `else` needs two more arms.

## Rules that must always hold
1. I never get a bit from a window that breaks one of the tests in README.md's table, or that hasn't been tested yet.
2. No byte that I get goes to anyone else, or to me again.
3. I get exactly as many real bytes as I asked for, or I wait, or I'm refused. Nothing is padded.
4. A source that sticks, repeats, replays its start or follows another is taken out of use, restarted, and tested again before I get its bits, except that one which I've retired isn't restarted. That holds within the limits of the search for copies, which README.md gives under "How it works".
5. A source with a steady bias toward 0 or 1 doesn't make my bytes favor either.
6. While I wait, I get as many of the new bytes as any other reader, however much they ask for, so no stream of small reads can starve me.
7. If the spare bytes can complete my oldest request, I'm not kept waiting or refused, even in an outage.
8. A read of mine that's refused costs the reserve none of its spare bytes, whatever happens on another core.
9. I can use the whole package from my own program just as README.md says, granting it tasks and nothing more.
10. Once I've retired a source, it adds no byte until it's reinstated and passes probation, whatever happens on another core.
11. Once I've flushed, no read that wasn't yet filled gets a bit that was captured before, whatever happens on another core.
12. With `fail_in_outage`, I'm never left waiting through an outage, even one that begins on another core just as I start to wait.
13. Reads without `fail_in_outage` take no notice of an outage, and are no slower for the option.
14. A pool never has two drivers at once, whatever happens on another core.
15. However eagerly I retry refused reads, the driver still runs.

## Other rules
- Every source is compared with every other, and both sources of a correlated pair fail, even if one is plainly later.
- A window that breaks several tests is given the first of these faults: "gave no samples", "stuck at one value", "too biased", "repeated a pattern", "depended on its own earlier samples", "had a stuck register bit", "biased differently in even and odd samples", and last one that names another source.
- A repeat is one bit or a pattern. The search for copies, exact or noisy, goes no further than README.md says.
- A copy's fault names a source that gave those samples before it, which needn't be the first to have done so, and may itself be a copy.
- The search for copies also remembers, for each source, the window that last made it healthy, which is the fourth of that probation. It's treated as a recent window is, so a copy of it fails both sources, if both are running. It's kept through failures, retirements and flushes, until another takes its place or the run ends.
- A window stays in quarantine until the next one from its source has passed too.
- A source has 16 rounds after it's powered on to give a whole window, or it fails as silent.
- Four windows in a row have to pass before a source is healthy, and the first three are discarded.
- A failure also discards the source's window that was still in quarantine. Bytes that are already in the reserve stay there.
- A failed source is off for 1 round, and twice as long after each further failure, up to 256 rounds. That goes back to 1 after 256 healthy rounds in a row. The driver never gives up on a source that isn't retired.
- While the reserve is full, or no bytes are coming, there's a round every `pause` (10 ms by default). Output that has no room is discarded. There's no pause after the empty round that follows a flush, if a source is healthy and bytes are wanted.
- A fair share is equal bytes for each waiting reader, however many requests each has made.
- A reader's own requests are filled in the order in which they were made.
- The reserve's spare bytes only go to a request that they complete, whether or not a source is healthy. One that has to wait has none of them set aside, and the status goes on showing them as available.
- A reader with no request waiting gets its bytes at once if that many are spare, even while others wait, and even with a timeout of `0s`. A read of 0 bytes always succeeds.
- A read with any timeout above zero waits, unless it fails in an outage as below. One with `0s` holds nobody up.
- A read that's refused at once, even as canceled, may let other tasks on its core run before it fails, but doesn't wait for the clock. Its answer is settled before that, so bytes that come meanwhile are for the next try.
- New bytes are dealt equally among the waiting readers, and so are those of a request that gives up. They only go to the reserve once nobody waits, as far as there's room. What was dealt to a request stays with it until it's filled or gives up, or I flush.
- After those bytes are dealt, or a request gives up, a reader's oldest waiting request is filled if the spare bytes cover what it still lacks. If several could be, the one made first is, and this repeats until none can be.
- A request that's filled but never collected, because a panic stopped its reader, counts as giving up. All its bytes are dealt to those who wait, unless it was filled before a flush, in which case they're discarded.
- An outage is any time when the pool's status shows no healthy source. That includes a run's first rounds, and when no driver is running. A flush isn't one. While any source is healthy, `fail_in_outage` changes nothing.
- A read with `fail_in_outage` that's made during an outage fails at once with `:no_healthy_source`, whatever its timeout, unless it can have its bytes at once. In a canceled task, it fails as canceled instead.
- One that's waiting when an outage begins fails then, whether the last healthy source fails or is retired, or the driver stops, even by a panic. What was dealt to it passes on, as when a read times out.
- As at a timeout, one that has been filled by the time its task next runs gets its bytes, even if they came from another that gave up in the same outage.
- A run on a pool that already has one panics at once with "this pool already has a driver", even in a canceled task, and touches neither its board nor the pool. Of two that start together, exactly one runs. Once a run has ended, however it ended, another may start.
- Stopping the driver doesn't fail the other reads that are waiting, since it can be run again.
- If a panic stops the driver's task, the status shows no sources, but they stay powered until a driver is next started.
- Retiring, reinstating and flushing never wait for the driver, and the status shows them at once.
- A retired source is switched off before the next round, and its window in quarantine is discarded. Its count of failures and last fault don't change, even if it fails in the round that's under way. Retiring it again does nothing, and doesn't cost a round.
- Later rounds treat a retired source as a resting one, so what it gave before is still searched for copies. Its bytes that are already in the pool stay there.
- A round that's under way when I retire a source or flush gives no bytes at all. It still counts as a test of the other sources.
- A reinstated source rests for one round, starts, and has its whole probation. Its rests begin again at one round, and it keeps its count and last fault. Reinstating a number that isn't retired does nothing.
- Retiring and at once reinstating a source is a restart, even between the same two rounds.
- A flush discards the spare bytes, those dealt to waiting requests and the windows in quarantine. The pool returns how many bytes the first two came to. It's no failure and no restart, and the tests remember what they saw.
- After a flush, waiting requests keep their places and deadlines, and need their whole count again. One that was already filled keeps its bytes.
- The pool keeps its retirements from one run to the next, and lists them in rising order. A source that's retired before a run is never switched on.
- A retired source keeps its count of failures and last fault from one run to the next, even if it's reinstated between them. Every other source's start afresh with each run.
- Retiring a number that isn't on the board is refused, even if it's listed, and changes nothing. While the status shows no sources, which lasts until a run's first round has ended, the pool accepts any number, even a negative one. One that the board lacks stays listed, and has no effect.
