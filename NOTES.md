# Notes

## Rules that must always hold
1. I never get a bit from a window that breaks one of the tests in README.md's table, or that hasn't been tested yet.
2. No byte that I get goes to anyone else, or to me again.
3. I get exactly as many real bytes as I asked for, or I wait, or I'm refused. Nothing is padded.
4. A source that sticks, repeats, replays its start or follows another is taken out of use, restarted unless I've retired it, and tested again before I get its bits. That holds within the limits that README.md gives.
5. A source with a steady bias toward 0 or 1 doesn't make my bytes favor either.
6. While I wait, I get as many of the new bytes as any other reader, however much they ask for, so no stream of small reads can starve me.
7. If the spare bytes can complete my oldest request, I'm not kept waiting or refused, even in an outage. If I'm refused, that costs the reserve none of them, whatever happens on another core.
8. I can use the whole package from my own program just as README.md says, granting it tasks and nothing more.
9. Once I've retired a source, it adds no byte until it's reinstated and passes probation, whatever happens on another core.
10. Once I've flushed, no read that wasn't yet filled gets a bit that was captured before, whatever happens on another core.
11. With `fail_in_outage`, I'm never left waiting through an outage, even one that begins on another core just as I start to wait. Without it, I take no notice of an outage, and pay nothing for the option.
12. A pool never has two drivers at once, whatever happens on another core.
13. However eagerly I retry refused reads, the driver still runs.

## Other rules

### Sources
- A window that breaks several tests is given the first of these faults: "gave no samples", "stuck at one value", "too biased", "repeated a pattern", "depended on its own earlier samples", "had a stuck register bit", "biased differently in even and odd samples", and last one that names another source.
- A failure or a retirement discards the source's window in quarantine, but not its bytes that are already in the pool. What it gave is still searched for copies, as it is after a flush.
- A failed source is off for 1 round, and twice as long after each further failure, up to 256 rounds. That goes back to 1 after 256 healthy rounds in a row. The driver never gives up on a source that isn't retired.

### Reads
- A reader with no request waiting gets its bytes at once if that many are spare, even while others wait, and even with a timeout of `0s`. A read of 0 bytes always succeeds.
- A read that's refused at once, even as canceled, has its answer before it lets other tasks run, so bytes that come meanwhile are for the next try.
- New bytes are dealt equally among the waiting readers, however many requests each has made. So are those of a request that gives up, whether it times out, is canceled or fails in an outage, or a panic stops its reader before it's collected. Until then or a flush, what was dealt to a request stays with it.
- A waiting request has none of the spare bytes set aside, so the status shows them as available. Whenever bytes are dealt or a request gives up, they fill each reader's oldest request that they can complete, in the order in which those were made, until none is left.
- A read that has been filled by the time its task next runs gets its bytes, even after its timeout, and even if they came from another that gave up in the same outage.
- A read with `fail_in_outage` that would fail in an outage does so whatever its timeout, but in a canceled task it fails as canceled.

### Runs
- While the reserve is full, or no bytes are coming, there's a round every `pause` (10 ms by default), and output that has no room is discarded. There's no pause after the empty round that follows a flush, if a source is healthy and bytes are wanted.
- A second run panics at once, even in a canceled task, and touches neither its board nor the pool. Of two that start together, exactly one runs. Once a run has ended, however it ended, another may start.
- However the driver stops, the status shows no sources, which is an outage. Reads without `fail_in_outage` go on waiting, since it can be run again. If a panic stopped it, the sources stay powered until a driver is next started.

### Controls
- The status shows each control at once, and lists the retired numbers in rising order.
- A round that's under way when I retire a source or flush gives no bytes at all, but still counts as a test of the other sources.
- A retired source is switched off before the next round. Its count of failures and last fault don't change, even if it fails in the round that's under way. They also last from one run to the next, even if it's reinstated in between, while every other source's start afresh. Retiring it again does nothing, and doesn't cost a round.
- Retiring a number that isn't on the board is refused, even if it's listed, and changes nothing. While the status shows no sources, which lasts until a run's first round has ended, the pool accepts any number, even a negative one. One that the board lacks stays listed, and has no effect.
- A flush discards the spare bytes, those dealt to waiting requests and the windows in quarantine, and is no failure or restart. Waiting requests keep their places and deadlines. If one that was filled before the flush is never collected, its bytes are discarded.
