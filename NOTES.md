# Notes

## Open questions about the spec
- **Which sources are neighbors?** The spec gives no layout, so every source is compared with every other.
- **Which of two correlated sources is at fault?** Their bits can't always tell us, so both fail, even if one is plainly later.
- **How far back, and how loosely, can a source repeat or follow?** Exact copies are sought 16,320 samples back, which is as far as the simulated board can copy. Noisy ones are only sought 16 samples back in another source and 32 in the same one. Counting bits at every lag would find the rest, for up to 1,000 times the correlation tests' work.
- **Does "repeats" mean one bit or a pattern?** Both fail the repetition test.
- **Is passing its own window enough?** A fault that begins late in a window can be too short to fail it. So a window stays in quarantine until the next one from its source has passed too, which is one window longer than the spec asks.
- **What's a fair share?** Readers who are waiting get equal numbers of bytes, however many requests each has made.
- **May a waiting request keep the reserve from later readers?** It does: the first to wait has every spare byte set aside for it. If the board is dead, smaller reads then fail until it gives up. Letting them go first would let a stream of small reads starve a large one.
- **Should a panic switch the sources off?** It doesn't. After a panic, only a board that's shared, and provided outside the task that stopped, can still be reached.

## Rules that must always hold
1. I never get a bit from a window that failed a test, or that hasn't been tested yet.
2. No byte that I get goes to anyone else, or to me again.
3. I get exactly as many real bytes as I asked for, or I wait, or I'm refused. Nothing is padded.
4. A source that sticks, repeats or follows another is taken out of use, restarted, and tested again before I get its bits.
5. A source that merely favors 0 or 1 doesn't make my bytes favor either.
6. While I wait, I get as many of the new bytes as any other reader, however much they ask for.

## Other rules
- A source has 16 rounds after it's powered on to give a whole window, or it fails as silent.
- Four windows in a row have to pass before a source is healthy, and the first three are discarded.
- A failure also discards the source's window that was still in quarantine. Bytes that are already in the reserve stay there.
- A failed source is off for 1 round, and twice as long after each further failure, up to 256 rounds. That goes back to 1 after 256 healthy rounds in a row. The driver never gives up on a source.
- While the reserve is full, or no bytes are coming, there's a round every `pause` (10 ms by default). Output that has no room is discarded.
- A reader's own requests are filled in the order in which they were made.
- Bytes that were set aside for a waiting request stay with it until it's filled or gives up. Then they go to the other readers, or back to the reserve as far as there's room.
- A read with a timeout of `0s` doesn't go ahead of readers who are waiting, or hold anyone up. A read of 0 bytes always succeeds.
- Stopping the driver doesn't fail the reads that are waiting, since it can be run again.
- If a panic stops the driver's task, the status shows no sources, but they stay powered until a driver is next started.
