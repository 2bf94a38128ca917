# Notes

## Open questions about the spec
- **Which sources are neighbors?** The spec gives no layout, so every source is compared with every other.
- **Which of two correlated sources is at fault?** Their bits can't tell us, so both fail.
- **Does "repeats" mean one bit or a pattern?** Both fail the repetition test.
- **Is passing its own window enough?** A fault that begins late in a window can be too short to fail it. So a window stays in quarantine until the next one from its source has passed too, which is one window longer than the spec asks.
- **What's a fair share?** Readers who are waiting get equal numbers of bytes, however many requests each has made.

## Rules that must always hold
1. I never get a bit from a window that failed a test, or that hasn't been tested yet.
2. No byte that I get goes to anyone else, or to me again.
3. I get exactly as many real bytes as I asked for, or I wait, or I'm refused. Nothing is padded.
4. A source that sticks, repeats or follows another is taken out of use, restarted, and tested again before I get its bits.
5. A source that merely favors 0 or 1 doesn't make my bytes favor either.
6. While I wait, I get as many of the new bytes as any other reader, however much they ask for.
