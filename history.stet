// What a source gave in earlier rounds, which is remembered so that a copy of it can be found.

import ./window { Window }

// Samples are remembered for this many rounds after their own. That's as long as probation, so a
// source that goes on copying after a restart is caught again before any of its windows is used.
const recent_rounds = 4

// The most that a history holds: the recent windows, and the landmark.
pub const history_windows = recent_rounds + 1

pub data History {
  // What the source gave in each recent round, oldest first, whether or not it passed.
  recent: [Window?; recent_rounds] = [none; recent_rounds],

  // The window that last made it healthy, however long ago. A source that replays its samples after
  // a restart comes to this one again before its probation is over.
  landmark: Window? = none,
}

// Ends a round, in which the source gave `window`.
pub fn History.remember(edit self, window: Window?) {
  claim @recent[..] == (old @recent)[1..] + [window] and @landmark == old @landmark

  @recent = [@recent[1], @recent[2], @recent[3], window]
}

// What the tests are given for one source in a round. `window` is none if it was off, or missed a
// capture.
pub data Reading { window: Window?, history: History = History {} }

// The window just before, in which a run or a pattern may have begun.
pub fn Reading.previous(self) -> Window? { @history.recent[recent_rounds - 1] }
