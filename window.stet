// The unit in which raw samples are tested, held and released.

pub const window_words = 64
pub const window_bits = 64 * window_words

// Consecutive samples of one source. The earliest is in bit 0 of word 0.
pub type Window = [u64; window_words]

// Samples are remembered for this many rounds after their own. That's as long as probation, so a
// source that goes on copying after a restart is caught again before any of its windows is used.
pub const recent_rounds = 4

// What one source gave in each of those rounds, oldest first, whether or not it passed.
pub type Recent = [Window?; recent_rounds]

pub fn remember(recent: Recent, window: Window?) -> Recent {
  claim result[..] == recent[1..] + [window]

  [recent[1], recent[2], recent[3], window]
}

// What one source gave in a round. `window` is none if it was off, or missed a capture. `landmark`
// is the window that last made it healthy, however long ago.
pub data Reading {
  window: Window?,
  recent: Recent = [none; recent_rounds],
  landmark: Window? = none,
}

// The window just before, in which a run or a pattern may have begun.
pub fn Reading.previous(self) -> Window? { @recent[recent_rounds - 1] }

pub type BitCount = Int where 0 <= it <= window_bits

pub simd fn count_ones(window: Window) -> BitCount {
  claim result == window.sum(word => word.count_ones())

  var ones = 0
  for word in window { ones += word.count_ones() }
  ones
}

// Returns the 64 samples that start `shift` samples into `low`, and go on into `high`.
pub inline fn straddle(low: u64, high: u64, shift: Int) -> u64 {
  require 0 <= shift < 64

  (low >> shift) | ((high <<% 1) <<% (63 - shift))
}
