// The unit in which raw samples are tested, held and released.

pub const window_words = 64
pub const window_bits = 64 * window_words

// Consecutive samples of one source. The earliest is in bit 0 of word 0.
pub type Window = [u64; window_words]

pub type BitCount = Int where 0 <= it <= window_bits

pub simd fn count_ones(window: Window) -> BitCount {
  claim result == window.sum(word => word.count_ones())

  var ones = 0
  for word in window { ones += word.count_ones() }
  ones
}

// Returns the 64 samples that start `shift` samples into `low`, and go on into `high`.
pub inline fn straddle(low: u64, high: u64, shift: Int) -> u64 {
  require 0 <= shift < 64

  (low >> shift) | ((high <<% 1) <<% (63 - shift))
}
