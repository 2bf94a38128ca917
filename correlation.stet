// The correlation tests, which compare a window with shifted copies of another or of itself, or
// with the order of its own samples.

import ./window { BitCount, Window, count_ones, straddle, window_bits, window_words }

// Coupled oscillators are only a few samples apart, and each lag costs time for each pair.
const max_cross_lag = 16
const max_self_lag = 32

// In standard deviations. Independent windows exceed it in about 3 of 10^12 comparisons.
const limit = 7

type Lag = Int where 0 <= it < 64

// Whether either window predicts the other, as it is or inverted.
pub simd fn are_correlated(a: Window, b: Window) -> Bool {
  ones_a = count_ones(a)
  ones_b = count_ones(b)
  ring_a = Ring.of(a)
  ring_b = Ring.of(b)
  for lag in 0..=max_cross_lag {
    if is_dependent(ones_a, ones_b, ring_b.overlap(a, lag)) { return true }
    if lag > 0 and is_dependent(ones_a, ones_b, ring_a.overlap(b, lag)) { return true }
  }

  false
}

// Whether a sample predicts one soon after it. Extraction only removes bias from independent
// samples, and this also finds a short pattern that has too much jitter to repeat exactly.
pub simd fn is_self_correlated(window: Window) -> Bool {
  ones = count_ones(window)
  ring = Ring.of(window)
  for lag in 1..=max_self_lag {
    if is_dependent(ones, ones, ring.overlap(window, lag)) { return true }
  }

  false
}

// Whether a sample depends on its being even or odd. Extraction takes its pairs from one of each,
// so it turns any difference between their biases into a bias of its output.
pub simd fn is_alternating(window: Window) -> Bool {
  var even_ones = 0
  for word in window { even_ones += (word & 0x5555_5555_5555_5555).count_ones() }
  is_dependent(count_ones(window), window_bits / 2, even_ones)
}

// The chi-square test on a 2 by 2 table, multiplied out. Two biased sources agree more often than
// not, so `overlap`, the samples where both are 1, is judged against what their own counts predict.
inline fn is_dependent(ones_a: BitCount, ones_b: BitCount, overlap: BitCount) -> Bool {
  excess = window_bits * overlap - ones_a * ones_b
  spread_a = ones_a * (window_bits - ones_a)
  spread_b = ones_b * (window_bits - ones_b)
  excess * excess * window_bits > limit * limit * spread_a * spread_b
}

// A window with its first word repeated at the end. Rotating it, where a shift would lose some
// samples, keeps its count of ones the same at every lag.
type Ring { words: [u64; window_words + 1] }

inline fn Ring.of(window: Window) -> Ring {
  var words = [window[0]; window_words + 1]
  words[..window_words].copy_from(window)
  Ring { words }
}

// Counts the ones of `window` for which this ring has a 1 `lag` samples later.
inline fn Ring.overlap(self, window: Window, lag: Lag) -> BitCount {
  var count = 0
  for i in 0..window_words {
    count += (window[i] & straddle(@words[i], @words[i + 1], lag)).count_ones()
  }

  count
}
