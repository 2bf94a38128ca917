// The repetition tests, which look for one bit or a pattern that comes again.

import ./window { straddle, window_words }

// SP 800-90B's cutoff, 1 + 40 / H, for a false alarm in 2^40 samples. H is 0.415 bits, for the
// most biased source that the proportion test allows.
const run_cutoff = 98

const filter_index_bits = 15

// Whether `run_cutoff` samples in a row are equal. That's more than a word, so only the runs that
// touch a word's ends have to be counted.
pub fn has_long_run(words: [u64]) -> Bool {
  // `fill` is a whole word of the run's bit.
  var run = 0, fill: u64 = 0
  for word in words {
    run += (word ^ fill).trailing_zeros()
    if run >= run_cutoff { return true }
    if word != fill {
      fill = 0 -% (word >> 63)
      run = (word ^ fill).leading_zeros()
    }
  }

  false
}

// Whether 64 samples equal an earlier word. A repeated stretch seldom starts on a word's boundary,
// so every shift is tried across each fourth pair of words in the last window. Any stretch of six
// words has such a pair in it, and the last pair is one.
pub fn has_repeat(words: [u64]) -> Bool {
  // The filter only saves searching for most of the words that haven't been seen.
  var seen = Filter {}
  for i, word in words {
    if seen.may_have(word) and words[..i].has(word) { return true }

    left = words.size - i
    if left <= window_words and left % 4 == 2 {
      for shift in 1..64 {
        probe = straddle(word, words[i + 1], shift)
        if seen.may_have(probe) and words[..i].has(probe) { return true }
      }
    }

    seen.add(word)
  }

  false
}

// One bit for each hash of a word.
type Filter { bits: [u64; (1 << filter_index_bits) / 64] = [0; (1 << filter_index_bits) / 64] }

inline fn Filter.add(edit self, word: u64) { @bits[hash(word) / 64] |= u64(1) << (hash(word) % 64) }

inline fn Filter.may_have(self, word: u64) -> Bool {
  ((@bits[hash(word) / 64] >> (hash(word) % 64)) & 1) == 1
}

inline fn hash(word: u64) -> Int {
  Int((word *% 0x9e37_79b9_7f4a_7c15) >> (64 - filter_index_bits))
}
