// The repetition tests, which look for one bit or a pattern that comes again.

import ./window { straddle, window_words }

// SP 800-90B's cutoff, 1 + 40 / H, for a false alarm in 2^40 samples. H is 0.415 bits, for the
// most biased source that the proportion test allows.
const run_cutoff = 98

const hash_bits = 14

// Whether `run_cutoff` samples in a row are equal. That's more than a word, so only the runs that
// touch a word's ends have to be counted.
pub fn has_long_run(words: [u64]) -> Bool {
  // `fill` is a whole word of the run's bit.
  var run = 0, fill: u64 = 0
  for word in words {
    run += (word ^ fill).trailing_zeros()
    if run >= run_cutoff { return true }
    if word != fill {
      fill = 0 -% (word >> 63)
      run = (word ^ fill).leading_zeros()
    }
  }

  false
}

// Whether 64 samples equal an earlier word. A repeated stretch seldom starts on a word's boundary,
// so every shift is tried across each fourth pair of words in the last window. Any stretch of six
// words has such a pair in it, and the last pair is one.
pub simd fn has_repeat(words: [u64]) -> Bool {
  // This has a flag for each hash. It only saves searching for most of the words that are new.
  var seen = [false; 1 << hash_bits]
  for i, word in words {
    if seen[hash(word)] and words[..i].has(word) { return true }

    left = words.size - i
    if left <= window_words and left % 4 == 2 {
      next = words[i + 1]
      var hashes = [u32(0); 64]
      for shift in 0..64 { hashes[shift] = hash(straddle(word, next, shift)) }
      for shift in 1..64 {
        if seen[hashes[shift]] and words[..i].has(straddle(word, next, shift)) { return true }
      }
    }

    seen[hash(word)] = true
  }

  false
}

// Only the low half counts, since vectors multiply 32-bit numbers much faster.
inline fn hash(word: u64) -> u32 { (u32.wrap(word) *% 0x9e37_79b1) >> (32 - hash_bits) }
