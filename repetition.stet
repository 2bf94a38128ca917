// The repetition tests, which look for one bit or a pattern that comes again.

import ./window { straddle }

// SP 800-90B's cutoff, 1 + 40 / H, for a false alarm in 2^40 samples. H is 0.415 bits, for the
// most biased source that the proportion test allows.
const run_cutoff = 98

const filter_index_bits = 14

// Whether `run_cutoff` samples in a row are equal. That's more than a word, so only the runs that
// touch a word's ends have to be counted.
pub fn has_long_run(words: [u64]) -> Bool {
  // `fill` is a whole word of the run's bit.
  var run = 0, fill: u64 = 0
  for word in words {
    run += (word ^ fill).trailing_zeros()
    if run >= run_cutoff { return true }
    if word != fill {
      fill = 0 -% (word >> 63)
      run = (word ^ fill).leading_zeros()
    }
  }

  false
}

// Whether a word equals an earlier one, or 64 samples that straddle the last two words equal a word
// before those. A pattern of any period that fits in `words` puts one of them on a word's boundary.
pub fn has_repeat(words: [u64]) -> Bool {
  require words.size >= 2

  // The filter only saves searching for most of the words that haven't been seen.
  var seen = Filter {}
  for i, word in words {
    if seen.may_have(word) and words[..i].has(word) { return true }
    seen.add(word)
  }

  end = words.size - 2
  for shift in 1..64 {
    probe = straddle(words[end], words[end + 1], shift)
    if seen.may_have(probe) and words[..end].has(probe) { return true }
  }

  false
}

// One bit for each hash of a word.
type Filter { bits: [u64; (1 << filter_index_bits) / 64] = [0; (1 << filter_index_bits) / 64] }

inline fn Filter.add(edit self, word: u64) { @bits[hash(word) / 64] |= u64(1) << (hash(word) % 64) }

inline fn Filter.may_have(self, word: u64) -> Bool {
  ((@bits[hash(word) / 64] >> (hash(word) % 64)) & 1) == 1
}

inline fn hash(word: u64) -> Int {
  Int((word *% 0x9e37_79b9_7f4a_7c15) >> (64 - filter_index_bits))
}
