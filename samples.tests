// Helpers that make and take apart windows for other tests, one bit at a time.

import random
import ./window { Window, window_bits, window_words }

pub fn bits_of(words: [u64]) -> List<Bool> {
  List.filled_by(64 * words.size, i => ((words[i / 64] >> (i % 64)) & 1) == 1)
}

pub fn window_of(bits: [Bool]) -> Window {
  require bits.size == window_bits

  var window = [u64(0); window_words]
  for i, bit in bits { window[i / 64] |= u64(Int(bit)) << (i % 64) }
  window
}

// Returns independent bits, each of which is 1 with a chance of `percent` in 100.
pub fn random_bits(seed: Int, percent: Int = 50, count: Size = window_bits) -> List<Bool> {
  var rng = random.new(seed)
  List.filled_by(count, _ => rng.below(100) < percent)
}

pub fn random_window(seed: Int, percent: Int = 50) -> Window {
  window_of(random_bits(seed, percent))
}
