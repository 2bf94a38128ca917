// Helpers that make, take apart and measure windows for other tests, one bit at a time.

import random
import ./window { Window, window_bits, window_words }

pub fn bits_of(words: [u64]) -> List<Bool> {
  List.filled_by(64 * words.size, i => ((words[i / 64] >> (i % 64)) & 1) == 1)
}

// The last word is filled up with zeros.
pub fn words_of(bits: [Bool]) -> List<u64> {
  var words = List.filled(bits.size.ceil_div(64), u64(0))
  for i, bit in bits { words[i / 64] |= u64(Int(bit)) << (i % 64) }
  words
}

pub fn window_of(bits: [Bool]) -> Window {
  require bits.size == window_bits

  var window = [u64(0); window_words]
  window.copy_from(words_of(bits))
  window
}

// Returns independent bits, each of which is 1 with a chance of `percent` in 100.
pub fn random_bits(seed: Int, percent: Int = 50, count: Size = window_bits) -> List<Bool> {
  var rng = random.new(seed)
  List.filled_by(count, _ => rng.below(100) < percent)
}

pub fn random_window(seed: Int, percent: Int = 50) -> Window {
  window_of(random_bits(seed, percent))
}

// Takes its even samples from one list, and its odd ones from the other.
pub fn interleave(even: [Bool], odd: [Bool]) -> Window {
  window_of(List.filled_by(window_bits, i => if i % 2 == 0 { even[i] } else { odd[i] }))
}

// Pearson's statistic as a textbook has it: the sum of (observed - expected)^2 / expected.
pub fn plain_chi_square(a: [Bool], b: [Bool], lag: Int) -> F64 {
  var observed = [[0.0; 2]; 2]
  for i, bit in a {
    observed[Int(bit)][Int(b[(i + lag).floor_mod(b.size)])] += 1.0
  }

  var total = 0.0
  for row in 0..2 {
    for column in 0..2 {
      in_row = observed[row][0] + observed[row][1]
      in_column = observed[0][column] + observed[1][column]
      expected = in_row * in_column / F64(a.size)
      if expected > 0.0 {
        total += (observed[row][column] - expected).powi(2) / expected
      }
    }
  }

  total
}
