import ./samples { bits_of, random_bits, random_window, window_of, words_of }
import ./window { window_bits }

fn plain_longest_run(bits: [Bool]) -> Int {
  var longest = 0, run = 0
  for i, bit in bits {
    run = if i > 0 and bit == bits[i - 1] { run + 1 } else { 1 }
    longest = max(longest, run)
  }

  longest
}

test "a run fails at exactly 98 samples, wherever it is" {
  noise = random_bits(1)
  bit = each(false, true)
  length = each(97, 98)
  for start in List.filled_by(130, i => i) + [window_bits - length] {
    var bits = copy noise
    bits[max(start - 1, 0)..min(start + length + 1, window_bits)].fill(not bit)
    bits[start..start + length].fill(bit)
    expect has_long_run(window_of(bits)) == (length == 98)
  }
}

test "runs are found as they are a bit at a time" (lengths: List<u8>, first: Bool) {
  var bits = List<Bool>()
  for i, length in lengths { bits.grow_by(length % 110, first == (i % 2 == 0)) }
  while bits.size < window_bits { bits.push(bits.size % 2 == 0) }
  bits.truncate(window_bits)
  expect has_long_run(window_of(bits)) == (plain_longest_run(bits) >= 98)
}

// Whether the last of one source's windows has a repeat.
fn has_repeat(words: [u64]) -> Bool {
  var reading = Reading { window: none }
  for chunk in words.chunks(window_words) {
    reading.history.remember(reading.window)
    reading.window = window_of(bits_of(chunk))
  }

  find_origins([reading]) == [some(0)]
}

test "noise has no run or repeat" (seed: Int) {
  window = random_window(seed, each(28, 50, 72))
  expect not has_long_run(window) and not has_repeat(window)
}

test "one stale word is found" (seed: Int, a: u8, b: u8) {
  var window = random_window(seed)
  window[a % 64] = window[b % 64]
  expect has_repeat(window) == (a % 64 != b % 64)
}

// The reading of the last of five rounds.
fn reading_of(bits: [Bool]) -> Reading {
  windows: List<Window?> = bits.chunks(window_bits).map(chunk => some(window_of(chunk)))
  var reading = Reading { window: windows[4] }
  reading.history.recent.copy_from(windows[..4])
  reading
}

// Makes `length` samples of source `to`, up to the `last` of its new window, copy source `from`.
fn origins_of_copy(
  from: Int,
  to: Int,
  distance: Int,
  length: Int,
  last: Int,
  is_inverted: Bool = false,
  seed: Int = 1,
) -> List<Size?> {
  var sources = [seed, ~seed].map(own_seed => random_bits(own_seed, count: 5 * window_bits))
  end = 4 * window_bits + last + 1
  for i in end - length..end { sources[to][i] = sources[from][i - distance] != is_inverted }
  find_origins(sources.map(bits => reading_of(bits)))
}

type Distance = Int where 1 <= it <= 16_320
type Position = Int where 191 <= it < window_bits

test "a copy of 128 samples is traced to its source, or of 192 if its period is under 64" (
  from: Bool,
  to: Bool,
  distance: Distance,
  last: Position,
  is_inverted: Bool,
  seed: Int,
) {
  length = if from == to and distance < 64 { 192 } else { 128 }
  origins = origins_of_copy(Int(from), Int(to), distance, length, last, is_inverted, seed)
  expect origins[Int(to)] == Int(from)

  // Within one capture, the copy may be read first. Then each is traced to the other.
  is_mutual = Int(to) < Int(from) and distance < 64
  expect origins[Int(not to)] == if is_mutual { some(Int(to)) } else { none }
}

test "the shortest and longest periods are found" {
  period = each(1, 2, 3, 63, 64, 65, 127, 4095, 4096, 4097, 8063, 8064, 8128, 16_319, 16_320)
  length = if period < 64 { 192 } else { 128 }
  expect origins_of_copy(0, 0, period, length, last: each(191, 4095)) == [some(0), none]
}

// The source has only given two windows, and the second ends as the first began.
test "a copy of under 128 samples is found if it holds a whole word" {
  var bits = random_bits(1, count: 2 * window_bits)
  length = each(64, 65, 127)
  for i in 0..length { bits[bits.size - length + i] = bits[i] }
  expect has_repeat(words_of(bits))
}

test "a copy is found if it's split between two windows" {
  expect origins_of_copy(0, 1, each(1, 63, 4100), 128, last: 63) == [none, some(0)]
}

test "a run that's short of the cutoff isn't taken for a repeat" {
  var bits = random_bits(1)
  start = each(607, 620, 640)
  bits[start - 1..start + 98].fill(false)
  bits[start..start + 97].fill(true)
  expect not has_repeat(window_of(bits))
}

test "straddle takes samples from both words" (low: u64, high: u64, shift: u8) {
  at = Int(shift % 64)
  expect bits_of([straddle(low, high, at)]) == bits_of([low, high])[at..at + 64]
}
