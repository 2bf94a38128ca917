import ./samples { bits_of, random_bits, random_window, window_of }
import ./window { window_bits }

fn plain_longest_run(bits: [Bool]) -> Int {
  var longest = 0, run = 0
  for i, bit in bits {
    run = if i > 0 and bit == bits[i - 1] { run + 1 } else { 1 }
    longest = max(longest, run)
  }

  longest
}

test "a run fails at exactly 98 samples, wherever it is" {
  noise = random_bits(1)
  bit = each(false, true)
  length = each(97, 98)
  for start in List.filled_by(130, i => i) + [window_bits - length] {
    var bits = copy noise
    bits[max(start - 1, 0)..min(start + length + 1, window_bits)].fill(not bit)
    bits[start..start + length].fill(bit)
    expect has_long_run(window_of(bits)) == (length == 98)
  }
}

test "runs are found as they are a bit at a time" (lengths: List<u8>, first: Bool) {
  var bits = List<Bool>()
  for i, length in lengths { bits.grow_by(length % 110, first == (i % 2 == 0)) }
  while bits.size < window_bits { bits.push(bits.size % 2 == 0) }
  bits.truncate(window_bits)
  expect has_long_run(window_of(bits)) == (plain_longest_run(bits) >= 98)
}

// Whether the last of one source's windows has a repeat.
fn has_repeat(words: [u64]) -> Bool {
  var reading = Reading { window: none }
  for chunk in words.chunks(window_words) {
    reading.history.remember(reading.window)
    reading.window = window_of(bits_of(chunk))
  }

  find_origins([reading]) == [some(0)]
}

test "noise has no run or repeat" (seed: Int) {
  window = random_window(seed, each(28, 50, 72))
  expect not has_long_run(window) and not has_repeat(window)
}

// Two windows of noise, in which the last `length` samples copy those a period before them.
fn ending_in_repeat(seed: Int, period: Int, length: Int) -> List<u64> {
  var bits = random_bits(seed, count: 2 * window_bits)
  for i in bits.size - length..bits.size { bits[i] = bits[i - period] }
  window_of(bits[..window_bits])[..] + window_of(bits[window_bits..])
}

test "a pattern is found by the time that 256 samples have repeated" (seed: Int, period: u16) {
  expect has_repeat(ending_in_repeat(seed, period % 7936 + 1, 256))
}

test "the shortest and longest periods are found" {
  period = each(1, 2, 3, 63, 64, 65, 127, 4095, 4096, 4097, 8063, 8064, 8065, 8127, 8128)
  expect has_repeat(ending_in_repeat(1, period, min(256, 8192 - period)))
}

test "a pattern that lasts for 384 samples is found anywhere" (seed: Int, period: u16, at: u16) {
  var bits = random_bits(seed, count: 2 * window_bits)
  start = window_bits + Int(at) % (window_bits - 383)
  for i in start..start + 384 { bits[i] = bits[i - (Int(period) % window_bits + 1)] }
  expect has_repeat(window_of(bits[..window_bits])[..] + window_of(bits[window_bits..]))
}

test "one stale word is found" (seed: Int, a: u8, b: u8) {
  var window = random_window(seed)
  window[a % 64] = window[b % 64]
  expect has_repeat(window) == (a % 64 != b % 64)
}

// The reading of the last of five rounds.
fn reading_of(bits: [Bool]) -> Reading {
  windows: List<Window?> = bits.chunks(window_bits).map(chunk => some(window_of(chunk)))
  var reading = Reading { window: windows[4] }
  reading.history.recent.copy_from(windows[..4])
  reading
}

// Makes `length` samples of source `to`, up to the `last` of its new window, copy source `from`.
fn origins_of_copy(
  from: Int,
  to: Int,
  distance: Int,
  length: Int,
  last: Int,
  is_inverted: Bool,
) -> List<Size?> {
  var sources = [1, 2].map(seed => random_bits(seed, count: 5 * window_bits))
  end = 4 * window_bits + last + 1
  for i in end - length..end { sources[to][i] = sources[from][i - distance] != is_inverted }
  find_origins(sources.map(bits => reading_of(bits)))
}

type Distance = Int where 1 <= it <= 16_320
type Position = Int where 191 <= it < window_bits

test "a copy of 128 samples is traced to its source, or of 192 if its period is under 64" (
  from: Bool,
  to: Bool,
  distance: Distance,
  last: Position,
  is_inverted: Bool,
) {
  length = if from == to and distance < 64 { 192 } else { 128 }
  origins = origins_of_copy(Int(from), Int(to), distance, length, last, is_inverted)
  expect origins[Int(to)] == Int(from)

  // Within one capture, the copy may be read first. Then each is traced to the other.
  is_mutual = Int(to) < Int(from) and distance < 64
  expect origins[Int(not to)] == if is_mutual { some(Int(to)) } else { none }
}

test "a copy is found if it's split between two windows" {
  expect origins_of_copy(0, 1, each(1, 63, 4100), 128, last: 63, is_inverted: false)
    == [none, some(0)]
}

test "a run that's short of the cutoff isn't taken for a repeat" {
  var bits = random_bits(1)
  start = each(607, 620, 640)
  bits[start - 1..start + 98].fill(false)
  bits[start..start + 97].fill(true)
  expect not has_repeat(window_of(bits))
}

test "straddle takes samples from both words" (low: u64, high: u64, shift: u8) {
  at = Int(shift % 64)
  expect bits_of([straddle(low, high, at)]) == bits_of([low, high])[at..at + 64]
}
