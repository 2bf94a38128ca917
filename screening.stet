// Runs every health test on the windows that the sources gave in one round.

import ./correlation { are_correlated, is_alternating, is_self_correlated }
import ./history { Reading }
import ./repetition { find_origins, has_long_run }
import ./window { Window, count_ones, window_bits, window_words }

// Why a window failed. One that would fail several tests is given the first of these.
//
// - `silent`: the source missed a capture, so its window has a gap.
// - `stuck`: it gave a long run of one bit.
// - `lopsided`: over three quarters of its samples were the same.
// - `repeating`: it gave a pattern that it had given before.
// - `self_correlated`: its samples depended on those just before.
// - `stuck_bit`: one bit of its data register was the same in every capture.
// - `alternating`: its even and odd samples had different biases.
// - `correlated`: it followed, or was followed by, the source with this number.
pub type Fault =
  | silent
  | stuck
  | lopsided
  | repeating
  | self_correlated
  | stuck_bit
  | alternating
  | correlated(Size)

Fault is Shown {
  fn text(self) -> Text {
    match self {
      :silent => "gave no samples"
      :stuck => "stuck at one value"
      :lopsided => "too biased"
      :repeating => "repeated a pattern"
      :self_correlated => "depended on its own earlier samples"
      :stuck_bit => "had a stuck register bit"
      :alternating => "biased differently in even and odd samples"
      :correlated(other) => "correlated with source {other}"
    }
  }
}

// The window is whole, passes its own tests, and is independent of every other one, even of those
// that failed.
pub spec fn is_clean(readings: [Reading], source: Int) -> Bool {
  is_clean_among(readings, source, source, readings.size)
}

// The same, counting only the lower sources before `low_end` and the higher ones before `high_end`.
spec fn is_clean_among(readings: [Reading], source: Int, low_end: Int, high_end: Int) -> Bool {
  0 <= source < readings.size
    and passes_first_tests(readings, source)
    and every other in 0..readings.size {
      (if other < low_end { not are_linked(readings[other], readings[source]) })
        and if source < other < high_end { not are_linked(readings[source], readings[other]) }
    }
}

// These are all the tests but cross-correlation.
spec fn passes_first_tests(readings: [Reading], source: Int) -> Bool {
  opaque
  readings.get(source) is some(reading)
    and own_fault(reading, repeats: false) is none
    and is_unshared(readings, source)
}

// It's neither a copy nor the original of one.
spec fn is_unshared(readings: [Reading], source: Int) -> Bool {
  every other in 0..readings.size {
    if origin_for(readings, other) is some(origin) { other != source and origin != source }
  }
}

// Claims can only call `find_origins` through an ordinary function with an optional result.
fn origin_for(readings: [Reading], source: Int) -> Size? { find_origins(readings)[source] }

// Returns the fault of each reading, or none if it passed.
pub fn screen(readings: [Reading]) -> List<Fault?> {
  claim result.size == readings.size
  claim every source in 0..readings.size { (result[source] is none) == is_clean(readings, source) }

  origins = find_origins(readings)
  prove every i in 0..readings.size { origin_for(readings, i) == origins[i] }
  var faults = List<Fault?>()
  for source, reading in readings {
    invariant every i in 0..source { (faults[i] is none) == passes_first_tests(readings, i) }

    fault = own_fault(reading, origins[source] == source) else copy_fault(origins, source)
    prove (copy_fault(origins, source) is none) == is_unshared(readings, source)
    prove (fault is none) == passes_first_tests(readings, source)
    faults.push(fault)
  }

  for high in 0..readings.size {
    for low in 0..high {
      invariant every i in 0..readings.size {
        low_end = if i < high { i } else if i == high { low } else { 0 }
        (faults[i] is none) == is_clean_among(readings, i, low_end, high + Int(i < low))
      }

      // Nothing in the samples says which one is the follower, so both fail.
      if are_linked(readings[low], readings[high]) {
        if faults[low] is none { faults[low] = :correlated(high) }
        if faults[high] is none { faults[high] = :correlated(low) }
      }
    }
  }

  faults
}

// Both a copy and its original fail, since one disturbance may have reached the two sources.
fn copy_fault(origins: [Size?], source: Size) -> Fault? {
  claim (result is none) == (origins[source] is none and not origins.has(source))

  other = try (origins[source] else origins.find(source))
  :correlated(other)
}

fn own_fault(reading: Reading, repeats: Bool) -> Fault? {
  // No test is left out, and a run may begin anywhere in the window before.
  claim (result is none)
    == (reading.window is some(window)
      and not has_long_run(samples_of(reading.previous(), window))
      and not is_lopsided(window)
      and not repeats
      and not is_self_correlated(window)
      and not has_stuck_bit(window)
      and not is_alternating(window))

  window = reading.window else return :silent
  var words = [u64(0); 2 * window_words], first = window_words
  words[window_words..].copy_from(window)
  if reading.previous() is some(previous) {
    words[..window_words].copy_from(previous)
    first = 0
  }

  // Without this step, the proof takes a long search.
  prove words[first..] == samples_of(reading.previous(), window)

  if has_long_run(words[first..]) { return :stuck }
  if is_lopsided(window) { return :lopsided }
  if repeats { return :repeating }
  if is_self_correlated(window) { return :self_correlated }
  if has_stuck_bit(window) { return :stuck_bit }
  if is_alternating(window) { return :alternating }
  none
}

spec fn samples_of(previous: Window?, window: Window) -> [u64] {
  if previous is some(earlier) { earlier[..] + window[..] } else { window[..] }
}

spec fn varies(words: [u64], bit: Int) -> Bool {
  (any word in words { has_bit(word, bit) }) and any word in words { not has_bit(word, bit) }
}

// The proportion test. It's loose because extraction removes any steady bias, so it only has to
// notice a source that has lost most of its noise.
fn is_lopsided(window: Window) -> Bool {
  claim result == (count_ones(window) < 1024 or count_ones(window) > 3072)

  not (window_bits / 4 <= count_ones(window) <= window_bits * 3 / 4)
}

// A few stuck bits hardly change the count of ones, but extraction passes them on in every word.
fn has_stuck_bit(window: Window) -> Bool {
  claim result == not every bit in 0..64 { varies(window, bit) }

  var were_one: u64 = 0, were_zero: u64 = 0
  for at, word in window {
    invariant every bit in 0..64 {
      has_bit(were_one, bit) == (any earlier in window[..at] { has_bit(earlier, bit) })
        and has_bit(were_zero, bit) == any earlier in window[..at] { not has_bit(earlier, bit) }
    }

    were_one |= word
    were_zero |= ~word
  }

  (were_one & were_zero) != u64.max_value()
}

fn are_linked(a: Reading, b: Reading) -> Bool {
  a.window is some(first) and b.window is some(second) and are_correlated(first, second)
}
