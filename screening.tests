import random
import ./history { History }
import ./samples { interleave, random_bits, random_window, window_of }

fn screen_windows(windows: [Window]) -> List<Fault?> {
  screen(windows.map(window => Reading { window }))
}

fn after(previous: Window, window: Window) -> Reading {
  Reading { window, history: History { recent: [none, none, none, previous] } }
}

test "independent sources pass, even if they're biased" (seed: i32) {
  windows = [30, 50, 69, 70].map(percent => random_window(Int(seed) * 100 + percent, percent))
  expect screen_windows(windows) == [none, none, none, none]
}

test "a board with no sources has no faults" { expect screen([]).is_empty() }

test "a window with a gap fails alone" {
  readings = [Reading { window: none }, Reading { window: random_window(1) }]
  expect screen(readings) == [some(:silent), none]
}

test "a window passes with from a quarter to three quarters ones" {
  ones = each(1023, 1024, 3072, 3073)
  var bits = List.filled_by(window_bits, i => i < ones), rng = random.new(1)
  rng.shuffle(edit bits)
  expected: Fault? = if ones == 1023 or ones == 3073 { :lopsided } else { none }
  expect screen_windows([window_of(bits)]) == [expected]
}

test "a run that's split between two windows fails the second" {
  var previous = random_window(1), window = random_window(2)
  previous[63] = u64.max_value()
  window[0] = u64.max_value() >> 20
  expect screen_windows([previous, window]) == [none, none]
  expect screen([after(previous, window)]) == [some(:stuck)]
}

test "a run of 98 samples fails however it's split between two windows" {
  before = each(1..98)
  var bits = random_bits(1, count: 2 * window_bits)
  start = window_bits - before
  bits[start - 1..start + 99].fill(false)
  bits[start..start + 98].fill(true)
  previous = window_of(bits[..window_bits])
  expect screen([after(previous, window_of(bits[window_bits..]))]) == [some(:stuck)]
}

test "a window that repeats the one before it fails" {
  window = random_window(1)
  expect screen([after(window, window)]) == [some(:repeating)]
}

test "a window fails if it has any one word of the window before it" {
  previous = random_window(1)
  var window = random_window(2)
  window[63] = previous[each(0..window_words)]
  expect screen([after(previous, window)]) == [some(:repeating)]
}

test "samples that tend to stay the same fail" {
  var bits = random_bits(1, 35)
  for i in 1..bits.size { bits[i] = bits[i] != bits[i - 1] }
  expect screen_windows([window_of(bits)]) == [some(:self_correlated)]
}

test "both of a correlated pair fail, and the source between them doesn't" {
  windows = [random_window(1), random_window(2), random_window(1)]
  expect screen_windows(windows) == [some(:correlated(2)), none, some(:correlated(0))]
}

test "a window that shares bits with a failed one fails too" {
  var broken = random_window(1)
  broken[..4].fill(0)
  expect screen_windows([broken, random_window(1)]) == [some(:stuck), some(:correlated(0))]
}

test "a distant copy fails along with its original, and the source between them doesn't" {
  var readings = [1, 2, 3].map(seed => Reading { window: random_window(seed) })
  (leader, follower) = each((0, 2), (2, 0))
  readings[leader].history.recent[each(0..4)] = readings[follower].window
  expect screen(readings) == [some(:correlated(2)), none, some(:correlated(0))]
}

test "a copy of the window that made a source healthy fails as a copy of a recent one does" {
  var readings = [1, 2, 3].map(seed => Reading { window: random_window(seed) })
  var landmark = random_window(4)
  landmark[each(0, 63)] = random_window(3)[5]
  original = each(0, 2)
  readings[original].history.landmark = landmark
  expected: List<Fault?> = if original == 2 {
    [none, none, some(:repeating)]
  } else {
    [some(:correlated(2)), none, some(:correlated(0))]
  }

  expect screen(readings) == expected
}

// Has 60 ones in 100 even samples, and 40 in as many odd ones.
fn alternating_window() -> Window { interleave(random_bits(1, 60), random_bits(2, 40)) }

fn with_bits_set(take window: Window, bits: u64) -> Window {
  for edit word in window { word |= bits }
  window
}

test "a stuck bit comes before an alternation, and both before a fault that names another source" {
  alternating = alternating_window()
  stuck = with_bits_set(alternating, 1)
  expect screen_windows([stuck, alternating]) == [some(:stuck_bit), some(:alternating)]
}

test "a source's other faults of its own come before a stuck bit or an alternation" {
  window = with_bits_set(alternating_window(), 1)
  expect screen([after(window, window)]) == [some(:repeating)]
  expect screen_windows([with_bits_set(window, 0x5555_5555_5555_5555)]) == [some(:self_correlated)]
}
