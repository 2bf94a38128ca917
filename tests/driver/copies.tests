// That no byte comes from a glitch or a copy, and which source a copy's fault names.

import /board { Board }
import /driver { Driver, Health }
import /extract { extract }
import /simulated { Cure, Defect, Delay, Period, Symptom }
import ../boards { board_of, captures_per_round }
import ./polling { board_with, raw_rounds, run_rounds }

type Glitch = stuck(Bool) | repeating(u16) | following(u8) | silent

// Where a source's samples are copied from, at any distance that the board can simulate.
type Original = itself(Period) | neighbor(Delay)

fn copying(original: Original, is_inverted: Bool, start: Size, cure: Cure) -> Defect {
  symptom: Symptom = match original {
    :itself(period) => :repeating(period)
    :neighbor(delay) => :following(0, delay)
  }

  Defect { source: 2, symptom, flips: if is_inverted { 100 } else { 0 }, start, cure }
}

fn involves(defect: Defect, source: Int) -> Bool {
  defect.source == source or (defect.symptom is :following(leader, _) and leader == source)
}

fn touches(defect: Defect, source: Int, round: Int) -> Bool {
  :at(end) = defect.cure else panic("these defects end at a set time")
  defect.source == source
    and defect.start < (round + 1) * captures_per_round
    and end > round * captures_per_round
}

// Finds the windows that the driver's bytes came from, without asking the health tests. No byte
// may come from anywhere else, or from a window in which a defect showed.
fn expect_only_sound_windows(defects: [Defect], seed: Int) {
  rounds = 18
  raw = with Board = board_with(defects, seed) { raw_rounds(rounds) }
  with Board = board_with(defects, seed) {
    var driver = Driver.new()
    expect driver.poll().is_empty()
    for round in 0..rounds - 1 {
      var bytes = driver.poll()
      for source in 0..3 {
        expected = extract(raw[round][source])
        if not expected.is_empty() and bytes.starts_with(expected) {
          bytes.remove_range(0, expected.size)
          expect not defects.any(defect => touches(defect, source, round))
        } else if round >= 6 {
          expect defects.any(defect => involves(defect, source))
        }
      }

      expect bytes.is_empty()
    }
  }
}

// The same samples would give the same bytes, so a copy that leaks shows as a duplicate.
fn expect_no_bytes_twice(defects: [Defect], rounds: Int = 24) {
  with Board = board_with(defects) {
    var driver = Driver.new(), seen = Set<u64>()
    bytes = run_rounds(edit driver, rounds)
    expect bytes.size > 4000
    for at in 0..=bytes.size - 8 { expect seen.add(bytes.load_le64(at)) }
  }
}

test "no byte comes from a window that a glitch of half a window or more touched" (
  glitch: Glitch,
  start: u8,
  extra_length: u8,
  seed: Int,
) {
  symptom: Symptom = match glitch {
    :stuck(is_high) => :stuck(is_high)
    :repeating(period) => :repeating(Int(period) % 4096 + 1)
    :following(delay) => :following(0, delay % 17)
    :silent => :silent
  }

  first = 7 * captures_per_round + Int(start)
  cure = Cure.at(first + 32 + Int(extra_length))
  expect_only_sound_windows([Defect { source: 2, symptom, start: first, cure }], seed)
}

test "no byte comes from a window that a copy of 192 samples or more touched" (
  original: Original,
  is_inverted: Bool,
  start: u8,
  extra_length: u8,
  seed: Int,
) {
  first = 7 * captures_per_round + Int(start)
  cure = Cure.at(first + 3 + Int(extra_length))
  expect_only_sound_windows([copying(original, is_inverted, first, cure)], seed)
}

test "a pattern that comes and goes inside one window is withheld" {
  start = 9 * captures_per_round + 10
  defect = Defect { source: 1, symptom: :repeating(777), start, cure: :at(start + 6) }
  expect_only_sound_windows([defect], 1)
}

test "a source that follows another for just 256 samples is withheld" {
  start = 9 * captures_per_round + 10
  defect = Defect { source: 1, symptom: :following(0, 0), start, cure: :at(start + 4) }
  expect_only_sound_windows([defect], 1)
}

test "no bytes come twice from a follower, however late in a window it starts" (start: u8) {
  defect = Defect { source: 1, symptom: :following(0, 0), start: 9 * captures_per_round + start }
  expect_no_bytes_twice([defect])
}

test "no bytes come twice from a follower that's a word or a window behind" {
  expect_no_bytes_twice([Defect { source: 1, symptom: :following(0, each(64, 4096)) }])
}

test "no bytes come twice from a pattern that's two windows long" {
  expect_no_bytes_twice([Defect { source: 1, symptom: :repeating(8192) }])
}

test "no bytes come twice from a source that gives each window again, inverted" {
  expect_no_bytes_twice([Defect { source: 1, symptom: :repeating(4096), flips: 100 }])
}

// Source 0 misses a capture too, so that the two may rest and restart at different times.
test "no bytes come twice from a source that goes on copying through its restarts" (
  original: Original,
  is_inverted: Bool,
  start: u16,
  missed: u16,
) {
  gap = Int(missed) % 1024
  defects = [
    copying(original, is_inverted, Int(start) % 1024, :incurable),
    Defect { source: 0, symptom: :silent, start: gap, cure: :at(gap + 1) },
  ]

  expect_no_bytes_twice(defects, rounds: 40)
}

test "a copy from beyond the recent rounds fails at the window that made its original healthy" {
  defects = [
    Defect { source: 1, symptom: :following(0, 12_288) },
    Defect { source: 2, symptom: :following(1, 12_288) },
  ]

  with Board = board_of([50, 50, 50], defects) {
    var driver = Driver.new()
    driver.retire(1)
    expect run_rounds(edit driver, 7).is_empty()
    for size in [844, 831, 836, 840, 841, 0] { expect driver.poll().size == size }
    expect driver.health() == [
      Health { failures: 1, last_fault: :correlated(2) },
      Health { state: :retired },
      Health { failures: 1, last_fault: :correlated(0) },
    ]
  }
}

test "a copy's fault names a source that gave the samples before it" {
  defects = [
    Defect { source: 1, symptom: :following(0, 64), start: 660 },
    Defect { source: 2, symptom: :following(0, 128), start: 670 },
  ]

  with Board = board_of([50, 50, 50], defects) {
    var driver = Driver.new()
    _ = run_rounds(edit driver, 11)
    expect driver.health().map(health => health.failures) == [1, 1, 1]
    expect driver.health().map(health => health.last_fault)
      == [some(:correlated(1)), some(:correlated(0)), some(:correlated(0))]
  }
}

test "a copy's fault names another copy, if that's the one it matches soonest" {
  defects = [
    Defect { source: 1, symptom: :following(0, 74), start: 660 },
    Defect { source: 2, symptom: :following(0, 138), start: 670 },
  ]

  with Board = board_of([50, 50, 50], defects) {
    var driver = Driver.new()
    _ = run_rounds(edit driver, 11)
    expect driver.health().map(health => health.failures) == [1, 1, 1]
    expect driver.health().map(health => health.last_fault)
      == [some(:correlated(1)), some(:correlated(0)), some(:correlated(1))]
  }
}

test "the source that a copy's fault names needn't be the first that gave the samples" {
  defects = [
    Defect { source: 2, symptom: :following(0, 0), start: 576 },
    Defect { source: 1, symptom: :following(0, 4096), start: 640 },
    Defect { source: 3, symptom: :following(2, 8192), start: 704 },
  ]

  with Board = board_of([50, 50, 50, 50], defects) {
    var driver = Driver.new()
    driver.retire(0)
    _ = run_rounds(edit driver, 12)
    expect driver.health()[3].last_fault == some(:correlated(1))
  }
}
