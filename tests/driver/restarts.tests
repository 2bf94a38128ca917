// How sources start, fail, rest and start again.

import /board { Board }
import /driver { Driver, Fault, Health }
import /simulated { Defect, Symptom }
import ../boards { board_of, captures_per_round, following_pair }
import ./polling { board_with, raw_rounds, run_rounds }

test "biased sources start, pass their probation and give even bytes" with Board = board_with([]) {
  var driver = Driver.new()

  // One round off, two to warm up and four on probation.
  expect run_rounds(edit driver, 7).is_empty()
  expect driver.health() == List.filled(3, Health { state: :healthy })
  bytes = run_rounds(edit driver, 30)
  expect bytes.size > 30 * 3 * 370
  expect (bytes.sum(byte => byte.count_ones()) - 4 * bytes.size).abs()
    < 2 * (8 * bytes.size).isqrt()
}

test "each defect is found in its first round, and a restart brings the source back" {
  cases: List<(Symptom, Int, Fault)> = [
    (:stuck(false), 0, :stuck),
    (:stuck(true), 20, :lopsided),
    (:repeating(777), 0, :repeating),
    (:repeating(5), 30, :self_correlated),
    (:following(0, 3), 25, :correlated(0)),
    (:silent, 0, :silent),
  ]

  (symptom, flips, fault) = cases[each(0..cases.size)]
  defect = Defect { source: 1, symptom, flips, start: 10 * captures_per_round, cure: :restart }
  with Board = board_with([defect]) {
    var driver = Driver.new()
    _ = run_rounds(edit driver, 11)
    expect driver.health()[1] == Health { state: :resting, failures: 1, last_fault: fault }
    expect driver.health()[2] == Health { state: :healthy }
    _ = run_rounds(edit driver, 7)
    expect driver.health()[1] == Health { state: :healthy, failures: 1, last_fault: fault }
  }
}

test "one missed capture fails its window, wherever it falls" {
  start = 9 * captures_per_round + each(0..captures_per_round)
  with Board = board_with([Defect { source: 1, symptom: :silent, start, cure: :at(start + 1) }]) {
    var driver = Driver.new()
    _ = run_rounds(edit driver, 10)
    expect driver.health()[1] == Health { state: :resting, failures: 1, last_fault: :silent }
  }
}

test "a board whose sources are all bad gives nothing, and keeps being retried" {
  defects = [
    Defect { source: 0, symptom: :repeating(5000) },
    Defect { source: 1, symptom: :silent },
    Defect { source: 2, symptom: :stuck(true) },
  ]

  with Board = board_with(defects) {
    var driver = Driver.new()
    expect run_rounds(edit driver, 80).is_empty()
    expect driver.health().all(health => health.failures >= 4)
  }
}

test "a source and its follower keep failing, and give nothing" with Board = following_pair() {
  var driver = Driver.new()
  expect run_rounds(edit driver, 200).is_empty()
  expect driver.health().map(health => health.failures) == [8, 8]
}

test "a board with no sources gives nothing" with Board = board_of([]) {
  var driver = Driver.new()
  expect run_rounds(edit driver, 10).is_empty() and driver.health().is_empty()
}

test "a new driver restarts sources that were left on" {
  with Board = board_with([Defect { source: 1, symptom: :stuck(true), cure: :restart }]) {
    _ = raw_rounds(2)
    var driver = Driver.new()
    Board.capture()
    for source in 0..3 { expect Board.read_status(source) == 0 }
    _ = run_rounds(edit driver, 7)
    expect driver.health() == List.filled(3, Health { state: :healthy })
  }
}

test "stopping turns the sources off" with Board = board_with([]) {
  var driver = Driver.new()
  _ = run_rounds(edit driver, 4)
  driver.stop()
  Board.capture()
  for source in 0..3 { expect Board.read_status(source) == 0 }
}

// Wraps a board so that its sources never stop, and still say that they're ready while they're off.
type Unstoppable {}

Unstoppable is Board {
  forward source_count, capture, read_status, read_data

  fn write_control(self, source: Size, value: u32) {
    if value != 0 { Board.write_control(source, value) }
  }
}

test "a source that's off is ignored, even if it says that it's ready" {
  // Source 1 sticks for a round, and copies source 0 in the next, which it spends resting.
  stuck_at = 9 * captures_per_round
  off_at = stuck_at + captures_per_round
  on_at = off_at + captures_per_round
  board = board_with([
    Defect { source: 1, symptom: :stuck(true), start: stuck_at, cure: :at(off_at) },
    Defect { source: 1, symptom: :following(0, 0), start: off_at, cure: :at(on_at) },
  ])

  with Board = take board {
    with Board = Unstoppable {} {
      var driver = Driver.new()
      _ = run_rounds(edit driver, 10)
      expect driver.health()[1].state is :resting
      _ = run_rounds(edit driver, 5)
      expect driver.health().all(health => health.state is :healthy)
      expect driver.health().map(health => health.failures) == [0, 1, 0]
    }
  }
}
