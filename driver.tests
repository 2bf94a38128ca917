import ./simulated { Cure, Defect, SimulatedBoard, Symptom }

const captures_per_round = 64

fn board_with(defects: [Defect], seed: Int = 1) -> SimulatedBoard {
  var board = SimulatedBoard.new([50, 65, 35], seed)
  for defect in defects { board.add_defect(defect) }
  board
}

fn Driver.run(edit self, rounds: Int) -> List<u8> {
  var bytes = List<u8>()
  for _ in 0..rounds { bytes.append(@poll()) }
  bytes
}

test "biased sources start, pass their probation and give even bytes" with Board = board_with([]) {
  var driver = Driver.new()

  // One round off, two to warm up and four on probation.
  expect driver.run(7).is_empty()
  expect driver.health() == List.filled(3, Health { state: :healthy })
  bytes = driver.run(30)
  expect bytes.size > 30 * 3 * 370
  expect (bytes.sum(byte => byte.count_ones()) - 4 * bytes.size).abs()
    < 2 * (8 * bytes.size).isqrt()
}

test "each defect is found in its first round, and a restart brings the source back" {
  cases: List<(Symptom, Int, Fault)> = [
    (:stuck(false), 0, :stuck),
    (:stuck(true), 20, :lopsided),
    (:repeating(777), 0, :repeating),
    (:repeating(5), 30, :self_correlated),
    (:following(0, 3), 25, :correlated(0)),
    (:silent, 0, :silent),
  ]

  (symptom, flips, fault) = cases[each(0..cases.size)]
  defect = Defect { source: 1, symptom, flips, start: 10 * captures_per_round, cure: :restart }
  with Board = board_with([defect]) {
    var driver = Driver.new()
    _ = driver.run(11)
    expect driver.health()[1] == Health { state: :resting, failures: 1, last_fault: fault }
    expect driver.health()[2] == Health { state: :healthy }
    _ = driver.run(7)
    expect driver.health()[1] == Health { state: :healthy, failures: 1, last_fault: fault }
  }
}

test "a board whose sources are all bad gives nothing, and keeps being retried" {
  defects = [
    Defect { source: 0, symptom: :repeating(5000) },
    Defect { source: 1, symptom: :silent },
    Defect { source: 2, symptom: :stuck(true) },
  ]

  with Board = board_with(defects) {
    var driver = Driver.new()
    expect driver.run(80).is_empty()
    expect driver.health().all(health => health.failures >= 4)
  }
}

test "a board with no sources gives nothing" with Board = SimulatedBoard.new([], 1) {
  var driver = Driver.new()
  expect driver.run(10).is_empty() and driver.health().is_empty()
}

test "stopping turns the sources off" with Board = board_with([]) {
  var driver = Driver.new()
  _ = driver.run(4)
  driver.stop()
  Board.capture()
  for source in 0..3 { expect Board.read_status(source) == 0 }
}

// Two sources that give the same samples would give the same bytes, so a leak shows as a duplicate.
test "no bytes come twice from a follower, however late in a window it starts" (start: u8) {
  defect = Defect { source: 1, symptom: :following(0, 0), start: 9 * captures_per_round + start }
  with Board = board_with([defect]) {
    var driver = Driver.new(), seen = Set<u64>()
    bytes = driver.run(24)
    expect bytes.size > 4000
    for at in 0..=bytes.size - 8 { expect seen.add(bytes.load_le64(at)) }
  }
}
