// Powers every source, and waits for them to warm up.
fn warm_up() {
  for source in 0..Board.source_count() { Board.write_control(source, power_bit) }
  for _ in 0..warm_up_captures { Board.capture() }
}

// Returns each source's samples from the next captures.
fn record(captures: Size) -> List<List<Bool>> {
  var samples = List.filled(Board.source_count(), List<Bool>())
  for _ in 0..captures {
    Board.capture()
    for source in 0..samples.size {
      word = Board.read_data(source)
      for bit in 0..64 { samples[source].push(((word >> bit) & 1) == 1) }
    }
  }

  samples
}

fn board_with(defect: Defect) -> SimulatedBoard {
  var board = SimulatedBoard.new([50, 50], 1)
  board.add_defect(defect)
  board
}

test "a source is ready once it's powered and warm, until it's read"
    with Board = SimulatedBoard.new([50, 50], 1) {
  Board.write_control(0, power_bit)
  for _ in 0..warm_up_captures { Board.capture() }
  expect Board.read_status(0) == 0
  Board.capture()
  expect Board.read_status(0) == ready_bit and Board.read_status(1) == 0
  _ = Board.read_data(0)
  expect Board.read_status(0) == 0
}

test "a source has the bias that it was given" {
  ones = each(0, 30, 50, 72, 100)
  with Board = SimulatedBoard.new([ones], 1) {
    warm_up()
    expect (record(500)[0].count(bit => bit) - ones * 320).abs() < 320
  }
}

test "a repeating source has its period" {
  period = each(1, 7, 63, 64, 65, 1000)
  with Board = board_with(Defect { source: 0, symptom: :repeating(period) }) {
    warm_up()
    samples = record(40)[0]
    expect samples[period..] == samples[..samples.size - period]
  }
}

test "a follower copies its leader, and flips invert it" {
  delay = each(0, 5, 64, 70)
  with Board = board_with(Defect { source: 1, symptom: :following(0, delay), flips: 100 }) {
    warm_up()
    samples = record(4)
    expect samples[1][delay..].map(bit => not bit) == samples[0][..256 - delay]
  }
}

test "a defect lasts from its start to its end" {
  defect = Defect { source: 0, symptom: :silent, start: 101, cure: :at(103) }
  with Board = board_with(defect) {
    warm_up()
    for expected in [true, false, false, true] {
      Board.capture()
      expect (Board.read_status(0) == ready_bit) == expected
      if expected { _ = Board.read_data(0) }
    }
  }
}

test "a restart cures only the defects that say so" {
  cure = each(Cure.restart, Cure.incurable)
  with Board = board_with(Defect { source: 0, symptom: :stuck(true), cure }) {
    warm_up()
    expect record(2)[0].all(bit => bit)
    Board.write_control(0, 0)
    warm_up()
    expect record(2)[0].all(bit => bit) == (cure is :incurable)
  }
}
