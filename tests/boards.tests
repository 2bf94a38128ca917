// Boards for the tests of the driver and of the pool. All have seed 1, unless one is given.

import /board { Board }
import /simulated { Cure, Defect, Delay, Percent, SimulatedBoard }

pub const captures_per_round = 64

// Each test names the sources that its board has, as a `Number`.
pub type Control<Number> = retire(Number) | reinstate(Number) | flush

// It has one source for each percentage of ones.
pub fn board_of(ones: [Percent], defects: [Defect] = [], seed: Int = 1) -> SimulatedBoard {
  var board = SimulatedBoard.new(ones, seed)
  for defect in defects { board.add_defect(defect) }
  board
}

pub fn sound_pair() -> SimulatedBoard { board_of([50, 50]) }

pub fn following_pair(delay: Delay = 16, start: Size = 0) -> SimulatedBoard {
  board_of([50, 50], [Defect { source: 1, symptom: :following(0, delay), start }])
}

// Every source sticks from the capture `start`. By default, the board [50] has given 5,447 bytes by
// then.
pub fn failing_board(
  ones: [Percent],
  start: Size = 1280,
  cure: Cure = :incurable,
) -> SimulatedBoard {
  defects =
    List.filled_by(ones.size, source => { Defect { source, symptom: :stuck(false), start, cure } })

  board_of(ones, defects)
}

// What has been written to a source's control register.
pub fn controls_of(source: Size) -> List<u32> {
  Board.write_control.calls.filter(call => call.args.source == source).map(call => call.args.value)
}
