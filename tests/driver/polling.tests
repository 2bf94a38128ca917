// Helpers for the tests that poll a driver, with no pool.

import /board { Board, power_bit, ready_bit }
import /driver { Driver }
import /simulated { Defect, SimulatedBoard }
import /window { Window, window_words }
import ../boards { board_of }

// A number of rounds between two controls.
pub type Gap = Int where 0 <= it <= 6

pub fn board_with(defects: [Defect], seed: Int = 1) -> SimulatedBoard {
  board_of([50, 65, 35], defects, seed)
}

pub fn run_rounds(edit driver: Driver, rounds: Int) -> List<u8> {
  var bytes = List<u8>()
  for _ in 0..rounds { bytes.append(driver.poll()) }
  bytes
}

// Returns the count of failures and the last fault of source 0.
pub fn record_of(driver: Driver) -> (Size, Text) {
  health = driver.health()[0]
  (health.failures, health.last_fault.map(fault => "{fault}") else "")
}

// Reads a board that's never restarted, and returns the windows of each round. The simulation's
// samples don't depend on the power, so these are what a driver sees on a board with the same seed.
pub fn raw_rounds(rounds: Int) -> List<List<Window>> {
  for source in 0..3 { Board.write_control(source, power_bit) }
  List.filled_by(rounds, _ => {
    var windows = List.filled(3, [u64(0); window_words])
    for word in 0..window_words {
      Board.capture()
      for source in 0..3 {
        if Board.read_status(source) != 0 { windows[source][word] = Board.read_data(source) }
      }
    }

    windows
  })
}

// One source, which is ready as soon as it's switched on. Each time, it gives the words of the next
// script, or of the last one again, and then only zeros.
pub data Scripted { scripts: List<List<u64>>, starts: Size = 0, captures: Size = 0 }

pub Scripted is Board {
  fn source_count(self) -> Size { 1 }

  fn write_control(edit self, _source: Size, value: u32) {
    if value == power_bit { @starts += 1 }
    @captures = 0
  }

  fn capture(edit self) { @captures += 1 }

  fn read_status(self, _source: Size) -> u32 {
    if @starts > 0 { ready_bit } else { 0 }
  }

  fn read_data(self, _source: Size) -> u64 {
    @scripts[min(@starts, @scripts.size) - 1].get(@captures - 1) else 0
  }
}
