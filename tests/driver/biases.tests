// Stuck register bits and biases that alternate, which fail a source, and steady ones, which don't.

import /board { Board }
import /driver { Driver, Health }
import /extract { extract }
import /samples { bits_of, interleave, plain_chi_square, random_bits, random_window, window_of }
import /simulated { Defect }
import /window { Window, window_bits, window_words }
import ../boards { board_of }
import ./polling { Scripted, record_of, run_rounds }

// Wraps a board, and holds the `mask` bits of every word at those of `value`, from capture `start`.
type StuckBits { mask: u64, value: u64, start: Size = 0, captures: Size = 0 }

StuckBits is Board {
  forward source_count, write_control, read_status

  fn capture(edit self) {
    @captures += 1
    Board.capture()
  }

  fn read_data(self, source: Size) -> u64 {
    word = Board.read_data(source)
    if @captures > @start { (word & ~@mask) | (@value & @mask) } else { word }
  }
}

test "a source whose low byte is stuck gives nothing" with Board = board_of([50]) {
  with Board = StuckBits { mask: 0xff, value: 0x1d } {
    var driver = Driver.new()
    expect run_rounds(edit driver, 2000).size == 0
    expect record_of(driver) == (15, "had a stuck register bit")
  }
}

test "a bit that sticks fails the first window that it's stuck throughout" {
  with Board = board_of([50]) {
    with Board = StuckBits { mask: u64(1) << 63, value: 0, start: 1300 } {
      var driver = Driver.new()
      expect run_rounds(edit driver, 21).size == 5869 and record_of(driver) == (0, "")
      expect driver.poll().size == 0 and record_of(driver) == (1, "had a stuck register bit")
      expect run_rounds(edit driver, 1978).size == 0
    }
  }
}

test "a period of 64 fails as a pattern, though it holds every register bit still" {
  with Board = board_of([50], [Defect { source: 0, symptom: :repeating(64) }]) {
    var driver = Driver.new()
    expect run_rounds(edit driver, 2000).size == 0
    expect record_of(driver) == (15, "repeated a pattern")
  }
}

// Makes one source from the even samples of a board's source 0, and the odd ones of its source 1.
type Interleaved {}

Interleaved is Board {
  forward capture, read_status

  fn source_count(self) -> Size { 1 }

  fn write_control(self, _source: Size, value: u32) {
    for source in 0..2 { Board.write_control(source, value) }
  }

  fn read_data(self, _source: Size) -> u64 {
    (Board.read_data(0) & 0x5555_5555_5555_5555) | (Board.read_data(1) & 0xaaaa_aaaa_aaaa_aaaa)
  }
}

test "a source whose bias alternates gives nothing" with Board = board_of([60, 40]) {
  with Board = Interleaved {} {
    var driver = Driver.new()
    expect run_rounds(edit driver, 2000).size == 0
    expect record_of(driver) == (15, "biased differently in even and odd samples")
  }
}

test "a steady bias never fails a source" with Board = board_of([30, 50, 70]) {
  var driver = Driver.new()
  expect run_rounds(edit driver, 2000).size == 2_283_874
  expect driver.health() == List.filled(3, Health { state: :healthy })
}

type Place = Int where 0 <= it < 64

type Share = Int where 40 <= it <= 60

// - `held`: this register bit has one value, in every capture but the one that's given, if any is.
// - `alternating`: these are the percentages of ones in the even samples and the odd ones.
type Skew = held(Place, Bool, Place?) | alternating(Share, Share)

fn skewed_window(skew: Skew, seed: Int) -> Window {
  match skew {
    :held(bit, value, exception) => {
      var bits = random_bits(seed)
      for capture in 0..window_words { bits[64 * capture + bit] = value != (capture == exception) }
      window_of(bits)
    }
    :alternating(even, odd) => interleave(random_bits(seed, even), random_bits(~seed, odd))
  }
}

// Whether a sample's place in its word gives its value away, by the two rules in README.md.
fn plain_is_skewed(window: Window) -> Bool {
  bits = bits_of(window)
  for bit in 0..64 {
    if List.filled_by(window_words, capture => bits[64 * capture + bit]).count(it => it) is 0 | 64 {
      return true
    }
  }

  plain_chi_square(bits, List.filled_by(window_bits, i => i % 2 == 0), lag: 0) > 49.0
}

type Turn = Int where 0 <= it < 8

test "a window gives bytes exactly when no register bit is stuck and its bias doesn't alternate" (
  skew: Skew,
  turn: Turn,
  seed: u32,
) {
  var windows = List.filled_by(9, i => random_window(-1 - i))
  windows[turn] = skewed_window(skew, Int(seed) + 100)

  // The first three are probation's, and each of the rest waits for the next to pass.
  passes = if plain_is_skewed(windows[turn]) { turn } else { windows.size }
  expected = windows[3..max(passes - 1, 3)].flat_map(window => extract(window))
  with Board = Scripted { scripts: [windows.flat_map(window => copy window[..])] } {
    var driver = Driver.new()
    expect run_rounds(edit driver, 1 + min(passes + 1, windows.size)) == expected
    expect driver.health()[0].failures == Int(passes < windows.size)
  }
}
