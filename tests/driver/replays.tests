// A source that gives the same samples again after a restart.

import /board { Board }
import /driver { Driver }
import /samples { random_bits, words_of }
import /window { window_bits }
import ./polling { Gap, Scripted, record_of, run_rounds }

fn sound_words(seed: Int, skipped: Size = 0) -> List<u64> {
  words_of(random_bits(seed, count: 81_920)[skipped..])
}

// Returns the numbers of the polls that gave bytes, counting from 1.
fn Driver.fruitful_polls(edit self, first: Int, last: Int) -> List<Int> {
  var fruitful = List<Int>()
  for number in first..=last {
    if not @poll().is_empty() { fruitful.push(number) }
  }

  fruitful
}

test "a source that gives the same samples after each restart gives their bytes once" {
  with Board = Scripted { scripts: [sound_words(1), sound_words(1, skipped: each(0, 1000))] } {
    var driver = Driver.new()
    expect driver.fruitful_polls(1, 2000) == List.filled_by(16, i => 6 + i)
    expect record_of(driver).1 == "repeated a pattern"
  }
}

test "a source that I restart myself gives its bytes once too"
    with Board = Scripted { scripts: [sound_words(1)] } {
  var driver = Driver.new()
  expect driver.fruitful_polls(1, 12) == [6, 7, 8, 9, 10, 11, 12]
  driver.retire(0)
  driver.reinstate(0)
  expect driver.fruitful_polls(13, 2000).is_empty()
  expect record_of(driver).1 == "repeated a pattern"
}

// Where a later start begins in the first one's samples. It may give new ones before it gets to 0.
type Offset = Int where -4032 <= it <= 16_320

type Interruption = restart(Gap) | flush

test "once a source has been healthy, no replay of its start gives a byte, whatever I do" (
  offsets: [Offset; 3],
  is_inverted: Bool,
  steps: [(Interruption, Gap); 4],
) {
  samples = random_bits(1, count: 10 * window_bits)
  var scripts: List<List<u64>> = [words_of(samples)]
  for i, offset in offsets {
    replay = random_bits(2 + i, count: max(-offset, 0)) + samples[max(offset, 0)..]
    scripts.push(words_of(replay.map(bit => bit != is_inverted)))
  }

  with Board = Scripted { scripts } {
    var driver = Driver.new()
    expect driver.fruitful_polls(1, 6) == [6]
    for (interruption, gap) in steps {
      match interruption {
        :restart(rounds_off) => {
          driver.retire(0)
          expect run_rounds(edit driver, rounds_off).is_empty()
          driver.reinstate(0)
        }
        :flush => driver.flush()
      }

      for _ in 0..gap { expect driver.poll().is_empty() or Board.starts == 1 }
    }

    for _ in 0..60 { expect driver.poll().is_empty() or Board.starts == 1 }
    expect Board.starts > 3
  }
}

// Returns whether each start passes its probation. In between, the source is off for over four
// rounds.
fn passed_starts(seeds: [Int]) -> List<Bool> {
  with Board = Scripted { scripts: seeds.map(seed => sound_words(seed)) } {
    var driver = Driver.new(), passed = List<Bool>()
    for _ in seeds {
      _ = run_rounds(edit driver, 5)
      passed.push(driver.health()[0].state is :healthy)
      driver.retire(0)
      _ = run_rounds(edit driver, 5)
      driver.reinstate(0)
    }

    passed
  }
}

test "the window that made a source healthy is only remembered until another does" {
  expect passed_starts([1, 1, 2, 2, 1]) == [true, false, true, false, true]
}

test "a new driver remembers nothing" with Board = Scripted { scripts: [sound_words(1)] } {
  var first = Driver.new()
  bytes = run_rounds(edit first, 10)
  first.stop()
  var second = Driver.new()
  expect run_rounds(edit second, 10) == bytes and not bytes.is_empty()
}
