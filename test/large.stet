// Runs the built package at a size that the other tests can't: 64 MiB from biased sources, shared
// among 2,000 readers, while sources fail and recover.

import noise { Pool, Reserve }
import tasks
import noise/board { Board }
import noise/simulated { Defect, SimulatedBoard }

const readers = 2000
const small_read = 8 << 10
const large_read = (64 << 20) - readers * small_read

type Mismatch { what: Text }

fn ensure(holds: Bool, what: Str) {
  if not holds { fail Mismatch { what } }
}

// Sources 4 and 5 never go wrong. The others each do once, partway through a window.
fn troubled_board() -> SimulatedBoard {
  var board = SimulatedBoard.new([50, 65, 35, 60, 30, 70], seed: 1)
  cure = simulated.Cure.restart
  board.add_defect(Defect { source: 0, symptom: :stuck(false), start: 100_010, cure })
  board.add_defect(Defect { source: 1, symptom: :repeating(1000), start: 200_020, cure })
  board.add_defect(Defect { source: 3, symptom: :following(2, 0), start: 300_062, cure })
  board
}

fn draw_all() -> List<u8> {
  replies = tasks.map_index(readers + 1, reader => {
    noise.read(reader, if reader == 0 { large_read } else { small_read }, 60s)
  })

  sources = Pool.status().sources
  ensure(sources.all(health => health.state is :healthy), "every source is healthy again")
  ensure(sources.map(health => health.failures) == [1, 1, 1, 1, 0, 0], "there's no false alarm")
  replies.flat_map(bytes => bytes)
}

// Pearson's statistic for pairs of bytes has a mean of 65,535 and a standard deviation of 362.
fn check_uniform(bytes: [u8]) {
  var counts = List.filled(1 << 16, 0)
  for at in 0..bytes.size by 2 { counts[bytes.load_le16(at)] += 1 }
  expected = bytes.size / 2 / counts.size
  chi_square = counts.sum(count => (count - expected).pow(2)) / expected
  ensure((chi_square - 65_535).abs() < 5 * 362, "pairs of bytes are uniform: {chi_square}")
}

// Sampling by content finds a duplicate wherever it's aligned.
fn check_no_duplicates(bytes: [u8]) {
  var seen = Set<u64>()
  for at in 0..=bytes.size - 8 {
    if bytes[at] < 8 {
      ensure(seen.add(bytes.load_le64(at)), "the bytes at {at} are new")
    }
  }
}

fn main() -> u8 {
  {
    bytes = with Pool = Reserve.new(65_536) {
      tasks.cancel_when(draw_all, () => with Board = troubled_board() { noise.run() })
    }

    ensure(bytes.size == 64 << 20, "every request is filled")
    check_uniform(bytes)
    check_no_duplicates(bytes)
  } catch Mismatch(mismatch) {
    Console.print("expected that {mismatch.what}")
    return 1
  }

  0
}
