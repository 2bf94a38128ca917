// Times the driver on boards of several sizes, and the pool under crowds of readers. The times
// include the simulation of the board.

import noise { Pool, Reserve }
import tasks
import noise/board { Board }
import noise/driver { Driver }
import noise/simulated { Percent, SimulatedBoard }

fn fair_board(sources: Size) -> SimulatedBoard {
  SimulatedBoard.new(List.filled(sources, Percent(50)), seed: 1)
}

// Runs `work`, which returns how many bytes it got.
fn time(title: Str, work: fn() -> Int) {
  start = Clock.monotonic()
  bytes = work()
  elapsed = Clock.monotonic() - start
  rate = F64(bytes) / elapsed.float_seconds() / 1e6
  Console.print("{title.pad_end(44)} {elapsed.ms()} ms, {rate.to_fixed(1)} MB/s")
}

fn time_driver(sources: Size) {
  with Board = fair_board(sources) {
    var driver = Driver.new()
    time("polling {sources.with_noun("source", "sources")}", () => {
      var bytes = 0
      while bytes < 100_000_000 { bytes += driver.poll().size }
      bytes
    })
  }
}

// Returns how many bytes came.
fn draw(reader: noise.Reader, count: Size, timeout: Duration = forever) -> Int {
  bytes = noise.read(reader, count, timeout) catch _ { return 0 }
  bytes.size
}

fn time_readers() {
  time("one read of 1 GB", () => draw(0, 1_000_000_000))
  time("3,000,000 reads of 32 bytes", () => {
    var bytes = 0
    for _ in 0..3_000_000 { bytes += draw(0, 32) }
    bytes
  })

  time("20,000 readers of 256 bytes", () => tasks.map_index(20_000, i => draw(i, 256)).sum())
  time("one reader's 20,000 reads of 256 bytes", () => {
    tasks.map_index(20_000, _ => draw(0, 256)).sum()
  })

  time("20,000 readers who give up after 1 s", () => {
    tasks.map_index(20_000, i => draw(i, 1 << 40, 1s)).sum()
  })
}

fn main() {
  for sources in [1, 4, 8, 64] { time_driver(sources) }
  with Pool = Reserve.new(65_536) {
    tasks.cancel_when(time_readers, () => with Board = fair_board(4) { noise.run() })
  }
}
