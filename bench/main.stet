// Times the driver on boards of several sizes, and the pool under crowds of readers. The times
// include the simulation of the board.

import noise { Pool, Reserve }
import tasks
import noise/board { Board }
import noise/driver { Driver }
import noise/simulated { Percent, SimulatedBoard }

const capacity = 65_536

fn fair_board(sources: Size) -> SimulatedBoard {
  SimulatedBoard.new(List.filled(sources, Percent(50)), seed: 1)
}

// Runs `work`, which returns how many bytes it got.
fn time(title: Str, work: fn() -> Int) {
  start = Clock.monotonic()
  bytes = work()
  elapsed = Clock.monotonic() - start
  rate = F64(bytes) / elapsed.float_seconds() / 1e6
  Console.print("{title.pad_end(44)} {elapsed.ms()} ms, {rate.to_fixed(1)} MB/s")
}

fn time_driver(sources: Size) {
  with Board = fair_board(sources) {
    var driver = Driver.new()
    time("polling {sources.with_noun("source", "sources")}", () => {
      var bytes = 0
      while bytes < 100_000_000 { bytes += driver.poll().size }
      bytes
    })
  }
}

// Returns how many bytes came.
fn draw(
  reader: noise.Reader,
  count: Size,
  timeout: Duration = forever,
  fail_in_outage: Bool = false,
) -> Int {
  bytes = noise.read(reader, count, timeout, fail_in_outage) catch _ { return 0 }
  bytes.size
}

fn time_readers() {
  time("one read of 1 GB", () => draw(0, 1_000_000_000))
  time("3,000,000 reads of 32 bytes", () => {
    var bytes = 0
    for _ in 0..3_000_000 { bytes += draw(0, 32) }
    bytes
  })

  time("20,000 readers of 256 bytes", () => tasks.map_index(20_000, i => draw(i, 256)).sum())
  time("one reader's 20,000 reads of 256 bytes", () => {
    tasks.map_index(20_000, _ => draw(0, 256)).sum()
  })

  time("20,000 readers who give up after 1 s", () => {
    tasks.map_index(20_000, i => draw(i, 1 << 40, 1s)).sum()
  })
}

fn wait_for_reserve() {
  while Pool.status().available < capacity and tasks.sleep(5ms) is :woke {}
}

// No bytes are coming, and the spare ones only cover the small requests.
fn time_outage() {
  time("20,000 who give up after 1 s of an outage", () => {
    tasks.map_index(20_000, i => draw(i, 1 << 40, 1s)).sum()
  })

  time("the same, each with 1 byte queued behind", () => {
    tasks
      .map_index(40_000, i => if i < 20_000 { draw(i, 1 << 40, 1s) } else { draw(i - 20_000, 1) })
      .sum()
  })
}

// The driver stops after 1 s, when each reader has been dealt some bytes.
fn time_start_of_outage() {
  _ = tasks.all(
    () => {
      _ = draw(0, capacity + 1)
      time("20,000 who fail in an outage after 1 s", () => {
        tasks.map_index(20_000, i => draw(i, 1 << 40, fail_in_outage: true)).sum()
      })
    },
    () => tasks.limit_waits(1s, () => with Board = fair_board(4) { noise.run() }),
  )
}

fn main() {
  for sources in [1, 4, 8, 64] { time_driver(sources) }
  with Pool = Reserve.new(capacity) {
    tasks.cancel_when(time_readers, () => with Board = fair_board(4) { noise.run() })
    tasks.cancel_when(wait_for_reserve, () => with Board = fair_board(4) { noise.run() })
    time_outage()
    time_start_of_outage()
  }
}
