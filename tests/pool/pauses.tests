// When the driver pauses between rounds, and what wakes it.

import tasks
import /board { Board }
import /noise { Pool, Reserve, read, run }
import ../boards { board_of }
import ./running { while_driver_pauses }

with Pool = Reserve.new(256)

// Wraps a board, and notes when each round starts.
shared type Stopwatch { captures: Size = 0, starts: List<MonotonicTime> = [] }

Stopwatch is Board {
  forward source_count, write_control, read_status, read_data

  fn capture(edit self) {
    if @captures % 64 == 0 { @starts.push(Clock.monotonic()) }
    @captures += 1

    // Simulated time stands still while the driver polls, so only this ends one that never pauses.
    expect @starts.size <= 30
    Board.capture()
  }
}

test "there's one round in each pause, while the reserve is full or no bytes are coming" {
  with Board = board_of([each(50, 100)]) {
    with Board = Stopwatch {} {
      tasks.limit_waits(205ms, () => run())
      expect Board.starts.size == 21
      for i in 1..21 { expect Board.starts[i] - Board.starts[i - 1] == 10ms }
    }
  }
}

test "a request wakes the driver, which doesn't pause until it's filled" {
  while_driver_pauses(() => expect read(1, 5000, 1s).size == 5000)
}

test "the driver is woken when the reserve falls below half, and not before" {
  while_driver_pauses(() => {
    _ = read(1, 128, 0s)
    _ = tasks.sleep(1s)
    expect Pool.status().available == 128
    _ = read(1, 1, 0s)
    _ = tasks.sleep(1s)
    expect Pool.status().available == 256
  })
}

test "a flush wakes the driver, which doesn't pause until the reserve is full again" {
  while_driver_pauses(() => {
    expect Pool.flush() == 256
    _ = tasks.sleep(1s)
    expect Pool.status().available == 256
  })
}
