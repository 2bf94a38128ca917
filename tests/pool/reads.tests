// What one read gets, how long it waits, and how it's refused.

import tasks
import /noise { Pool, Reserve, has_no_duplicates, read }
import ../boards { board_of, failing_board }
import ./running { beside_driver, while_driver_pauses }

with Pool = Reserve.new(256)

test "a read waits for the sources to start, and may be larger than the reserve" {
  bytes = beside_driver(board_of([50, 60]), () => read(1, 5000, 1s))
  expect bytes.size == 5000 and has_no_duplicates([bytes])
  expect Pool.status().sources.is_empty()
}

test "a reserve with a capacity of 0 serves a read that waits, and keeps nothing"
    with Pool = Reserve.new(0) {
  beside_driver(board_of([50]), () => {
    expect read(1, 32, 1s).size == 32
    expect read(1, 32, 0s) fails :timed_out
    expect Pool.status().available == 0 and Pool.flush() == 0
  })
}

test "a read waits however short its timeout is, so long as it's above zero" {
  while_driver_pauses(() => expect read(1, 5000, each(500us, 1us)).size == 5000)
}

test "a read that waits out a failure gets its bytes" {
  beside_driver(failing_board([50, 60], start: 640, cure: :at(1500)), () => {
    expect read(1, 10_000, forever).size == 10_000
    expect Pool.status().sources.all(health => health.failures > 1)
  })
}

test "with no driver, only an empty read succeeds" {
  expect read(1, 0, 0s).is_empty()
  expect read(1, 1, each(0s, 1h)) fails :timed_out
  expect tasks.limit_waits(1s, () => read(1, 1, forever)) fails :canceled
  expect not Pool.is_full() and Pool.status().available == 0
}

test "when every source has failed, the reserve is used up and then reads fail" {
  beside_driver(failing_board([50, 60], start: 640), () => {
    _ = tasks.sleep(300ms)
    expect Pool.status().sources.all(health => health.last_fault == some(:stuck))
    expect read(1, 257, 100ms) fails :timed_out
    expect read(1, 256, 0s).size == 256
    expect read(1, 1, 500ms) fails :timed_out
  })
}

test "a read in a canceled task has nothing set aside for it" {
  expect tasks.limit_waits(0s, () => read(1, 10, forever)) fails :canceled
  expect Pool.request.calls.is_empty()
}

type Crowd = Int where 1 <= it <= 3

// The driver needs 8 rounds to give a byte, and has no pause, so each try only has to let it run.
test "however reads are refused, those who do nothing but ask again get their bytes" (
  timeout_us: i8,
  fail_in_outage: Bool,
  is_canceled: Bool,
  readers: Crowd,
) {
  timeout = 1us * Int(timeout_us)
  beside_driver(board_of([50]), pause: 0s, () => tasks.each_index(readers, reader => {
    deadline = if is_canceled { 0s } else { forever }
    tasks.limit_waits(deadline, () => {
      var tries = 0
      while (read(reader, 32, timeout, fail_in_outage) catch _ { [] }).is_empty() {
        tries += 1
        expect tries < 100
      }
    })
  }))
}
