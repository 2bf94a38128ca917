// How several readers share the new bytes, and those of a request that gives up.

import cores
import sim
import tasks
import /noise {
  Pool, Reserve, full_reserve, has_no_duplicates, has_waiting, is_filled, promised_bytes, read,
  zeros,
}
import ../boards { board_of }
import ./running { beside_driver, panic_of, planted_bug }

with Pool = Reserve.new(256)

test "a reader with many requests finishes after one who asks for a little less in all" {
  ends = tasks.cancel_when(
    () => tasks.map_index(11, task => {
      _ = if task < 10 { read(1, 100, forever) } else { read(2, 900, forever) }
      Clock.monotonic()
    }),
    () => while tasks.sleep(1s) is :woke { Pool.deposit([u8(0); 200], []) },
  )

  expect ends[7] < ends[10] < ends[9]
}

test "a huge read is filled while 50 other readers keep drawing keys" {
  var keys = List.filled(50, List<u8>())
  with Pool = Reserve.new(4096) {
    large = beside_driver(board_of([50; 8]), () => {
      _ = tasks.sleep(105ms)
      expect Pool.status().available == 4096
      tasks.cancel_when_with(
        edit keys,
        () => read(1, 1_000_000, forever),
        (edit all) => tasks.each(
          edit all,
          (i, edit drawn) => while tasks.yield_now() {
            drawn.append(read(i + 2, 32, forever) catch :canceled { [] })
          },
        ),
      )
    })

    expect large.size == 1_000_000 and keys.all(drawn => drawn.size > 100 * 32)
    expect has_no_duplicates(keys + [large])
  }
}

test "a reader is woken when another gives up and leaves it enough" {
  start = Clock.monotonic()
  _ = tasks.all(
    () => expect read(1, 10, 1s) fails :timed_out,
    () => {
      _ = tasks.sleep(500ms)
      Pool.deposit([1, 2, 3], [])
      expect read(2, 3, 1h) == [1, 2, 3]
    },
  )

  expect Clock.monotonic() - start == 1s
}

// Has reader 1 wait for `count` bytes. A second later, this runs `work` and then stops the reader
// by a panic.
fn stop_reader(count: Size, work: concurrent fn()) {
  sim.allow_panics(1)
  message = panic_of(() => {
    _ = tasks.all(
      () => read(1, count, forever) catch e { panic("{e}") },
      () => {
        _ = tasks.sleep(1s)
        work()
        panic(planted_bug)
      },
    )
  })

  expect message == planted_bug
}

test "a reader that's stopped while it waits gives its share back" {
  stop_reader(count: 10, () => Pool.deposit([1, 2, 3], []))
  expect read(2, 3, 0s) == [1, 2, 3]
}

test "a reader that's stopped once it's filled gives up all its bytes, even the spare ones" {
  Pool.deposit(zeros(10), [])
  other = Pool.request(2, 100, fail_in_outage: false)
  stop_reader(count: 12, () => {
    // Each reader is dealt 2, and the spare bytes complete reader 1.
    Pool.deposit(zeros(4), [])
    expect Pool.status().available == 0
  })

  expect Pool.status().available == 0
  Pool.deposit(zeros(85), [])
  expect not is_filled(other)
  Pool.deposit(zeros(1), [])
  expect is_filled(other)
}

// Each reader has a small request behind a large one. The small ones are filled one at a time, by
// the spare bytes as each large one gives up, or by new bytes after that.
test "a crowd isn't all woken for each request that's filled" {
  readers = 200
  spare = each(0, readers / 2, readers)
  with Pool = full_reserve(spare) {
    tasks.cancel_when(
      () => tasks.each_index(2 * readers, task => {
        if task < readers {
          expect read(task, 5000, 1s + 1ms * task) fails :timed_out
        } else {
          _ = tasks.sleep(500ms)
          expect read(task - readers, 1, forever).size == 1
        }
      }),
      () => {
        _ = tasks.sleep(2s)
        while tasks.sleep(1ms) is :woke { Pool.deposit([0], []) }
      },
    )

    // A request is looked at as it starts to wait, and as it ends.
    expect Pool.has_answer.calls.size <= 2 * Pool.request.calls.size
    expect promised_bytes() == 0 and not has_waiting()
  }
}

test "readers who act at once, with some giving up, never share a byte" {
  simulate(only: [], () => {
    replies = beside_driver(board_of([50]), () => tasks.map_index(6, task => {
      if task >= 4 {
        return read(task, 400, 75ms) catch :timed_out { [] }
      }

      read(task % 3, 150, forever) + read(task % 3, 50, forever)
    }))

    expect replies[..4].all(bytes => bytes.size == 200)
    expect replies[4..].all(bytes => bytes.size is 0 | 400)
    expect has_no_duplicates(replies)
  })
}

test "readers on several cores get every byte once" {
  simulate(only: [], () => {
    replies = cores.map([0, 1, 2, 3], core => {
      if core > 0 { return read(core, 10, forever) }
      for batch in 0..5 { Pool.deposit(List.filled_by(6, i => u8(6 * batch + i)), []) }
      []
    })

    expect replies.flat_map(bytes => bytes).sorted() == List.filled_by(30, i => u8(i))
  })
}

// Bytes arrive at the very moments when readers give up.
test "readers on several cores who time out neither lose a byte nor share one" {
  simulate(only: [], () => {
    replies = cores.map([0, 1, 2, 3], core => {
      if core > 0 {
        return read(core, 10, 1s * core) catch :timed_out { [] }
      }

      for batch in 0..3 {
        _ = tasks.sleep(1s)
        Pool.deposit(List.filled_by(8, i => u8(8 * batch + i)), [])
      }

      []
    })

    expect replies.all(bytes => bytes.size is 0 | 10)
    rest = read(0, Pool.status().available, 0s)
    expect (replies.flat_map(bytes => bytes) + rest).sorted() == List.filled_by(24, i => u8(i))
  })
}
