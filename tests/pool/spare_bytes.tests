// Which reads the spare bytes go to, and when.

import cores
import tasks
import /noise { Pool, Reserve, full_reserve, is_filled, read, zeros }
import ../boards { failing_board }
import ./running { beside_driver }

with Pool = Reserve.new(256)

test "small reads can use the whole reserve while a large one waits" {
  with Pool = full_reserve(4096) {
    tasks.cancel_when(
      () => {
        expect Pool.status().available == 4096
        for _ in 0..128 { expect read(2, 32, 0s).size == 32 }
        expect read(2, 32, 0s) fails :timed_out
      },
      () => expect read(1, 5000, forever) fails :canceled,
    )
  }
}

test "a request that waits out an outage leaves the reserve to other readers" {
  with Pool = Reserve.new(4096) {
    beside_driver(failing_board([50, 60]), () => {
      _ = tasks.sleep(300ms)
      expect Pool.status().sources.all(health => health.last_fault == some(:stuck))
      tasks.cancel_when(
        () => {
          expect read(2, 32, 1s).size == 32
          expect Pool.status().available == 4064
        },
        () => expect read(1, 5000, forever) fails :canceled,
      )
    })
  }
}

test "a reader's small read waits behind its large one, and is filled when that gives up" {
  with Pool = full_reserve(4096) {
    start = Clock.monotonic()
    _ = tasks.all(
      () => {
        expect read(1, 32, 0s) fails :timed_out
        expect read(1, 0, 0s).is_empty()
        expect read(1, 32, 1s).size == 32
        expect Clock.monotonic() - start == 500ms
      },
      () => expect read(1, 5000, 500ms) fails :timed_out,
    )

    expect Pool.status().available == 4064
  }
}

test "the spare bytes fill a request as soon as they cover what it lacks" {
  with Pool = full_reserve(4096) {
    large = Pool.request(1, 5000, fail_in_outage: false)
    expect read(2, 96, 0s).size == 96
    Pool.deposit(zeros(999), [])
    expect not is_filled(large) and Pool.status().available == 4000
    Pool.deposit(zeros(1), [])
    expect is_filled(large) and Pool.status().available == 0
  }
}

test "the spare bytes go to a later request if that's the only one they complete" {
  with Pool = full_reserve(4096) {
    first = Pool.request(1, 5000, fail_in_outage: false)
    second = Pool.request(2, 4500, fail_in_outage: false)
    Pool.deposit(zeros(1000), [])
    expect is_filled(second) and Pool.status().available == 96
    Pool.deposit(zeros(4403), [])
    expect not is_filled(first)
    Pool.deposit(zeros(1), [])
    expect is_filled(first) and Pool.status().available == 0
  }
}

test "the spare bytes go to the earlier request if they could complete either" {
  with Pool = full_reserve(4096) {
    (early, late) = each((1, 2), (2, 1))
    first = Pool.request(early, 5000, fail_in_outage: false)
    second = Pool.request(late, 4500, fail_in_outage: false)
    Pool.deposit(zeros(2000), [])
    expect is_filled(first) and not is_filled(second)
    expect Pool.status().available == 96
  }
}

test "a read that can't wait doesn't keep the reserve from a reader on another core" {
  Pool.deposit([1, 2, 3], [])
  simulate(only: [], () => {
    replies = cores.map([10, 3], count => read(count, count, 0s) catch :timed_out { [] })
    expect replies[0].is_empty() and replies[1] == [1, 2, 3]
  })
}

// Reader 1's requests time out together, and the second can be filled once the first has gone.
test "a read that's refused on one core has had no spare bytes, whatever happens on another" {
  Pool.deposit(zeros(10), [])
  simulate(only: [], () => {
    _ = Pool.request(2, 1000, fail_in_outage: false)
    replies = cores.map([20, 8], count => {
      if count == 8 { _ = tasks.sleep(1s) }
      read(1, count, if count == 8 { 1s } else { 2s }) catch :timed_out { [] }
    })

    expect replies[0].is_empty()
    expect (replies[1].size, Pool.status().available) is (8, 2) | (0, 10)
  })
}

type Count = Int where 1 <= it <= 16

// Reader 0 waits for more than there is, so it would keep any bytes that were dealt.
test "in an outage, the spare bytes only go to reads that return them" (
  reads: [(Bool, Count, Bool); 3],
) {
  Pool.deposit(zeros(10), [])
  simulate(only: [], () => {
    _ = Pool.request(0, 1000, fail_in_outage: false)
    replies = cores.map(reads, ((is_second, count, waits)) => {
      read(1 + Int(is_second), count, if waits { 1s } else { 0s }) catch :timed_out { [] }
    })

    expect Pool.status().available + replies.sum(bytes => bytes.size) == 10
  })
}
