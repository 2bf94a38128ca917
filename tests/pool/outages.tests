// Reads that fail in an outage, and those that wait it out.

import cores
import sim
import tasks { Notify }
import /driver { Health }
import /noise {
  Pool, ReadError, Reserve, has_line, promised_bytes, read, read_unless_outage, sound,
  time_of_outage, watcher_count, zeros,
}
import /simulated { Defect }
import ../boards { board_of, failing_board, sound_pair }
import ./running {
  after_failure, beside_driver, retire, run_briefly, wait_for_healthy, wait_until_dealt,
}

with Pool = Reserve.new(256)

type Cause = failure | failure_after_flush | retirement | stop

// The pool has to show one source.
fn begin_outage(cause: Cause) {
  if cause is :failure_after_flush { _ = Pool.flush() }
  match cause {
    :failure | :failure_after_flush => Pool.deposit([], [Health {}])
    :retirement => retire(0)
    :stop => {
      id = Notify.new()
      expect Pool.begin_run(id)
      Pool.end_run(id)
    }
  }
}

test "with no driver, a read that fails in an outage does so at once"
    with Pool = Reserve.new(4096) {
  start = Clock.monotonic()
  expect read_unless_outage(1, 32, each(forever, 0s)) fails :no_healthy_source
  expect tasks.limit_waits(0s, () => read_unless_outage(1, 32)) fails :canceled
  expect Clock.monotonic() == start and Pool.request.calls.is_empty()
  expect read(1, 32, 50ms) fails :timed_out
  expect Clock.monotonic() - start == 50ms
  expect "{ReadError.no_healthy_source}" == "no noise source is healthy"
}

test "a run's first rounds are an outage" {
  beside_driver(board_of([50]), () => {
    _ = tasks.sleep(5ms)
    while Pool.status().sources[0].state is not :healthy {
      expect read_unless_outage(1, 32) fails :no_healthy_source
      _ = tasks.sleep(10ms)
    }

    expect read_unless_outage(1, 32, 0s) fails :timed_out
    expect read_unless_outage(1, 32).size == 32
  })
}

test "an outage doesn't refuse a read that the spare bytes complete" with Pool = Reserve.new(4096) {
  after_failure(() => {
    expect read_unless_outage(1, 4097) fails :no_healthy_source
    expect read_unless_outage(1, 4096, each(0s, 1h)).size == 4096
    expect read_unless_outage(1, 1) fails :no_healthy_source
    expect read_unless_outage(1, 0).is_empty()
  })
}

test "neither one failed source nor a flush is an outage" with Pool = Reserve.new(4096) {
  board = board_of([50, 50], [Defect { source: 1, symptom: :stuck(false) }])
  beside_driver(board, () => {
    wait_for_healthy(0)
    expect read_unless_outage(1, 10_000).size == 10_000
    _ = tasks.all(
      () => expect read_unless_outage(1, 1_000_000).size == 1_000_000,
      () => {
        wait_until_dealt(10_000)
        expect Pool.flush() >= 10_000
      },
    )
  })
}

test "short of an outage, a read that would fail in one times out or is canceled as any other" {
  Pool.deposit([], sound)
  start = Clock.monotonic()
  expect read_unless_outage(1, 32, 50ms) fails :timed_out
  expect tasks.limit_waits(50ms, () => read_unless_outage(1, 32)) fails :canceled
  expect Clock.monotonic() - start == 100ms and watcher_count() == 0
}

test "a waiting read fails when the last healthy source does, and leaves its bytes" {
  with Pool = Reserve.new(4096) {
    beside_driver(failing_board([50]), () => {
      wait_for_healthy(0)
      expect read_unless_outage(1, 10_000) fails :no_healthy_source
      expect Pool.status().sources == [Health { failures: 1, last_fault: :stuck }]
      expect Pool.status().available == 4096
    })
  }
}

test "what was dealt to a read that fails in an outage passes to one that waits it out" {
  with Pool = Reserve.new(4096) {
    _ = tasks.all(
      () => expect read(2, 5000, 1h).size == 5000,
      () => {
        _ = tasks.sleep(1ms)
        beside_driver(failing_board([50]), () => {
          wait_for_healthy(0)
          expect read_unless_outage(1, 10_000) fails :no_healthy_source
        })
      },
    )

    expect Pool.request.calls.size == 2 and Pool.status().available == 447
  }
}

// Plays the operator, while reader 1 waits. Returns when it retired the second source.
fn retire_both() -> MonotonicTime {
  wait_until_dealt(1)
  retire(0)
  wait_until_dealt(promised_bytes() + 1)
  expect has_line(1)
  retire(1)
  Clock.monotonic()
}

test "a waiting read fails when I retire the last healthy source on another core" {
  simulate(only: [], () => with Pool = Reserve.new(4096) {
    sim.set_max_delay(0s)  // Or the reader could be woken late.
    beside_driver(sound_pair(), () => {
      wait_for_healthy(1)
      ends = cores.map([true, false], is_reader => {
        if is_reader { time_of_outage(1) } else { retire_both() }
      })

      expect ends[0] == ends[1]
      Pool.reinstate(0)
      wait_for_healthy(0)
      expect read_unless_outage(1, 10_000).size == 10_000
    })
  })
}

test "when the driver stops, even by a panic, only the reads that fail in an outage do" {
  panics = each(false, true)
  sim.allow_panics(Int(panics))
  with Pool = Reserve.new(4096) {
    (stopped, failed, _) = tasks.all(
      () => run_briefly(panics),
      () => {
        wait_for_healthy(0)
        time_of_outage(1)
      },
      () => {
        wait_for_healthy(0)
        start = Clock.monotonic()
        expect read(2, 1 << 40, 1h) fails :timed_out
        expect Clock.monotonic() - start == 1h
      },
    )

    expect failed == stopped and Pool.request.calls.size == 2
  }
}

test "a waiting read that's canceled as an outage begins fails as canceled" {
  Pool.deposit([], sound)
  tasks.cancel_when(
    () => {
      _ = tasks.sleep(1s)
      begin_outage(:stop)
    },
    () => expect read_unless_outage(1, 32) fails :canceled,
  )
}

test "an outage doesn't wake the reads that wait it out" {
  cause = each(Cause.all)
  Pool.deposit([], sound)
  tasks.cancel_when(
    () => {
      expect read_unless_outage(0, 32) fails :no_healthy_source
      _ = tasks.sleep(1s)

      // Each request was looked at as it started to wait, and only one again.
      expect Pool.has_answer.calls.size == Pool.request.calls.size + 1
    },
    () => tasks.each_index(11, task => if task < 10 {
      expect read(1 + task, 32, forever) fails :canceled
    } else {
      _ = tasks.sleep(1s)
      begin_outage(cause)
    }),
  )
}

test "an outage that begins on another core just as reads start to wait leaves none waiting" {
  cause = each(Cause.all)
  Pool.deposit([], sound)
  simulate(only: [], () => {
    start = Clock.monotonic()
    _ = cores.map([0, 1, 2], core => if core == 0 {
      begin_outage(cause)
    } else {
      expect read_unless_outage(core, 32) fails :no_healthy_source
    })

    expect Clock.monotonic() - start < 1m
  })
}

test "a read isn't refused if its bytes come on another core just before an outage" {
  Pool.deposit([], sound)
  simulate(only: [], () => {
    _ = cores.map([true, false], is_reader => if is_reader {
      expect read_unless_outage(1, 3) == [1, 2, 3]
    } else {
      Pool.deposit([1, 2, 3], sound)
      begin_outage(:failure)
    })
  })
}

test "an outage that's over at once doesn't pass for a timeout" {
  Pool.deposit([], sound)
  simulate(only: [], () => {
    _ = cores.map([true, false], is_reader => if is_reader {
      expect read_unless_outage(1, 32) fails :no_healthy_source
    } else {
      _ = tasks.sleep(1m)
      begin_outage(:failure)
      Pool.deposit([], sound)
    })
  })
}

test "of two reads that meet an outage, the second may be filled by what the first gives up" {
  Pool.deposit([], sound)
  simulate(only: [], () => {
    replies = cores.map([0, 1, 2], core => {
      if core > 0 {
        return read_unless_outage(core, 10) catch :no_healthy_source { [] }
      }

      _ = tasks.sleep(1m)
      Pool.deposit(zeros(12), sound)
      begin_outage(:failure)
      []
    })

    expect replies.map(bytes => bytes.size).sorted() == [0, 0, 10]
    expect Pool.status().available == 2
  })
}
