import cores
import sim
import ./simulated { Defect }
import ./board { power_bit }
import ./driver { State }
import ./tests/pool/running {
  Number, Plan, after_failure, beside_driver, panic_of, planted_bug, retire, run_briefly, run_under,
  run_until, wait_for_healthy, wait_until_dealt, while_driver_pauses,
}
import ./tests/boards { Control, board_of, controls_of, failing_board, following_pair, sound_pair }

with Pool = Reserve.new(256)

// Only this module can see inside the pool.
pub fn promised_bytes() -> Size { Pool.shares.promised }
pub fn has_waiting() -> Bool { Pool.shares.has_waiting() }
pub fn has_line(reader: Reader) -> Bool { Pool.shares.has_line(reader) }
pub fn signal_count() -> Size { Pool.signals.size }
pub fn watcher_count() -> Size { Pool.watchers.size }

pub const sound: List<Health> = [Health { state: :healthy }]

pub fn zeros(count: Size) -> List<u8> { List.filled(count, u8(0)) }

pub fn full_reserve(capacity: Size) -> Reserve {
  var reserve = Reserve.new(capacity)
  reserve.deposit(zeros(capacity), [])
  reserve
}

pub fn has_no_duplicates(replies: [List<u8>]) -> Bool {
  var seen = Set<u64>()
  for bytes in replies {
    for at in 0..=bytes.size - 8 {
      if not seen.add(bytes.load_le64(at)) { return false }
    }
  }

  true
}

pub fn read_unless_outage(reader: Reader, count: Size, timeout: Duration = 1h) -> List<u8>
    fails ReadError {
  read(reader, count, timeout, fail_in_outage: true)
}

// Waits for more than it can get, and returns when an outage ended that.
pub fn time_of_outage(reader: Reader) -> MonotonicTime {
  expect read_unless_outage(reader, 1 << 40) fails :no_healthy_source
  Clock.monotonic()
}

test "a flush discards the spare bytes" with Pool = Reserve.new(4096) {
  after_failure(() => {
    expect Pool.flush() == 4096
    expect read(1, 1, 0s) fails :timed_out
    expect Pool.flush() == 0
  })
}

test "a flush discards what was dealt to a read, which goes on waiting" {
  with Pool = Reserve.new(4096) {
    start = Clock.monotonic()
    _ = tasks.all(
      () => {
        expect read(1, 10_000, 2s) fails :timed_out
        expect Clock.monotonic() - start == 2s
      },
      () => {
        _ = tasks.sleep(1ms)
        after_failure(() => expect Pool.flush() == 5447)
      },
    )

    expect Pool.status().available == 0
  }
}

// What each round gives on a sound pair of sources, with no controls.
fn bytes_by_round(rounds: Size) -> List<List<u8>> {
  with Board = sound_pair() {
    var polled = Driver.new()
    List.filled_by(rounds, _ => polled.poll())
  }
}

test "a flush discards the round that's under way, and the windows that it captured" {
  // Round 10 would give out the windows of round 9, and round 11 those of round 10.
  expected = bytes_by_round(16)[12..].flat_map(bytes => bytes)
  plan: Plan = [(10 * 64 + each(0, 63), :flush)]
  with Pool = Reserve.new(0) {
    bytes = beside_driver(sound_pair(), plan: plan, () => read(1, expected.size, 1s))
    expect bytes == expected
  }
}

test "the pool keeps its retirements from before the first run, and between runs" {
  Pool.retire(5)
  Pool.retire(1)
  expect Pool.status() == Status { available: 0, sources: [], retired: [1, 5] }
  for _ in 0..2 {
    tasks.cancel_when(
      () => {
        expect read(1, 32, 1s).size == 32 and read(1, 1000, 1s).size == 1000
        expect Pool.retire(each(2, 5, -1)) fails NoSuchSource { .. }
        expect Pool.status().sources == [Health { state: :healthy }, Health { state: :retired }]
      },
      () => with Board = following_pair() {
        run()
        expect not controls_of(1).has(power_bit) and controls_of(0).has(power_bit)
      },
    )

    expect Pool.status().retired == [1, 5]
  }

  Pool.reinstate(5)
  expect Pool.status().retired == [1]
}

test "with no sources to check it against, the pool accepts any number" {
  for number in [Int.max_value(), -1, 0, -1] { Pool.retire(number) }
  Pool.reinstate(7)
  expect Pool.status().retired == [-1, 0, Int.max_value()]
  bytes = beside_driver(sound_pair(), () => read(1, 32, 1s))
  expect bytes.size == 32
}

test "the status shows a control at once, and the bytes in the pool stay" {
  while_driver_pauses(() => {
    Pool.retire(1)
    sources = [Health { state: :healthy }, Health { state: :retired }]
    expect Pool.status() == Status { available: 256, sources, retired: [1] }
    Pool.reinstate(0)
    Pool.reinstate(1)
    expect Pool.status().sources == [Health { state: :healthy }, Health { state: :resting }]
    expect Pool.status().retired.is_empty()
  })
}

test "a retired source keeps its count and last fault, even in a later run" {
  failed = Health { failures: 1, last_fault: :correlated(0) }
  with Board = following_pair() {
    tasks.limit_waits(105ms, () => run_under([(4 * 64, :retire(1))]))
  }

  is_reinstated = each(false, true)
  if is_reinstated { Pool.reinstate(1) }
  beside_driver(sound_pair(), () => {
    _ = tasks.sleep(105ms)
    state: State = if is_reinstated { :healthy } else { :retired }
    expect Pool.status().sources == [Health { state: :healthy }, Health { ..failed, state }]
  })
}

// The pair first fails in round 3.
test "a failure in the round that's under way doesn't count against a source that's retired" {
  var plan: Plan = [(3 * 64 + 1, :retire(1))]
  if each(false, true) { plan.push((each(3 * 64 + 2, 4 * 64 + 2), :reinstate(1))) }
  tasks.cancel_when(
    () => for _ in 0..7 {
      _ = tasks.sleep(9ms)
      expect Pool.status().sources[1].failures == 0
    },
    () => with Board = following_pair() {
      run_under(plan)
      expect controls_of(0).count(value => value == power_bit) == 2
    },
  )
}

test "retiring and at once reinstating a source on the pool restarts it" {
  with Board = sound_pair() {
    tasks.limit_waits(305ms, () => run_under([(500, :retire(0)), (500, :reinstate(0))]))
    expect controls_of(0) == [0, power_bit, 0, power_bit, 0]
    expect controls_of(1) == [0, power_bit, 0]
  }
}

// Source 1 rests in round 0, and in round 4 after it has failed.
test "a source that's retired in the last round of its rest isn't switched on" {
  (round, writes) = each((0, 0), (4, 1))
  with Board = following_pair() {
    tasks.limit_waits(305ms, () => run_under([(round * 64 + 63, :retire(1))]))
    expect controls_of(1).count(value => value == power_bit) == writes
  }
}

// Plays the operator, while reader 1 waits for more than it can get until 200 ms.
fn shut_out_and_reinstate() {
  retire(0)
  _ = Pool.flush()
  expect Pool.status().available == 0
  expect read(2, 1, 250ms) fails :timed_out
  expect Pool.status().available == 0 and not has_waiting()
  Pool.reinstate(0)
  expect read(2, 32, 1s).size == 32
}

// The driver's rounds are 10 ms apart until bytes come. Then simulated time stands still, so the
// operator counts them in dealt bytes.
test "once I've retired the only source and flushed on another core, no byte is left or comes" {
  (delay, dealt) = each((0ms, 0), (10ms, 0), (70ms, 0), (70ms, 1), (70ms, 2000))
  simulate(only: [], () => {
    sim.set_max_delay(0s)  // Or late pauses could put the first bytes after reader 1 has gone.
    _ = beside_driver(board_of([50]), () => cores.map([true, false], is_reader => if is_reader {
      expect read(1, 1 << 40, 200ms) fails :timed_out
    } else {
      _ = tasks.sleep(delay)
      wait_until_dealt(dealt)
      shut_out_and_reinstate()
    }))
  })
}

// What a reader who waits throughout has been dealt after these rounds. A polled driver follows the
// plan, with each control at the end of its round.
fn bytes_under(plan: Plan, rounds: Size) -> List<u8> {
  with Board = sound_pair() {
    var polled = Driver.new(), dealt = List<u8>()
    for round in 0..rounds {
      var bytes = polled.poll()
      for (_, control) in plan.filter(((at, _)) => at / 64 == round) {
        match control {
          :retire(number) => {
            if polled.health()[number].state is not :retired { bytes.clear() }
            polled.retire(number) catch _ { panic("the plan has a bad number") }
          }
          :reinstate(number) => polled.reinstate(number)
          :flush => {
            polled.flush()
            bytes.clear()
            dealt.clear()
          }
        }
      }

      dealt.append(bytes)
    }

    dealt
  }
}

type Captures = Int where 0 <= it <= 256

test "controls in the middle of rounds give a reader just what they would on a polled driver" (
  steps: [(Captures, Control<Number>); 6],
) {
  var plan = Plan(), at = 5 * 64
  for (gap, control) in steps {
    at += gap
    plan.push((at, control))
  }

  // The read ends with bytes that come after every control, so it can't be filled before one.
  for number in 0..2 { plan.push((at, :reinstate(number))) }
  expected = bytes_under(plan, rounds: at / 64 + 40)
  with Pool = Reserve.new(0) {
    bytes = beside_driver(sound_pair(), plan: plan, () => read(1, expected.size, 1s))
    expect bytes == expected
  }
}

test "with no driver, a read that fails in an outage does so at once"
    with Pool = Reserve.new(4096) {
  start = Clock.monotonic()
  expect read_unless_outage(1, 32, each(forever, 0s)) fails :no_healthy_source
  expect tasks.limit_waits(0s, () => read_unless_outage(1, 32)) fails :canceled
  expect Clock.monotonic() == start and Pool.request.calls.is_empty()
  expect read(1, 32, 50ms) fails :timed_out
  expect Clock.monotonic() - start == 50ms
  expect "{ReadError.no_healthy_source}" == "no noise source is healthy"
}

test "a run's first rounds are an outage" {
  beside_driver(board_of([50]), () => {
    _ = tasks.sleep(5ms)
    while Pool.status().sources[0].state is not :healthy {
      expect read_unless_outage(1, 32) fails :no_healthy_source
      _ = tasks.sleep(10ms)
    }

    expect read_unless_outage(1, 32, 0s) fails :timed_out
    expect read_unless_outage(1, 32).size == 32
  })
}

test "an outage doesn't refuse a read that the spare bytes complete" with Pool = Reserve.new(4096) {
  after_failure(() => {
    expect read_unless_outage(1, 4097) fails :no_healthy_source
    expect read_unless_outage(1, 4096, each(0s, 1h)).size == 4096
    expect read_unless_outage(1, 1) fails :no_healthy_source
    expect read_unless_outage(1, 0).is_empty()
  })
}

test "neither one failed source nor a flush is an outage" with Pool = Reserve.new(4096) {
  board = board_of([50, 50], [Defect { source: 1, symptom: :stuck(false) }])
  beside_driver(board, () => {
    wait_for_healthy(0)
    expect read_unless_outage(1, 10_000).size == 10_000
    _ = tasks.all(
      () => expect read_unless_outage(1, 1_000_000).size == 1_000_000,
      () => {
        wait_until_dealt(10_000)
        expect Pool.flush() >= 10_000
      },
    )
  })
}

test "a waiting read fails when the last healthy source does, and leaves its bytes" {
  with Pool = Reserve.new(4096) {
    beside_driver(failing_board([50]), () => {
      wait_for_healthy(0)
      expect read_unless_outage(1, 10_000) fails :no_healthy_source
      expect Pool.status().sources == [Health { failures: 1, last_fault: :stuck }]
      expect Pool.status().available == 4096
    })
  }
}

test "what was dealt to a read that fails in an outage passes to one that waits it out" {
  with Pool = Reserve.new(4096) {
    _ = tasks.all(
      () => expect read(2, 5000, 1h).size == 5000,
      () => {
        _ = tasks.sleep(1ms)
        beside_driver(failing_board([50]), () => {
          wait_for_healthy(0)
          expect read_unless_outage(1, 10_000) fails :no_healthy_source
        })
      },
    )

    expect Pool.request.calls.size == 2 and Pool.status().available == 447
  }
}

// Plays the operator, while reader 1 waits. Returns when it retired the second source.
fn retire_both() -> MonotonicTime {
  wait_until_dealt(1)
  retire(0)
  wait_until_dealt(promised_bytes() + 1)
  expect has_line(1)
  retire(1)
  Clock.monotonic()
}

test "a waiting read fails when I retire the last healthy source on another core" {
  simulate(only: [], () => with Pool = Reserve.new(4096) {
    sim.set_max_delay(0s)  // Or the reader could be woken late.
    beside_driver(sound_pair(), () => {
      wait_for_healthy(1)
      ends = cores.map([true, false], is_reader => {
        if is_reader { time_of_outage(1) } else { retire_both() }
      })

      expect ends[0] == ends[1]
      Pool.reinstate(0)
      wait_for_healthy(0)
      expect read_unless_outage(1, 10_000).size == 10_000
    })
  })
}

test "when the driver stops, even by a panic, only the reads that fail in an outage do" {
  panics = each(false, true)
  sim.allow_panics(Int(panics))
  with Pool = Reserve.new(4096) {
    (stopped, failed, _) = tasks.all(
      () => run_briefly(panics),
      () => {
        wait_for_healthy(0)
        time_of_outage(1)
      },
      () => {
        wait_for_healthy(0)
        start = Clock.monotonic()
        expect read(2, 1 << 40, 1h) fails :timed_out
        expect Clock.monotonic() - start == 1h
      },
    )

    expect failed == stopped and Pool.request.calls.size == 2
  }
}

type Cause = failure | failure_after_flush | retirement | stop

// The pool has to show one source.
fn begin_outage(cause: Cause) {
  if cause is :failure_after_flush { _ = Pool.flush() }
  match cause {
    :failure | :failure_after_flush => Pool.deposit([], [Health {}])
    :retirement => retire(0)
    :stop => {
      id = Notify.new()
      expect Pool.begin_run(id)
      Pool.end_run(id)
    }
  }
}

test "an outage that begins on another core just as reads start to wait leaves none waiting" {
  cause = each(Cause.all)
  Pool.deposit([], sound)
  simulate(only: [], () => {
    start = Clock.monotonic()
    _ = cores.map([0, 1, 2], core => if core == 0 {
      begin_outage(cause)
    } else {
      expect read_unless_outage(core, 32) fails :no_healthy_source
    })

    expect Clock.monotonic() - start < 1m
  })
}

test "a read isn't refused if its bytes come on another core just before an outage" {
  Pool.deposit([], sound)
  simulate(only: [], () => {
    _ = cores.map([true, false], is_reader => if is_reader {
      expect read_unless_outage(1, 3) == [1, 2, 3]
    } else {
      Pool.deposit([1, 2, 3], sound)
      begin_outage(:failure)
    })
  })
}

test "an outage that's over at once doesn't pass for a timeout" {
  Pool.deposit([], sound)
  simulate(only: [], () => {
    _ = cores.map([true, false], is_reader => if is_reader {
      expect read_unless_outage(1, 32) fails :no_healthy_source
    } else {
      _ = tasks.sleep(1m)
      begin_outage(:failure)
      Pool.deposit([], sound)
    })
  })
}

test "short of an outage, a read that would fail in one times out or is canceled as any other" {
  Pool.deposit([], sound)
  start = Clock.monotonic()
  expect read_unless_outage(1, 32, 50ms) fails :timed_out
  expect tasks.limit_waits(50ms, () => read_unless_outage(1, 32)) fails :canceled
  expect Clock.monotonic() - start == 100ms and watcher_count() == 0
}

test "a waiting read that's canceled as an outage begins fails as canceled" {
  Pool.deposit([], sound)
  tasks.cancel_when(
    () => {
      _ = tasks.sleep(1s)
      begin_outage(:stop)
    },
    () => expect read_unless_outage(1, 32) fails :canceled,
  )
}

test "of two reads that meet an outage, the second may be filled by what the first gives up" {
  Pool.deposit([], sound)
  simulate(only: [], () => {
    replies = cores.map([0, 1, 2], core => {
      if core > 0 {
        return read_unless_outage(core, 10) catch :no_healthy_source { [] }
      }

      _ = tasks.sleep(1m)
      Pool.deposit(zeros(12), sound)
      begin_outage(:failure)
      []
    })

    expect replies.map(bytes => bytes.size).sorted() == [0, 0, 10]
    expect Pool.status().available == 2
  })
}

test "an outage doesn't wake the reads that wait it out" {
  cause = each(Cause.all)
  Pool.deposit([], sound)
  tasks.cancel_when(
    () => {
      expect read_unless_outage(0, 32) fails :no_healthy_source
      _ = tasks.sleep(1s)

      // Each request was looked at as it started to wait, and only one again.
      expect Pool.is_filled.calls.size == Pool.request.calls.size + 1
    },
    () => tasks.each_index(11, task => if task < 10 {
      expect read(1 + task, 32, forever) fails :canceled
    } else {
      _ = tasks.sleep(1s)
      begin_outage(cause)
    }),
  )
}
