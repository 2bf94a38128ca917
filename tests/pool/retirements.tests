// Retiring and reinstating the sources of a pool, alone and along with flushes.

import cores
import sim
import tasks
import /board { Board, power_bit }
import /driver { Driver, Health, State }
import /noise { NoSuchSource, Pool, Reserve, Status, has_waiting, read, run }
import ../boards { Control, board_of, controls_of, following_pair, sound_pair }
import ./running {
  Number, Plan, beside_driver, retire, run_under, wait_for_healthy, wait_until_dealt,
  while_driver_pauses,
}

with Pool = Reserve.new(256)

// Wraps a board, and notes each value that's written to source 1, after how many captures.
type Logbook { captures: Size = 0, writes: List<(Size, u32)> = [] }

Logbook is Board {
  forward source_count, read_status, read_data

  fn capture(edit self) {
    @captures += 1
    Board.capture()
  }

  fn write_control(edit self, source: Size, value: u32) {
    if source == 1 { @writes.push((@captures, value)) }
    Board.write_control(source, value)
  }
}

test "the status shows a control at once, and the bytes in the pool stay" {
  while_driver_pauses(() => {
    Pool.retire(1)
    sources = [Health { state: :healthy }, Health { state: :retired }]
    expect Pool.status() == Status { available: 256, sources, retired: [1] }
    Pool.reinstate(0)
    Pool.reinstate(1)
    expect Pool.status().sources == [Health { state: :healthy }, Health { state: :resting }]
    expect Pool.status().retired.is_empty()
  })
}

test "with no sources to check it against, the pool accepts any number" {
  for number in [Int.max_value(), -1, 0, -1] { Pool.retire(number) }
  Pool.reinstate(7)
  expect Pool.status().retired == [-1, 0, Int.max_value()]
  bytes = beside_driver(sound_pair(), () => read(1, 32, 1s))
  expect bytes.size == 32
}

test "the pool keeps its retirements from before the first run, and between runs" {
  Pool.retire(5)
  Pool.retire(1)
  expect Pool.status() == Status { available: 0, sources: [], retired: [1, 5] }
  for _ in 0..2 {
    tasks.cancel_when(
      () => {
        expect read(1, 32, 1s).size == 32 and read(1, 1000, 1s).size == 1000
        expect Pool.retire(each(2, 5, -1)) fails NoSuchSource { .. }
        expect Pool.status().sources == [Health { state: :healthy }, Health { state: :retired }]
      },
      () => with Board = following_pair() {
        run()
        expect not controls_of(1).has(power_bit) and controls_of(0).has(power_bit)
      },
    )

    expect Pool.status().retired == [1, 5]
  }

  Pool.reinstate(5)
  expect Pool.status().retired == [1]
}

test "a retired source keeps its count and last fault, even in a later run" {
  failed = Health { failures: 1, last_fault: :correlated(0) }
  with Board = following_pair() {
    tasks.limit_waits(105ms, () => run_under([(4 * 64, :retire(1))]))
  }

  is_reinstated = each(false, true)
  if is_reinstated { Pool.reinstate(1) }
  beside_driver(sound_pair(), () => {
    _ = tasks.sleep(105ms)
    state: State = if is_reinstated { :healthy } else { :retired }
    expect Pool.status().sources == [Health { state: :healthy }, Health { ..failed, state }]
  })
}

test "a source that's reinstated and retired again between runs keeps its count and last fault"
    with Pool = Reserve.new(4096) {
  beside_driver(following_pair(), plan: [(256, :retire(1))], () => wait_for_healthy(0))
  Pool.reinstate(1)
  Pool.retire(1)
  tasks.cancel_when(
    () => {
      wait_for_healthy(0)
      retired = Health { state: :retired, failures: 1, last_fault: :correlated(0) }
      expect Pool.status().sources == [Health { state: :healthy }, retired]
      expect retired.last_fault.map(fault => "{fault}") == "correlated with source 0"
    },
    () => with Board = following_pair() {
      with Board = Logbook {} {
        run()
        expect Board.writes.all(((_, value)) => value == 0)
      }
    },
  )
}

// The pair first fails in round 3.
test "a failure in the round that's under way doesn't count against a source that's retired" {
  var plan: Plan = [(3 * 64 + 1, :retire(1))]
  if each(false, true) { plan.push((each(3 * 64 + 2, 4 * 64 + 2), :reinstate(1))) }
  tasks.cancel_when(
    () => for _ in 0..7 {
      _ = tasks.sleep(9ms)
      expect Pool.status().sources[1].failures == 0
    },
    () => with Board = following_pair() {
      run_under(plan)
      expect controls_of(0).count(value => value == power_bit) == 2
    },
  )
}

test "a source that's retired in the round in which it fails is switched off once, and stays off"
    with Pool = Reserve.new(4096) {
  tasks.cancel_when(
    () => {
      wait_for_healthy(0)
      recovered = Health { state: :healthy, failures: 1, last_fault: :correlated(1) }
      expect Pool.status().sources == [recovered, Health { state: :retired }]
    },
    () => with Board = following_pair() {
      with Board = Logbook {} {
        run_under([(193, :retire(1))])
        expect Board.writes == [(0, 0), (64, power_bit), (256, 0), (Board.captures, 0)]
      }
    },
  )
}

test "retiring and at once reinstating a source on the pool restarts it" {
  with Board = sound_pair() {
    tasks.limit_waits(305ms, () => run_under([(500, :retire(0)), (500, :reinstate(0))]))
    expect controls_of(0) == [0, power_bit, 0, power_bit, 0]
    expect controls_of(1) == [0, power_bit, 0]
  }
}

// Source 1 rests in round 0, and in round 4 after it has failed.
test "a source that's retired in the last round of its rest isn't switched on" {
  (round, writes) = each((0, 0), (4, 1))
  with Board = following_pair() {
    tasks.limit_waits(305ms, () => run_under([(round * 64 + 63, :retire(1))]))
    expect controls_of(1).count(value => value == power_bit) == writes
  }
}

// Plays the operator, while reader 1 waits for more than it can get until 200 ms.
fn shut_out_and_reinstate() {
  retire(0)
  _ = Pool.flush()
  expect Pool.status().available == 0
  expect read(2, 1, 250ms) fails :timed_out
  expect Pool.status().available == 0 and not has_waiting()
  Pool.reinstate(0)
  expect read(2, 32, 1s).size == 32
}

// The driver's rounds are 10 ms apart until bytes come. Then simulated time stands still, so the
// operator counts them in dealt bytes.
test "once I've retired the only source and flushed on another core, no byte is left or comes" {
  (delay, dealt) = each((0ms, 0), (10ms, 0), (70ms, 0), (70ms, 1), (70ms, 2000))
  simulate(only: [], () => {
    sim.set_max_delay(0s)  // Or late pauses could put the first bytes after reader 1 has gone.
    _ = beside_driver(board_of([50]), () => cores.map([true, false], is_reader => if is_reader {
      expect read(1, 1 << 40, 200ms) fails :timed_out
    } else {
      _ = tasks.sleep(delay)
      wait_until_dealt(dealt)
      shut_out_and_reinstate()
    }))
  })
}

// What a reader who waits throughout has been dealt after these rounds. A polled driver follows the
// plan, with each control at the end of its round.
fn bytes_under(plan: Plan, rounds: Size) -> List<u8> {
  with Board = sound_pair() {
    var polled = Driver.new(), dealt = List<u8>()
    for round in 0..rounds {
      var bytes = polled.poll()
      for (_, control) in plan.filter(((at, _)) => at / 64 == round) {
        match control {
          :retire(number) => {
            if polled.health()[number].state is not :retired { bytes.clear() }
            polled.retire(number) catch _ { panic("the plan has a bad number") }
          }
          :reinstate(number) => polled.reinstate(number)
          :flush => {
            polled.flush()
            bytes.clear()
            dealt.clear()
          }
        }
      }

      dealt.append(bytes)
    }

    dealt
  }
}

type Captures = Int where 0 <= it <= 256

test "controls in the middle of rounds give a reader just what they would on a polled driver" (
  steps: [(Captures, Control<Number>); 6],
) {
  var plan = Plan(), at = 5 * 64
  for (gap, control) in steps {
    at += gap
    plan.push((at, control))
  }

  // The read ends with bytes that come after every control, so it can't be filled before one.
  for number in 0..2 { plan.push((at, :reinstate(number))) }
  expected = bytes_under(plan, rounds: at / 64 + 40)
  with Pool = Reserve.new(0) {
    bytes = beside_driver(sound_pair(), plan: plan, () => read(1, expected.size, 1s))
    expect bytes == expected
  }
}
