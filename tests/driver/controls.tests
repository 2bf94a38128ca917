// Retiring, reinstating and flushing on a driver that's polled.

import /board { Board, power_bit }
import /driver { Driver, Health, NoSuchSource, State }
import /extract { extract }
import /simulated { Defect }
import ../boards { Control, controls_of, following_pair, sound_pair }
import ./polling { Gap, board_with, raw_rounds, run_rounds }

test "a follower that's retired from the start is never switched on" with Board = following_pair() {
  var driver = Driver.new()
  driver.retire(1)
  expect run_rounds(edit driver, 7).is_empty() and driver.poll().size == 418
  expect 418 + run_rounds(edit driver, 192).size == 80_882
  expect driver.health() == [Health { state: :healthy }, Health { state: :retired }]
  expect controls_of(1) == [0]
}

test "retiring a follower that has failed lets its leader recover" with Board = following_pair() {
  var driver = Driver.new()
  expect run_rounds(edit driver, 4).is_empty()
  expect driver.health().map(health => health.failures) == [1, 1]
  driver.retire(1)
  expect run_rounds(edit driver, 7).is_empty() and driver.health()[0].state is :healthy
  expect driver.poll().size == 419
  expect driver.health()[1] == Health { state: :retired, failures: 1, last_fault: :correlated(0) }
  driver.reinstate(1)
  expect driver.health()[1] == Health { state: :resting, failures: 1, last_fault: :correlated(0) }
}

test "a number that isn't on the board can't be retired" with Board = sound_pair() {
  var driver = Driver.new()
  _ = run_rounds(edit driver, 8)
  number = each(2, -1, Int.max_value())
  expect driver.retire(number) fails NoSuchSource { number }
  expect "{NoSuchSource { number }}" == "the board has no source {number}"
  driver.reinstate(number)
  expect driver.health() == List.filled(2, Health { state: :healthy })
  expect run_rounds(edit driver, 2).size > 1600
}

test "retiring and at once reinstating a source restarts it" with Board = sound_pair() {
  var driver = Driver.new()
  _ = run_rounds(edit driver, 8)
  driver.retire(0)
  for source in 0..2 { driver.reinstate(source) }
  expect driver.health() == [Health { state: :resting }, Health { state: :healthy }]
  expect controls_of(0) == [0, power_bit, 0]

  polls: List<(Int, State)> = [
    (419, :starting),
    (423, :starting),
    (418, :starting),
    (418, :on_probation),
    (413, :on_probation),
    (421, :on_probation),
    (422, :healthy),
    (839, :healthy),
  ]

  for (size, state) in polls {
    expect driver.poll().size == size
    expect driver.health() == [Health { state }, Health { state: :healthy }]
  }

  expect controls_of(0) == [0, power_bit, 0, power_bit] and controls_of(1) == [0, power_bit]
}

// Returns the health after each of 60 rounds, in which source 0 rests, fails and then recovers.
fn course_of_recovery(before_poll: fn(edit Driver)) -> List<List<Health>> {
  with Board = board_with([Defect { source: 0, symptom: :stuck(true), cure: :at(1500) }]) {
    var driver = Driver.new()
    List.filled_by(60, _ => {
      before_poll(edit driver)
      _ = driver.poll()
      driver.health()
    })
  }
}

test "reinstating a source that isn't retired changes no rest or probation" {
  expect course_of_recovery((edit driver) => driver.reinstate(0))
    == course_of_recovery((edit _) => {})
}

test "what a retired source gave is still searched for copies" {
  with Board = following_pair(delay: 4096, start: 640) {
    var driver = Driver.new()
    _ = run_rounds(edit driver, 10)
    driver.retire(0)
    expect driver.poll().is_empty()
    expect driver.health()
      == [Health { state: :retired }, Health { failures: 1, last_fault: :correlated(0) }]
  }
}

test "every source can be retired, and none is ever restarted" with Board = sound_pair() {
  var driver = Driver.new()
  _ = run_rounds(edit driver, 8)
  for source in [0, 1, 0] { driver.retire(source) }
  expect run_rounds(edit driver, 300).is_empty()
  expect driver.health() == List.filled(2, Health { state: :retired })
  for source in 0..2 { expect controls_of(source) == [0, power_bit, 0] }
}

test "a flush costs one round's bytes, and nothing else" {
  unflushed = with Board = sound_pair() {
    var driver = Driver.new()
    _ = run_rounds(edit driver, 9)
    driver.poll()
  }

  with Board = sound_pair() {
    var driver = Driver.new()
    _ = run_rounds(edit driver, 8)
    driver.flush()
    expect driver.poll().is_empty()
    expect driver.health() == List.filled(2, Health { state: :healthy })
    expect driver.poll() == unflushed and unflushed.size == 841
  }
}

test "flushing changes no rest or probation" {
  expect course_of_recovery((edit driver) => driver.flush()) == course_of_recovery((edit _) => {})
}

test "what was flushed is still searched for copies" {
  with Board = following_pair(delay: 4096, start: 640) {
    var driver = Driver.new()
    _ = run_rounds(edit driver, 10)
    driver.flush()
    expect driver.poll().is_empty()
    expect driver.health()[1] == Health { failures: 1, last_fault: :correlated(0) }
  }
}

type Number = Int where 0 <= it < 3

// Every source is sound. So its bytes begin with the window of its seventh round after it was new
// or reinstated, and each window comes out a round late.
test "the bytes are just those of the windows that no control shut out" (
  steps: [(Control<Number>, Gap); 10],
) {
  raw = with Board = board_with([]) { raw_rounds(steps.sum(((_, gap)) => gap)) }
  with Board = board_with([]) {
    var driver = Driver.new(), round = 0, first_unflushed = 0
    var first_used: List<Int?> = [6, 6, 6]
    for (control, gap) in steps {
      match control {
        :retire(number) => {
          driver.retire(number)
          first_used[number] = none
        }
        :reinstate(number) => {
          driver.reinstate(number)
          if first_used[number] is none { first_used[number] = round + 6 }
        }
        :flush => {
          driver.flush()
          first_unflushed = round
        }
      }

      for _ in 0..gap {
        var expected = List<u8>()
        for number in 0..3 {
          if first_used[number] is some(first) and round > max(first, first_unflushed) {
            expected.append(extract(raw[round - 1][number]))
          }
        }

        expect driver.poll() == expected
        round += 1
      }
    }
  }
}
