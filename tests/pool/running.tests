// Ways to run a pool's driver in a test, to wait for it, and to stop it.

import runtime
import tasks
import /board { Board }
import /noise { Pool, promised_bytes, run }
import /simulated { SimulatedBoard }
import ../boards { Control, board_of, failing_board }

// A source of a pair.
pub type Number = Int where 0 <= it < 2

// The controls that an operator uses, each just before the capture with that number.
pub type Plan = List<(Size, Control<Number>)>

// Wraps a board, and uses the pool's controls in the middle of rounds, as another core might.
type Operator { plan: Plan, captures: Size = 0 }

Operator is Board {
  forward source_count, write_control, read_status, read_data

  fn capture(edit self) {
    for (at, control) in @plan {
      if at != @captures { continue }
      match control {
        :retire(number) => retire(number)
        :reinstate(number) => Pool.reinstate(number)
        :flush => _ = Pool.flush()
      }
    }

    @captures += 1
    Board.capture()
  }
}

// For a closure that can't fail.
pub fn retire(number: Int) {
  Pool.retire(number) catch e { panic("{e}") }
}

pub fn run_under(plan: Plan, pause: Duration = 10ms) {
  with Board = Operator { plan } { run(pause) }
}

// Runs the driver on the board for as long as `work` lasts.
pub fn beside_driver<R, E>(
  board: SimulatedBoard,
  pause: Duration = 10ms,
  plan: Plan = [],
  work: fn() -> R fails E,
) -> R fails E {
  tasks.cancel_when(work, () => with Board = copy board { run_under(plan, pause) })
}

pub fn wait_for_healthy(source: Size) {
  while Pool.status().sources.get(source)?.state is not some(:healthy) { _ = tasks.sleep(1ms) }
}

// Simulated time stands still while bytes are wanted and coming, so this can't sleep.
pub fn wait_until_dealt(count: Size) {
  while promised_bytes() < count and tasks.yield_now() {}
}

// Runs `work` halfway through a pause of an hour, when the driver has filled the reserve.
pub fn while_driver_pauses(work: fn()) {
  beside_driver(board_of([50, 60]), pause: 1h, () => {
    _ = tasks.sleep(10h + 30m)
    expect Pool.status().available == 256
    work()
  })
}

// Runs `work` once the only source has given its 5,447 bytes, and failed for good.
pub fn after_failure(work: fn()) {
  beside_driver(failing_board([50]), () => {
    while Pool.status().sources.all(health => health.failures == 0) { _ = tasks.sleep(5ms) }
    work()
  })
}

// Returns the message of the panic that stopped `work`, if one did. The test has to allow it.
pub fn panic_of(work: concurrent fn()) -> Text? {
  tasks.isolated(work) catch tasks.StopReport(_) { return runtime.last_stop()?.message }
  none
}

pub const planted_bug = "a bug in the program that uses the pool"

// Runs the driver on the board [50] until `work` ends, and then cancels it, or stops it by a panic.
// Returns the message of any panic.
pub fn run_until(panics: Bool, work: concurrent fn()) -> Text? {
  panic_of(() => beside_driver(board_of([50]), () => {
    work()
    if panics { panic(planted_bug) }
  }))
}

// Runs the driver until it has dealt some bytes, and returns when it stopped.
pub fn run_briefly(panics: Bool) -> MonotonicTime {
  message = run_until(panics: panics, () => {
    wait_for_healthy(0)
    _ = tasks.sleep(5ms)
    wait_until_dealt(1)
  })

  expect message == if panics { some(planted_bug) } else { none }
  Clock.monotonic()
}
