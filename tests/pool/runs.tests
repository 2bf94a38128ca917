// How a run starts and stops, what the status shows of it, and that a pool only has one at a time.

import cores
import sim
import tasks
import /board { Board }
import /noise {
  Pool, Reserve, Status, has_no_duplicates, promised_bytes, read, run, sound, time_of_outage,
  watcher_count,
}
import /simulated { Defect }
import ../boards { board_of }
import ./running {
  beside_driver, panic_of, planted_bug, run_briefly, run_until, wait_for_healthy, wait_until_dealt,
}

with Pool = Reserve.new(256)

// A board that mustn't be used.
type Untouchable {}

Untouchable is Board {
  fn source_count(self) -> Size { panic("the board was used") }
  fn write_control(self, _source: Size, _value: u32) { panic("the board was used") }
  fn capture(self) { panic("the board was used") }
  fn read_status(self, _source: Size) -> u32 { panic("the board was used") }
  fn read_data(self, _source: Size) -> u64 { panic("the board was used") }
}

// Starts a run on a board that mustn't be used, and returns the message of its panic.
fn panic_of_run(deadline: Duration = 1s) -> Text? {
  panic_of(() => tasks.limit_waits(deadline, () => with Board = Untouchable {} { run() }))
}

fn expect_second_run_refused() {
  start = Clock.monotonic()
  expect panic_of_run() == "this pool already has a driver" and Clock.monotonic() == start
}

fn expect_new_run_accepted() {
  _ = Pool.flush()
  beside_driver(board_of([50]), () => expect read(2, 32, 1s).size == 32)
}

test "a second run on a pool is refused, and the first goes on undisturbed" {
  sim.allow_panics(2)
  with Pool = Reserve.new(4096) {
    beside_driver(board_of([50]), () => {
      wait_for_healthy(0)
      _ = tasks.all(
        () => {
          wait_until_dealt(1)
          for _ in 0..2 { expect_second_run_refused() }
          wait_until_dealt(promised_bytes() + 1)
          expect Pool.status().sources == sound and watcher_count() == 1
          Pool.retire(0)
        },
        () => time_of_outage(1),
      )

      _ = Pool.flush()
      expect read(2, 100_000, 1s) fails :timed_out
    })

    Pool.reinstate(0)
    expect_new_run_accepted()
  }
}

test "a second run is refused even in a task that's already canceled"
    with Pool = Reserve.new(4096) {
  sim.allow_panics(1)
  beside_driver(board_of([50]), () => {
    wait_for_healthy(0)
    expect panic_of_run(deadline: 0s) == "this pool already has a driver"
    expect Pool.status().sources == sound
    expect read(1, 10_000, 1s).size == 10_000
  })
}

test "a new run is accepted once a panic has stopped the first" with Pool = Reserve.new(4096) {
  sim.allow_panics(1)
  if each(true, false) {
    _ = tasks.all(() => run_briefly(panics: true), () => read(1, 1 << 40, 1s) catch _ { [] })
  } else {
    expect panic_of_run() == "the board was used"
  }

  expect_new_run_accepted()
}

type Slot = Int where 0 <= it < 3

// A run that starts at one of three moments, and lasts past up to two of the later ones.
data Shift { slot: Slot, overrun: Slot, panics: Bool }

fn Shift.covers(self, slot: Slot) -> Bool { @slot <= slot <= @slot + @overrun }

// Returns whether the run was accepted.
fn Shift.work(self) -> Bool {
  _ = tasks.sleep(20ms * @slot)
  message = run_until(panics: @panics, () => _ = tasks.sleep(20ms * @overrun + 15ms))
  message != "this pool already has a driver"
}

test "whenever runs start on several cores, and however they end, the pool has exactly one" (
  shifts: [Shift; 3],
) {
  sim.allow_panics(3)
  simulate(only: [], () => {
    sim.set_max_delay(0s)  // Or a run could end late, when the next has been refused.
    accepted = cores.map(shifts, shift => if shift.work() { some(shift) } else { none })
    for shift in shifts {
      expect accepted.count(other => other is some(running) and running.covers(shift.slot)) == 1
    }
  })
}

test "the sources are off once the driver is stopped, whatever it was doing" {
  with Board = board_of([50, 60]) {
    // It's waiting for them to warm up, or for room in the reserve.
    tasks.limit_waits(each(15ms, 305ms), () => run())
    for _ in 0..=simulated.warm_up_captures { Board.capture() }
    expect Board.read_status(0) == 0 and Board.read_status(1) == 0
  }
}

test "a read that's waiting when the driver stops is filled when it's run again" {
  bytes = tasks.cancel_when(
    () => read(1, 5000, forever),
    () => with Board = board_of([50, 60]) {
      tasks.limit_waits(25ms, () => run())
      _ = tasks.sleep(1h)
      run()
    },
  )

  expect bytes.size == 5000 and has_no_duplicates([bytes])
}

test "the status shows a failure while the other source keeps the bytes coming" {
  board = board_of([50, 60], [Defect { source: 1, symptom: :stuck(true), start: 640 }])
  beside_driver(board, () => {
    _ = read(1, 5000, 1s)
    expect Pool.status().sources.map(health => health.last_fault) == [none, some(:stuck)]
  })
}

test "the status shows no sources once a panic has stopped the driver" {
  sim.allow_panics(1)
  expect run_until(panics: true, () => _ = tasks.sleep(105ms)) == planted_bug
  expect Pool.status() == Status { available: 256, sources: [] }
}
