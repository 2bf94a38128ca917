// Measures the limits that README.md gives for a busy pool. Its argument names one: `warm-up`,
// `lateness`, `shares` or `memory`.

import cores
import noise { Pool, Reserve }
import runtime
import tasks
import noise/board { Board, power_bit }
import noise/simulated { SimulatedBoard }

// Wraps a board, so that its source 1 takes 5 ms of real time to warm up.
type SlowStart { powered_at: MonotonicTime }

SlowStart is Board {
  forward source_count, capture, read_data

  fn write_control(edit self, source: Size, value: u32) {
    if source == 1 and value == power_bit { @powered_at = Clock.monotonic() }
    Board.write_control(source, value)
  }

  fn read_status(self, source: Size) -> u32 {
    if source == 1 and Clock.monotonic() - @powered_at < 5ms {
      0
    } else {
      Board.read_status(source)
    }
  }
}

fn drive() {
  with Board = SimulatedBoard.new([50, 50, 50, 50], seed: 1) { noise.run() }
}

// Returns how many bytes came.
fn draw(reader: noise.Reader, count: Size, timeout: Duration, fail_in_outage: Bool = false) -> Int {
  noise.read(reader, count, timeout, fail_in_outage).size catch _ { 0 }
}

fn wait_for_healthy(source: Size) {
  while Pool.status().sources.get(source)?.state is not some(:healthy)
    and tasks.sleep(1ms) is :woke {}
}

fn ms_of(work: fn()) -> Int {
  start = Clock.monotonic()
  work()
  (Clock.monotonic() - start).ms()
}

fn restart_slow_source() {
  wait_for_healthy(1)
  Console.print("idle: {Pool.status().sources[1].failures} failures")
  Pool.retire(1)
  Pool.reinstate(1)
  busy = ms_of(() => _ = draw(0, 100_000_000, forever))
  Console.print("reading 100 MB: {Pool.status().sources[1].failures} failures in {busy} ms")
  Console.print("healthy {ms_of(() => wait_for_healthy(1))} ms later")
}

fn measure_warm_up() {
  tasks.cancel_when(restart_slow_source, () => with Board = SimulatedBoard.new([50, 50], seed: 1) {
    with Board = SlowStart { powered_at: Clock.monotonic() } { noise.run() }
  })
}

// Returns how many ms after `wait` the last of a crowd failed, at its timeout or in an outage.
fn lateness(reads: Size, wait: Duration, shares_number: Bool, in_outage: Bool) -> Int {
  with Pool = Reserve.new(4096) {
    (elapsed, _) = tasks.all(
      () => {
        wait_for_healthy(0)
        ms_of(() => tasks.each_index(reads, i => {
          _ = draw(
            if shares_number { 0 } else { i },
            1 << 40,
            if in_outage { forever } else { wait },
            in_outage,
          )
        }))
      },
      () => tasks.cancel_when(() => {
        wait_for_healthy(0)
        _ = tasks.sleep(wait)
      }, drive),
    )

    elapsed - wait.ms()
  }
}

// The reads time out between 1 s and 2 s from now, and not in the order in which they were made.
fn scattered_lateness(shares_number: Bool) -> Int {
  with Pool = Reserve.new(4096) {
    elapsed = ms_of(() => tasks.each_index(200_000, i => {
      _ = draw(if shares_number { 0 } else { i }, 32, 1s + 1ms * (i * 7919 % 1000))
    }))

    elapsed - 2000
  }
}

fn measure_lateness() {
  for (reads, wait) in [(2000, 5s), (20_000, 1s), (20_000, 5s), (20_000, 20s)] {
    timeout = lateness(reads, wait, false, in_outage: false)
    outage = lateness(reads, wait, false, in_outage: true)
    Console.print(
      "{reads} who waited {wait}: {timeout} ms after a timeout, {outage} ms after an outage"
    )
  }

  Console.print("200,000 with their own numbers: {scattered_lateness(false)} ms")
  Console.print("200,000 with one number: {scattered_lateness(true)} ms")
}

// Returns how many bytes came in 3 s.
fn keep_drawing(reader: noise.Reader, count: Size) -> Int {
  end = Clock.monotonic() + 3s
  var bytes = 0
  while Clock.monotonic() < end { bytes += draw(reader, count, forever) }
  bytes
}

fn compare_shares() {
  counts: List<Size> = [1000, 1_000_000, 1_000_000]
  together = tasks.map_index(3, reader => keep_drawing(reader, counts[reader]))
  Console.print("on the driver's core: {together} bytes")
  apart = cores.map([2, 1, 0], reader => keep_drawing(reader, counts[reader])).reversed()
  Console.print("on their own cores: {apart} bytes")
}

fn show_memory(when: Str) {
  _ = tasks.sleep(3s)  // The runtime takes a while to return what's been freed.
  Console.print("{when}: {runtime.read(:memory) else panic("it isn't counted here")} bytes in use")
}

fn measure_memory(readers: Size) {
  with Pool = Reserve.new(4096) {
    tasks.cancel_when(
      () => tasks.each_index(readers, reader => _ = draw(reader, 256, forever)),
      drive,
    )
    show_memory("after {readers} readers")
  }

  show_memory("without the pool")
}

fn main() {
  with Pool = Reserve.new(4096) {
    match Env.args().first()?.utf8() else "" {
      "warm-up" => measure_warm_up()
      "lateness" => measure_lateness()
      "shares" => tasks.cancel_when(compare_shares, drive)
      "memory" => for readers in [0, 20_000, 200_000] { measure_memory(readers) }
      else => Console.print("Name a limit: warm-up, lateness, shares or memory.")
    }
  }
}
