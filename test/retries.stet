// Retries refused reads on the driver's core, on the real clock. A simulation switches tasks more
// readily than a built program does, so only this shows that the driver really gets to run.

import noise { Pool, Reserve }
import tasks
import noise/board { Board }
import noise/simulated { SimulatedBoard }

type Starved { how: Text }

fn restart_source() {
  while Pool.status().available == 0 and tasks.sleep(5ms) is :woke {}
  Pool.retire(0)
  _ = Pool.flush()
  Pool.reinstate(0)
}

// Asks again whenever it's refused, and returns whether it had its bytes within a second.
fn retry(reader: noise.Reader, timeout: Duration, fail_in_outage: Bool) -> Bool {
  start = Clock.monotonic()
  while Clock.monotonic() - start < 1s {
    _ = noise.read(reader, 32, timeout, fail_in_outage) catch _ { continue }
    return true
  }

  false
}

fn expect_bytes(how: Str, get_bytes: fn() -> Bool) {
  restart_source()
  if not get_bytes() { fail Starved { how } }
}

fn retry_in_each_way() {
  expect_bytes("with the option for outages", () => retry(1, 5s, fail_in_outage: true))
  expect_bytes("with a timeout of 0s", () => retry(1, 0s, fail_in_outage: false))
  expect_bytes("in a canceled task", () => {
    tasks.limit_waits(0s, () => retry(1, 5s, fail_in_outage: false))
  })

  expect_bytes("in a crowd", () => {
    tasks
      .map_index(1000, reader => retry(reader, 5s, fail_in_outage: true))
      .all(is_served => is_served)
  })
}

fn main() -> u8 {
  with Pool = Reserve.new(4096) {
    tasks.cancel_when(retry_in_each_way, () => {
      with Board = SimulatedBoard.new([50], seed: 1) { noise.run() }
    })
  } catch Starved(starved) {
    Console.print("a reader who retried {starved.how} got no bytes within a second")
    return 1
  }

  0
}
