// Two readers in an outage.

import tasks
import local/noise { Pool, Reserve }
import local/noise/board { Board }
import local/noise/simulated { Defect, SimulatedBoard }

fn draw(reader: noise.Reader, count: Size, timeout: Duration) {
  outcome = "{noise.read(reader, count, timeout).size} bytes" catch e { e.name }
  Console.print("reader {reader}: {outcome}")
}

fn read_in_outage() {
  while Pool.status().sources.count(health => health.failures > 0) < 2 { _ = tasks.sleep(5ms) }
  Console.print("{Pool.status().available} available")
  _ = tasks.all(
    () => draw(1, 5000, 500ms),
    () => {
      _ = tasks.sleep(1ms)
      draw(2, 32, 0s)
    },
  )

  Console.print("{Pool.status().available} available")
}

fn main() {
  var hardware = SimulatedBoard.new([50, 60], seed: 3)
  for source in 0..2 {
    hardware.add_defect(Defect { source, symptom: :stuck(false), start: 1280 })
  }

  with Pool = Reserve.new(4096) {
    tasks.cancel_when(read_in_outage, () => with Board = copy hardware { noise.run() })
  }
}
