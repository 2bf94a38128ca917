// A driver that's polled, with no pool.

import local/noise/board { Board }
import local/noise/driver { Driver }
import local/noise/simulated { SimulatedBoard }

fn main() {
  with Board = SimulatedBoard.new([50, 50], seed: 1) {
    var driver = Driver.new(), bytes = 0
    for _ in 0..7 { bytes += driver.poll().size }
    Console.print("7 polls: {bytes} bytes, {driver.health().map(health => health.state)}")
    Console.print("the eighth: {driver.poll().size} bytes")
    driver.stop()
  }
}
