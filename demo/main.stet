// Three members of a community server draw random bytes, while the board goes wrong under them.

import codec
import noise { Pool, Reserve }
import tasks
import noise/board { Board }
import noise/simulated { Defect, SimulatedBoard }

// The driver takes 64 captures in a round, and runs a round every 10 ms while nobody is waiting.
const captures_per_second = 6400

fn troubled_board() -> SimulatedBoard {
  // These are the percentages of ones, so every source but the first is biased.
  var board = SimulatedBoard.new([50, 62, 40, 70], seed: 2027)
  start = captures_per_second / 4
  board.add_defect(Defect { source: 0, symptom: :stuck(true), start, cure: :restart })
  board.add_defect(Defect { source: 1, symptom: :repeating(777), start })
  board.add_defect(Defect {
    source: 3,
    symptom: :following(2, 3),
    flips: 25,
    start,
    cure: :restart,
  })

  // Then source 3 follows source 2 again, and no restart helps.
  board.add_defect(Defect { source: 3, symptom: :following(2, 3), start: captures_per_second / 2 })

  // Later, the rest die for good.
  for source in [0, 2] {
    board.add_defect(Defect { source, symptom: :silent, start: captures_per_second })
  }

  board
}

fn show(title: Str) {
  status = Pool.status()
  Console.print("\n{title} ({status.available} bytes in reserve)")
  for number, health in status.sources {
    history = health.last_fault.map(fault => ", last fault: {fault}") else ""
    Console.print("  source {number}: {health.state.name}{history}")
  }
}

fn draw(reader: noise.Reader, name: Str, count: Size) {
  bytes = noise.read(reader, count, 200ms) catch e {
    Console.print("  {name} asked for {count} bytes: {e}")
    return
  }

  Console.print("  {name} got {count} bytes, starting {codec.hex(bytes.first_items(8))}")
}

fn wait_for(is_ready: fn(noise.Status) -> Bool) {
  while not is_ready(Pool.status()) and tasks.sleep(5ms) is :woke {}
}

fn tell_story() {
  wait_for(status => status.available > 0)
  show("The sources have passed their probation")

  // Ann asks first, but the others don't wait for all of hers.
  _ = tasks.all(() => draw(1, "Ann", 8000), () => draw(2, "Bo", 2000), () => draw(3, "Cy", 32))

  wait_for(status => status.sources.all(health => health.failures > 0))
  show("Every source has gone wrong")
  wait_for(status => status.sources.count(health => health.state is :healthy) == 3)
  show("A restart has cured three")
  draw(2, "Bo", 2000)

  wait_for(status => status.sources[3].failures >= 3)
  show("Sources 2 and 3 keep failing together")
  Pool.retire(3) catch e { Console.print("  {e}") }
  Console.print("  The operator retires source 3, and flushes {Pool.flush()} bytes")
  wait_for(status => status.sources[2].state is :healthy)
  show("Without its follower, source 2 has recovered")

  wait_for(status => status.sources.all(health => health.state is not :healthy))
  show("The board has died")
  draw(1, "Ann", Pool.status().available)
  draw(3, "Cy", 32)
}

fn main() {
  with Pool = Reserve.new(1024) {
    tasks.cancel_when(tell_story, () => with Board = troubled_board() { noise.run() })
  }
}
