// An operator who uses README.md's functions on a pair that keeps failing, and then a server that
// uses them before its only source is healthy, while it is, and as it's retired. They share a
// program, since each build is slow. readme.sh adds those functions to the end of this file.

import tasks
import local/noise { Pool, Reserve }
import local/noise/board { Board }
import local/noise/simulated { Defect, SimulatedBoard }

fn operate() {
  var counts = Map<Int, Size>()
  while Pool.status().available == 0 and tasks.sleep(1ms) is :woke { break_up_pairs(edit counts) }
  Console.print("retired {Pool.status().retired}")
  distrust(2)
  distrust(0)
  _ = noise.read(1, 1, 20ms) catch e { Console.print("{e}") }
  Pool.reinstate(0)
  Console.print("got {noise.read(1, 32, forever).size} bytes")
}

fn serve_until_retired() {
  serve(1, 32)
  start_serving()
  _ = tasks.all(
    () => serve(1, 1 << 40),
    () => {
      _ = tasks.sleep(20ms)
      Pool.retire(0)
    },
  )
}

fn main() {
  var hardware = SimulatedBoard.new([50, 50], seed: 1)
  hardware.add_defect(Defect { source: 1, symptom: :following(0, 16) })
  with Pool = Reserve.new(256) {
    tasks.cancel_when(operate, () => with Board = copy hardware { noise.run(pause: 1ms) })
  }

  with Pool = Reserve.new(256) {
    tasks.cancel_when(serve_until_retired, () => {
      with Board = SimulatedBoard.new([50], seed: 1) { noise.run(pause: 1ms) }
    })
  }
}
