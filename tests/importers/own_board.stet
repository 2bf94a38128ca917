// A board of the program's own, and readers on other cores than the driver's.

import cores
import random
import tasks
import local/noise { Pool, Reserve }
import local/noise/board { Board, ready_bit }

// Source 1 gives only zeros.
type OwnBoard { rng: random.Rng }

OwnBoard is Board {
  fn source_count(self) -> Size { 2 }
  fn write_control(self, _source: Size, _value: u32) {}
  fn capture(self) {}
  fn read_status(self, _source: Size) -> u32 { ready_bit }
  fn read_data(edit self, source: Size) -> u64 {
    if source == 0 { @rng.next() } else { 0 }
  }
}

fn draw_on_cores() -> List<Int> {
  sizes = cores.map([1, 2], reader => noise.read(reader, 5000, forever).size)
  if Pool.status().sources[1].last_fault is some(fault) { Console.print("source 1: {fault}") }
  sizes
}

fn main() {
  with Pool = Reserve.new(0) {
    sizes = tasks.cancel_when(draw_on_cores, () => {
      with Board = OwnBoard { rng: random.new(1) } { noise.run(pause: 1ms) }
    })

    Console.print("{sizes}")
    _ = noise.read(1, 1, 1ms) catch e { Console.print("{e}") }
  }
}
