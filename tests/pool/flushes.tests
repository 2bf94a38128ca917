// What a flush of the pool discards.

import tasks
import /board { Board }
import /driver { Driver }
import /noise { Pool, Reserve, read }
import ../boards { sound_pair }
import ./running { Plan, after_failure, beside_driver }

with Pool = Reserve.new(256)

test "a flush discards the spare bytes" with Pool = Reserve.new(4096) {
  after_failure(() => {
    expect Pool.flush() == 4096
    expect read(1, 1, 0s) fails :timed_out
    expect Pool.flush() == 0
  })
}

test "a flush discards what was dealt to a read, which goes on waiting" {
  with Pool = Reserve.new(4096) {
    start = Clock.monotonic()
    _ = tasks.all(
      () => {
        expect read(1, 10_000, 2s) fails :timed_out
        expect Clock.monotonic() - start == 2s
      },
      () => {
        _ = tasks.sleep(1ms)
        after_failure(() => expect Pool.flush() == 5447)
      },
    )

    expect Pool.status().available == 0
  }
}

// What each round gives on a sound pair of sources, with no controls.
fn bytes_by_round(rounds: Size) -> List<List<u8>> {
  with Board = sound_pair() {
    var polled = Driver.new()
    List.filled_by(rounds, _ => polled.poll())
  }
}

test "a flush discards the round that's under way, and the windows that it captured" {
  // Round 10 would give out the windows of round 9, and round 11 those of round 10.
  expected = bytes_by_round(16)[12..].flat_map(bytes => bytes)
  plan: Plan = [(10 * 64 + each(0, 63), :flush)]
  with Pool = Reserve.new(0) {
    bytes = beside_driver(sound_pair(), plan: plan, () => read(1, expected.size, 1s))
    expect bytes == expected
  }
}
