// Times README.md's `break_up_pairs` on a simulated clock.

with Pool = Reserve.new(4096)

fn beside_follower(is_mended: Bool, work: fn()) {
  var pair = SimulatedBoard.new([50, 50], seed: 1)
  cure: simulated.Cure = if is_mended { :at(3200) } else { :incurable }
  pair.add_defect(Defect { source: 1, symptom: :following(0, 16), cure })
  tasks.cancel_when(work, () => with Board = copy pair { noise.run() })
}

fn use_example(edit counts: Map<Int, Size>, times: Int) {
  for _ in 0..times {
    break_up_pairs(edit counts)
    _ = tasks.sleep(10ms)
  }
}

test "a follower that I reinstate is only retired again if it fails again" {
  is_mended = each(true, false)
  beside_follower(is_mended, () => {
    var counts = Map<Int, Size>()
    use_example(edit counts, 100)
    expect Pool.status().retired == [1]
    failures = Pool.status().sources[1].failures
    Pool.reinstate(1)
    use_example(edit counts, 100)
    health = Pool.status().sources[1]
    if is_mended {
      expect health.state is :healthy and health.failures == failures
    } else {
      expect health.state is :retired and health.failures > failures
    }
  })
}

type Rounds = Int where 0 <= it <= 40
type Step = use_example(Rounds) | look_away(Rounds) | retire | reinstate

test "whatever I do, the example retires a source only for a new failure, and does so in the end" (
  is_mended: Bool,
  steps: [Step; 8],
) {
  beside_follower(is_mended, () => {
    var counts = Map<Int, Size>(), forgiven = 0
    for step in steps {
      was_retired = not Pool.status().retired.is_empty()
      match step {
        :use_example(times) => {
          use_example(edit counts, times)
          if not was_retired and not Pool.status().retired.is_empty() {
            expect Pool.status().retired == [1] and Pool.status().sources[1].failures > forgiven
          }
        }
        :look_away(rounds) => _ = tasks.sleep(10ms * rounds)
        :retire => {
          Pool.retire(1) catch _ { panic("the board has a source 1") }
          use_example(edit counts, 1)
        }
        :reinstate => if was_retired {
          forgiven = Pool.status().sources[1].failures
          Pool.reinstate(1)
        }
      }
    }

    use_example(edit counts, 300)
    expect is_mended or Pool.status().retired == [1]
  })
}
