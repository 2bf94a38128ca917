#!/bin/sh
# Builds and runs programs outside the package, which add it as README.md says. The demo and the
# other tests are inside it, where nothing needs a grant or trust.
set -eu

package=$PWD
program=$(mktemp -d)
trap 'rm -rf "$program"' EXIT
cd "$program"

stet new . tool empty > /dev/null

# A build only asks for the grants of the code that it reaches, but `add` names those that any of
# the package needs.
stet add "$package" local/noise > added || { cat added; exit 1; }
if [ "$(grep -o '`may [^`]*`' added)" != '`may use tasks`' ]; then
  cat added
  echo 'The package should need `may use tasks`, and no other grant.'
  exit 1
fi

echo '  may use tasks' >> package.stet

# `add` passes over a module that needs trust, unless it's the main one. So import each of them.
for file in $(cd "$package" && grep -l '^pub module' *.stet); do
  echo "import local/noise/${file%.stet}"
done | sed 's|/noise/noise$|/noise|' > src/main.stet
echo 'fn main() {}' >> src/main.stet
stet check

# Builds the program that's on standard input, and expects it to print these lines and end.
expect_lines() {
  cat > src/main.stet
  stet build
  timeout 60 tmp/main > printed
  printf '%s\n' "$@" | diff - printed
}

# Prints README.md's example with this number.
example() {
  awk -v wanted="$1" '/^```$/ { on = 0 } on; /^```stet$/ { on = ++seen == wanted }' \
    "$package/README.md"
}

example 1 | expect_lines 'got 32 bytes'

# An operator who uses README.md's functions on a pair that keeps failing, and then a server that
# uses them before its only source is healthy, while it is, and as it's retired. They share a
# program, since each build is slow.
{
  example 1 | grep '^import'
  example 2
  example 3
  cat <<'END'

fn operate() {
  var counts = Map<Int, Size>()
  while Pool.status().available == 0 and tasks.sleep(1ms) is :woke { break_up_pairs(edit counts) }
  Console.print("retired {Pool.status().retired}")
  distrust(2)
  distrust(0)
  _ = noise.read(1, 1, 20ms) catch e { Console.print("{e}") }
  Pool.reinstate(0)
  Console.print("got {noise.read(1, 32, forever).size} bytes")
}

fn serve_until_retired() {
  serve(1, 32)
  start_serving()
  _ = tasks.all(
    () => serve(1, 1 << 40),
    () => {
      _ = tasks.sleep(20ms)
      Pool.retire(0)
    },
  )
}

fn main() {
  var hardware = SimulatedBoard.new([50, 50], seed: 1)
  hardware.add_defect(Defect { source: 1, symptom: :following(0, 16) })
  with Pool = Reserve.new(256) {
    tasks.cancel_when(operate, () => with Board = copy hardware { noise.run(pause: 1ms) })
  }

  with Pool = Reserve.new(256) {
    tasks.cancel_when(serve_until_retired, () => {
      with Board = SimulatedBoard.new([50], seed: 1) { noise.run(pause: 1ms) }
    })
  }
}
END
} | expect_lines 'retired [1]' 'nothing was retired: the board has no source 2' \
  'discarded 256 bytes' 'not enough random bytes were ready in time' 'got 32 bytes' \
  'out of service: no noise source is healthy' 'sent 10000 bytes' \
  'out of service: no noise source is healthy'

# That program still has the example for a pair, so these tests can time it on a simulated clock.
cat > src/main.tests <<'END'
with Pool = Reserve.new(4096)

fn beside_follower(is_mended: Bool, work: fn()) {
  var pair = SimulatedBoard.new([50, 50], seed: 1)
  cure: simulated.Cure = if is_mended { :at(3200) } else { :incurable }
  pair.add_defect(Defect { source: 1, symptom: :following(0, 16), cure })
  tasks.cancel_when(work, () => with Board = copy pair { noise.run() })
}

fn use_example(edit counts: Map<Int, Size>, times: Int) {
  for _ in 0..times {
    break_up_pairs(edit counts)
    _ = tasks.sleep(10ms)
  }
}

test "a follower that I reinstate is only retired again if it fails again" {
  is_mended = each(true, false)
  beside_follower(is_mended, () => {
    var counts = Map<Int, Size>()
    use_example(edit counts, 100)
    expect Pool.status().retired == [1]
    failures = Pool.status().sources[1].failures
    Pool.reinstate(1)
    use_example(edit counts, 100)
    health = Pool.status().sources[1]
    if is_mended {
      expect health.state is :healthy and health.failures == failures
    } else {
      expect health.state is :retired and health.failures > failures
    }
  })
}

type Rounds = Int where 0 <= it <= 40
type Step = use_example(Rounds) | look_away(Rounds) | retire | reinstate

test "whatever I do, the example retires a source only for a new failure, and does so in the end" (
  is_mended: Bool,
  steps: [Step; 8],
) {
  beside_follower(is_mended, () => {
    var counts = Map<Int, Size>(), forgiven = 0
    for step in steps {
      was_retired = not Pool.status().retired.is_empty()
      match step {
        :use_example(times) => {
          use_example(edit counts, times)
          if not was_retired and not Pool.status().retired.is_empty() {
            expect Pool.status().retired == [1] and Pool.status().sources[1].failures > forgiven
          }
        }
        :look_away(rounds) => _ = tasks.sleep(10ms * rounds)
        :retire => {
          Pool.retire(1) catch _ { panic("the board has a source 1") }
          use_example(edit counts, 1)
        }
        :reinstate => if was_retired {
          forgiven = Pool.status().sources[1].failures
          Pool.reinstate(1)
        }
      }
    }

    use_example(edit counts, 300)
    expect is_mended or Pool.status().retired == [1]
  })
}
END
stet test --thorough
rm src/main.tests

# A driver that's polled, with no pool.
expect_lines '7 polls: 0 bytes, [healthy, healthy]' 'the eighth: 846 bytes' <<'END'
import local/noise/board { Board }
import local/noise/driver { Driver }
import local/noise/simulated { SimulatedBoard }

fn main() {
  with Board = SimulatedBoard.new([50, 50], seed: 1) {
    var driver = Driver.new(), bytes = 0
    for _ in 0..7 { bytes += driver.poll().size }
    Console.print("7 polls: {bytes} bytes, {driver.health().map(health => health.state)}")
    Console.print("the eighth: {driver.poll().size} bytes")
    driver.stop()
  }
}
END

# Two readers in an outage.
expect_lines '4096 available' 'reader 2: 32 bytes' 'reader 1: timed_out' '4064 available' <<'END'
import local/noise { Pool, Reserve }
import local/noise/board { Board }
import local/noise/simulated { Defect, SimulatedBoard }
import tasks

fn draw(reader: noise.Reader, count: Size, timeout: Duration) {
  outcome = "{noise.read(reader, count, timeout).size} bytes" catch e { e.name }
  Console.print("reader {reader}: {outcome}")
}

fn read_in_outage() {
  while Pool.status().sources.count(health => health.failures > 0) < 2 { _ = tasks.sleep(5ms) }
  Console.print("{Pool.status().available} available")
  _ = tasks.all(
    () => draw(1, 5000, 500ms),
    () => {
      _ = tasks.sleep(1ms)
      draw(2, 32, 0s)
    },
  )

  Console.print("{Pool.status().available} available")
}

fn main() {
  var hardware = SimulatedBoard.new([50, 60], seed: 3)
  for source in 0..2 { hardware.add_defect(Defect { source, symptom: :stuck(false), start: 1280 }) }
  with Pool = Reserve.new(4096) {
    tasks.cancel_when(read_in_outage, () => with Board = copy hardware { noise.run() })
  }
}
END

# A board of the program's own, and readers on other cores than the driver's.
expect_lines 'source 1: stuck at one value' '[5000, 5000]' \
  'not enough random bytes were ready in time' <<'END'
import cores
import local/noise { Pool, Reserve }
import local/noise/board { Board, ready_bit }
import random
import tasks

// Source 1 gives only zeros.
type OwnBoard { rng: random.Rng }

OwnBoard is Board {
  fn source_count(self) -> Size { 2 }
  fn write_control(self, _source: Size, _value: u32) {}
  fn capture(self) {}
  fn read_status(self, _source: Size) -> u32 { ready_bit }
  fn read_data(edit self, source: Size) -> u64 { if source == 0 { @rng.next() } else { 0 } }
}

fn draw_on_cores() -> List<Int> {
  sizes = cores.map([1, 2], reader => noise.read(reader, 5000, forever).size)
  if Pool.status().sources[1].last_fault is some(fault) { Console.print("source 1: {fault}") }
  sizes
}

fn main() {
  with Pool = Reserve.new(0) {
    sizes = tasks.cancel_when(draw_on_cores, () => {
      with Board = OwnBoard { rng: random.new(1) } { noise.run(pause: 1ms) }
    })

    Console.print("{sizes}")
    _ = noise.read(1, 1, 1ms) catch e { Console.print("{e}") }
  }
}
END
