import ./samples {
  bits_of, interleave, plain_chi_square, random_bits, random_window, window_of, words_of,
}
import ./simulated { Cure, Defect, Delay, Period, SimulatedBoard, Symptom }
import ./tests/boards {
  Control, board_of, captures_per_round, controls_of, following_pair, sound_pair,
}
import ./window { window_bits }

fn board_with(defects: [Defect], seed: Int = 1) -> SimulatedBoard {
  board_of([50, 65, 35], defects, seed)
}

fn Driver.run(edit self, rounds: Int) -> List<u8> {
  var bytes = List<u8>()
  for _ in 0..rounds { bytes.append(@poll()) }
  bytes
}

test "biased sources start, pass their probation and give even bytes" with Board = board_with([]) {
  var driver = Driver.new()

  // One round off, two to warm up and four on probation.
  expect driver.run(7).is_empty()
  expect driver.health() == List.filled(3, Health { state: :healthy })
  bytes = driver.run(30)
  expect bytes.size > 30 * 3 * 370
  expect (bytes.sum(byte => byte.count_ones()) - 4 * bytes.size).abs()
    < 2 * (8 * bytes.size).isqrt()
}

test "each defect is found in its first round, and a restart brings the source back" {
  cases: List<(Symptom, Int, Fault)> = [
    (:stuck(false), 0, :stuck),
    (:stuck(true), 20, :lopsided),
    (:repeating(777), 0, :repeating),
    (:repeating(5), 30, :self_correlated),
    (:following(0, 3), 25, :correlated(0)),
    (:silent, 0, :silent),
  ]

  (symptom, flips, fault) = cases[each(0..cases.size)]
  defect = Defect { source: 1, symptom, flips, start: 10 * captures_per_round, cure: :restart }
  with Board = board_with([defect]) {
    var driver = Driver.new()
    _ = driver.run(11)
    expect driver.health()[1] == Health { state: :resting, failures: 1, last_fault: fault }
    expect driver.health()[2] == Health { state: :healthy }
    _ = driver.run(7)
    expect driver.health()[1] == Health { state: :healthy, failures: 1, last_fault: fault }
  }
}

test "a copy's fault names a source that gave the samples before it" {
  defects = [
    Defect { source: 1, symptom: :following(0, 64), start: 660 },
    Defect { source: 2, symptom: :following(0, 128), start: 670 },
  ]

  with Board = board_of([50, 50, 50], defects) {
    var driver = Driver.new()
    _ = driver.run(11)
    expect driver.health().map(health => health.failures) == [1, 1, 1]
    expect driver.health().map(health => health.last_fault)
      == [some(:correlated(1)), some(:correlated(0)), some(:correlated(0))]
  }
}

test "a copy's fault names another copy, if that's the one it matches soonest" {
  defects = [
    Defect { source: 1, symptom: :following(0, 74), start: 660 },
    Defect { source: 2, symptom: :following(0, 138), start: 670 },
  ]

  with Board = board_of([50, 50, 50], defects) {
    var driver = Driver.new()
    _ = driver.run(11)
    expect driver.health().map(health => health.failures) == [1, 1, 1]
    expect driver.health().map(health => health.last_fault)
      == [some(:correlated(1)), some(:correlated(0)), some(:correlated(1))]
  }
}

test "the source that a copy's fault names needn't be the first that gave the samples" {
  defects = [
    Defect { source: 2, symptom: :following(0, 0), start: 576 },
    Defect { source: 1, symptom: :following(0, 4096), start: 640 },
    Defect { source: 3, symptom: :following(2, 8192), start: 704 },
  ]

  with Board = board_of([50, 50, 50, 50], defects) {
    var driver = Driver.new()
    driver.retire(0)
    _ = driver.run(12)
    expect driver.health()[3].last_fault == some(:correlated(1))
  }
}

test "a board whose sources are all bad gives nothing, and keeps being retried" {
  defects = [
    Defect { source: 0, symptom: :repeating(5000) },
    Defect { source: 1, symptom: :silent },
    Defect { source: 2, symptom: :stuck(true) },
  ]

  with Board = board_with(defects) {
    var driver = Driver.new()
    expect driver.run(80).is_empty()
    expect driver.health().all(health => health.failures >= 4)
  }
}

test "a board with no sources gives nothing" with Board = board_of([]) {
  var driver = Driver.new()
  expect driver.run(10).is_empty() and driver.health().is_empty()
}

test "a new driver restarts sources that were left on" {
  with Board = board_with([Defect { source: 1, symptom: :stuck(true), cure: :restart }]) {
    _ = raw_rounds(2)
    var driver = Driver.new()
    Board.capture()
    for source in 0..3 { expect Board.read_status(source) == 0 }
    _ = driver.run(7)
    expect driver.health() == List.filled(3, Health { state: :healthy })
  }
}

test "stopping turns the sources off" with Board = board_with([]) {
  var driver = Driver.new()
  _ = driver.run(4)
  driver.stop()
  Board.capture()
  for source in 0..3 { expect Board.read_status(source) == 0 }
}

// The same samples would give the same bytes, so a copy that leaks shows as a duplicate.
fn expect_no_bytes_twice(defects: [Defect], rounds: Int = 24) {
  with Board = board_with(defects) {
    var driver = Driver.new(), seen = Set<u64>()
    bytes = driver.run(rounds)
    expect bytes.size > 4000
    for at in 0..=bytes.size - 8 { expect seen.add(bytes.load_le64(at)) }
  }
}

test "no bytes come twice from a follower, however late in a window it starts" (start: u8) {
  defect = Defect { source: 1, symptom: :following(0, 0), start: 9 * captures_per_round + start }
  expect_no_bytes_twice([defect])
}

test "no bytes come twice from a follower that's a word or a window behind" {
  expect_no_bytes_twice([Defect { source: 1, symptom: :following(0, each(64, 4096)) }])
}

test "no bytes come twice from a pattern that's two windows long" {
  expect_no_bytes_twice([Defect { source: 1, symptom: :repeating(8192) }])
}

test "no bytes come twice from a source that gives each window again, inverted" {
  expect_no_bytes_twice([Defect { source: 1, symptom: :repeating(4096), flips: 100 }])
}

// Reads a board that's never restarted, and returns the windows of each round. The simulation's
// samples don't depend on the power, so these are what a driver sees on a board with the same seed.
fn raw_rounds(rounds: Int) -> List<List<Window>> {
  for source in 0..3 { Board.write_control(source, power_bit) }
  List.filled_by(rounds, _ => {
    var windows = List.filled(3, [u64(0); window_words])
    for word in 0..window_words {
      Board.capture()
      for source in 0..3 {
        if Board.read_status(source) != 0 { windows[source][word] = Board.read_data(source) }
      }
    }

    windows
  })
}

// Finds the windows that the driver's bytes came from, without asking the health tests. No byte
// may come from anywhere else, or from a window in which a defect showed.
fn expect_only_sound_windows(defects: [Defect], seed: Int) {
  rounds = 18
  raw = with Board = board_with(defects, seed) { raw_rounds(rounds) }
  with Board = board_with(defects, seed) {
    var driver = Driver.new()
    expect driver.poll().is_empty()
    for round in 0..rounds - 1 {
      var bytes = driver.poll()
      for source in 0..3 {
        expected = extract(raw[round][source])
        if not expected.is_empty() and bytes.starts_with(expected) {
          bytes.remove_range(0, expected.size)
          expect not defects.any(defect => touches(defect, source, round))
        } else if round >= 6 {
          expect defects.any(defect => involves(defect, source))
        }
      }

      expect bytes.is_empty()
    }
  }
}

fn involves(defect: Defect, source: Int) -> Bool {
  defect.source == source or (defect.symptom is :following(leader, _) and leader == source)
}

fn touches(defect: Defect, source: Int, round: Int) -> Bool {
  :at(end) = defect.cure else panic("these defects end at a set time")
  defect.source == source
    and defect.start < (round + 1) * captures_per_round
    and end > round * captures_per_round
}

type Glitch = stuck(Bool) | repeating(u16) | following(u8) | silent

test "no byte comes from a window that a glitch of half a window or more touched" (
  glitch: Glitch,
  start: u8,
  extra_length: u8,
  seed: Int,
) {
  symptom: Symptom = match glitch {
    :stuck(is_high) => :stuck(is_high)
    :repeating(period) => :repeating(Int(period) % 4096 + 1)
    :following(delay) => :following(0, delay % 17)
    :silent => :silent
  }

  first = 7 * captures_per_round + Int(start)
  cure = Cure.at(first + 32 + Int(extra_length))
  expect_only_sound_windows([Defect { source: 2, symptom, start: first, cure }], seed)
}

// Where a source's samples are copied from, at any distance that the board can simulate.
type Original = itself(Period) | neighbor(Delay)

fn copying(original: Original, is_inverted: Bool, start: Size, cure: Cure) -> Defect {
  symptom: Symptom = match original {
    :itself(period) => :repeating(period)
    :neighbor(delay) => :following(0, delay)
  }

  Defect { source: 2, symptom, flips: if is_inverted { 100 } else { 0 }, start, cure }
}

test "no byte comes from a window that a copy of 192 samples or more touched" (
  original: Original,
  is_inverted: Bool,
  start: u8,
  extra_length: u8,
  seed: Int,
) {
  first = 7 * captures_per_round + Int(start)
  cure = Cure.at(first + 3 + Int(extra_length))
  expect_only_sound_windows([copying(original, is_inverted, first, cure)], seed)
}

// Source 0 misses a capture too, so that the two may rest and restart at different times.
test "no bytes come twice from a source that goes on copying through its restarts" (
  original: Original,
  is_inverted: Bool,
  start: u16,
  missed: u16,
) {
  gap = Int(missed) % 1024
  defects = [
    copying(original, is_inverted, Int(start) % 1024, :incurable),
    Defect { source: 0, symptom: :silent, start: gap, cure: :at(gap + 1) },
  ]

  expect_no_bytes_twice(defects, rounds: 40)
}

test "a pattern that comes and goes inside one window is withheld" {
  start = 9 * captures_per_round + 10
  defect = Defect { source: 1, symptom: :repeating(777), start, cure: :at(start + 6) }
  expect_only_sound_windows([defect], 1)
}

test "a source that follows another for just 256 samples is withheld" {
  start = 9 * captures_per_round + 10
  defect = Defect { source: 1, symptom: :following(0, 0), start, cure: :at(start + 4) }
  expect_only_sound_windows([defect], 1)
}

test "one missed capture fails its window, wherever it falls" {
  start = 9 * captures_per_round + each(0..captures_per_round)
  with Board = board_with([Defect { source: 1, symptom: :silent, start, cure: :at(start + 1) }]) {
    var driver = Driver.new()
    _ = driver.run(10)
    expect driver.health()[1] == Health { state: :resting, failures: 1, last_fault: :silent }
  }
}

// Wraps a board so that its sources never stop, and still say that they're ready while they're off.
type Unstoppable {}

Unstoppable is Board {
  forward source_count, capture, read_status, read_data

  fn write_control(self, source: Size, value: u32) {
    if value != 0 { Board.write_control(source, value) }
  }
}

test "a source that's off is ignored, even if it says that it's ready" {
  // Source 1 sticks for a round, and copies source 0 in the next, which it spends resting.
  stuck_at = 9 * captures_per_round
  off_at = stuck_at + captures_per_round
  on_at = off_at + captures_per_round
  board = board_with([
    Defect { source: 1, symptom: :stuck(true), start: stuck_at, cure: :at(off_at) },
    Defect { source: 1, symptom: :following(0, 0), start: off_at, cure: :at(on_at) },
  ])

  with Board = take board {
    with Board = Unstoppable {} {
      var driver = Driver.new()
      _ = driver.run(10)
      expect driver.health()[1].state is :resting
      _ = driver.run(5)
      expect driver.health().all(health => health.state is :healthy)
      expect driver.health().map(health => health.failures) == [0, 1, 0]
    }
  }
}

test "a source and its follower keep failing, and give nothing" with Board = following_pair() {
  var driver = Driver.new()
  expect driver.run(200).is_empty()
  expect driver.health().map(health => health.failures) == [8, 8]
}

test "a follower that's retired from the start is never switched on" with Board = following_pair() {
  var driver = Driver.new()
  driver.retire(1)
  expect driver.run(7).is_empty() and driver.poll().size == 418
  expect 418 + driver.run(192).size == 80_882
  expect driver.health() == [Health { state: :healthy }, Health { state: :retired }]
  expect controls_of(1) == [0]
}

test "retiring a follower that has failed lets its leader recover" with Board = following_pair() {
  var driver = Driver.new()
  expect driver.run(4).is_empty()
  expect driver.health().map(health => health.failures) == [1, 1]
  driver.retire(1)
  expect driver.run(7).is_empty() and driver.health()[0].state is :healthy
  expect driver.poll().size == 419
  expect driver.health()[1] == Health { state: :retired, failures: 1, last_fault: :correlated(0) }
  driver.reinstate(1)
  expect driver.health()[1] == Health { state: :resting, failures: 1, last_fault: :correlated(0) }
}

test "a number that isn't on the board can't be retired" with Board = sound_pair() {
  var driver = Driver.new()
  _ = driver.run(8)
  number = each(2, -1, Int.max_value())
  expect driver.retire(number) fails NoSuchSource { number }
  expect "{NoSuchSource { number }}" == "the board has no source {number}"
  driver.reinstate(number)
  expect driver.health() == List.filled(2, Health { state: :healthy })
  expect driver.run(2).size > 1600
}

test "retiring and at once reinstating a source restarts it" with Board = sound_pair() {
  var driver = Driver.new()
  _ = driver.run(8)
  driver.retire(0)
  for source in 0..2 { driver.reinstate(source) }
  expect driver.health() == [Health { state: :resting }, Health { state: :healthy }]
  expect controls_of(0) == [0, power_bit, 0]

  polls: List<(Int, State)> = [
    (419, :starting),
    (423, :starting),
    (418, :starting),
    (418, :on_probation),
    (413, :on_probation),
    (421, :on_probation),
    (422, :healthy),
    (839, :healthy),
  ]

  for (size, state) in polls {
    expect driver.poll().size == size
    expect driver.health() == [Health { state }, Health { state: :healthy }]
  }

  expect controls_of(0) == [0, power_bit, 0, power_bit] and controls_of(1) == [0, power_bit]
}

// Returns the health after each of 60 rounds, in which source 0 rests, fails and then recovers.
fn course_of_recovery(before_poll: fn(edit Driver)) -> List<List<Health>> {
  with Board = board_with([Defect { source: 0, symptom: :stuck(true), cure: :at(1500) }]) {
    var driver = Driver.new()
    List.filled_by(60, _ => {
      before_poll(edit driver)
      _ = driver.poll()
      driver.health()
    })
  }
}

test "reinstating a source that isn't retired changes no rest or probation" {
  expect course_of_recovery((edit driver) => driver.reinstate(0))
    == course_of_recovery((edit _) => {})
}

test "what a retired source gave is still searched for copies" {
  with Board = following_pair(delay: 4096, start: 640) {
    var driver = Driver.new()
    _ = driver.run(10)
    driver.retire(0)
    expect driver.poll().is_empty()
    expect driver.health()
      == [Health { state: :retired }, Health { failures: 1, last_fault: :correlated(0) }]
  }
}

test "every source can be retired, and none is ever restarted" with Board = sound_pair() {
  var driver = Driver.new()
  _ = driver.run(8)
  for source in [0, 1, 0] { driver.retire(source) }
  expect driver.run(300).is_empty()
  expect driver.health() == List.filled(2, Health { state: :retired })
  for source in 0..2 { expect controls_of(source) == [0, power_bit, 0] }
}

test "a flush costs one round's bytes, and nothing else" {
  unflushed = with Board = sound_pair() {
    var driver = Driver.new()
    _ = driver.run(9)
    driver.poll()
  }

  with Board = sound_pair() {
    var driver = Driver.new()
    _ = driver.run(8)
    driver.flush()
    expect driver.poll().is_empty()
    expect driver.health() == List.filled(2, Health { state: :healthy })
    expect driver.poll() == unflushed and unflushed.size == 841
  }
}

test "flushing changes no rest or probation" {
  expect course_of_recovery((edit driver) => driver.flush()) == course_of_recovery((edit _) => {})
}

test "what was flushed is still searched for copies" {
  with Board = following_pair(delay: 4096, start: 640) {
    var driver = Driver.new()
    _ = driver.run(10)
    driver.flush()
    expect driver.poll().is_empty()
    expect driver.health()[1] == Health { failures: 1, last_fault: :correlated(0) }
  }
}

type Number = Int where 0 <= it < 3
type Gap = Int where 0 <= it <= 6

// Every source is sound. So its bytes begin with the window of its seventh round after it was new
// or reinstated, and each window comes out a round late.
test "the bytes are just those of the windows that no control shut out" (
  steps: [(Control<Number>, Gap); 10],
) {
  raw = with Board = board_with([]) { raw_rounds(steps.sum(((_, gap)) => gap)) }
  with Board = board_with([]) {
    var driver = Driver.new(), round = 0, first_unflushed = 0
    var first_used: List<Int?> = [6, 6, 6]
    for (control, gap) in steps {
      match control {
        :retire(number) => {
          driver.retire(number)
          first_used[number] = none
        }
        :reinstate(number) => {
          driver.reinstate(number)
          if first_used[number] is none { first_used[number] = round + 6 }
        }
        :flush => {
          driver.flush()
          first_unflushed = round
        }
      }

      for _ in 0..gap {
        var expected = List<u8>()
        for number in 0..3 {
          if first_used[number] is some(first) and round > max(first, first_unflushed) {
            expected.append(extract(raw[round - 1][number]))
          }
        }

        expect driver.poll() == expected
        round += 1
      }
    }
  }
}

// Wraps a board, and holds the `mask` bits of every word at those of `value`, from capture `start`.
type StuckBits { mask: u64, value: u64, start: Size = 0, captures: Size = 0 }

StuckBits is Board {
  forward source_count, write_control, read_status

  fn capture(edit self) {
    @captures += 1
    Board.capture()
  }

  fn read_data(self, source: Size) -> u64 {
    word = Board.read_data(source)
    if @captures > @start { (word & ~@mask) | (@value & @mask) } else { word }
  }
}

// Makes one source from the even samples of a board's source 0, and the odd ones of its source 1.
type Interleaved {}

Interleaved is Board {
  forward capture, read_status

  fn source_count(self) -> Size { 1 }

  fn write_control(self, _source: Size, value: u32) {
    for source in 0..2 { Board.write_control(source, value) }
  }

  fn read_data(self, _source: Size) -> u64 {
    (Board.read_data(0) & 0x5555_5555_5555_5555) | (Board.read_data(1) & 0xaaaa_aaaa_aaaa_aaaa)
  }
}

// Returns the count of failures and the last fault of source 0.
fn Driver.record(self) -> (Size, Text) {
  health = @health()[0]
  (health.failures, health.last_fault.map(fault => "{fault}") else "")
}

test "a source whose low byte is stuck gives nothing" with Board = board_of([50]) {
  with Board = StuckBits { mask: 0xff, value: 0x1d } {
    var driver = Driver.new()
    expect driver.run(2000).size == 0
    expect driver.record() == (15, "had a stuck register bit")
  }
}

test "a bit that sticks fails the first window that it's stuck throughout" {
  with Board = board_of([50]) {
    with Board = StuckBits { mask: u64(1) << 63, value: 0, start: 1300 } {
      var driver = Driver.new()
      expect driver.run(21).size == 5869 and driver.record() == (0, "")
      expect driver.poll().size == 0 and driver.record() == (1, "had a stuck register bit")
      expect driver.run(1978).size == 0
    }
  }
}

test "a source whose bias alternates gives nothing" with Board = board_of([60, 40]) {
  with Board = Interleaved {} {
    var driver = Driver.new()
    expect driver.run(2000).size == 0
    expect driver.record() == (15, "biased differently in even and odd samples")
  }
}

test "a steady bias never fails a source" with Board = board_of([30, 50, 70]) {
  var driver = Driver.new()
  expect driver.run(2000).size == 2_283_874
  expect driver.health() == List.filled(3, Health { state: :healthy })
}

test "a period of 64 fails as a pattern, though it holds every register bit still" {
  with Board = board_of([50], [Defect { source: 0, symptom: :repeating(64) }]) {
    var driver = Driver.new()
    expect driver.run(2000).size == 0
    expect driver.record() == (15, "repeated a pattern")
  }
}

// One source, which is ready as soon as it's switched on. Each time, it gives the words of the next
// script, or of the last one again, and then only zeros.
type Scripted { scripts: List<List<u64>>, starts: Size = 0, captures: Size = 0 }

Scripted is Board {
  fn source_count(self) -> Size { 1 }

  fn write_control(edit self, _source: Size, value: u32) {
    if value == power_bit { @starts += 1 }
    @captures = 0
  }

  fn capture(edit self) { @captures += 1 }

  fn read_status(self, _source: Size) -> u32 {
    if @starts > 0 { ready_bit } else { 0 }
  }

  fn read_data(self, _source: Size) -> u64 {
    @scripts[min(@starts, @scripts.size) - 1].get(@captures - 1) else 0
  }
}

type Place = Int where 0 <= it < 64
type Share = Int where 40 <= it <= 60

// - `held`: this register bit has one value, in every capture but the one that's given, if any is.
// - `alternating`: these are the percentages of ones in the even samples and the odd ones.
type Skew = held(Place, Bool, Place?) | alternating(Share, Share)

fn skewed_window(skew: Skew, seed: Int) -> Window {
  match skew {
    :held(bit, value, exception) => {
      var bits = random_bits(seed)
      for capture in 0..window_words { bits[64 * capture + bit] = value != (capture == exception) }
      window_of(bits)
    }
    :alternating(even, odd) => interleave(random_bits(seed, even), random_bits(~seed, odd))
  }
}

// Whether a sample's place in its word gives its value away, by the two rules in README.md.
fn plain_is_skewed(window: Window) -> Bool {
  bits = bits_of(window)
  for bit in 0..64 {
    if List.filled_by(window_words, capture => bits[64 * capture + bit]).count(it => it) is 0 | 64 {
      return true
    }
  }

  plain_chi_square(bits, List.filled_by(window_bits, i => i % 2 == 0), lag: 0) > 49.0
}

type Turn = Int where 0 <= it < 8

test "a window gives bytes exactly when no register bit is stuck and its bias doesn't alternate" (
  skew: Skew,
  turn: Turn,
  seed: u32,
) {
  var windows = List.filled_by(9, i => random_window(-1 - i))
  windows[turn] = skewed_window(skew, Int(seed) + 100)

  // The first three are probation's, and each of the rest waits for the next to pass.
  passes = if plain_is_skewed(windows[turn]) { turn } else { windows.size }
  expected = windows[3..max(passes - 1, 3)].flat_map(window => extract(window))
  with Board = Scripted { scripts: [windows.flat_map(window => copy window[..])] } {
    var driver = Driver.new()
    expect driver.run(1 + min(passes + 1, windows.size)) == expected
    expect driver.health()[0].failures == Int(passes < windows.size)
  }
}

fn sound_words(seed: Int, skipped: Size = 0) -> List<u64> {
  words_of(random_bits(seed, count: 81_920)[skipped..])
}

// Returns the numbers of the polls that gave bytes, counting from 1.
fn Driver.fruitful_polls(edit self, first: Int, last: Int) -> List<Int> {
  var fruitful = List<Int>()
  for number in first..=last {
    if not @poll().is_empty() { fruitful.push(number) }
  }

  fruitful
}

test "a source that gives the same samples after each restart gives their bytes once" {
  with Board = Scripted { scripts: [sound_words(1), sound_words(1, skipped: each(0, 1000))] } {
    var driver = Driver.new()
    expect driver.fruitful_polls(1, 2000) == List.filled_by(16, i => 6 + i)
    expect driver.record().1 == "repeated a pattern"
  }
}

test "a source that I restart myself gives its bytes once too"
    with Board = Scripted { scripts: [sound_words(1)] } {
  var driver = Driver.new()
  expect driver.fruitful_polls(1, 12) == [6, 7, 8, 9, 10, 11, 12]
  driver.retire(0)
  driver.reinstate(0)
  expect driver.fruitful_polls(13, 2000).is_empty()
  expect driver.record().1 == "repeated a pattern"
}

// Where a later start begins in the first one's samples. It may give new ones before it gets to 0.
type Offset = Int where -4032 <= it <= 16_320
type Interruption = restart(Gap) | flush

test "once a source has been healthy, no replay of its start gives a byte, whatever I do" (
  offsets: [Offset; 3],
  is_inverted: Bool,
  steps: [(Interruption, Gap); 4],
) {
  samples = random_bits(1, count: 10 * window_bits)
  var scripts: List<List<u64>> = [words_of(samples)]
  for i, offset in offsets {
    replay = random_bits(2 + i, count: max(-offset, 0)) + samples[max(offset, 0)..]
    scripts.push(words_of(replay.map(bit => bit != is_inverted)))
  }

  with Board = Scripted { scripts } {
    var driver = Driver.new()
    expect driver.fruitful_polls(1, 6) == [6]
    for (interruption, gap) in steps {
      match interruption {
        :restart(rounds_off) => {
          driver.retire(0)
          expect driver.run(rounds_off).is_empty()
          driver.reinstate(0)
        }
        :flush => driver.flush()
      }

      for _ in 0..gap { expect driver.poll().is_empty() or Board.starts == 1 }
    }

    for _ in 0..60 { expect driver.poll().is_empty() or Board.starts == 1 }
    expect Board.starts > 3
  }
}

// Returns whether each start passes its probation. In between, the source is off for over four
// rounds.
fn passed_starts(seeds: [Int]) -> List<Bool> {
  with Board = Scripted { scripts: seeds.map(seed => sound_words(seed)) } {
    var driver = Driver.new(), passed = List<Bool>()
    for _ in seeds {
      _ = driver.run(5)
      passed.push(driver.health()[0].state is :healthy)
      driver.retire(0)
      _ = driver.run(5)
      driver.reinstate(0)
    }

    passed
  }
}

test "the window that made a source healthy is only remembered until another does" {
  expect passed_starts([1, 1, 2, 2, 1]) == [true, false, true, false, true]
}

test "a new driver remembers nothing" with Board = Scripted { scripts: [sound_words(1)] } {
  var first = Driver.new()
  bytes = first.run(10)
  first.stop()
  var second = Driver.new()
  expect second.run(10) == bytes and not bytes.is_empty()
}
