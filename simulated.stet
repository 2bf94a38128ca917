// A simulated board, whose oscillators go wrong when they're told to.
//
// Its noise comes from a seed, so a run can be repeated exactly. For the same reason, nothing that
// it produces is secret.

pub module

import random
import ./board { Board, power_bit, ready_bit }
import ./window { straddle }

// An oscillator remembers this many words, which sets how far back a defect can copy from.
const history_words = 256

// The captures that an oscillator misses after it's powered on.
pub const warm_up_captures = 100

pub type Percent = Int where 0 <= it <= 100

// A distance in samples.
pub type Delay = Int where 0 <= it <= 64 * (history_words - 1)

pub type Period = Delay where it >= 1

// - `stuck`: every sample is 1 if it holds true, and otherwise 0.
// - `repeating`: each sample copies the one a period earlier.
// - `following`: each sample copies that of the given source, after a delay.
// - `silent`: the ready bit is never set.
pub type Symptom = stuck(Bool) | repeating(Period) | following(Size, Delay) | silent

// What ends a defect. `at` holds the number of a capture.
pub type Cure = incurable | restart | at(Size)

// A source can only follow one with a lower number, since they're sampled in that order.
pub data Defect {
  source: Size,
  symptom: Symptom,
  flips: Percent = 0,  // The share of the symptom's samples that noise inverts.
  start: Size = 0,     // The number of the first capture that it affects.
  cure: Cure = :incurable,
} where not (symptom is :following(leader, _) and leader >= source)

type Oscillator {
  ones: Percent,
  history: [u64; history_words],
  defects: List<Defect> = [],
  ready_from: Int? = none,  // This is none while the power is off.
  data: u64? = none,
}

pub type SimulatedBoard { oscillators: List<Oscillator>, rng: random.Rng, captures: Size = 0 }

// Makes a board with one source for each item of `ones`, which is the share of its samples that
// are 1.
pub fn SimulatedBoard.new(ones: [Percent], seed: Int) -> SimulatedBoard {
  var rng = random.new(seed), oscillators = List<Oscillator>()
  for share in ones {
    var history = [u64(0); history_words]
    for edit word in history { word = noise(edit rng, share) }
    oscillators.push(Oscillator { ones: share, history })
  }

  SimulatedBoard { oscillators, rng }
}

// Schedules a defect. If two of a source's defects overlap, the one that was added first shows.
pub fn SimulatedBoard.add_defect(edit self, defect: Defect) {
  require defect.source < @oscillators.size

  @oscillators[defect.source].defects.push(defect)
}

pub SimulatedBoard is Board {
  fn source_count(self) -> Size { @oscillators.size }

  fn write_control(edit self, source: Size, value: u32) {
    now = @captures
    edit oscillator = @oscillators[source]
    if (value & power_bit) == 0 {
      oscillator.ready_from = none
      oscillator.data = none
      oscillator.defects.retain(defect => not (defect.cure is :restart and defect.start < now))
    } else if oscillator.ready_from is none {
      oscillator.ready_from = now + warm_up_captures
    }
  }

  fn capture(edit self) {
    for source in 0..@oscillators.size { @sample(source) }
    @captures += 1
  }

  fn read_status(self, source: Size) -> u32 {
    if @oscillators[source].data is none { 0 } else { ready_bit }
  }

  fn read_data(edit self, source: Size) -> u64 {
    @oscillators[source].data.take() else panic("a data register was read without its ready bit")
  }
}

fn SimulatedBoard.sample(edit self, source: Size) {
  now = @captures
  defect: Defect? = @oscillators[source].defects.first_where(each => each.is_active(now))
  word = match defect {
    some(active) => @defective_word(active)
    none => noise(edit @rng, @oscillators[source].ones)
  }

  edit oscillator = @oscillators[source]
  oscillator.history[now % history_words] = word
  if oscillator.ready_from is some(from) and now >= from and defect?.symptom is not some(:silent) {
    oscillator.data = word
  }
}

fn Defect.is_active(self, now: Size) -> Bool {
  now >= @start and not (@cure is :at(end) and now >= end)
}

fn SimulatedBoard.defective_word(edit self, defect: Defect) -> u64 {
  flips = noise(edit @rng, defect.flips)
  at = @captures * 64
  match defect.symptom {
    :stuck(is_high) => if is_high { ~flips } else { flips }
    :following(leader, delay) => @oscillators[leader].samples_from(at - delay) ^ flips
    :silent => 0
    :repeating(period) => {
      // The samples within a period of the start come from the past, and the rest from this word.
      var word = @oscillators[defect.source].samples_from(at - period) ^ flips
      for bit in period..64 {
        copied = ((word >> (bit - period)) ^ (flips >> bit)) & 1
        word = (word & ~(u64(1) << bit)) | (copied << bit)
      }

      word
    }
  }
}

// Returns 64 samples from the history. Those before the first capture have negative positions.
fn Oscillator.samples_from(self, position: Int) -> u64 {
  index = position.floor_div(64)
  low = @history[index.floor_mod(history_words)]
  high = @history[(index + 1).floor_mod(history_words)]
  straddle(low, high, position.floor_mod(64))
}

// Returns 64 independent bits, each of which is 1 with the given chance, to within 1 in 1024.
fn noise(edit rng: random.Rng, ones: Percent) -> u64 {
  if ones == 100 { return u64.max_value() }

  // Each binary digit of the chance, from the lowest up, halves the odds of a 0 or of a 1.
  chance = u64(ones * 1024 / 100)
  var word: u64 = 0
  for digit in chance.trailing_zeros()..10 {
    word = if ((chance >> digit) & 1) == 1 { word | rng.next() } else { word & rng.next() }
  }

  word
}
