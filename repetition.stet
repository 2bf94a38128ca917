// The repetition tests, which look for one bit or a pattern that comes again.

import ./history { History, Reading, history_windows }
import ./seen { Seen, are_alike }
import ./window { Window, straddle, window_words }

// SP 800-90B's cutoff, 1 + 40 / H, for a false alarm in 2^40 samples. H is 0.415 bits, for the
// most biased source that the proportion test allows.
const run_cutoff = 98

// Whether `run_cutoff` samples in a row are equal. That's more than a word, so only the runs that
// touch a word's ends have to be counted.
pub fn has_long_run(words: [u64]) -> Bool {
  // `fill` is a whole word of the run's bit.
  var run = 0, fill: u64 = 0
  for word in words {
    run += (word ^ fill).trailing_zeros()
    if run >= run_cutoff { return true }
    if word != fill {
      fill = 0 -% (word >> 63)
      run = (word ^ fill).leading_zeros()
    }
  }

  false
}

// Looks in each window for 64 samples in a row that are like a word which was read before them, in
// this round or any source's history. Returns the source of that word, which may be the
// window's own.
pub simd fn find_origins(readings: [Reading]) -> List<Size?> {
  claim result.size == readings.size
  claim every source in 0..readings.size {
    (result[source] is none) == every at in 0..window_words { is_new(readings, source, at) }
  }

  var seen = remembered_words(readings)
  var origins: List<Size?> = List.filled(readings.size, none)
  for at in 0..window_words {
    for source, reading in readings {
      invariant every samples: u64 {
        seen.has(samples) == was_read_before(readings, source, at, samples)
      }

      invariant every i in 0..readings.size {
        (origins[i] is none) == every done in 0..at + Int(i < source) { is_new(readings, i, done) }
      }

      window = reading.window else continue
      if origins[source] is none {
        origins[source] = origin_of(seen, word_before(reading, at), window[at])
      }

      seen.add(window[at], source)
    }
  }

  origins
}

// None of the stretches of 64 samples that end in the source's word `at` had been read before.
spec fn is_new(readings: [Reading], source: Int, at: Int) -> Bool {
  reading = readings.get(source) else return true
  word = reading.window?.get(at) else return true
  not was_read_before(readings, source, at, word)
    and if word_before(reading, at) is some(low) {
      every shift in 1..64 {
        samples = straddle(low, word, shift)
        are_alike(samples, low) or not was_read_before(readings, source, at, samples)
      }
    }
}

// Some source gave a word like `samples` in a window that's remembered, or in this round before
// `source` gave its word `at`.
spec fn was_read_before(readings: [Reading], source: Int, at: Int, samples: u64) -> Bool {
  any other, reading in readings {
    is_remembered(reading.history, samples)
      or is_among(reading.window, at + Int(other < source), samples)
  }
}

spec fn is_remembered(history: History, samples: u64) -> Bool {
  is_among(history.landmark, window_words, samples)
    or any window in history.recent { is_among(window, window_words, samples) }
}

spec fn is_among(window: Window?, count: Int, samples: u64) -> Bool {
  window is some(words) and any at, word in words { at < count and are_alike(word, samples) }
}

inline fn remembered_words(readings: [Reading]) -> Seen {
  claim every samples: u64 {
    result.has(samples) == any reading in readings { is_remembered(reading.history, samples) }
  }

  // The search goes on to add each source's new window, so there's room for that too.
  var seen = Seen.new(readings.size * (history_windows + 1) * window_words)
  for source, reading in readings {
    add_window(edit seen, reading.history.landmark, source)
    spec others = seen
    for round, window in reading.history.recent {
      invariant every samples: u64 {
        seen.has(samples)
          == (others.has(samples)
            or any i in 0..round { is_among(reading.history.recent[i], window_words, samples) })
      }

      add_window(edit seen, window, source)
    }
  }

  seen
}

fn add_window(edit seen: Seen, window: Window?, source: Size) {
  claim every samples: u64 {
    seen.has(samples) == ((old seen).has(samples) or is_among(window, window_words, samples))
  }

  words = window else return
  for word in words { seen.add(word, source) }
}

inline fn word_before(reading: Reading, at: Int) -> u64? {
  if at > 0 { reading.window?.get(at - 1) } else { reading.previous()?.last() }
}

// A copy seldom starts on a word's boundary, so this tries all the stretches that end in `word`.
inline fn origin_of(seen: Seen, before: u64?, word: u64) -> Size? {
  claim (result is none)
    == (not seen.has(word)
      and if before is some(low) {
        every shift in 1..64 {
          samples = straddle(low, word, shift)
          are_alike(samples, low) or not seen.has(samples)
        }
      })

  if before is some(low) and seen.may_have_any(low, word) {
    for shift in 1..64 {
      // These overlap `low`, so it would only take a run of 65 for them to be like it.
      samples = straddle(low, word, shift)
      if not are_alike(samples, low) and seen.source_of(samples) is some(source) { return source }
    }
  }

  seen.source_of(word)
}
