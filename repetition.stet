// The repetition tests, which look for one bit or a pattern that comes again.

import ./seen { Seen, are_alike }
import ./window { Reading, recent_rounds, straddle, window_words }

// SP 800-90B's cutoff, 1 + 40 / H, for a false alarm in 2^40 samples. H is 0.415 bits, for the
// most biased source that the proportion test allows.
const run_cutoff = 98

// Whether `run_cutoff` samples in a row are equal. That's more than a word, so only the runs that
// touch a word's ends have to be counted.
pub fn has_long_run(words: [u64]) -> Bool {
  // `fill` is a whole word of the run's bit.
  var run = 0, fill: u64 = 0
  for word in words {
    run += (word ^ fill).trailing_zeros()
    if run >= run_cutoff { return true }
    if word != fill {
      fill = 0 -% (word >> 63)
      run = (word ^ fill).leading_zeros()
    }
  }

  false
}

// Looks in each window for 64 samples in a row that are like a word which was read before them, in
// this round or a recent one. Returns the source of that word, which may be the window's own.
pub simd fn find_origins(readings: [Reading]) -> List<Size?> {
  claim result.size == readings.size

  var seen = Seen.new(readings.size * (recent_rounds + 1) * window_words)
  for source, reading in readings {
    for recent in reading.recent {
      window = recent else continue
      for word in window { seen.add(word, source) }
    }
  }

  var origins: List<Size?> = List.filled(readings.size, none)
  for at in 0..window_words {
    for source, reading in readings {
      window = reading.window else continue
      if origins[source] is none {
        before: u64? = if at > 0 { window[at - 1] } else { reading.previous()?.last() }
        origins[source] = origin_of(seen, before, window[at])
      }

      seen.add(window[at], source)
    }
  }

  origins
}

// A copy seldom starts on a word's boundary, so this tries all the stretches that end in `word`.
inline fn origin_of(seen: Seen, before: u64?, word: u64) -> Size? {
  if before is some(low) and seen.may_have_any(low, word) {
    for shift in 1..64 {
      // These overlap `low`, so it would only take a run of 65 for them to be like it.
      samples = straddle(low, word, shift)
      if not are_alike(samples, low) and seen.source_of(samples) is some(source) { return source }
    }
  }

  seen.source_of(word)
}
