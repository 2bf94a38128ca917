// The words of every source's history, and of this round so far, kept so that new samples can be
// looked up among them.

import cpu/simd
import cpu/simd512
import ./window { straddle }

// With this many cells for each word, most windows of noise need no search at all.
const cells_per_word = 12

// Cells are numbered by a 32-bit hash. Beyond this many, there are only more searches.
type CellBits = Int where 1 <= it <= 31

type Entry { word: u64, source: Size }

// `cells` is a filter, which saves searching `entries` for nearly all samples that are new. Each
// word has set the bits of its fingerprint in one cell.
pub type Seen { entries: List<Entry>, cells: List<u32>, cell_bits: CellBits }
  where cells.size == 1 << cell_bits
  claim every entry in @entries {
    may_have(@cells, @cell_bits, entry.word) and may_have(@cells, @cell_bits, ~entry.word)
  }

// It can hold any number of words, but is slower with more than `expected`.
pub fn Seen.new(expected: Size) -> Seen {
  claim every word: u64 { not result.has(word) }

  cell_bits = (cells_per_word * expected).bit_width().clamp(1, 31)
  var entries = List<Entry>()
  entries.reserve(expected)
  Seen { entries, cells: List.filled(1 << cell_bits, u32(0)), cell_bits }
}

// Inverted samples count as the same, since much of what's extracted from them is.
pub inline fn are_alike(a: u64, b: u64) -> Bool { a == b or a == ~b }

pub spec fn Seen.has(self, samples: u64) -> Bool {
  opaque
  any entry in @entries { are_alike(entry.word, samples) }
}

pub inline fn Seen.add(edit self, word: u64, source: Size) {
  claim every samples: u64 {
    @has(samples) == ((old self).has(samples) or are_alike(word, samples))
  }

  // The word's inverse has the same cell and fingerprint, and setting bits hides no other word.
  prove fingerprint(~word) == fingerprint(word) by bits
  prove changes(~word) == changes(word) by bits
  spec cell = @cells[cell_of(word, @cell_bits)]
  prove covers(cell | fingerprint(word), fingerprint(word)) by bits
  prove every bits: u32 {
    if covers(cell, bits) { covers(cell | fingerprint(word), bits) }
  } by {
    prove if covers(cell, bits) { covers(cell | fingerprint(word), bits) } by bits
  }

  @cells[cell_of(word, @cell_bits)] |= fingerprint(word)
  @entries.push(Entry { word, source })
}

// Returns a source that gave a word like `samples`, which needn't be the first to have done so.
pub inline fn Seen.source_of(self, samples: u64) -> Size? {
  claim (result is not none) == @has(samples)

  if not may_have(@cells, @cell_bits, samples) { return none }
  @entries.first_where(entry => are_alike(entry.word, samples))?.source
}

// Returns false only if no 64 samples that start in `low`, and go on into `high`, have been seen.
// It has no branches, so it's much faster than asking for each.
pub inline fn Seen.may_have_any(self, low: u64, high: u64) -> Bool {
  claim result or every shift in 1..64 { not @has(straddle(low, high, shift)) }

  simd.enable_gathers()
  simd512.enable()

  // Shift 0 is `low` itself. It only makes up a whole vector, and adds nothing to `hits`.
  var hits: u32 = 0
  for shift in 0..64 {
    invariant hits != 0
      or every done in 1..shift { not may_have(@cells, @cell_bits, straddle(low, high, done)) }

    hits |= if may_have(@cells, @cell_bits, straddle(low, high, shift)) { u32(shift) } else { 0 }
  }

  hits != 0
}

inline fn may_have(cells: [u32], cell_bits: CellBits, samples: u64) -> Bool {
  covers(cells[cell_of(samples, cell_bits)], fingerprint(samples))
}

inline fn covers(cell: u32, bits: u32) -> Bool { (bits & ~cell) == 0 }

// Inverting a word changes neither of these. Between them they depend on all the rest of it.
inline fn fingerprint(word: u64) -> u32 { u32.wrap(word ^ (word >> 32)) }

inline fn changes(word: u64) -> u32 { u32.wrap(word ^ (word >> 1)) }

inline fn cell_of(word: u64, cell_bits: CellBits) -> u32 {
  (changes(word) *% 0x9e37_79b1) >> (32 - cell_bits)
}
