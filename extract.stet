// Iterated von Neumann extraction, as Peres described it in 1992.
//
// A stream is read in pairs, and the first bit of each unequal pair is output. If the bits are
// independent, 01 and 10 are equally likely whatever the bias. What that leaves unused makes two
// shorter streams, which get the same treatment: whether each pair was unequal, and the value of
// each equal pair.

import ./window { Window, window_bits, window_words }

// Each level recovers a quarter of what's left of a fair stream, so six give about 82%.
const levels = 6
const max_streams = 1 << (levels - 1)

// A level has no more bits than the window did, but each stream is padded to a whole word. The rest
// is room for `append` and `split` to run past the end.
const capacity = window_words + max_streams + 16

// The bits past `size` in the last word are 0.
type Bits { words: [u64; capacity] = [0; capacity], size: Size = 0 }

// All the streams of one level. Each starts at a new word, so that one loop can split them all.
type Level {
  bits: Bits = Bits {},
  pair_counts: [u16; max_streams] = [0; max_streams],
  stream_count: Size = 0,
}

// What the 32 pairs of each word of a level hold.
type Pairs {
  is_unequal: [u32; capacity] = [0; capacity],
  unequal_firsts: [u32; capacity] = [0; capacity],
  equal_firsts: [u32; capacity] = [0; capacity],
}

// Returns the window's unbiased bits, with the earliest in the low bit of each byte. Those
// that don't fill a byte are dropped, so that no byte mixes two windows.
pub simd fn extract(window: Window) -> List<u8> {
  var level = Level {}, pairs = Pairs {}, output = Bits {}
  level.bits.words[..window_words].copy_from(window)
  level.end_stream(0, window_bits)

  for depth in 1..=levels {
    word_count = level.bits.size / 64
    pairs.split(level.bits.words, word_count)
    for i in 0..word_count {
      output.append(pairs.unequal_firsts[i], pairs.is_unequal[i].count_ones())
    }

    if depth < levels { level.descend(pairs) }
  }

  var bytes = [u8(0); window_bits / 8]
  for i in 0..window_words { bytes.store_le64(8 * i, output.words[i]) }
  copy bytes[..output.size / 8]
}

// Replaces each stream with the two that are made from its pairs. The padding looks like equal
// pairs of zeros, so it only adds zeros to the ends of those, which `end_stream` cuts off.
inline fn Level.descend(edit self, pairs: Pairs) {
  parents = copy @pair_counts
  parent_count = @stream_count
  @stream_count = 0
  @bits.size = 0
  @bits.words[0] = 0

  var first = 0
  for pair_count in parents[..parent_count] {
    end = first + Int(pair_count).ceil_div(32)
    var start = @bits.size, unequal_count = 0
    for i in first..end {
      @bits.append(pairs.is_unequal[i], 32)
      unequal_count += pairs.is_unequal[i].count_ones()
    }

    @end_stream(start, pair_count)

    start = @bits.size
    for i in first..end {
      @bits.append(pairs.equal_firsts[i], 32 - pairs.is_unequal[i].count_ones())
    }

    @end_stream(start, pair_count - unequal_count)
    first = end
  }
}

// Makes a stream of the `size` bits from `start`. An odd bit at the end has to be cleared, or it
// would make a pair with the padding, and that pair would always output a 1.
inline fn Level.end_stream(edit self, start: Size, size: Size) {
  @pair_counts[@stream_count] = u16(size / 2)
  @stream_count += 1

  end = start + size / 2 * 2
  @bits.words[end / 64] &= (u64(1) << (end % 64)) - 1
  @bits.size = (end + 63) / 64 * 64
  @bits.words[@bits.size / 64] = 0
}

// Appends the low `count` bits of `value`, whose other bits are 0.
inline fn Bits.append(edit self, value: u32, count: Size) {
  at = @size / 64
  shift = @size % 64
  @words[at] |= u64(value) <<% shift
  @words[at + 1] = (u64(value) >> 1) >> (63 - shift)
  @size += count
}

// Takes 16 words at a time, one in each lane of a vector.
inline fn Pairs.split(edit self, words: [u64; capacity], count: Size) {
  require count <= capacity - 16

  for at in 0..count by 16 {
    for i in at..at + 16 {
      firsts = even_bits(words[i])
      is_unequal = firsts ^ even_bits(words[i] >> 1)
      @is_unequal[i] = is_unequal
      @unequal_firsts[i] = compress(firsts, is_unequal)
      @equal_firsts[i] = compress(firsts, ~is_unequal)
    }
  }
}

// Packs bits 0, 2, 4 and so on.
inline fn even_bits(word: u64) -> u32 {
  even_bits_of_half(u32.wrap(word)) | (even_bits_of_half(u32(word >> 32)) <<% 16)
}

inline fn even_bits_of_half(half: u32) -> u32 {
  var bits = half & 0x5555_5555
  bits = (bits | (bits >> 1)) & 0x3333_3333
  bits = (bits | (bits >> 2)) & 0x0f0f_0f0f
  bits = (bits | (bits >> 4)) & 0x00ff_00ff
  (bits | (bits >> 8)) & 0xffff
}

// Packs the bits of `value` that `mask` selects, with no branch or table, so that it vectorizes.
// Each bit has to move down by the number of gaps below it, and step k moves those for which that
// number has bit k set (Hacker's Delight, 7-4).
inline fn compress(value: u32, mask: u32) -> u32 {
  var bits = value & mask, gaps = ~mask <<% 1
  for step in 0..5 {
    var moving = gaps ^ (gaps <<% 1)
    moving ^= moving <<% 2
    moving ^= moving <<% 4
    moving ^= moving <<% 8
    moving ^= moving <<% 16
    bits = (bits & ~moving) | ((bits & moving) >> (1 << step))
    gaps &= ~moving
  }

  bits
}
