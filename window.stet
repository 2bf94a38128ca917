// The unit in which raw samples are tested, held and released.

pub const window_words = 64
pub const window_bits = 64 * window_words

// Consecutive samples of one source. The earliest is in bit 0 of word 0.
pub type Window = [u64; window_words]
