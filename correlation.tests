import ./samples { bits_of, plain_chi_square, random_bits, random_window, window_of }

// Copies `leader` after a delay, and inverts about `flips` in 100 of its samples.
fn follower(leader: [Bool], delay: Int, flips: Int, seed: Int) -> List<Bool> {
  noise = random_bits(seed, flips)
  List.filled_by(leader.size, i => leader[(i - delay).floor_mod(leader.size)] != noise[i])
}

// Makes samples that copy the one `lag` earlier, apart from about `flips` in 100.
fn echoing(lag: Int, flips: Int, seed: Int) -> List<Bool> {
  var bits = random_bits(seed, flips)
  bits[..lag].copy_from(random_bits(~seed, count: lag))
  for i in lag..bits.size { bits[i] = bits[i] != bits[i - lag] }
  bits
}

// From 42 to 46 flips in 100, a window is about as likely to pass as to fail.
test "near the limit, two windows get the textbook's verdict" (seed: Int, delay: i8, flips: u8) {
  a = random_bits(seed, 35 + Int(flips) % 31)
  b = follower(a, delay % 19, 42 + Int(flips) % 5, ~seed)
  var expected = false
  for lag in -16..=16 { expected = expected or plain_chi_square(a, b, lag) > 49.0 }
  expect are_correlated(window_of(a), window_of(b)) == expected
  expect are_correlated(window_of(b), window_of(a)) == expected
}

test "near the limit, one window gets the textbook's verdict" (seed: Int, lag: u8, flips: u8) {
  bits = echoing(Int(lag) % 34 + 1, 42 + Int(flips) % 5, seed)
  var expected = false
  for shift in 1..=32 {
    expected = expected or plain_chi_square(bits, bits, shift) > 49.0
  }

  expect is_self_correlated(window_of(bits)) == expected
}

test "a follower is found at every lag, whether it's exact, loose or inverted" {
  leader = random_bits(1)
  flips = each(0, 38, 62, 100)
  for delay in -17..=17 {
    found = are_correlated(window_of(leader), window_of(follower(leader, delay, flips, 2)))
    expect found == (delay.abs() <= 16)
  }
}

test "a jittery pattern is found at every lag" {
  flips = each(35, 65)
  for lag in 1..=33 {
    expect is_self_correlated(window_of(echoing(lag, flips, 1))) == (lag <= 32)
  }
}

test "bias isn't taken for correlation" (seed: Int) {
  a = random_window(seed, 74)
  expect not is_self_correlated(a)
  expect not are_correlated(a, random_window(~seed, each(26, 74)))
}

test "a stuck source doesn't implicate a good one" {
  expect not are_correlated(random_window(1, 70), [each(u64(0), u64.max_value()); window_words])
}

test "even and odd samples get the textbook's verdict, on each side of the limit" {
  is_even = List.filled_by(window_bits, i => i % 2 == 0)
  even_ones = each(600, 1024, 1400)
  for odd_ones in even_ones - 240..=even_ones + 240 {
    if (even_ones - odd_ones).abs() < 180 { continue }
    bits = List.filled_by(window_bits, i => i / 2 < if is_even[i] { even_ones } else { odd_ones })
    expect is_alternating(window_of(bits)) == (plain_chi_square(bits, is_even, 0) > 49.0)
  }
}
