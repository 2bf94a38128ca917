import ./samples { bits_of, random_window }

// The method as it's defined, a bit at a time.
fn plain_peres(bits: [Bool]) -> List<Bool> {
  var streams: List<List<Bool>> = [copy bits], output = List<Bool>()
  for _ in 0..6 {
    var next = List<List<Bool>>()
    for stream in streams {
      var differences = List<Bool>(), equals = List<Bool>()
      for i in 0..stream.size / 2 {
        (first, second) = (stream[2 * i], stream[2 * i + 1])
        differences.push(first != second)
        if first != second { output.push(first) } else { equals.push(first) }
      }

      if not stream.is_empty() { next.append([differences, equals]) }
    }

    streams = next
  }

  output
}

fn plain_bytes(window: Window) -> List<u8> {
  bits = plain_peres(bits_of(window))
  var bytes = List.filled(bits.size / 8, u8(0))
  for i in 0..8 * bytes.size { bytes[i / 8] |= u8(Int(bits[i])) << (i % 8) }
  bytes
}

test "noise of any bias gives what the plain method gives" (seed: Int, percent: u8) {
  window = random_window(seed, percent % 101)
  expect extract(window) == plain_bytes(window)
}

test "patterns give what the plain method gives" (first: u64, second: u64, boundary: u8) {
  var window = [first; window_words]
  window[Int(boundary % 64)..].fill(second)
  expect extract(window) == plain_bytes(window)
}

test "constant bits give nothing" {
  expect extract([each(u64(0), u64.max_value()); window_words]).is_empty()
}

test "unequal pairs give their first bits" {
  expect extract([0x9999_9999_9999_9999; window_words]) == List.filled(256, u8(0x55))
}

// Inputs with the same number of ones are equally likely under any bias. So this is exactly what
// it means for the output to be unbiased.
test "among inputs with as many ones, all outputs of one length are equally common" {
  size = each(9, 12)
  var counts = Map<(Int, Int), Map<List<Bool>, Int>>()
  for input in 0..1 << size {
    output = plain_peres(bits_of([u64(input)])[..size])
    counts.get_or_insert((input.count_ones(), output.size), Map()).increment(output)
  }

  for (_, length), outputs in counts {
    expect outputs.size == 1 << length
    expect outputs.values().min() == outputs.values().max()
  }
}

test "biased noise comes out even, with most of its entropy" {
  // The entropy is in thousandths of a bit for each sample.
  (percent, entropy) = each((50, 1000), (30, 881), (72, 855))
  var out = List<u8>()
  for seed in 0..50 { out.append(extract(random_window(seed, percent))) }
  expect 8 * out.size > 50 * window_bits * entropy / 1000 * 3 / 4

  // Four standard deviations.
  ones = out.sum(byte => byte.count_ones())
  expect (ones - 4 * out.size).abs() < 2 * (8 * out.size).isqrt()
}
