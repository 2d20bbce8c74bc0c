fn static_on_zeros(size: Size, error_rate: ErrorRate, seed: Int) -> List<u8> {
  var frames = List.filled(size, u8(0)), rng = random.new(seed)
  flipped = add_static(edit frames, error_rate, edit rng)
  expect flipped == frames.sum(byte => byte.count_ones())
  frames
}

test "a clear link flips nothing" { expect static_on_zeros(1000, 0.0, 1).all(byte => byte == 0) }

test "each bit of a byte flips at the stated rate" {
  frames = static_on_zeros(20_000, 0.05, 1)

  // The mean is 1,000, and the standard deviation 31.
  for bit in 0..8 {
    expect 880 < frames.count(byte => (byte >> bit) & 1 == 1) < 1120
  }
}

test "static as a whole is within 1% of the stated rate" {
  // The mean is 160,000, and the standard deviation 390.
  expect 158_400 < static_on_zeros(400_000, 0.05, 1).sum(byte => byte.count_ones()) < 161_600
}

test "worse static from the same seed only adds flips" (seed: u32) {
  light = static_on_zeros(100, 0.02, seed)
  heavy = static_on_zeros(100, 0.1, seed)
  for i in 0..100 { expect light[i] & ~heavy[i] == 0 }
}

expect flip_chances(2, 0.25) == [0.5625, 0.1875, 0.1875, 0.0625]
expect flip_chances(2, 0.0) == [1.0, 0.0, 0.0, 0.0]

test "averaging a bit at a time matches a sum over all received labels" {
  bits = each(1, 3, 8)
  error_rate: ErrorRate = each(0.0, 0.03, 0.5)
  var rng = random.new(1)
  rows = List.filled_by(1 << bits, _ => [rng.normal()])
  var averages = copy rows
  average_over_flips(edit averages, error_rate)
  chances = flip_chances(bits, error_rate)
  for sent, average in averages {
    var sum = 0.0
    for received, row in rows { sum += chances[sent ^ received] * row[0] }
    expect (average[0] - sum).abs() < 1e-12
  }
}
