import random

data Arrived { frames: List<u8>, doubts: List<F64> }

fn noise_on_zeros(error_rates: [ErrorRate], seed: Int) -> Arrived {
  var frames = List.filled(6 * error_rates.size, u8(0)), rng = random.new(seed)
  doubts = add_noise(Layout {}, edit frames, error_rates, edit rng)
  Arrived { frames, doubts }
}

fn Arrived.is_flipped(self, bit: Size) -> Bool { (@frames[bit / 8] >> (7 - bit % 8)) & 1 == 1 }

test "a signal's strength is the normal distribution's quantile" {
  expect strength_for(0.025).is_near(1.959963984540054, 1e-12)
  expect strength_for(1e-9).is_near(5.997807015007687, 1e-12)
}

test "a rate of 0 flips nothing, and leaves no doubt" (seed: u32) {
  arrived = noise_on_zeros([0.0, 0.0], seed)
  expect arrived.frames == List.filled(12, u8(0)) and arrived.doubts == List.filled(96, 0.0)
}

test "a rate of 0.5 flips half of the bits, and says nothing about any" {
  arrived = noise_on_zeros(List.filled(1000, 0.5), 1)
  expect arrived.doubts == List.filled(48_000, 0.5)

  // The mean is 24,000, and the standard deviation 110.
  expect 23_600 < arrived.frames.sum(byte => byte.count_ones()) < 24_400
}

test "bits flip at the stated rate, and a doubt is the true chance that its bit is wrong" {
  error_rate: ErrorRate = each(0.01, 0.05, 0.3)
  arrived = noise_on_zeros(List.filled(6000, error_rate), 1)
  var flips = [0.0; 10], expected = [0.0; 10]
  for bit, doubt in arrived.doubts {
    band = (20.0 * doubt).to_int_clamped(0, 9)
    expected[band] += doubt
    if arrived.is_flipped(bit) { flips[band] += 1.0 }
  }

  // Each count is within four standard deviations.
  for band in 0..10 {
    expect (flips[band] - expected[band]).abs() <= 4.0 * expected[band].sqrt()
  }

  stated = error_rate * F64(arrived.doubts.size)
  expect (F64(arrived.frames.sum(byte => byte.count_ones())) - stated).abs() < 4.0 * stated.sqrt()
}

test "any rates give a doubt in range for every bit" (error_rates: List<ErrorRate>, seed: u32) {
  rates = error_rates + [5e-324, 1e-300, 0.499_999_999_999_999_94]
  doubts = noise_on_zeros(rates, seed).doubts
  expect doubts.size == 48 * rates.size and doubts.all(doubt => 0.0 <= doubt <= 0.5)
}

test "the seed decides the noise, whatever is sent" (seed: u32) {
  arrived = noise_on_zeros([0.1, 0.3], seed)
  var frames = List.filled(12, u8(0xa5)), rng = random.new(seed)
  expect add_noise(Layout {}, edit frames, [0.1, 0.3], edit rng) == arrived.doubts
  expect frames == arrived.frames.map(byte => byte ^ 0xa5)
  expect noise_on_zeros([0.1, 0.3], Int(seed) + 1).doubts != arrived.doubts
}

test "one frame's rate doesn't change what happens to the next" (error_rate: ErrorRate, seed: u32) {
  (a, b) = (noise_on_zeros([0.0, 0.2], seed), noise_on_zeros([error_rate, 0.2], seed))
  expect a.frames[6..] == b.frames[6..] and a.doubts[48..] == b.doubts[48..]
}
