import ./fixtures
import ./plain

test "the powers are what every frame that could be received averages to" (seed: u32) {
  var rng = random.new(seed)
  layout = Layout { shape_size: 2, shapes_per_frame: 2, shape_bits: 3, gain_bits: 2 }
  book = fixtures.any_book(layout, edit rng, if rng.chance(0.5) { 0.0 } else { 0.01 })
  error_rate = rng.float() / 2.0
  peak = rng.between(0, loudest_peak)
  expected = plain.power_heard(book, hiss(layout, peak), error_rate)
  expect (powers(book, error_rate)[peak] - expected).abs() <= 1e-9 * expected
}

test "each hiss reaches its peak, and no further" {
  peak: Size = each(0..=loudest_peak)
  samples = hiss(Layout {}, peak)
  expect samples.min() == i16(-peak) and samples.max() == i16(peak)
}
