import ./fixtures
import ./plain

test "the powers are what every frame that could be received averages to" (seed: u32) {
  var rng = random.new(seed)
  layout = Layout { shape_size: 2, shapes_per_frame: 2, shape_bits: 3, gain_bits: 2 }
  book = fixtures.any_book(layout, edit rng, if rng.chance(0.5) { 0.0 } else { 0.01 })
  error_rate = rng.float() / 2.0
  at = rng.below(sound_count)
  expected = plain.power_heard(book, sounds[at].samples(layout), error_rate)
  expect (powers(book, error_rate)[at] - expected).abs() <= 1e-9 * expected
}

test "each sound reaches its peaks, and no further" {
  sound = sounds[each(0..sound_count)]
  (low, high) = match sound {
    :steady(level) => (level, level)
    :flicker(lower, higher) => (lower, higher)
    :drift(level) => (max(level - 4, -8), min(level + 5, 8))
    :hiss(peak) | :rumble(peak, _) | :sweep(peak) => (i16(-peak), i16(peak))
  }

  samples = sound.samples(Layout {})
  expect samples.min() == low and samples.max() == high
}

// Swaps are refused on these powers, while the encoder is taken to pick the same entries.
test "either table's powers follow its entries to their new labels" (seed: u32) {
  var rng = random.new(seed)
  layout = Layout { shape_size: 2, shapes_per_frame: 2, shape_bits: 3, gain_bits: 2 }
  (error_rate, at) = (rng.float() / 2.0, rng.below(sound_count))

  // An ordinary codebook's encoder does pick the same entries, unless two are equal.
  var book = fixtures.any_book(layout, edit rng)
  book.gains = List.filled_by(4, step => u16(3 * step + rng.between(1, 3)))
  var gain_order = copy Labeling.new(4).entries, shape_order = copy Labeling.new(8).entries
  rng.shuffle(edit gain_order)
  rng.shuffle(edit shape_order[1..])

  quiet = Quiet.of(book, error_rate)
  (moved, power) = if rng.chance(0.5) {
    (
      Codebook { ..book, gains: gain_order.map(entry => book.gains[entry]) },
      quiet.gains.powers(gain_order, error_rate)[at],
    )
  } else {
    (
      Codebook { ..book, shapes: shape_order.map(entry => book.shapes[entry]) },
      quiet.shapes.powers(shape_order, error_rate)[at],
    )
  }

  expected = plain.power_heard(moved, sounds[at].samples(layout), error_rate)
  expect (power - expected).abs() <= 1e-9 * expected
}

test "a quiet channel adds weight to the entries that it's sent with, and to those near them" {
  var exposure = Exposure.new([[0.0], [10.0], [14.0], [15.0]])
  exposure.shares[1] = [3.0; sound_count]
  spoken = Usage<1> { energy: 7.0, pull: [5.0], weight: 1.0 }
  usages = exposure.added_to(List.filled(4, spoken), 100.0)
  for entry, weight in [1.006, 301.006, 1.006, 1.0] {
    expect (usages[entry].weight - weight).abs() < 1e-9
    expect usages[entry].energy == 7.0 and usages[entry].pull == [5.0]
  }
}

test "a gain that's picked only once counts for far more than one that never is" {
  var exposure = Exposure.new([[1.0], [20.0], [21.0]], picked_gain_share)
  exposure.shares[0] = [1.0; sound_count]
  exposure.shares[2][sound_count - 1] = 1e-6
  usages = exposure.added_to(List.filled(3, Usage<1> {}), 1.0)
  expect usages[1].weight.is_near(2e-5, 1e-8) and usages[2].weight.is_near(5e-3, 1e-8)
}

// Every label keeps its neighbors, so only the order of the sums changes.
test "reversing the bits of every label isn't taken to be louder" (seed: u32) {
  var rng = random.new(seed)
  layout = Layout { shape_size: 2, shapes_per_frame: 2, shape_bits: 3, gain_bits: 2 }
  (book, error_rate) = (fixtures.any_book(layout, edit rng), rng.float() / 2.0)
  reversed = Quiet.of(book, error_rate).shapes.powers([0, 4, 2, 6, 1, 5, 3, 7], error_rate)
  expect not is_louder(reversed, powers(book, error_rate))
}

test "one part in a billion is louder" {
  var limits = no_power
  limits.fill(each(1e-6, 1.0, 1e9))
  var heard = copy limits
  heard[each(0..heard.size)] *= 1.0 + 1e-9
  expect is_louder(heard, limits) and not is_louder(limits, heard)
}
