import random
import ./codebook { Codebook }
import ./fixtures
import ./labeling { Labeling }
import ./layout { Layout }
import ./plain

test "the powers are what every frame that could be received averages to" (seed: u32) {
  var rng = random.new(seed)
  layout = Layout { shape_size: 2, shapes_per_frame: 2, shape_bits: 3, gain_bits: 2 }
  book = fixtures.any_book(layout, edit rng, if rng.chance(0.5) { 0.0 } else { 0.01 })
  error_rate = rng.float() / 2.0
  at = rng.below(sound_count)
  expected = plain.power_heard(book, sounds[at].samples(layout), error_rate)
  expect (powers(book, error_rate)[at] - expected).abs() <= 1e-9 * expected
}

// Swaps are refused on these powers, while the encoder is taken to pick the same entries.
test "either table's powers follow its entries to their new labels" (seed: u32) {
  var rng = random.new(seed)
  layout = Layout { shape_size: 2, shapes_per_frame: 2, shape_bits: 3, gain_bits: 2 }
  (error_rate, at) = (rng.float() / 2.0, rng.below(sound_count))

  // An ordinary codebook's encoder does pick the same entries, unless two are equal.
  var book = fixtures.any_book(layout, edit rng)
  book.gains = List.filled_by(4, step => u16(3 * step + rng.between(1, 3)))
  var gain_order = copy Labeling.new(4).entries, shape_order = copy Labeling.new(8).entries
  rng.shuffle(edit gain_order)
  rng.shuffle(edit shape_order[1..])

  exposures = EncodedSounds.of(book).exposures(error_rate)
  (moved, power) = if rng.chance(0.5) {
    (
      Codebook { ..book, gains: gain_order.map(entry => book.gains[entry]) },
      exposures.gains.heard_in_order(gain_order, error_rate)[at],
    )
  } else {
    (
      Codebook { ..book, shapes: shape_order.map(entry => book.shapes[entry]) },
      exposures.shapes.heard_in_order(shape_order, error_rate)[at],
    )
  }

  expected = plain.power_heard(moved, sounds[at].samples(layout), error_rate)
  expect (power - expected).abs() <= 1e-9 * expected
}

// Every label keeps its neighbors, so only the order of the sums changes.
test "reversing the bits of every label isn't taken to be louder" (seed: u32) {
  var rng = random.new(seed)
  layout = Layout { shape_size: 2, shapes_per_frame: 2, shape_bits: 3, gain_bits: 2 }
  (book, error_rate) = (fixtures.any_book(layout, edit rng), rng.float() / 2.0)
  exposure = EncodedSounds.of(book).exposures(error_rate).shapes
  reversed = exposure.heard_in_order([0, 4, 2, 6, 1, 5, 3, 7], error_rate)
  expect not is_louder(reversed, powers(book, error_rate))
}

test "one part in a billion is louder" {
  var limits = no_power
  limits.fill(each(1e-6, 1.0, 1e9))
  var heard = copy limits
  heard[each(0..heard.size)] *= 1.0 + 1e-9
  expect is_louder(heard, limits) and not is_louder(limits, heard)
}
