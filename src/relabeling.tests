// Compares a pass of swaps with a plain model. tests/relabeling.tests tries the whole call.

import random
import ../demo/speech
import ./channel { ErrorRate }
import ./codebook { Shape }
import ./fixtures
import ./labeling { Confusion, Labeling, PairWeights }
import ./layout { Layout }
import ./moments
import ./plain
import ./quiet_weights { Emphasis }
import ./survey { Usage }
import ./training { TrainingOptions }

// One pass of `relabel` over a table, as NOTES.md describes it, with the audio's part worked out
// the plain way. It returns the entries in their new order.
fn plain_pass<n>(
  vectors: [[F64; n]],
  damages: [List<F64>],
  exposure: Exposure,
  limits: Powers,
  weighting: Weighting,
  error_rate: ErrorRate,
  keeps_ties: pure fn([u8]) -> Bool,
) -> List<u8> {
  start = Labeling.new(vectors.size).entries
  one_by_one = plain_swaps(
    vectors,
    damages,
    exposure,
    weighting,
    quiet_weights.no_emphasis,
    error_rate,
    entries => {
      keeps_ties(entries) and not is_louder(exposure.heard_in_order(entries, error_rate), limits)
    },
  )

  if one_by_one != start { return one_by_one }
  var emphasis = quiet_weights.no_emphasis
  for _ in 0..16 {
    order = plain_swaps(vectors, damages, exposure, weighting, emphasis, error_rate, keeps_ties)
    heard = exposure.heard_in_order(order, error_rate)
    if not is_louder(heard, limits) { return order }
    for at, limit in limits {
      emphasis[at] *= if heard[at] > limit { 3.0 } else { 1.0 }
    }
  }

  start
}

// Makes each swap that's allowed and lowers the total, unless it leaves the audio worse off.
fn plain_swaps<n>(
  vectors: [[F64; n]],
  damages: [List<F64>],
  exposure: Exposure,
  weighting: Weighting,
  emphasis: Emphasis,
  error_rate: ErrorRate,
  allows: pure fn([u8]) -> Bool,
) -> List<u8> {
  count = vectors.size
  paused = weighting.added_to(List.filled(count, Usage<n> {}), exposure, emphasis)
  confusion = Confusion {
    chances: PairWeights.of(count, (sent, received) => {
      plain.chance_of_receiving(sent, received, count.trailing_zeros(), error_rate)
    }),
    damages: PairWeights.of(count, (meant, heard) => {
      damages[meant][heard] + paused[meant].error_if_heard_as(vectors[heard])
    }),
  }

  start = Labeling.new(count).entries
  var order = copy start
  _ = labeling.rearrange(edit order, confusion, entries => {
    allows(entries)
      and plain.error_in_order(damages, entries, error_rate)
        <= plain.error_in_order(damages, start, error_rate)
  })

  order
}

fn keeps_equal_gains_in_order(gains: [u16], entries: [u8]) -> Bool {
  for label, entry in entries {
    if entries[..label].any(other => gains[other] == gains[entry] and other > entry) {
      return false
    }
  }

  true
}

fn keeps_first_of_equal_shapes(shapes: [Shape], entries: [u8]) -> Bool {
  shapes.all(
    shape => entries.first_where(entry => shapes[entry] == shape).map(at => Int(at))
      == shapes.find(shape)
  )
}

test "a pass of relabeling makes just the swaps that its rules describe" {
  error_rate: ErrorRate = each(0.005, 0.1)
  layout = Layout { shape_size: 4, shapes_per_frame: 1, shape_bits: 4, gain_bits: 4 }

  // The fainter speech leaves some gains equal.
  divisor: i16 = each(1, 30, 1000)
  audio = speech.babble(1, each(1, 2, 3))[..4000].map(sample => sample / divisor)
  book = training.train(audio, 0.0, TrainingOptions { layout, rounds: 3 })
  damages = plain.damages(book, audio, error_rate, plain.importance)
  exposures = EncodedSounds.of(book).exposures(error_rate)
  limits = powers(book, error_rate)
  per_power = 0.4 * F64(audio.size) * plain.importance([0])

  gain_order = plain_pass(
    moments.gain_vectors(book),
    damages.gains,
    exposures.gains,
    limits,
    Weighting { table: :gains, per_power },
    error_rate,
    entries => keeps_equal_gains_in_order(book.gains, entries),
  )
  expect with_swaps(book, :gains, audio, error_rate, limits)
    == Codebook { ..book, gains: gain_order.map(entry => book.gains[entry]) }

  shape_order = plain_pass(
    moments.shape_vectors(book),
    damages.shapes,
    exposures.shapes,
    limits,
    Weighting { table: :shapes, per_power },
    error_rate,
    entries => entries[0] == 0 and keeps_first_of_equal_shapes(book.shapes, entries),
  )
  expect with_swaps(book, :shapes, audio, error_rate, limits)
    == Codebook { ..book, shapes: shape_order.map(entry => book.shapes[entry]) }
}

// If it were, `relabel` would drop the whole pass, and gain nothing from it.
test "after a pass of swaps among equal shapes, the audio is no worse" (seed: u32) {
  set_time_limit(120s)
  var rng = random.new(seed)
  layout = fixtures.any_layout(edit rng, 3)
  var book = fixtures.any_book(layout, edit rng)
  book.shapes = fixtures.with_copies(book.shapes, edit rng)
  (audio, error_rate) = (fixtures.tied_audio(layout, edit rng), rng.float() / 2.0)
  limits = powers(book, error_rate)
  proposed =
    with_swaps(book, if rng.chance(0.5) { :gains } else { :shapes }, audio, error_rate, limits)
  expect survey.audio_error(proposed, audio, error_rate)
    <= (1.0 + 1e-9) * survey.audio_error(book, audio, error_rate)
}

test "a quiet channel's limits refuse no swap that leaves it as loud as it was" (seed: u32) {
  set_time_limit(120s)
  var rng = random.new(seed)
  layout = fixtures.any_layout(edit rng, 3)
  var book = fixtures.any_book(layout, edit rng)
  for edit shape in book.shapes {
    for edit point in shape {
      point = if point > 0 { 4096 } else { -4096 }
    }
  }

  (audio, error_rate) = (fixtures.tied_audio(layout, edit rng), rng.float() / 2.0)
  var limits = powers(book, error_rate)
  limited = with_swaps(book, :shapes, audio, error_rate, limits)
  expect not is_louder(powers(limited, error_rate), limits)
  limits.fill(F64.infinity())
  expect limited == with_swaps(book, :shapes, audio, error_rate, limits)
}
