import random
import ../demo/speech
import ./fixtures
import ./labeling { Confusion, PairWeights }
import ./layout { Layout }
import ./plain
import ./training { TrainingOptions }

fn total_error<n>(usages: [Usage<n>], entries: [[F64; n]], error_rate: F64) -> F64 {
  var error = 0.0
  for sent, usage in usages {
    for received, entry in entries {
      chance = plain.chance_of_receiving(sent, received, usages.size.trailing_zeros(), error_rate)
      error += chance * usage.error_if_heard_as(entry)
    }
  }

  error
}

test "either table's sums give the audio's expected error" (seed: u32) {
  var rng = random.new(seed)
  layout = fixtures.any_layout(edit rng, 3)
  book = fixtures.any_book(layout, edit rng, rng.float() / 2.0)
  audio = List.filled_by(3 * layout.samples_per_frame(), _ => i16(rng.between(-9000, 9000)))
  encoder = Encoder.new(book)
  var expected = 0.0
  for samples in audio.chunks(layout.samples_per_frame()) {
    expected += importance(samples) * plain.expected_error(book, samples, encoder.encode(samples))
  }

  survey = Survey.of(book, audio, book.error_rate)
  by_gains = total_error(survey.gains, moments.gain_vectors(book), book.error_rate)
  by_shapes = total_error(survey.shapes, moments.shape_vectors(book), book.error_rate)
  expect (by_gains - expected).abs() <= 1e-9 * expected
  expect (by_shapes - expected).abs() <= 1e-9 * expected
  expect (audio_error(book, audio, book.error_rate) - expected).abs() <= 1e-9 * expected
}

test "the expected error follows the entries to their new labels" (seed: u32) {
  var rng = random.new(seed)
  usages = List.filled_by(8, _ => used_once(100.0 * rng.float()))
  vectors = List.filled_by(8, _ => [100.0 * rng.float()])
  var entries = List.filled_by(8, entry => u8(entry))
  rng.shuffle(edit entries)
  error_rate = rng.float() / 2.0
  moved = entries.map(entry => usages[entry])
  expected = total_error(moved, entries.map(entry => vectors[entry]), error_rate)
  expect (expected_error(usages, vectors, entries, error_rate) - expected).abs() <= 1e-9 * expected
}

fn used_once(value: F64) -> Usage<1> { Usage { energy: value * value, pull: [value], weight: 1.0 } }

test "static draws each entry toward the audio that's mistaken for it" {
  usages = [used_once(0.0), used_once(100.0)]
  expect best_entries(usages, 0.0) == [some([0.0]), some([100.0])]
  expect best_entries(usages, 0.25) == [some([25.0]), some([75.0])]
}

test "a label that's never sent has a best entry only if static leads to it" {
  usages = [used_once(100.0), Usage<1> {}]
  expect best_entries(usages, 0.0) == [some([100.0]), none]
  expect best_entries(usages, 0.25) == [some([100.0]), some([100.0])]
}

test "pauses count as that much silence in the audio would" (seed: u32) {
  var rng = random.new(seed)
  layout = fixtures.any_layout(edit rng, 3)
  book = fixtures.any_book(layout, edit rng, rng.float() / 2.0)
  size = layout.samples_per_frame()
  audio = List.filled_by(4 * size, _ => i16(rng.between(-9000, 9000)))
  counted = Survey.with_pauses(book, audio, 0.75)
  real = Survey.of(book, audio + List.filled(3 * size, i16(0)), book.error_rate)
  expect_same_usages(counted.gains, real.gains)
  expect_same_usages(counted.shapes, real.shapes)
}

fn expect_same_usages<n>(counted: [Usage<n>], real: [Usage<n>]) {
  for label, usage in real {
    expect counted[label].energy == usage.energy and counted[label].pull == usage.pull
    expect (counted[label].weight - usage.weight).abs() <= 1e-9 * usage.weight
  }
}

test "silence's power is what every frame that could be received averages to" (seed: u32) {
  var rng = random.new(seed)
  layout = fixtures.any_layout(edit rng, 3)
  book = fixtures.any_book(layout, edit rng, rng.float() / 2.0)
  error_rate = rng.float() / 2.0
  expected = plain.power_heard(book, List.filled(layout.samples_per_frame(), i16(0)), error_rate)
  expect (silence_power(book, error_rate) - expected).abs() <= 1e-9 * expected
}

// The proofs about swaps start from integer weights. The rest tie those weights to the audio.

// Each weight has to be the nearest integer to its pair's part in 2^26 of the largest.
fn expect_rounded(weights: PairWeights, count: Size, one_way: fn(Size, Size) -> F64) {
  var largest = 0.0, worst_miss = 0.0
  for a in 0..count {
    for b in 0..count { largest = max(largest, one_way(a, b) + one_way(b, a)) }
  }

  for a in 0..count {
    for b in 0..count {
      exact = (one_way(a, b) + one_way(b, a)) / largest * F64(1 << 26)
      expect exact.is_finite()
      worst_miss = max(worst_miss, (F64(weights.rows[a][b]) - exact).abs())
    }
  }

  expect weights.rows.size == count and worst_miss <= 0.501
}

fn expect_true_weights(confusion: Confusion, damages: [List<F64>], error_rate: ErrorRate) {
  bits = damages.size.trailing_zeros()
  expect_rounded(confusion.damages, damages.size, (meant, heard) => damages[meant][heard])
  expect_rounded(confusion.chances, damages.size, (sent, received) => {
    plain.chance_of_receiving(sent, received, bits, error_rate)
  })
}

fn expect_true_confusions(book: Codebook, audio: [i16], error_rate: ErrorRate) {
  (damages, usages) =
    (plain.damages(book, audio, error_rate, plain.importance), Survey.of(book, audio, error_rate))
  gains = confusion_of(moments.gain_vectors(book), usages.gains, error_rate)
  shapes = confusion_of(moments.shape_vectors(book), usages.shapes, error_rate)
  expect_true_weights(gains, damages.gains, error_rate)
  expect_true_weights(shapes, damages.shapes, error_rate)
}

test "every weight is what the audio and the static give, for any codebook" (seed: u32) {
  var rng = random.new(seed)
  layout = fixtures.any_layout(edit rng, 4)
  book = fixtures.any_book(layout, edit rng, if rng.chance(0.5) { 0.0 } else { rng.float() / 2.0 })

  // Each frame has its own loudness, and the partial one at the end doesn't count.
  size = layout.samples_per_frame()
  peaks = List.filled_by(4, _ => 1 << rng.between(4, 14))
  audio = List.filled_by(3 * size + rng.below(size), at => {
    i16(rng.between(1, peaks[at / size]) * if rng.chance(0.5) { 1 } else { -1 })
  })

  expect_true_confusions(book, audio, rng.float() / 2.0)
}

test "every weight is what the audio and the static give, in full-size tables" {
  set_time_limit(120s)
  layout = each(Layout {}, Layout { shape_size: 16, shapes_per_frame: 16 })
  audio = speech.babble(1, 1)
  book = training.train(audio, each(0.0, 0.02), TrainingOptions { layout, rounds: 1 })
  expect_true_confusions(book, audio[1000..1520], 0.02)
}

// Rounding could in principle make a swap that does harm look like a gain.
test "a pass of swaps in a full-size table lowers the audio's unrounded error" {
  set_time_limit(120s)
  error_rate: ErrorRate = each(0.0001, 0.02, 0.3)
  layout = Layout { shape_size: 4, shapes_per_frame: 1 }
  audio = speech.babble(1, 1)
  book = Codebook {
    ..training.train(audio, 0.0, TrainingOptions { layout, rounds: 1 }),
    error_rate,
  }

  spoken = audio[..800]
  damages = plain.damages(book, spoken, error_rate, plain.importance)
  usages = Survey.of(book, spoken, error_rate)
  expect_lower(
    confusion_of(moments.gain_vectors(book), usages.gains, error_rate),
    damages.gains,
    error_rate,
  )
  expect_lower(
    confusion_of(moments.shape_vectors(book), usages.shapes, error_rate),
    damages.shapes,
    error_rate,
  )
}

fn expect_lower(confusion: Confusion, damages: [List<F64>], error_rate: ErrorRate) {
  start = Labeling.new(damages.size).entries
  var table = copy start
  _ = labeling.rearrange(edit table, confusion, _ => true)
  expect plain.error_in_order(damages, table, error_rate)
    < plain.error_in_order(damages, start, error_rate)
}
