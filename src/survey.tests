import random
import ./fixtures
import ./plain

fn total_error<n>(usages: [Usage<n>], entries: [[F64; n]], error_rate: F64) -> F64 {
  var error = 0.0
  for sent, usage in usages {
    for received, entry in entries {
      chance = plain.chance_of_receiving(sent, received, usages.size.trailing_zeros(), error_rate)
      error += chance * usage.error_if_heard_as(entry)
    }
  }

  error
}

test "either table's sums give the audio's expected error" (seed: u32) {
  var rng = random.new(seed)
  layout = fixtures.any_layout(edit rng, 3)
  book = fixtures.any_book(layout, edit rng, rng.float() / 2.0)
  audio = List.filled_by(3 * layout.samples_per_frame(), _ => i16(rng.between(-9000, 9000)))
  encoder = Encoder.new(book)
  var expected = 0.0
  for samples in audio.chunks(layout.samples_per_frame()) {
    expected += importance(samples) * plain.expected_error(book, samples, encoder.encode(samples))
  }

  survey = Survey.of(book, audio, book.error_rate)
  by_gains = total_error(survey.gains, moments.gain_vectors(book), book.error_rate)
  by_shapes = total_error(survey.shapes, moments.shape_vectors(book), book.error_rate)
  expect (by_gains - expected).abs() <= 1e-9 * expected
  expect (by_shapes - expected).abs() <= 1e-9 * expected
  expect (audio_error(book, audio, book.error_rate) - expected).abs() <= 1e-9 * expected
}

test "the expected error follows the entries to their new labels" (seed: u32) {
  var rng = random.new(seed)
  usages = List.filled_by(8, _ => used_once(100.0 * rng.float()))
  vectors = List.filled_by(8, _ => [100.0 * rng.float()])
  var entries = List.filled_by(8, entry => u8(entry))
  rng.shuffle(edit entries)
  error_rate = rng.float() / 2.0
  moved = entries.map(entry => usages[entry])
  expected = total_error(moved, entries.map(entry => vectors[entry]), error_rate)
  expect (expected_error(usages, vectors, entries, error_rate) - expected).abs() <= 1e-9 * expected
}

fn used_once(value: F64) -> Usage<1> { Usage { energy: value * value, pull: [value], weight: 1.0 } }

test "static draws each entry toward the audio that's mistaken for it" {
  usages = [used_once(0.0), used_once(100.0)]
  expect best_entries(usages, 0.0) == [some([0.0]), some([100.0])]
  expect best_entries(usages, 0.25) == [some([25.0]), some([75.0])]
}

test "a label that's never sent has a best entry only if static leads to it" {
  usages = [used_once(100.0), Usage<1> {}]
  expect best_entries(usages, 0.0) == [some([100.0]), none]
  expect best_entries(usages, 0.25) == [some([100.0]), some([100.0])]
}

test "pauses count as that much silence in the audio would" (seed: u32) {
  var rng = random.new(seed)
  layout = fixtures.any_layout(edit rng, 3)
  book = fixtures.any_book(layout, edit rng, rng.float() / 2.0)
  size = layout.samples_per_frame()
  audio = List.filled_by(4 * size, _ => i16(rng.between(-9000, 9000)))
  counted = Survey.with_pauses(book, audio, 0.75)
  real = Survey.of(book, audio + List.filled(3 * size, i16(0)), book.error_rate)
  expect_same_usages(counted.gains, real.gains)
  expect_same_usages(counted.shapes, real.shapes)
}

fn expect_same_usages<n>(counted: [Usage<n>], real: [Usage<n>]) {
  for label, usage in real {
    expect counted[label].energy == usage.energy and counted[label].pull == usage.pull
    expect (counted[label].weight - usage.weight).abs() <= 1e-9 * usage.weight
  }
}

test "silence's power is what every frame that could be received averages to" (seed: u32) {
  var rng = random.new(seed)
  layout = fixtures.any_layout(edit rng, 3)
  book = fixtures.any_book(layout, edit rng, rng.float() / 2.0)
  error_rate = rng.float() / 2.0
  expected = plain.power_heard(book, List.filled(layout.samples_per_frame(), i16(0)), error_rate)
  expect (silence_power(book, error_rate) - expected).abs() <= 1e-9 * expected
}
