// Retraining gives the labels of spare copies to the audio, unless they do more good as they are.

import math { tau }
import random
import voicebook { ErrorRate, Layout, TrainingOptions, compare, retrain, train }
import ../demo/speech
import ../src/fixtures
import ../src/survey
import ./helpers { small, weighted_error }

test "a codebook from a line-up tone can be retrained on speech" {
  options = TrainingOptions { ..small, layout: Layout { ..small.layout, shape_size: 8 } }
  tone = List.filled_by(640, at => {
    i16((9000.0 * (tau * F64(at) / 8.0).sin()).round().to_int_clamped(-9000, 9000))
  })

  audio = speech.babble(2, 1)
  books = [retrain(train(tone, 0.02, options), audio, 0.02, 6), train(audio, 0.02, options)]
  scores = compare(books, speech.babble(2, 2), [0.02])[0].qualities
  expect scores[0].snr > scores[1].snr - 1.0
}

test "retraining on varied audio leaves no copies in either table, on a clear link" (seed: u32) {
  set_time_limit(120s)
  var rng = random.new(seed)
  drawn = fixtures.any_layout(edit rng, 4)
  layout = Layout { ..drawn, shape_size: max(drawn.shape_size, 4) }
  audio = List.filled_by(64, _ => rng.between(1000, 30_000)).flat_map(peak => {
    List.filled_by(layout.samples_per_frame(), _ => i16(rng.between(-peak, peak)))
  })

  var book = fixtures.any_book(layout, edit rng, rng.float() / 2.0)
  book.gains = List.filled_by(book.gains.size, label => u16(1000 * label))
  if rng.chance(0.7) { book.gains = fixtures.with_copies(book.gains, edit rng) }
  if rng.chance(0.7) { book.shapes = fixtures.with_copies(book.shapes, edit rng) }
  retrained = retrain(book, audio, 0.0, rng.between(1, 3))
  expect Set.of(retrained.gains).size == layout.gain_count()
  expect Set.of(retrained.shapes).size == layout.shape_count()
}

test "shapes that differ only in points that aren't used count as copies" {
  audio = speech.babble(1, 1)
  var book = train(audio, 0.0, small)
  for label in 0..32 {
    book.shapes[label] = book.shapes[0]
    book.shapes[label][15] = i16(label)
  }

  expect Set.of(retrain(book, audio, 0.0, 1).shapes.map(shape => copy shape[..4])).size == 32
}

// The error is within 1.5 dB. It gets twice the rounds, as `train` does under static.
test "a codebook that's mostly copies retrains about as well as a new one trains" (seed: u32) {
  set_time_limit(120s)
  var rng = random.new(seed)
  error_rate: ErrorRate = if rng.chance(0.3) { 0.0 } else { 0.1 * rng.float().powi(2) }
  audio = speech.babble(2, 1).chunks(160).list().flat_map(stretch => copy stretch[..16])
  trained = train(audio, error_rate, small)
  var book = copy trained
  rng.shuffle(edit book.gains)
  rng.shuffle(edit book.shapes)
  if rng.chance(0.7) { book.gains = fixtures.with_copies(book.gains, edit rng) }
  book.shapes = fixtures.with_copies(book.shapes, edit rng)
  retrained = retrain(book, audio, error_rate, 2 * small.rounds)
  expect survey.audio_error(retrained, audio, error_rate)
    < 1.4 * survey.audio_error(trained, audio, error_rate)
}

test "an entry that the audio doesn't use stays as it was, unless it's a spare copy" {
  audio = speech.babble(1, 1).map(sample => i16(sample.abs() / 4 + 100))
  var book = train(audio, 0.0, small)

  // The audio is too faint for these gains, and has the wrong sign for these shapes.
  book.gains[14..].fill(60_000)
  book.shapes[30..].fill([i16(-4096); 16])
  retrained = retrain(book, audio, 0.0, 2)
  expect retrained.gains[14] == 60_000 and retrained.gains[15] != 60_000
  expect retrained.shapes[30] == book.shapes[30] and retrained.shapes[31] != book.shapes[31]
  expect retrain(book, audio, 0.0, 0) == book
}

// Static this heavy leaves all the gains equal, so that a flip between them does no harm.
test "copies that guard against heavy static aren't given up for something worse" {
  audio = speech.babble(1, 1)[..4000]
  book = train(audio, 0.3, small)
  expect Set.of(book.gains).size == 1
  expect weighted_error(retrain(book, audio, 0.3, 1), audio) <= 1.001 * weighted_error(book, audio)
}
