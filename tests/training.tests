// Training learns from any audio that has sound, and refuses the rest.

import random
import voicebook { ErrorRate, Layout, NoSound, TrainingOptions, compare, relabel, retrain, train }
import ../demo/speech
import ../src/fixtures { on_clear_link }
import ./helpers { small, weighted_error }

test "each round of training lowers the expected error" {
  error_rate: ErrorRate = each(0.0, 0.01, 0.1)
  audio = speech.babble(1, 1)[..4000]
  layout = Layout { shape_size: 4, shapes_per_frame: 2, shape_bits: 3, gain_bits: 2 }
  var book = train(audio, error_rate, TrainingOptions { layout, rounds: 0 })
  var error = weighted_error(book, audio)
  for _ in 0..5 {
    book = retrain(book, audio, error_rate, 1)
    before = replace(edit error, weighted_error(book, audio))
    expect error < before
  }
}

test "long pauses at a steady level don't cost speech its shapes" {
  spoken = speech.babble(2, 1)
  options = TrainingOptions { ..small, rounds: 3 }
  paused = spoken + List.filled(9 * spoken.size, i16(-1))
  books = [train(spoken, 0.0, options), train(paused, 0.0, options)]
  scores = compare(books, speech.babble(2, 2), [0.0])[0].qualities
  expect scores[1].snr > scores[0].snr - 1.0
}

// The encoder only ever sends one of two equal shapes, so the other's label is wasted.
test "varied audio gets all different shapes, however much of the rest repeats" (seed: u32) {
  var rng = random.new(seed)
  drawn = fixtures.any_layout(edit rng, 4)
  layout = Layout { ..drawn, shape_size: max(drawn.shape_size, 4) }
  size = layout.samples_per_frame()
  varied = List.filled_by(layout.shape_count() * size, _ => i16(rng.between(-9000, 9000)))
  pattern = List.filled_by(rng.between(1, 4), _ => i16(rng.between(-8, 8)))
  repeated = List.filled_by(rng.below(100) * size, at => pattern[at % pattern.size])
  audio = if rng.chance(0.5) { varied + repeated } else { repeated + varied }
  book = train(audio, 0.0, TrainingOptions { layout, rounds: rng.below(3), seed })
  expect Set.of(book.shapes).size == layout.shape_count()
}

test "the seed decides the codebook" {
  audio = speech.babble(1, 1)
  book = train(audio, 0.02, small)
  expect book.error_rate == 0.02 and book.layout == small.layout
  expect train(audio, 0.02, small) == book
  expect train(audio, 0.02, TrainingOptions { ..small, seed: 1 }) != book
}

test "audio with nothing to learn from is refused" {
  var rng = random.new(1)
  book = fixtures.any_book(small.layout, edit rng)
  audio = List.filled(each(0, 160), i16(0)) + List.filled(each(0, 15), i16(900))
  expect train(audio, 0.02, small) fails NoSound {}
  expect retrain(book, audio, 0.02) fails NoSound {}
  expect relabel(book, audio, 0.02) fails NoSound {}
}

test "a single steady frame is learned, at any level and any tiny error rate" {
  level: i16 = each(-32_768, 1, 32_767)
  audio = List.filled(16, level)
  book = train(audio, each(0.0, 1e-320, 1e-40), small)
  expect on_clear_link(book, audio) == audio
}

// Silence is now and then mistaken for it, which draws its entries a little toward zero.
test "under static, a single steady frame is learned to one part in 5,000" {
  level: i16 = each(-32_768, 1, 32_767)
  audio = List.filled(16, level)
  heard = on_clear_link(train(audio, 0.02, small), audio)
  expect heard.all(sample => 5000 * (Int(sample) - level).abs() <= Int(level).abs())
}

test "where nothing gets through the static, a single steady frame plays as silence does" {
  audio = List.filled(16, each(i16(-32_768), 1, 32_767))
  book = train(audio, 0.5, small)
  expect on_clear_link(book, audio) == on_clear_link(book, List.filled(16, i16(0)))
}

test "any audio trains, in any layout" (start: List<i16>, error_rate: ErrorRate, seed: u32) {
  var rng = random.new(seed)
  layout = fixtures.any_layout(edit rng, 4)
  var audio = start + [1]
  audio.grow_to(audio.size.round_up(layout.samples_per_frame()), 0)
  expect train(audio, error_rate, TrainingOptions { layout, rounds: 3, seed }).layout == layout
  expect retrain(fixtures.any_book(layout, edit rng), audio, error_rate, 3).layout == layout
}
