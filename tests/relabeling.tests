// Relabeling changes nothing on a clear link, leaves a quiet channel no louder, and helps speech.

import math { tau }
import random
import voicebook { Codebook, Encoder, ErrorRate, Layout, TrainingOptions, compare, relabel, train }
import ../demo/speech
import ../src/fixtures { on_clear_link }
import ../src/plain
import ./helpers { Recording, error_under, small, weighted_error }

// Speech that wasn't trained on, at three levels, then silence, faint hiss and the loudest samples.
fn varied_audio(seed: Int) -> List<i16> {
  var rng = random.new(seed)
  spoken = speech.babble(1, seed)
  spoken
    + spoken.map(sample => sample / 32)
    + spoken.map(sample => sample / 1000)
    + List.filled(512, i16(0))
    + List.filled_by(512, _ => i16(rng.between(-2, 2)))
    + List.filled_by(512, _ => if rng.chance(0.5) { i16(32_767) } else { -32_768 })
}

// On a clear link

test "relabeling doesn't change what's heard on a clear link" {
  audio = speech.babble(2, 1)
  ordinary = train(audio, 0.0, small)
  relabeled = relabel(ordinary, audio, 0.02, 2)
  (before, after) = (Encoder.new(ordinary).encode(audio), Encoder.new(relabeled).encode(audio))
  expect after != before and relabeled.decode(after) == ordinary.decode(before)
}

test "relabeling doesn't change what's heard on a clear link, for any layout or recording" {
  layout = each(
    Layout { shape_size: 1, shapes_per_frame: 1, shape_bits: 7, gain_bits: 1 },
    Layout { shape_size: 1, shapes_per_frame: 2, shape_bits: 6, gain_bits: 4 },
    Layout { shape_size: 2, shapes_per_frame: 4, shape_bits: 2, gain_bits: 8 },
    Layout { shape_size: 16, shapes_per_frame: 1, shape_bits: 5, gain_bits: 3 },
  )

  audio = each(Recording.all).of(speech.babble(1, 1))
  ordinary = train(audio, 0.0, TrainingOptions { layout, rounds: 3 })
  relabeled = relabel(ordinary, audio, 0.02, 1)
  unheard = varied_audio(2)
  expect relabeled != ordinary
  expect on_clear_link(relabeled, unheard) == on_clear_link(ordinary, unheard)
}

test "relabeling doesn't change what's heard on a clear link, even where entries tie" (seed: u32) {
  set_time_limit(120s)
  var rng = random.new(seed)
  layout = fixtures.any_layout(edit rng, 4)
  book = fixtures.tied_book(layout, edit rng)
  audio = fixtures.tied_audio(layout, edit rng)
  relabeled = relabel(book, audio, rng.float() / 2.0, 1)
  expect on_clear_link(relabeled, audio) == on_clear_link(book, audio)
}

test "a codebook that fits its audio perfectly is relabeled at any error rate" {
  layout = Layout { shape_size: 4, shapes_per_frame: 1, shape_bits: 7, gain_bits: 1 }
  audio = List.filled(4, i16(4096))
  book = train(audio, 0.0, TrainingOptions { layout, rounds: 1 })
  relabeled = relabel(book, audio, each(0.0, 1e-320, 1e-40, 0.02, 0.5), 1)
  expect on_clear_link(relabeled, audio) == audio
}

// A quiet channel

test "relabeling any codebook on any audio leaves every quiet, steady level no louder" (
  start: List<i16>,
  error_rate: ErrorRate,
  seed: u32,
) {
  set_time_limit(120s)
  var rng = random.new(seed)
  layout = fixtures.any_layout(edit rng, 4)
  book = fixtures.any_book(layout, edit rng, if rng.chance(0.5) { 0.0 } else { error_rate })
  var audio = start + [1]
  audio.grow_to(audio.size.round_up(layout.samples_per_frame()), 0)
  relabeled = relabel(book, audio, error_rate, 2)
  for level in -8..=8 {
    steady = List.filled(layout.samples_per_frame(), i16(level))
    after = plain.power_heard(relabeled, steady, error_rate)
    expect after <= (1.0 + 1e-9) * plain.power_heard(book, steady, error_rate)
  }
}

test "relabeling helps speech and leaves faint hiss no louder, however the speech was recorded" {
  recording = each(Recording.all)
  audio = recording.of(speech.babble(8, 1))
  ordinary = train(audio, 0.0, small)
  relabeled = relabel(ordinary, audio, 0.02, 6)
  var rng = random.new(100)
  for peak in 0..=8 {
    hiss = List.filled_by(1600, _ => i16(rng.between(-peak, peak)))
    expect plain.power_heard(relabeled, hiss, 0.02) <= plain.power_heard(ordinary, hiss, 0.02)
  }

  scores = compare([ordinary, relabeled], recording.of(speech.babble(8, 2)), [0.02])[0].qualities
  expect scores[1].snr > scores[0].snr + 1.0
}

test "relabeling leaves a muted microphone no louder when it has an offset" {
  layout = Layout { shape_size: 4, shapes_per_frame: 2, shape_bits: 5, gain_bits: 6 }
  audio = speech.babble(8, 1)
  ordinary = train(audio, 0.0, TrainingOptions { layout, rounds: 6 })
  muted = List.filled(8, i16(7))
  expect plain.power_heard(relabel(ordinary, audio, 0.02, 6), muted, 0.02)
    <= plain.power_heard(ordinary, muted, 0.02)
}

test "speech doesn't pay to make a channel quieter than it was" {
  audio = speech.babble(1, 1)[..4000]
  layout = Layout { shape_size: 4, shapes_per_frame: 1, shape_bits: 4, gain_bits: 4 }

  // Training has left little for swaps to gain.
  book = train(audio, each(0.02, 0.1), TrainingOptions { layout })
  expect weighted_error(relabel(book, audio, book.error_rate), audio) <= weighted_error(book, audio)
}

// What the audio gains

test "relabeling ends where no swap would help" {
  audio = speech.babble(8, 1)
  relabeled = relabel(train(audio, 0.0, small), audio, 0.02)
  expect relabel(relabeled, audio, 0.02, 1) == relabeled
}

// With so few gains, moving them can't make room, and each swap of shapes has to be weighed.
test "speech still gains from relabeling in a layout that has few gains" {
  layout = Layout { shape_size: 4, shapes_per_frame: 1, shape_bits: 6, gain_bits: 2 }
  recording = each(Recording.all)
  audio = recording.of(speech.babble(8, 1))
  ordinary = train(audio, 0.0, TrainingOptions { layout, rounds: 6 })
  books = [ordinary, relabel(ordinary, audio, 0.02, 6)]
  scores = compare(books, recording.of(speech.babble(8, 2)), [0.02])[0].qualities

  // In constant noise, one of the four gains is kept for silence, and has to stay quiet.
  expect scores[1].snr > scores[0].snr + if recording == :in_noise { 1.0 } else { 1.4 }
}

// No swap of these shapes can change how loud a quiet channel is, and two gains leave it no room.
test "speech still gains from relabeling when the shapes are equally loud" {
  layout = Layout { shape_size: 8, shapes_per_frame: 1, shape_bits: 7, gain_bits: 1 }
  audio = speech.babble(1, 1)[..4000]
  var book = train(audio, 0.0, TrainingOptions { layout, rounds: 3 })
  for edit shape in book.shapes {
    for edit point in shape {
      point = if point > 0 { 4096 } else { -4096 }
    }
  }

  error_rate: ErrorRate = each(0.01, 0.02, 0.05)
  relabeled = relabel(book, audio, error_rate, 1)
  expect error_under(relabeled, audio, error_rate) < 0.98 * error_under(book, audio, error_rate)
}

// Faint speech leaves many gains equal, and the encoder tells those apart only by their labels.
test "speech still gains from relabeling when many gains are equal" {
  layout = Layout { shape_size: 2, shapes_per_frame: 4, shape_bits: 2, gain_bits: 8 }
  audio = speech.babble(4, 1).map(sample => sample / 30)
  ordinary = train(audio, 0.0, TrainingOptions { layout, rounds: 6 })
  scores = compare([ordinary, relabel(ordinary, audio, 0.02, 3)], audio, [0.02])[0].qualities
  expect scores[1].snr > scores[0].snr + 1.3
}

// These have only four different blocks, so most shapes are copies.
test "signaling tones gain from relabeling" {
  layout = Layout { shape_size: 8, shapes_per_frame: 1, shape_bits: 5, gain_bits: 3 }
  audio = [500.0, 1000.0, 2000.0].flat_map(pitch => List.filled_by(160, at => {
    i16((9000.0 * (tau * pitch * F64(at) / 8000.0).sin()).round().to_int_clamped(-9000, 9000))
  }))

  book = train(audio, 0.0, TrainingOptions { layout, rounds: 3, seed: 1 })
  expect error_under(relabel(book, audio, 0.02, 3), audio, 0.02) < error_under(book, audio, 0.02)
}

test "a codebook that was trained for heavy static isn't made worse by relabeling for light" {
  layout = Layout { shape_size: 4, shapes_per_frame: 1, shape_bits: 4, gain_bits: 4 }
  audio = speech.babble(1, 2)[1000..1048]
  book = train(audio, 0.1, TrainingOptions { layout, rounds: 3 })
  relabeled = relabel(book, audio, 0.002, 3)
  expect error_under(relabeled, audio, 0.002) <= error_under(book, audio, 0.002)
}

test "relabeling any codebook for any static leaves its audio no more damaged" (seed: u32) {
  set_time_limit(120s)
  var rng = random.new(seed)
  layout = fixtures.any_layout(edit rng, 4)
  var book =
    fixtures.any_book(layout, edit rng, if rng.chance(0.5) { 0.0 } else { rng.float() / 2.0 })
  if rng.chance(0.5) { book.shapes = fixtures.with_copies(book.shapes, edit rng) }
  audio = fixtures.tied_audio(layout, edit rng)
  error_rate = rng.float().powi(3) / 2.0
  after = error_under(relabel(book, audio, error_rate, 1), audio, error_rate)
  expect after <= (1.0 + 1e-9) * error_under(book, audio, error_rate)
}

// The proofs take the swaps' integer weights as given. This checks them against the audio itself.
test "swaps alone lower the expected error that's calculated from the audio" {
  error_rate: ErrorRate = each(0.001, 0.02, 0.3)
  audio = speech.babble(1, 1)[..4000]
  layout = Layout { shape_size: 4, shapes_per_frame: 1, shape_bits: 4, gain_bits: 4 }
  var book = train(audio, 0.0, TrainingOptions { layout, rounds: 3 }), rng = random.new(1)
  book.error_rate = error_rate
  rng.shuffle(edit book.gains)
  rng.shuffle(edit book.shapes)
  relabeled = relabel(book, audio, error_rate, 1)

  // Each table's swaps have to help without the other's.
  error = weighted_error(book, audio)
  expect weighted_error(Codebook { ..book, gains: relabeled.gains }, audio) < error
  expect weighted_error(Codebook { ..book, shapes: relabeled.shapes }, audio) < error
}
