// After training, a muted microphone is quiet on a clear link, and no louder under static.

import math { tau }
import random
import voicebook { ErrorRate, Layout, TrainingOptions, retrain, train }
import ../demo/speech
import ../src/fixtures { on_clear_link }
import ../src/plain
import ../src/waveform { loudness }
import ./helpers { Recording, error_under, small }

// A few frames of noise or of a tone, at any level, with nothing quiet between them.
fn unbroken_audio(layout: Layout, edit rng: random.Rng) -> List<i16> {
  (peak, step, is_tone) = (1 << rng.between(4, 14), tau * rng.float(), rng.chance(0.5))
  List.filled_by(rng.between(1, 20) * layout.samples_per_frame(), at => {
    wave = if is_tone { (step * F64(at)).cos() } else { (2.0 * rng.float() - 1.0) / 2.0 + 0.6 }
    i16((F64(peak) * wave).to_int_clamped(-32_768, 32_767))
  })
}

test "silence plays at 8 or less on a clear link" {
  book = train(speech.babble(8, 1), each(0.0, 0.02, 0.1), small)
  expect loudness(on_clear_link(book, List.filled(160, i16(0)))) <= 8.0
}

test "a muted microphone doesn't whine after training on speech in constant noise" {
  book = train(Recording.in_noise.of(speech.babble(2, 1)), 0.02, small)
  expect loudness(on_clear_link(book, List.filled(160, i16(0)))) <= 8.0
}

test "a muted microphone is quiet on a clear link, however the codebook was trained" (
  error_rate: ErrorRate,
  seed: u32,
) {
  set_time_limit(120s)
  var rng = random.new(seed)
  layout = fixtures.any_layout(edit rng, 4)
  (audio, rounds) = (unbroken_audio(layout, edit rng), rng.below(4))
  book = if rng.chance(0.5) {
    train(audio, error_rate, TrainingOptions { layout, rounds, seed })
  } else {
    retrain(fixtures.any_book(layout, edit rng), audio, error_rate, rounds)
  }

  size = layout.samples_per_frame()
  for level in -8..=8 {
    expect loudness(on_clear_link(book, List.filled(size, i16(level)))) <= 8.0
  }

  for peak in [rng.between(1, 7), 8] {
    hiss = List.filled_by(200 * size, _ => i16(rng.between(-peak, peak)))
    expect loudness(on_clear_link(book, hiss)) <= 8.0
  }
}

test "training for static leaves silence no louder and helps speech, however it was recorded" {
  set_time_limit(120s)
  error_rate: ErrorRate = each(0.005, 0.02, 0.1)
  recording = each(Recording.all)
  audio = recording.of(speech.babble(2, 1))
  ordinary = train(audio, 0.0, small)
  book = if each(true, false) {
    train(audio, error_rate, small)
  } else {
    // This one starts from other audio and other static.
    retrain(train(speech.babble(1, 3), 0.05, small), audio, error_rate, 6)
  }

  silence = List.filled(16, i16(0))
  expect plain.power_heard(book, silence, error_rate)
    <= plain.power_heard(ordinary, silence, error_rate)
  expect error_under(book, audio[..4000], error_rate)
    < error_under(ordinary, audio[..4000], error_rate)
}
