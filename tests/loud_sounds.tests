// Training leaves out a short, loud sound, and keeps the speech around it.

import random
import voicebook { Codebook, ErrorRate, TrainingOptions, compare, retrain, train }
import ../demo/speech
import ../src/fixtures { on_clear_link }
import ../src/waveform { loudness }
import ./helpers { Recording, small }

type LoudSound = tone | crash | fading_crash | talker

fn LoudSound.samples(self, size: Size, edit rng: random.Rng) -> List<i16> {
  (peak, step) = (F64(rng.between(16_000, 32_000)), 0.1 + 2.0 * rng.float())
  talk = speech.babble(1, 1)[1000..]
  List.filled_by(size, at => {
    value = match self {
      :tone => peak * (step * F64(at)).sin()
      :crash => peak * (2.0 * rng.float() - 1.0)
      :fading_crash => peak * (2.0 * rng.float() - 1.0) * (-2.0 * F64(at) / F64(size)).exp()
      :talker => 2.0 * F64(talk[at])
    }

    i16(value.to_int_clamped(-32_768, 32_767))
  })
}

// The sound comes in up to four bursts, and fills up to a tenth of the result.
fn with_bursts(take audio: List<i16>, sound: LoudSound, edit rng: random.Rng) -> List<i16> {
  bursts = rng.between(1, 4)
  size = audio.size / 9 / bursts / [1, 1, 3, 10][rng.below(4)]
  for _ in 0..bursts {
    at = rng.between(0, audio.size)
    audio = audio[..at] + sound.samples(size, edit rng) + audio[at..]
  }

  audio
}

fn score(book: Codebook, audio: [i16], error_rate: ErrorRate) -> F64 {
  compare([book], audio, [error_rate])[0].qualities[0].snr
}

test "speech scores nearly as it would without a short, loud sound in its recording" {
  set_time_limit(120s)
  sound = each(LoudSound.all)
  var rng = random.new(10 * Int(sound) + each(0..10))
  divisor = i16(1 << rng.between(4, 6))
  spoken = Recording.all[rng.below(4)].of(speech.babble(2, 1)).map(sample => sample / divisor)
  audio = with_bursts(spoken, sound, edit rng)
  error_rate: ErrorRate = if rng.chance(0.2) { 0.0 } else { 0.1 * rng.float().sqrt() }
  book = match rng.below(3) {
    0 => train(audio, error_rate, small)
    1 => retrain(train(audio, 0.0, small), audio, error_rate, 6)

    // This one has gains that are loud enough for the sound, as one that was saved earlier may.
    else => retrain(train(speech.babble(1, 3), 0.0, small), audio, error_rate, 12)
  }

  without = train(spoken, error_rate, small)
  expect score(book, spoken, 0.0) > score(without, spoken, 0.0) - 1.5
  expect score(book, spoken, error_rate) > score(without, spoken, error_rate) - 1.5
}

test "speech isn't taken for a loud sound, even if the rest is all background" {
  set_time_limit(120s)
  spoken = speech.babble(1, each(1, 2))
  (hiss, hum) = each((0, 0.0), (30, 0.0), (2, 100.0))
  var rng = random.new(1)
  audio = List.filled_by(12 * spoken.size, at => {
    background = rng.between(-hiss, hiss) + (hum * (0.04 * F64(at)).sin()).to_int_clamped(-100, 100)
    i16(background + if at < spoken.size { spoken[at] } else { 0 })
  })

  expect score(train(audio, 0.0, TrainingOptions { ..small, rounds: 3 }), spoken, 0.0) > 9.0
}

test "a loud sound that fills a quarter of the recording keeps its loudness" {
  var rng = random.new(1)
  loud = each(LoudSound.all).samples(2700, edit rng)
  audio = speech.babble(1, 2).map(sample => sample / 32) + loud
  expect loudness(on_clear_link(train(audio, 0.0, small), loud)) > 0.8 * loudness(loud)
}
