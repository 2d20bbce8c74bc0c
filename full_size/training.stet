// Trains full-size codebooks on awkward audio, and checks what's heard.

import math { tau }
import random
import voicebook { Codebook, ErrorRate }
import ../demo/speech
import ./checks { check, check_snr, hiss, loudness, snr, with_crashes }

const split = 90 * speech.sample_rate

fn sine(pitch: F64, peak: F64, at: Size) -> F64 {
  peak * (tau * pitch * F64(at) / F64(speech.sample_rate)).sin()
}

fn to_sample(value: F64) -> i16 { i16(value.round().to_int_clamped(-32_768, 32_767)) }

fn tone(pitch: F64) -> List<i16> {
  List.filled_by(16_000, at => to_sample(sine(pitch, 9000.0, at)))
}

fn check_is_quiet(book: Codebook) {
  for peak in [0, 8] {
    level = loudness(book, hiss(peak), 0.0)
    check("  hiss up to {peak} on a clear link: {level.to_fixed(1)}", level <= 8.0)
  }
}

fn check_muted(book: Codebook, ordinary: Codebook) {
  check_is_quiet(book)
  level = loudness(book, hiss(0), book.error_rate)
  limit = loudness(ordinary, hiss(0), book.error_rate)
  check("  zeros under static: {level.to_fixed(0)} against {limit.to_fixed(0)}", level <= limit)
}

fn check_noisy_speech(what: Str, audio: [i16], error_rate: ErrorRate, least_snr: F64) {
  (known, unheard) = (audio[..split], audio[split..])
  ordinary = voicebook.train(known, 0.0)
  trained = voicebook.train(known, error_rate)
  retrained = voicebook.retrain(ordinary, known, error_rate)
  for (how, book) in [("Trained", trained), ("Retrained", retrained)] {
    Console.print("{how} for {error_rate} on speech with {what}")
    check_muted(book, ordinary)
    check_snr("speech", snr(book, unheard, error_rate), least_snr)
  }
}

// A codebook from a steady tone has only a few entries, over and over.
fn check_retraining(spoken: [i16], pitch: F64, first_rate: ErrorRate, error_rate: ErrorRate) {
  book = voicebook.retrain(voicebook.train(tone(pitch), first_rate), spoken[..split], error_rate)
  Console.print("Trained for {first_rate} on {pitch} Hz, and retrained for {error_rate} on speech")
  check_is_quiet(book)
  check_snr(
    "speech",
    snr(book, spoken[split..], error_rate),
    if error_rate == 0.0 { 12.0 } else { 8.2 },
  )
}

fn check_line_up_tone(spoken: [i16]) {
  faint = spoken.map(sample => sample / 16)
  audio = List.filled_by(80_000, at => to_sample(sine(1000.0, 16_000.0, at))) + faint
  retrained = voicebook.retrain(voicebook.train(audio, 0.0), audio, 0.1)
  for (how, book) in [("Trained", voicebook.train(audio, 0.1)), ("Retrained", retrained)] {
    Console.print("{how} for 0.1 on faint speech after a loud tone")
    check_snr("speech on a clear link", snr(book, faint, 0.0), 7.0)
    check_snr("speech under static", snr(book, faint, 0.1), 3.3)
  }
}

fn check_crashes(spoken: [i16], error_rate: ErrorRate, least_snr: F64) {
  faint = spoken.map(sample => sample / 32)
  book = voicebook.train(with_crashes(faint), error_rate)
  Console.print("Trained for {error_rate} on faint speech with crashes")
  check_snr("speech on a clear link", snr(book, faint, 0.0), least_snr)
}

fn main() {
  spoken = speech.babble(120, 1)
  check_line_up_tone(spoken[..split])
  check_crashes(spoken[..split], 0.05, 9.0)
  check_crashes(spoken[..split], 0.02, 10.6)

  var rng = random.new(7)
  noisy = spoken.map(sample => to_sample(F64(sample) + F64(rng.between(-2000, 2000))))
  check_noisy_speech("noise", noisy, 0.02, 5.5)
  check_noisy_speech("noise", noisy, 0.1, 3.0)
  humming = List.filled_by(spoken.size, at => to_sample(F64(spoken[at]) + sine(100.0, 1500.0, at)))
  check_noisy_speech("a hum", humming, 0.02, 9.2)

  Console.print("Trained for 0.02 on a tone")
  line_up = tone(1000.0)
  book = voicebook.train(line_up, 0.02)
  check_muted(book, voicebook.train(line_up, 0.0))
  check_snr("the tone on a clear link", snr(book, line_up, 0.0), 20.0)

  for pitch in [1000.0, 500.0, 700.0] { check_retraining(spoken, pitch, 0.02, 0.02) }
  for pitch in [1000.0, 500.0] {
    check_retraining(spoken, pitch, 0.0, 0.02)
    check_retraining(spoken, pitch, 0.0, 0.0)
  }
}
