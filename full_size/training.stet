// Trains full-size codebooks on awkward audio, and checks what's heard.

import voicebook { Codebook, ErrorRate }
import ./checks { check, check_snr }
import ./measures { loudness, snr }
import ./sounds { Split, demo_speech, divided, hiss, tone, with_crashes, with_hum, with_noise }

fn check_is_quiet(book: Codebook) {
  for peak in [0, 8] {
    level = loudness(book, hiss(peak), 0.0)
    check("  hiss up to {peak} on a clear link: {level.to_fixed(1)}", level <= 8.0)
  }
}

fn check_muted(book: Codebook, ordinary: Codebook) {
  check_is_quiet(book)
  level = loudness(book, hiss(0), book.error_rate)
  limit = loudness(ordinary, hiss(0), book.error_rate)
  check("  zeros under static: {level.to_fixed(0)} against {limit.to_fixed(0)}", level <= limit)
}

fn check_noisy_speech(what: Str, audio: [i16], error_rate: ErrorRate, least_snr: F64) {
  Split { known, unheard } = Split.of(audio)
  ordinary = voicebook.train(known, 0.0)
  trained = voicebook.train(known, error_rate)
  retrained = voicebook.retrain(ordinary, known, error_rate)
  for (how, book) in [("Trained", trained), ("Retrained", retrained)] {
    Console.print("{how} for {error_rate} on speech with {what}")
    check_muted(book, ordinary)
    check_snr("speech", snr(book, unheard, error_rate), least_snr)
  }
}

// A codebook from a steady tone has only a few entries, over and over.
fn check_retraining(spoken: Split, pitch: F64, first_rate: ErrorRate, error_rate: ErrorRate) {
  from_tone = voicebook.train(tone(pitch, 9000.0, 16_000), first_rate)
  book = voicebook.retrain(from_tone, spoken.known, error_rate)
  Console.print("Trained for {first_rate} on {pitch} Hz, and retrained for {error_rate} on speech")
  check_is_quiet(book)
  check_snr(
    "speech",
    snr(book, spoken.unheard, error_rate),
    if error_rate == 0.0 { 12.0 } else { 8.2 },
  )
}

fn check_line_up_tone(spoken: [i16]) {
  faint = divided(spoken, 16)
  audio = tone(1000.0, 16_000.0, 80_000) + faint
  retrained = voicebook.retrain(voicebook.train(audio, 0.0), audio, 0.1)
  for (how, book) in [("Trained", voicebook.train(audio, 0.1)), ("Retrained", retrained)] {
    Console.print("{how} for 0.1 on faint speech after a loud tone")
    check_snr("speech on a clear link", snr(book, faint, 0.0), 7.0)
    check_snr("speech under static", snr(book, faint, 0.1), 3.3)
  }
}

fn check_crashes(spoken: [i16], error_rate: ErrorRate, least_snr: F64) {
  faint = divided(spoken, 32)
  book = voicebook.train(with_crashes(faint), error_rate)
  Console.print("Trained for {error_rate} on faint speech with crashes")
  check_snr("speech on a clear link", snr(book, faint, 0.0), least_snr)
}

fn main() {
  audio = demo_speech()
  spoken = Split.of(audio)
  check_line_up_tone(spoken.known)
  check_crashes(spoken.known, 0.05, 9.0)
  check_crashes(spoken.known, 0.02, 10.6)

  noisy = with_noise(audio, 7)
  check_noisy_speech("noise", noisy, 0.02, 5.5)
  check_noisy_speech("noise", noisy, 0.1, 3.0)
  check_noisy_speech("a hum", with_hum(audio), 0.02, 9.2)

  Console.print("Trained for 0.02 on a tone")
  line_up = tone(1000.0, 9000.0, 16_000)
  book = voicebook.train(line_up, 0.02)
  check_muted(book, voicebook.train(line_up, 0.0))
  check_snr("the tone on a clear link", snr(book, line_up, 0.0), 20.0)

  for pitch in [1000.0, 500.0, 700.0] { check_retraining(spoken, pitch, 0.02, 0.02) }
  for pitch in [1000.0, 500.0] {
    check_retraining(spoken, pitch, 0.0, 0.02)
    check_retraining(spoken, pitch, 0.0, 0.0)
  }
}
