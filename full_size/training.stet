// Trains full-size codebooks on awkward audio, and checks what's heard.

import voicebook { Codebook, ErrorRate, Receiver }
import ./checks { check, check_same_bytes, check_snr }
import ./measures { loudness, snr }
import ./sounds {
  Split, demo_speech, divided, hiss, short_speech, tone, with_crashes, with_hum, with_noise,
}

fn check_is_quiet(book: Codebook) {
  for peak in [0, 8] {
    level = loudness(book, hiss(peak), 0.0)
    check("  hiss up to {peak} on a clear link: {level.to_fixed(1)}", level <= 8.0)
  }
}

fn check_muted(book: Codebook, ordinary: Codebook) {
  check_is_quiet(book)
  level = loudness(book, hiss(0), book.error_rate)
  limit = loudness(ordinary, hiss(0), book.error_rate)
  check("  zeros under static: {level.to_fixed(0)} against {limit.to_fixed(0)}", level <= limit)
}

fn check_noisy_speech(what: Str, audio: [i16], error_rate: ErrorRate, least_snr: F64) {
  Split { known, unheard } = Split.of(audio)
  ordinary = voicebook.train(known, 0.0)
  trained = voicebook.train(known, error_rate)
  retrained = voicebook.retrain(ordinary, known, error_rate)
  for (how, book) in [("Trained", trained), ("Retrained", retrained)] {
    Console.print("{how} for {error_rate} on speech with {what}")
    check_muted(book, ordinary)
    check_snr("speech", snr(book, unheard, error_rate), least_snr)
  }
}

// A codebook from a steady tone has only a few entries, over and over.
fn check_retraining(spoken: Split, pitch: F64, first_rate: ErrorRate, error_rate: ErrorRate) {
  from_tone = voicebook.train(tone(pitch, 9000.0, 16_000), first_rate)
  book = voicebook.retrain(from_tone, spoken.known, error_rate)
  Console.print("Trained for {first_rate} on {pitch} Hz, and retrained for {error_rate} on speech")
  check_is_quiet(book)
  check_snr(
    "speech",
    snr(book, spoken.unheard, error_rate),
    if error_rate == 0.0 { 12.0 } else { 8.2 },
  )
}

fn check_line_up_tone(spoken: [i16]) {
  faint = divided(spoken, 16)
  audio = tone(1000.0, 16_000.0, 80_000) + faint
  retrained = voicebook.retrain(voicebook.train(audio, 0.0), audio, 0.1)
  for (how, book) in [("Trained", voicebook.train(audio, 0.1)), ("Retrained", retrained)] {
    Console.print("{how} for 0.1 on faint speech after a loud tone")
    check_snr("speech on a clear link", snr(book, faint, 0.0), 7.0)
    check_snr("speech under static", snr(book, faint, 0.1), 3.3)
  }
}

fn check_crashes(spoken: [i16], error_rate: ErrorRate, least_snr: F64) {
  faint = divided(spoken, 32)
  book = voicebook.train(with_crashes(faint), error_rate)
  Console.print("Trained for {error_rate} on faint speech with crashes")
  check_snr("speech on a clear link", snr(book, faint, 0.0), least_snr)
}

fn check_is_replaced_by_silence() {
  Console.print("With a steady, loud sound at the end")
  faint = divided(short_speech(), 32)
  (loud, paused) = (faint + List.filled(2000, i16(20_000)), faint + List.filled(2000, i16(0)))
  error_rates: List<ErrorRate> = [0.0, 0.02]
  for rate in error_rates {
    with_zeros = voicebook.train(paused, rate)
    check_same_bytes(
      "training for {rate} on it or on zeros",
      voicebook.train(loud, rate),
      with_zeros,
    )
  }

  // Only a loud sound turns the gains down, to the loudest frame of the faint speech.
  book = voicebook.train(short_speech(), 0.0)
  check_largest_gain("before retraining", book, 5372)
  check_same_bytes("retraining with no rounds", voicebook.retrain(book, loud, 0.0, 0), book)
  check_largest_gain("after a round", voicebook.retrain(book, loud, 0.0, 1), 169)
  check_largest_gain("after a round with zeros", voicebook.retrain(book, paused, 0.0, 1), 5372)
}

fn check_largest_gain(what: Str, book: Codebook, expected: u16) {
  largest = book.gains.max() else panic("a codebook has gains")
  check("  the largest gain {what}: {largest}", largest == expected)
}

fn check_partial_frame_is_ignored() {
  Console.print("With a loud partial frame at the end")
  audio = short_speech()
  longer = audio + List.filled(39, i16(32_767))
  (book, trained) = (voicebook.train(audio, 0.0), voicebook.train(audio, 0.02))
  check_same_bytes("training", voicebook.train(longer, 0.02), trained)
  retrained = voicebook.retrain(book, audio, 0.02)
  check_same_bytes("retraining", voicebook.retrain(book, longer, 0.02), retrained)
  relabeled = voicebook.relabel(book, audio, 0.02)
  check_same_bytes("relabeling", voicebook.relabel(book, longer, 0.02), relabeled)
  check(
    "  a receiver saves as the same bytes",
    Receiver.new(trained, longer).to_bytes() == Receiver.new(trained, audio).to_bytes(),
  )
}

fn main() {
  audio = demo_speech()
  spoken = Split.of(audio)
  check_line_up_tone(spoken.known)
  check_crashes(spoken.known, 0.05, 9.0)
  check_crashes(spoken.known, 0.02, 10.6)
  check_is_replaced_by_silence()
  check_partial_frame_is_ignored()

  noisy = with_noise(audio, 7)
  check_noisy_speech("noise", noisy, 0.02, 5.5)
  check_noisy_speech("noise", noisy, 0.1, 3.0)
  check_noisy_speech("a hum", with_hum(audio), 0.02, 9.2)

  Console.print("Trained for 0.02 on a tone")
  line_up = tone(1000.0, 9000.0, 16_000)
  book = voicebook.train(line_up, 0.02)
  check_muted(book, voicebook.train(line_up, 0.0))
  check_snr("the tone on a clear link", snr(book, line_up, 0.0), 20.0)

  for pitch in [1000.0, 500.0, 700.0] { check_retraining(spoken, pitch, 0.02, 0.02) }
  for pitch in [1000.0, 500.0] {
    check_retraining(spoken, pitch, 0.0, 0.02)
    check_retraining(spoken, pitch, 0.0, 0.0)
  }
}
