// Sends a muted microphone that has both an offset and hiss through full-size codebooks.

import random
import voicebook { Encoder, ErrorRate, Receiver }
import ../demo/speech
import ./checks { check }
import ./measures { rms }
import ./sounds { divided, microphones, minute, noise, with_crashes, without_pauses }

// What's heard on a clear link, with doubts of 0.02.
fn doubted(receiver: Receiver, muted: [i16]) -> F64 {
  rms(receiver.decode(Encoder.new(receiver.book).encode(muted), List.filled(muted.size / 40, 0.02)))
}

// What's heard at 2%, with a true doubt for each bit and then with plain decoding.
fn under_static(receiver: Receiver, muted: [i16]) -> (F64, F64) {
  book = receiver.book
  var frames = Encoder.new(book).encode(muted), rng = random.new(1)
  rates = List<ErrorRate>.filled(muted.size / 40, 0.02)
  doubts = voicebook.add_noise(book.layout, edit frames, rates, edit rng)
  (rms(receiver.decode(frames, doubts)), rms(book.decode(frames)))
}

// Tries these sounds, and microphones that are drawn at random.
fn check_receiver(audio: [i16], error_rate: ErrorRate, sounds: [List<i16>]) {
  Console.print("A receiver, trained for {error_rate}")
  receiver = Receiver.new(voicebook.train(audio, error_rate), audio)
  var loudest = 0.0, is_no_louder = true
  for muted in microphones(200, 8000) { loudest = max(loudest, doubted(receiver, muted)) }
  check("  any microphone on a clear link: at most {loudest.to_fixed(1)}", loudest <= 8.0)

  // Cracks are rare, so it takes a minute of each to compare them.
  for muted in microphones(10, minute) + [noise(-7, 1), noise(-8, 5), noise(-1, 7)] {
    (heard, plain) = under_static(receiver, muted)
    is_no_louder = is_no_louder and heard <= plain
  }

  check("  any microphone at 2%: no louder than plain decoding", is_no_louder)
  for muted in sounds {
    (level, (heard, plain)) = (doubted(receiver, muted), under_static(receiver, muted))
    check("  this one on a clear link: {level.to_fixed(1)}", level <= 8.0)
    check("  this one at 2%: {heard.to_fixed(0)} against {plain.to_fixed(0)}", heard <= plain)
  }
}

fn main() {
  check_receiver(speech.babble(90, 1), 0.0001, [noise(-4, 0)])
  faint = divided(speech.babble(30, 1), 16)
  check_receiver(with_crashes(faint), 0.001, [noise(-4, -3)])
  check_receiver(without_pauses(speech.babble(30, 1)), 0.0001, [])
  check_receiver(faint, 0.0003, [])
  check_receiver(speech.babble(30, 2), 0.005, [])
  check_receiver(speech.babble(30, 3), 0.1, [])
}
