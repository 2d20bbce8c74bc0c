// Sends a muted microphone that has both an offset and hiss through full-size codebooks.

import random
import voicebook { Encoder, ErrorRate, Layout, Receiver, TrainingOptions }
import ../demo/speech
import ./checks { check }
import ./measures { expected_loudness, rms }
import ./sounds { divided, microphones, minute, noise, with_crashes, without_pauses }

// Tries these sounds, and 500 microphones that are drawn at random.
fn check_relabeling(audio: [i16], layout: Layout, sounds: [List<i16>]) {
  ordinary = voicebook.train(audio, 0.0, TrainingOptions { layout })
  relabeled = voicebook.relabel(ordinary, audio, 0.02)
  var worst = 0.0
  for muted in microphones(500, 100 * layout.samples_per_frame()) {
    growth = expected_loudness(relabeled, muted, 0.02) / expected_loudness(ordinary, muted, 0.02)
    worst = max(worst, growth)
  }

  check("  any microphone: at most {worst.to_fixed(2)} times as loud", worst <= 1.0)
  for muted in sounds {
    before = expected_loudness(ordinary, muted, 0.02)
    after = expected_loudness(relabeled, muted, 0.02)
    check("  this one: {after.to_fixed(0)} against {before.to_fixed(0)}", after <= before)
  }
}

// What's heard on a clear link, with doubts of 0.02.
fn doubted(receiver: Receiver, muted: [i16]) -> F64 {
  rms(receiver.decode(Encoder.new(receiver.book).encode(muted), List.filled(muted.size / 40, 0.02)))
}

// What's heard at 2%, with a true doubt for each bit and then with plain decoding.
fn under_static(receiver: Receiver, muted: [i16]) -> (F64, F64) {
  book = receiver.book
  var frames = Encoder.new(book).encode(muted), rng = random.new(1)
  rates = List<ErrorRate>.filled(muted.size / 40, 0.02)
  doubts = voicebook.add_noise(book.layout, edit frames, rates, edit rng)
  (rms(receiver.decode(frames, doubts)), rms(book.decode(frames)))
}

// Tries these sounds, and microphones that are drawn at random.
fn check_receiver(audio: [i16], error_rate: ErrorRate, sounds: [List<i16>]) {
  Console.print("A receiver, trained for {error_rate}")
  receiver = Receiver.new(voicebook.train(audio, error_rate), audio)
  var loudest = 0.0, is_no_louder = true
  for muted in microphones(200, 8000) { loudest = max(loudest, doubted(receiver, muted)) }
  check("  any microphone on a clear link: at most {loudest.to_fixed(1)}", loudest <= 8.0)

  // Cracks are rare, so it takes a minute of each to compare them.
  for muted in microphones(10, minute) + [noise(-7, 1), noise(-8, 5), noise(-1, 7)] {
    (heard, plain) = under_static(receiver, muted)
    is_no_louder = is_no_louder and heard <= plain
  }

  check("  any microphone at 2%: no louder than plain decoding", is_no_louder)
  for muted in sounds {
    (level, (heard, plain)) = (doubted(receiver, muted), under_static(receiver, muted))
    check("  this one on a clear link: {level.to_fixed(1)}", level <= 8.0)
    check("  this one at 2%: {heard.to_fixed(0)} against {plain.to_fixed(0)}", heard <= plain)
  }
}

fn main() {
  check_receiver(speech.babble(90, 1), 0.0001, [noise(-4, 0)])
  faint = divided(speech.babble(30, 1), 16)
  check_receiver(with_crashes(faint), 0.001, [noise(-4, -3)])
  check_receiver(without_pauses(speech.babble(30, 1)), 0.0001, [])
  check_receiver(faint, 0.0003, [])
  check_receiver(speech.babble(30, 2), 0.005, [])
  check_receiver(speech.babble(30, 3), 0.1, [])

  Console.print("Relabeled")
  var rng = random.new(1)
  mostly_steady = List.filled_by(minute, _ => if rng.chance(0.1) { i16(-3) } else { -2 })
  check_relabeling(without_pauses(speech.babble(90, 3)), Layout {}, [mostly_steady])
  for seed in [1, 4] {
    check_relabeling(without_pauses(speech.babble(30, seed)), Layout {}, [])
  }

  check_relabeling(speech.babble(30, 6).map(sample => sample + 300), Layout {}, [])

  Console.print("Relabeled, in the largest layout")
  largest = Layout { shape_size: 16, shapes_per_frame: 16 }
  check_relabeling(without_pauses(speech.babble(30, 1)), largest, [noise(-4, -3)])
}
