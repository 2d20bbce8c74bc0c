// Sends a muted microphone that has both an offset and hiss through full-size codebooks.

import random
import voicebook { Layout, TrainingOptions }
import ../demo/speech
import ./checks { check, expected_loudness, microphones, minute, noise }

fn without_pauses(audio: [i16]) -> List<i16> { audio.filter(sample => not (-8 <= sample <= 8)) }

// Tries these sounds, and 500 microphones that are drawn at random.
fn check_relabeling(audio: [i16], layout: Layout, sounds: [List<i16>]) {
  ordinary = voicebook.train(audio, 0.0, TrainingOptions { layout })
  relabeled = voicebook.relabel(ordinary, audio, 0.02)
  var worst = 0.0
  for muted in microphones(500, 100 * layout.samples_per_frame()) {
    growth = expected_loudness(relabeled, muted, 0.02) / expected_loudness(ordinary, muted, 0.02)
    worst = max(worst, growth)
  }

  check("  any microphone: at most {worst.to_fixed(2)} times as loud", worst <= 1.0)
  for muted in sounds {
    before = expected_loudness(ordinary, muted, 0.02)
    after = expected_loudness(relabeled, muted, 0.02)
    check("  this one: {after.to_fixed(0)} against {before.to_fixed(0)}", after <= before)
  }
}

fn main() {
  Console.print("Relabeled")
  var rng = random.new(1)
  mostly_steady = List.filled_by(minute, _ => if rng.chance(0.1) { i16(-3) } else { -2 })
  check_relabeling(without_pauses(speech.babble(90, 3)), Layout {}, [mostly_steady])
  for seed in [1, 4] {
    check_relabeling(without_pauses(speech.babble(30, seed)), Layout {}, [])
  }

  check_relabeling(speech.babble(30, 6).map(sample => sample + 300), Layout {}, [])

  Console.print("Relabeled, in the largest layout")
  largest = Layout { shape_size: 16, shapes_per_frame: 16 }
  check_relabeling(without_pauses(speech.babble(30, 1)), largest, [noise(-4, -3)])
}
