// Sends a muted microphone that has both an offset and hiss through full-size codebooks.

import random
import voicebook { Codebook, Layout, TrainingOptions }
import ../demo/speech
import ./checks { check, expected_loudness, minute, noise }

fn without_pauses(audio: [i16]) -> List<i16> { audio.filter(sample => not (-8 <= sample <= 8)) }

fn check_relabeling(audio: [i16], layout: Layout, muted: [i16]) {
  ordinary = voicebook.train(audio, 0.0, TrainingOptions { layout })
  relabeled = voicebook.relabel(ordinary, audio, 0.02)
  before = expected_loudness(ordinary, muted, 0.02)
  after = expected_loudness(relabeled, muted, 0.02)
  check("  at 2%: {after.to_fixed(0)} against {before.to_fixed(0)}", after <= before)
}

fn main() {
  Console.print("Relabeled")
  var rng = random.new(1)
  mostly_steady = List.filled_by(minute, _ => if rng.chance(0.1) { i16(-3) } else { -2 })
  check_relabeling(without_pauses(speech.babble(90, 3)), Layout {}, mostly_steady)

  Console.print("Relabeled, in the largest layout")
  largest = Layout { shape_size: 16, shapes_per_frame: 16 }
  check_relabeling(without_pauses(speech.babble(30, 1)), largest, noise(-4, -3))
}
