// What this folder's tests share. They go through the package's public calls.

import random
import voicebook { Codebook, Encoder, ErrorRate, Layout, TrainingOptions }
import ../src/plain
import ../src/survey

// Small tables keep training quick.
pub const small = TrainingOptions {
  layout: Layout { shape_size: 4, shapes_per_frame: 4, shape_bits: 5, gain_bits: 4 },
  rounds: 6,
}

pub type Recording = with_pauses | gated | without_pauses | in_noise | clipped

pub fn Recording.of(self, spoken: [i16]) -> List<i16> {
  var rng = random.new(1)
  match self {
    :with_pauses => copy spoken
    :gated => spoken.map(sample => if -8 <= sample <= 8 { 0 } else { sample })
    :without_pauses => spoken.filter(sample => not (-8 <= sample <= 8))
    :in_noise => spoken.map(sample => sample + i16(rng.between(-500, 500)))
    :clipped => spoken.map(sample => i16((8 * Int(sample)).clamp(-32_768, 32_767)))
  }
}

// The audio's expected error on a link with this rate, whatever rate the encoder allows for.
pub fn error_under(book: Codebook, audio: [i16], error_rate: ErrorRate) -> F64 {
  (sender, receiver) = (Encoder.new(book), Codebook { ..book, error_rate })
  var error = 0.0
  for samples in audio.chunks(book.layout.samples_per_frame()) {
    error += survey.importance(samples)
      * plain.expected_error(receiver, samples, sender.encode(samples))
  }

  error
}

pub fn weighted_error(book: Codebook, audio: [i16]) -> F64 {
  error_under(book, audio, book.error_rate)
}
