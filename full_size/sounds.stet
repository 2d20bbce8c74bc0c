// The audio that the checks train on and send.

import math { tau }
import random
import ../demo/speech { sample_rate }

pub const minute = 60 * sample_rate

// Codebooks are trained on one part of a recording, and scored on the other.
pub data Split { known: List<i16>, unheard: List<i16> }

// As in the demo, the first three quarters are known.
pub fn Split.of(audio: [i16]) -> Split {
  Split { known: audio[..audio.size * 3 / 4], unheard: audio[audio.size * 3 / 4..] }
}

pub fn demo_speech() -> List<i16> { speech.babble(120, 1) }

pub fn short_speech() -> List<i16> { speech.babble(4, 1) }

pub fn divided(audio: [i16], divisor: i16) -> List<i16> { audio.map(sample => sample / divisor) }

pub fn without_pauses(audio: [i16]) -> List<i16> { audio.filter(sample => not (-8 <= sample <= 8)) }

// Adds noise from -2,000 to 2,000.
pub fn with_noise(audio: [i16], seed: Int) -> List<i16> {
  var rng = random.new(seed)
  audio.map(sample => i16(sample + rng.between(-2000, 2000)))
}

pub fn with_hum(audio: [i16]) -> List<i16> {
  hum = tone(100.0, 1500.0, audio.size)
  List.filled_by(audio.size, at => audio[at] + hum[at])
}

// Replaces the first 300 of every 80,000 samples with a squelch's crash.
pub fn with_crashes(take audio: List<i16>) -> List<i16> {
  var rng = random.new(5)
  for at, edit sample in audio {
    if at % 80_000 < 300 { sample = i16(rng.between(-32_000, 32_000)) }
  }

  audio
}

// A sine wave, whose pitch is in Hz.
pub fn tone(pitch: F64, peak: F64, size: Size) -> List<i16> {
  List.filled_by(size, at => {
    value = peak * (tau * pitch * F64(at) / F64(sample_rate)).sin()
    i16(value.round().to_int_clamped(-32_768, 32_767))
  })
}

// A minute of samples from low to high.
pub fn noise(low: Int, high: Int, seed: Int = 1) -> List<i16> {
  var rng = random.new(seed)
  List.filled_by(minute, _ => i16(rng.between(low, high)))
}

pub fn hiss(peak: Int) -> List<i16> { noise(-peak, peak, seed: 100) }

// Muted microphones, each with its own offset. Half flicker between the two nearest levels, and the
// rest have white or low hiss. None is made by the package's own code for a quiet channel.
pub fn microphones(count: Size, size: Size) -> List<List<i16>> {
  var rng = random.new(2)
  List.filled_by(count, _ => {
    (offset, deviation) = (16.0 * rng.float() - 8.0, 0.1 + 4.0 * rng.float().powi(3))
    if rng.chance(0.5) {
      return List.filled_by(size, _ => i16((offset + rng.float()).floor().to_int_clamped(-8, 8)))
    }

    kept = [0.0, 0.0, 0.6, 0.95][rng.below(4)]
    var value = 0.0
    List.filled_by(size, _ => {
      value = kept * value + (1.0 - kept * kept).sqrt() * rng.normal()
      i16((offset + deviation * value).round().to_int_clamped(-8, 8))
    })
  })
}
