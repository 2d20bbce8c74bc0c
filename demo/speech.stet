// Makes up speech-like audio, so that the demo and the tests need no recordings. It has vowels,
// hisses and pauses, at the range of pitch and loudness that several talkers would have.

import math { pi, tau }
import random { Rng }

pub const sample_rate = 8000

// The first three resonances in Hz of the vowels in beet, bit, bet, bat, father, bought, book, boot
// and bird.
const vowels = [
  [270.0, 2290.0, 3010.0],
  [390.0, 1990.0, 2550.0],
  [530.0, 1840.0, 2480.0],
  [660.0, 1720.0, 2410.0],
  [730.0, 1090.0, 2440.0],
  [570.0, 840.0, 2410.0],
  [440.0, 1020.0, 2240.0],
  [300.0, 870.0, 2240.0],
  [490.0, 1350.0, 1690.0],
]

pub fn babble(seconds: Size, seed: Int) -> List<i16> {
  var rng = random.new(seed), audio = List<i16>()
  while audio.size < seconds * sample_rate {
    peak = 1500.0 * 16.0.pow(rng.float())
    pitch = uniform(90.0, 230.0, edit rng)
    for _ in 0..rng.between(1, 4) {
      if rng.chance(0.5) { add_sound(hiss(edit rng), 0.15 * peak, edit audio) }
      add_sound(vowel(pitch, edit rng), uniform(0.5, 1.0, edit rng) * peak, edit audio)
    }

    // A pause has only the microphone's own noise.
    for _ in 0..rng.between(400, 1600) { audio.push(i16(rng.between(-8, 8))) }
  }

  audio.truncate(seconds * sample_rate)
  audio
}

// Pulses from the vocal cords, through a mouth that moves from one vowel toward another.
fn vowel(pitch: F64, edit rng: Rng) -> List<F64> {
  (from, to) = (vowels[rng.below(vowels.size)], vowels[rng.below(vowels.size)])
  scale = uniform(0.9, 1.15, edit rng)
  size = rng.between(800, 2000)
  var resonators = [Resonator {}; 3], phase = 0.0, airflow = 0.0
  List.filled_by(size, at => {
    progress = F64(at) / F64(size)
    step = pitch * (1.05 - 0.1 * progress) / F64(sample_rate)
    phase += step
    airflow = 0.85 * airflow + phase.floor() - step
    phase -= phase.floor()
    var value = airflow + 0.01 * rng.normal()
    for i in 0..3 {
      frequency = scale * (from[i] + 0.5 * progress * (to[i] - from[i]))
      value = resonators[i].next(value, frequency, 80.0 + 30.0 * F64(i))
    }

    value
  })
}

fn hiss(edit rng: Rng) -> List<F64> {
  frequency = uniform(1800.0, 3500.0, edit rng)
  var resonator = Resonator {}
  List.filled_by(rng.between(300, 800), _ => resonator.next(rng.normal(), frequency, 700.0))
}

// Adds a sound at the given peak, fading it in and out.
fn add_sound(sound: [F64], peak: F64, edit audio: List<i16>) {
  var largest = 0.0
  for value in sound { largest = max(largest, value.abs()) }
  for at, value in sound {
    envelope = (pi * F64(at) / F64(sound.size)).sin().sqrt()
    sample = (peak * envelope * value / largest).round().to_int() else panic("no sound is silent")
    audio.push(i16(sample))
  }
}

// A two-pole filter.
type Resonator { last: F64 = 0.0, before_last: F64 = 0.0 }

fn Resonator.next(edit self, input: F64, frequency: F64, bandwidth: F64) -> F64 {
  radius = (-pi * bandwidth / F64(sample_rate)).exp()
  feedback = 2.0 * radius * (tau * frequency / F64(sample_rate)).cos()
  (@last, @before_last) = (input + feedback * @last - radius * radius * @before_last, @last)
  @last
}

fn uniform(low: F64, high: F64, edit rng: Rng) -> F64 { low + (high - low) * rng.float() }
