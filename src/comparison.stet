// Measures how codebooks sound under simulated static.

import random
import ./channel { ErrorRate }
import ./codebook { Codebook }
import ./encoder { Encoder }
import ./noisy_link
import ./receiver { Receiver }

// Both are in decibels, and higher is better.
pub data Quality {
  // The audio's energy over the error's. Loud passages and clicks dominate it. It's infinite if
  // there's no error.
  snr: F64,

  // The mean of that ratio over short segments, so quiet speech counts as much as loud. It leaves
  // out pauses, and is none if there's nothing else.
  segmental_snr: F64?,
}

// These are the usual conventions: segments of 20 ms at 8 kHz, each scored from -10 to 35 dB.
const segment_size = 160
const worst_segment = -10.0
const best_segment = 35.0

// A segment whose root mean square is under this, 60 dB below full scale, is a pause.
const pause_level = 32

pub fn Quality.of(original: [i16], heard: [i16]) -> Quality {
  require heard.size == original.size

  var signal = 0.0, noise = 0.0, segment_total = 0.0, segments = 0
  for start in 0..original.size by segment_size {
    var energy = 0, error = 0
    end = min(start + segment_size, original.size)
    for at in start..end {
      miss = Int(heard[at]) - original[at]
      energy += Int(original[at]) * original[at]
      error += miss * miss
    }

    signal += F64(energy)
    noise += F64(error)
    if energy >= pause_level * pause_level * (end - start) {
      segment_total += decibels(F64(energy), F64(error)).clamp(worst_segment, best_segment)
      segments += 1
    }
  }

  Quality {
    snr: decibels(signal, noise),
    segmental_snr: if segments > 0 { segment_total / F64(segments) } else { none },
  }
}

fn decibels(signal: F64, noise: F64) -> F64 {
  if noise == 0.0 { F64.infinity() } else { 10.0 * (signal / noise).log10() }
}

// How each codebook did at one error rate, in the order that they were given.
pub data Comparison { error_rate: ErrorRate, qualities: List<Quality> }

pub fn compare(
  books: [Codebook],
  audio: [i16],
  error_rates: [ErrorRate],
  seed: Int,
) -> List<Comparison> {
  var comparisons = error_rates.map(error_rate => Comparison { error_rate, qualities: [] })
  for book in books {
    sent = Encoder.new(book).encode(audio)
    for edit comparison in comparisons {
      // Starting from the same seed puts every codebook through the same flips.
      var frames = copy sent, rng = random.new(seed)
      _ = channel.add_static(edit frames, comparison.error_rate, edit rng)
      heard = book.decode(frames) catch _ { panic("the encoder writes whole frames") }
      comparison.qualities.push(Quality.of(audio, heard[..audio.size]))
    }
  }

  comparisons
}

// How each way of playing did on the same received bits.
pub data Reception {
  plain: Quality,     // the codebook's decoder, which believes every bit
  by_frame: Quality,  // the receiver, with each frame's error rate as its one doubt
  by_bit: Quality,    // the receiver, with the true doubt for each bit
}

pub fn compare_playing(
  receiver: Receiver,
  audio: [i16],
  error_rates: [ErrorRate],
  seed: Int,
) -> Reception {
  book = receiver.book
  var frames = Encoder.new(book).encode(audio), rng = random.new(seed)
  doubts = noisy_link.add_noise(book.layout, edit frames, error_rates, edit rng)
  frame_doubts = error_rates.map(rate => F64(rate))
  (Reception {
    plain: Quality.of(audio, book.decode(frames)[..audio.size]),
    by_frame: Quality.of(audio, receiver.decode(frames, frame_doubts)[..audio.size]),
    by_bit: Quality.of(audio, receiver.decode(frames, doubts)[..audio.size]),
  }) catch _ {
    panic("the link gives whole frames, and doubts that suit them")
  }
}
