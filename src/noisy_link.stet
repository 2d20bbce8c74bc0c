// A simulated link whose radio reports its doubt about each bit.
//
// A bit is sent as +1 or -1, and normal noise is added. Here both are divided by the noise's
// standard deviation, so the noise is always the same size and the signal's strength varies.

import random { Rng }
import ./channel { ErrorRate }
import ./layout { Layout }

// Flips each frame's bits at its own rate, and returns the chance that each bit is wrong. It draws
// noise for every bit, so one frame's rate doesn't change what happens to the others.
pub fn add_noise(
  layout: Layout,
  edit frames: [u8],
  error_rates: [ErrorRate],
  edit rng: Rng,
) -> List<F64> {
  require frames.size == error_rates.size * layout.bytes_per_frame()

  var doubts = List<F64>()
  doubts.reserve(8 * frames.size)
  for number, error_rate in error_rates {
    strength = strength_for(error_rate)
    for edit byte in frames.chunk(number, layout.bytes_per_frame()) {
      for place in reverse 0..8 {
        // The noise is symmetric, so this is what arrives times the sign that was sent.
        level = strength + rng.normal()
        if level < 0.0 { byte ^= u8(1 << place) }
        doubts.push(1.0 / (1.0 + (2.0 * strength * level.abs()).exp()))
      }
    }
  }

  doubts
}

// At this strength, the chance of a flip is too small for an F64.
const full_strength = 40.0

// The strength of a signal that the noise flips at this rate, found by bisection.
fn strength_for(error_rate: ErrorRate) -> F64 {
  if error_rate == 0.0 { return F64.infinity() }
  var low = 0.0, high = full_strength
  for _ in 0..50 {
    middle = (low + high) / 2.0
    if (middle / 2.0.sqrt()).erfc() / 2.0 > error_rate { low = middle } else { high = middle }
  }

  low
}
