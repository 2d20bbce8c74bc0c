// The radio link, which flips each bit independently and with the same probability.

import random { Rng }
import ./layout { LabelBits }

// The probability that a bit is flipped. At one half, what arrives says nothing about what was
// sent.
pub type ErrorRate = F64 where 0.0 <= it <= 0.5

// Flips bits as the link would, and returns how many. It draws one number for each bit, so from the
// same seed, a higher rate flips all the bits that a lower one does.
pub fn add_static(edit frames: [u8], error_rate: ErrorRate, edit rng: Rng) -> Int {
  var flipped = 0
  for edit byte in frames {
    var flips: u8 = 0
    for bit in 0..8 { flips |= u8(Int(rng.float() < error_rate) << bit) }
    byte ^= flips
    flipped += flips.count_ones()
  }

  flipped
}

// Returns the probability of each pattern of flips in a label. So the chance that `sent` arrives as
// `received` is at `sent ^ received`.
pub fn flip_chances(bits: LabelBits, error_rate: ErrorRate) -> List<F64> {
  List.filled_by(1 << bits, pattern => {
    flips = u64(pattern).count_ones()
    error_rate.powi(flips) * (1.0 - error_rate).powi(bits - flips)
  })
}

// Given a row of numbers for each label, replaces each row with the average of the rows that its
// label arrives as. Bits flip independently, so one pass for each bit does what would otherwise
// take a pass for each label.
pub fn average_over_flips<n>(edit rows: [[F64; n]], error_rate: ErrorRate) {
  require rows.size.is_power_of_two()

  for bit in 0..rows.size.trailing_zeros() {
    for label in 0..rows.size {
      neighbor = label ^ (1 << bit)
      if neighbor < label { continue }
      for i in 0..n {
        moved = error_rate * (rows[neighbor][i] - rows[label][i])
        rows[label][i] += moved
        rows[neighbor][i] -= moved
      }
    }
  }
}
