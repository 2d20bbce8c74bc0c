// The radio link, which flips each bit independently and with the same probability.

import random { Rng }
import ./layout { LabelBits, max_entries, max_label_bits, max_shape_size }

// The probability that a bit is flipped. At one half, what arrives says nothing about what was
// sent.
pub type ErrorRate = F64 where 0.0 <= it <= 0.5

// Flips bits as the link would, and returns how many. It draws one number for each bit, so from the
// same seed, a higher rate flips all the bits that a lower one does.
pub fn add_static(edit frames: [u8], error_rate: ErrorRate, edit rng: Rng) -> Int {
  var flipped = 0
  for edit byte in frames {
    var flips: u8 = 0
    for bit in 0..8 { flips |= u8(Int(rng.float() < error_rate) << bit) }
    byte ^= flips
    flipped += flips.count_ones()
  }

  flipped
}

// Returns the probability of each pattern of flips in a label. So the chance that `sent` arrives as
// `received` is at `sent ^ received`.
pub fn flip_chances(bits: LabelBits, error_rate: ErrorRate) -> List<F64> {
  List.filled_by(1 << bits, pattern => {
    flips = u64(pattern).count_ones()
    error_rate.powi(flips) * (1.0 - error_rate).powi(bits - flips)
  })
}

// Given a row of numbers for each label, replaces each row with the average of the rows that its
// label arrives as. Bits flip independently, so one pass for each bit does what would otherwise
// take a pass for each label.
pub fn average_over_flips<n>(edit rows: [[F64; n]], error_rate: ErrorRate) {
  require rows.size.is_power_of_two()
  claim never panics

  // Averages stay finite. Rounding is allowed a generous 1 for each step.
  claim grows_at_most(old rows, rows, max_drift)

  for bit in 0..rows.size.trailing_zeros() {
    invariant grows_at_most(old rows, rows, bit * max_entries * max_shape_size)

    for label in 0..rows.size {
      invariant grows_at_most(old rows, rows, (bit * max_entries + label) * max_shape_size)

      neighbor = label ^ (1 << bit)
      if neighbor < label { continue }
      for i in 0..n {
        invariant grows_at_most(old rows, rows, (bit * max_entries + label) * max_shape_size + i)

        (rows[label][i], rows[neighbor][i]) = mixed(rows[label][i], rows[neighbor][i], error_rate)
      }
    }
  }
}

// The averages of two numbers, each of which is mistaken for the other at this rate.
inline fn mixed(a: F64, b: F64, error_rate: ErrorRate) -> (F64, F64) {
  claim every limit in 0..1 << 41 {
    if is_near(a, limit) and is_near(b, limit) {
      is_near(result.0, limit + 1) and is_near(result.1, limit + 1)
    }
  }

  moved = error_rate * (b - a)
  (a + moved, b - moved)
}

const max_drift = max_label_bits * max_entries * max_shape_size

spec fn grows_at_most<n>(before: [[F64; n]], after: [[F64; n]], drift: Int) -> Bool {
  every limit in 0..1 << 40 {
    if before.size <= max_entries and n <= max_shape_size and is_within(before, limit) {
      is_within(after, limit + drift)
    }
  }
}

pub spec fn is_within<n>(rows: [[F64; n]], limit: Int) -> Bool {
  every row in rows {
    every value in row { is_near(value, limit) }
  }
}

pub spec fn is_near(value: F64, limit: Int) -> Bool {
  0 <= limit <= 1 << 41 and value.abs() <= F64(limit)
}
