// A codebook's entries as real numbers and back again, and what they average to after static.

import ./channel { ErrorRate, average_over_flips, is_near, is_within }
import ./codebook { Codebook, Shape, shape_unit }
import ./layout { max_entries, max_shape_size }

// A gain is treated as a vector with one point, so that the same code serves both tables.
pub fn gain_vectors(book: Codebook) -> List<[F64; 1]> {
  claim result.size == book.gains.size and is_within(result, 65_535)

  book.gains.map(gain => [F64(gain)])
}

// The points that the layout doesn't use are zero.
pub fn shape_vectors(book: Codebook) -> List<[F64; max_shape_size]> {
  claim result.size == book.shapes.size and is_within(result, 65_535)

  book.shapes.map(shape => {
    var points = [0.0; max_shape_size]
    for i in 0..book.layout.shape_size { points[i] = F64(shape[i]) / F64(shape_unit) }
    points
  })
}

// For each label that's sent, the mean of the entry that's heard, and the mean of its energy.
pub data Moments<n> { means: List<[F64; n]>, energies: List<F64> }

pub fn after_static<n>(take entries: List<[F64; n]>, error_rate: ErrorRate) -> Moments<n> {
  spec is_table =
    old entries.size <= max_entries and n <= max_shape_size and is_within(old entries, 65_535)

  claim result.means.size == old entries.size and result.energies.size == old entries.size

  // A codebook's moments are finite, which the encoder relies on.
  claim if is_table { is_within(result.means, 100_000) }
  claim if is_table {
    every energy in result.energies { is_near(energy, 100_000_000_000) }
  }

  var energies = entries.map(entry => [dot(entry, entry)])
  prove if is_table { is_within(energies, 80_000_000_000) }
  average_over_flips(edit energies, error_rate)
  average_over_flips(edit entries, error_rate)
  Moments { means: entries, energies: energies.map(row => row[0]) }
}

pub inline fn dot<n>(a: [F64; n], b: [F64; n]) -> F64 {
  spec is_entry = n <= max_shape_size
    and every i in 0..n { is_near(a[i], 65_535) and is_near(b[i], 65_535) }
  claim if is_entry { is_near(result, 80_000_000_000) }

  var sum = 0.0
  for i in 0..n {
    invariant if is_entry { sum.abs() <= F64(i) * 5e9 }

    sum += a[i] * b[i]
  }

  sum
}

// The points after the block's end are zero.
pub fn to_vector(block: [i16]) -> [F64; max_shape_size] {
  var points = [0.0; max_shape_size]
  for i, sample in block { points[i] = F64(sample) }
  points
}

pub fn to_gain(gain: F64) -> u16 { u16(nearest(gain, 0, 65_535)) }

pub fn to_shape(points: [F64; max_shape_size]) -> Shape {
  var shape = [i16(0); max_shape_size]
  for i, point in points {
    shape[i] = i16(nearest(point * F64(shape_unit), -32_768, 32_767))
  }

  shape
}

// The error grows with a number's distance from its best value. So if a table can't hold that
// value, the nearest that it can hold is the best.
fn nearest(best: F64, low: Int, high: Int) -> Int {
  require low <= high, not best.is_nan()

  best.round().to_int_clamped(low, high)
}
