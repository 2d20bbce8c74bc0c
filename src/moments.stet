// A codebook's entries as real numbers, and what they average to after static.

import ./channel { ErrorRate, average_over_flips }
import ./codebook { Codebook, shape_unit }
import ./layout { max_shape_size }

// A gain is treated as a vector with one point, so that the same code serves both tables.
pub fn gain_vectors(book: Codebook) -> List<[F64; 1]> { book.gains.map(gain => [F64(gain)]) }

// The points that the layout doesn't use are zero.
pub fn shape_vectors(book: Codebook) -> List<[F64; max_shape_size]> {
  book.shapes.map(shape => {
    var points = [0.0; max_shape_size]
    for i in 0..book.layout.shape_size { points[i] = F64(shape[i]) / F64(shape_unit) }
    points
  })
}

// For each label that's sent, the mean of the entry that's heard, and the mean of its energy.
pub data Moments<n> { means: List<[F64; n]>, energies: List<F64> }

pub fn after_static<n>(take entries: List<[F64; n]>, error_rate: ErrorRate) -> Moments<n> {
  var energies = entries.map(entry => [dot(entry, entry)])
  average_over_flips(edit energies, error_rate)
  average_over_flips(edit entries, error_rate)
  Moments { means: entries, energies: energies.map(row => row[0]) }
}

pub inline fn dot<n>(a: [F64; n], b: [F64; n]) -> F64 {
  var sum = 0.0
  for i in 0..n { sum += a[i] * b[i] }
  sum
}
