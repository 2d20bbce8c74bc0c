// What frames sound like, and how loud samples are.

import ./codebook { Codebook }

// The root mean square.
pub fn loudness(samples: [i16]) -> F64 {
  (F64(samples.sum(sample => Int(sample) * sample)) / F64(samples.size)).sqrt()
}

// Plain decoding of a frame that the package made itself.
pub fn played(book: Codebook, frame: [u8]) -> List<i16> {
  book.decode(frame) catch _ { panic("the encoder writes whole frames") }
}
