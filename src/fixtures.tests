// Inputs and helpers that the tests of several modules share.

import random { Rng }
import ./channel { ErrorRate }
import ./codebook { Codebook }
import ./encoder { Encoder }
import ./layout { LabelBits, Layout, max_label_bits, max_shape_size, max_shapes_per_frame }

pub fn any_layout(edit rng: Rng, max_bits: LabelBits = max_label_bits) -> Layout {
  loop {
    shape_size = 1 + rng.below(max_shape_size)
    shapes_per_frame = 1 + rng.below(max_shapes_per_frame)
    shape_bits = 1 + rng.below(max_bits)
    gain_bits = 1 + rng.below(max_bits)
    if (gain_bits + shapes_per_frame * shape_bits) % 8 == 0 {
      return Layout { shape_size, shapes_per_frame, shape_bits, gain_bits }
    }
  }
}

// A codebook of noise, with gains from silent to the loudest.
pub fn any_book(layout: Layout, edit rng: Rng, error_rate: ErrorRate = 0.0) -> Codebook {
  gains = List.filled_by(layout.gain_count(), _ => u16(rng.below(1 << rng.between(0, 16))))
  var shapes = List.filled(layout.shape_count(), [i16(0); max_shape_size])
  for edit shape in shapes {
    peak = 1 << rng.between(11, 15)
    for edit point in shape { point = i16(rng.between(-peak, peak - 1)) }
  }

  Codebook { layout, error_rate, gains, shapes }
}

// An ordinary codebook with so few values that many gains are equal, and many shapes are equal or
// opposite. Its products include halves, which round up, and some that are clipped.
pub fn tied_book(layout: Layout, edit rng: Rng) -> Codebook {
  lowest = rng.below(3)
  gains = List.filled_by(layout.gain_count(), _ => [u16(0), 1, 3, 40_000][rng.between(lowest, 3)])
  var shapes = List.filled(layout.shape_count(), [i16(0); max_shape_size])
  for edit shape in shapes {
    for edit point in shape { point = [i16(-4096), -2048, 2048, 4096][rng.below(4)] }
  }

  Codebook { layout, error_rate: 0.0, gains, shapes }
}

// A table of the same size that has only a few of these entries, over and over.
pub fn with_copies<T: Plain>(entries: [T], edit rng: Rng) -> List<T> {
  entries.map(_ => entries[rng.below(min(entries.size, 4))])
}

// A frame at each of several peaks, from silence up, whose samples are zero or at the peak.
pub fn tied_audio(layout: Layout, edit rng: Rng) -> List<i16> {
  [0, 1, 2, 30_000].flat_map(peak => {
    List.filled_by(layout.samples_per_frame(), at => {
      i16(peak * if at == 0 { 1 } else { rng.between(-1, 1) })
    })
  })
}

// What's heard when no bit is flipped.
pub fn on_clear_link(book: Codebook, audio: [i16]) -> List<i16> {
  book.decode(Encoder.new(book).encode(audio))
}
