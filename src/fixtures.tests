// Inputs that the tests of several modules share.

import random { Rng }
import ./channel { ErrorRate }
import ./codebook { Codebook }
import ./layout { LabelBits, Layout, max_label_bits, max_shape_size, max_shapes_per_frame }

pub fn any_layout(edit rng: Rng, max_bits: LabelBits = max_label_bits) -> Layout {
  loop {
    shape_size = 1 + rng.below(max_shape_size)
    shapes_per_frame = 1 + rng.below(max_shapes_per_frame)
    shape_bits = 1 + rng.below(max_bits)
    gain_bits = 1 + rng.below(max_bits)
    if (gain_bits + shapes_per_frame * shape_bits) % 8 == 0 {
      return Layout { shape_size, shapes_per_frame, shape_bits, gain_bits }
    }
  }
}

// A codebook of noise, with gains from silent to the loudest.
pub fn any_book(layout: Layout, edit rng: Rng, error_rate: ErrorRate = 0.0) -> Codebook {
  gains = List.filled_by(layout.gain_count(), _ => u16(rng.below(1 << rng.between(0, 16))))
  var shapes = List.filled(layout.shape_count(), [i16(0); max_shape_size])
  for edit shape in shapes {
    peak = 1 << rng.between(11, 15)
    for edit point in shape { point = i16(rng.between(-peak, peak - 1)) }
  }

  Codebook { layout, error_rate, gains, shapes }
}
