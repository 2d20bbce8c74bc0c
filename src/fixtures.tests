// Inputs that the tests of several modules share.

import random { Rng }
import ./layout { LabelBits, Layout, max_label_bits, max_shape_size, max_shapes_per_frame }

pub fn any_layout(edit rng: Rng, max_bits: LabelBits = max_label_bits) -> Layout {
  loop {
    shape_size = 1 + rng.below(max_shape_size)
    shapes_per_frame = 1 + rng.below(max_shapes_per_frame)
    shape_bits = 1 + rng.below(max_bits)
    gain_bits = 1 + rng.below(max_bits)
    if (gain_bits + shapes_per_frame * shape_bits) % 8 == 0 {
      return Layout { shape_size, shapes_per_frame, shape_bits, gain_bits }
    }
  }
}
