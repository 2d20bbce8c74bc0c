import random
import ./fixtures

test "the default layout takes 9,600 bit/s at 8 kHz" {
  layout = Layout {}
  expect 8000 / layout.samples_per_frame() * layout.bytes_per_frame() * 8 == 9600
}

test "a frame, worked by hand" {
  layout = Layout { shapes_per_frame: 2, shape_bits: 6, gain_bits: 4 }
  var labels = Labels { gain: 0b1001, shapes: [0; max_shapes_per_frame] }
  labels.shapes[..2].copy_from([0b110001, 0b010111])
  var frame = [u8(0xff); 2]
  layout.pack(labels, edit frame)
  expect frame == [0b1001_1100, 0b01_010111]
}

// Reads a number one bit at a time, as the format is described.
fn plain_label(frame: [u8], first_bit: Int, bits: Int) -> Int {
  var label = 0
  for bit in first_bit..first_bit + bits {
    label = 2 * label + Int((frame[bit / 8] >> (7 - bit % 8)) & 1)
  }

  label
}

test "any frame's labels are its bits in order, and pack into the same frame" (seed: u32) {
  var rng = random.new(seed)
  layout = fixtures.any_layout(edit rng)
  frame = rng.bytes(layout.bytes_per_frame())
  var labels = Labels { gain: layout.gain_label(frame), shapes: [0; max_shapes_per_frame] }
  expect labels.gain == plain_label(frame, 0, layout.gain_bits)
  for block in 0..layout.shapes_per_frame {
    labels.shapes[block] = layout.shape_label(frame, block)
    first_bit = layout.gain_bits + block * layout.shape_bits
    expect labels.shapes[block] == plain_label(frame, first_bit, layout.shape_bits)
  }

  var packed = rng.bytes(frame.size)
  layout.pack(labels, edit packed)
  expect packed == frame
}
