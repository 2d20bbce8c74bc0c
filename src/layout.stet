// The sizes of a frame, and where its labels are.
//
// A frame is one gain label and then a shape label for each block of samples, highest bit first.
// It has no header, padding or check bits, so every pattern of bits is a frame.

must not panic

part layout_proofs

// These limits let a label fit in a byte, and the encoder's working tables fit on the stack.
pub const max_label_bits = 8
pub const max_entries = 1 << max_label_bits
pub const max_shape_size = 16
pub const max_shapes_per_frame = 16

pub type LabelBits = Int where 1 <= it <= max_label_bits
pub type ShapeSize = Int where 1 <= it <= max_shape_size
pub type ShapesPerFrame = Int where 1 <= it <= max_shapes_per_frame

// The default puts 40 samples in 6 bytes, which at 8 kHz is 5 ms a frame and 9,600 bit/s.
pub data Layout {
  shape_size: ShapeSize = 8,             // samples in a shape
  shapes_per_frame: ShapesPerFrame = 5,  // shapes that share one gain
  shape_bits: LabelBits = 8,
  gain_bits: LabelBits = 8,
} where (gain_bits + shapes_per_frame * shape_bits) % 8 == 0, "a frame must fill whole bytes"

pub fn Layout.samples_per_frame(self) -> Size {
  claim 1 <= result <= max_shapes_per_frame * max_shape_size

  @shapes_per_frame * @shape_size
}

pub fn Layout.bytes_per_frame(self) -> Size {
  // Every bit of a frame belongs to a label.
  claim 8 * result == @gain_bits + @shapes_per_frame * @shape_bits
  claim 1 <= result <= 1 + max_shapes_per_frame

  (@gain_bits + @shapes_per_frame * @shape_bits) / 8
}

pub fn Layout.gain_count(self) -> Size { 1 << @gain_bits }

pub fn Layout.shape_count(self) -> Size { 1 << @shape_bits }

internal inline fn Layout.gain_label(self, frame: [u8]) -> u8 {
  require frame.size == @bytes_per_frame()
  claim result < @gain_count()
  claim result == @gain_in(frame)

  read_label(frame, 0, @gain_bits)
}

internal inline fn Layout.shape_label(self, frame: [u8], block: Size) -> u8 {
  require frame.size == @bytes_per_frame(), block < @shapes_per_frame
  claim result < @shape_count()
  claim result == @shape_in(frame, block)

  read_label(frame, @gain_bits + block * @shape_bits, @shape_bits)
}

inline fn read_label(frame: [u8], first_bit: Size, bits: LabelBits) -> u8 {
  require first_bit + bits <= 8 * frame.size
  claim Int(result) < 1 << bits
  claim result == number_at(frame, first_bit, bits)

  // A label spans at most two bytes. If it's all in one, the mask drops that byte's upper copy.
  last_bit = first_bit + bits - 1
  window = Int(frame[first_bit / 8]) * 256 + frame[last_bit / 8]
  proof window_holds_label(frame, first_bit, bits)
  u8((window >> (7 - last_bit % 8)) & ((1 << bits) - 1))
}

// What one frame says. The shapes after the layout's `shapes_per_frame` aren't used.
pub data Labels { gain: u8, shapes: [u8; max_shapes_per_frame] }

internal fn Layout.pack(self, labels: Labels, edit frame: [u8]) {
  require frame.size == @bytes_per_frame()
  proved require @can_hold(labels)

  // Whatever the buffer held, the frame reads back as these labels.
  claim @says(frame, labels)

  frame.fill(0)
  write_label(edit frame, 0, @gain_bits, labels.gain)
  for block in 0..@shapes_per_frame {
    invariant @gain_in(frame) == labels.gain
    invariant every done in 0..block { @shape_in(frame, done) == labels.shapes[done] }
    invariant every at in @gain_bits + block * @shape_bits..8 * frame.size {
      bit_at(frame, at) == 0
    }

    write_label(edit frame, @gain_bits + block * @shape_bits, @shape_bits, labels.shapes[block])
  }
}

inline fn write_label(edit frame: [u8], first_bit: Size, bits: LabelBits, label: u8) {
  require first_bit + bits <= 8 * frame.size
  proved require Int(label) < 1 << bits
  proved require every at in first_bit..first_bit + bits { bit_at(frame, at) == 0 }
  claim number_at(frame, first_bit, bits) == label
  claim every at in 0..8 * frame.size {
    if not (first_bit <= at < first_bit + bits) { bit_at(frame, at) == bit_at(old frame, at) }
  }

  last_bit = first_bit + bits - 1
  window = Int(label) << (7 - last_bit % 8)
  frame[first_bit / 8] |= u8(window >> 8)
  frame[last_bit / 8] |= u8(window & 0xff)
  proof window_writes_label(old frame, frame, first_bit, bits, label)
}

// The rest states the format one bit at a time, for claims. It shares nothing with the code above.

// Bit 0 is the highest bit of the first byte.
spec fn bit_at(frame: [u8], at: Int) -> Int {
  if 0 <= at < 8 * frame.size { digit(frame[at / 8], 7 - at % 8) } else { 0 }
}

// The number that some bits spell, highest first.
spec fn number_at(frame: [u8], first_bit: Int, bits: Int) -> Int {
  claim if 0 <= bits <= max_label_bits { 0 <= result < 1 << bits }

  if bits <= 0 { return 0 }
  2 * number_at(frame, first_bit, bits - 1) + bit_at(frame, first_bit + bits - 1)
}

internal spec fn Layout.gain_in(self, frame: [u8]) -> Int { number_at(frame, 0, @gain_bits) }

internal spec fn Layout.shape_in(self, frame: [u8], block: Int) -> Int {
  number_at(frame, @gain_bits + block * @shape_bits, @shape_bits)
}

internal spec fn Layout.can_hold(self, labels: Labels) -> Bool {
  labels.gain < @gain_count()
    and every block in 0..@shapes_per_frame { labels.shapes[block] < @shape_count() }
}

internal spec fn Layout.says(self, frame: [u8], labels: Labels) -> Bool {
  @gain_in(frame) == labels.gain
    and every block in 0..@shapes_per_frame { @shape_in(frame, block) == labels.shapes[block] }
}

spec fn digit(byte: u8, place: Int) -> Int {
  if 0 <= place < 8 { Int((byte >> place) & 1) } else { 0 }
}
