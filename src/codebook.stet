// The two tables that both ends of a link share, and the decoder that plays frames from them.

must not panic

import bytes { Bytes }
import ./channel { ErrorRate }
import ./checksum { checked_body, with_checksum }
import ./layout { Layout, max_shape_size }

// A shape's points are fixed-point numbers with this many bits after the point.
const fraction_bits = 12
pub const shape_unit = 1 << fraction_bits

// A short waveform, apart from its loudness. Points after the layout's `shape_size` aren't used.
pub type Shape = [i16; max_shape_size]

// An entry's label is its position in its table, and each table has a position for every pattern of
// bits. So no entry can have two labels, and no label can be without an entry.
pub data Codebook {
  layout: Layout,
  error_rate: ErrorRate,  // the static that the encoder allows for
  gains: List<u16>,
  shapes: List<Shape>,
} where gains.size == layout.gain_count() and shapes.size == layout.shape_count()

Codebook is Bytes

pub type Table = gains | shapes

// True if the two differ at most in their labels and their error rates.
pub spec fn has_same_entries(a: Codebook, b: Codebook) -> Bool {
  a.layout == b.layout and is_permutation(a.gains, b.gains) and is_permutation(a.shapes, b.shapes)
}

// The input ended this many bytes into a frame.
pub data PartialFrame { extra_bytes: Size }

PartialFrame is Shown {
  fn text(self) -> Text {
    "the last frame stops after {@extra_bytes.with_noun("byte", "bytes")}"
  }
}

// Plays one frame. It keeps no state, and uses only integers.
pub fn Codebook.decode_frame(self, frame: [u8], edit samples: [i16]) {
  require frame.size == @layout.bytes_per_frame(), samples.size == @layout.samples_per_frame()
  claim never panics
  claim never allocates
  claim terminates
  claim every at in 0..samples.size { samples[at] == @sample_of(frame, at) }

  gain = @gains[@layout.gain_label(frame)]
  size = @layout.shape_size
  for block in 0..@layout.shapes_per_frame {
    shape = @shapes[@layout.shape_label(frame, block)]
    for i in 0..size {
      // Each sample so far comes from this frame and the tables alone.
      invariant every at in 0..block * size + i { samples[at] == @sample_of(frame, at) }

      samples[block * size + i] = scaled(shape[i], gain)
    }
  }
}

// Plays a series of frames.
pub fn Codebook.decode(self, frames: [u8]) -> List<i16> fails PartialFrame {
  spec frame_bytes = @layout.bytes_per_frame()
  spec frame_samples = @layout.samples_per_frame()

  claim never panics
  claim terminates
  claim fails == (frames.size % frame_bytes != 0)
  claim if succeeds { result.size == frames.size / frame_bytes * frame_samples }
  claim if succeeds {
    every at in 0..result.size { result[at] == @sample_of_series(frames, at) }
  }

  bytes_each = @layout.bytes_per_frame()
  samples_each = @layout.samples_per_frame()
  if frames.size % bytes_each != 0 { fail PartialFrame { extra_bytes: frames.size % bytes_each } }
  count = frames.size / bytes_each
  var audio = List.filled(count * samples_each, i16(0))
  for number in 0..count {
    // Playing a frame leaves the samples of those before it alone.
    invariant every at in 0..number * samples_each { audio[at] == @sample_of_series(frames, at) }

    @decode_frame(frames.chunk(number, bytes_each), edit audio.chunk(number, samples_each))
  }

  audio
}

// Multiplies a shape's point by a gain, and rounds it. Static can pair any gain with any shape, so
// a product that's too loud is clipped.
inline fn scaled(point: i16, gain: u16) -> i16 {
  claim result == (Int(point) * gain + 2048).floor_div(4096).clamp(-32_768, 32_767)

  // A loud sample never wraps around to the other sign, which would be heard as a crack.
  claim if point >= 0 { result >= 0 } else { result <= 0 }

  i16(((i32(point) * i32(gain) + shape_unit / 2) >> fraction_bits).clamp(-32_768, 32_767))
}

internal spec fn Codebook.sample_of(self, frame: [u8], at: Int) -> i16 {
  shape = @shapes[@layout.shape_in(frame, at / @layout.shape_size)]
  scaled(shape[at % @layout.shape_size], @gains[@layout.gain_in(frame)])
}

spec fn Codebook.sample_of_series(self, frames: [u8], at: Int) -> i16 {
  size = @layout.samples_per_frame()
  @sample_of(frames.chunk(at / size, @layout.bytes_per_frame()), at % size)
}

// If a sample's own frame arrives intact, it plays as it was sent, whatever happened to the others.
pub proof fn damage_stays_in_its_frame(book: Codebook, sent: [u8], received: [u8], at: Size) {
  spec size = book.layout.bytes_per_frame()
  spec number = at / book.layout.samples_per_frame()

  require sent.size % size == 0, received.size == sent.size, number < sent.size / size
  require received.chunk(number, size) == sent.chunk(number, size)

  claim book.decode(received)[at] == book.decode(sent)[at]
}

// The bytes aren't a saved codebook, or have been damaged.
pub data BadCodebook {}

BadCodebook is Shown {
  fn text(self) -> Text { "this isn't a saved codebook, or it's damaged" }
}

// Saves the codebook in Stet's binary format, followed by a CRC-32.
pub fn Codebook.to_bytes(self) -> List<u8> { with_checksum(bytes.encode(self)) }

pub fn Codebook.from_bytes(saved: [u8]) -> Codebook fails BadCodebook {
  claim never panics
  claim terminates

  body = checked_body(saved) else fail BadCodebook {}
  bytes.try_decode<Codebook>(body) else fail BadCodebook {}
}

pub proof fn saved_codebook_loads_as_it_was(book: Codebook) {
  claim identical(Codebook.from_bytes(book.to_bytes()), book)
}
