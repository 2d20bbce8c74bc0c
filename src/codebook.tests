import crc
import random
import ./fixtures

fn shape_of(first: i16, second: i16) -> Shape {
  var shape = [i16(0); max_shape_size]
  (shape[0], shape[1]) = (first, second)
  shape
}

// A frame is one byte, whose two hex digits are the gain's label and the shape's.
fn small_book() -> Codebook {
  var gains: List<u16> = [0, 1000, 3, 65_535]
  gains.grow_to(16, 0)
  var shapes: List<Shape> = [shape_of(4096, -2048), shape_of(32_767, -32_768)]
  shapes.grow_to(16, shape_of(2048, -2048))
  layout = Layout { shape_size: 2, shapes_per_frame: 1, shape_bits: 4, gain_bits: 4 }
  Codebook { layout, error_rate: 0.0, gains, shapes }
}

test "a sample is a gain times a shape's point" {
  expect small_book().decode([0x10, 0x00, 0x11]) == [1000, -500, 0, 0, 8000, -8000]
}

test "halves round up, and the loudest products are clipped" {
  expect small_book().decode([0x2f, 0x31]) == [2, -1, 32_767, -32_768]
}

test "no frames make no sound" { expect small_book().decode([]) == [] }

test "a partial frame is refused" {
  var rng = random.new(1)
  book = fixtures.any_book(Layout {}, edit rng)
  expect book.decode(rng.bytes(8)) fails PartialFrame { extra_bytes: 2 }
}

test "a damaged frame spoils only itself" (seed: u32) {
  var rng = random.new(seed)
  layout = fixtures.any_layout(edit rng)
  book = fixtures.any_book(layout, edit rng)
  var frames = rng.bytes(4 * layout.bytes_per_frame())
  clear = book.decode(frames)
  frames.chunk(1, layout.bytes_per_frame()).copy_from(rng.bytes(layout.bytes_per_frame()))
  damaged = book.decode(frames)
  size = layout.samples_per_frame()
  expect damaged.size == 4 * size
  expect damaged[..size] == clear[..size] and damaged[2 * size..] == clear[2 * size..]
}

test "a saved codebook loads as it was" (error_rate: ErrorRate, seed: u32) {
  var rng = random.new(seed)
  layout = fixtures.any_layout(edit rng)
  book = fixtures.any_book(layout, edit rng, error_rate)
  expect Codebook.from_bytes(book.to_bytes()) == book
}

test "a saved codebook that's cut short or changed anywhere is refused" {
  var saved = small_book().to_bytes()
  for at in 0..saved.size {
    expect Codebook.from_bytes(saved[..at]) fails BadCodebook {}
    saved[at] ^= 1
    expect Codebook.from_bytes(saved) fails BadCodebook {}
    saved[at] ^= 1
  }
}

// These have a codebook's fields, and none of its rules.
data LooseLayout {
  shape_size: Int = 2,
  shapes_per_frame: Int = 1,
  shape_bits: Int = 4,
  gain_bits: Int = 4,
}

data LooseBook is Bytes {
  layout: LooseLayout,
  error_rate: F64,
  gains: List<u16>,
  shapes: List<Shape>,
}

fn load(book: LooseBook) -> Codebook {
  body = bytes.encode(book)
  Codebook.from_bytes(concat([body, crc.crc32(0, body).le_bytes()]))
}

test "an impossible codebook is refused, even with a good checksum" {
  book = small_book()
  good = LooseBook {
    layout: LooseLayout {},
    error_rate: 0.0,
    gains: book.gains,
    shapes: book.shapes,
  }

  expect load(good) == book
  bad = each(
    LooseBook { ..good, gains: [1] },
    LooseBook { ..good, shapes: [] },
    LooseBook { ..good, error_rate: 0.6 },
    LooseBook { ..good, error_rate: 0.0 / 0.0 },
    LooseBook { ..good, layout: LooseLayout { shape_size: 17 } },
    LooseBook { ..good, layout: LooseLayout { shapes_per_frame: 2 } },
  )

  expect load(bad) fails BadCodebook {}
}
