import random
import ./fixtures

fn shape_of(first: i16, second: i16) -> Shape {
  var shape = [i16(0); max_shape_size]
  (shape[0], shape[1]) = (first, second)
  shape
}

// A frame is one byte, whose two hex digits are the gain's label and the shape's.
fn small_book() -> Codebook {
  var gains: List<u16> = [0, 1000, 3, 65_535]
  gains.grow_to(16, 0)
  var shapes: List<Shape> = [shape_of(4096, -2048), shape_of(32_767, -32_768)]
  shapes.grow_to(16, shape_of(2048, -2048))
  layout = Layout { shape_size: 2, shapes_per_frame: 1, shape_bits: 4, gain_bits: 4 }
  Codebook { layout, error_rate: 0.0, gains, shapes }
}

test "a sample is a gain times a shape's point" {
  expect small_book().decode([0x10, 0x00, 0x11]) == [1000, -500, 0, 0, 8000, -8000]
}

test "halves round up, and the loudest products are clipped" {
  expect small_book().decode([0x2f, 0x31]) == [2, -1, 32_767, -32_768]
}

test "no frames make no sound" { expect small_book().decode([]) == [] }

test "a partial frame is refused" {
  var rng = random.new(1)
  book = fixtures.any_book(Layout {}, edit rng)
  expect book.decode(rng.bytes(8)) fails PartialFrame { extra_bytes: 2 }
}

test "a damaged frame spoils only itself" (seed: u32) {
  var rng = random.new(seed)
  layout = fixtures.any_layout(edit rng)
  book = fixtures.any_book(layout, edit rng)
  var frames = rng.bytes(4 * layout.bytes_per_frame())
  clear = book.decode(frames)
  frames.chunk(1, layout.bytes_per_frame()).copy_from(rng.bytes(layout.bytes_per_frame()))
  damaged = book.decode(frames)
  size = layout.samples_per_frame()
  expect damaged.size == 4 * size
  expect damaged[..size] == clear[..size] and damaged[2 * size..] == clear[2 * size..]
}
