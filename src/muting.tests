import random
import ../demo/speech
import ./codebook { Shape }
import ./fixtures
import ./layout { Layout, max_shape_size }

const one_block = Layout { shape_size: 1, shapes_per_frame: 1, shape_bits: 4, gain_bits: 4 }

fn flat(point: Int) -> Shape { [i16(point); max_shape_size] }

test "a frame may be heard at 8, and no louder" {
  gain: u16 = each(8, 9)
  gains = List.filled(16, gain)
  book = Codebook { layout: one_block, error_rate: 0.0, gains, shapes: List.filled(16, flat(4096)) }
  expect is_quiet(book) == (gain == 8)
}

test "either table can be turned down, which moves entries only toward zero" (seed: u32) {
  set_time_limit(120s)
  var rng = random.new(seed)
  layout = Layout { shape_size: 2, shapes_per_frame: 2, shape_bits: 3, gain_bits: 2 }
  book = fixtures.any_book(layout, edit rng, if rng.chance(0.5) { 0.0 } else { rng.float() / 2.0 })
  (by_gains, by_shapes) = (turned_down(book, :gains), turned_down(book, :shapes))
  expect by_gains.shapes == book.shapes and by_shapes.gains == book.gains
  for label, gain in book.gains { expect by_gains.gains[label] <= gain }
  for label, shape in book.shapes {
    for i, point in shape {
      expect min(point, 0) <= by_shapes.shapes[label][i] <= max(point, 0)
    }
  }

  // Nothing more is done to one that's quiet.
  expect quieted(by_shapes, [900, 900, 900, 900]) == by_shapes
}

// Every product is loud, and the audio needs both entries of the smaller table.
test "the table that can spare an entry is the one that's turned down" {
  audio = speech.babble(1, 1)[..2000].map(sample => sample / 2 + sample.sign() * 500)
  few_gains = Codebook {
    layout: Layout { ..one_block, shape_bits: 7, gain_bits: 1 },
    error_rate: 0.0,
    gains: [500, 5000],
    shapes: List.filled_by(128, at => flat((4096 + 16 * (at / 2)) * (1 - 2 * (at % 2)))),
  }

  few_shapes = Codebook {
    layout: Layout { ..one_block, shape_bits: 1, gain_bits: 7 },
    error_rate: 0.0,
    gains: List.filled_by(128, at => u16(500 + 40 * at)),
    shapes: [flat(4096), flat(-4096)],
  }

  expect not is_quiet(few_gains) and quieted(few_gains, audio).gains == few_gains.gains
  expect not is_quiet(few_shapes) and quieted(few_shapes, audio).shapes == few_shapes.shapes
}
