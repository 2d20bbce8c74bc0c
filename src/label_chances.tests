import random
import ./fixtures

// A frame is two samples. Gain label g plays at 100 g, shape 0 is 1 and shape 1 is -1.
fn small_book() -> Codebook {
  Codebook {
    layout: Layout { shape_size: 1, shapes_per_frame: 2, shape_bits: 1, gain_bits: 6 },
    error_rate: 0.0,
    gains: List.filled_by(64, label => u16(100 * label)),
    shapes: [[4096; 16], [-4096; 16]],
  }
}

fn repeated(frame: [i16], count: Size) -> List<i16> {
  List.filled_by(count * frame.size, at => frame[at % frame.size])
}

test "labels are counted as they're sent, with pauses apart from the rest" {
  audio = repeated([300, -300], 480) + repeated([500, 500], 120) + repeated([0, 1], 40)
  [sounding, pauses] = Census.of(small_book(), audio).kinds

  // 64 + 128 random frames join the 600 that have sound, and 832 muted ones join the 40 pauses.
  expect sounding.share.is_near(792.0 / 1664.0, 1e-9) and pauses.share.is_near(872.0 / 1664.0, 1e-9)
  for label, chance in sounding.gains {
    sent = match label {
      3 => 480.0
      5 => 120.0
      else => 0.0
    }

    expect chance.is_near((sent + 3.0) / 792.0, 1e-9)
  }

  expect sounding.shapes[0].is_near((720.0 + 192.0) / 1584.0, 1e-9)
  expect sounding.shapes[1].is_near((480.0 + 192.0) / 1584.0, 1e-9)
  expect pauses.gains == [1.0] + List.filled(63, 1e-12)
}

test "a muted microphone is counted, even if the audio has no pauses" {
  var book = small_book()
  book.gains[63] = 8
  [_, pauses] = Census.of(book, repeated([300, -300], 10)).kinds
  expect pauses.share.is_near(0.5, 1e-9)

  // Silence and the 9 steady levels up to 4 are sent with a gain of 0, and the other 8 with 8.
  expect pauses.gains[0] > (1.0 + 9.0 / 17.0) / 3.0 and pauses.gains[63] > 8.0 / 17.0 / 3.0
}

test "an idle line counts as a pause if it plays as silence" {
  var book = small_book()
  book.gains[63] = each(0, 900)
  [_, pauses] = Census.of(book, repeated([300, -300], 10)).kinds
  expect (pauses.shapes[1] > 0.25 and pauses.gains[63] > 0.11) == (book.gains[63] == 0)
}

test "no shape that a pause is sent with counts as rare, and the others stay all but impossible" {
  book = Codebook {
    layout: Layout { shape_size: 1, shapes_per_frame: 2, shape_bits: 2, gain_bits: 4 },
    error_rate: 0.0,
    gains: List.filled(16, u16(1)),
    shapes: [[0; 16], [32_767; 16], [-32_768; 16], [-32_768; 16]],
  }

  [_, pauses] = Census.of(book, repeated([0, 0], 10_000)).kinds
  expect pauses.shapes[1] > 1.0 / 6.0 and pauses.shapes[2] > 1.0 / 6.0 and pauses.shapes[3] == 1e-12
}

test "for any codebook and audio, chances add up to 1" (start: List<i16>, seed: u32) {
  set_time_limit(120s)
  var rng = random.new(seed)
  layout = fixtures.any_layout(edit rng, 4)
  book = fixtures.any_book(layout, edit rng, rng.float() / 2.0)
  kinds = Census.of(book, start[..start.size - start.size % layout.samples_per_frame()]).kinds
  expect (kinds[0].share + kinds[1].share).is_near(1.0, 1e-9)
  for kind in kinds {
    expect kind.fits(layout)
    expect math.sum_of(kind.gains, chance => F64(chance)).is_near(1.0, 1e-9)
    expect math.sum_of(kind.shapes, chance => F64(chance)).is_near(1.0, 1e-9)
  }
}
