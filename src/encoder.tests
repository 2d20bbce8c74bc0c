import random { Rng }
import ./channel { ErrorRate }
import ./fixtures { on_clear_link }
import ./plain

fn any_samples(count: Size, edit rng: Rng) -> List<i16> {
  peak = 1 << rng.between(0, 15)
  List.filled_by(count, _ => i16(rng.between(-peak, peak - 1)))
}

// The search's rounding is relative to the larger of the audio's energy and the error.
fn expect_least_error(book: Codebook, samples: [i16], least_error: F64) {
  error = plain.expected_error(book, samples, Encoder.new(book).encode(samples))
  energy = F64(samples.sum(sample => Int(sample) * sample))
  expect (error - least_error).abs() <= 1e-5 * max(energy, least_error)
}

test "no frame has a lower expected error than the one that's chosen" (seed: u32) {
  var rng = random.new(seed)
  layout = Layout { shape_size: 3, shapes_per_frame: 2, shape_bits: 2, gain_bits: 4 }
  book = fixtures.any_book(layout, edit rng, [0.0, 0.001, 0.05, 0.5][rng.below(4)])
  samples = any_samples(6, edit rng)
  var least_error = F64.infinity()
  for frame in 0..256 {
    least_error = min(least_error, plain.expected_error(book, samples, [u8(frame)]))
  }

  expect_least_error(book, samples, least_error)
}

test "in any layout, the search finds what trying every gain would" (seed: u32) {
  var rng = random.new(seed)
  layout = fixtures.any_layout(edit rng)
  book = fixtures.any_book(layout, edit rng, [0.0, 1e-9, 0.001, 0.05][rng.below(4)])
  samples = any_samples(layout.samples_per_frame(), edit rng)
  expect_least_error(book, samples, plain.least_expected_error(book, samples))
}

test "the search tells apart gains that are close together" (seed: u32) {
  var rng = random.new(seed)
  layout = Layout { shape_size: 4, shapes_per_frame: 2, shape_bits: 2, gain_bits: 4 }
  var book = fixtures.any_book(layout, edit rng, [0.0, 0.001, 0.05][rng.below(3)])
  for edit gain in book.gains { gain = u16(rng.below(6)) }
  samples = List.filled_by(8, _ => i16(rng.between(-8, 8)))
  expect_least_error(book, samples, plain.least_expected_error(book, samples))
}

test "flat tables and extreme samples are encoded" {
  var rng = random.new(1)
  layout = Layout { shape_size: 16, shapes_per_frame: 2, shape_bits: 2, gain_bits: 4 }
  error_rate: ErrorRate = each(0.0, 1e-300, 1e-42, 0.5)
  var book = fixtures.any_book(layout, edit rng, error_rate)
  book.gains[1..].fill(each(0, 65_535))
  book.gains[0] = 0
  book.shapes.fill([each(0, -32_768); 16])
  samples = List.filled(32, i16(each(0, -32_768, 32_767)))
  expect Encoder.new(book).encode(samples).size == 1
}

test "a recording is its frames in order, with silence after its end" {
  var rng = random.new(1)
  encoder = Encoder.new(fixtures.any_book(Layout {}, edit rng))
  var audio = List.filled_by(each(0, 1, 39, 40, 41, 120), _ => i16(rng.between(-9000, 9000)))
  frames = encoder.encode(audio)
  audio.grow_to(audio.size.round_up(40), 0)
  var expected = List<u8>(), frame = [u8(0); 6]
  for samples in audio.chunks(40) {
    encoder.encode_frame(samples, edit frame)
    expected.extend(frame)
  }

  expect frames == expected
}

// These are all the moves that `relabel` could make, and more.
test "an ordinary codebook sounds the same however its labels are shuffled" (seed: u32) {
  var rng = random.new(seed)
  layout = fixtures.any_layout(edit rng)
  book = if rng.chance(0.5) {
    fixtures.tied_book(layout, edit rng)
  } else {
    fixtures.any_book(layout, edit rng)
  }

  var shuffled = copy book
  rng.shuffle(edit shuffled.gains)
  rng.shuffle(edit shuffled.shapes[1..])
  audio = fixtures.tied_audio(layout, edit rng) + any_samples(layout.samples_per_frame(), edit rng)
  expect on_clear_link(shuffled, audio) == on_clear_link(book, audio)
}

// These two are equally far from silence, but a half rounds up, so only one of them is silent.
test "a tie between shapes isn't settled by their labels" {
  layout = Layout { shape_size: 1, shapes_per_frame: 1, shape_bits: 2, gain_bits: 6 }
  half: i16 = each(2048, -2048)
  shapes = [i16(8192), half, -half, 8192].map(point => [point; 16])
  book = Codebook { layout, error_rate: 0.0, gains: List.filled(64, u16(1)), shapes }
  expect on_clear_link(book, [0]) == [0]
}
