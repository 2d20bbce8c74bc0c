import random
import ./fixtures { on_clear_link }
import ./layout { Layout }
import ./plain
import ./waveform { loudness }

fn expect_silent_idle_line(moved: Codebook, book: Codebook, idle_byte: u8) {
  line = List.filled(3 * book.layout.bytes_per_frame(), idle_byte)
  zeros = List.filled(3 * book.layout.samples_per_frame(), i16(0))
  expect moved.decode(line) == on_clear_link(book, zeros)
  expect moved.layout == book.layout and moved.error_rate == book.error_rate
  expect moved.gains.sorted() == book.gains.sorted()
  expect moved.shapes.sorted_by(shape => shape[..]) == book.shapes.sorted_by(shape => shape[..])
}

fn expected_error(book: Codebook, samples: [i16]) -> F64 {
  plain.expected_error(book, samples, Encoder.new(book).encode(samples))
}

test "an idle line plays as silence did, and static does no more damage than it did" (seed: u32) {
  set_time_limit(120s)
  var rng = random.new(seed)
  layout = fixtures.any_layout(edit rng, 4)
  book = fixtures.any_book(layout, edit rng, 0.001 + 0.3 * rng.float())
  idle_byte = if rng.chance(0.5) { u8(0x00) } else { 0xff }
  moved = silenced(book, idle_byte)
  expect_silent_idle_line(moved, book, idle_byte)
  expect silenced(moved, idle_byte) == moved
  for peak in [0, 8, 3000] {
    samples = List.filled_by(layout.samples_per_frame(), _ => i16(rng.between(-peak, peak)))
    expect expected_error(moved, samples) <= 1.000001 * expected_error(book, samples)
  }
}

// Some gains are 0, so that many frames play as silence on a clear link, whatever their shapes.
fn book_with_silent_gains(edit rng: random.Rng) -> Codebook {
  error_rate: ErrorRate = if rng.chance(0.5) { 0.0 } else { 0.1 * rng.float().powi(3) }
  var book = fixtures.any_book(fixtures.any_layout(edit rng, 3), edit rng, error_rate)
  for _ in 0..rng.between(1, 3) { book.gains[rng.below(book.gains.size)] = 0 }
  book
}

test "an idle line stays about as quiet as silence was, under static and with doubts" (seed: u32) {
  set_time_limit(120s)
  expect_near_silence(seed)
}

test "an idle line stays quiet through a receiver whose audio is sent with labels like it" {
  expect_near_silence(each(180, 2791, 2936, 655_373))
}

fn expect_near_silence(seed: u32) {
  var rng = random.new(seed)
  book = book_with_silent_gains(edit rng)
  idle_byte = if rng.chance(0.5) { u8(0x00) } else { 0xff }
  moved = silenced(book, idle_byte) catch :would_damage {
    expect book.error_rate == 0.0
    return
  }

  zeros = List.filled(book.layout.samples_per_frame(), i16(0))
  idle = List.filled(book.layout.bytes_per_frame(), idle_byte)
  power =
    plain.expected_error(Codebook { ..moved, error_rate: 0.02 }, zeros, idle) / F64(zeros.size)
  expect power <= 1.000001 * max(4.0 * plain.power_heard(book, zeros, 0.02), 64.0)

  audio = List
    .filled_by(50, _ => 1 << rng.between(4, 14))
    .flat_map(peak => { zeros.map(_ => i16(rng.between(-peak, peak))) })

  silence = Receiver.new(book, audio).decode(Encoder.new(book).encode(zeros), [0.02])
  expect loudness(Receiver.new(moved, audio).decode(idle, [0.02]))
    <= max(2.0 * loudness(silence), 8.0)
}

// A frame is one byte, and one sample. Each shape is a little louder than the one before.
fn with_gains(gains: [u16], error_rate: ErrorRate = 0.0) -> Codebook {
  gain_bits = gains.size.trailing_zeros()
  layout = Layout { shape_size: 1, shapes_per_frame: 1, shape_bits: 8 - gain_bits, gain_bits }
  shapes = List.filled_by(layout.shape_count(), label => [i16(4096 + 16 * label); 16])
  Codebook { layout, error_rate, gains, shapes }
}

test "no idle byte but 00 and FF is accepted, even if it plays as silence already" {
  idle_byte = u8(each(1..255))
  expect silenced(with_gains([0, 0]), idle_byte) fails IdleRefused.bad_byte(idle_byte)
}

expect "{IdleRefused.bad_byte(0x5a)}" == "the idle byte must be 00 or FF, not 5A"

test "a codebook whose idle line plays as silence is unchanged, though its labels are others" {
  book = with_gains([0, 10, 100, 0])
  expect silenced(book, each(0x00, 0xff)) == book
}

test "a codebook isn't unchanged if its idle line only plays as silence on a clear link" {
  var book = with_gains([0, 10, 100, 0])
  book.shapes[63].fill(32_767)
  expect book.decode([0xff]) == [0] and silenced(book, 0xff) != book
}

test "at a gain of 0, the idle line gets a faint shape if the last one is loud" {
  var book = with_gains([0, 100, 200, 300])
  book.shapes[63].fill(32_767)
  shapes = silenced(book, 0xff).shapes
  expect shapes[0][0] < 5120 and shapes[63][0] < 5120
}

test "the shapes stay where they are if silence has a gain of 0, and move if it hasn't" {
  book = with_gains([0, 10, 100, 1000])
  expect silenced(book, 0xff) == Codebook { ..book, gains: [1000, 100, 10, 0] }

  humming = with_gains([5, 10, 100, 1000])
  expect silenced(humming, 0xff).shapes == humming.shapes.reversed()
  expect silenced(humming, 0xff).decode([0xff]) == [5]
}

// At that rate every label fits alike, and the encoder sends the first.
test "a codebook for 50% is refused if a muted microphone would whine on a clear link" {
  expect silenced(with_gains([0, 1000], 0.5), 0xff) fails :would_damage

  // The first shape would be half as loud again, so these would play at 10 and at 7.
  expect silenced(with_gains([6, 7], 0.5), 0xff) fails :would_damage
  expect silenced(with_gains([4, 5], 0.5), 0xff).gains == [5, 4]
}

// The second 1 is a flip away from 9,000, and as far as can be from the only 0. So when that's
// last, the second 1 is first, and the encoder sends it.
test "a codebook is refused if faint hiss would crack under static" {
  book = with_gains([0, 1, 2, 3, 4, 5, 9000, 1])
  expect silenced(book, 0xff) fails :would_damage
}

// As after relabeling, the first gain is 0 and a flip from it does little harm. It has spare
// copies.
fn relabeled_gains(edit rng: random.Rng) -> List<u16> {
  var gains = List.filled_by(32, label => {
    u16(rng.between(1, [1, 30, 30_000, 3000, 3000, 3000][u64(label).count_ones()]))
  })

  for label in [0, rng.below(32), 31] { gains[label] = 0 }
  gains
}

test "a quiet channel is at most twice as loud, or 8, at any rate from 0.1% to 10%" (seed: u32) {
  set_time_limit(120s)
  var rng = random.new(seed)
  book = with_gains(relabeled_gains(edit rng))
  inverted = rng.below(32)
  before = Codebook { ..book, gains: List.filled_by(32, label => book.gains[label ^ inverted]) }
  after = silenced(before, if rng.chance(0.5) { u8(0x00) } else { 0xff }) catch :would_damage {
    return
  }

  error_rates: List<ErrorRate> = [0.001, 0.1, 0.001 * 100.0.pow(rng.float())]
  for rate in error_rates {
    for level in [i16(0), i16(rng.between(-8, 8))] {
      expect plain.power_heard(after, [level], rate)
        <= 1.000001 * max(4.0 * plain.power_heard(before, [level], rate), 64.0)
    }
  }
}

test "a codebook whose entries tie is refused, or loses nothing on a clear link" (seed: u32) {
  set_time_limit(120s)
  var rng = random.new(seed)
  layout = fixtures.any_layout(edit rng, 3)
  book = fixtures.tied_book(layout, edit rng)
  idle_byte = if rng.chance(0.5) { u8(0x00) } else { 0xff }
  moved = silenced(book, idle_byte) catch :would_damage { return }
  expect_silent_idle_line(moved, book, idle_byte)
  for samples in fixtures.tied_audio(layout, edit rng).chunks(layout.samples_per_frame()) {
    expect expected_error(moved, samples) <= 1.000001 * expected_error(book, samples)
  }

  silence = List.filled(layout.samples_per_frame(), i16(0))
  expect plain.power_heard(moved, silence, 0.02) <= 4.001 * plain.power_heard(book, silence, 0.02)
}

// Silence fits 1 and -1 alike. It's sent as 1 while that's the first shape, and otherwise as -1,
// whose neighbors are the loudest shapes.
test "a codebook is refused if silence would be sent with a shape that cracks under static" {
  var book = with_gains([10, 11, 12, 13])
  book.shapes[31].fill(-4096)
  expect silenced(book, 0xff).decode([0xff]) == [10]

  for bit in 0..6 { book.shapes[31 ^ (1 << bit)].fill(i16(32_767 - bit)) }
  expect silenced(book, 0xff) fails :would_damage
}
