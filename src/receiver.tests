import random { Rng }
import ./fixtures
import ./layout { Layout }

// Its chances run from the least that's allowed to the most.
fn any_receiver(layout: Layout, edit rng: Rng) -> Receiver {
  kinds = [any_kind(layout, edit rng), any_kind(layout, edit rng)]
  Receiver { book: fixtures.any_book(layout, edit rng), kinds }
}

fn any_kind(layout: Layout, edit rng: Rng) -> Kind {
  Kind {
    share: any_chance(edit rng),
    gains: List<Chance>.filled_by(layout.gain_count(), _ => any_chance(edit rng)),
    shapes: List<Chance>.filled_by(layout.shape_count(), _ => any_chance(edit rng)),
  }
}

fn any_chance(edit rng: Rng) -> Chance {
  if rng.chance(0.1) { 1e-12 } else { 1.0 - 0.999 * rng.float() }
}

fn any_doubts(count: Size, edit rng: Rng) -> List<F64> {
  List.filled_by(
    count,
    _ => [0.0, 0.5, 1e-300, rng.float() / 2.0, rng.float() / 20.0][rng.below(5)],
  )
}

fn with_flip(take frames: List<u8>, bit: Size) -> List<u8> {
  frames[bit / 8] ^= u8(0x80 >> (bit % 8))
  frames
}

// Goes through every frame of one byte that could have been sent, and averages their sounds.
fn slow_average(receiver: Receiver, arrived: u8, doubts: [F64]) -> List<F64> {
  (book, layout) = (receiver.book, receiver.book.layout)
  var total = 0.0, sums = List.filled(layout.samples_per_frame(), 0.0)
  for sent in 0..256 {
    gain = sent >> (8 - layout.gain_bits)
    shapes = List.filled_by(layout.shapes_per_frame, block => {
      (sent >> ((layout.shapes_per_frame - 1 - block) * layout.shape_bits)) % layout.shape_count()
    })

    var weight = 0.0
    for kind in receiver.kinds {
      var often: F64 = kind.share * kind.gains[gain]
      for shape in shapes { often *= kind.shapes[shape] }
      weight += often
    }

    for bit, doubt in doubts {
      weight *= if (sent ^ arrived) & (0x80 >> bit) == 0 { 1.0 - doubt } else { doubt }
    }

    total += weight
    for at, edit sum in sums {
      point = book.shapes[shapes[at / layout.shape_size]][at % layout.shape_size]
      sum += weight * F64(book.gains[gain]) * F64(point) / 4096.0
    }
  }

  sums.map(sum => (sum / total).clamp(-32_768.0, 32_767.0))
}

test "a frame plays as the average of all that could have been sent" (arrived: u8, seed: u32) {
  var rng = random.new(seed)
  shapes_per_frame = rng.between(1, 7)
  shape_bits = rng.between(1, 7 / shapes_per_frame)
  gain_bits = 8 - shapes_per_frame * shape_bits
  layout = Layout { shape_size: rng.between(1, 16), shapes_per_frame, shape_bits, gain_bits }
  receiver = any_receiver(layout, edit rng)
  var doubts = any_doubts(8, edit rng)
  doubts[rng.below(8)] = 0.4 * rng.float()
  heard = receiver.decode([arrived], doubts)
  expect heard.size == layout.samples_per_frame()
  for at, mean in slow_average(receiver, arrived, doubts) {
    expect F64(heard[at]).is_near(mean, 0.500_001)
  }
}

test "no doubt plays as plain decoding does, and total doubt as silence" (seed: u32) {
  var rng = random.new(seed)
  layout = fixtures.any_layout(edit rng)
  receiver = any_receiver(layout, edit rng)
  frames = rng.bytes(3 * layout.bytes_per_frame())
  for count in [3, 8 * frames.size] {
    expect receiver.decode(frames, List.filled(count, 0.0)) == receiver.book.decode(frames)
    expect receiver.decode(frames, List.filled(count, 0.5))
      == List.filled(3 * layout.samples_per_frame(), i16(0))
  }
}

test "one unknown bit plays between its two sounds, whichever arrived" (seed: u32) {
  var rng = random.new(seed)
  layout = fixtures.any_layout(edit rng)
  receiver = any_receiver(layout, edit rng)
  frame = rng.bytes(layout.bytes_per_frame())
  bit = rng.below(8 * frame.size)
  doubts = List.filled_by(8 * frame.size, at => if at == bit { 0.5 } else { 0.0 })
  heard = receiver.decode(frame, doubts)
  (a, b) = (receiver.book.decode(frame), receiver.book.decode(with_flip(frame, bit)))
  for at, sample in heard {
    expect Int(min(a[at], b[at])) - 1 <= sample <= Int(max(a[at], b[at])) + 1
  }

  expect receiver.decode(with_flip(frame, bit), doubts) == heard
}

test "the values of unknown bits make no difference, whatever the other doubts" (seed: u32) {
  var rng = random.new(seed)
  layout = fixtures.any_layout(edit rng)
  receiver = any_receiver(layout, edit rng)
  var frame = rng.bytes(layout.bytes_per_frame())
  doubts = any_doubts(8 * frame.size, edit rng)
  heard = receiver.decode(frame, doubts)
  for bit, doubt in doubts {
    if doubt == 0.5 { frame = with_flip(frame, bit) }
  }

  expect receiver.decode(frame, doubts) == heard
}

test "one doubt for a frame plays as that doubt for each of its bits" (seed: u32) {
  var rng = random.new(seed)
  layout = fixtures.any_layout(edit rng)
  receiver = any_receiver(layout, edit rng)
  frames = rng.bytes(2 * layout.bytes_per_frame())
  doubts = [0.1] + any_doubts(1, edit rng)
  by_bit = doubts.flat_map(doubt => List.filled(8 * layout.bytes_per_frame(), doubt))
  expect receiver.decode(frames, doubts) == receiver.decode(frames, by_bit)
}

test "each frame of a recording plays as it does alone, whatever the buffer held" (seed: u32) {
  var rng = random.new(seed)
  layout = fixtures.any_layout(edit rng)
  receiver = any_receiver(layout, edit rng)
  size = layout.bytes_per_frame()
  doubts_each = if rng.chance(0.5) { 1 } else { 8 * size }
  (frames, doubts) = (rng.bytes(3 * size), any_doubts(3 * doubts_each, edit rng))
  heard = receiver.decode(frames, doubts)
  var samples = List.filled(layout.samples_per_frame(), i16(999))
  for number in reverse 0..3 {
    receiver.decode_frame(
      frames.chunk(number, size),
      doubts.chunk(number, doubts_each),
      edit samples,
    )
    expect samples == heard.chunk(number, samples.size)
  }
}

test "the unlikeliest frame of the largest layout still plays its sound" {
  layout = Layout { shape_size: 16, shapes_per_frame: 16 }
  rare = List<Chance>.filled(256, 1e-12)
  kind = Kind { share: 1e-12, gains: rare, shapes: rare }
  book = Codebook {
    layout,
    error_rate: 0.0,
    gains: List.filled(256, u16(1000)),
    shapes: List.filled(256, [i16(2048); 16]),
  }

  heard = Receiver { book, kinds: [kind, kind] }.decode([0; 17], [each(5e-324, 0.1, 0.499)])
  expect heard == List.filled(256, i16(500))
}

test "the wrong number of doubts is refused, and so is a partial frame" {
  var rng = random.new(1), samples = [i16(7); 40]
  receiver = any_receiver(Layout {}, edit rng)
  count = each(0, 1, 3, 12, 48, 49, 95, 97)
  expect receiver.decode([0; 12], List.filled(count, 0.1)) fails BadDoubts.wrong_count(count)
  expect receiver.decode_frame(
    [0; 6],
    List.filled(each(0, 2, 47, 96), 0.1),
    edit samples,
  ) fails :wrong_count(_)
  expect samples == [i16(7); 40]
  expect receiver.decode([0; 8], List.filled(64, 0.1)) fails PartialFrame { extra_bytes: 2 }
  expect receiver.decode([], []) == []
}

test "a doubt that's out of range is refused" {
  var rng = random.new(1), samples = [i16(7); 40], doubts = [0.1; 48]
  receiver = any_receiver(Layout {}, edit rng)
  doubts[47] = each(-5e-324, 0.500_000_000_000_000_1, 1.0, F64.infinity(), F64.nan())
  expect receiver.decode([0; 6], doubts) fails BadDoubts.out_of_range(47)
  expect receiver.decode([0; 12], doubts[46..]) fails BadDoubts.out_of_range(1)
  expect receiver.decode_frame([0; 6], doubts, edit samples) fails :out_of_range(47)
  expect samples == [i16(7); 40]
}

test "audio with nothing to learn from is refused" {
  var rng = random.new(1)
  audio = List.filled(each(0, 80), i16(0)) + List.filled(each(0, 39), i16(900))
  expect Receiver.new(fixtures.any_book(Layout {}, edit rng), audio) fails NoSound {}
}

test "a saved receiver loads as it was" (seed: u32) {
  var rng = random.new(seed)
  receiver = any_receiver(fixtures.any_layout(edit rng), edit rng)
  expect Receiver.from_bytes(receiver.book, receiver.to_bytes()) == receiver
}

const small = Layout { shape_size: 2, shapes_per_frame: 3, shape_bits: 2, gain_bits: 2 }

test "a saved receiver that's cut short or changed anywhere is refused" {
  var rng = random.new(1)
  receiver = any_receiver(small, edit rng)
  var saved = receiver.to_bytes()
  for at in 0..saved.size {
    expect Receiver.from_bytes(receiver.book, saved[..at]) fails :damaged
    saved[at] ^= 1
    expect Receiver.from_bytes(receiver.book, saved) fails :damaged
    saved[at] ^= 1
  }

  expect Receiver.from_bytes(receiver.book, saved + [0]) fails :damaged
  expect Receiver.from_bytes(receiver.book, receiver.book.to_bytes()) fails :damaged
  expect Codebook.from_bytes(saved) fails codebook.BadCodebook {}
}

test "a saved receiver is refused with any other codebook" {
  var rng = random.new(1)
  receiver = any_receiver(small, edit rng)
  book = receiver.book
  other = each(
    Codebook { ..book, gains: book.gains.reversed() },
    Codebook { ..book, shapes: book.shapes.reversed() },
    Codebook { ..book, error_rate: 0.02 },
    Codebook { ..book, layout: Layout { ..small, shape_size: 3 } },
    fixtures.any_book(Layout {}, edit rng),
  )

  expect Receiver.from_bytes(other, receiver.to_bytes()) fails :other_codebook
}

// These have a receiver's fields, and none of its rules.
data LooseKind {
  share: F64 = 0.5,
  gains: List<F64> = [0.25, 0.25, 0.25, 0.25],
  shapes: List<F64> = [0.25, 0.25, 0.25, 0.25],
}

data LooseReceiver is Bytes { book: Codebook, kinds: [LooseKind; 2] }

fn load(book: Codebook, kinds: [LooseKind; 2]) -> Receiver {
  Receiver.from_bytes(book, with_checksum(bytes.encode(LooseReceiver { book, kinds })))
}

test "an impossible receiver is refused, even with a good checksum" {
  var rng = random.new(1)
  (book, good) = (fixtures.any_book(small, edit rng), LooseKind {})
  expect load(book, [good, good]).book == book
  bad = each(
    LooseKind { share: 0.0 },
    LooseKind { share: F64.nan() },
    LooseKind { gains: [1.0] },
    LooseKind { gains: [1.0, 0.0, 0.0, 0.0] },
    LooseKind { shapes: [] },
    LooseKind { shapes: [0.25, 0.25, 0.25, F64.infinity()] },
  )

  expect load(book, [bad, good]) fails :damaged
  expect load(book, [good, bad]) fails :damaged
}
