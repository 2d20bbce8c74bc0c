import ./fixtures
import ./layout { Layout }

// A segment at each of the levels.
fn segments(levels: [i16]) -> List<i16> { levels.flat_map(level => List.filled(160, level)) }

test "an error of a tenth is 20 dB" {
  expect Quality.of([1000, -1000], [1100, -900]) == Quality { snr: 20.0, segmental_snr: 20.0 }
}

test "quiet segments count as much as loud ones, and pauses don't count" {
  quality = Quality.of(segments([10_000, 100, 0]), segments([9000, 0, 5]))
  expect quality.segmental_snr == 10.0
  expect 19.9 < quality.snr < 20.0
}

test "perfect copies and silence have a score" {
  expect Quality.of([500], [500]) == Quality { snr: F64.infinity(), segmental_snr: 35.0 }
  expect Quality.of([], []) == Quality { snr: F64.infinity(), segmental_snr: none }
  expect Quality.of([0], [9]) == Quality { snr: -F64.infinity(), segmental_snr: none }
}

test "every codebook meets the same static" {
  var rng = random.new(1)
  book = fixtures.any_book(Layout {}, edit rng)
  other = fixtures.any_book(Layout { shape_size: 3 }, edit rng)
  audio = List.filled_by(1001, _ => i16(rng.between(-9000, 9000)))
  [clear, faded] = compare([book, other, book], audio, [0.0, 0.1], 7) else panic("two rates")
  heard = book.decode(Encoder.new(book).encode(audio))
  expect clear.error_rate == 0.0 and clear.qualities[0] == Quality.of(audio, heard[..1001])
  expect faded.error_rate == 0.1 and faded.qualities[0].snr < clear.qualities[0].snr
  expect faded.qualities[0] == faded.qualities[2] and faded.qualities[0] != faded.qualities[1]
}

test "every way of playing meets the same received bits" {
  var rng = random.new(1)
  book = fixtures.any_book(Layout { shape_bits: 4, gain_bits: 4 }, edit rng)
  audio = List.filled_by(121, _ => i16(rng.between(-9000, 9000)))
  receiver = Receiver.new(book, audio)
  rates: List<ErrorRate> = [0.1, 0.0, 0.5, 0.3]
  var frames = Encoder.new(book).encode(audio), link = random.new(7)
  doubts = noisy_link.add_noise(book.layout, edit frames, rates, edit link)
  expect compare_playing(receiver, audio, rates, 7) == Reception {
    plain: Quality.of(audio, book.decode(frames)[..121]),
    by_frame: Quality.of(audio, receiver.decode(frames, [0.1, 0.0, 0.5, 0.3])[..121]),
    by_bit: Quality.of(audio, receiver.decode(frames, doubts)[..121]),
  }
}
