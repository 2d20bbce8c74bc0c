// Measures what's heard, through the package's public calls alone.

import random
import voicebook { Codebook, Encoder, ErrorRate, Quality, Receiver }

pub fn heard(book: Codebook, audio: [i16], error_rate: ErrorRate) -> List<i16> {
  var frames = Encoder.new(book).encode(audio), rng = random.new(1)
  _ = voicebook.add_static(edit frames, error_rate, edit rng)
  book.decode(frames)
}

pub fn rms(samples: [i16]) -> F64 {
  (F64(samples.sum(sample => Int(sample) * sample)) / F64(samples.size)).sqrt()
}

// The root mean square of what's heard.
pub fn loudness(book: Codebook, audio: [i16], error_rate: ErrorRate) -> F64 {
  rms(heard(book, audio, error_rate))
}

// The same, on average over all static at that rate.
pub fn expected_loudness(book: Codebook, audio: [i16], error_rate: ErrorRate) -> F64 {
  layout = book.layout
  gains = after_flips(book.gains.map(gain => F64(gain).powi(2)), error_rate)
  energies = book.shapes.map(shape => (rms(shape[..layout.shape_size]) / 4096.0).powi(2))
  shapes = after_flips(energies, error_rate)
  var total = 0.0, blocks = 0
  for frame in Encoder.new(book).encode(audio).chunks(layout.bytes_per_frame()) {
    gain = gains[label_at(frame, 0, layout.gain_bits)]
    for first_bit in layout.gain_bits..8 * frame.size by layout.shape_bits {
      total += gain * shapes[label_at(frame, first_bit, layout.shape_bits)]
      blocks += 1
    }
  }

  (total / F64(blocks)).sqrt()
}

// For each label, the mean of the value that it's received as.
fn after_flips(values: [F64], error_rate: ErrorRate) -> List<F64> {
  bits = values.size.trailing_zeros()
  chances = List.filled_by(bits + 1, flips => {
    error_rate.powi(flips) * (1.0 - error_rate).powi(bits - flips)
  })

  List.filled_by(values.size, sent => {
    var mean = 0.0
    for received, value in values { mean += chances[u64(sent ^ received).count_ones()] * value }
    mean
  })
}

fn label_at(frame: [u8], first_bit: Size, bits: Size) -> Int {
  var label = 0
  for at in first_bit..first_bit + bits {
    label = 2 * label + ((frame[at / 8] >> (7 - at % 8)) & 1)
  }

  label
}

// The worse of two runs of static, one of which is the demo's.
pub fn snr(book: Codebook, audio: [i16], error_rate: ErrorRate) -> F64 {
  min(
    Quality.of(audio, heard(book, audio, error_rate)).snr,
    voicebook.compare([book], audio, [error_rate])[0].qualities[0].snr,
  )
}

// What the radio gets from the link that reports doubts.
pub data Arrived { frames: List<u8>, doubts: List<F64> }

pub fn sent_over_link(book: Codebook, audio: [i16], rate_of: fn(Size) -> ErrorRate) -> Arrived {
  var frames = Encoder.new(book).encode(audio), rng = random.new(1)
  rates = List<ErrorRate>.filled_by(frames.size / book.layout.bytes_per_frame(), at => rate_of(at))
  doubts = voicebook.add_noise(book.layout, edit frames, rates, edit rng)
  Arrived { frames, doubts }
}

pub fn Arrived.played_by(self, receiver: Receiver) -> List<i16> {
  receiver.decode(@frames, @doubts)
}

// What's heard on a clear link, with this doubt for each frame.
pub fn heard_with_doubt(receiver: Receiver, audio: [i16], doubt: F64) -> List<i16> {
  frames = Encoder.new(receiver.book).encode(audio)
  receiver.decode(frames, List.filled(frames.size / receiver.book.layout.bytes_per_frame(), doubt))
}
