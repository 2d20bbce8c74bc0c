// What the programs that check full-size codebooks have in common.

import random
import voicebook { Codebook, Encoder, ErrorRate, Quality, Receiver }
import ../demo/speech

pub data Missed { what: Text }

pub fn check(what: Str, is_met: Bool) {
  Console.print(what)
  if not is_met { fail Missed { what } }
}

pub fn heard(book: Codebook, audio: [i16], error_rate: ErrorRate) -> List<i16> {
  var frames = Encoder.new(book).encode(audio), rng = random.new(1)
  _ = voicebook.add_static(edit frames, error_rate, edit rng)
  book.decode(frames)
}

pub fn rms(samples: [i16]) -> F64 {
  (F64(samples.sum(sample => Int(sample) * sample)) / F64(samples.size)).sqrt()
}

// The root mean square of what's heard.
pub fn loudness(book: Codebook, audio: [i16], error_rate: ErrorRate) -> F64 {
  rms(heard(book, audio, error_rate))
}

// The same, on average over all static at that rate.
pub fn expected_loudness(book: Codebook, audio: [i16], error_rate: ErrorRate) -> F64 {
  layout = book.layout
  gains = after_flips(book.gains.map(gain => F64(gain).powi(2)), error_rate)
  energies = book.shapes.map(shape => (rms(shape[..layout.shape_size]) / 4096.0).powi(2))
  shapes = after_flips(energies, error_rate)
  var total = 0.0, blocks = 0
  for frame in Encoder.new(book).encode(audio).chunks(layout.bytes_per_frame()) {
    gain = gains[label_at(frame, 0, layout.gain_bits)]
    for first_bit in layout.gain_bits..8 * frame.size by layout.shape_bits {
      total += gain * shapes[label_at(frame, first_bit, layout.shape_bits)]
      blocks += 1
    }
  }

  (total / F64(blocks)).sqrt()
}

// For each label, the mean of the value that it's received as.
fn after_flips(values: [F64], error_rate: ErrorRate) -> List<F64> {
  bits = values.size.trailing_zeros()
  chances = List.filled_by(bits + 1, flips => {
    error_rate.powi(flips) * (1.0 - error_rate).powi(bits - flips)
  })

  List.filled_by(values.size, sent => {
    var mean = 0.0
    for received, value in values { mean += chances[u64(sent ^ received).count_ones()] * value }
    mean
  })
}

fn label_at(frame: [u8], first_bit: Size, bits: Size) -> Int {
  var label = 0
  for at in first_bit..first_bit + bits {
    label = 2 * label + ((frame[at / 8] >> (7 - at % 8)) & 1)
  }

  label
}

pub const minute = 60 * speech.sample_rate

// A minute of samples between -peak and peak.
pub fn hiss(peak: Int) -> List<i16> {
  var rng = random.new(100)
  List.filled_by(minute, _ => i16(rng.between(-peak, peak)))
}

// A minute of samples from low to high.
pub fn noise(low: Int, high: Int) -> List<i16> {
  var rng = random.new(1)
  List.filled_by(minute, _ => i16(rng.between(low, high)))
}

// Muted microphones, each with its own offset. Half flicker between the two nearest levels, and the
// rest have white or low hiss. None is made by the package's own code for a quiet channel.
pub fn microphones(count: Size, size: Size) -> List<List<i16>> {
  var rng = random.new(2)
  List.filled_by(count, _ => {
    (offset, deviation) = (16.0 * rng.float() - 8.0, 0.1 + 4.0 * rng.float().powi(3))
    if rng.chance(0.5) {
      return List.filled_by(size, _ => i16((offset + rng.float()).floor().to_int_clamped(-8, 8)))
    }

    kept = [0.0, 0.0, 0.6, 0.95][rng.below(4)]
    var value = 0.0
    List.filled_by(size, _ => {
      value = kept * value + (1.0 - kept * kept).sqrt() * rng.normal()
      i16((offset + deviation * value).round().to_int_clamped(-8, 8))
    })
  })
}

// Replaces the first 300 of every 80,000 samples with a squelch's crash.
pub fn with_crashes(take audio: List<i16>) -> List<i16> {
  var rng = random.new(5)
  for at, edit sample in audio {
    if at % 80_000 < 300 { sample = i16(rng.between(-32_000, 32_000)) }
  }

  audio
}

// The worse of two runs of static, one of which is the demo's.
pub fn snr(book: Codebook, audio: [i16], error_rate: ErrorRate) -> F64 {
  min(
    Quality.of(audio, heard(book, audio, error_rate)).snr,
    voicebook.compare([book], audio, [error_rate])[0].qualities[0].snr,
  )
}

pub fn check_snr(what: Str, measured: F64, least: F64) {
  check("  {what}: {measured.to_fixed(2)} dB, and at least {least.to_fixed(2)}", measured >= least)
}

pub fn is_refused(book: Codebook, saved: [u8]) -> Bool {
  _ = Receiver.from_bytes(book, saved) catch _ { return true }
  false
}
