// What the programs that check full-size codebooks have in common.

import random
import voicebook { Codebook, Encoder, ErrorRate, Quality, Receiver }
import ../demo/speech

pub data Missed { what: Text }

pub fn check(what: Str, is_met: Bool) {
  Console.print(what)
  if not is_met { fail Missed { what } }
}

pub fn heard(book: Codebook, audio: [i16], error_rate: ErrorRate) -> List<i16> {
  var frames = Encoder.new(book).encode(audio), rng = random.new(1)
  _ = voicebook.add_static(edit frames, error_rate, edit rng)
  book.decode(frames)
}

pub fn rms(samples: [i16]) -> F64 {
  (F64(samples.sum(sample => Int(sample) * sample)) / F64(samples.size)).sqrt()
}

// The root mean square of what's heard.
pub fn loudness(book: Codebook, audio: [i16], error_rate: ErrorRate) -> F64 {
  rms(heard(book, audio, error_rate))
}

pub const minute = 60 * speech.sample_rate

// A minute of samples between -peak and peak.
pub fn hiss(peak: Int) -> List<i16> {
  var rng = random.new(100)
  List.filled_by(minute, _ => i16(rng.between(-peak, peak)))
}

// Replaces the first 300 of every 80,000 samples with a squelch's crash.
pub fn with_crashes(take audio: List<i16>) -> List<i16> {
  var rng = random.new(5)
  for at, edit sample in audio {
    if at % 80_000 < 300 { sample = i16(rng.between(-32_000, 32_000)) }
  }

  audio
}

// The worse of two runs of static, one of which is the demo's.
pub fn snr(book: Codebook, audio: [i16], error_rate: ErrorRate) -> F64 {
  min(
    Quality.of(audio, heard(book, audio, error_rate)).snr,
    voicebook.compare([book], audio, [error_rate])[0].qualities[0].snr,
  )
}

pub fn check_snr(what: Str, measured: F64, least: F64) {
  check("  {what}: {measured.to_fixed(2)} dB, and at least {least.to_fixed(2)}", measured >= least)
}

pub fn is_refused(book: Codebook, saved: [u8]) -> Bool {
  _ = Receiver.from_bytes(book, saved) catch _ { return true }
  false
}
