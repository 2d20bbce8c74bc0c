// What a quiet channel is: silence, a slight offset or faint noise, as a muted microphone sends.
// The training audio needn't have any of these.
//
// muting.stet keeps them quiet on a clear link, and quiet_power.stet calculates how loud they are
// under static.

import math { pi }
import random
import ./codebook { Codebook }
import ./encoder { Encoder }
import ./layout { Layout }

// What's heard counts as quiet up to this root mean square.
pub const limit = 8.0

// A frame's worth of zeros.
pub fn silence(layout: Layout) -> List<i16> { List.filled(layout.samples_per_frame(), 0) }

// The frame that the codebook's encoder sends for it.
pub fn encoded_silence(book: Codebook) -> List<u8> {
  Encoder.new(book).encode(silence(book.layout))
}

// Under static, each of these is judged by itself. A noise's samples reach its peak on both sides
// of zero.
pub type Sound =
  | steady(i16)        // silence, or a muted microphone's offset
  | hiss(Size)         // white noise, drawn evenly
  | flicker(i16, i16)  // noise between two levels, as on an idle line
  | rumble(Size, F64)  // low noise, whose samples each keep this much of the one before
  | drift(i16)         // hiss on an offset that rises from this level to the next
  | sweep(Size)        // a tone that rises from a hum to the highest pitch

const steady_levels: List<Sound> = List.filled_by(17, at => Sound.steady(i16(at - 8)))

// Between them, these have every offset from -8 to 8.
const drifts: List<Sound> = List.filled_by(16, at => Sound.drift(i16(at - 8)))

// A quiet channel goes up to 8. A little more takes in the louder gains that its noise only seldom
// picks.
pub const sounds: List<Sound> = steady_levels
  + List.filled_by(10, at => Sound.hiss(at + 1))
  + [Sound.flicker(-1, 0), :flicker(0, 1), :flicker(-8, 8), :flicker(-10, 10)]
  + [Sound.rumble(2, 0.9), :rumble(5, 0.9), :rumble(10, 0.7), :rumble(10, 0.95)]
  + [Sound.sweep(5), :sweep(10)]
  + drifts

pub const sound_count = 53
claim sounds.size == sound_count

const frames_per_sound = 256

pub fn Sound.samples(self, layout: Layout) -> List<i16> {
  size = frames_per_sound * layout.samples_per_frame()
  var rng = random.new(1)
  match self {
    :steady(level) => List.filled(layout.samples_per_frame(), level)
    :hiss(peak) => List.filled_by(size, _ => i16(rng.between(-peak, peak)))
    :flicker(low, high) => List.filled_by(size, _ => if rng.chance(0.5) { low } else { high })
    :rumble(peak, kept) => {
      var value = 0.0
      List.filled_by(size, _ => {
        value = kept * value + (1.0 - kept * kept).sqrt() * rng.normal()
        scaled(value, peak)
      })
    }
    :drift(low) => drifting(low, layout, edit rng)
    :sweep(peak) => List.filled_by(size, at => {
      scaled((pi / 4.0 * F64(size) * (F64(at) / F64(size)).powi(4)).sin(), peak)
    })
  }
}

// How far a drift's hiss goes to each side, frame by frame. At 0.5 it flickers between two levels.
const drift_spreads = [0.5, 0.5, 0.5, 0.7, 1.0, 1.5, 2.5, 4.0]

// The more entries there are, the more frames it takes to come across all those that it can pick.
fn drifting(low: i16, layout: Layout, edit rng: random.Rng) -> List<i16> {
  frames = max(32, max(layout.gain_count(), layout.shape_count()))
  size = frames * layout.samples_per_frame()
  List.filled_by(size, at => {
    spread = drift_spreads[at / layout.samples_per_frame() % drift_spreads.size]
    value = F64(low) + F64(at) / F64(size) + spread * (2.0 * rng.float() - 1.0)
    i16(value.round().to_int_clamped(-8, 8))
  })
}

// Frames of what a muted microphone sends. Noise that's always at its peak stands in for the rarest
// frames of other hiss, since it pulls the encoder furthest from its choice for silence.
pub fn muted_frames(layout: Layout) -> List<List<i16>> {
  muted = steady_levels + [Sound.hiss(2), :hiss(8), :flicker(-8, 8), :rumble(8, 0.9)]
  audio = muted.flat_map(sound => sound.samples(layout))
  audio.chunks(layout.samples_per_frame()).map(frame => copy frame)
}

// A frame at each steady level from -8 to 8.
pub fn steady_offsets(layout: Layout) -> List<i16> {
  steady_levels.flat_map(sound => sound.samples(layout))
}

// Hiss on every offset that a muted microphone may have.
pub fn offset_hiss(layout: Layout) -> List<i16> { drifts.flat_map(sound => sound.samples(layout)) }

// Takes 1 to the peak, and clips there.
fn scaled(value: F64, peak: Size) -> i16 {
  i16((F64(peak) * value).round().to_int_clamped(-peak, peak))
}
