// Calculates how loud a codebook plays a quiet channel under static.
//
// A quiet channel is silence, a slight offset or faint noise, which the training audio needn't
// have. Static hits a block's two labels independently, so the mean energy of what's heard is the
// product of the two tables' mean energies.

import math { pi }
import parallel
import random
import ./channel { ErrorRate, average_over_flips }
import ./codebook { Codebook }
import ./encoder { Encoder }
import ./labeling { Labeling }
import ./layout { Labels, Layout }
import ./moments { dot }
import ./survey { Usage }

// Each of these has a limit of its own. A noise's samples reach its peak on both sides of zero.
type Sound =
  | steady(i16)        // silence, or a muted microphone's offset
  | hiss(Size)         // white noise, drawn evenly
  | flicker(i16, i16)  // noise between two levels, as on an idle line
  | rumble(Size, F64)  // low noise, whose samples each keep this much of the one before
  | drift(i16)         // hiss on an offset that rises from this level to the next
  | sweep(Size)        // a tone that rises from a hum to the highest pitch

// Between them, these have every offset from -8 to 8.
const drifts: List<Sound> = List.filled_by(16, at => Sound.drift(i16(at - 8)))

// A quiet channel goes up to 8. A little more takes in the louder gains that its noise only seldom
// picks.
const sounds: List<Sound> = List.filled_by(17, at => Sound.steady(i16(at - 8)))
  + List.filled_by(10, at => Sound.hiss(at + 1))
  + [Sound.flicker(-1, 0), :flicker(0, 1), :flicker(-8, 8), :flicker(-10, 10)]
  + [Sound.rumble(2, 0.9), :rumble(5, 0.9), :rumble(10, 0.7), :rumble(10, 0.95)]
  + [Sound.sweep(5), :sweep(10)]
  + drifts

const sound_count = 53
claim sounds.size == sound_count

const frames_per_sound = 256

fn Sound.samples(self, layout: Layout) -> List<i16> {
  size = frames_per_sound * layout.samples_per_frame()
  var rng = random.new(1)
  match self {
    :steady(level) => List.filled(layout.samples_per_frame(), level)
    :hiss(peak) => List.filled_by(size, _ => i16(rng.between(-peak, peak)))
    :flicker(low, high) => List.filled_by(size, _ => if rng.chance(0.5) { low } else { high })
    :rumble(peak, kept) => {
      var value = 0.0
      List.filled_by(size, _ => {
        value = kept * value + (1.0 - kept * kept).sqrt() * rng.normal()
        scaled(value, peak)
      })
    }
    :drift(low) => drifting(low, layout, edit rng)
    :sweep(peak) => List.filled_by(size, at => {
      scaled((pi / 4.0 * F64(size) * (F64(at) / F64(size)).powi(4)).sin(), peak)
    })
  }
}

// How far a drift's hiss goes to each side, frame by frame. At 0.5 it flickers between two levels.
const drift_spreads = [0.5, 0.5, 0.5, 0.7, 1.0, 1.5, 2.5, 4.0]

// The more entries there are, the more frames it takes to come across all those that it can pick.
fn drifting(low: i16, layout: Layout, edit rng: random.Rng) -> List<i16> {
  frames = max(32, max(layout.gain_count(), layout.shape_count()))
  size = frames * layout.samples_per_frame()
  List.filled_by(size, at => {
    spread = drift_spreads[at / layout.samples_per_frame() % drift_spreads.size]
    value = F64(low) + F64(at) / F64(size) + spread * (2.0 * rng.float() - 1.0)
    i16(value.round().to_int_clamped(-8, 8))
  })
}

// Frames of what a muted microphone sends. Noise that's always at its peak stands in for the rarest
// frames of other hiss, since it pulls the encoder furthest from its choice for silence.
pub fn muted_frames(layout: Layout) -> List<List<i16>> {
  muted = List.filled_by(17, at => Sound.steady(i16(at - 8)))
    + [Sound.hiss(2), :hiss(8), :flicker(-8, 8), :rumble(8, 0.9)]
  audio = muted.flat_map(sound => sound.samples(layout))
  audio.chunks(layout.samples_per_frame()).map(frame => copy frame)
}

// Hiss on every offset that a muted microphone may have.
pub fn offset_hiss(layout: Layout) -> List<i16> { drifts.flat_map(sound => sound.samples(layout)) }

// Takes 1 to the peak, and clips there.
fn scaled(value: F64, peak: Size) -> i16 {
  i16((F64(peak) * value).round().to_int_clamped(-peak, peak))
}

// How much a sound counts in judging swaps. The fainter hisses count for more, and silence most,
// since they're sent with so few labels that one bad neighbor is heard again and again.
fn Sound.weight(self) -> F64 {
  match self {
    :steady(level) => if level == 0 { 1.0 } else { 0.05 }
    :hiss(peak) => 1.0 / F64(peak + 1)
    :drift(_) => 0.004
    :flicker(_, _) | :rumble(_, _) | :sweep(_) => 0.15
  }
}

// For each sound, the mean square of the samples that are heard.
pub type Powers = [F64; sound_count]

const no_power: Powers = [0.0; sound_count]

pub fn powers(book: Codebook, error_rate: ErrorRate) -> Powers { Sent.of(book).powers(error_rate) }

// Many swaps leave a power exactly as it was, but change the order of its sums. So a rise of this
// share of a limit is put down to rounding.
const rounding = 1e-10

pub fn is_louder(heard: Powers, limits: Powers) -> Bool {
  claim result == any at in 0..heard.size {
    heard[at] > limits[at] and heard[at] - limits[at] > 1e-10 * limits[at]
  }

  for at, limit in limits {
    if heard[at] > limit and heard[at] - limit > rounding * limit { return true }
  }

  false
}

// What a quiet channel asks of one table, while the other stays as it is. For each entry it has its
// energy, and the power that each sound gets from every unit of energy that's heard in its place.
pub type Exposure { energies: List<F64>, shares: List<Powers>, picked_share: F64 }

fn Exposure.new<n>(entries: [[F64; n]], picked_share: F64 = rare_share) -> Exposure {
  Exposure {
    picked_share,
    energies: entries.map(entry => dot(entry, entry)),
    shares: List.filled(entries.size, no_power),
  }
}

// The powers if the table had its entries in this order, and the encoder picked the same ones.
pub fn Exposure.powers(self, entries: [u8], error_rate: ErrorRate) -> Powers {
  var heard = entries.map(entry => [@energies[entry]]), totals = no_power
  average_over_flips(edit heard, error_rate)
  for label, entry in entries {
    for at, share in @shares[entry] { totals[at] += share * heard[label][0] }
  }

  totals
}

// For each sound, how many times its usual weight it has.
pub type Emphasis = [F64; sound_count]

pub const no_emphasis: Emphasis = [1.0; sound_count]

// Other noise now and then picks an entry that these sounds didn't. So every entry with up to twice
// the energy of a picked one gets this much of the total as well, which keeps it away from the
// loudest.
const rare_share = 2e-5

// A gain that's picked at all gets this much instead. A microphone's offset stays put, so it may be
// sent all the time with a gain that a drift picks only in passing, times a faint shape.
const picked_gain_share = 5e-3

// Adds the quiet channel to the audio's usages. All that's heard on it counts as error, and a power
// of 1 adds `weight`, times the emphasis on its sound.
pub fn Exposure.added_to<n>(
  self,
  take usages: List<Usage<n>>,
  weight: F64,
  emphasis: Emphasis = no_emphasis,
) -> List<Usage<n>> {
  shares = @shares.map(by_sound => mixed(by_sound, emphasis))
  var total = 0.0, loudest = 0.0
  for entry, share in shares {
    total += share
    if share > 0.0 { loudest = max(loudest, @energies[entry]) }
  }

  for entry, share in shares {
    if @energies[entry] <= 2.0 * loudest {
      added = if share > 0.0 { @picked_share } else { rare_share }
      usages[entry].weight += weight * (share + added * total)
    }
  }

  usages
}

// The weighted mean over the sounds.
fn mixed(shares: Powers, emphasis: Emphasis) -> F64 {
  var total = 0.0, parts = 0.0
  for at, sound in sounds {
    total += emphasis[at] * sound.weight() * shares[at]
    parts += sound.weight()
  }

  total / parts
}

pub data Quiet { gains: Exposure, shapes: Exposure }

pub fn Quiet.of(book: Codebook, error_rate: ErrorRate) -> Quiet { Sent.of(book).under(error_rate) }

// The labels of each sound's frames, which are the same whatever static they then meet.
pub type Sent { book: Codebook, labels: List<List<Labels>> }

pub fn Sent.of(book: Codebook) -> Sent {
  (size, encoder) = (book.layout.samples_per_frame(), Encoder.new(book))
  labels = parallel.map(sounds, sound => {
    sound.samples(book.layout).chunks(size).map(frame => encoder.best_labels(frame))
  })

  Sent { book, labels }
}

pub fn Sent.powers(self, error_rate: ErrorRate) -> Powers {
  @under(error_rate).gains.powers(Labeling.new(@book.gains.size).entries, error_rate)
}

fn Sent.under(self, error_rate: ErrorRate) -> Quiet {
  layout = @book.layout
  (gains, shapes) = (moments.gain_vectors(@book), moments.shape_vectors(@book))
  var quiet = Quiet { gains: Exposure.new(gains, picked_gain_share), shapes: Exposure.new(shapes) }
  gains_heard = moments.after_static(gains, error_rate).energies
  shapes_heard = moments.after_static(shapes, error_rate).energies
  for at, frames in @labels {
    size = F64(frames.size * layout.samples_per_frame())
    for labels in frames {
      for shape in labels.shapes[..layout.shapes_per_frame] {
        quiet.gains.shares[labels.gain][at] += shapes_heard[shape] / size
        quiet.shapes.shares[shape][at] += gains_heard[labels.gain] / size
      }
    }
  }

  quiet
}
