// Calculates how loud a codebook plays a quiet channel under static.
//
// A quiet channel is silence or faint hiss, which the training audio needn't have. Static hits a
// block's two labels independently, so the mean energy of what's heard is the product of the two
// tables' mean energies.

import random
import ./channel { ErrorRate, average_over_flips }
import ./codebook { Codebook }
import ./encoder { Encoder }
import ./labeling { Labeling }
import ./layout { Layout }
import ./moments { dot }
import ./survey { Usage }

// Faint hiss goes up to 8. A little more takes in the louder gains that such hiss only seldom
// picks.
const loudest_peak = 10
const frames_per_hiss = 256

// Samples that are drawn evenly from -peak to peak. A peak of 0 gives silence.
fn hiss(layout: Layout, peak: Size) -> List<i16> {
  var rng = random.new(peak)
  List.filled_by(frames_per_hiss * layout.samples_per_frame(), _ => i16(rng.between(-peak, peak)))
}

// For the hiss of each peak, the mean square of the samples that are heard.
pub type Powers = [F64; loudest_peak + 1]

const no_power: Powers = [0.0; loudest_peak + 1]

pub fn powers(book: Codebook, error_rate: ErrorRate) -> Powers {
  Quiet.of(book, error_rate).gains.powers(Labeling.new(book.gains.size).entries, error_rate)
}

// Many swaps leave a power exactly as it was, but change the order of its sums. So a rise of this
// share of a limit is put down to rounding.
const rounding = 1e-10

pub fn is_louder(heard: Powers, limits: Powers) -> Bool {
  claim result == any at in 0..heard.size {
    heard[at] > limits[at] and heard[at] - limits[at] > 1e-10 * limits[at]
  }

  for at, limit in limits {
    if heard[at] > limit and heard[at] - limit > rounding * limit { return true }
  }

  false
}

// What a quiet channel asks of one table, while the other stays as it is. For each entry it has its
// energy, and the power that each hiss gets from every unit of energy that's heard in its place.
pub type Exposure { energies: List<F64>, shares: List<Powers> }

fn Exposure.new<n>(entries: [[F64; n]]) -> Exposure {
  Exposure {
    energies: entries.map(entry => dot(entry, entry)),
    shares: List.filled(entries.size, no_power),
  }
}

// The powers if the table had its entries in this order, and the encoder picked the same ones.
pub fn Exposure.powers(self, entries: [u8], error_rate: ErrorRate) -> Powers {
  var heard = entries.map(entry => [@energies[entry]]), totals = no_power
  average_over_flips(edit heard, error_rate)
  for label, entry in entries {
    for peak, share in @shares[entry] { totals[peak] += share * heard[label][0] }
  }

  totals
}

// Other hiss now and then picks an entry that this hiss didn't. So every entry with up to twice the
// energy of a picked one gets this much of the total as well, which keeps it away from the loudest.
const rare_share = 2e-5

// Adds the quiet channel to the audio's usages. All that's heard on it counts as error, and a power
// of 1 adds `weight`.
pub fn Exposure.added_to<n>(self, take usages: List<Usage<n>>, weight: F64) -> List<Usage<n>> {
  shares = @shares.map(mixed)
  var total = 0.0, loudest = 0.0
  for entry, share in shares {
    total += share
    if share > 0.0 { loudest = max(loudest, @energies[entry]) }
  }

  for entry, share in shares {
    if @energies[entry] <= 2.0 * loudest {
      usages[entry].weight += weight * (share + rare_share * total)
    }
  }

  usages
}

// The mean over the hisses. The fainter ones count for more, and silence most, since they're sent
// with so few labels that one bad neighbor is heard again and again.
fn mixed(shares: Powers) -> F64 {
  var total = 0.0, parts = 0.0
  for peak, share in shares {
    total += share / F64(peak + 1)
    parts += 1.0 / F64(peak + 1)
  }

  total / parts
}

pub data Quiet { gains: Exposure, shapes: Exposure }

pub fn Quiet.of(book: Codebook, error_rate: ErrorRate) -> Quiet {
  layout = book.layout
  encoder = Encoder.new(book)
  (gains, shapes) = (moments.gain_vectors(book), moments.shape_vectors(book))
  var quiet = Quiet { gains: Exposure.new(gains), shapes: Exposure.new(shapes) }
  gains_heard = moments.after_static(gains, error_rate).energies
  shapes_heard = moments.after_static(shapes, error_rate).energies
  for peak in 0..=loudest_peak {
    audio = hiss(layout, peak)
    for samples in audio.chunks(layout.samples_per_frame()) {
      labels = encoder.best_labels(samples)
      for shape in labels.shapes[..layout.shapes_per_frame] {
        quiet.gains.shares[labels.gain][peak] += shapes_heard[shape] / F64(audio.size)
        quiet.shapes.shares[shape][peak] += gains_heard[labels.gain] / F64(audio.size)
      }
    }
  }

  quiet
}
