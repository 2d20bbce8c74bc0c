// Calculates how loud a codebook plays a quiet channel's sounds under static.
//
// That takes three steps, and `powers` takes them all. Encoding is the slow one, so a caller that
// tries many rates or many orders of a table keeps the step that those don't change.
//
//   1. `EncodedSounds` has the labels that the sounds are sent with. They're the same at any rate.
//   2. At one rate, those give each table an `Exposure`. It's the same for any order of that table.
//   3. In one order, either table's exposure gives the `Powers`.
//
// Static hits a block's two labels independently, so the mean energy of what's heard is the product
// of the two tables' mean energies.

import parallel
import ./channel { ErrorRate, average_over_flips }
import ./codebook { Codebook }
import ./encoder { Encoder }
import ./labeling { Labeling }
import ./layout { Labels }
import ./moments { dot }
import ./quiet { sound_count, sounds }

// For each sound, the mean square of the samples that are heard.
pub type Powers = [F64; sound_count]

const no_power: Powers = [0.0; sound_count]

pub fn powers(book: Codebook, error_rate: ErrorRate) -> Powers {
  EncodedSounds.of(book).heard_at(error_rate)
}

// Many swaps leave a power exactly as it was, but change the order of its sums. So a rise of this
// share of a limit is put down to rounding.
const rounding = 1e-10

pub fn is_louder(heard: Powers, limits: Powers) -> Bool {
  claim result == any at in 0..heard.size {
    heard[at] > limits[at] and heard[at] - limits[at] > 1e-10 * limits[at]
  }

  for at, limit in limits {
    if heard[at] > limit and heard[at] - limit > rounding * limit { return true }
  }

  false
}

// The labels of each sound's frames.
pub type EncodedSounds { book: Codebook, labels: List<List<Labels>> }

pub fn EncodedSounds.of(book: Codebook) -> EncodedSounds {
  (size, encoder) = (book.layout.samples_per_frame(), Encoder.new(book))
  labels = parallel.map(sounds, sound => {
    sound.samples(book.layout).chunks(size).map(frame => encoder.best_labels(frame))
  })

  EncodedSounds { book, labels }
}

// The powers at this rate, with the tables as they are.
pub fn EncodedSounds.heard_at(self, error_rate: ErrorRate) -> Powers {
  @exposures(error_rate).gains.heard_in_order(Labeling.new(@book.gains.size).entries, error_rate)
}

pub data Exposures { gains: Exposure, shapes: Exposure }

pub fn EncodedSounds.exposures(self, error_rate: ErrorRate) -> Exposures {
  layout = @book.layout
  (gains, shapes) = (moments.gain_vectors(@book), moments.shape_vectors(@book))
  var exposures = Exposures { gains: Exposure.new(gains), shapes: Exposure.new(shapes) }
  gains_heard = moments.after_static(gains, error_rate).energies
  shapes_heard = moments.after_static(shapes, error_rate).energies
  for at, frames in @labels {
    size = F64(frames.size * layout.samples_per_frame())
    for labels in frames {
      for shape in labels.shapes[..layout.shapes_per_frame] {
        exposures.gains.shares[labels.gain][at] += shapes_heard[shape] / size
        exposures.shapes.shares[shape][at] += gains_heard[labels.gain] / size
      }
    }
  }

  exposures
}

// What a quiet channel asks of one table, while the other stays as it is. For each entry it has its
// energy, and the power that each sound gets from every unit of energy that's heard in its place.
pub data Exposure { energies: List<F64>, shares: List<Powers> }

// It starts with no sound sent.
pub fn Exposure.new<n>(entries: [[F64; n]]) -> Exposure {
  Exposure {
    energies: entries.map(entry => dot(entry, entry)),
    shares: List.filled(entries.size, no_power),
  }
}

// The powers if the table had its entries in this order, and the encoder picked the same ones.
pub fn Exposure.heard_in_order(self, entries: [u8], error_rate: ErrorRate) -> Powers {
  var heard = entries.map(entry => [@energies[entry]]), totals = no_power
  average_over_flips(edit heard, error_rate)
  for label, entry in entries {
    for at, share in @shares[entry] { totals[at] += share * heard[label][0] }
  }

  totals
}
