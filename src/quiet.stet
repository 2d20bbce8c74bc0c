// Calculates how loud a codebook plays a quiet channel under static.
//
// A quiet channel is silence or faint hiss, which the training audio needn't have. Static hits a
// block's two labels independently, so the mean energy of what's heard is the product of the two
// tables' mean energies.

import random
import ./channel { ErrorRate }
import ./codebook { Codebook }
import ./encoder { Encoder }
import ./layout { Layout }
import ./moments

const loudest_peak = 8
const frames_per_hiss = 256

// Samples that are drawn evenly from -peak to peak. A peak of 0 gives silence.
fn hiss(layout: Layout, peak: Size) -> List<i16> {
  var rng = random.new(peak)
  List.filled_by(frames_per_hiss * layout.samples_per_frame(), _ => i16(rng.between(-peak, peak)))
}

// For the hiss of each peak, the mean square of the samples that are heard.
pub type Powers = [F64; loudest_peak + 1]

pub fn powers(book: Codebook, error_rate: ErrorRate) -> Powers {
  layout = book.layout
  encoder = Encoder.new(book)
  gains_heard = moments.after_static(moments.gain_vectors(book), error_rate).energies
  shapes_heard = moments.after_static(moments.shape_vectors(book), error_rate).energies
  var means: Powers = [0.0; loudest_peak + 1]
  for peak in 0..=loudest_peak {
    audio = hiss(layout, peak)
    for samples in audio.chunks(layout.samples_per_frame()) {
      labels = encoder.best_labels(samples)
      for shape in labels.shapes[..layout.shapes_per_frame] {
        means[peak] += gains_heard[labels.gain] * shapes_heard[shape] / F64(audio.size)
      }
    }
  }

  means
}

pub fn is_louder(heard: Powers, limits: Powers) -> Bool {
  claim result == any peak in 0..heard.size { heard[peak] > limits[peak] }

  for peak, power in heard {
    if power > limits[peak] { return true }
  }

  false
}
