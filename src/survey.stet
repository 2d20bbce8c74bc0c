// Encodes the training audio, and sums up what each label is asked to stand for.

import parallel
import ./channel { ErrorRate, average_over_flips }
import ./codebook { Codebook }
import ./encoder { Encoder }
import ./labeling { Confusion, Labeling, PairWeights }
import ./layout { max_shape_size }
import ./moments { dot, to_vector }
import ./quiet
import ./waveform { loudness }

// The audio that was sent under one label. While the other table stays as it is, the error of
// hearing that audio as the entry e is energy - 2 pull·e + weight |e|².
pub data Usage<n> { energy: F64 = 0.0, pull: [F64; n] = [0.0; n], weight: F64 = 0.0 }

inline fn Usage.add<n>(edit self, energy: F64, pull: [F64; n], pull_scale: F64, weight: F64) {
  @energy += energy
  for i in 0..n { @pull[i] += pull_scale * pull[i] }
  @weight += weight
}

pub fn Usage.error_if_heard_as<n>(self, entry: [F64; n]) -> F64 {
  // Rounding can take a perfect fit just below zero.
  max(@energy - 2.0 * dot(@pull, entry) + @weight * dot(entry, entry), 0.0)
}

// The audio's expected error if the table had its entries in this order.
pub fn expected_error<n>(
  usages: [Usage<n>],
  vectors: [[F64; n]],
  entries: [u8],
  error_rate: ErrorRate,
) -> F64 {
  heard = moments.after_static(entries.map(entry => vectors[entry]), error_rate)
  var error = 0.0
  for label, entry in entries {
    usage = usages[entry]
    error += usage.energy - 2.0 * dot(usage.pull, heard.means[label])
    error += usage.weight * heard.energies[label]
  }

  error
}

// For each label, returns the entry with the least error for all the audio that's received as that
// label, or none if no audio is.
pub fn best_entries<n>(usages: [Usage<n>], error_rate: ErrorRate) -> List<[F64; n]?> {
  var pulls = usages.map(usage => usage.pull), weights = usages.map(usage => [usage.weight])
  average_over_flips(edit pulls, error_rate)
  average_over_flips(edit weights, error_rate)
  List.filled_by(usages.size, label => {
    [weight] = weights[label]
    if weight == 0.0 { return none }
    var entry = pulls[label]
    for edit point in entry { point /= weight }
    entry
  })
}

// The weights that judge swaps in a table with these entries and usages.
pub fn confusion_of<n>(
  entries: [[F64; n]],
  usages: [Usage<n>],
  error_rate: ErrorRate,
) -> Confusion {
  count = entries.size
  chances = channel.flip_chances(count.trailing_zeros(), error_rate)
  Confusion {
    chances: PairWeights.of(count, (sent, received) => chances[sent ^ received]),
    damages: PairWeights.of(
      count,
      (meant, heard) => usages[meant].error_if_heard_as(entries[heard]),
    ),
  }
}

pub data Survey { gains: List<Usage<1>>, shapes: List<Usage<max_shape_size>> }

// A fixed number of parts gives the same sums on any number of cores.
const parts = 16

// The error rate is the link's, which needn't be the one that the codebook's encoder allows for.
pub fn Survey.of(book: Codebook, audio: [i16], error_rate: ErrorRate) -> Survey {
  layout = book.layout
  encoder = Encoder.new(book)
  gains = moments.after_static(moments.gain_vectors(book), error_rate)
  shapes = moments.after_static(moments.shape_vectors(book), error_rate)
  empty = Survey {
    gains: List.filled(book.gains.size, Usage<1> {}),
    shapes: List.filled(book.shapes.size, Usage<max_shape_size> {}),
  }

  frame_count = audio.size / layout.samples_per_frame()
  parallel.fold(
    frame_count,
    parts,
    empty,
    (edit survey, number) => {
      samples = audio.chunk(number, layout.samples_per_frame())
      labels = encoder.best_labels(samples)
      share = importance(samples)
      for block, shape in labels.shapes[..layout.shapes_per_frame] {
        points = to_vector(samples.chunk(block, layout.shape_size))
        energy = share * dot(points, points)
        (gain, gain_energy) = (gains.means[labels.gain][0], gains.energies[labels.gain])
        survey.shapes[shape].add(energy, points, share * gain, share * gain_energy)
        fit = dot(points, shapes.means[shape])
        survey.gains[labels.gain].add(energy, [fit], share, share * shapes.energies[shape])
      }
    },
    (edit survey, take part) => {
      add_all(edit survey.gains, part.gains)
      add_all(edit survey.shapes, part.shapes)
    },
  )
}

// Surveys the audio under the codebook's own static, as though it had silent pauses that added this
// share to its length.
pub fn Survey.with_pauses(book: Codebook, audio: [i16], share: F64) -> Survey {
  var survey = Survey.of(book, audio, book.error_rate)
  pause = Survey.of(book, quiet.silence(book.layout), book.error_rate)
  frames = share * F64(audio.size / book.layout.samples_per_frame())

  // Silence has no energy and no pull.
  for label, usage in pause.gains { survey.gains[label].weight += frames * usage.weight }
  for label, usage in pause.shapes { survey.shapes[label].weight += frames * usage.weight }
  survey
}

// The audio's expected error on a link with this rate, from what the codebook's encoder sends.
pub fn audio_error(book: Codebook, audio: [i16], error_rate: ErrorRate) -> F64 {
  usages = Survey.of(book, audio, error_rate).gains
  expected_error(usages, moments.gain_vectors(book), Labeling.new(usages.size).entries, error_rate)
}

// The mean square of what's heard when silence is sent over a link with this rate.
pub fn silence_power(book: Codebook, error_rate: ErrorRate) -> F64 {
  silence = quiet.silence(book.layout)
  audio_error(book, silence, error_rate) / (importance(silence) * F64(silence.size))
}

fn add_all<n>(edit totals: [Usage<n>], usages: [Usage<n>]) {
  for label, usage in usages {
    totals[label].add(usage.energy, usage.pull, 1.0, usage.weight)
  }
}

// This is 60 dB below full scale. Frames that are quieter than it all count about the same.
const loudness_floor = 32.0

// How much a frame's squared error counts. If all frames counted alike, the loudest vowels would
// decide everything, and training would ignore consonants and clicks in pauses.
pub fn importance(samples: [i16]) -> F64 { 1.0 / (loudness(samples) + loudness_floor) }
