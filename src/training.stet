// Learns a codebook from audio.
//
// Training takes turns at three things, each of which lowers the expected error while the others
// stay fixed: choosing labels for the audio, swapping a table's labels, and moving its entries.

import random
import ./channel { ErrorRate }
import ./codebook { Codebook, Shape, shape_unit }
import ./labeling { Confusion, PairWeights }
import ./layout { Layout, max_shape_size }
import ./moments
import ./survey { Survey, Usage }

pub const default_rounds = 20

pub data TrainingOptions {
  layout: Layout = Layout {},
  rounds: Size = default_rounds,  // for a clear link, and then as many again for static
  seed: Int = 0,                  // picks the blocks of audio that the shapes start as
}

// The audio has no whole frame that isn't silent.
pub data NoSound {}

NoSound is Shown {
  fn text(self) -> Text { "the training audio is silent, or shorter than a frame" }
}

pub fn train(audio: [i16], error_rate: ErrorRate, options: TrainingOptions) -> Codebook
    fails NoSound {
  layout = options.layout
  check_has_sound(layout, audio)
  size = layout.samples_per_frame()
  frames = audio.chunks(size).filter(frame => frame.size == size and has_sound(frame))
  start = Codebook {
    layout,
    error_rate: 0.0,
    gains: first_gains(layout, frames),
    shapes: first_shapes(layout, frames, options.seed),
  }

  ordinary = retrain(start, audio, 0.0, options.rounds)
  if error_rate == 0.0 { ordinary } else { retrain(ordinary, audio, error_rate, options.rounds) }
}

// Runs from silence to the loudest frame, in steps that are about equal in decibels above the knee.
fn first_gains(layout: Layout, frames: [[i16]]) -> List<u16> {
  knee = 16.0
  var loudest = 0.0
  for frame in frames { loudest = max(loudest, survey.loudness(frame)) }
  ratio = (loudest / knee + 1.0).pow(1.0 / F64(layout.gain_count() - 1))
  List.filled_by(layout.gain_count(), step => to_gain(knee * (ratio.powi(step) - 1.0)))
}

// Random blocks of the audio, each divided by its frame's loudness.
fn first_shapes(layout: Layout, frames: [[i16]], seed: Int) -> List<Shape> {
  var rng = random.new(seed)
  List.filled_by(layout.shape_count(), _ => {
    frame = frames[rng.below(frames.size)]
    loudness = survey.loudness(frame)
    block = frame.chunk(rng.below(layout.shapes_per_frame), layout.shape_size)
    var points = survey.to_vector(block)
    for edit point in points { point /= loudness }
    to_shape(points)
  })
}

pub fn retrain(take book: Codebook, audio: [i16], error_rate: ErrorRate, rounds: Size) -> Codebook
    fails NoSound {
  check_has_sound(book.layout, audio)
  book.error_rate = error_rate
  for _ in 0..rounds {
    // Gains go first. Otherwise shapes would shrink to make up for a gain that static has made too
    // loud, and could round to nothing.
    gain_usages = relabel_gains(edit book, audio, error_rate)
    for label, best in survey.best_entries(gain_usages, error_rate) {
      if best is some([gain]) { book.gains[label] = to_gain(gain) }
    }

    shape_usages = relabel_shapes(edit book, audio, error_rate)
    for label, best in survey.best_entries(shape_usages, error_rate) {
      if best is some(points) { book.shapes[label] = to_shape(points) }
    }
  }

  book
}

pub fn relabel(take book: Codebook, audio: [i16], error_rate: ErrorRate, rounds: Size) -> Codebook
    fails NoSound {
  claim if succeeds { has_same_entries(result, old book) }
  claim fails == is_silent(old book.layout, audio)

  check_has_sound(book.layout, audio)
  for _ in 0..rounds {
    _ = relabel_shapes(edit book, audio, error_rate)
    _ = relabel_gains(edit book, audio, error_rate)
  }

  book
}

// Makes one pass of swaps, and returns the shapes' usages under their new labels.
fn relabel_shapes(
  edit book: Codebook,
  audio: [i16],
  error_rate: ErrorRate,
) -> List<Usage<max_shape_size>> {
  claim has_same_entries(book, old book)

  usages = Survey.of(book, audio).shapes
  confusion = confusion_of(moments.shape_vectors(book), usages, error_rate)
  labeling.rearrange(edit book.shapes, confusion, _ => true).entries.map(entry => usages[entry])
}

fn relabel_gains(edit book: Codebook, audio: [i16], error_rate: ErrorRate) -> List<Usage<1>> {
  claim has_same_entries(book, old book)

  usages = Survey.of(book, audio).gains
  confusion = confusion_of(moments.gain_vectors(book), usages, error_rate)
  labeling.rearrange(edit book.gains, confusion, _ => true).entries.map(entry => usages[entry])
}

pub spec fn has_same_entries(a: Codebook, b: Codebook) -> Bool {
  a.layout == b.layout and is_permutation(a.gains, b.gains) and is_permutation(a.shapes, b.shapes)
}

fn confusion_of<n>(entries: [[F64; n]], usages: [Usage<n>], error_rate: ErrorRate) -> Confusion {
  count = entries.size
  chances = channel.flip_chances(count.trailing_zeros(), error_rate)
  Confusion {
    chances: PairWeights.of(count, (sent, received) => chances[sent ^ received]),
    damages: PairWeights.of(
      count,
      (meant, heard) => usages[meant].error_if_heard_as(entries[heard]),
    ),
  }
}

// A partial frame at the end doesn't count.
pub spec fn is_silent(layout: Layout, audio: [i16]) -> Bool {
  size = layout.samples_per_frame()
  every at in 0..audio.size / size * size { audio[at] == 0 }
}

fn check_has_sound(layout: Layout, audio: [i16]) fails NoSound {
  claim fails == is_silent(layout, audio)

  whole_frames = audio[..audio.size - audio.size % layout.samples_per_frame()]
  if not has_sound(whole_frames) { fail NoSound {} }
}

fn has_sound(samples: [i16]) -> Bool { samples.any(sample => sample != 0) }

fn to_gain(gain: F64) -> u16 { u16(nearest(gain, 0, 65_535)) }

fn to_shape(points: [F64; max_shape_size]) -> Shape {
  var shape = [i16(0); max_shape_size]
  for i, point in points {
    shape[i] = i16(nearest(point * F64(shape_unit), -32_768, 32_767))
  }

  shape
}

// The error grows with a number's distance from its best value. So if a table can't hold that
// value, the nearest that it can hold is the best.
fn nearest(best: F64, low: Int, high: Int) -> Int {
  require low <= high, not best.is_nan()

  best.round().to_int_clamped(low, high)
}
