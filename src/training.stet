// Learns a codebook from audio.
//
// Training takes turns at three things, each of which lowers the expected error while the others
// stay fixed: choosing labels for the audio, swapping a table's labels, and moving its entries.
// It looks after a quiet channel as well as the audio.

import random
import ./channel { ErrorRate }
import ./codebook { Codebook, Shape, has_same_entries }
import ./labeling
import ./layout { Layout, max_shape_size }
import ./moments { to_gain, to_shape, to_vector }
import ./muting
import ./survey { Survey, Usage }
import ./training_audio { Cleaned, NoSound, peak_loudness, sounding_frames }
import ./waveform { loudness }

pub const default_rounds = 20

pub data TrainingOptions {
  layout: Layout = Layout {},
  rounds: Size = default_rounds,  // for a clear link, and then as many again for static
  seed: Int = 0,                  // picks the blocks of audio that the shapes start as
}

pub fn train(recording: [i16], error_rate: ErrorRate, options: TrainingOptions) -> Codebook
    fails NoSound {
  claim fails == training_audio.is_silent(options.layout, recording)
  claim if succeeds {
    result.layout == options.layout and result.error_rate == error_rate
  }

  claim if succeeds { muting.is_quiet(result) }

  audio = Cleaned.of(options.layout, recording).audio
  start = untrained(options.layout, audio, options.seed)
  ordinary = refined(start, audio, options.rounds, clear_silence)
  if error_rate == 0.0 { return ordinary }
  goal = silence_margin * survey.silence_power(ordinary, error_rate)
  refined(Codebook { ..ordinary, error_rate }, audio, options.rounds, goal)
}

// The ordinary codebook that training starts from.
fn untrained(layout: Layout, audio: [i16], seed: Int) -> Codebook {
  claim result.layout == layout and result.error_rate == 0.0

  frames = sounding_frames(layout, audio)
  Codebook {
    layout,
    error_rate: 0.0,
    gains: first_gains(layout, frames),
    shapes: first_shapes(layout, frames, seed),
  }
}

// Runs from silence to the loudest frame, in steps that are about equal in decibels above the knee.
fn first_gains(layout: Layout, frames: [[i16]]) -> List<u16> {
  knee = 16.0
  ratio = (peak_loudness(frames) / knee + 1.0).pow(1.0 / F64(layout.gain_count() - 1))
  List.filled_by(layout.gain_count(), step => to_gain(knee * (ratio.powi(step) - 1.0)))
}

// Random blocks of the audio, which are all different if it has enough that are. The encoder sends
// only one of two equal shapes, so on a clear link training would never move the other.
fn first_shapes(layout: Layout, frames: [[i16]], seed: Int) -> List<Shape> {
  (count, blocks_each) = (layout.shape_count(), layout.shapes_per_frame)
  var rng = random.new(seed), shapes = Set<Shape>()
  for _ in 0..count {
    shapes.add(shape_of_block(layout, frames[rng.below(frames.size)], rng.below(blocks_each)))
  }

  // Most of a recording can be one steady level or tone, so it may take a search to find the rest.
  if shapes.size < count {
    var blocks = List.filled_by(frames.size * blocks_each, at => at)
    rng.shuffle(edit blocks)
    for at in blocks {
      shapes.add(shape_of_block(layout, frames[at / blocks_each], at % blocks_each))
      if shapes.size == count { break }
    }
  }

  List.filled_by(count, label => shapes.key_at(label % shapes.size))
}

// The block divided by its frame's loudness.
fn shape_of_block(layout: Layout, frame: [i16], block: Size) -> Shape {
  level = loudness(frame)
  var points = to_vector(frame.chunk(block, layout.shape_size))
  for edit point in points { point /= level }
  to_shape(points)
}

pub fn retrain(
  take book: Codebook,
  recording: [i16],
  error_rate: ErrorRate,
  rounds: Size,
) -> Codebook fails NoSound {
  claim fails == training_audio.is_silent(old book.layout, recording)
  claim if succeeds {
    result.layout == old book.layout and result.error_rate == error_rate
  }

  claim if succeeds { muting.is_quiet(result) }

  Cleaned { audio, had_outbursts } = Cleaned.of(book.layout, recording)

  // The codebook may have gains for the outbursts, which would wreck the first round under static.
  if had_outbursts and rounds > 0 {
    loudest = to_gain(peak_loudness(sounding_frames(book.layout, audio)))
    for edit gain in book.gains { gain = min(gain, loudest) }
  }

  adapted(book, audio, error_rate, rounds)
}

fn adapted(take book: Codebook, audio: [i16], error_rate: ErrorRate, rounds: Size) -> Codebook {
  claim result.layout == old book.layout and result.error_rate == error_rate
  claim muting.is_quiet(result)

  goal = silence_goal(book, audio, error_rate)
  book.error_rate = error_rate
  if rounds == 0 { return muting.quieted(book, audio) }
  start = with_copies_replaced(book, audio) else return refined(book, audio, rounds, goal)
  renewed = refined(start, audio, rounds, goal)
  error = survey.audio_error(renewed, audio, error_rate)
  if error <= survey.audio_error(book, audio, error_rate) { return renewed }

  // Under static the copies may have been guarding against flips, and doing more good that way.
  kept = refined(book, audio, rounds, goal)
  if survey.audio_error(kept, audio, error_rate) < error { kept } else { renewed }
}

// Under static, copies make way only if that takes this share off the error on a clear link. The
// few that training itself leaves are worth more as they are, since a flip between two is harmless.
const least_saving = 0.05

// Puts entries from the audio in place of the codebook's spare copies, or returns none if the audio
// has no use for them. Refining can't do this, as it moves equal entries alike or not at all.
fn with_copies_replaced(book: Codebook, audio: [i16]) -> Codebook? {
  claim if result is some(replaced) {
    replaced.layout == book.layout and replaced.error_rate == book.error_rate
  }

  frames = sounding_frames(book.layout, audio)
  levels = [u16(0)] + frames.map(frame => to_gain(loudness(frame))).sorted()
  replaced = Codebook {
    ..book,
    gains: without_copies(book.gains, levels, gain => gain),
    shapes: without_copies(book.shapes, first_shapes(book.layout, frames, 0), shape => {
      used_points(book.layout, shape)
    }),
  }

  if replaced == book { return none }
  saving = if book.error_rate == 0.0 { 0.0 } else { least_saving }
  if clear_error(replaced, audio) < (1.0 - saving) * clear_error(book, audio) {
    replaced
  } else {
    none
  }
}

fn used_points(layout: Layout, take shape: Shape) -> Shape {
  shape[layout.shape_size..].fill(0)
  shape
}

fn clear_error(book: Codebook, audio: [i16]) -> F64 {
  survey.audio_error(Codebook { ..book, error_rate: 0.0 }, audio, 0.0)
}

// Keeps the first of entries that sound the same. The rest give way to candidates that the table
// doesn't have, picked evenly through their list, for as long as there are any.
fn without_copies<T: Plain + Key>(
  take table: List<T>,
  candidates: [T],
  sound_of: pure fn(T) -> T,
) -> List<T> {
  claim result.size == old table.size

  var seen = Set<T>(), spare = List<Size>()
  for label, entry in table {
    if not seen.add(sound_of(entry)) { spare.push(label) }
  }

  fresh = Set.of(candidates).difference(seen).keys()
  count = min(spare.size, fresh.size)
  for at in 0..count { table[spare[at]] = fresh[at * fresh.size / count] }
  table
}

// On a clear link, training aims to play silence at no more than this mean square.
const clear_silence = 16.0

// Under static it aims for this share of an ordinary codebook's, since the last round can add a
// little, and so can chance.
const silence_margin = 0.6

// The mean square that `retrain` aims to play silence at. Training an ordinary codebook to compare
// with would double its time, so an untrained one stands in.
fn silence_goal(book: Codebook, audio: [i16], error_rate: ErrorRate) -> F64 {
  if error_rate == 0.0 { return clear_silence }

  // An ordinary codebook sends silence with its first shape, which by luck can be very faint.
  var stand_in = untrained(book.layout, audio, 0)
  stand_in.shapes[0].fill(0)
  power = survey.silence_power(stand_in, error_rate)
  if book.error_rate > 0.0 { return silence_margin * power }

  // The given one may be from this audio. If it's far quieter, it's probably from fainter audio.
  silence_margin * survey.silence_power(book, error_rate).clamp(power / 4.0, power)
}

// Training counts pauses that the audio needn't have, or static would draw every entry toward its
// noise. They start as a small share of its length, since speech pays for them, and grow after each
// round that leaves silence louder than its goal.
const first_pause_share = 0.01
const pause_growth = 4.0
const max_pause_share = 10.0

// Trains the codebook for its own error rate.
fn refined(take book: Codebook, audio: [i16], rounds: Size, goal: F64) -> Codebook {
  claim result.layout == old book.layout and result.error_rate == old book.error_rate
  claim muting.is_quiet(result)

  var pause_share = first_pause_share
  for _ in 0..rounds {
    // Gains go first. Otherwise shapes would shrink to make up for a gain that static has made too
    // loud, and could round to nothing.
    gain_usages = relabel_gains(edit book, audio, pause_share)
    for label, best in survey.best_entries(gain_usages, book.error_rate) {
      if best is some([gain]) { book.gains[label] = to_gain(gain) }
    }

    shape_usages = relabel_shapes(edit book, audio, pause_share)
    for label, best in survey.best_entries(shape_usages, book.error_rate) {
      if best is some(points) { book.shapes[label] = to_shape(points) }
    }

    if survey.silence_power(book, book.error_rate) > goal {
      pause_share = min(pause_growth * pause_share, max_pause_share)
    }
  }

  muting.quieted(book, audio)
}

// Makes one pass of swaps, and returns the shapes' usages under their new labels.
fn relabel_shapes(
  edit book: Codebook,
  audio: [i16],
  pause_share: F64,
) -> List<Usage<max_shape_size>> {
  claim has_same_entries(book, old book)

  usages = Survey.with_pauses(book, audio, pause_share).shapes
  confusion = survey.confusion_of(moments.shape_vectors(book), usages, book.error_rate)
  labeling.rearrange(edit book.shapes, confusion, _ => true).entries.map(entry => usages[entry])
}

fn relabel_gains(edit book: Codebook, audio: [i16], pause_share: F64) -> List<Usage<1>> {
  claim has_same_entries(book, old book)

  usages = Survey.with_pauses(book, audio, pause_share).gains
  confusion = survey.confusion_of(moments.gain_vectors(book), usages, book.error_rate)
  labeling.rearrange(edit book.gains, confusion, _ => true).entries.map(entry => usages[entry])
}
