// Learns how often a codebook's encoder sends each label.
//
// Quiet frames are counted apart from the rest. Their few labels go together, so a receiver can
// tell a muted microphone from all the bits of its frame. With one count for all frames, it would
// mix louder gains and shapes into it, and it would whine.

import math
import ./codebook { Codebook }
import ./encoder { Encoder }
import ./idle_rule
import ./layout { Layout }
import ./quiet
import ./waveform { loudness, played }

// No label is impossible. This is large enough that the chance of a whole frame, which is a product
// for up to 17 labels, can't round to zero.
const least_chance = 1e-12

pub type Chance = F64 where least_chance <= it <= 1.0

// How often a kind of frame is sent, and how often such a frame has each label.
pub data Kind { share: Chance, gains: List<Chance>, shapes: List<Chance> }

pub fn Kind.fits(self, layout: Layout) -> Bool {
  @gains.size == layout.gain_count() and @shapes.size == layout.shape_count()
}

// The audio is counted as though it also had frames of random labels: this share of its length, in
// case talkers sound different, and this many more, in case it's too short to go by.
const random_share = 0.1
const random_frames = 128.0

// What a receiver learns from a codebook and some audio.
pub data Census {
  layout: Layout,
  kinds: [Kind; 2],             // the frames that have sound, and then the quiet ones
  idle_frames: List<List<u8>>,  // those of 00 and FF that play as silence, and so count as it does
}

// The audio has whole frames.
pub fn Census.of(book: Codebook, audio: [i16]) -> Census {
  (layout, encoder) = (book.layout, Encoder.new(book))
  audio_frames = F64(audio.size / layout.samples_per_frame())
  added_frames = random_share * audio_frames + random_frames
  var sounding = Tally.even(layout, added_frames), pauses = Tally.even(layout, 0.0)
  for frame in encoder.encode(audio).chunks(layout.bytes_per_frame()) {
    is_pause = loudness(played(book, frame)) <= quiet.limit
    if is_pause { pauses.add(frame, 1.0) } else { sounding.add(frame, 1.0) }
  }

  // The audio needn't have any pauses, so a muted microphone counts for as much as all of that.
  muted_frames = audio_frames + added_frames
  idle_frames = idle_rule.silent_frames(book)
  sounds = muted_sounds(book, encoder, idle_frames)
  for frames in sounds {
    weight = muted_frames / F64(sounds.size * frames.size / layout.bytes_per_frame())
    for frame in frames.chunks(layout.bytes_per_frame()) { pauses.add(frame, weight) }
  }

  pauses.shapes = evened(pauses.shapes)
  total = sounding.frames + pauses.frames
  Census { layout, kinds: [sounding.kind(total), pauses.kind(total)], idle_frames }
}

// The kinds, if each idle frame were sent more often, by this share of all that was counted.
//
// This adds to the finished chances and not to the counts, and so scales them again, even for a
// share of 0. Adding to the counts would round differently, and change the bytes of every receiver.
pub fn Census.with_idle_share(self, share: F64) -> [Kind; 2] {
  [sounding, quiet_kind] = @kinds
  var pauses = Tally.of(@layout, quiet_kind)
  for frame in @idle_frames { pauses.add(frame, share) }
  total = sounding.share + pauses.frames
  [Kind { ..sounding, share: sounding.share / total }, pauses.kind(total)]
}

// Adds as much again, spread evenly over the shapes that were counted. One microphone's hiss can be
// sent all the time with shapes that are rare among all quiet frames. If they counted as rare, its
// frames would be taken for speech whose gain had been flipped.
fn evened(counts: [F64]) -> List<F64> {
  added = math.sum(counts) / F64(counts.count(count => count > 0.0))
  counts.map(count => if count > 0.0 { count + added } else { 0.0 })
}

// The frames of silence, of every steady level, and of hiss: what training checks, and more on
// every offset. The three count alike.
fn muted_sounds(book: Codebook, encoder: Encoder, idle_frames: [List<u8>]) -> List<List<u8>> {
  layout = book.layout
  hiss = quiet.muted_frames(layout).flat_map(samples => samples) + quiet.offset_hiss(layout)
  [
    quiet.encoded_silence(book) + idle_frames.flat_map(frame => frame),
    encoder.encode(quiet.steady_offsets(layout)),
    encoder.encode(hiss),
  ]
}

type Tally { layout: Layout, frames: F64, gains: List<F64>, shapes: List<F64> }

// Starts with this many frames, spread evenly over the labels.
fn Tally.even(layout: Layout, frames: F64) -> Tally {
  blocks = frames * F64(layout.shapes_per_frame)
  Tally {
    layout,
    frames,
    gains: List.filled(layout.gain_count(), frames / F64(layout.gain_count())),
    shapes: List.filled(layout.shape_count(), blocks / F64(layout.shape_count())),
  }
}

// A kind's counts, on a scale where all frames add up to 1.
fn Tally.of(layout: Layout, kind: Kind) -> Tally {
  blocks = kind.share * F64(layout.shapes_per_frame)
  Tally {
    layout,
    frames: kind.share,
    gains: kind.gains.map(chance => kind.share * chance),
    shapes: kind.shapes.map(chance => blocks * chance),
  }
}

fn Tally.add(edit self, frame: [u8], weight: F64) {
  @frames += weight
  @gains[@layout.gain_label(frame)] += weight
  for block in 0..@layout.shapes_per_frame { @shapes[@layout.shape_label(frame, block)] += weight }
}

fn Tally.kind(self, all_frames: F64) -> Kind {
  Kind { share: @frames / all_frames, gains: chances(@gains), shapes: chances(@shapes) }
}

fn chances(counts: [F64]) -> List<Chance> {
  total = math.sum(counts)
  List<Chance>.filled_by(counts.size, label => max(counts[label] / total, least_chance))
}
