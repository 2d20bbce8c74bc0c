// Plays frames by what the radio knows of its own reception.
//
// A bit's doubt is the chance that it arrived wrong. The receiver plays the average of the sounds
// that could have been sent, each counted by how often it's sent and how likely it is to arrive as
// these bits.

part receiver_proofs

import bytes { Bytes }
import ./checksum { checked_body, with_checksum }
import ./codebook { Codebook, PartialFrame, shape_unit }
import ./idle_rule
import ./label_chances { Census, Chance, Kind }
import ./layout { LabelBits, max_entries, max_shape_size, max_shapes_per_frame }
import ./moments { to_vector }
import ./training_audio { NoSound }
import ./waveform { loudness }

// It holds its codebook, so what it has learned can't be used with another.
pub type Receiver { pub readonly book: Codebook, kinds: [Kind; 2] }
  where kinds[0].fits(book.layout) and kinds[1].fits(book.layout)

Receiver is Bytes

// Learns how often the codebook's labels are sent, from audio like that which it will carry.
pub fn Receiver.new(book: Codebook, audio: [i16]) -> Receiver fails NoSound {
  claim fails == training_audio.is_silent(book.layout, audio)
  claim if succeeds { identical(result.book, book) }

  training_audio.check_has_sound(book.layout, audio)
  Receiver.prepared(book, training_audio.whole_frames(book.layout, audio))
}

// The share that's added for an idle line goes 0, 1/16, 3/16, 7/16 and so on, about doubling each
// time. By the last try, the line outweighs all else a hundred million times.
const idle_share_step = 1.0 / 16.0
const max_idle_tries = 32

// With no audio, it knows a muted microphone and takes all other frames to be equally likely.
//
// If the audio is often sent with labels like an idle line's, a little doubt would mix its sound
// into that line. So the line counts for more, until it's quiet.
internal fn Receiver.prepared(book: Codebook, audio: [i16]) -> Receiver {
  claim identical(result.book, book)

  census = Census.of(book, audio)
  for tried in 0..max_idle_tries {
    share = F64((1 << tried) - 1) * idle_share_step
    receiver = Receiver { book, kinds: census.with_idle_share(share) }
    if census.idle_frames.all(frame => receiver.keeps_idle_frame_quiet(frame)) { return receiver }
  }

  // No share was enough, and a large one would only harm speech. So this adds none.
  Receiver { book, kinds: census.kinds }
}

fn Receiver.keeps_idle_frame_quiet(self, frame: [u8]) -> Bool {
  @loudness_with_doubt(frame) <= idle_rule.receiver_goal(@book, frame)
}

// How loud a frame is on a clear link, with the idle line's usual doubt.
internal fn Receiver.loudness_with_doubt(self, frame: [u8]) -> F64 {
  heard = @decode(frame, [idle_rule.usual_doubt]) catch _ {
    panic("it's one frame, with one doubt")
  }

  loudness(heard)
}

pub type BadDoubts =
  | wrong_count(Size)   // how many were given
  | out_of_range(Size)  // the position of the first that isn't from 0 to 0.5

BadDoubts is Shown {
  fn text(self) -> Text {
    match self {
      :wrong_count(count) => "there must be a doubt for each bit or for each frame, not {count}"
      :out_of_range(at) => "the doubt at position {at} isn't from 0 to 0.5"
    }
  }
}

// Plays one frame, given a doubt for each of its bits, highest first, or one for them all. It keeps
// no state.
pub fn Receiver.decode_frame(self, frame: [u8], doubts: [F64], edit samples: [i16])
    fails BadDoubts {
  require frame.size == @book.layout.bytes_per_frame()
  require samples.size == @book.layout.samples_per_frame()

  claim never panics
  claim never allocates
  claim terminates
  claim succeeds == are_doubts_for(doubts, 1, 8 * frame.size)
  claim if fails { samples == old samples }
  claim if succeeds {
    every at in 0..samples.size { samples[at] == @sample_of(frame, doubts, at) }
  }

  // A frame with no doubt plays exactly as before, and one about which nothing is known is silent.
  claim if succeeds and are_all(doubts, 0.0) {
    every at in 0..samples.size { samples[at] == @book.sample_of(frame, at) }
  }

  claim if succeeds and are_all(doubts, 0.5) {
    every sample in samples { sample == 0 }
  }

  check_doubts(doubts, 1, 8 * frame.size)
  @play(frame, doubts, edit samples)
}

// Plays a series of frames, given a doubt for each bit or for each frame.
pub fn Receiver.decode(self, frames: [u8], doubts: [F64]) -> List<i16>
    fails PartialFrame | BadDoubts {
  spec frame_bytes = @book.layout.bytes_per_frame()
  spec frame_count = frames.size / frame_bytes

  claim never panics
  claim terminates
  claim succeeds
    == (frames.size % frame_bytes == 0 and are_doubts_for(doubts, frame_count, 8 * frames.size))
  claim if succeeds {
    result.size == frame_count * @book.layout.samples_per_frame()
  }

  claim if succeeds {
    every at in 0..result.size { result[at] == @sample_of_series(frames, doubts, at) }
  }

  bytes_each = @book.layout.bytes_per_frame()
  samples_each = @book.layout.samples_per_frame()
  if frames.size % bytes_each != 0 { fail PartialFrame { extra_bytes: frames.size % bytes_each } }
  count = frames.size / bytes_each
  check_doubts(doubts, count, 8 * frames.size)
  doubts_each = if doubts.size == count { 1 } else { 8 * bytes_each }
  var audio = List.filled(count * samples_each, i16(0))
  for number in 0..count {
    // Playing a frame leaves the samples of those before it alone.
    invariant every at in 0..number * samples_each {
      audio[at] == @sample_of_series(frames, doubts, at)
    }

    @play(
      frames.chunk(number, bytes_each),
      doubts.chunk(number, doubts_each),
      edit audio.chunk(number, samples_each),
    )
  }

  audio
}

fn check_doubts(doubts: [F64], frames: Int, bits: Int) fails BadDoubts {
  claim succeeds == are_doubts_for(doubts, frames, bits)

  if doubts.size != frames and doubts.size != bits { fail :wrong_count(doubts.size) }
  if doubts.find_where(doubt => not (0.0 <= doubt <= 0.5)) is some(at) { fail :out_of_range(at) }
}

fn Receiver.play(self, frame: [u8], doubts: [F64], edit samples: [i16]) {
  require frame.size == @book.layout.bytes_per_frame()
  require samples.size == @book.layout.samples_per_frame()
  require doubts.size == 1 or doubts.size == 8 * frame.size
  claim never panics
  claim every at in 0..samples.size { samples[at] == @sample_of(frame, doubts, at) }

  if doubts.all(doubt => doubt == 0.0) {
    @book.decode_frame(frame, edit samples)
  } else if doubts.all(doubt => doubt == 0.5) {
    // The average of every sound isn't quite zero, and frame after frame it would be a tone.
    samples.fill(0)
  } else {
    average = @average(frame, doubts)
    samples.copy_from(average[..samples.size])
  }
}

const max_samples = max_shapes_per_frame * max_shape_size

// Within one kind of frame the labels are independent, so its average sound is the average gain
// times each average shape. Each kind then counts by its chance of arriving as this frame.
simd fn Receiver.average(self, frame: [u8], doubts: [F64]) -> [i16; max_samples] {
  require frame.size == @book.layout.bytes_per_frame()
  require doubts.size == 1 or doubts.size == 8 * frame.size
  claim never panics
  claim terminates

  layout = @book.layout
  var total = 0.0, sums = [0.0; max_samples]
  for kind in @kinds {
    gain_likelihoods = likelihoods(frame, doubts, 0, layout.gain_bits)
    gain = Estimate.of(kind.gains, gain_likelihoods, label => [F64(@book.gains[label])])
    var chance = kind.share * gain.chance, shapes = [[0.0; max_shape_size]; max_shapes_per_frame]
    for block in 0..layout.shapes_per_frame {
      first_bit = layout.gain_bits + block * layout.shape_bits
      shape_likelihoods = likelihoods(frame, doubts, first_bit, layout.shape_bits)
      shape = Estimate.of(kind.shapes, shape_likelihoods, label => to_vector(@book.shapes[label]))
      chance *= shape.chance
      shapes[block] = shape.mean
    }

    total += chance
    for block in 0..layout.shapes_per_frame {
      for i in 0..layout.shape_size {
        sums[block * layout.shape_size + i] += chance * gain.mean[0] * shapes[block][i]
      }
    }
  }

  // This rounds and clips as the plain decoder does.
  var samples = [i16(0); max_samples]
  for at in 0..layout.samples_per_frame() {
    sample = (sums[at] / total / F64(shape_unit)).round_half_ceiling()
    samples[at] = i16(sample.to_int_clamped(-32_768, 32_767))
  }

  samples
}

// For each label, the chance that it would arrive as these bits of the frame.
inline fn likelihoods(
  frame: [u8],
  doubts: [F64],
  first_bit: Size,
  bits: LabelBits,
) -> [F64; max_entries] {
  require first_bit + bits <= 8 * frame.size, doubts.size == 1 or doubts.size == 8 * frame.size

  var chances = [1.0; max_entries]
  for place in 0..bits {
    bit = first_bit + bits - 1 - place
    doubt = doubts[if doubts.size == 1 { 0 } else { bit }]
    is_set = (frame[bit / 8] >> (7 - bit % 8)) & 1 == 1
    (if_clear, if_set) = if is_set { (doubt, 1.0 - doubt) } else { (1.0 - doubt, doubt) }
    for low in 0..1 << place {
      chances[(1 << place) + low] = chances[low] * if_set
      chances[low] *= if_clear
    }
  }

  chances
}

// The chance that a label arrives as it did, and the mean of the entries that could have been sent.
data Estimate<n> { chance: F64, mean: [F64; n] }

inline fn Estimate.of<n>(
  sent: [Chance],
  arriving: [F64; max_entries],
  entry_of: pure fn(Size) -> [F64; n],
) -> Estimate<n> {
  require sent.size <= max_entries

  var chance = 0.0, mean = [0.0; n]
  for label in 0..sent.size {
    (weight, entry) = (sent[label] * arriving[label], entry_of(label))
    chance += weight
    for i in 0..n { mean[i] += weight * entry[i] }
  }

  for i in 0..n { mean[i] /= chance }
  Estimate { chance, mean }
}

pub type BadReceiver = damaged | other_codebook

BadReceiver is Shown {
  fn text(self) -> Text {
    match self {
      :damaged => "this isn't a saved receiver, or it's damaged"
      :other_codebook => "this receiver was prepared for another codebook"
    }
  }
}

// Saves the receiver in Stet's binary format, followed by a CRC-32. That includes its codebook, so
// that loading can tell it from every other.
pub fn Receiver.to_bytes(self) -> List<u8> { with_checksum(bytes.encode(self)) }

// Loads a receiver for the codebook that the radio uses.
pub fn Receiver.from_bytes(book: Codebook, saved: [u8]) -> Receiver fails BadReceiver {
  claim never panics
  claim terminates
  claim if succeeds { result.book == book }

  body = checked_body(saved) else fail :damaged
  receiver = bytes.try_decode<Receiver>(body) else fail :damaged
  if receiver.book != book { fail :other_codebook }
  receiver
}
