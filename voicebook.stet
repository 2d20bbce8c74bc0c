// A fixed-rate voice codec for radio links that have no spare bits for repair codes.
//
// It learns short waveform shapes and levels of loudness from your audio, and labels them so that a
// flipped bit usually selects a similar sound. Audio is one channel of 16-bit samples.

pub module

import random
import ./src/channel
import ./src/codebook
import ./src/comparison
import ./src/encoder
import ./src/idle { idle_line_plays_as_silence, idle_line_stays_near_silence }
import ./src/layout as layouts
import ./src/muting
import ./src/noisy_link
import ./src/quiet_power { is_louder, powers }
import ./src/receiver as receivers
import ./src/relabeling
import ./src/survey
import ./src/training
import ./src/training_audio

// How many samples and bits a frame has. `Layout {}` takes 9,600 bit/s for 8 kHz audio.
pub type Layout = layouts.Layout
pub type LabelBits = layouts.LabelBits
pub type ShapeSize = layouts.ShapeSize
pub type ShapesPerFrame = layouts.ShapesPerFrame

// The tables that both ends of a link share. Its methods decode frames, and save and load it.
pub type Codebook = codebook.Codebook
pub type Shape = codebook.Shape
pub type PartialFrame = codebook.PartialFrame
pub type BadCodebook = codebook.BadCodebook

// Turns audio into frames. Make one with `Encoder.new(book)`, and keep it.
pub type Encoder = encoder.Encoder

// Plays frames by the radio's doubt about each bit, which is the chance that it arrived wrong. Make
// one with `Receiver.new(book, audio)`, and keep it. Its methods also save and load it.
pub type Receiver = receivers.Receiver
pub type BadDoubts = receivers.BadDoubts
pub type BadReceiver = receivers.BadReceiver

// The probability that the link flips a bit, from 0 to 0.5.
pub type ErrorRate = channel.ErrorRate

pub type TrainingOptions = training.TrainingOptions
pub type NoSound = training_audio.NoSound
pub type IdleRefused = idle.IdleRefused

// Learns a codebook for a link with this error rate. A rate of 0 gives an ordinary codebook, whose
// labels take no account of static. The same arguments always give the same codebook. A short sound
// that's far louder than the speech is left out, here and in `retrain`.
pub fn train(
  audio: [i16],
  error_rate: ErrorRate,
  options: TrainingOptions = TrainingOptions {},
) -> Codebook fails NoSound {
  claim fails == training_audio.is_silent(options.layout, audio)
  claim if succeeds {
    result.layout == options.layout and result.error_rate == error_rate
  }

  // A muted microphone is quiet on a clear link.
  claim if succeeds { muting.is_quiet(result) }

  training.train(audio, error_rate, options)
}

// Adapts a codebook to other audio or another error rate, by swapping labels and moving entries.
// Spare copies of an entry are replaced from the audio, if it has a use for them.
pub fn retrain(
  book: Codebook,
  audio: [i16],
  error_rate: ErrorRate,
  rounds: Size = training.default_rounds,
) -> Codebook fails NoSound {
  claim fails == training_audio.is_silent(book.layout, audio)
  claim if succeeds {
    result.layout == book.layout and result.error_rate == error_rate
  }

  // A muted microphone is quiet on a clear link.
  claim if succeeds { muting.is_quiet(result) }

  training.retrain(book, audio, error_rate, rounds)
}

// Swaps labels to suit this error rate, and changes nothing else, not even the rate that the
// encoder allows for. So an ordinary codebook loses nothing on a clear link.
pub fn relabel(
  book: Codebook,
  audio: [i16],
  error_rate: ErrorRate,
  rounds: Size = training.default_rounds,
) -> Codebook fails NoSound {
  // No sound is lost or doubled.
  claim if succeeds { codebook.has_same_entries(result, book) }
  claim if succeeds { relabeling.has_same_rate_and_first_shape(result, book) }
  claim fails == training_audio.is_silent(book.layout, audio)

  // A quiet channel is no louder under this static than it was.
  claim if succeeds {
    not is_louder(powers(result, error_rate), powers(book, error_rate))
  }

  // Nor is the audio more damaged.
  claim if succeeds {
    not (survey.audio_error(result, audio, error_rate)
      > survey.audio_error(book, audio, error_rate))
  }

  relabeling.relabel(book, audio, error_rate, rounds)
}

// Moves labels so that a modem's idle bytes, 00 or FF, play as silence did with this codebook. The
// other byte can get far louder. Call it last, before preparing a receiver, since training and
// relabeling needn't keep them silent.
pub fn silence_idle_line(book: Codebook, idle_byte: u8) -> Codebook fails IdleRefused {
  // An idle frame plays exactly as silence did.
  claim if succeeds { idle_line_plays_as_silence(result, idle_byte, book) }

  // Nor does it buzz again with static or doubt, even if the codebook comes back unchanged.
  claim if succeeds { idle_line_stays_near_silence(result, idle_byte, book) }

  // No sound is lost or doubled.
  claim if succeeds {
    codebook.has_same_entries(result, book) and identical(result.error_rate, book.error_rate)
  }

  claim (fails IdleRefused.bad_byte(_)) == (idle_byte != 0x00 and idle_byte != 0xff)
  claim if (idle_byte == 0x00 or idle_byte == 0xff)
      and idle_line_plays_as_silence(book, idle_byte, book)
      and idle_line_stays_near_silence(book, idle_byte, book) {
    succeeds and identical(result, book)
  }

  // A muted microphone doesn't start to whine, on a clear link or under static.
  claim if succeeds and muting.is_quiet(book) { muting.is_quiet(result) }
  claim if succeeds and not identical(result, book) {
    idle.is_at_most_twice_as_loud(powers(result, 0.02), powers(book, 0.02))
  }

  claim if succeeds and not identical(result, book) {
    every rate in idle.checked_rates {
      idle.is_at_most_twice_as_loud_or_8(powers(result, rate), powers(book, rate))
    }
  }

  idle.silenced(book, idle_byte)
}

// Simulates the link by flipping bits at random, and returns how many it flipped.
pub fn add_static(edit frames: [u8], error_rate: ErrorRate, edit rng: random.Rng) -> Int {
  channel.add_static(edit frames, error_rate, edit rng)
}

// Simulates a link whose radio reports doubts. It takes an error rate for each frame, flips bits at
// that rate, and returns the true chance that each bit is wrong.
pub fn add_noise(
  layout: Layout,
  edit frames: [u8],
  error_rates: [ErrorRate],
  edit rng: random.Rng,
) -> List<F64> {
  require frames.size == error_rates.size * layout.bytes_per_frame()

  noisy_link.add_noise(layout, edit frames, error_rates, edit rng)
}

// How close what was heard is to the original. `Quality.of(original, heard)` measures it.
pub type Quality = comparison.Quality
pub type Comparison = comparison.Comparison
pub type Reception = comparison.Reception

// Sends the audio through each codebook under simulated static, and returns a comparison for each
// error rate. Use audio that the codebooks weren't trained on.
pub fn compare(
  books: [Codebook],
  audio: [i16],
  error_rates: [ErrorRate],
  seed: Int = 0,
) -> List<Comparison> {
  comparison.compare(books, audio, error_rates, seed)
}

// Sends the audio over the link that reports doubts, and scores each way of playing the bits that
// arrive. It takes an error rate for each frame, including a partial one at the end.
pub fn compare_playing(
  receiver: Receiver,
  audio: [i16],
  error_rates: [ErrorRate],
  seed: Int = 0,
) -> Reception {
  require error_rates.size == audio.size.ceil_div(receiver.book.layout.samples_per_frame())

  comparison.compare_playing(receiver, audio, error_rates, seed)
}
