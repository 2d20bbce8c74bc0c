// Learns a codebook from audio, or adapts one to it.
//
// This decides what to start from and how quiet silence should be. refining.stet does the rounds.

import ./channel { ErrorRate }
import ./codebook { Codebook }
import ./layout { Layout }
import ./moments { to_gain }
import ./muting
import ./refining { refined }
import ./spare_copies
import ./starting_codebook { untrained }
import ./survey
import ./training_audio { Cleaned, NoSound, peak_loudness, sounding_frames }

pub const default_rounds = 20

pub data TrainingOptions {
  layout: Layout = Layout {},
  rounds: Size = default_rounds,  // for a clear link, and then as many again for static
  seed: Int = 0,                  // picks the blocks of audio that the shapes start as
}

pub fn train(recording: [i16], error_rate: ErrorRate, options: TrainingOptions) -> Codebook
    fails NoSound {
  claim fails == training_audio.is_silent(options.layout, recording)
  claim if succeeds {
    result.layout == options.layout and result.error_rate == error_rate
  }

  claim if succeeds { muting.is_quiet(result) }

  audio = Cleaned.of(options.layout, recording).audio
  start = untrained(options.layout, audio, options.seed)
  ordinary = refined(start, audio, options.rounds, clear_silence)
  if error_rate == 0.0 { return ordinary }
  goal = silence_margin * survey.silence_power(ordinary, error_rate)
  refined(Codebook { ..ordinary, error_rate }, audio, options.rounds, goal)
}

pub fn retrain(
  take book: Codebook,
  recording: [i16],
  error_rate: ErrorRate,
  rounds: Size,
) -> Codebook fails NoSound {
  claim fails == training_audio.is_silent(old book.layout, recording)
  claim if succeeds {
    result.layout == old book.layout and result.error_rate == error_rate
  }

  claim if succeeds { muting.is_quiet(result) }

  Cleaned { audio, had_outbursts } = Cleaned.of(book.layout, recording)

  // The codebook may have gains for the outbursts, which would wreck the first round under static.
  if had_outbursts and rounds > 0 {
    loudest = to_gain(peak_loudness(sounding_frames(book.layout, audio)))
    for edit gain in book.gains { gain = min(gain, loudest) }
  }

  adapted(book, audio, error_rate, rounds)
}

fn adapted(take book: Codebook, audio: [i16], error_rate: ErrorRate, rounds: Size) -> Codebook {
  claim result.layout == old book.layout and result.error_rate == error_rate
  claim muting.is_quiet(result)

  goal = silence_goal(book, audio, error_rate)
  book.error_rate = error_rate
  if rounds == 0 { return muting.quieted(book, audio) }
  start = spare_copies.replaced(book, audio) else return refined(book, audio, rounds, goal)
  renewed = refined(start, audio, rounds, goal)
  error = survey.audio_error(renewed, audio, error_rate)
  if error <= survey.audio_error(book, audio, error_rate) { return renewed }

  // Under static the copies may have been guarding against flips, and doing more good that way.
  kept = refined(book, audio, rounds, goal)
  if survey.audio_error(kept, audio, error_rate) < error { kept } else { renewed }
}

// On a clear link, training aims to play silence at no more than this mean square.
const clear_silence = 16.0

// Under static it aims for this share of an ordinary codebook's, since the last round can add a
// little, and so can chance.
const silence_margin = 0.6

// The mean square that `retrain` aims to play silence at. Training an ordinary codebook to compare
// with would double its time, so an untrained one stands in.
fn silence_goal(book: Codebook, audio: [i16], error_rate: ErrorRate) -> F64 {
  if error_rate == 0.0 { return clear_silence }

  // An ordinary codebook sends silence with its first shape, which by luck can be very faint.
  var stand_in = untrained(book.layout, audio, 0)
  stand_in.shapes[0].fill(0)
  power = survey.silence_power(stand_in, error_rate)
  if book.error_rate > 0.0 { return silence_margin * power }

  // The given one may be from this audio. If it's far quieter, it's probably from fainter audio.
  silence_margin * survey.silence_power(book, error_rate).clamp(power / 4.0, power)
}
