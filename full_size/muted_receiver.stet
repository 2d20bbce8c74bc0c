// Sends a muted microphone through full-size receivers. It's a part of receiver.stet's checks.

import voicebook { ErrorRate, Receiver }
import ../demo/speech
import ./checks { check_level }
import ./measures { heard_with_doubt, rms, sent_over_link }
import ./sounds { divided, hiss, microphones, minute, noise, with_crashes, without_pauses }

// How loud a sound is on a clear link, with doubts of 0.02.
fn doubted_level(receiver: Receiver, muted: [i16]) -> F64 {
  rms(heard_with_doubt(receiver, muted, 0.02))
}

// Under static, a true doubt for each bit may play the sound no louder than plain decoding does.
// One doubt a frame may play it this many times as loud, and isn't tried if that's none.
fn check_under_static(
  receiver: Receiver,
  what: Str,
  muted: [i16],
  error_rate: ErrorRate,
  by_frame_growth: F64? = none,
) {
  arrived = sent_over_link(receiver.book, muted, _ => error_rate)
  plain = rms(receiver.book.decode(arrived.frames))
  check_level("{what} at {error_rate}", rms(arrived.played_by(receiver)), plain)
  growth = by_frame_growth else return
  doubts = List.filled(arrived.frames.size / 6, F64(error_rate))
  check_level(
    "  with one doubt a frame",
    rms(receiver.decode(arrived.frames, doubts)),
    growth * plain,
  )
}

// In an ordinary or relabeled codebook a quiet label can be one flip from a loud one, so less is
// asked of its receiver.
pub data Limits { doubted_level: F64, error_rates: List<ErrorRate>, by_frame_growth: F64 }

pub const trained_for_static = Limits {
  doubted_level: 8.0,
  error_rates: [0.001, 0.02, 0.1, 0.3],
  by_frame_growth: 1.0,
}

pub const any_codebook = Limits { doubted_level: 11.0, error_rates: [0.02], by_frame_growth: 1.3 }

pub fn check_hiss(receiver: Receiver, limits: Limits) {
  for peak in [0, 3, 8] {
    (what, muted) = ("hiss up to {peak}", hiss(peak))
    check_level("{what} on a clear link", doubted_level(receiver, muted), limits.doubted_level)
    for rate in limits.error_rates {
      check_under_static(receiver, what, muted, rate, limits.by_frame_growth)
    }
  }
}

// Tries microphones that are drawn at random, and then these.
fn check_offset_hiss(audio: [i16], error_rate: ErrorRate, reported: [List<i16>] = []) {
  Console.print("Trained for {error_rate}, with hiss on an offset")
  receiver = Receiver.new(voicebook.train(audio, error_rate), audio)
  var loudest = 0.0
  for muted in microphones(200, 8000) { loudest = max(loudest, doubted_level(receiver, muted)) }
  check_level("any microphone on a clear link", loudest, 8.0)

  // Cracks are rare, so it takes a minute of each to compare them.
  for muted in microphones(10, minute) + [noise(-7, 1), noise(-8, 5), noise(-1, 7)] {
    check_under_static(receiver, "a microphone", muted, 0.02)
  }

  for muted in reported {
    check_level("this one on a clear link", doubted_level(receiver, muted), 8.0)
    check_under_static(receiver, "this one", muted, 0.02)
  }
}

pub fn check_microphones_with_offsets() {
  check_offset_hiss(speech.babble(90, 1), 0.0001, [noise(-4, 0)])
  faint = divided(speech.babble(30, 1), 16)
  check_offset_hiss(with_crashes(faint), 0.001, [noise(-4, -3)])
  check_offset_hiss(without_pauses(speech.babble(30, 1)), 0.0001)
  check_offset_hiss(faint, 0.0003)
  check_offset_hiss(speech.babble(30, 2), 0.005)
  check_offset_hiss(speech.babble(30, 3), 0.1)
}
