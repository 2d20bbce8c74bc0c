// Checks and trims the audio that a codebook or a receiver learns from.

import ./layout { Layout }
import ./outbursts
import ./waveform { loudness }

// The audio has no whole frame that isn't silent.
pub data NoSound {}

NoSound is Shown {
  fn text(self) -> Text { "the training audio is silent, or shorter than a frame" }
}

// A partial frame at the end doesn't count.
pub spec fn is_silent(layout: Layout, audio: [i16]) -> Bool {
  size = layout.samples_per_frame()
  every at in 0..audio.size / size * size { audio[at] == 0 }
}

pub fn check_has_sound(layout: Layout, audio: [i16]) fails NoSound {
  claim fails == is_silent(layout, audio)

  if not has_sound(whole_frames(layout, audio)) { fail NoSound {} }
}

// What `train` and `retrain` learn from: a recording's whole frames, with silence in place of its
// outbursts.
pub data Cleaned { audio: List<i16>, had_outbursts: Bool }

pub fn Cleaned.of(layout: Layout, recording: [i16]) -> Cleaned fails NoSound {
  claim fails == is_silent(layout, recording)

  check_has_sound(layout, recording)
  frames = whole_frames(layout, recording)
  audio = outbursts.blanked(frames) else return Cleaned { audio: frames, had_outbursts: false }
  Cleaned { audio, had_outbursts: true }
}

pub fn whole_frames(layout: Layout, audio: [i16]) -> [i16] {
  audio[..audio.size - audio.size % layout.samples_per_frame()]
}

pub fn sounding_frames(layout: Layout, audio: [i16]) -> List<[i16]> {
  whole_frames(layout, audio).chunks(layout.samples_per_frame()).filter(frame => has_sound(frame))
}

fn has_sound(samples: [i16]) -> Bool { samples.any(sample => sample != 0) }

pub fn peak_loudness(frames: [[i16]]) -> F64 {
  var loudest = 0.0
  for frame in frames { loudest = max(loudest, loudness(frame)) }
  loudest
}
