// Sends a quiet channel, faint sounds and speech through relabeled codebooks.

import random
import voicebook { Codebook, ErrorRate, Layout, PartialFrame, Quality, TrainingOptions }
import ../demo/speech
import ./checks { check, check_same_bytes, check_snr }
import ./measures { expected_loudness, heard, loudness, snr }
import ./sounds {
  Split, demo_speech, divided, hiss, microphones, minute, noise, short_speech, tone, without_pauses,
}

// Sounds that stay from -8 to 8. None is made by the package's own code for a quiet channel.
fn quiet_sounds() -> List<(Text, List<i16>)> {
  var sounds = [0, 1, 2, 4, 8].map(peak => ("hiss up to {peak}", hiss(peak)))
  for level in [i16(-8), -4, -1, 1, 4, 8] {
    sounds.push(("a steady {level}", List.filled(minute, level)))
  }

  white = hiss(8)
  sounds.push(("hiss from 6 to 8", hiss(1).map(sample => sample + 7)))
  sounds.push(("hiss from -1 to 0", white.map(sample => if sample < 0 { i16(-1) } else { 0 })))
  sounds.push(("an idle A-law line", white.map(sample => if sample < 0 { i16(-8) } else { 8 })))
  sounds.push(
    ("low hiss", List.filled_by(minute, at => i16(white[..at].last_items(4).sum().clamp(-8, 8))))
  )
  sounds.push(("mains hum", tone(60.0, 8.0, minute)))
  sounds
}

// An ordinary codebook, before and after it's relabeled for this rate.
data Relabeling { before: Codebook, after: Codebook, error_rate: ErrorRate }

fn Relabeling.of(ordinary: Codebook, audio: [i16], error_rate: ErrorRate) -> Relabeling {
  Relabeling { before: ordinary, after: voicebook.relabel(ordinary, audio, error_rate), error_rate }
}

fn Relabeling.check_no_louder(
  self,
  what: Str,
  audio: [i16],
  measure: fn(Codebook, [i16], ErrorRate) -> F64 fails PartialFrame,
) {
  (before, after) = (measure(@before, audio, @error_rate), measure(@after, audio, @error_rate))
  check(
    "  {what} at {@error_rate}: {after.to_fixed(0)} against {before.to_fixed(0)}",
    after <= before,
  )
}

fn Relabeling.check_quiet_sounds(self) {
  for (what, audio) in quiet_sounds() { @check_no_louder(what, audio, loudness) }
}

// Tries 500 microphones that are drawn at random, and then these. The drawn ones are too short to
// judge by one run of static, so this goes by the average over all.
fn check_offset_hiss(audio: [i16], layout: Layout, reported: [List<i16>] = []) {
  books = Relabeling.of(voicebook.train(audio, 0.0, TrainingOptions { layout }), audio, 0.02)
  var worst = 0.0
  for muted in microphones(500, 100 * layout.samples_per_frame()) {
    before = expected_loudness(books.before, muted, 0.02)
    worst = max(worst, expected_loudness(books.after, muted, 0.02) / before)
  }

  check("  any microphone: at most {worst.to_fixed(2)} times as loud", worst <= 1.0)
  for muted in reported { books.check_no_louder("this one", muted, expected_loudness) }
}

fn check_microphones_with_offsets() {
  Console.print("Relabeled, for hiss on an offset")
  var rng = random.new(1)
  mostly_steady = List.filled_by(minute, _ => if rng.chance(0.1) { i16(-3) } else { -2 })
  check_offset_hiss(without_pauses(speech.babble(90, 3)), Layout {}, [mostly_steady])
  for seed in [1, 4] {
    check_offset_hiss(without_pauses(speech.babble(30, seed)), Layout {})
  }

  check_offset_hiss(speech.babble(30, 6).map(sample => sample + 300), Layout {})

  Console.print("The same, in the largest layout")
  largest = Layout { shape_size: 16, shapes_per_frame: 16 }
  check_offset_hiss(without_pauses(speech.babble(30, 1)), largest, [noise(-4, -3)])
}

fn check_nothing_to_swap() {
  Console.print("Relabeled with nothing to gain")
  audio = short_speech()
  book = voicebook.train(audio, 0.0)
  check_same_bytes("for 0 it", voicebook.relabel(book, audio, 0.0), book)
  check_same_bytes("for 0.5 it", voicebook.relabel(book, audio, 0.5), book)
  check_same_bytes("with no rounds it", voicebook.relabel(book, audio, 0.02, 0), book)
  check(
    "  with one round it doesn't",
    voicebook.relabel(book, audio, 0.02, 1).to_bytes() != book.to_bytes(),
  )
}

fn is_pause(frame: [i16]) -> Bool { frame.all(sample => -8 <= sample <= 8) }

// What a noise gate lets through.
fn gated(audio: [i16]) -> List<i16> {
  var passed = copy audio
  for number in 0..audio.size / 40 {
    if is_pause(audio.chunk(number, 40)) { passed.chunk(number, 40).fill(0) }
  }

  passed
}

// Relabeling makes some sounds just above a quiet channel worse, and retraining doesn't. These
// checks hold each to what LIMITS.md says of it.
data Books { ordinary: Codebook, relabeled: Codebook, retrained: Codebook }

fn Books.check_sound(self, what: Str, audio: [i16], most_times_as_loud: F64) {
  before = loudness(@ordinary, audio, 0.02)
  relabeled = loudness(@relabeled, audio, 0.02)
  retrained = loudness(@retrained, audio, 0.02)
  check(
    "  {what}: {before.to_fixed(0)}, {relabeled.to_fixed(0)}, {retrained.to_fixed(0)}",
    relabeled <= most_times_as_loud * before and retrained <= before,
  )
}

fn Books.check_speech(self, audio: [i16], divisor: i16, least_gain: F64) {
  faint = divided(audio, divisor)
  before = Quality.of(faint, heard(@ordinary, faint, 0.02)).snr
  relabeled = Quality.of(faint, heard(@relabeled, faint, 0.02)).snr
  retrained = Quality.of(faint, heard(@retrained, faint, 0.02)).snr
  scores = [before, relabeled, retrained].map(score => score.to_fixed(1)).join(", ")
  check(
    "  speech divided by {divisor}: {scores} dB",
    relabeled >= before + least_gain and retrained >= before + 6.0,
  )
}

fn Books.check_faint_sounds(self, spoken: [i16]) {
  for peak in [9, 10, 12, 16, 128, 256] { @check_sound("hiss up to {peak}", hiss(peak), 1.0) }
  for peak in [24, 32, 48, 64] { @check_sound("hiss up to {peak}", hiss(peak), 4.0) }
  for level in [i16(20), 32, 50] {
    @check_sound("a steady {level}", List.filled(minute, level), 7.0)
  }

  for divisor in [i16(2), 4, 8, 16] { @check_speech(spoken, divisor, 0.0) }
  for divisor in [i16(32), 64, 128] { @check_speech(spoken, divisor, -8.0) }
}

fn main() {
  Split { known, unheard } = Split.of(demo_speech())
  ordinary = voicebook.train(known, 0.0)

  Console.print("Relabeled")
  usual = Relabeling.of(ordinary, known, 0.02)
  usual.check_quiet_sounds()
  Relabeling.of(ordinary, known, 0.005).check_quiet_sounds()
  Relabeling.of(ordinary, known, 0.05).check_quiet_sounds()
  relabeled = usual.after
  check_snr("speech", snr(relabeled, unheard, 0.02), 5.7)
  check_snr("gated speech", snr(relabeled, gated(unheard), 0.02), 5.7)
  clear = snr(relabeled, unheard, 0.0)
  check(
    "  speech on a clear link: {clear.to_fixed(2)} dB",
    clear == snr(ordinary, unheard, 0.0) and clear.to_fixed(1) == "13.0",
  )

  Console.print("Relabeled on speech that has nothing quiet")
  loud = known.chunks(40).filter(frame => frame.any(sample => sample > 200)).flat_map(f => copy f)
  from_loud = Relabeling.of(voicebook.train(loud, 0.0), loud, 0.02)
  from_loud.check_quiet_sounds()
  check_snr("speech", snr(from_loud.after, unheard, 0.02), 5.7)

  check_microphones_with_offsets()
  check_nothing_to_swap()

  Console.print("Retrained")
  retrained = voicebook.retrain(ordinary, known, 0.02)
  silence = loudness(retrained, hiss(0), 0.02)
  check("  silence: {silence.to_fixed(0)}", silence < 32.0)
  check_snr("speech", snr(retrained, unheard, 0.02), 8.9)

  Console.print("Above a quiet channel's range, at 0.02: ordinary, relabeled, retrained")
  Books { ordinary, relabeled, retrained }.check_faint_sounds(unheard)
}
