// Sends silence, faint sounds and speech through full-size codebooks, and checks what's heard.

import voicebook { Codebook, Encoder, ErrorRate, Quality }
import ./checks { check, check_snr }
import ./measures { heard, loudness, snr }
import ./sounds { Split, demo_speech, divided, hiss, minute, tone }

// Sounds that stay from -8 to 8. None is made by the package's own code for a quiet channel.
fn quiet_sounds() -> List<(Text, List<i16>)> {
  var sounds = [0, 1, 2, 4, 8].map(peak => ("hiss up to {peak}", hiss(peak)))
  for level in [i16(-8), -4, -1, 1, 4, 8] {
    sounds.push(("a steady {level}", List.filled(minute, level)))
  }

  white = hiss(8)
  sounds.push(("hiss from 6 to 8", hiss(1).map(sample => sample + 7)))
  sounds.push(("hiss from -1 to 0", white.map(sample => if sample < 0 { i16(-1) } else { 0 })))
  sounds.push(("an idle A-law line", white.map(sample => if sample < 0 { i16(-8) } else { 8 })))
  sounds.push(
    ("low hiss", List.filled_by(minute, at => i16(white[..at].last_items(4).sum().clamp(-8, 8))))
  )
  sounds.push(("mains hum", tone(60.0, 8.0, minute)))
  sounds
}

fn check_no_louder(ordinary: Codebook, relabeled: Codebook, error_rate: ErrorRate) {
  for (what, audio) in quiet_sounds() {
    before = loudness(ordinary, audio, error_rate)
    after = loudness(relabeled, audio, error_rate)
    check(
      "  {what} at {error_rate}: {after.to_fixed(0)} against {before.to_fixed(0)}",
      after <= before,
    )
  }
}

fn is_pause(frame: [i16]) -> Bool { frame.all(sample => -8 <= sample <= 8) }

// What a noise gate lets through.
fn gated(audio: [i16]) -> List<i16> {
  var passed = copy audio
  for number in 0..audio.size / 40 {
    if is_pause(audio.chunk(number, 40)) { passed.chunk(number, 40).fill(0) }
  }

  passed
}

// Relabeling makes some sounds just above a quiet channel worse, and retraining doesn't. These
// checks hold each to what README.md says of it.
data Books { ordinary: Codebook, relabeled: Codebook, retrained: Codebook }

fn Books.check_sound(self, what: Str, audio: [i16], most_times_as_loud: F64) {
  before = loudness(@ordinary, audio, 0.02)
  relabeled = loudness(@relabeled, audio, 0.02)
  retrained = loudness(@retrained, audio, 0.02)
  check(
    "  {what}: {before.to_fixed(0)}, {relabeled.to_fixed(0)}, {retrained.to_fixed(0)}",
    relabeled <= most_times_as_loud * before and retrained <= before,
  )
}

fn Books.check_speech(self, audio: [i16], divisor: i16, least_gain: F64) {
  faint = divided(audio, divisor)
  before = Quality.of(faint, heard(@ordinary, faint, 0.02)).snr
  relabeled = Quality.of(faint, heard(@relabeled, faint, 0.02)).snr
  retrained = Quality.of(faint, heard(@retrained, faint, 0.02)).snr
  scores = [before, relabeled, retrained].map(score => score.to_fixed(1)).join(", ")
  check(
    "  speech divided by {divisor}: {scores} dB",
    relabeled >= before + least_gain and retrained >= before + 6.0,
  )
}

fn Books.check_faint_sounds(self, spoken: [i16]) {
  for peak in [9, 10, 12, 16, 128, 256] { @check_sound("hiss up to {peak}", hiss(peak), 1.0) }
  for peak in [24, 32, 48, 64] { @check_sound("hiss up to {peak}", hiss(peak), 4.0) }
  for level in [i16(20), 32, 50] {
    @check_sound("a steady {level}", List.filled(minute, level), 7.0)
  }

  for divisor in [i16(2), 4, 8, 16] { @check_speech(spoken, divisor, 0.0) }
  for divisor in [i16(32), 64, 128] { @check_speech(spoken, divisor, -8.0) }
}

fn main() {
  Split { known, unheard } = Split.of(demo_speech())
  ordinary = voicebook.train(known, 0.0)

  Console.print("Relabeled")
  relabeled = voicebook.relabel(ordinary, known, 0.02)
  check_no_louder(ordinary, relabeled, 0.02)
  check_no_louder(ordinary, voicebook.relabel(ordinary, known, 0.005), 0.005)
  check_no_louder(ordinary, voicebook.relabel(ordinary, known, 0.05), 0.05)
  check_snr("speech", snr(relabeled, unheard, 0.02), 5.7)
  check_snr("gated speech", snr(relabeled, gated(unheard), 0.02), 5.7)
  clear = snr(relabeled, unheard, 0.0)
  check(
    "  speech on a clear link: {clear.to_fixed(2)} dB",
    clear == snr(ordinary, unheard, 0.0) and clear.to_fixed(1) == "13.0",
  )

  Console.print("Relabeled on speech that has nothing quiet")
  loud = known.chunks(40).filter(frame => frame.any(sample => sample > 200)).flat_map(f => copy f)
  loud_ordinary = voicebook.train(loud, 0.0)
  loud_relabeled = voicebook.relabel(loud_ordinary, loud, 0.02)
  check_no_louder(loud_ordinary, loud_relabeled, 0.02)
  check_snr("speech", snr(loud_relabeled, unheard, 0.02), 5.7)

  Console.print("Retrained")
  retrained = voicebook.retrain(ordinary, known, 0.02)
  silence = loudness(retrained, hiss(0), 0.02)
  check("  silence: {silence.to_fixed(0)}", silence < 32.0)
  check_snr("speech", snr(retrained, unheard, 0.02), 8.9)

  Console.print("Above a quiet channel's range, at 0.02: ordinary, relabeled, retrained")
  Books { ordinary, relabeled, retrained }.check_faint_sounds(unheard)
}
