// Silences the idle line for full-size codebooks, and checks what's heard.

import random
import voicebook { Codebook, Encoder, ErrorRate, Receiver, silence_idle_line }
import ./checks { check, check_fails, check_same_bytes, check_snr, is_refused }
import ./measures { expected_loudness, heard, loudness, rms, snr }
import ./sounds { Split, demo_speech, hiss, minute, with_noise }

const default_saved: [u8] = embed "../fielded/default.codebook"
const narrow_saved: [u8] = embed "../fielded/narrow.codebook"
const light_static_saved: [u8] = embed "../fielded/light-static.codebook"

fn idle_line(idle_byte: u8) -> List<u8> { List.filled(1200, idle_byte) }

// The idle line has to play as the old silence, at this root mean square.
fn check_idle_line(book: Codebook, idle_byte: u8, level: F64) -> Codebook {
  silenced = silence_idle_line(book, idle_byte)
  (buzz, played) = (book.decode(idle_line(idle_byte)), silenced.decode(idle_line(idle_byte)))
  check(
    "  {idle_byte.hex(2)} plays at {rms(played).to_fixed(1)}, and was {rms(buzz).to_fixed(1)}",
    (rms(played) - level).abs() <= 0.05,
  )

  check(
    "  its {played.size} samples are the old silence",
    played == heard(book, List.filled(played.size, 0), 0.0),
  )

  check(
    "  only labels differ",
    silenced.layout == book.layout
      and silenced.error_rate == book.error_rate
      and silenced.gains.sorted() == book.gains.sorted()
      and silenced.shapes.sorted_by(shape => shape[..])
        == book.shapes.sorted_by(shape => shape[..]),
  )

  check_same_bytes("a second call", silence_idle_line(silenced, idle_byte), silenced)
  silenced
}

// New labels meet other flips from the same seed, so the limits leave room for chance.
fn check_static(silenced: Codebook, book: Codebook, unheard: [i16]) {
  spoken = heard(book, unheard, 0.0)
  check("  speech is the same on a clear link", heard(silenced, unheard, 0.0) == spoken)
  error_rates: List<ErrorRate> = [0.02, 0.1]
  for rate in error_rates {
    check_snr("speech at {rate}", snr(silenced, unheard, rate), snr(book, unheard, rate) - 0.3)
    for peak in [0, 2, 8] {
      (after, before) = (loudness(silenced, hiss(peak), rate), loudness(book, hiss(peak), rate))
      check(
        "  hiss up to {peak} at {rate}: {after.to_fixed(1)}, and was {before.to_fixed(1)}",
        after <= 1.5 * before,
      )
    }
  }
}

fn check_saving(silenced: Codebook, book: Codebook, known: [i16], unheard: [i16]) {
  loaded = Codebook.from_bytes(silenced.to_bytes())
  check_snr("speech on a clear link, after saving", snr(loaded, unheard, 0.0), 11.7)
  saved = Receiver.new(book, known).to_bytes()
  check("  the old codebook's receiver is refused", is_refused(loaded, saved))
  check(
    "  a new receiver plays the old silence",
    Receiver.new(loaded, known).decode(idle_line(0xff), [0.0; 200])
      == heard(book, List.filled(8000, 0), 0.0),
  )
}

// The idle line may be twice as loud as the old silence, or 8, with doubts and under static.
fn check_stays_silent(book: Codebook, idle_byte: u8, audio: [i16]) {
  silenced = silence_idle_line(book, idle_byte)
  silence = Encoder.new(book).encode(List.filled(minute, 0))
  idle = List.filled(silence.size, idle_byte)
  check_twice(
    "{idle_byte.hex(2)} with doubts of 0.02",
    rms(Receiver.new(silenced, audio).decode(idle[..1200], [0.02; 200])),
    rms(Receiver.new(book, audio).decode(silence[..1200], [0.02; 200])),
  )

  check_twice("{idle_byte.hex(2)} at 2%", under_static(silenced, idle), under_static(book, silence))
}

fn check_twice(what: Str, after: F64, before: F64) {
  check(
    "  {what}: {after.to_fixed(1)}, and was {before.to_fixed(1)}",
    after <= max(2.0 * before, 8.0),
  )
}

fn under_static(book: Codebook, take frames: List<u8>) -> F64 {
  var rng = random.new(1)
  _ = voicebook.add_static(edit frames, 0.02, edit rng)
  rms(book.decode(frames))
}

fn check_light_static() {
  book = Codebook.from_bytes(light_static_saved)
  check_fails(
    "a silent idle line would damage this codebook's other sounds, so retrain it",
    () => silence_idle_line(book, 0x00),
  )

  level = expected_loudness(book, [0; 40], 0.001)
  check("  zeros at 0.1% stay quiet: {level.to_fixed(1)}", level <= 12.5)
}

fn is_accepted(book: Codebook, idle_byte: u8) -> Bool {
  _ = silence_idle_line(book, idle_byte) catch _ { return false }
  true
}

fn main() {
  Split { known, unheard } = Split.of(demo_speech())
  ordinary = voicebook.train(known, 0.0)

  Console.print("Trained for 0.001")
  check_stays_silent(voicebook.train(known, 0.001), 0xff, known)

  Console.print("Trained for 0.02 on speech with noise")
  noisy = with_noise(known, 5)
  check_stays_silent(voicebook.train(noisy, 0.02), 0x00, noisy)

  Console.print("Retrained")
  retrained = voicebook.retrain(ordinary, known, 0.02)
  for_ones = check_idle_line(retrained, 0xff, 1.4)
  check_static(for_ones, retrained, unheard)
  check_saving(for_ones, retrained, known, unheard)
  check_static(check_idle_line(retrained, 0x00, 1.4), retrained, unheard)
  for idle_byte in [u8(0x00), 0xff] { check_stays_silent(retrained, idle_byte, known) }
  check("  55 isn't accepted", not is_accepted(retrained, 0x55))

  Console.print("Relabeled")
  relabeled = voicebook.relabel(ordinary, known, 0.02)
  check_static(check_idle_line(relabeled, 0x00, 0.0), relabeled, unheard)
  check_stays_silent(relabeled, 0x00, known)
  if is_accepted(relabeled, 0xff) {
    check_static(check_idle_line(relabeled, 0xff, 0.0), relabeled, unheard)
    check_stays_silent(relabeled, 0xff, known)
  }

  Console.print("Ordinary")
  check_same_bytes("with 00 it", silence_idle_line(ordinary, 0x00), ordinary)
  check_static(check_idle_line(ordinary, 0xff, 0.0), ordinary, unheard)
  check_stays_silent(ordinary, 0xff, known)

  Console.print("From the field")
  _ = check_idle_line(Codebook.from_bytes(default_saved), 0xff, 1.1)
  _ = check_idle_line(Codebook.from_bytes(narrow_saved), 0xff, 5.7)
  check_light_static()
}
