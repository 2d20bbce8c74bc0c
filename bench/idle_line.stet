// Silences the idle line for full-size codebooks, and checks what's heard.

import voicebook { Codebook, ErrorRate, Receiver, silence_idle_line }
import ../demo/speech
import ./checks { check, check_snr, heard, hiss, is_refused, loudness, rms, snr }

const default_saved: [u8] = embed "../fielded/default.codebook"
const narrow_saved: [u8] = embed "../fielded/narrow.codebook"

const split = 90 * speech.sample_rate

fn idle_line(idle_byte: u8) -> List<u8> { List.filled(1200, idle_byte) }

// The idle line has to play as the old silence, at this root mean square.
fn check_idle_line(book: Codebook, idle_byte: u8, level: F64) -> Codebook {
  silenced = silence_idle_line(book, idle_byte)
  (buzz, played) = (book.decode(idle_line(idle_byte)), silenced.decode(idle_line(idle_byte)))
  check(
    "  {idle_byte.hex(2)} plays at {rms(played).to_fixed(1)}, and was {rms(buzz).to_fixed(1)}",
    (rms(played) - level).abs() <= 0.05,
  )

  check(
    "  its {played.size} samples are the old silence",
    played == heard(book, List.filled(played.size, 0), 0.0),
  )

  check(
    "  only labels differ",
    silenced.layout == book.layout
      and silenced.error_rate == book.error_rate
      and silenced.gains.sorted() == book.gains.sorted()
      and silenced.shapes.sorted_by(shape => shape[..])
        == book.shapes.sorted_by(shape => shape[..]),
  )

  check(
    "  a second call saves as the same bytes",
    silence_idle_line(silenced, idle_byte).to_bytes() == silenced.to_bytes(),
  )

  silenced
}

// New labels meet other flips from the same seed, so the limits leave room for chance.
fn check_static(silenced: Codebook, book: Codebook, unheard: [i16]) {
  spoken = heard(book, unheard, 0.0)
  check("  speech is the same on a clear link", heard(silenced, unheard, 0.0) == spoken)
  error_rates: List<ErrorRate> = [0.02, 0.1]
  for rate in error_rates {
    check_snr("speech at {rate}", snr(silenced, unheard, rate), snr(book, unheard, rate) - 0.3)
    for peak in [0, 2, 8] {
      (after, before) = (loudness(silenced, hiss(peak), rate), loudness(book, hiss(peak), rate))
      check(
        "  hiss up to {peak} at {rate}: {after.to_fixed(1)}, and was {before.to_fixed(1)}",
        after <= 1.5 * before,
      )
    }
  }
}

fn check_saving(silenced: Codebook, book: Codebook, known: [i16], unheard: [i16]) {
  loaded = Codebook.from_bytes(silenced.to_bytes())
  check_snr("speech on a clear link, after saving", snr(loaded, unheard, 0.0), 11.7)
  saved = Receiver.new(book, known).to_bytes()
  check("  the old codebook's receiver is refused", is_refused(loaded, saved))
  check(
    "  a new receiver plays the old silence",
    Receiver.new(loaded, known).decode(idle_line(0xff), [0.0; 200])
      == heard(book, List.filled(8000, 0), 0.0),
  )
}

fn is_accepted(book: Codebook, idle_byte: u8) -> Bool {
  _ = silence_idle_line(book, idle_byte) catch _ { return false }
  true
}

fn main() {
  spoken = speech.babble(120, 1)
  (known, unheard) = (spoken[..split], spoken[split..])
  ordinary = voicebook.train(known, 0.0)

  Console.print("Retrained")
  retrained = voicebook.retrain(ordinary, known, 0.02)
  for_ones = check_idle_line(retrained, 0xff, 1.4)
  check_static(for_ones, retrained, unheard)
  check_saving(for_ones, retrained, known, unheard)
  check_static(check_idle_line(retrained, 0x00, 1.4), retrained, unheard)
  check("  55 isn't accepted", not is_accepted(retrained, 0x55))

  Console.print("Relabeled")
  relabeled = voicebook.relabel(ordinary, known, 0.02)
  check_static(check_idle_line(relabeled, 0xff, 0.0), relabeled, unheard)

  Console.print("Ordinary")
  check(
    "  with 00 it saves as the same bytes",
    silence_idle_line(ordinary, 0x00).to_bytes() == ordinary.to_bytes(),
  )

  check_static(check_idle_line(ordinary, 0xff, 0.0), ordinary, unheard)

  Console.print("From the field")
  _ = check_idle_line(Codebook.from_bytes(default_saved), 0xff, 1.1)
  _ = check_idle_line(Codebook.from_bytes(narrow_saved), 0xff, 5.7)
}
