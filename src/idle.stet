// Gives silence the labels that a modem's idle bytes spell.
//
// New labels have to pass two checks. The idle line has to meet the rule in idle_rule.stet, and a
// muted microphone, which is sent through the encoder, mustn't get much louder.

import ./channel { ErrorRate }
import ./codebook { Codebook, has_same_entries }
import ./encoder { Encoder }
import ./idle_rule { allows_power, faint_power, idle_frame, max_growth, usual_rate }
import ./moments
import ./muting
import ./quiet
import ./quiet_power { EncodedSounds, Powers, powers }
import ./receiver { Receiver }
import ./symmetry
import ./waveform { played }

pub type IdleRefused =
  // It's neither 00 nor FF.
  | bad_byte(u8)
  // No labels were found that keep the idle line quiet, or speech or a muted microphone would sound
  // much worse with them.
  | would_damage

IdleRefused is Shown {
  fn text(self) -> Text {
    match self {
      :bad_byte(byte) => "the idle byte must be 00 or FF, not {byte.hex(2).upper_ascii()}"
      :would_damage => "a silent idle line would damage this codebook's other sounds, so retrain it"
    }
  }
}

pub fn silenced(book: Codebook, idle_byte: u8) -> Codebook fails IdleRefused {
  claim if succeeds { idle_line_meets_rule(result, idle_byte, book) }
  claim if succeeds {
    identical(result, book) or microphone_stays_quiet(result, book)
  }

  if idle_byte != 0x00 and idle_byte != 0xff { fail :bad_byte(idle_byte) }
  if idle_line_meets_rule(book, idle_byte, book) { return book }
  for moved in choices(book, idle_byte) {
    // Labels settle ties between different entries too, so this listens to what's really sent.
    if idle_line_meets_rule(moved, idle_byte, book) and microphone_stays_quiet(moved, book) {
      return moved
    }
  }

  fail :would_damage
}

// The codebooks that give silence's gain the idle label, best first.
fn choices(book: Codebook, idle_byte: u8) -> List<Codebook> {
  claim every moved in result {
    has_same_entries(moved, book) and identical(moved.error_rate, book.error_rate)
  }

  (layout, rate) = (book.layout, book.error_rate)
  (sent, idle) = (quiet.encoded_silence(book), idle_frame(book, idle_byte))
  gains = symmetry.moved(
    book.gains,
    moments.gain_vectors(book),
    rate,
    layout.gain_label(sent),
    layout.gain_label(idle),
  ) else return []

  // The idle line takes silence's shape, though at a gain of 0 a faint one will do.
  by_gains = Codebook { ..book, gains }
  by_both = [Size(layout.shape_label(sent, 0)), faintest_pair(book)].filter_map(from => {
    to = layout.shape_label(idle, 0)
    shapes = try symmetry.moved(book.shapes, moments.shape_vectors(book), rate, from, to)
    Codebook { ..by_gains, shapes }
  })

  // An encoder that allows for static follows silence's shape to the idle label. At a gain of 0 an
  // ordinary one sends whichever shape is first, so it's best to leave them.
  if rate == 0.0 { [by_gains] + by_both } else { by_both + [by_gains] }
}

// The shape that's faintest under static along with its opposite, whose every bit is different.
// When one of them has the last label, the other has the first.
fn faintest_pair(book: Codebook) -> Size {
  heard = moments.after_static(moments.shape_vectors(book), usual_rate).energies
  pairs = List.filled_by(heard.size, label => max(heard[label], heard[heard.size - 1 - label]))
  pairs.find_min_by(energy => energy) else panic("there are shapes")
}

// The idle line

// True if the idle line sounds as the other codebook's silence does: exactly on a clear link, and
// about as quiet under static and through a receiver.
fn idle_line_meets_rule(book: Codebook, idle_byte: u8, other: Codebook) -> Bool {
  require book.layout == other.layout
  claim result
    == (idle_line_plays_as_silence(book, idle_byte, other)
      and idle_line_stays_near_silence(book, idle_byte, other))

  (idle, silence) = (idle_frame(book, idle_byte), quiet.encoded_silence(other))
  played(book, idle) == played(other, silence)
    and allows_power(power_under_static(book, idle), power_under_static(other, silence))
    and allows_power(power_with_doubt(book, idle), power_with_doubt(other, silence))
}

// The mean square of what's heard when the frame's bits are flipped at the usual rate.
fn power_under_static(book: Codebook, frame: [u8]) -> F64 {
  layout = book.layout
  gains = moments.after_static(moments.gain_vectors(book), usual_rate).energies
  shapes = moments.after_static(moments.shape_vectors(book), usual_rate).energies
  var energy = 0.0
  for block in 0..layout.shapes_per_frame {
    energy += gains[layout.gain_label(frame)] * shapes[layout.shape_label(frame, block)]
  }

  energy / F64(layout.samples_per_frame())
}

// The same on a clear link, with the usual doubt. There's no audio here to prepare a receiver from.
fn power_with_doubt(book: Codebook, frame: [u8]) -> F64 {
  Receiver.prepared(book, []).loudness_with_doubt(frame).powi(2)
}

// True if a frame of these bytes plays what the other codebook plays for zeros on a clear link.
pub spec fn idle_line_plays_as_silence(book: Codebook, idle_byte: u8, other: Codebook) -> Bool {
  zeros = List.filled(other.layout.samples_per_frame(), i16(0))
  played(book, List.filled(other.layout.bytes_per_frame(), idle_byte))
    == played(other, Encoder.new(other).encode(zeros))
}

// True if it's at most twice as loud as that silence, or 8, under static and with doubts.
pub spec fn idle_line_stays_near_silence(book: Codebook, idle_byte: u8, other: Codebook) -> Bool {
  (idle, silence) = (idle_frame(book, idle_byte), quiet.encoded_silence(other))
  (flipped, doubted) = (power_under_static(book, idle), power_with_doubt(book, idle))
  (flipped <= 4.0 * power_under_static(other, silence) or flipped <= 64.0)
    and (doubted <= 4.0 * power_with_doubt(other, silence) or doubted <= 64.0)
}

// A muted microphone

pub spec fn is_at_most_twice_as_loud(after: Powers, before: Powers) -> Bool {
  every at, power in after { power <= 4.0 * before[at] }
}

// From 0.1% to 10%, in steps that are too small for the ratio of two powers to stray between them.
pub const checked_rates: List<ErrorRate> =
  List<ErrorRate>.filled_by(21, step => 0.001 * 10.0.pow(F64(step) / 10.0))

pub spec fn is_at_most_twice_as_loud_or_8(after: Powers, before: Powers) -> Bool {
  every at, power in after { power <= 4.0 * before[at] or power <= 64.0 }
}

// True if moving the labels leaves it quiet on a clear link, and not much louder under static.
fn microphone_stays_quiet(moved: Codebook, book: Codebook) -> Bool {
  claim if result {
    is_at_most_twice_as_loud(powers(moved, 0.02), powers(book, 0.02))
  }

  claim if result {
    every rate in checked_rates {
      is_at_most_twice_as_loud_or_8(powers(moved, rate), powers(book, rate))
    }
  }

  claim if result and muting.is_quiet(book) { muting.is_quiet(moved) }

  (sent_after, sent_before) = (EncodedSounds.of(moved), EncodedSounds.of(book))
  (after, before) = (sent_after.heard_at(usual_rate), sent_before.heard_at(usual_rate))
  for at, power in after {
    if not (power <= max_growth * before[at]) { return false }
  }

  heard = checked_rates.map(rate => (sent_after.heard_at(rate), sent_before.heard_at(rate)))
  for step in 1..heard.size {
    if not microphone_stays_quiet_between(heard[step - 1], heard[step]) { return false }
  }

  muting.is_quiet(moved) or not muting.is_quiet(book)
}

// Takes the new and old powers at two rates. A sound has to meet the same limit at both, or it
// could pass 8 between them while it's still over twice as loud.
fn microphone_stays_quiet_between(low: (Powers, Powers), high: (Powers, Powers)) -> Bool {
  claim if result {
    is_at_most_twice_as_loud_or_8(low.0, low.1) and is_at_most_twice_as_loud_or_8(high.0, high.1)
  }

  for at in 0..low.0.size {
    is_faint = low.0[at] <= faint_power and high.0[at] <= faint_power
    is_near = low.0[at] <= max_growth * low.1[at] and high.0[at] <= max_growth * high.1[at]
    if not (is_faint or is_near) { return false }
  }

  true
}
