// Gives silence the labels that a modem's idle bytes spell.

import ./codebook { Codebook }
import ./encoder { Encoder }
import ./moments
import ./muting { played }
import ./quiet
import ./symmetry { max_growth, usual_rate }

pub type IdleRefused =
  | bad_byte(u8)  // it's neither 00 nor FF
  | would_damage  // speech or a muted microphone would sound much worse with the new labels

IdleRefused is Shown {
  fn text(self) -> Text {
    match self {
      :bad_byte(byte) => "the idle byte must be 00 or FF, not {byte.hex(2).upper_ascii()}"
      :would_damage => "a silent idle line would damage this codebook's other sounds, so retrain it"
    }
  }
}

pub fn silenced(book: Codebook, idle_byte: u8) -> Codebook fails IdleRefused {
  if idle_byte != 0x00 and idle_byte != 0xff { fail :bad_byte(idle_byte) }
  layout = book.layout
  idle = List.filled(layout.bytes_per_frame(), idle_byte)
  sent = Encoder.new(book).encode(List.filled(layout.samples_per_frame(), 0))
  silence = played(book, sent)
  if played(book, idle) == silence { return book }

  var moved = copy book
  moved.gains = symmetry.moved(
    book.gains,
    moments.gain_vectors(book),
    book.error_rate,
    layout.gain_label(sent),
    layout.gain_label(idle),
  ) else fail :would_damage

  // At a gain of 0 any shape will do. Then they have to stay, as silence is sent with the first.
  if played(moved, idle) != silence {
    moved.shapes = symmetry.moved(
      book.shapes,
      moments.shape_vectors(book),
      book.error_rate,
      layout.shape_label(sent, 0),
      layout.shape_label(idle, 0),
    ) else fail :would_damage
  }

  if played(moved, idle) != silence { panic("silence is sent with one shape in every block") }

  // Labels settle ties between different entries too, so this listens to what's really sent.
  if not stays_quiet(moved, book) { fail :would_damage }
  moved
}

// True if a frame of these bytes plays what the other codebook plays for zeros on a clear link.
pub spec fn plays_as_silence(book: Codebook, idle_byte: u8, other: Codebook) -> Bool {
  zeros = List.filled(other.layout.samples_per_frame(), i16(0))
  played(book, List.filled(other.layout.bytes_per_frame(), idle_byte))
    == played(other, Encoder.new(other).encode(zeros))
}

pub spec fn is_at_most_twice_as_loud(after: quiet.Powers, before: quiet.Powers) -> Bool {
  every at, power in after { power <= 4.0 * before[at] }
}

fn stays_quiet(moved: Codebook, book: Codebook) -> Bool {
  claim if result {
    is_at_most_twice_as_loud(quiet.powers(moved, 0.02), quiet.powers(book, 0.02))
  }

  claim if result and muting.is_quiet(book) { muting.is_quiet(moved) }

  (after, before) = (quiet.powers(moved, usual_rate), quiet.powers(book, usual_rate))
  for at, power in after {
    if not (power <= max_growth * before[at]) { return false }
  }

  muting.is_quiet(moved) or not muting.is_quiet(book)
}
