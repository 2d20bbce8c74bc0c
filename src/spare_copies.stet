// Finds a use for the labels that a codebook spends on copies of an entry.

import ./codebook { Codebook, Shape }
import ./layout { Layout }
import ./moments { to_gain }
import ./starting_codebook { first_shapes }
import ./survey
import ./training_audio { sounding_frames }
import ./waveform { loudness }

// Under static, copies make way only if that takes this share off the error on a clear link. The
// few that training itself leaves are worth more as they are, since a flip between two is harmless.
const least_saving = 0.05

// Puts entries from the audio in place of the codebook's spare copies, or returns none if the audio
// has no use for them. Refining can't do this, as it moves equal entries alike or not at all.
pub fn replaced(book: Codebook, audio: [i16]) -> Codebook? {
  claim if result is some(renewed) {
    renewed.layout == book.layout and renewed.error_rate == book.error_rate
  }

  frames = sounding_frames(book.layout, audio)
  levels = [u16(0)] + frames.map(frame => to_gain(loudness(frame))).sorted()
  renewed = Codebook {
    ..book,
    gains: without_copies(book.gains, levels, gain => gain),
    shapes: without_copies(book.shapes, first_shapes(book.layout, frames, 0), shape => {
      used_points(book.layout, shape)
    }),
  }

  if renewed == book { return none }
  saving = if book.error_rate == 0.0 { 0.0 } else { least_saving }
  if clear_error(renewed, audio) < (1.0 - saving) * clear_error(book, audio) {
    renewed
  } else {
    none
  }
}

fn used_points(layout: Layout, take shape: Shape) -> Shape {
  shape[layout.shape_size..].fill(0)
  shape
}

fn clear_error(book: Codebook, audio: [i16]) -> F64 {
  survey.audio_error(Codebook { ..book, error_rate: 0.0 }, audio, 0.0)
}

// Keeps the first of entries that sound the same. The rest give way to candidates that the table
// doesn't have, picked evenly through their list, for as long as there are any.
fn without_copies<T: Plain + Key>(
  take table: List<T>,
  candidates: [T],
  sound_of: pure fn(T) -> T,
) -> List<T> {
  claim result.size == old table.size

  var seen = Set<T>(), spare = List<Size>()
  for label, entry in table {
    if not seen.add(sound_of(entry)) { spare.push(label) }
  }

  fresh = Set.of(candidates).difference(seen).keys()
  count = min(spare.size, fresh.size)
  for at in 0..count { table[spare[at]] = fresh[at * fresh.size / count] }
  table
}
