// Swaps a codebook's labels to suit some static, and leaves its entries alone.
//
// labeling.stet makes the swaps. This judges them, by the audio and a quiet channel together, and
// refuses those that would harm either one or change what's heard on a clear link.

import ./channel { ErrorRate }
import ./codebook { Codebook, Table, has_same_entries }
import ./labeling { Labeling }
import ./layout { max_entries }
import ./moments
import ./quiet_power { EncodedSounds, Exposure, Powers, is_louder, powers }
import ./quiet_weights { Weighting }
import ./survey { Survey, Usage }
import ./training_audio { NoSound }

pub fn relabel(take book: Codebook, audio: [i16], error_rate: ErrorRate, rounds: Size) -> Codebook
    fails NoSound {
  claim if succeeds { has_same_entries(result, old book) }
  claim if succeeds { has_same_rate_and_first_shape(result, old book) }
  claim fails == training_audio.is_silent(old book.layout, audio)
  claim if succeeds {
    not is_louder(powers(result, error_rate), powers(old book, error_rate))
  }

  claim if succeeds {
    not (survey.audio_error(result, audio, error_rate)
      > survey.audio_error(old book, audio, error_rate))
  }

  training_audio.check_has_sound(book.layout, audio)
  limits = powers(book, error_rate)
  var error = survey.audio_error(book, audio, error_rate)
  for _ in 0..rounds {
    invariant not (error > survey.audio_error(old book, audio, error_rate))

    before = copy book

    // Gains go first, since what they save on a quiet channel leaves the shapes room to move.
    for table in [Table.gains, :shapes] {
      proposed = with_swaps(book, table, audio, error_rate, limits)

      // A pass assumes that the encoder goes on picking the same entries, but one that allows for
      // static may not. So the result is checked afresh.
      if is_louder(powers(proposed, error_rate), limits) { continue }
      proposed_error = survey.audio_error(proposed, audio, error_rate)
      if proposed_error <= error { (book, error) = (proposed, proposed_error) }
    }

    if book.gains == before.gains and book.shapes == before.shapes { break }
  }

  book
}

// Besides the entries, these are what the encoder's choices depend on when the link is clear.
pub spec fn has_same_rate_and_first_shape(a: Codebook, b: Codebook) -> Bool {
  identical(a.error_rate, b.error_rate) and a.shapes[0] == b.shapes[0]
}

// Makes one pass of swaps in a table, for the audio and a quiet channel together.
fn with_swaps(
  take book: Codebook,
  table: Table,
  audio: [i16],
  error_rate: ErrorRate,
  limits: Powers,
) -> Codebook {
  claim has_same_entries(result, old book) and has_same_rate_and_first_shape(result, old book)

  spoken = Survey.of(book, audio, error_rate)
  exposures = EncodedSounds.of(book).exposures(error_rate)
  weighting = Weighting.of(table, training_audio.whole_frames(book.layout, audio).size)
  pass = Pass { error_rate, weighting, limits }
  match table {
    :gains => {
      // Of equal gains the encoder picks the first, so they have to stay in order.
      gains = moments.gain_vectors(book)
      order = Labeling.new(gains.size).entries.sorted_by(entry => gains[entry][0])
      _ = pass.run(edit book.gains, gains, spoken.gains, exposures.gains, entries => {
        entries.sorted_by(entry => gains[entry][0]) == order
      })
    }
    :shapes => {
      // At a gain of 0 every shape fits silence. The encoder picks the first, so it has to stay.
      // Of equal shapes it picks the first too, so no copy can get ahead of that one.
      shapes = moments.shape_vectors(book)
      originals = shapes.map(shape => shapes.find(shape) else panic("it's in the list"))
      _ = pass.run(
        edit book.shapes,
        shapes,
        spoken.shapes,
        exposures.shapes,
        entries => entries[0] == 0 and has_originals_first(entries, originals),
      )
    }
  }

  book
}

// `originals` has, for each entry, the first that's equal to it.
fn has_originals_first(entries: [u8], originals: [Int]) -> Bool {
  var is_seen = [false; max_entries]
  for entry in entries {
    is_seen[entry] = true
    if not is_seen[originals[entry]] { return false }
  }

  true
}

const max_retries = 16
const added_emphasis = 3.0

data Pass { error_rate: ErrorRate, weighting: Weighting, limits: Powers }

// Swaps are judged by the two errors' total. So that neither pays for the other, the quiet channel
// has to stay within its limits, and the audio has to be no worse off than when the pass began.
//
// In a small table, every single swap may take one quiet sound or another over its limit. So if
// none is made, the pass is tried again with the limits applied only at its end, and each time it
// misses, the sounds that were too loud count for more.
fn Pass.run<T: Plain, n>(
  self,
  edit table: [T],
  vectors: [[F64; n]],
  usages: [Usage<n>],
  exposure: Exposure,
  keeps_ties: pure fn([u8]) -> Bool,
) -> Labeling {
  claim is_permutation(table, old table)
  claim every label, entry in result.entries { identical(table[label], (old table)[entry]) }
  claim result.entries.size == table.size
  claim result.entries == Labeling.new(table.size).entries or keeps_ties(result.entries)

  unmoved = Labeling.new(table.size)
  first_error = survey.expected_error(usages, vectors, unmoved.entries, @error_rate)
  var emphasis = quiet_weights.no_emphasis
  for retry in 0..=max_retries {
    all_usages = @weighting.added_to(copy usages, exposure, emphasis)
    var moved = copy table
    tried = labeling.rearrange(
      edit moved,
      survey.confusion_of(vectors, all_usages, @error_rate),
      entries => {
        keeps_ties(entries)
          and (retry > 0 or not is_louder(exposure.heard_in_order(entries, @error_rate), @limits))
          and survey.expected_error(usages, vectors, entries, @error_rate) <= first_error
      },
    )

    if retry == 0 and tried.entries == unmoved.entries { continue }
    heard = exposure.heard_in_order(tried.entries, @error_rate)
    if not is_louder(heard, @limits) {
      table.copy_from(moved)
      return tried
    }

    for at, power in heard {
      if power > @limits[at] { emphasis[at] *= added_emphasis }
    }
  }

  unmoved
}
