// Improves a codebook, round by round.
//
// A round takes turns at three things, each of which lowers the expected error while the others
// stay fixed: choosing labels for the audio, swapping a table's labels, and moving its entries.

import ./codebook { Codebook, has_same_entries }
import ./labeling
import ./layout { max_shape_size }
import ./moments { to_gain, to_shape }
import ./muting
import ./survey { Survey, Usage }

// Training counts pauses that the audio needn't have, or static would draw every entry toward its
// noise. They start as a small share of its length, since speech pays for them, and grow after each
// round that leaves silence louder than its goal.
const first_pause_share = 0.01
const pause_growth = 4.0
const max_pause_share = 10.0

// Trains the codebook for its own error rate. The goal is the mean square to play silence at.
pub fn refined(take book: Codebook, audio: [i16], rounds: Size, goal: F64) -> Codebook {
  claim result.layout == old book.layout and result.error_rate == old book.error_rate
  claim muting.is_quiet(result)

  var pause_share = first_pause_share
  for _ in 0..rounds {
    // Gains go first. Otherwise shapes would shrink to make up for a gain that static has made too
    // loud, and could round to nothing.
    gain_usages = swap_gains(edit book, audio, pause_share)
    for label, best in survey.best_entries(gain_usages, book.error_rate) {
      if best is some([gain]) { book.gains[label] = to_gain(gain) }
    }

    shape_usages = swap_shapes(edit book, audio, pause_share)
    for label, best in survey.best_entries(shape_usages, book.error_rate) {
      if best is some(points) { book.shapes[label] = to_shape(points) }
    }

    if survey.silence_power(book, book.error_rate) > goal {
      pause_share = min(pause_growth * pause_share, max_pause_share)
    }
  }

  muting.quieted(book, audio)
}

// Makes one pass of swaps, and returns the gains' usages under their new labels.
fn swap_gains(edit book: Codebook, audio: [i16], pause_share: F64) -> List<Usage<1>> {
  claim has_same_entries(book, old book)

  usages = Survey.with_pauses(book, audio, pause_share).gains
  confusion = survey.confusion_of(moments.gain_vectors(book), usages, book.error_rate)
  labeling.rearrange(edit book.gains, confusion, _ => true).entries.map(entry => usages[entry])
}

// The same for the shapes.
fn swap_shapes(edit book: Codebook, audio: [i16], pause_share: F64) -> List<Usage<max_shape_size>> {
  claim has_same_entries(book, old book)

  usages = Survey.with_pauses(book, audio, pause_share).shapes
  confusion = survey.confusion_of(moments.shape_vectors(book), usages, book.error_rate)
  labeling.rearrange(edit book.shapes, confusion, _ => true).entries.map(entry => usages[entry])
}
