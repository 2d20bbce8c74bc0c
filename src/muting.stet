// Makes sure that a muted microphone is heard as quiet on a clear link.
//
// An encoder that allows for static sends silence with whichever labels are quietest on average,
// and nothing makes their own entries quiet. So this listens to what the decoder really plays.

import ./codebook { Codebook, Table }
import ./encoder { Encoder }
import ./quiet
import ./survey
import ./waveform { loudness, played }

// An entry that's too loud is turned down to this, which leaves room for rounding.
const target = 7.0

pub fn is_quiet(book: Codebook) -> Bool {
  encoder = Encoder.new(book)
  frames = quiet.muted_frames(book.layout)
  frames.all(samples => loudness(played(book, encoder.encode(samples))) <= quiet.limit)
}

// Returns a codebook that's quiet already as it is. Otherwise it turns down either gains or shapes,
// whichever damages the audio less. A table that has few entries can't spare one.
pub fn quieted(take book: Codebook, audio: [i16]) -> Codebook {
  claim is_quiet(result)
  claim result.layout == old book.layout and identical(result.error_rate, old book.error_rate)

  if is_quiet(book) { return book }
  (by_gains, by_shapes) = (turned_down(book, :gains), turned_down(book, :shapes))
  rate = book.error_rate
  if survey.audio_error(by_gains, audio, rate) <= survey.audio_error(by_shapes, audio, rate) {
    by_gains
  } else {
    by_shapes
  }
}

// Each change can make the encoder pick other entries, even for frames that were quiet. But entries
// only ever get closer to zero, so this ends.
fn turned_down(take book: Codebook, table: Table) -> Codebook {
  claim is_quiet(result)
  claim result.layout == old book.layout and identical(result.error_rate, old book.error_rate)

  loop {
    var encoder = Encoder.new(book)
    for samples in quiet.muted_frames(book.layout) {
      if turn_down(edit book, table, encoder.encode(samples)) { encoder = Encoder.new(book) }
    }

    if is_quiet(book) { return book }
  }
}

// If the frame is too loud, turns down its gain or its loudest shape, and returns true.
fn turn_down(edit book: Codebook, table: Table, frame: [u8]) -> Bool {
  claim book.layout == old book.layout and identical(book.error_rate, old book.error_rate)

  layout = book.layout
  heard = played(book, frame)
  if loudness(heard) <= quiet.limit { return false }
  match table {
    :gains => {
      edit gain = book.gains[layout.gain_label(frame)]
      gain = u16(lowered(gain, loudness(heard)))
    }
    :shapes => {
      levels = heard.chunks(layout.shape_size).map(block => loudness(block))
      block = levels.find_max_by(level => level) else panic("a frame has a block")
      for edit point in book.shapes[layout.shape_label(frame, block)] {
        point = i16(lowered(point, levels[block]))
      }
    }
  }

  true
}

// Rounds toward zero, so that even a 1 gets smaller.
fn lowered(value: Int, heard_at: F64) -> Int {
  (F64(value) * target / heard_at).trunc().to_int() else panic("it was heard above the limit")
}
