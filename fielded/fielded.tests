// Loads and plays fixed bytes, as a radio in the field would after an update.

import voicebook { Codebook, Encoder, ErrorRate, Layout, Receiver }

data Fielded { saved: [u8], frames: [u8], pcm: [u8], layout: Layout, error_rate: ErrorRate }

const default_saved: [u8] = embed "default.codebook"
const default_frames: [u8] = embed "default.frames"
const default_pcm: [u8] = embed "default.pcm"
const narrow_saved: [u8] = embed "narrow.codebook"
const narrow_frames: [u8] = embed "narrow.frames"
const narrow_pcm: [u8] = embed "narrow.pcm"
const narrow_receiver: [u8] = embed "narrow.receiver"
const narrow_doubted_pcm: [u8] = embed "narrow.doubted.pcm"

fn each_fielded() -> Fielded {
  each(
    Fielded {
      saved: default_saved,
      frames: default_frames,
      pcm: default_pcm,
      layout: Layout { shape_size: 8, shapes_per_frame: 5, shape_bits: 8, gain_bits: 8 },
      error_rate: 0.02,
    },
    Fielded {
      saved: narrow_saved,
      frames: narrow_frames,
      pcm: narrow_pcm,
      layout: Layout { shape_size: 3, shapes_per_frame: 4, shape_bits: 3, gain_bits: 4 },
      error_rate: 0.05,
    },
  )
}

fn samples_of(pcm: [u8]) -> List<i16> {
  List.filled_by(pcm.size / 2, at => i16.wrap(pcm.load_le16(2 * at)))
}

test "a codebook from the field loads, and plays its frames as it always has" {
  fielded = each_fielded()
  book = Codebook.from_bytes(fielded.saved)
  expect book.layout == fielded.layout and book.error_rate == fielded.error_rate
  expect book.decode(fielded.frames) == samples_of(fielded.pcm)
}

test "a codebook is saved in the bytes that a radio without the update can load" {
  fielded = each_fielded()
  expect Codebook.from_bytes(fielded.saved).to_bytes() == fielded.saved
}

// Each of the narrow codebook's sounds is far from the others, so just one frame is best for it.
test "a sound is sent as the frame that a radio without the update plays it from" {
  book = Codebook { ..Codebook.from_bytes(narrow_saved), error_rate: 0.0 }
  expect Encoder.new(book).encode(samples_of(narrow_pcm)) == narrow_frames
}

test "a receiver from the field loads, plays as it always has, and is saved in the same bytes" {
  receiver = Receiver.from_bytes(Codebook.from_bytes(narrow_saved), narrow_receiver)
  expect receiver.decode(narrow_frames, [0.1; 32]) == samples_of(narrow_doubted_pcm)
  expect receiver.to_bytes() == narrow_receiver
}
