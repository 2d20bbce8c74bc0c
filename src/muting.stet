// Makes sure that a muted microphone is heard as quiet on a clear link.
//
// An encoder that allows for static sends silence with whichever labels are quietest on average,
// and nothing makes their own entries quiet. So this listens to what the decoder really plays.

import ./codebook { Codebook }
import ./encoder { Encoder }
import ./quiet
import ./survey { loudness }

// The most that a frame may be heard at, as a root mean square.
const limit = 8.0

pub fn is_quiet(book: Codebook) -> Bool {
  encoder = Encoder.new(book)
  frames = quiet.muted_frames(book.layout)
  frames.all(samples => loudness(played(book, encoder.encode(samples))) <= limit)
}

fn played(book: Codebook, frame: [u8]) -> List<i16> {
  book.decode(frame) catch _ { panic("the encoder writes whole frames") }
}
