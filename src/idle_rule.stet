// The rule for an idle line, on which a modem hands over nothing but bytes of 00 or of FF.
//
// On a clear link the line plays exactly as silence did. With 2% of its bits flipped, or through a
// receiver with doubts of 0.02, it's at most twice as loud as that silence, or 8 if that's more.
// idle.stet looks for labels that meet this, and receiver.stet keeps to it.

import ./channel { ErrorRate }
import ./codebook { Codebook }
import ./quiet
import ./waveform { loudness, played }

// An ordinary or relabeled codebook doesn't record the static that it's for, so this stands in.
pub const usual_rate: ErrorRate = 0.02

// What a radio may report for each frame, even on a clear link.
pub const usual_doubt = 0.02

// How many times a mean square may grow, which is twice as loud. Moving labels for the idle line's
// sake may cost any other sound this much too, and no more.
pub const max_growth = 4.0

// A mean square that's never too loud, however quiet the old codebook was.
pub const faint_power = quiet.limit * quiet.limit

// Takes the mean squares of the idle line and of the old silence, under the same static or doubt.
pub fn allows_power(idle: F64, silence: F64) -> Bool {
  idle <= max_growth * silence or idle <= faint_power
}

// The root mean square that a receiver aims to play an idle frame within, with the usual doubt.
// Some codebooks have no silence that's as faint as 8, so theirs only has to stay near its level.
pub fn receiver_goal(book: Codebook, frame: [u8]) -> F64 {
  max(quiet.limit, 1.25 * loudness(played(book, frame)))
}

pub fn idle_frame(book: Codebook, idle_byte: u8) -> List<u8> {
  List.filled(book.layout.bytes_per_frame(), idle_byte)
}

// Those of a frame of 00 and a frame of FF that play as the codebook's own silence does.
pub fn silent_frames(book: Codebook) -> List<List<u8>> {
  silence = played(book, quiet.encoded_silence(book))
  frames = [u8(0x00), 0xff].map(byte => idle_frame(book, byte))
  frames.filter(frame => played(book, frame) == silence)
}
