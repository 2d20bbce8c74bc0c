// Reads and writes WAV files that have one channel of 16-bit samples.

import cursor

// The header has to hold twice the rate, as its bytes per second.
pub type SampleRate = u32 where 0 < it < 1 << 31

pub data Recording { sample_rate: SampleRate, samples: List<i16> }

pub type BadWav = not_wav | truncated | unsupported

BadWav is Shown {
  fn text(self) -> Text {
    match self {
      :not_wav => "this isn't a WAV file"
      :truncated => "the WAV file is cut short"
      :unsupported => "the WAV file must have one channel of 16-bit PCM"
    }
  }
}

const pcm = 1
const extensible = 0xfffe

// A program that writes to a pipe can't go back to fill in the size.
const unknown_size = 0xffff_ffff

pub fn decode(file: [u8]) -> Recording fails BadWav {
  if not (file.size >= 12 and file.starts_with("RIFF") and file[8..].starts_with("WAVE")) {
    fail :not_wav
  }

  decode_chunks(file[12..]) catch cursor.Error(_) { fail :truncated }
}

fn decode_chunks(chunks: [u8]) -> Recording {
  var input = cursor.new(chunks)
  var sample_rate: SampleRate? = none
  loop {
    name = input.bytes(4)
    size = input.le32()
    body = input.bytes(if size == unknown_size { input.remaining() } else { Int(size) })
    if name == "fmt ".bytes { sample_rate = decode_format(body) }
    if name == "data".bytes {
      return Recording {
        sample_rate: sample_rate else fail BadWav.not_wav,
        samples: List.filled_by(body.size / 2, at => i16.wrap(body.load_le16(2 * at))),
      }
    }

    _ = input.bytes(size % 2)  // Chunks are padded to an even size.
  }
}

fn decode_format(format: [u8]) -> SampleRate fails BadWav {
  encoding = format.le16(if format.le16(0) == extensible { 24 } else { 0 })
  (channels, bits) = (format.le16(2), format.le16(14))
  if encoding != pcm or channels != 1 or bits != 16 { fail :unsupported }
  SampleRate.of(format.load_le32(4)) else fail :not_wav
}

pub fn encode(samples: [i16], sample_rate: SampleRate) -> List<u8> {
  var file = List<u8>()
  file.extend("RIFF")
  file.put_le32(u32(36 + 2 * samples.size))
  file.extend("WAVEfmt ")
  file.put_le32(16)
  file.put_le16(pcm)
  file.put_le16(1)  // channels
  file.put_le32(sample_rate)
  file.put_le32(2 * sample_rate)  // bytes a second
  file.put_le16(2)                // bytes a sample
  file.put_le16(16)               // bits a sample
  file.extend("data")
  file.put_le32(u32(2 * samples.size))
  for sample in samples { file.put_le16(u16.wrap(sample)) }
  file
}
