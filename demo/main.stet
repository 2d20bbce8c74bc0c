// A program that uses the package.

import cli
import io
import random
import unicode
import voicebook { Codebook, Comparison, Encoder, ErrorRate, Quality }
import ./speech
import ./wav { Recording }

// Trains codebooks on the first three quarters of a recording, and compares them on the rest.
data Options {
  recording: cli.File?,  // a 16-bit mono WAV file, or else made-up speech is used
  error_rate: ErrorRate = 0.02,  // the bit error rate to train for
  out: cli.File?,  // a folder for the codebooks, and for how each sounds as reception fades
}

Options is cli.Cli {
  recording as "WAV", error_rate as "--error-rate RATE", out as "--out FOLDER"
}

const error_rates: List<ErrorRate> = [0.0, 0.001, 0.005, 0.01, 0.02, 0.05, 0.1]
const names: List<Text> = ["ordinary", "relabeled", "retrained"]

fn main() -> u8 {
  options = cli.read<Options>("demo") catch e { return cli.report(e) }
  if options.recording is some(file) and options.out is some(folder) { check_is_safe(file, folder) }
  recording = if options.recording is some(file) {
    wav.decode(io.read(file.path()))
  } else {
    Recording { sample_rate: speech.sample_rate, samples: speech.babble(120, 1) }
  }

  split = recording.samples.size * 3 / 4
  (known, unheard) = (recording.samples[..split], recording.samples[split..])
  ordinary = voicebook.train(known, 0.0)
  relabeled = voicebook.relabel(ordinary, known, options.error_rate)
  retrained = voicebook.retrain(ordinary, known, options.error_rate)
  books = [ordinary, relabeled, retrained]
  print_table(voicebook.compare(books, unheard, error_rates))

  if options.out is some(folder) {
    io.make_folders(folder.path())
    io.save("{folder.path()}/original.wav", wav.encode(unheard, recording.sample_rate))
    for at, book in books {
      heard = through_fading_link(book, unheard)
      io.save("{folder.path()}/{names[at]}.wav", wav.encode(heard, recording.sample_rate))
      io.save("{folder.path()}/{names[at]}.codebook", book.to_bytes())
    }
  }

  0
}

data WouldOverwrite { name: Text }

WouldOverwrite is Shown {
  fn text(self) -> Text {
    "{@name} would overwrite the recording, so choose another folder"
  }
}

// Fails if the recording, which may be the only copy, is one of the files that the demo saves.
fn check_is_safe(recording: cli.File, out: cli.File) {
  for name in ["original.wav"] + names.flat_map(book => ["{book}.wav", "{book}.codebook"]) {
    if io.is_same_file(recording.path(), "{out.path()}/{name}") { fail WouldOverwrite { name } }
  }
}

fn print_table(comparisons: [Comparison]) {
  var rows: List<List<Text>> = [["bits flipped"] + names]
  for comparison in comparisons {
    rows.push(
      ["{(100.0 * comparison.error_rate).to_fixed(1)}%"] + comparison.qualities.map(describe)
    )
  }

  Console.print("Signal to noise in dB, overall (and segmental). Higher is better.")
  Console.print(unicode.format_table(rows, [:right, :right, :right, :right]).trim_end())
}

fn describe(quality: Quality) -> Text {
  segmental = quality.segmental_snr.map(snr => snr.to_fixed(1)) else "none"
  "{quality.snr.to_fixed(1)} ({segmental.pad_start(4)})"
}

// Sends the audio over a link that starts clear, and ends up flipping a tenth of the bits.
fn through_fading_link(book: Codebook, audio: [i16]) -> List<i16> {
  var frames = Encoder.new(book).encode(audio), rng = random.new(1)
  size = book.layout.bytes_per_frame()
  count = frames.size / size
  for number in 0..count {
    error_rate = 0.1 * F64(number) / F64(count)
    _ = voicebook.add_static(edit frames.chunk(number, size), error_rate, edit rng)
  }

  book.decode(frames)
}
