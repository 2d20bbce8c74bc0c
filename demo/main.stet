// A program that uses the package.

import cli
import io
import random
import unicode
import voicebook { Codebook, Comparison, Encoder, ErrorRate, Quality, Receiver }
import ./speech
import ./wav { Recording }

// Trains codebooks on the first three quarters of a recording, and compares them on the rest.
data Options {
  recording: cli.File?,  // a 16-bit mono WAV file, or else made-up speech is used
  error_rate: ErrorRate = 0.02,  // the bit error rate to train for
  out: cli.File?,  // a folder for the codebooks, and for how each sounds as reception fades
}

Options is cli.Cli {
  recording as "WAV", error_rate as "--error-rate RATE", out as "--out FOLDER"
}

const error_rates: List<ErrorRate> = [0.0, 0.001, 0.005, 0.01, 0.02, 0.05, 0.1]
const names: List<Text> = ["ordinary", "relabeled", "retrained"]
const reported_rates: List<ErrorRate> = [0.0, 0.005, 0.02, 0.05, 0.1, 0.3, 0.5]
const dropout_files: List<Text> = ["dropouts-plain.wav", "dropouts-doubts.wav"]

fn main() -> u8 {
  options = cli.read<Options>("demo") catch e { return cli.report(e) }
  if options.recording is some(file) and options.out is some(folder) { check_is_safe(file, folder) }
  recording = if options.recording is some(file) {
    wav.decode(io.read(file.path()))
  } else {
    Recording { sample_rate: speech.sample_rate, samples: speech.babble(120, 1) }
  }

  split = recording.samples.size * 3 / 4
  (known, unheard) = (recording.samples[..split], recording.samples[split..])
  ordinary = voicebook.train(known, 0.0)
  relabeled = voicebook.relabel(ordinary, known, options.error_rate)
  retrained = voicebook.retrain(ordinary, known, options.error_rate)
  books = [ordinary, relabeled, retrained]
  print_table(voicebook.compare(books, unheard, error_rates))
  receiver = Receiver.new(retrained, known)
  print_ways_of_playing(receiver, unheard)

  if options.out is some(folder) {
    io.make_folders(folder.path())
    io.save("{folder.path()}/original.wav", wav.encode(unheard, recording.sample_rate))
    for at, book in books {
      heard = through_fading_link(book, unheard)
      io.save("{folder.path()}/{names[at]}.wav", wav.encode(heard, recording.sample_rate))
      io.save("{folder.path()}/{names[at]}.codebook", book.to_bytes())
    }

    for at, heard in through_dropouts(receiver, unheard) {
      io.save("{folder.path()}/{dropout_files[at]}", wav.encode(heard, recording.sample_rate))
    }
  }

  0
}

data WouldOverwrite { name: Text }

WouldOverwrite is Shown {
  fn text(self) -> Text {
    "{@name} would overwrite the recording, so choose another folder"
  }
}

// Fails if the recording, which may be the only copy, is one of the files that the demo saves.
fn check_is_safe(recording: cli.File, out: cli.File) {
  book_files = names.flat_map(book => ["{book}.wav", "{book}.codebook"])
  for name in ["original.wav"] + book_files + dropout_files {
    if io.is_same_file(recording.path(), "{out.path()}/{name}") { fail WouldOverwrite { name } }
  }
}

fn print_table(comparisons: [Comparison]) {
  var rows: List<List<Text>> = [["bits flipped"] + names]
  for comparison in comparisons {
    rows.push([percentage(comparison.error_rate)] + comparison.qualities.map(describe))
  }

  Console.print("Signal to noise in dB, overall (and segmental). Higher is better.")
  Console.print(unicode.format_table(rows, [:right, :right, :right, :right]).trim_end())
}

fn print_ways_of_playing(receiver: Receiver, audio: [i16]) {
  count = audio.size.ceil_div(receiver.book.layout.samples_per_frame())
  links = reported_rates.map(rate => (percentage(rate), List.filled(count, rate)))
  var rows: List<List<Text>> = [["bits flipped", "plain", "doubt a frame", "doubt a bit"]]
  for (name, rates) in links + [("dropouts", fade_with_dropouts(count))] {
    scores = voicebook.compare_playing(receiver, audio, rates, 1)
    rows.push([name, describe(scores.plain), describe(scores.by_frame), describe(scores.by_bit)])
  }

  Console.print("\nThe retrained codebook, on a link that reports doubts.")
  Console.print(unicode.format_table(rows, [:right, :right, :right, :right]).trim_end())
}

fn percentage(error_rate: ErrorRate) -> Text { "{(100.0 * error_rate).to_fixed(1)}%" }

fn describe(quality: Quality) -> Text {
  segmental = quality.segmental_snr.map(snr => snr.to_fixed(1)) else "none"
  "{quality.snr.to_fixed(1)} ({segmental.pad_start(4)})"
}

// Sends the audio over a link that starts clear, and ends up flipping a tenth of the bits.
fn through_fading_link(book: Codebook, audio: [i16]) -> List<i16> {
  var frames = Encoder.new(book).encode(audio), rng = random.new(1)
  size = book.layout.bytes_per_frame()
  count = frames.size / size
  for number in 0..count {
    error_rate = 0.1 * F64(number) / F64(count)
    _ = voicebook.add_static(edit frames.chunk(number, size), error_rate, edit rng)
  }

  book.decode(frames)
}

// The same fade, which also loses the last 20 of every 400 frames.
fn fade_with_dropouts(count: Size) -> List<ErrorRate> {
  List<ErrorRate>.filled_by(count, number => {
    if number % 400 >= 380 { 0.5 } else { 0.1 * F64(number) / F64(count) }
  })
}

// Returns what plain decoding and the receiver make of the same received bits.
fn through_dropouts(receiver: Receiver, audio: [i16]) -> List<List<i16>> {
  book = receiver.book
  var frames = Encoder.new(book).encode(audio), rng = random.new(1)
  rates = fade_with_dropouts(frames.size / book.layout.bytes_per_frame())
  doubts = voicebook.add_noise(book.layout, edit frames, rates, edit rng)
  [book.decode(frames), receiver.decode(frames, doubts)]
}
