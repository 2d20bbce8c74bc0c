// Times the package on made-up speech at 8 kHz.

import random
import voicebook { Encoder, Layout, Receiver, TrainingOptions }
import ../demo/speech

fn timed<T: Owned, E>(name: Str, work: fn() -> T fails E) -> T fails E {
  start = Clock.monotonic()
  answer = work()
  Console.print("  {name}: {(Clock.monotonic() - start).ms()} ms")
  answer
}

fn measure(name: Str, layout: Layout, known: [i16], unheard: [i16]) {
  Console.print(name)
  options = TrainingOptions { layout }
  book = timed("train on ten minutes", () => voicebook.train(known, 0.02, options))
  var frames = timed("encode an hour", () => Encoder.new(book).encode(unheard))
  var rng = random.new(1)
  _ = timed("add static to it", () => voicebook.add_static(edit frames, 0.02, edit rng))
  heard = timed("decode it", () => book.decode(frames))
  quality = voicebook.Quality.of(unheard, heard[..unheard.size])
  Console.print("  signal to noise: {quality.snr.to_fixed(2)} dB")

  receiver = timed("prepare a receiver on ten minutes", () => Receiver.new(book, known))
  frames = Encoder.new(book).encode(unheard)
  rates = List<voicebook.ErrorRate>.filled(frames.size / layout.bytes_per_frame(), 0.02)
  doubts =
    timed("add noise to an hour", () => voicebook.add_noise(layout, edit frames, rates, edit rng))
  played = timed("play it by its doubts", () => receiver.decode(frames, doubts))
  Console.print(
    "  signal to noise: {voicebook.Quality.of(unheard, played[..unheard.size]).snr.to_fixed(2)} dB"
  )
}

fn main() {
  (known, unheard) = (speech.babble(600, 1), speech.babble(3600, 2))
  measure("The default layout", Layout {}, known, unheard)
  measure("The largest layout", Layout { shape_size: 16, shapes_per_frame: 16 }, known, unheard)
}
