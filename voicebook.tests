// The package as a whole. tests/ has a file for each subject.

import ./demo/speech
import ./src/fixtures
import ./tests/helpers { small }

fn message_of<T: Owned, E: Shown>(call: fn() -> T fails E) -> Text {
  _ = call() catch e { return "{e}" }
  "it didn't fail"
}

test "relabeling helps under static, retraining helps more, and speech fades gradually" {
  audio = speech.babble(8, 1)
  ordinary = train(audio, 0.0, small)
  books = [ordinary, relabel(ordinary, audio, 0.02, 6), train(audio, 0.02, small)]
  rows = compare(books, speech.babble(8, 2), [0.0, 0.005, 0.01, 0.02, 0.04, 0.08])
  [before, relabeled, retrained] = rows[3].qualities else panic("there are three codebooks")
  expect rows[0].qualities[0].snr > 10.0

  // Tables this small gain 1.5 dB and then 1 dB. Larger ones leave more room to rearrange.
  expect relabeled.snr > before.snr + 1.0 and retrained.snr > relabeled.snr + 0.5
  for at in 1..rows.size {
    expect 0.0 < rows[at - 1].qualities[2].snr - rows[at].qualities[2].snr < 3.0
  }
}

test "training, decoding and loading say why they fail" {
  var rng = random.new(1)
  book = fixtures.any_book(Layout {}, edit rng)
  expect message_of(() => train(List.filled(80, i16(0)) + List.filled(39, i16(900)), 0.02))
    == "the training audio is silent, or shorter than a frame"
  expect message_of(() => book.decode([0; 7])) == "the last frame stops after 1 byte"
  expect message_of(() => book.decode([0; 8])) == "the last frame stops after 2 bytes"
  expect message_of(() => Codebook.from_bytes(Receiver.new(book, [900; 40]).to_bytes()))
    == "this isn't a saved codebook, or it's damaged"
}
