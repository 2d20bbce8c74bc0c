# voicebook
This package is a fixed-rate voice codec for radios that have no spare bits for repair codes. It learns a *codebook* of short waveform shapes and levels of loudness from your audio, and labels them so that a flipped bit usually selects a similar sound. Speech then roughens gradually as reception fades.

Audio is one channel of 16-bit samples. By default a frame is 40 samples in 6 bytes, which at 8 kHz is 9,600 bit/s. It has no header or check bits, so your radio has to find where frames start. The package has only been tried on made-up speech and simulated static.

## Using it
**Most users want a codebook that's trained for their link's static,** from `train(audio, error_rate)`. It gives up about 1 dB on a clear link, and in the demo gains 6 dB when 2% of the bits are flipped. A rate of 0 gives an *ordinary* codebook, which takes no account of static. Use `relabel` only if you have an ordinary codebook that mustn't lose anything on a clear link.

Take these steps in this order, since each one's result belongs to the codebook before it:
1. **Train** on a few minutes of your talkers' speech.
2. **Silence the idle line,** if your modem hands over bytes of FF or 00 between calls. They would play as a buzz.
3. **Prepare a receiver,** if your radio reports a *doubt* for each bit or frame, which is the chance that a bit arrived wrong. A receiver plays the average of the sounds that could have been sent.

Add the package to your project with `stet add ../voicebook radio/voicebook`, save this as src/main.stet, and run it with `stet run src/main.stet`.

```stet
import random
import radio/voicebook { Codebook, Encoder, ErrorRate, Quality, Receiver }

fn main() {
  // This tone stands in for a few minutes of your talkers' speech.
  audio = List.filled_by(16_000, at => {
    i16((9000.0 * (0.3 * F64(at)).sin()).to_int_clamped(-9000, 9000))
  })

  // Do this once, for a link that flips 2% of its bits and a modem that idles on FF.
  trained = voicebook.train(audio, 0.02)
  silenced = voicebook.silence_idle_line(trained, 0xff)
  saved_book = silenced.to_bytes()
  saved_receiver = Receiver.new(silenced, audio).to_bytes()

  // Every radio loads the same bytes.
  book = Codebook.from_bytes(saved_book)
  receiver = Receiver.from_bytes(book, saved_receiver)

  // One radio encodes. The simulated link flips bits, and reports a doubt for each.
  var frames = Encoder.new(book).encode(audio), rng = random.new(1)
  rates = List<ErrorRate>.filled(frames.size / book.layout.bytes_per_frame(), 0.02)
  doubts = voicebook.add_noise(book.layout, edit frames, rates, edit rng)

  // Another plays them. The last frame is filled with silence, so it can be a little longer.
  plain = Quality.of(audio, book.decode(frames)[..audio.size]).snr
  doubted = Quality.of(audio, receiver.decode(frames, doubts)[..audio.size]).snr
  Console.print("{frames.size} bytes, {plain.to_fixed(1)} dB, or {doubted.to_fixed(1)} with doubts")
}
```
```text
2400 bytes, 17.5 dB, or 20.4 with doubts
```

| Call | What it does |
|-|-|
| `train(audio, error_rate, options)` | Learns a codebook. The options choose the layout, the rounds and the seed, and may be left out. |
| `retrain(book, audio, error_rate)` | Adapts a codebook to other audio or other static. |
| `relabel(book, audio, error_rate)` | Only swaps labels, so it gains less under static than training does. |
| `silence_idle_line(book, idle_byte)` | Moves labels so that `0x00` or `0xff` plays exactly as silence did. With 2% of its bits flipped or doubts of 0.02, the line stays at most twice as loud as that silence, or a root mean square of 8 if that's more. |
| `Receiver.new(book, audio)` | Prepares to play by doubts, with any codebook. |
| `encoder.encode(audio)`, `book.decode(frames)`, `receiver.decode(frames, doubts)` | Convert a whole recording. Doubts are from 0 to 0.5, and come in the order of the bits, highest first. |
| `encoder.encode_frame`, `book.decode_frame`, `receiver.decode_frame` | Convert one frame in your own buffers, for a live link. Their sizes must be `book.layout.samples_per_frame()` and `book.layout.bytes_per_frame()`. |
| `to_bytes()`, `Codebook.from_bytes(saved)`, `Receiver.from_bytes(book, saved)` | Save and load, with a checksum. By default a codebook takes 9 KB, and a receiver 17 KB. |
| `add_static`, `add_noise` | Simulate a link that flips bits, and one that also reports doubts. |
| `compare`, `compare_playing` | Score codebooks, or ways of playing, under the same simulated static. |

A frame is one gain label and then a label for each shape, and a sample is the gain times a point of the shape. The default `Layout` has 256 gains and 256 shapes of 8 samples, with 5 shapes in a frame. In other layouts, a label has up to 8 bits, a shape up to 16 samples and a frame up to 16 shapes, and a frame must fill whole bytes.

## What to watch for
- **Every radio on the link needs the same codebook,** senders too. One that has another plays or sends noise, and gets no error. Silencing the idle line makes another codebook.
- **If you train or relabel again, repeat the later steps.** The idle byte needn't stay silent, and the old receiver is refused.
- **Cut out a loud tone or crash that fills over a tenth of your recording.** Training leaves out a shorter one, but a longer one can turn faint speech down as far as silence, with no error.
- **Train afresh for audio at a very different level,** since `retrain` only refines the entries that it has.
- **Relabeling makes some faint sounds worse under static,** such as hiss from about 32 to 100 and very faint speech. Use `retrain` if your link carries them.
- **Silence only the byte that your modem sends.** The other one can get far louder. If the call fails with `:would_damage`, as it often does for a relabeled codebook with FF, `retrain` for your static first.
- **Prepare a receiver from audio like what it will carry, and don't overstate doubts.** Either mistake can make it worse than plain decoding. Give a lost frame doubts of exactly 0.5, and it's silent.
- **If a muted microphone whines, retrain the codebook and prepare a new receiver.** Those that you saved earlier play as they did. With a new codebook from `train` or `retrain`, zeros, an offset or hiss from -8 to 8 play at 8 or less on a clear link, though speech pays for that in very small layouts.

[LIMITS.md](LIMITS.md) has the rarer limits, the trial figures and the timings.

## The demo
```sh
stet build demo/main.stet -o tmp/demo
tmp/demo --out tmp/heard
```
```text
Signal to noise in dB, overall (and segmental). Higher is better.
bits flipped     ordinary    relabeled    retrained
        0.0%  13.0 (11.7)  13.0 (11.7)  11.8 (10.0)
        0.1%  10.8 (11.0)  12.4 (11.3)  11.6 ( 9.9)
        0.5%   7.8 ( 8.7)   9.9 ( 9.5)  11.0 ( 9.4)
        1.0%   5.4 ( 6.5)   8.3 ( 7.8)  10.4 ( 8.9)
        2.0%   2.8 ( 3.6)   5.9 ( 5.4)   9.1 ( 7.8)
        5.0%  -0.5 (-0.3)   2.5 ( 1.2)   6.6 ( 5.4)
       10.0%  -2.6 (-3.1)  -0.1 (-2.0)   3.6 ( 2.3)

The retrained codebook, on a link that reports doubts.
bits flipped        plain  doubt a frame  doubt a bit
        0.0%  11.8 (10.0)    11.8 (10.0)  11.8 (10.0)
        0.5%  11.0 ( 9.4)    11.0 ( 9.4)  11.3 ( 9.7)
        2.0%   9.1 ( 7.8)     9.1 ( 7.8)  10.1 ( 8.6)
        5.0%   6.5 ( 5.3)     6.6 ( 5.2)   8.0 ( 6.6)
       10.0%   3.7 ( 2.2)     3.9 ( 2.4)   5.3 ( 4.0)
       30.0%  -1.5 (-4.3)     0.4 (-1.0)   0.7 (-0.9)
       50.0%  -4.2 (-6.6)     0.0 ( 0.0)   0.0 ( 0.0)
    dropouts   4.0 ( 4.9)     5.1 ( 5.2)   6.2 ( 6.5)
```
It trains for a rate of 2% on made-up speech, and scores speech that it hasn't heard. The last row is a fade from 0 to 10% that also loses 20 of every 400 frames. tmp/heard gets each codebook, and WAV files of how they sound as reception fades. To use your own recording, pass a 16-bit mono WAV file, and to train for another rate, pass `--error-rate 0.05`.

## What's proved
The proofs assume that memory doesn't run out, and that Stet's library, including its sort, works as documented. `encode_frame` and both kinds of `decode_frame` need a frame and a buffer of the right sizes, and panic otherwise. The compiler checks that none of those three allocates.

**Frames**
- A frame's bits are the gain's label and then each shape's, highest bit first, with none left over. The labels that the encoder chooses always fit, and read back from its frame as they were.
- The size of what `encode` returns depends only on the layout and the number of samples, and each whole frame of audio is encoded by itself. Filling out a last, partial frame with silence is only tested.

**Decoding**
- Every possible frame decodes to a full frame of 16-bit samples, with any codebook. Each sample is the gain that those bits name times a point of the shape that they name, rounded, and one that's too loud is clipped instead of wrapping around.
- Decoding always ends and never panics. `decode` refuses only input that stops partway through a frame.
- A frame that arrives intact plays the same, whatever bits were flipped in the other frames.

**Playing by doubts**
- With any receiver and any doubts from 0 to 0.5, every frame plays as a full frame of 16-bit samples. Playing always ends and never panics. That the samples are the right average is only tested.
- A frame with no doubt plays exactly as plain decoding plays it, and one whose doubts are all 0.5 is silent.
- A frame of a recording plays as it would alone, whatever the other frames' bits and doubts are.
- Playing refuses exactly these: a doubt that isn't from 0 to 0.5, the wrong number of doubts, and input that stops partway through a frame. A refusal leaves your buffer as it was.
- `Receiver.new` keeps the codebook that it was given.

**Encoding**
- `Encoder.new`, `encode` and `encode_frame` always end and never panic, for any codebook and any samples. That the labels they choose are good ones is only tested.

**Training and labels**
- Each entry has exactly one label. `relabel` never loses an entry or doubles one, and leaves the layout, the error rate and the first shape as they were.
- Two labels are swapped only if that lowers the calculated expected error, so a pass of swaps never raises it. A swap that's tried and lowers it is made, unless `relabel`'s own limits refuse it.
- That error is the chance of each mix-up between two labels times the damage that it does, added up. The sum is proved. That the chances and damages are right for your audio, a quiet channel and the error rate, and aren't rounded too coarsely, is only tested.
- `train` and `retrain` return the layout and the error rate that were asked for.
- `train`, `retrain`, `relabel` and `Receiver.new` refuse only audio whose whole frames are all silent.

**An idle line**
- `silence_idle_line` never loses a gain or a shape or doubles one, and leaves the layout and the error rate as they were.
- It fails with `:bad_byte` exactly when the byte is neither 00 nor FF.
- If the idle byte already plays as silence does, and meets the checks below on static and doubts, the codebook comes back unchanged. Which other codebooks are accepted is only tested.

**Saving**
- A saved codebook loads exactly as it was, in the same release. So does a saved receiver, with its own codebook, and it's refused with any other.
- Loading either one always ends and never panics, whatever bytes it's given.

## What's only tested or checked
Three calls check their own results every time, and it's proved that no result skips or fails those checks. The checks' own calculations are only tested. They try a muted microphone at every steady level from -8 to 8, but with only some kinds of hiss.
- **`train` and `retrain`** check that a muted microphone is quiet on a clear link, and turn entries down until it is.
- **`relabel`** checks that it hasn't raised the calculated loudness of a muted microphone, or the calculated error of your audio, under the stated static.
- **`silence_idle_line`** checks that the idle line is as quiet as the table above says, through a receiver that has no audio. It also checks that a muted microphone stays quiet on a clear link, and gets at most twice as loud at 2%. At 21 rates from 0.1% to 10%, it may get twice as loud or reach 8. The rates between those are only tested.

The rest is only tested:
- Speech does better under static with a trained or relabeled codebook, fades gradually, and gains from true doubts. A short loud sound costs it little, and silencing the idle line does it little harm.
- Other kinds of hiss stay quiet too, and so does a muted microphone under static or through a receiver. An idle line stays quiet through a receiver that was prepared from your audio.
- Relabeling an ordinary codebook changes no sample on a clear link, and training doesn't waste labels on copies.
- The encoder picks the best frame, swaps are judged by the right weights, and a receiver plays the right average. Tests compare each of those with a slow, plain model.
- The value of a bit whose doubt is 0.5 makes no difference, and one doubt for a frame plays as that doubt for each bit.
- Codebooks, receivers and frames that radios already have still load and play the same, and damaged or impossible saved bytes are refused.
- The simulated links and the scores are right.

Training, relabeling, silencing an idle line, preparing a receiver, the simulated links and comparisons aren't proved never to panic. A layout or an error rate that's out of range panics, and so does the wrong number of error rates for a link.

## Working on the package
`stet prove --thorough` proves the claims, and `stet test --thorough --scripts` runs all of the tests. NOTES.md has the rules that a change has to keep.

| Where | What's there |
|-|-|
| voicebook.stet | The public calls and their claims |
| src/ | The code. Each file begins by saying what it's for, and has any tests of its own beside it. |
| tests/ | Tests of the public calls on small codebooks, with a file for each subject |
| full_size/ | Programs that check full-size codebooks, which the scripts in test/ run |
| fielded/ | Bytes that radios already have |
| demo/, bench/ | The demo and the benchmark |
