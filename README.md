# voicebook
A fixed-rate voice codec for radios that have no spare bits for repair codes. It learns short waveform shapes and levels of loudness from your audio, and labels them so that a flipped bit usually selects a similar sound. Speech then roughens gradually as reception fades.

## Using it
Add the package to your project with `stet add ../voicebook radio/voicebook`. Audio is one channel of 16-bit samples.

```stet
import random
import radio/voicebook { Codebook, Encoder, Quality }

fn main() {
  // This tone stands in for a few minutes of your talkers' speech.
  audio = List.filled_by(16_000, at => {
    i16((9000.0 * (0.3 * F64(at)).sin()).to_int_clamped(-9000, 9000))
  })

  // Train once, for a link that flips 2% of its bits, and give every radio the same bytes.
  saved = voicebook.train(audio, 0.02).to_bytes()
  book = Codebook.from_bytes(saved)

  var frames = Encoder.new(book).encode(audio), rng = random.new(1)
  flipped = voicebook.add_static(edit frames, 0.02, edit rng)
  heard = book.decode(frames)

  // The encoder fills the last frame with silence, so what's heard can be a little longer.
  snr = Quality.of(audio, heard[..audio.size]).snr
  Console.print("{frames.size} bytes, {flipped} bits flipped, {snr.to_fixed(1)} dB")
}
```

| Call | What it does |
|-|-|
| `train(audio, error_rate, options)` | Learns a codebook. The options choose the layout, the rounds and the seed, and may be left out. A rate of 0 gives an ordinary codebook. A muted microphone is quiet on a clear link, whatever the audio. A short, loud sound is left out (see below). |
| `relabel(book, audio, error_rate)` | Only swaps labels, so an ordinary codebook loses nothing on a clear link. Under that static, silence and faint hiss play no louder than they did, but slightly louder sounds can get worse (see below). |
| `retrain(book, audio, error_rate)` | Swaps labels and moves entries. It gives up a little on a clear link, and gains more under static. A muted microphone is quiet, as with `train`. Spare copies of an entry are replaced from the audio, and otherwise it only refines the codebook (see below). |
| `silence_idle_line(book, idle_byte)` | Only moves labels, so that a modem's idle bytes, `0x00` or `0xff`, play as silence. Call it last, before preparing a receiver. Some codebooks are refused (see below). |
| `encoder.encode(audio)`, `book.decode(frames)` | Convert a whole recording. |
| `encoder.encode_frame(samples, edit frame)`, `book.decode_frame(frame, edit samples)` | Convert one frame in your own buffers, for a live link. Their sizes must be `book.layout.samples_per_frame()` and `book.layout.bytes_per_frame()`. |
| `book.to_bytes()`, `Codebook.from_bytes(saved)` | Save and load a codebook, with a checksum. The default layout's takes 9 KB. |
| `add_static(edit frames, error_rate, edit rng)` | Flips bits at random, as the link would. |
| `compare(books, audio, error_rates)` | Scores each codebook under the same simulated static. |
| `Receiver.new(book, audio)` | Prepares to play by the radio's doubts (see below), with any codebook. It learns how often each label is sent. |
| `receiver.decode(frames, doubts)`, `receiver.decode_frame(frame, doubts, edit samples)` | Play a recording, or one frame in your own buffers. They take a doubt for each bit, or one for each frame. |
| `receiver.to_bytes()`, `Receiver.from_bytes(book, saved)` | Save and load a receiver, with a checksum. It's refused with any other codebook. The default layout's takes 17 KB, which includes a copy of its codebook. |
| `add_noise(layout, edit frames, error_rates, edit rng)` | Flips each frame's bits at its own rate, and returns the true doubt for each bit. |
| `compare_playing(receiver, audio, error_rates)` | Scores plain decoding and the receiver on the same bits from that link. It takes a rate for each frame. |

A frame is one gain label and then a label for each shape, highest bit first, with no header or check bits. A sample is the gain times a point of the shape. The default `Layout` has 256 gains and 256 shapes of 8 samples, and puts 5 shapes in a frame of 6 bytes. At 8 kHz that's 5 ms a frame, and 9,600 bit/s. In other layouts, a label has up to 8 bits, a shape up to 16 samples and a frame up to 16 shapes, and a frame must fill whole bytes.

## Playing by the radio's doubts
A bit's doubt is the chance that it arrived wrong, from 0 to 0.5. A `Receiver` plays the average of the sounds that could have been sent, and needs nothing more over the air. With no doubt, a frame plays exactly as `book.decode` plays it. **Give a lost frame doubts of exactly 0.5,** and it's silent.

```stet
import random
import radio/voicebook { Codebook, Encoder, ErrorRate, Receiver }

fn through_a_dropout(book: Codebook, audio: [i16]) -> List<i16> {
  // Prepare it once, where the audio is, and give the bytes to each radio that has this codebook.
  saved = Receiver.new(book, audio).to_bytes()
  receiver = Receiver.from_bytes(book, saved)

  // This link loses the first 20 frames, and flips 2% of the other bits.
  var frames = Encoder.new(book).encode(audio), rng = random.new(1)
  count = frames.size / book.layout.bytes_per_frame()
  rates = List<ErrorRate>.filled_by(count, number => if number < 20 { 0.5 } else { 0.02 })
  doubts = voicebook.add_noise(book.layout, edit frames, rates, edit rng)
  receiver.decode(frames, doubts)
}
```
Doubts come in the order of the bits, highest first. One that's out of range, or the wrong number of them, fails with `BadDoubts`, and nothing is played. "A receiver's limits" below says what wrong doubts cost.

## An idle line
Between calls, some modems keep handing over bytes of FF or 00, which play as a buzz. `silence_idle_line(book, 0xff)` returns a codebook that plays them exactly as `book` plays silence on a clear link. With the demo's retrained codebook, that takes FF from a root mean square of about 1,630 to 1.4. The result has the same layout, error rate, gains and shapes, and is saved as any other, so today's radios load it. The idle line also stays at most twice as loud as that silence, or 8 if that's more, on average with 2% of its bits flipped, and through a newly prepared receiver with doubts of 0.02. A codebook comes back unchanged only if it meets all of that already.

- **Make this call last, before preparing a receiver.** `train`, `relabel` and `retrain` needn't keep the idle byte silent, and a receiver for the old codebook is refused with the new one.
- **Every radio on the link needs the new codebook,** senders too, since the labels have moved. One that misses it plays or sends noise, and gets no error.
- **A call is for one idle byte, and the other byte can get far louder.** With FF, the demo's ordinary codebook goes from playing 00 at 0 to about 15,000. Calling it again for the other one usually brings the first one's buzz back.

Any two entries stay as many flipped bits apart as they were, so a codebook that was trained for static does just as well under it. But of equal entries, an ordinary or relabeled codebook's encoder sends the one with the lowest label, and moving labels can put a spare copy first, whose neighbors are far louder. The call looks for a way around that, and fails with `IdleRefused` in these cases:

| Failure | When |
|-|-|
| `:bad_byte` | The idle byte is neither 00 nor FF. |
| `:would_damage` | It finds no labels that keep the idle line that quiet. Or with 2% of the bits flipped, the best labels that it finds would more than double the error of some gain or shape, or the loudness of a quiet channel, as a root mean square. Or at another rate from 0.1% to 10%, a quiet channel would be over twice as loud, and above 8. Or a muted microphone that was quiet on a clear link would play above 8. |

It only inverts and reorders the bits of a table's labels, so other labels might suit a codebook that it refuses. **If yours is refused, `retrain` it for your static first.** These are trials in eight layouts, with clean, faint, noisy and offset speech, and not guarantees:

| Codebook | Refused with 00 | Refused with FF | If it's accepted |
|-|-:|-:|-|
| Retrained for 0.001% to 30% | 0 of 480 | 0 of 480 | It does as it did under that static. |
| Retrained for 1e-9, which is all but ordinary | 1 of 80 | 6 of 80 | A quiet channel was at most 5% louder. |
| Relabeled | 3 of 160 | **67 of 160, and all 20 with the default layout** | A quiet channel was no louder. |
| Ordinary | 0 of 80 | 0 of 80 | A quiet channel was at most 12% louder. In other trials, speech's calculated error rose by up to 0.3 dB. |

With FF, it has also refused about half of the codebooks that were retrained for 50%.

## The demo
```sh
stet build demo/main.stet -o tmp/demo
tmp/demo --out tmp/heard
```
```text
Signal to noise in dB, overall (and segmental). Higher is better.
bits flipped     ordinary    relabeled    retrained
        0.0%  13.0 (11.7)  13.0 (11.7)  11.8 (10.0)
        0.1%  10.8 (11.0)  12.4 (11.3)  11.6 ( 9.9)
        0.5%   7.8 ( 8.7)   9.9 ( 9.5)  11.0 ( 9.4)
        1.0%   5.4 ( 6.5)   8.3 ( 7.8)  10.4 ( 8.9)
        2.0%   2.8 ( 3.6)   5.9 ( 5.4)   9.1 ( 7.8)
        5.0%  -0.5 (-0.3)   2.5 ( 1.2)   6.6 ( 5.4)
       10.0%  -2.6 (-3.1)  -0.1 (-2.0)   3.6 ( 2.3)

The retrained codebook, on a link that reports doubts.
bits flipped        plain  doubt a frame  doubt a bit
        0.0%  11.8 (10.0)    11.8 (10.0)  11.8 (10.0)
        0.5%  11.0 ( 9.4)    11.0 ( 9.4)  11.3 ( 9.7)
        2.0%   9.1 ( 7.8)     9.1 ( 7.8)  10.1 ( 8.6)
        5.0%   6.5 ( 5.3)     6.6 ( 5.2)   8.0 ( 6.7)
       10.0%   3.7 ( 2.2)     3.9 ( 2.4)   5.3 ( 4.0)
       30.0%  -1.5 (-4.3)     0.4 (-1.1)   0.7 (-1.1)
       50.0%  -4.2 (-6.6)     0.0 ( 0.0)   0.0 ( 0.0)
    dropouts   4.0 ( 4.9)     5.1 ( 5.2)   6.2 ( 6.5)
```
It trains for a rate of 2% on made-up speech, and scores speech that it hasn't heard. tmp/heard gets each codebook, and a WAV file of how it sounds as reception fades. The last row is a fade from 0 to 10% that also loses 20 of every 400 frames, and dropouts-plain.wav and dropouts-doubts.wav are how that sounds each way. To use your own recording, pass a 16-bit mono WAV file, and to train for another rate, pass `--error-rate 0.05`. If one of its files would overwrite your recording, it saves nothing and fails. It calls a WAV file cut short if its size was left as 0x7ffff000, as some programs do when they write to a pipe.

bench/main.stet times the package. On four cores, training on ten minutes of 8 kHz audio takes about 10 s. Encoding an hour takes 0.45 s, and decoding it 0.08 s on one core. A receiver plays an hour in 7 s on one core, or about five times that when doubts are all but 0, as at an error rate of 1e-20. full_size/receiver.stet prints a receiver's scores.

## A muted microphone
Your audio needn't have any pauses. On a clear link, a codebook from `train` or `retrain` plays zeros, a steady offset or hiss from -8 to 8 at a root mean square of 8 or less, in any layout, at any rate and after any number of rounds. Under the stated static, training also aims to play zeros no louder than an ordinary codebook from the same audio. With noise from -2,000 to 2,000 added to the demo's speech, `train` for 2% plays them at 0 on a clear link, and at 27 under that static, against the ordinary codebook's 56. full_size/training.stet prints more figures. A codebook that you saved earlier plays as it did, so retrain one that whines. The limits are:
- **Speech pays for it in small layouts,** where the quiet microphone comes first. With the default layout it has cost up to 0.4 dB, and with 4 to 64 gains and at least 32 shapes up to 0.8 dB. With 4 gains and 4 shapes it has cost 1.7 dB. With 2 of each it has cost 3.5 dB, which ruins noisy speech. Tables that small can do worse under static than an ordinary codebook. With 4 gains or fewer, a steady tone can lose most of its score.
- **Under static it's an aim, and not a guarantee.** With the default layout and rounds, it was met in every trial from 0.1% to 45%. With one or two rounds, zeros have been up to 1.8 times as loud as the ordinary codebook's, and with 16 gains and six rounds, now and then 1.3 times. At rates such as 0.001%, either can be the louder, but both are usually close to silent.
- **Very heavy static leaves little speech.** At 30% speech scores about 1 dB or less, of which a quiet microphone costs up to 0.2 dB. Training can then leave one gain for all the labels, and doesn't say so. At 50% every frame plays alike, so all are quiet.

## A loud sound in the recording
Recordings taken off the air have line-up tones and squelch crashes. When a much louder sound fills **a tenth of the recording or less,** `train` and `retrain` leave it out, and the speech scores nearly as it would without it. That sound then plays quieter and rougher, and so does a far louder talker who says that little. With 10 s of a tone that peaks at 16,000 before the demo's speech divided by 16, training for 10% scores 8.2 dB on a clear link, as it does without the tone. The limits are:
- **Cut out a longer sound yourself.** Up to a fifth of the recording, it's usually left out too. Beyond that it's learned like speech, and training for static can turn faint speech down to guard against it, as far as silence, with no error.
- **A sound that's only a little louder is learned.** To be left out, it has to be 4 times as loud as nine tenths of the speech. One that fades in or out, as a talker does, also has to hold 92% of the recording's energy. Just short of that, it has cost the speech up to 1.8 dB at 10%.
- **The speech has to stand out,** at 3 times the level of its background and above a root mean square of about 12. It has to do that for half as long as the crashes last, or a tenth as long as a tone. Steady hiss or hum doesn't count, so a recording that's nearly all pauses keeps its speech.

## Retraining on other audio
A codebook from a steady tone has a few entries many times over. `retrain` keeps one of each, and gives the other labels to your audio, so speech then scores about as well as with `train`. That adds about the time of two rounds. Under static it keeps copies that the audio has little use for, and may make some, since a flip between two of them does no harm. It can take twice as long if it has to try both ways, which is likeliest under heavy static.

Entries that differ are only refined. So **a codebook from audio at a very different level may be refined less well than `train` would do.** With 16 gains and speech a hundred times fainter or louder, it has scored up to 1.9 dB less. A codebook from a tone with a little noise has no exact copies, and has scored 1.3 dB less than one from a pure tone.

With one sample in a frame, `retrain` leaves nearly all of the shapes as copies, which has cost 20 dB.

## A quiet channel after relabeling
`relabel` allows for a muted microphone, with or without an offset, a noise gate and faint hiss (samples from -8 to 8), even if your audio has none of them. With the demo's speech at 2%, a minute of zeros is heard with a root mean square of 12, against the ordinary codebook's 97. That costs speech about 0.2 dB of the 3 dB that it gains. full_size/relabeling.stet prints more figures. The limits are:
- **It holds on average, at the rate that you state.** Static is random, so one stretch can be louder than the ordinary codebook's. That's likeliest with 16 gains or fewer, where there may be little or nothing to spare.
- **It's calculated for every steady level in that range, but only for samples of other sounds:** white hiss, low hiss, noise between two levels, hiss on every offset, and a rising tone. A tone of one pitch has come out up to twice as loud as with an ordinary codebook. Somewhat louder sounds get worse too, as the next section shows.
- **Hiss on an offset can still come out a little louder.** Some 350 kinds were tried with 66 codebooks in six layouts, at 2% and at either 0.1% or 10%. With the default layout, the worst was 0.86 times as loud as with the ordinary codebook. In other layouts it was 1.01 times at 2%, and 1.33 times at 0.1%, with 16 shapes of 16 samples in a frame.
- **Speech pays more with few gains, audio that has no pauses, or heavy static.** With the default layout it has cost up to 0.4 dB at 2%, and 0.8 dB at 10%. With 8 to 64 gains and no pauses, it has cost up to 1.6 dB at 2%, and 2.1 dB at 10%, which can be over half of what relabeling gains. With 16 gains or fewer, it now and then finds no swaps that keep the channel quiet, and returns the codebook as it was.

## Faint sounds that relabeling makes worse
`relabel` weighs your audio and a quiet channel, and the levels between those two pay for it: **hiss from about 32 to 100 plays louder under static, and very faint speech is more damaged, than with the ordinary codebook.** These are the demo's codebooks at 2%:

| Sent | Ordinary | Relabeled | Retrained |
|-|-:|-:|-:|
| Hiss from -16 to 16 (root mean square heard) | 88 | 32 | 12 |
| Hiss from -32 to 32 | 118 | **209** | 12 |
| Hiss from -48 to 48 | 144 | **442** | 16 |
| Hiss from -64 to 64 | 169 | **399** | 22 |
| Hiss from -128 to 128 | 266 | 150 | 52 |
| A steady 32 | 214 | **1,082** | 36 |
| Speech divided by 16 (signal to noise, in dB) | -10.2 | -5.2 | 6.7 |
| Speech divided by 64 | -14.7 | **-15.4** | 1.7 |
| Speech divided by 128 | -18.0 | **-22.9** | -1.8 |

Over five recordings, hiss from 48 to 64 was louder every time, by up to 4 times. Steady levels up to 64 were up to 7 times as loud, and faint speech lost up to 6 dB. Those are the worst that were seen, and not guarantees. `retrain` beat the ordinary codebook on all of these, so prefer it if your link carries such sounds.

## A receiver's limits
These figures are for the demo's three codebooks. The worst cases are those seen in ten layouts, with clean, noisy, humming and offset speech, codebooks trained for up to 30%, and static from 0.1% to 45%. They aren't guarantees.

**A muted microphone** is allowed for, even if your audio has no pauses. This is the root mean square that's heard:

| Sent | Ordinary | Relabeled | Retrained |
|-|-:|-:|-:|
| Zeros at 2%: plain, a doubt a frame, a doubt a bit | 107, 1, 1 | 10, 3, 2 | 11, 2, 2 |
| Hiss from -8 to 8 at 2%: the same | 85, 55, 35 | 15, 15, 9 | 11, 2, 2 |
| Zeros on a clear link, with doubts of 0.02 | 0 | 0 | 1 |
| That hiss on a clear link, with doubts of 0.02 | 5 | 4 | 1 |

- **With the default layout, trained for 0.01% to 10%,** zeros, offsets, hiss and hiss on an offset play at 8 or less on a clear link with doubts of 0.02. At 2%, with a true doubt for each bit, they're no louder than with plain decoding. In 72 codebooks the one exception was trained on speech a hundred times fainter, and played hiss at 3.6 against 3.5. A receiver that you saved earlier plays as it did, so prepare a new one if it whines.
- **In smaller layouts, trained for static,** doubts of 0.02 on a clear link still left them at 8 or less. Under static a few bits say little, so with a doubt a frame they have been up to 2.3 times as loud as with plain decoding, mostly with one shape a frame or 4 entries a table. With a doubt a bit, they were louder by more than 5% only in a frame of one byte that was trained for 30%, by 1.4 times.
- **Ordinary and relabeled codebooks have no such promise,** since a quiet label can be one flip from a loud one. With the default layout, hiss has been 1.7 times as loud as with plain decoding, and has played at 24 on a clear link with doubts of 0.02. In small layouts, those have reached 3 times and 330. Retrain the codebook if that matters.
- A codebook that whines with plain decoding whines with a receiver too.

**Doubts that are too high or too low** cost some of the gain. Too low tends toward plain decoding. Far too high muffles speech, and can be worse than plain decoding. This is speech's signal to noise, in dB:

| Doubts | Ordinary | Relabeled | Retrained |
|-|-:|-:|-:|
| At 5%, all 0, which is plain decoding | -0.4 | 2.6 | 6.5 |
| A tenth of the true ones | 0.4 | 3.1 | 6.9 |
| Half of them | 2.0 | 4.3 | 7.8 |
| The true ones | 2.7 | 4.8 | 8.0 |
| Twice them, up to 0.5 | 2.4 | 4.5 | 7.7 |
| Ten times them, up to 0.5 | 1.1 | 3.0 | **5.5** |
| On a clear link, all 0 | 13.0 | 13.0 | 11.8 |
| On a clear link, all 0.02 | **10.4** | **12.0** | **11.7** |
| On a clear link, all 0.1 | **3.4** | **6.4** | **10.1** |

**Speech gains from a true doubt for each bit,** apart from these cases:
- **Prepare the receiver from audio like what it will carry.** A second of speech was enough, and so was speech 16 times fainter. But after a minute of a line-up tone, speech scored up to 3.5 dB under plain decoding, and at 45% a muted microphone was 1.2 times as loud. Speech 128 times fainter than the audio gains nothing under light static.
- Training for static already averages a codebook's entries, and a receiver averages them again. With 2 or 4 entries in each table, or a codebook trained for 30% under static of 45%, that has left speech up to 0.08 dB under plain decoding.

Sounds that aren't speech, such as a lone click or a steady tone, can score well under plain decoding, even with true doubts and the audio that the receiver was prepared from.

One doubt for a frame says much less. It helps in deep fades and dropouts, but near the rate that a codebook was trained for, it has cost up to 0.2 dB with the default layout, and 0.5 dB in small ones.

A doubt just under 0.5 plays the average of all that's sent, which isn't quite silence. For the demo's speech it's a root mean square of 11 at 0.49. If the audio had an offset or a steady tone, up to half of that is heard.

## What's proved
The proofs assume that memory doesn't run out, and that Stet's library, including its sort, works as documented. `encode_frame` and both kinds of `decode_frame` need a frame and a buffer of the right sizes, and panic otherwise. The compiler checks that none of those three allocates.

**Frames**
- A frame's bits are the gain's label and then each shape's, highest bit first, with none left over. The labels that the encoder chooses always fit, and read back from its frame as they were.
- The size of what `encode` returns depends only on the layout and the number of samples, and each whole frame of audio is encoded by itself. Filling out a last, partial frame with silence is only tested.

**Decoding**
- Every possible frame decodes to a full frame of 16-bit samples, with any codebook. Each sample is the gain that those bits name times a point of the shape that they name, rounded, and one that's too loud is clipped instead of wrapping around.
- Decoding always ends and never panics. `decode` refuses only input that stops partway through a frame.
- A frame that arrives intact plays the same, whatever bits were flipped in the other frames.

**Playing by doubts**
- With any receiver and any doubts from 0 to 0.5, every frame plays as a full frame of 16-bit samples. Playing always ends and never panics. That the samples are the right average is only tested.
- A frame with no doubt plays exactly as plain decoding plays it, and one whose doubts are all 0.5 is silent.
- A frame of a recording plays as it would alone, whatever the other frames' bits and doubts are.
- Playing refuses exactly these: a doubt that isn't from 0 to 0.5, the wrong number of doubts, and input that stops partway through a frame. A refusal leaves your buffer as it was.
- `Receiver.new` keeps the codebook that it was given.

**Encoding**
- `Encoder.new`, `encode` and `encode_frame` always end and never panic, for any codebook and any samples. That the labels they choose are good ones is only tested.

**Training and labels**
- Each entry has exactly one label. `relabel` never loses an entry or doubles one, and leaves the layout, the error rate and the first shape as they were.
- Two labels are swapped only if that lowers the calculated expected error, so a pass of swaps never raises it. A swap that's tried and lowers it is made, unless `relabel`'s own limits refuse it.
- That error is the chance of each mix-up between two labels times the damage that it does, added up. The sum is proved. That the chances and damages are right for your audio, a quiet channel and the error rate, and aren't rounded too coarsely, is only tested.
- `train` and `retrain` return the layout and the error rate that were asked for.
- `train`, `retrain`, `relabel` and `Receiver.new` refuse only audio whose whole frames are all silent.

**An idle line**
- `silence_idle_line` never loses a gain or a shape or doubles one, and leaves the layout and the error rate as they were.
- It fails with `:bad_byte` exactly when the byte is neither 00 nor FF.
- If the idle byte already plays as silence does, and meets the checks below on static and doubts, the codebook comes back unchanged. Which other codebooks are accepted is only tested.

**Saving**
- A saved codebook loads exactly as it was, in the same release. So does a saved receiver, with its own codebook, and it's refused with any other.
- Loading either one always ends and never panics, whatever bytes it's given.

## What's only tested or checked
The first three rules are checked on every call, and it's proved that no result skips or fails those checks. The checks' own calculations are only tested. For a quiet channel, they try every steady level from -8 to 8, but only some kinds of hiss.

- **`train` and `retrain`** check that a muted microphone is quiet on a clear link, and turn entries down until it is. The check uses the real encoder and decoder, and 1,024 frames of hiss. That other hiss is quiet too, that zeros are no louder under static, and that speech keeps its score are only tested.
- **`relabel`** checks that it hasn't raised the calculated loudness of a quiet channel, or the calculated error of your audio, under the stated static. It drops any pass of swaps that would. That other hiss is no louder either, and that speech still gains, are only tested. The calculated error counts quiet frames for more than signal to noise does, so with very heavy static or few labels, that score has dropped by up to 0.4 dB.
- **`silence_idle_line`** checks that plain decoding plays an idle frame exactly as it played silence, and that it's at most twice as loud, or 8, both as calculated at 2% and with doubts of 0.02. That check's receiver has no audio, so that one prepared from yours does as well is only tested. It also checks that a muted microphone that was quiet on a clear link still is, that a quiet channel's calculated loudness at 2% at most doubles, and that at 21 rates from 0.1% to 10% it at most doubles or stays at 8 or less. The rates between those are only tested. That speech is no more damaged than "An idle line" says is only tested. Tests compare the choice of labels with trying every inversion and order of three bits.
- Relabeling an ordinary codebook changes no sample on a clear link. Tests try generated layouts and several recordings, with silence, equal gains and shapes that tie.
- The weights that judge swaps are the audio's own. Tests compare every one with going through all that the audio could be heard as, in generated layouts and at full size, and compare a pass of `relabel` with a model of its rules.
- The encoder picks the frame with the least expected error, to within rounding. Tests compare it with trying every gain and shape.
- Codebooks and frames that radios already have still load and play the same, and a codebook is saved in the same bytes. fielded/ has the two that are tried.
- A saved codebook or receiver that's damaged or impossible is refused. fielded/ also has a saved receiver, which has to load and play the same.
- A receiver plays the average of what could have been sent. Tests compare it with going through every frame, in generated layouts of one byte and a fixed one of two. The value of a bit whose doubt is 0.5 makes no difference, and one doubt for a frame plays as that doubt for each bit.
- What a receiver learns from audio, that speech gains from true doubts, and that a muted microphone stays quiet. "A receiver's limits" has the exceptions.
- Training wastes no labels on equal shapes when much of the audio repeats, and retraining puts copies to use. Training lowers the expected error, does better under static than an ordinary codebook, and fades gradually. With the demo's codebooks, relabeling harms faint sounds no more than is said above. The tests use made-up speech, and nothing has been tried on real voices or a real radio.
- That a short loud sound costs the speech around it little, and that speech isn't taken for one. Tests draw tones, crashes and talkers, and try recordings that are nearly all background.
- The simulated static, the link that reports doubts, and the scores.
- Training, relabeling, silencing an idle line, preparing a receiver, the simulated links and comparisons aren't proved never to panic, and keep their checks at run time. A layout or an error rate that's out of range panics, and so does the wrong number of error rates for a link.
