# Reviews

## 2027-01-09, at 8034ebb
Two bugs were found. Loudness is a root mean square, and `babble` is in demo/speech.stet. The demo's codebooks are `train(babble(90, 1), 0.0)`, and that one relabeled or retrained for 0.02 on the same audio.

### Bugs
**1. After `silence_idle_line`, an idle line buzzes through a receiver that has any doubt.**
- **Input:** `moved = silence_idle_line(book, 0xff)` for the demo's relabeled codebook, and then `Receiver.new(moved, babble(90, 1)).decode(frames, doubts)`, with 1,200 bytes of FF and 200 doubts of 0.02.
- **Right answer:** silence. The old codebook's receiver plays encoded zeros at 0 with the same doubts, and so does the new one's. TICKET.md and rule 15 in NOTES.md say that an idle line sounds as silence did, and README.md says to prepare a receiver after the call.
- **What it did:** it played a steady buzz at 806, with no bit flipped. Doubts of exactly 0 play at 0.

Codebooks that were trained for static do it too, though the demo's retrained one doesn't. Each cell is the old silence, and then the new idle line. Each receiver was prepared from its codebook's training audio.

| Codebook, and idle byte | Doubts of 0.001 | 0.02 | 0.1 |
|-|-:|-:|-:|
| The demo's relabeled one, FF | 0, **63** | 0, **806** | 1, **826** |
| `train(babble(90, 1), 0.001)`, FF | 0, 6 | 0, **54** | 0, **106** |
| `train(noisy, 0.02)`, 00 | 0, 1 | 0, **43** | 0, **979** |

`noisy` is `babble(90, 1)` with `rng.between(-2000, 2000)` added to each sample, from `random.new(5)`.

**2. `relabel` can make a muted microphone several times louder, if it has both an offset and a little hiss.**
- **Input:** the audio is `babble(90, 3)` without its samples from -8 to 8. Take `ordinary = train(audio, 0.0)` and `relabel(ordinary, audio, 0.02)`. Through each, at 2%, send a minute in which a sample is -3 if `rng.chance(0.1)` and otherwise -2, from `random.new(1)`.
- **Right answer:** no louder than with the ordinary codebook, whose expected loudness is 56. This is hiss from -8 to 8, which rule 7 in NOTES.md covers, and README.md says that `relabel` allows for a muted microphone "with or without an offset".
- **What it did:** the expected loudness is 140. With static from seeds 1, 2 and 3, it was heard at 135, 155 and 139, against 51, 69 and 56. A steady -2 is fine, at 16 against 54.
- **Another input:** do the same with `babble(30, 1)` and `Layout { shape_size: 16, shapes_per_frame: 16 }`, and send -4 or -3 with equal chance. That goes from 56 to 257.

With the default layout it happened for 2 of 26 recordings. In seven other layouts, such hiss was over 10% louder in 14 of 70 trials, by up to 4.8 times.

### For the owner to decide
These gaps are known or look deliberate, but could hurt a user.
- **Silencing one idle byte can make the other far louder.** With FF, the demo's ordinary codebook goes from playing 00 at 0 to 15,668, and the retrained one from 85 to 1,182. NOTES.md asks whether the two kinds of radio meet, but nothing says that the other kind gets worse.
- **A radio that misses the new codebook gets no error.** If a sender keeps the demo's retrained codebook and the listener has the one for FF, speech scores -6.7 dB, and silence plays at 1,632.
- **Relabeled codebooks are often refused with FF:** 7 of 18 with the default layout.
- **Relabeling harms faint sounds,** as README.md says. With the demo's codebooks at 2%, hiss up to 48 went from 144 to 466, and speech divided by 128 lost 7 dB.
- **A receiver can be worse than plain decoding on sounds that aren't speech,** even with true doubts, the default layout and the audio that it was prepared from. At 2%, one click in ten seconds of zeros fell from 22 dB to 4, and a 1 kHz tone from 82 to 70. Rule 13 only covers speech.
- **The demo calls a WAV file cut short** if its size was left as 0x7ffff000 by a program that wrote it to a pipe. It accepts only 0xffffffff for that.

### What else was tried, with no bug found
- Eight layouts with ten kinds of speech: clean, gated, unbroken, noisy at two levels, offset, faint, clipped, humming and mostly zeros. With `train` and `retrain`, noise between any two levels from -8 to 8 stayed at 8 or less on a clear link, and speech beat the ordinary codebook at 2%.
- Retraining for 1e-9 to 50%, and then silencing each idle byte. Speech scored the same on a clear link.
- Training on tones, a square wave, steady levels, one click, one frame, white noise and 8-bit audio, and then retraining on speech. Nothing panicked or was slow. An hour of speech trained in 50 s.
- A saved codebook and receiver, cut short at every length, with a bit flipped in each byte, and each loaded as the other. All were refused.
- The demo with WAV files that were empty, tiny, stereo, cut short or had other chunks, with bad rates, and with its own output as standard input.

## 2027-01-09, at 2c6db7e
This second review looked where the first didn't, and found three more bugs. The code hasn't changed, so the two above are still open.

### Bugs
**1. Training for static can silence all of the speech, if its recording also has something much louder.**
- **Input:** `speech` is `babble(90, 1)` with each sample divided by 16, which peaks at 1,177. Put 10 seconds of a 1 kHz line-up tone before it, `16000 * sin(tau * at / 8)` rounded, and call `train(tone + speech, 0.1)`. Then encode and decode `speech` with no bit flipped.
- **Right answer:** speech that can be heard. It's 90% of the supplied audio, and rule 6 in NOTES.md says that such speech roughens gradually. The ordinary codebook from the same audio plays it at 13.5 dB, and one trained for 10% on `speech` alone plays it at 8.2.
- **What it did:** all 720,000 samples were 0, and `train` reported nothing. The codebook has only 6 different gains and 7 different shapes. `retrain` of the ordinary codebook does the same. So does the demo, given that audio and `--error-rate 0.1`: its retrained column is 0.0 in every row.
- **Another input:** divide by 32, and in place of the tone, replace the first 300 of every 80,000 samples with `rng.between(-32000, 32000)` from `random.new(5)`, like a squelch's crash. That's 0.4% of the audio, and `train` for 5% then plays the speech as silence.

Short of silence, the speech still loses much. These are its scores in dB on a clear link, with the tone in the training audio, and then without:

| Speech divided by | Trained for 2% | 5% | 10% |
|-|-:|-:|-:|
| 4 | 11.3, 11.5 | 8.5, 9.9 | 5.9, 8.3 |
| 8 | 11.0, 11.8 | 7.3, 9.9 | 4.2, 8.3 |
| 16 | 10.8, 11.6 | 6.9, 10.0 | **silent**, 8.2 |
| 32 | 9.9, 11.6 | 5.8, 10.0 | **silent**, 8.5 |

At 10%, speech divided by 16 was silent for each of three recordings. With 30 seconds of tone, so was `babble(90, 3)` divided by 8. None was silent at 2%.

**2. With a codebook that was trained for light static, a receiver makes a muted microphone whine.**
- **Input:** `book = train(babble(90, 1), 0.0001)` and `Receiver.new(book, babble(90, 1))`. Encode a minute of `rng.between(-4, 0)` from `random.new(1)`, and play it with no bit flipped and a doubt of 0.02 for each frame.
- **Right answer:** 8 or less. NOTES.md says that with a codebook that was trained for static, "a little doubt on a clear link shouldn't make it whine", and that it's no louder than plain decoding of the same bits, which is 2.1 here. README.md exempts only ordinary and relabeled codebooks.
- **What it did:** it played at 12.8, and at 36 with doubts of 0.1. Through `add_noise` at 2%, plain decoding played at 58, a true doubt for each bit at 76, and a doubt for each frame at 103.
- **Another input, at 0.1%:** divide `babble(30, 1)` by 16, add bug 1's crashes, and train and prepare on that for 0.001. Send `rng.between(-4, -3)`. Plain decoding plays at 3.3, and doubts of 0.02 at 14.6.

Of ten clean recordings trained for 0.0001, some hiss went above 8 for seven with doubts of 0.02, and for all with 0.1. None did when trained for 0.0005 or 0.001. The loudest that was seen was 137, for gated speech trained for 0.00001, with doubts of 0.1.

**3. With one sample in a frame, `retrain` leaves nearly all of the shapes as copies.** Few users would choose this layout.
- **Input:** train on `babble(30, 1)` at a rate of 0 with `Layout { shape_size: 1, shapes_per_frame: 1 }`, and then `retrain` on the same audio at 0.
- **Right answer:** no copies, by rule 10, since the audio could use them. Giving each spare copy the point `4095 - label / 2`, negated for odd labels, takes that audio to 76 dB.
- **What it did:** it left 10 different shapes among 256, and scored 56 dB.

### For the owner to decide
- **A codebook from a tone with a little noise doesn't retrain as well as one from a pure tone.** README.md says that entries that differ are only refined. With noise from -4 to 4 on a 1 kHz tone, retraining on speech at a rate of 0 scored 11.4 dB, against 12.7 for the pure tone.
- **Training for 30% can leave one gain for all 256 labels.** With `babble(30, 1)`, other speech then scored 0.2 dB under that static. README.md warns of such scores, but the call gives no sign.

### What else was tried, with no bug found
- 140 random trials of a layout, a kind of speech and a rate from 0.01% to 10%, through `train`, `relabel`, `retrain` and a receiver. Nothing panicked.
- Training for 0 to 500 rounds, the least and greatest seeds, 30 retrainings in a row, and retraining back from 50%, from hiss, from hum and from speech a thousand times fainter.
- Relabeling codebooks that were trained for static or on other audio, for up to 49.9%. None took over 6 s.
- Silencing each idle byte in 80 codebooks, scored under their own static as well as on a clear link.
- About 100 kinds of offset and colored hiss through 60 trained codebooks. Plain decoding played all at 8 or less on a clear link.
- `add_noise` from 0 to 0.5, doubts down to 1e-310, and comparisons of empty audio.
- README.md's two examples, from a new project by `stet add`, and the demo with an output folder that reaches its recording through `..`.
