# Reviews

## 2027-01-09, at 8034ebb
Two bugs were found. Loudness is a root mean square, and `babble` is in demo/speech.stet. The demo's codebooks are `train(babble(90, 1), 0.0)`, and that one relabeled or retrained for 0.02 on the same audio.

### Bugs
**1. After `silence_idle_line`, an idle line buzzes through a receiver that has any doubt.**
- **Input:** `moved = silence_idle_line(book, 0xff)` for the demo's relabeled codebook, and then `Receiver.new(moved, babble(90, 1)).decode(frames, doubts)`, with 1,200 bytes of FF and 200 doubts of 0.02.
- **Right answer:** silence. The old codebook's receiver plays encoded zeros at 0 with the same doubts, and so does the new one's. TICKET.md and rule 15 in NOTES.md say that an idle line sounds as silence did, and README.md says to prepare a receiver after the call.
- **What it did:** it played a steady buzz at 806, with no bit flipped. Doubts of exactly 0 play at 0.

Codebooks that were trained for static do it too, though the demo's retrained one doesn't. Each cell is the old silence, and then the new idle line. Each receiver was prepared from its codebook's training audio.

| Codebook, and idle byte | Doubts of 0.001 | 0.02 | 0.1 |
|-|-:|-:|-:|
| The demo's relabeled one, FF | 0, **63** | 0, **806** | 1, **826** |
| `train(babble(90, 1), 0.001)`, FF | 0, 6 | 0, **54** | 0, **106** |
| `train(noisy, 0.02)`, 00 | 0, 1 | 0, **43** | 0, **979** |

`noisy` is `babble(90, 1)` with `rng.between(-2000, 2000)` added to each sample, from `random.new(5)`.

**2. `relabel` can make a muted microphone several times louder, if it has both an offset and a little hiss.**
- **Input:** the audio is `babble(90, 3)` without its samples from -8 to 8. Take `ordinary = train(audio, 0.0)` and `relabel(ordinary, audio, 0.02)`. Through each, at 2%, send a minute in which a sample is -3 if `rng.chance(0.1)` and otherwise -2, from `random.new(1)`.
- **Right answer:** no louder than with the ordinary codebook, whose expected loudness is 56. This is hiss from -8 to 8, which rule 7 in NOTES.md covers, and README.md says that `relabel` allows for a muted microphone "with or without an offset".
- **What it did:** the expected loudness is 140. With static from seeds 1, 2 and 3, it was heard at 135, 155 and 139, against 51, 69 and 56. A steady -2 is fine, at 16 against 54.
- **Another input:** do the same with `babble(30, 1)` and `Layout { shape_size: 16, shapes_per_frame: 16 }`, and send -4 or -3 with equal chance. That goes from 56 to 257.

With the default layout it happened for 2 of 26 recordings. In seven other layouts, such hiss was over 10% louder in 14 of 70 trials, by up to 4.8 times.

### For the owner to decide
These gaps are known or look deliberate, but could hurt a user.
- **Silencing one idle byte can make the other far louder.** With FF, the demo's ordinary codebook goes from playing 00 at 0 to 15,668, and the retrained one from 85 to 1,182. NOTES.md asks whether the two kinds of radio meet, but nothing says that the other kind gets worse.
- **A radio that misses the new codebook gets no error.** If a sender keeps the demo's retrained codebook and the listener has the one for FF, speech scores -6.7 dB, and silence plays at 1,632.
- **Relabeled codebooks are often refused with FF:** 7 of 18 with the default layout.
- **Relabeling harms faint sounds,** as README.md says. With the demo's codebooks at 2%, hiss up to 48 went from 144 to 466, and speech divided by 128 lost 7 dB.
- **A receiver can be worse than plain decoding on sounds that aren't speech,** even with true doubts, the default layout and the audio that it was prepared from. At 2%, one click in ten seconds of zeros fell from 22 dB to 4, and a 1 kHz tone from 82 to 70. Rule 13 only covers speech.
- **The demo calls a WAV file cut short** if its size was left as 0x7ffff000 by a program that wrote it to a pipe. It accepts only 0xffffffff for that.

### What else was tried, with no bug found
- Eight layouts with ten kinds of speech: clean, gated, unbroken, noisy at two levels, offset, faint, clipped, humming and mostly zeros. With `train` and `retrain`, noise between any two levels from -8 to 8 stayed at 8 or less on a clear link, and speech beat the ordinary codebook at 2%.
- Retraining for 1e-9 to 50%, and then silencing each idle byte. Speech scored the same on a clear link.
- Training on tones, a square wave, steady levels, one click, one frame, white noise and 8-bit audio, and then retraining on speech. Nothing panicked or was slow. An hour of speech trained in 50 s.
- A saved codebook and receiver, cut short at every length, with a bit flipped in each byte, and each loaded as the other. All were refused.
- The demo with WAV files that were empty, tiny, stereo, cut short or had other chunks, with bad rates, and with its own output as standard input.
