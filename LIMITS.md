# Limits and trial figures
README.md has the warnings that most users need. This page has the rest, and the figures behind them. All of the audio was made up. Loudness is a root mean square, and a score is signal to noise.

The figures for the demo's codebooks are today's, and the programs in full_size/ print most of them. The worst cases are those seen in wider trials, and aren't guarantees. **A figure marked "older" was measured before the last fixes** to loud sounds, relabeling, receivers and the idle line, and hasn't been measured again.

## A muted microphone
Your audio needn't have any pauses. On a clear link, a codebook from `train` or `retrain` plays zeros, a steady offset or hiss from -8 to 8 at a root mean square of 8 or less, in any layout, at any rate and after any number of rounds. Under the stated static, training also aims to play zeros no louder than an ordinary codebook from the same audio. With noise from -2,000 to 2,000 added to the demo's speech, `train` for 2% plays them at 0 on a clear link, and at 18 under that static, against the ordinary codebook's 56. A codebook that you saved earlier plays as it did, so retrain one that whines. The limits are below, and their figures are older:
- **Speech pays for it in small layouts,** where the quiet microphone comes first. With the default layout it has cost up to 0.4 dB, and with 4 to 64 gains and at least 32 shapes up to 0.8 dB. With 4 gains and 4 shapes it has cost 1.7 dB. With 2 of each it has cost 3.5 dB, which ruins noisy speech. Tables that small can do worse under static than an ordinary codebook. With 4 gains or fewer, a steady tone can lose most of its score.
- **Under static it's an aim, and not a guarantee.** With the default layout and rounds, it was met in every trial from 0.1% to 45%. With one or two rounds, zeros have been up to 1.8 times as loud as the ordinary codebook's, and with 16 gains and six rounds, now and then 1.3 times. At rates such as 0.001%, either can be the louder, but both are usually close to silent.
- **Very heavy static leaves little speech.** At 30% speech scores about 1 dB or less, of which a quiet microphone costs up to 0.2 dB. Training can then leave one gain for all the labels, and doesn't say so. At 50% every frame plays alike, so all are quiet.

## A loud sound in the recording
Recordings taken off the air have line-up tones and squelch crashes. When a much louder sound fills **a tenth of the recording or less,** `train` and `retrain` leave it out, and the speech scores nearly as it would without it. That sound then plays quieter and rougher, and so does a far louder talker who says that little. With 10 s of a tone that peaks at 16,000 before the demo's speech divided by 16, training for 10% scores 8.45 dB on a clear link, against 8.18 without the tone. The limits are:
- **Cut out a longer sound yourself.** Up to a fifth of the recording, it's usually left out too. Beyond that it's learned like speech, and training for static can turn faint speech down to guard against it, as far as silence, with no error.
- **A sound that's only a little louder is learned.** To be left out, it has to be 4 times as loud as nine tenths of the speech. One that fades in or out, as a talker does, also has to hold 92% of the recording's energy. Just short of that, it has cost the speech up to 1.8 dB at 10%.
- **The speech has to stand out,** at 3 times the level of its background and above a root mean square of about 12. It has to do that for half as long as the crashes last, or a tenth as long as a tone. Steady hiss or hum doesn't count, so a recording that's nearly all pauses keeps its speech.

## Retraining on other audio
A codebook from a steady tone has a few entries many times over. `retrain` keeps one of each, and gives the other labels to your audio, so speech then scores about as well as with `train`. That adds about the time of two rounds. Under static it keeps copies that the audio has little use for, and may make some, since a flip between two of them does no harm. It can take twice as long if it has to try both ways, which is likeliest under heavy static.

Entries that differ are only refined. So **a codebook from audio at a very different level may be refined less well than `train` would do.** With 16 gains and speech a hundred times fainter or louder, it has scored up to 1.9 dB less (older). A codebook from a tone with a little noise has no exact copies, and has scored 1.3 dB less than one from a pure tone (older).

With one sample in a frame, `retrain` leaves nearly all of the shapes as copies, which has cost 20 dB (older).

## A quiet channel after relabeling
`relabel` allows for a muted microphone, with or without an offset, a noise gate and faint hiss (samples from -8 to 8), even if your audio has none of them. With the demo's speech at 2%, a minute of zeros is heard with a root mean square of 12, against the ordinary codebook's 97. That costs speech about 0.2 dB of the 3 dB that it gains (older). The limits are:
- **It holds on average, at the rate that you state.** Static is random, so one stretch can be louder than the ordinary codebook's. That's likeliest with 16 gains or fewer, where there may be little or nothing to spare.
- **It's calculated for every steady level in that range, but only for samples of other sounds:** white hiss, low hiss, noise between two levels, hiss on every offset, and a rising tone. A tone of one pitch has come out up to twice as loud as with an ordinary codebook (older). Somewhat louder sounds get worse too, as the next section shows.
- **Hiss on an offset can still come out a little louder.** Some 350 kinds were tried with 66 codebooks in six layouts, at 2% and at either 0.1% or 10%. With the default layout, the worst was 0.86 times as loud as with the ordinary codebook. In other layouts it was 1.01 times at 2%, and 1.33 times at 0.1%, with 16 shapes of 16 samples in a frame.
- **The calculated error counts quiet frames for more than signal to noise does.** So with very heavy static or few labels, that score has dropped by up to 0.4 dB (older).
- **Speech pays more with few gains, audio that has no pauses, or heavy static.** These figures are older. With the default layout it has cost up to 0.4 dB at 2%, and 0.8 dB at 10%. With 8 to 64 gains and no pauses, it has cost up to 1.6 dB at 2%, and 2.1 dB at 10%, which can be over half of what relabeling gains. With 16 gains or fewer, it now and then finds no swaps that keep the channel quiet, and returns the codebook as it was.

## Faint sounds that relabeling makes worse
`relabel` weighs your audio and a quiet channel, and the levels between those two pay for it: **hiss from about 32 to 100 plays louder under static, and very faint speech is more damaged, than with the ordinary codebook.** These are the demo's codebooks at 2%:

| Sent | Ordinary | Relabeled | Retrained |
|-|-:|-:|-:|
| Hiss from -16 to 16 (root mean square heard) | 88 | 32 | 12 |
| Hiss from -32 to 32 | 118 | **209** | 12 |
| Hiss from -48 to 48 | 144 | **442** | 16 |
| Hiss from -64 to 64 | 169 | **399** | 22 |
| Hiss from -128 to 128 | 266 | 150 | 52 |
| A steady 32 | 214 | **1,082** | 36 |
| Speech divided by 16 (signal to noise, in dB) | -10.2 | -5.2 | 6.7 |
| Speech divided by 64 | -14.7 | **-15.4** | 1.7 |
| Speech divided by 128 | -18.0 | **-22.9** | -1.8 |

Over five recordings, hiss from 48 to 64 was louder every time, by up to 4 times. Steady levels up to 64 were up to 7 times as loud, and faint speech lost up to 6 dB. Those are the worst that were seen, and not guarantees. `retrain` beat the ordinary codebook on all of these, so prefer it if your link carries such sounds.

## A receiver
The tables are for the demo's three codebooks. The worst cases are those seen in ten layouts, with clean, noisy, humming and offset speech, codebooks trained for up to 30%, and static from 0.1% to 45%. **They're all older, except for the 72 codebooks with the default layout.**

**A muted microphone** is allowed for, even if your audio has no pauses. This is the root mean square that's heard:

| Sent | Ordinary | Relabeled | Retrained |
|-|-:|-:|-:|
| Zeros at 2%: plain, a doubt a frame, a doubt a bit | 107, 1, 1 | 10, 3, 2 | 11, 2, 2 |
| Hiss from -8 to 8 at 2%: the same | 85, 55, 35 | 15, 15, 9 | 11, 2, 2 |
| Zeros on a clear link, with doubts of 0.02 | 0 | 0 | 1 |
| That hiss on a clear link, with doubts of 0.02 | 5 | 4 | 1 |

- **With the default layout, trained for 0.01% to 10%,** zeros, offsets, hiss and hiss on an offset play at 8 or less on a clear link with doubts of 0.02. At 2%, with a true doubt for each bit, they're no louder than with plain decoding. In 72 codebooks the one exception was trained on speech a hundred times fainter, and played hiss at 3.6 against 3.5. A receiver that you saved earlier plays as it did, so prepare a new one if it whines.
- **In smaller layouts, trained for static,** doubts of 0.02 on a clear link still left them at 8 or less. Under static a few bits say little, so with a doubt a frame they have been up to 2.3 times as loud as with plain decoding, mostly with one shape a frame or 4 entries a table. With a doubt a bit, they were louder by more than 5% only in a frame of one byte that was trained for 30%, by 1.4 times.
- **Ordinary and relabeled codebooks have no such promise,** since a quiet label can be one flip from a loud one. With the default layout, hiss has been 1.7 times as loud as with plain decoding, and has played at 24 on a clear link with doubts of 0.02. In small layouts, those have reached 3 times and 330. Retrain the codebook if that matters.
- A codebook that whines with plain decoding whines with a receiver too.

**Doubts that are too high or too low** cost some of the gain. Too low tends toward plain decoding. Far too high muffles speech, and can be worse than plain decoding. This is speech's signal to noise, in dB:

| Doubts | Ordinary | Relabeled | Retrained |
|-|-:|-:|-:|
| At 5%, all 0, which is plain decoding | -0.4 | 2.6 | 6.5 |
| A tenth of the true ones | 0.4 | 3.1 | 6.9 |
| Half of them | 2.0 | 4.3 | 7.8 |
| The true ones | 2.7 | 4.8 | 8.0 |
| Twice them, up to 0.5 | 2.4 | 4.5 | 7.7 |
| Ten times them, up to 0.5 | 1.1 | 3.0 | **5.5** |
| On a clear link, all 0 | 13.0 | 13.0 | 11.8 |
| On a clear link, all 0.02 | **10.4** | **12.0** | **11.7** |
| On a clear link, all 0.1 | **3.4** | **6.4** | **10.1** |

**Speech gains from a true doubt for each bit,** apart from these cases:
- **Prepare the receiver from audio like what it will carry.** A second of speech was enough, and so was speech 16 times fainter. But after a minute of a line-up tone, speech scored up to 3.5 dB under plain decoding, and at 45% a muted microphone was 1.2 times as loud. Speech 128 times fainter than the audio gains nothing under light static.
- Training for static already averages a codebook's entries, and a receiver averages them again. With 2 or 4 entries in each table, or a codebook trained for 30% under static of 45%, that has left speech up to 0.08 dB under plain decoding.

Sounds that aren't speech, such as a lone click or a steady tone, can score well under plain decoding, even with true doubts and the audio that the receiver was prepared from.

One doubt for a frame says much less. It helps in deep fades and dropouts, but near the rate that a codebook was trained for, it has cost up to 0.2 dB with the default layout, and 0.5 dB in small ones.

A doubt just under 0.5 plays the average of all that's sent, which isn't quite silence. For the demo's speech it's a root mean square of 12 at 0.49. If the audio had an offset or a steady tone, up to half of that is heard.

## An idle line
With the demo's retrained codebook, `silence_idle_line` takes FF from about 1,630 to 1.4. The other byte can get far louder: with FF, the demo's ordinary codebook goes from playing 00 at 0 to about 15,700. Calling it again for the other byte usually brings the first one's buzz back. The result has the same layout, error rate, gains and shapes, and is saved as any other, so today's radios load it.

Any two entries stay as many flipped bits apart as they were, so a codebook that was trained for static does just as well under it. But of equal entries, an ordinary or relabeled codebook's encoder sends the one with the lowest label, and moving labels can put a spare copy first, whose neighbors are far louder. The call looks for a way around that, and fails with `IdleRefused` in these cases:

| Failure | When |
|-|-|
| `:bad_byte` | The idle byte is neither 00 nor FF. |
| `:would_damage` | It finds no labels that keep the idle line as quiet as README.md says. Or with 2% of the bits flipped, the best labels that it finds would more than double the error of some gain or shape, or the loudness of a quiet channel, as a root mean square. Or at another rate from 0.1% to 10%, a quiet channel would be over twice as loud, and above 8. Or a muted microphone that was quiet on a clear link would play above 8. |

It only inverts and reorders the bits of a table's labels, so other labels might suit a codebook that it refuses. **If yours is refused, `retrain` it for your static first.** These are trials in eight layouts, with clean, faint, noisy and offset speech, and not guarantees:

| Codebook | Refused with 00 | Refused with FF | If it's accepted |
|-|-:|-:|-|
| Retrained for 0.001% to 30% | 0 of 480 | 0 of 480 | It does as it did under that static. |
| Retrained for 1e-9, which is all but ordinary | 1 of 80 | 6 of 80 | A quiet channel was at most 5% louder. |
| Relabeled | 3 of 160 | **67 of 160, and all 20 with the default layout** | A quiet channel was no louder. |
| Ordinary | 0 of 80 | 0 of 80 | A quiet channel was at most 12% louder. In other trials, speech's calculated error rose by up to 0.3 dB. |

With FF, it has also refused about half of the codebooks that were retrained for 50%.

## The demo
If one of its files would overwrite your recording, it saves nothing and fails. It calls a WAV file cut short if its size was left as 0x7ffff000, as some programs do when they write to a pipe.

## Speed
bench/main.stet times the package. On four cores, training on ten minutes of 8 kHz audio takes about 10 s. Encoding an hour takes 0.45 s, and decoding it 0.06 s on one core. A receiver plays an hour in 5 to 7 s on one core, or about five times that when doubts are all but 0, as at an error rate of 1e-20 (older).
