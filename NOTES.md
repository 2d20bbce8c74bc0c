# Notes

## Rules that must always hold
1. Whatever bits and doubts arrive, a frame plays as a full frame of valid samples, and never crashes the receiver. A damaged frame spoils only itself.
2. Every frame takes the same number of bits, whatever is said, and none is spent on repair codes.
3. Each codebook entry has exactly one label. `relabel` and `silence_idle_line` only move labels, so they never lose a sound or double one. A relabeled ordinary codebook loses nothing on a clear link.
4. Two labels are swapped only if that lowers the calculated expected error.
5. Speech at the levels of the supplied audio roughens gradually as reception fades, and under the stated static it's less damaged than with an ordinary codebook.
6. A short loud sound in the training audio never silences the speech around it. If it fills a tenth of the recording or less, that speech comes before it under rule 5, and scores nearly as it would without it. Steady hiss or hum doesn't count as that speech.
7. With a codebook from `train` or `retrain`, a quiet channel is heard on a clear link at a root mean square of 8 or less, whatever the audio was. In the very smallest layouts, that comes before rule 5.
8. Relabeling doesn't make a quiet channel louder under the stated static, whether or not its audio had anything so quiet.
9. Retraining doesn't waste labels on copies of an entry when its audio could use them. The exception is a frame of one sample, which has too few different blocks.
10. A frame with no doubt plays exactly as with plain decoding, and one whose doubts are all 0.5 is silent. The value of a bit whose doubt is 0.5 makes no difference.
11. With a true doubt for each bit, speech under static is less damaged than with plain decoding. Playing the average comes before this in the smallest tables, after training for very heavy static, and when the receiver was prepared from audio unlike what it carries.
12. What a receiver has learned is only ever used with the codebook that it was prepared from. One that differs in any entry, label, layout or error rate is another codebook.
13. With a codebook from `silence_idle_line`, an idle line sounds as silence did with the old codebook on a clear link. With 2% of its bits flipped or with doubts of 0.02, it's at most twice as loud as that silence, or 8 if that's more. A codebook that meets this already comes back unchanged, whatever its labels are.

## Other rules
**Throughout**
- Static flips each bit independently, and damage is the waveform's squared error. Calculated errors and loudness leave out the decoder's rounding and clipping.
- A quiet channel, or a muted microphone, is a steady level from -8 to 8, which includes silence, or hiss with samples in that range, which may be on top of an offset. A faint tone of one pitch isn't one.
- Training, relabeling and preparing a receiver ignore a partial frame at the end of the audio, and fail with `NoSound` if the rest is empty or all zeros.
- The same audio, rate and options give the same codebook, on any number of cores.
- A codebook records the error rate that its encoder allows for. `train` and `retrain` set it, and the other calls leave it.
- Of shapes that fit a block equally well, the encoder picks the first shape if that's one of them, and otherwise the one whose points sort first. Of equal entries that it can't tell apart, it sends the first.

**Training**
- A frame's squared error is divided by its loudness plus a small floor, so that quiet speech and clicks in pauses count too.
- A swap that ties after rounding is refused, so nothing is swapped at a rate of 0 or 0.5, or below about 1e-8.
- `train` starts from shapes that are all different, unless the audio has too few different blocks.
- An entry that neither the audio nor silence is sent or received as stays as it was, unless it's a spare copy or has to be turned down.
- To meet rule 7, the gains or the shapes that a quiet channel is sent with are turned down, whichever damages the audio less. That happens even with no rounds.
- Under the stated static, zeros should be no louder than with an ordinary codebook from the same audio. `retrain` has no such codebook, so it estimates one.
- A loud sound is replaced by silence, at any rate. If there's one, and there are any rounds, `retrain` first turns down the gains that are above the loudest frame that's left.
- If there are any rounds, `retrain` keeps the first of entries that sound exactly the same, and replaces the rest from the audio if that lowers its error on a clear link. Under static the saving has to be 5%, and if the audio ends up more damaged than it began, `retrain` also tries keeping the copies, and returns the better result.

**Relabeling**
- `relabel` calculates errors under the static that it's given, from what the codebook's own encoder sends. The error that judges a swap also counts all that's heard on a quiet channel.
- It refuses a swap that would make a quiet channel's expected mean square higher than with the codebook that was given, or leave the audio's own error higher than at the start of the pass. The first shape keeps its label, the first of equal shapes stays first, and equal gains keep their order.
- If those limits refuse every swap in a table, it tries the pass up to 16 more times, and applies the quiet channel's limits only at its end. A sound that was too loud counts three times as much in the next try.

**A receiver**
- It rounds and clips only the average that it plays. Doubts just under 0.5 aren't faded to silence.
- It knows two kinds of frame, those that play at 8 or less and the rest, and how often each kind sends each label. It also counts random labels, so that none is impossible, and as much of a muted microphone as of everything else.
- With the default layout, trained for 0.01% to 10%, a newly prepared one plays a quiet channel at 8 or less on a clear link with doubts of 0.02. At 2%, with a true doubt for each bit, it's no louder than plain decoding, unless static only makes that fainter than what was sent. Other codebooks that were trained for static should come close.
- A recording has a doubt for every bit or one for every frame, and never a mixture. A doubt that isn't a number is out of range.
- On the simulated link that reports doubts, one frame's error rate doesn't change the noise that the other frames get from a seed.

**An idle line**
- `silence_idle_line` swaps no pair of labels by itself (rule 4). It inverts and reorders the bits of all of a table's labels alike, and keeps the same copies of an entry first, or ones that are no more damaged, if any way of doing that does. It may give the idle label to a spare copy of silence's entry that's at most twice as damaged.
- It refuses labels that would make a quiet channel over twice as loud at 2%, or both over twice as loud and above 8 at another rate from 0.1% to 10%.
- A receiver counts a frame of 00 or FF that plays as silence as a muted microphone, and for enough to play it at 8 or less with doubts of 0.02, or at 1.25 times its plain level.
