# Notes

## Open questions
- Should a steady background come before a much louder sound? By its levels, a recording that's nine tenths hiss or hum and one tenth speech is just like one with a loud sound. Today rule 6 wins: only sounds that rise and fall, as speech does, count as "the rest".

## Rules that must always hold
1. Whatever bits arrive, a frame plays as a full frame of valid samples, and never crashes the receiver.
2. A damaged frame spoils only itself.
3. Each codebook entry has exactly one label. Relabeling never loses a sound or doubles one.
4. Two labels are swapped only if that lowers the calculated expected error.
5. Every frame takes the same number of bits, whatever is said, and none is spent on repair codes.
6. Speech at the levels of the supplied audio roughens gradually as reception fades, and under the stated static it's less damaged than with an ordinary codebook.
7. Relabeling doesn't make a quiet channel louder under the stated static, with an offset, hiss or both, whether or not its audio had anything so quiet.
8. Relabeling only moves labels, and an ordinary codebook loses nothing on a clear link.
9. With a codebook from `train` or `retrain`, a quiet channel is heard on a clear link at a root mean square of 8 or less, whatever the audio was. In the very smallest layouts, that comes before rule 6.
10. Retraining doesn't waste labels on copies of an entry when its audio could use them.
11. A frame with no doubt plays exactly as with plain decoding, and one whose doubts are all 0.5 is silent.
12. Rules 1 and 2 hold whatever doubts arrive, too. The value of a bit whose doubt is 0.5 makes no difference.
13. With a true doubt for each bit, speech under static is less damaged than with plain decoding. Playing the average comes before this in the smallest tables, after training for very heavy static, and when the receiver was prepared from audio unlike what it carries.
14. What a receiver has learned is only ever used with the codebook that it was prepared from.
15. With a codebook from `silence_idle_line`, an idle line sounds as silence did with the old codebook on a clear link, and no sound is lost or doubled. It stays about as quiet as that silence under static and through a receiver: at most twice as loud, or 8 if that's more, with 2% of its bits flipped or with doubts of 0.02.
16. A short loud sound in the training audio never silences the speech around it. If it fills a tenth of the recording or less, that speech comes before it under rule 6, and scores nearly as it would without it.

## Other rules
- Static flips each bit independently, and damage is the waveform's squared error. Finding where frames start is left to the radio.
- A quiet channel is a steady level from -8 to 8, which includes silence, or hiss with samples in that range, which may be on top of an offset. A faint tone of one pitch isn't one. For `relabel`, its loudness is the expected mean square of what's heard, and is compared with that of the codebook that was given, to within one part in 10^10.
- `relabel` needn't look after sounds between a quiet channel and its audio.
- In `relabel`, the calculated expected error also counts all that's heard on a quiet channel, as though the audio had pauses that added 40% to its length. Each gain that a quiet channel is ever sent with counts for another 0.5% of those pauses.
- `relabel` refuses a swap that would make a quiet channel louder than it was, or leave the audio's own calculated error higher than at the start of the pass. The first shape keeps its label, the first of equal shapes stays first, and equal gains keep their order.
- If those limits refuse every swap in a table, `relabel` tries the pass up to 16 more times, and applies the quiet channel's limits only at its end. A sound that was too loud counts three times as much in the next try.
- Of shapes that fit a block equally well, the encoder picks the first shape if that's one of them, and otherwise the one whose points sort first. So relabeling an ordinary codebook changes no sample on a clear link.
- `relabel` calculates errors under the static that it's given, from what the codebook's own encoder sends. It never returns a codebook whose error on that audio is higher than it was.
- In training, a frame's squared error is divided by its loudness (plus a small floor), so that quiet speech and clicks in pauses count too.
- The calculated expected error and loudness leave out the decoder's rounding and clipping.
- Swaps are judged on chances and damages that are rounded to one part in 2^26 of the largest. A tie is refused, so nothing is swapped at a rate of 0 or 0.5, or below about 1e-8.
- Under the stated static, zeros should be no louder after `train` or `retrain` than with an ordinary codebook from the same audio. So training counts silent pauses, which at first add 1% to the audio's length. They grow 4 times after each round that leaves silence above its goal, up to 10 times that length.
- That goal is 0.6 of the ordinary codebook's mean square, or a root mean square of 4 at a rate of 0. `retrain` has no such codebook, and estimates a quiet one from the audio. If it's given an ordinary codebook that's quieter still, it aims for that, down to a quarter of the estimate.
- If a quiet channel is still too loud on a clear link after the last round, or there are no rounds, the gains or the shapes that it's sent with are turned down, whichever damages the audio less. That comes before speech, in any layout and at any rate.
- `train` and `retrain` learn from the audio with silence in place of its outbursts, at any rate. Those are the stretches of 40 samples that are over 4 times as loud as nine tenths of the speech below them, and either over twice as loud as 99% of it or with 92% of the energy. They must be at most a fifth of the stretches, and two thirds of what seems to be speech. Speech is what's 3 times as loud as the quietest tenth of its 8,000 samples, and 1.5 times as loud as the quietest tenth of those stretches that are above 8.
- If its audio has outbursts and there are any rounds, `retrain` first turns down the gains that are above the loudest frame that's left.
- Training ignores a partial frame at the end of the audio, and fails with `NoSound` if the rest is empty or all zeros.
- `train` starts from shapes that are all different, unless the audio has too few different blocks.
- An entry that neither the training audio nor silence is sent or received as stays as it was, unless it's a spare copy or has to be turned down.
- Before its first round, `retrain` keeps the first of entries that sound exactly the same, and replaces the rest with loudnesses and blocks from the audio. With no rounds, it replaces none. With one sample in a frame, the audio has too few different blocks, so most copies stay despite rule 10.
- At a rate of 0 it does that if the audio's error falls at all. Under static a copy can guard against flips, so the error on a clear link has to fall by 5%, and training may make new copies. If the audio ends up more damaged than it began, `retrain` also tries keeping the copies, and returns the better result.
- A codebook records the error rate that its encoder allows for. `train` and `retrain` set it, and `relabel` leaves it.
- The same audio, rate and options give the same codebook, on any number of cores.
- A frame doesn't say which codebook made it. A radio with another codebook plays noise, and reports no error.
- A receiver plays the average of the sounds that could have been sent, and rounds and clips only that average. Doubts just under 0.5 aren't faded to silence.
- It knows two kinds of frame, quiet ones and the rest, and how often each kind sends each label. Within a kind, a frame's labels count as independent. A frame is quiet if it plays at a root mean square of 8 or less.
- So that every label is possible, a receiver counts frames of random labels that add 10% to its audio's length, and 128 more. It then counts as much again of a muted microphone: a third silence, a third steady levels and a third hiss, most of it on an offset. A frame of 00 or FF that plays as silence does shares silence's third, and counts for more if that's what it takes to play it at 8 or less with doubts of 0.02, or at 1.25 times its plain level. Half of the quiet kind's count of shapes is spread evenly over the shapes that it has.
- With the default layout, trained for 0.01% to 10%, a newly prepared receiver plays a quiet channel at 8 or less on a clear link with doubts of 0.02. At 2%, with a true doubt for each bit, it's no louder than plain decoding, unless static only makes that fainter than what was sent. Other codebooks that were trained for static should come close.
- Preparing a receiver ignores a partial frame at the end of the audio, and fails with `NoSound` as training does.
- Doubts come in the order of the bits, highest first. A recording has one for every bit or one for every frame, and never a mixture. One doubt that's out of range or isn't a number refuses the whole call, which leaves the caller's buffer as it was.
- A codebook that differs in any entry, label, layout or error rate is another codebook, and a saved receiver is refused with it.
- On the link that reports doubts, one frame's error rate doesn't change the noise that the other frames get from a seed.
- `silence_idle_line` swaps no pair of labels by itself (rule 4). It inverts and reorders the bits of all of a table's labels alike, so any two entries stay as many flips apart as they were. With a codebook that was trained for static, it first tries giving the idle line silence's own shape. Otherwise it leaves the shapes alone if moving the gains is enough. If neither will do, it tries the faintest pair of opposite shapes.
- It refuses a byte other than 00 or FF even if that byte already plays as silence. A codebook comes back unchanged if it already meets rule 15, which goes by what's heard and not by the labels.
- It refuses a codebook whose quiet channel would be over twice as loud at 2%, or both over twice as loud and above 8 at any other rate from 0.1% to 10%. It checks 21 of those rates, and a sound has to meet the same one of the two limits at both ends of each step.
- It has no audio, so it judges doubts by a receiver that knows only a muted microphone.
- Of equal entries that it can't tell apart, the encoder sends the first. `silence_idle_line` keeps the same ones first, or ones that are no more damaged, if any inversion and order of bits does, and may give the idle label to a spare copy of silence's entry that's at most twice as damaged.
