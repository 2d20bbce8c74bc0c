# Notes

## Open questions
- SPEC.md gives no sample rate, bit rate or frame size. The caller chooses a layout, and the default takes 9,600 bit/s for 8 kHz audio. Is that the radios' rate?
- "Static" is taken to flip each bit independently, since a bit error rate is all that's stated. Bursts aren't modeled, and finding where frames start is left to the radio.
- SPEC.md doesn't say how damage is measured. It's taken to be the waveform's squared error, with no model of hearing. Is that close enough to what dispatchers notice?

## Rules that must always hold
1. Whatever bits arrive, a frame plays as a full frame of valid samples, and never crashes the receiver.
2. A damaged frame spoils only itself.
3. Each codebook entry has exactly one label. Relabeling never loses a sound or doubles one.
4. Two labels are swapped only if that lowers the calculated expected error.
5. Every frame takes the same number of bits, whatever is said, and none is spent on repair codes.
6. Speech roughens gradually as reception fades, and under the stated static it's less damaged than with an ordinary codebook.

## Other rules
- In training, a frame's squared error is divided by its loudness (plus a small floor), so that quiet speech and clicks in pauses count too.
- The calculated expected error leaves out the decoder's rounding and clipping.
- Swaps are judged on chances and damages that are rounded to one part in 2^26 of the largest. A tie is refused, so nothing is swapped at a rate of 0 or 0.5, or below about 1e-8.
- Training ignores a partial frame at the end of the audio, and fails with `NoSound` if the rest is empty or all zeros.
- An entry that no training audio is sent or received as stays as it was.
- A codebook records the error rate that its encoder allows for. `train` and `retrain` set it, and `relabel` leaves it.
- The same audio, rate and options give the same codebook, on any number of cores.
- A frame doesn't say which codebook made it. A radio with another codebook plays noise, and reports no error.
