# Notes

## Open questions
- SPEC.md gives no sample rate, bit rate or frame size. The caller chooses a layout, and the default takes 9,600 bit/s for 8 kHz audio. Is that the radios' rate?
- "Static" is taken to flip each bit independently, since a bit error rate is all that's stated. Bursts aren't modeled, and finding where frames start is left to the radio.

## Rules that must always hold
1. Whatever bits arrive, a frame plays as a full frame of valid samples, and never crashes the receiver.
2. A damaged frame spoils only itself.
3. Each codebook entry has exactly one label. Relabeling never loses a sound or doubles one.
4. Two labels are swapped only if that lowers the calculated expected error.
5. Every frame takes the same number of bits, whatever is said, and none is spent on repair codes.
6. Speech roughens gradually as reception fades, and under the stated static it's less damaged than with an ordinary codebook.
