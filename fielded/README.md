# Codebooks and frames that radios already have
A radio keeps its codebook through an update, and talks to radios that haven't had one. So every release has to load these bytes and play them alike, which fielded.tests checks. **Don't make them again to get a test to pass.** If a format is added, add files for it beside them.

| File | What it holds |
|-|-|
| NAME.codebook | What `to_bytes` returned in January 2027. `default` is the demo's retrained codebook, and `narrow` has labels that cross bytes. |
| NAME.frames | Frames that use every gain and every shape, in a random order |
| NAME.pcm | How they sound, as 16-bit little-endian samples |
| narrow.receiver | What a receiver's `to_bytes` returned in January 2027, after it was prepared from the demo's speech |
| light-static.codebook | A user's codebook, relabeled for 0.1%. full_size/idle_line.stet silences its idle line. |
| narrow.doubted.pcm | How that receiver plays narrow.frames, with a doubt of 0.1 for each |

The frames and the samples were worked out from the tables by a separate program, and not by this package's encoder or decoder.
