# Notes

## Open questions
- **Is a block a whole analysis window?** SPEC.md takes the difference function "over the block", so each block is analysed by itself, and has to hold a little over two of the singer's longest periods. An app with shorter audio callbacks has to gather them into blocks. "The running update" is taken to be the one from each lag to the next, within a block.
- **What about a singer who is outside the declared range?** SPEC.md has no report for that, so they're unvoiced. A range should leave room for singing flat on its lowest note.
- **How deep is "deep enough", and when has an estimate "settled"?** SPEC.md gives no numbers. Ours were chosen on synthetic voices, and nobody has tried them on recordings.

## Rules that must always hold
1. The difference function that the running update builds is exactly the one summed sample by sample.
2. A singer is never reported at a pitch outside their declared range.
3. A block that's below the gate is reported as silent, never as a pitch.
4. Analysing a block never allocates, frees or panics, so it can't interrupt the audio.
5. A breathy or quiet onset isn't reported an octave out: no pitch is reported until the estimate has settled.
6. A flat singer is shown as flat, by the right number of cents.
7. A block with a bad size or target note is refused, and changes nothing.
