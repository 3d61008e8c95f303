# Notes

## Rules that must always hold
1. The difference function that the running update builds is exactly the one summed sample by sample.
2. A singer is never reported at a pitch outside their declared range.
3. A block that's below the gate is reported as silent, never as a pitch.
4. The calls on the audio thread never allocate or free memory, however long the note. They are analysing a block, starting a note, passing samples, setting the gate and asking for a verdict or a level. Analysing a block never panics either.
5. A breathy or quiet onset isn't reported an octave out: no pitch is reported until the estimate has settled, or while its octave is in doubt. LIMITS.md gives the limits of that.
6. A flat singer is shown as flat, by the right number of cents, once any breath has cleared. A rough voice whose octave is in doubt may get no pitch. A vibrato is judged by its whole swing or gets no center, whatever interrupts it, within the limits that LIMITS.md gives.
7. A block with a bad size or target note is refused, and changes nothing. So is a note with a bad target, a gate that isn't from 0 to 32,768, and passing samples or asking for a verdict or a level before any note.
8. A verdict depends only on the settings, tolerance, target and samples of its note, however they were split. Asking for a verdict or a level changes nothing.
9. A singer with too little clear pitch is never given a center, and never moves the section's.
10. Sung again with a gate of one more than its level, a note is resting. With a gate at its level it isn't, if it has a whole block.
11. The pitches of a note's ending never move its center or its drift.

## Other rules
These add to what SPEC.md and README.md say, and use README.md's words.

### Verdicts
- Starting a note forgets the last one, even if the target is the same.
- A note is cut into blocks of the smallest size, and each is reported as a new tracker for that note would report it. A part of a block waits for more.
- A verdict's times are counts of blocks, rounded up. The entry, the ending and a drift's seconds only count blocks that have a pitch. Each pitch, estimate and mean is rounded to whole cents, with halves away from zero.
- A note has an ending once it has a second of pitches after its entry. In mid-note its latest pitches are the ending, and they're held once more have followed.
- A held pitch is *kept* unless it's a slip. Of two middle pitches, the median is the lower.
- A pitch's *gap* is the blocks since the last pitch. The two make a *span*, and go together, as entry, held or ending.
- A `settling` block in a gap has a *withheld* estimate, if that's within 300 cents of the last pitch. The gap *misses* any other block, even a silent one.
- A gap that misses a tenth of a second in all is a *break*. It counts as missing just that long, and its estimates are left out. Those of any other gap each count as their mean, if that's within 300 cents of the median.
- The estimates that *count* are those and the kept pitches, and the center is their mean. The *swing* is the mean distance of the kept pitches from it.
- The quarter of the sound that a center needs is made up of the kept pitches and the ending's, whatever the ending's cents are.
- Too much of a vibrato was missed if the blocks that the held pitches' gaps miss, times the swing, are over 4 cents for each estimate that counts.
- Each of a drift's two seconds has its own gaps and median.
- A center is within 20,000 cents of its target, whatever the settings.

### Sections
- A section's median includes the centers of wrong notes. Of two middle ones it's the one nearer zero, or the lower in a tie. With no centers, there's none.
- Singers who tie keep their order.
- A section refuses a verdict that the app has made up with a center beyond 20,000 cents.

### Sound checks
- A note's level counts its silent blocks too. With no whole block it's 0.
- A gate can be set at any time, even before the first note. A note has one gate, which is the last that was set before its first block was whole. Setting the gate never forgets any of a note's samples.

### Blocks
- Each block is analysed by itself, and the running update is the one from each lag to the next.
- A singer outside the declared range is unvoiced, apart from the limits that LIMITS.md gives.
- A block's level is its root mean square about its own mean, so a DC offset doesn't count. With a gate of 0, nothing is silent.
- A block is unvoiced if more than about a quarter of its power doesn't repeat.
- A dip is deep enough if its floor is at most 1.1 times the deepest one's, plus 0.04, on a curve where noise is 1.
- An estimate has settled once it has stayed within a minor third (316 cents) for a tenth of a second after its first block. Until then the report is `settling`. Silence, an unvoiced block, a wider move or a new target starts the wait again.
- A block's octave is in doubt if the curve is under 0.85 at a half or a third of its period, and more than an eighth of what that shorter period leaves unexplained fails to repeat, not counting hiss. The shorter period needn't be in the singer's range, so a breathy note above the range can be `settling` and not unvoiced.
- A block in doubt is reported as `settling`, and so are later ones until a twentieth of a second has followed it. It still counts toward the tenth of a second.
- The target doesn't steer the estimate, and may be outside the singer's range. Someone who sings an octave down, within their range, is reported at -1200 cents.
- Notes are equal-tempered, and a target is a MIDI note from 0 to 127. A tracker's pitch has the period in samples, `hz`, which is the sample rate over that, and unrounded `cents`.
- A range's ends and `a4_hz` are whole numbers from 20 to 20,000 Hz, and a range's bottom is below its top.
- The sample rate is at most 768 kHz, and at least 24 times the top of the range. Below that, bright voices were put an octave down.
- The smallest block is two of the range's longest periods, each rounded up, plus six samples and at most an eighth of a period. The largest is 2^30 samples, which keeps its sums exact in 64 bits.
