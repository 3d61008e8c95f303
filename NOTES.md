# Notes

## Rules that must always hold
1. The difference function that the running update builds is exactly the one summed sample by sample.
2. A singer is never reported at a pitch outside their declared range.
3. A block that's below the gate is reported as silent, never as a pitch.
4. The calls on the audio thread never allocate or free memory, however long the note. They are analysing a block, starting a note, passing samples, setting the gate and asking for a verdict or a level. Analysing a block never panics either.
5. A breathy or quiet onset isn't reported an octave out: no pitch is reported until the estimate has settled, or while its octave is in doubt. LIMITS.md gives the limits of that.
6. A flat singer is shown as flat, by the right number of cents, once any breath has cleared. A rough voice whose octave is in doubt may get no pitch. A vibrato is judged by its whole swing or gets no center, whatever interrupts it, within the limits that LIMITS.md gives.
7. A block with a bad size or target note is refused, and changes nothing. So is a note with a bad target, a gate that isn't from 0 to 32,768, and passing samples or asking for a verdict or a level before any note.
8. A verdict depends only on the settings, tolerance, target and samples of its note, however they were split. Asking for a verdict or a level changes nothing.
9. A singer with too little clear pitch is never given a center, and never moves the section's.
10. Sung again with a gate of one more than its level, a note is resting. With a gate at its level it isn't, if it has a whole block.
11. The pitches of a note's ending never move its center or its drift.

## Other rules
### Verdicts
- A listener's tolerance is from 1 to 50 whole cents, and 10 by default. Starting a note forgets the last one, even if the target is the same.
- A note is cut into blocks of the smallest size, and each is reported as a new tracker for that note would report it. A part of a block waits for more.
- A verdict's times are counts of blocks, rounded up. Each pitch, estimate and mean is rounded to whole cents, with halves away from zero.
- The first 0.2 seconds of a note's pitches are its entry, and the rest are held. But once there's a second of those, the latest 0.2 seconds of them are its ending, and aren't held unless more follow.
- The held pitches that are within 300 cents of their median, the lower of two middle ones, are kept.
- A pitch's gap is the blocks since the last pitch. The two make a span, and go together, as entry, held or ending. A `settling` block there has a withheld estimate if that's within 300 cents of the last pitch, and the gap misses any other block, even a silent one.
- A gap that misses a tenth of a second in all is a break, and its estimates are left out. Those of any other gap each count as their mean, if that's within 300 cents of the median.
- The center is the mean of the blocks that count, which are those estimates and the kept pitches. The swing is the mean distance of the kept pitches from it.
- A block sounds unless it's silent, and the verdict is the first of these that applies.
  1. Resting: no block sounds.
  2. Too short: under 0.7 seconds of blocks sound.
  3. The kept pitches and the ending's number under a quarter of the sounding blocks: no pitch in range if over half of those blocks are unvoiced, and otherwise unclear. An ending's pitches count toward that quarter whatever their cents are.
  4. Unclear: the blocks that the held pitches' gaps miss, times the swing, are over 4 cents for each block that counts. A break misses a tenth of a second, however long it is.
  5. Wrong note: the center is over 75 cents from the target.
  6. Flat or sharp: it's beyond the tolerance.
  7. In tune.
- The last three give the center. With at least twice one second of held pitches they also give the drift, which is the center of the last second of those less that of the first, each with its own gaps and median. Blocks with no pitch don't count toward those seconds.
- A section's center is the median of its singers' centers, including those of wrong notes. Of two middle ones it's the one nearer zero, or the lower in a tie. With no centers, there's none.
- A section lists each singer who has a center, flattest first, with their cents from its center. Ties keep their order. A singer's place in the input counts from 0, and counts those who have no center too.
- A center is within 20,000 cents of its target, whatever the settings. A section refuses a verdict that the app has made up with one beyond that.

### Sound checks
- A note's level is the highest level of any of its whole blocks so far, silent ones included, rounded down. With no whole block it's 0.
- A listener's gate can be set at any time, even before its first note. It holds for all later notes until it's set again, and for that listener alone.
- A note has one gate, which is the last that was set before its first block was whole. Setting the gate never forgets any of a note's samples.

### Blocks
- Each block is analysed by itself, and the running update is the one from each lag to the next.
- A singer outside the declared range is unvoiced, apart from the limits that LIMITS.md gives.
- A block's level is its root mean square about its own mean, so a DC offset doesn't count. With a gate of 0, nothing is silent.
- A block is unvoiced if more than about a quarter of its power doesn't repeat.
- A dip is deep enough if its floor is at most 1.1 times the deepest one's, plus 0.04, on a curve where noise is 1.
- An estimate has settled once it has stayed within a minor third (316 cents) for a tenth of a second after its first block. Until then the report is `settling`. Silence, an unvoiced block, a wider move or a new target starts the wait again.
- A block's octave is in doubt if the curve is under 0.85 at a half or a third of its period, and more than an eighth of what that shorter period leaves unexplained fails to repeat, not counting hiss. The shorter period needn't be in the singer's range, so a breathy note above the range can be `settling` and not unvoiced.
- A block in doubt is reported as `settling`, and so are later ones until a twentieth of a second has followed it. It still counts toward the tenth of a second.
- The target doesn't steer the estimate, and may be outside the singer's range. Someone who sings an octave down, within their range, is reported at -1200 cents.
- Notes are equal-tempered, and a target is a MIDI note from 0 to 127.
- A range's ends and `a4_hz` are whole numbers from 20 to 20,000 Hz, and a range's bottom is below its top.
- The sample rate is at most 768 kHz, and at least 24 times the top of the range. Below that, bright voices were put an octave down.
- A block has at most 2^30 samples, which keeps its sums exact in 64 bits.
