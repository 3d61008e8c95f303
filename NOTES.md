# Notes

## Open questions
- **How loud are the neighbors in a singer's microphone?** A steady note a fifth above or an octave below can't be told from a weak fundamental. The 0.04 in "deep enough" draws the line at 17 dB: a louder neighbor puts the singer an octave down, and a fainter fundamental puts them an octave up. Moving it trades one for the other, so it needs recordings from the choir's headsets.
- **Should a note just below the range always be unvoiced?** The accepted limit was that one *far* below it can be heard an octave up, but that starts just over a semitone below. Searching an octave lower would about double the smallest block, so for now the app has to declare a lower range.
- **Should long blocks be refused, or split?** In those, a vibrato on a bright voice is so often in doubt that its average can be a semitone off. We kept the rule on doubt as it is, and README.md advises short blocks.
- **Should plain voices wait, so that a weak fundamental is never heard an octave up?** A voice whose second harmonic dominates, under heavy breath of a vowel's color, can look just like an ordinary breathy voice an octave higher. Every threshold that we tried against it also delayed ordinary breathy voices, which have to be reported promptly. So it's still reported, as README.md says under "Limits".
- **Should a rough voice with no breath always get a pitch?** Rule 6 suggests so. But about an octave above its vowel's first resonance, such a voice has blocks that fit the octave below best, so it's held back as in doubt, sometimes for the whole note. We kept that, since the alternative is a wrong octave.

## Rules that must always hold
1. The difference function that the running update builds is exactly the one summed sample by sample.
2. A singer is never reported at a pitch outside their declared range.
3. A block that's below the gate is reported as silent, never as a pitch.
4. Analysing a block never allocates, frees or panics, so it can't interrupt the audio.
5. A breathy or quiet onset isn't reported an octave out: no pitch is reported until the estimate has settled, or while its octave is in doubt. README.md gives the limits of that.
6. A flat singer is shown as flat, by the right number of cents, once any breath has cleared. A vibrato averages to its center, within the limits that README.md gives.
7. A block with a bad size or target note is refused, and changes nothing.

## Other rules
- Each block is analysed by itself, and the running update is the one from each lag to the next.
- A singer outside the declared range is unvoiced, apart from the limits that README.md gives.
- A block's level is its root mean square about its own mean, so a DC offset doesn't count. With a gate of 0, nothing is silent.
- A block is unvoiced if more than about a quarter of its power doesn't repeat.
- A dip is deep enough if its floor is at most 1.1 times the deepest one's, plus 0.04, on a curve where noise is 1.
- An estimate has settled once it has stayed within a minor third (316 cents) for a tenth of a second after its first block. Until then the report is `settling`. Silence, an unvoiced block, a wider move or a new target starts the wait again.
- A block's octave is in doubt if the curve is under 0.85 at a half or a third of its period, and more than an eighth of what that shorter period leaves unexplained fails to repeat, not counting hiss. The shorter period needn't be in the singer's range, so a breathy note above the range can be `settling` and not unvoiced.
- A block in doubt is reported as `settling`, and so are later ones until a twentieth of a second has followed it. It still counts toward the tenth of a second.
- The target doesn't steer the estimate, and may be outside the singer's range. Someone who sings an octave down, within their range, is reported at -1200 cents.
- Notes are equal-tempered, and a target is a MIDI note from 0 to 127.
- A range's ends and `a4_hz` are whole numbers from 20 to 20,000 Hz, and a range's bottom is below its top.
- The sample rate is at most 768 kHz, and at least 24 times the top of the range. Below that, bright voices were put an octave down.
- A block has at most 2^30 samples, which keeps its sums exact in 64 bits.
