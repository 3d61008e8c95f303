# Reviews

## 2027-01-07, of 392d1a7
I called a release of the crate from a Rust program of my own. All the voices were synthetic.

These were right:
- About 17,000 steady notes, in four timbres and five ranges, at 16 to 192 kHz. Each center was within a cent.
- 3,000 random settings, each with a note at an end of its range. None panicked. Random splits gave the same verdict, each level matched my own sum, and each note rested with a gate one over its level and not with one at it.
- Clipping, a DC offset, noise, clicks, and settings or centers beyond their limits.
- Sections that were empty, tied or of a million singers, and 16 listeners on their own threads.

### Bugs
All three give a singer with a vibrato a wrong verdict, with no warning. NOTES.md's rule 6 says that a vibrato averages to its center, within README.md's limits, and none of those covers these.

Each is for a new listener at 48 kHz, with the defaults unless it says otherwise. At t seconds, a vibrato of d cents at r Hz around c cents is c + d sin(2π r t) cents from the target. The phase starts at 0, and grows after each sample by that frequency over the sample rate.

**1. A bass or a tenor with a wide vibrato on an open vowel is called sharp when he's in tune, or in tune when he's flat.** The voice is the `Throat` of hosts/rust/tests/voices/mod.rs, with no jitter or shimmer, and with that phase as the argument of `puff`, from 0 to 1. The right center is c.

| Range in Hz | Target | Vowel | Vibrato | Seconds | c | The verdict that it got |
|-|-|-|-|-|-:|-|
| 65 to 350 | 47 | ah | 100 cents at 5.1 Hz | 2 | 0 | `Sharp`, +27 |
| 65 to 350 | 47 | ah | 100 cents at 5.1 Hz | 2 | -20 | `InTune`, -10 |
| 65 to 350 | 53 | ah | 100 cents at 5.6 Hz | 3 | 0 | `Sharp`, +17 |
| 65 to 350 | 39 | ah | 76 cents at 6.8 Hz | 3 | 0 | `Sharp`, +19 |
| 110 to 530 | 49 | oh | 143 cents at 6.9 Hz | 3 | 0 | `Sharp`, +54, and still +40 after 30 seconds |
| 110 to 530 | 49 | oh | 143 cents at 6.9 Hz | 3 | -30 | `InTune`, 0 |

README.md says that a vibrato of 100 cents is about 4 cents out after two seconds, and that a listener avoids the blocks that skew one. The worst that its survey mentions is one bass in 200 notes. The same samples come within 2 cents of c if the range starts at 0.88 times the target's frequency, so the advice to declare a low range makes this worse.

I also tried three-second notes that were in tune, with a random target, vowel and vibrato of 4.5 to 7 Hz. Of 400 in each cell, this many were called out of tune, and in brackets, this many got no center:

| Range in Hz | 20 to 50 cents | 50 to 80 | 80 to 110 | 110 to 150 |
|-|-:|-:|-:|-:|
| 50 to 350 | 0 | 2 (4) | 16 (45) | 35 (109) |
| 65 to 350 | 0 | 1 | 5 (7) | 17 (40) |
| 80 to 350 | 0 | 0 | 2 | 11 (7) |
| 110 to 530 | 0 | 0 | 0 | 3 |
| 160 to 750, and 230 to 1,100 | 0 | 0 | 0 | 0 |

**2. A note whose vibrato just crosses an end of the range is called flat or sharp.** The range is 160 to 750 Hz, and the samples are four seconds of 3800 sin p + 1900 sin 2p, rounded, with c = 0. Both notes are inside the range, and should be `InTune`, as they are with a range of 130 to 1,000 Hz.
- Target 77 (698 Hz), with 128 cents at 5.5 Hz, is `Sharp`, +29.
- Target 52 (165 Hz), with 54 cents at 5.5 Hz, is `Flat`, -14.

They're still +29 and -12 after 30 seconds. It takes a regular vibrato, whose depth is within a few cents of these.

**3. So is a soft note whose loudness dips under the gate once in each cycle of its vibrato.** The range is 160 to 750 Hz, the target is 69, and the gate is 350, as a sound check might set it. The samples are four seconds of (570 sin p + 285 sin 2p) × (1 + 0.25 sin(2π × 5.5 t)), rounded, with 100 cents at 5.5 Hz and c = 0. It's `Flat`, -20. It should be `InTune`, as it is with a gate of 332, or else `Unclear`, as it is with 352. At 4.5 Hz in place of both 5.5s, and with a gate of 352, it's `Sharp`, +13.

### For the owner to decide
These follow the rules or a stated limit, but could mislead a director. Each is for an alto, 160 to 750 Hz.
- **A singer who leaves the range partway through is judged on the rest.** With target 52, 1.5 seconds in tune and then 2.5 at -70 cents is `InTune`, 0. So is target 78 with the last 2.5 at +40. README.md advises room below the range's notes, but not above.
- **A singer an octave down can be in tune.** With target 60, a note 48 whose second harmonic is 12 dB over its first is `InTune`, -1.
- **A neighbor can outweigh a singer who stops early,** without a sound check. The ticket's singer, at -24 cents, for 1.5 seconds and then its neighbor for 2.5 is `InTune`, +2.
- **A gate that's set during a note is accepted, but waits for the next.** That's so even if the note has only had one silent block, and the neighbor then still gets `Sharp`, +15. This is the open question in NOTES.md.
- **A cough in a sound check can shut the singer out.** A tenth of a second of noise gave a level of 2,343. With twice that gate, the ticket's singer is `Resting`.
- **A vibrato of just over 150 cents gets a wrong center, and not only none.** With target 69, 160 cents at 6.5 Hz for four seconds is `Flat`, -39.
- **An in-tune singer can get `WrongNote`.** It's -1,200 with a neighbor a fifth above who's 14 dB fainter, and +1,200 with a fundamental that's 20 dB under the second harmonic.
- **A long slip leaves no trace.** Four seconds, with 1.5 in the middle a fourth down, is `InTune` with a drift of 0.

I also saw the two limits that the owner has settled: a short note's vibrato was 13 cents out, and a note split between -100 and +100 was in tune.
