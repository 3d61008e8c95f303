# Reviews

## 2027-01-07, of 392d1a7
I called a release of the crate from a Rust program of my own. All the voices were synthetic.

These were right:
- About 17,000 steady notes, in four timbres and five ranges, at 16 to 192 kHz. Each center was within a cent.
- 3,000 random settings, each with a note at an end of its range. None panicked. Random splits gave the same verdict, each level matched my own sum, and each note rested with a gate one over its level and not with one at it.
- Clipping, a DC offset, noise, clicks, and settings or centers beyond their limits.
- Sections that were empty, tied or of a million singers, and 16 listeners on their own threads.

### Bugs
All three give a singer with a vibrato a wrong verdict, with no warning. NOTES.md's rule 6 says that a vibrato averages to its center, within README.md's limits, and none of those covers these.

Each is for a new listener at 48 kHz, with the defaults unless it says otherwise. At t seconds, a vibrato of d cents at r Hz around c cents is c + d sin(2π r t) cents from the target. The phase starts at 0, and grows after each sample by that frequency over the sample rate.

**1. A bass or a tenor with a wide vibrato on an open vowel is called sharp when he's in tune, or in tune when he's flat.** The voice is the `Throat` of hosts/rust/tests/voices/mod.rs, with no jitter or shimmer, and with that phase as the argument of `puff`, from 0 to 1. The right center is c.

| Range in Hz | Target | Vowel | Vibrato | Seconds | c | The verdict that it got |
|-|-|-|-|-|-:|-|
| 65 to 350 | 47 | ah | 100 cents at 5.1 Hz | 2 | 0 | `Sharp`, +27 |
| 65 to 350 | 47 | ah | 100 cents at 5.1 Hz | 2 | -20 | `InTune`, -10 |
| 65 to 350 | 53 | ah | 100 cents at 5.6 Hz | 3 | 0 | `Sharp`, +17 |
| 65 to 350 | 39 | ah | 76 cents at 6.8 Hz | 3 | 0 | `Sharp`, +19 |
| 110 to 530 | 49 | oh | 143 cents at 6.9 Hz | 3 | 0 | `Sharp`, +54, and still +40 after 30 seconds |
| 110 to 530 | 49 | oh | 143 cents at 6.9 Hz | 3 | -30 | `InTune`, 0 |

README.md says that a vibrato of 100 cents is about 4 cents out after two seconds, and that a listener avoids the blocks that skew one. The worst that its survey mentions is one bass in 200 notes. The same samples come within 2 cents of c if the range starts at 0.88 times the target's frequency, so the advice to declare a low range makes this worse.

I also tried three-second notes that were in tune, with a random target, vowel and vibrato of 4.5 to 7 Hz. Of 400 in each cell, this many were called out of tune, and in brackets, this many got no center:

| Range in Hz | 20 to 50 cents | 50 to 80 | 80 to 110 | 110 to 150 |
|-|-:|-:|-:|-:|
| 50 to 350 | 0 | 2 (4) | 16 (45) | 35 (109) |
| 65 to 350 | 0 | 1 | 5 (7) | 17 (40) |
| 80 to 350 | 0 | 0 | 2 | 11 (7) |
| 110 to 530 | 0 | 0 | 0 | 3 |
| 160 to 750, and 230 to 1,100 | 0 | 0 | 0 | 0 |

**2. A note whose vibrato just crosses an end of the range is called flat or sharp.** The range is 160 to 750 Hz, and the samples are four seconds of 3800 sin p + 1900 sin 2p, rounded, with c = 0. Both notes are inside the range, and should be `InTune`, as they are with a range of 130 to 1,000 Hz.
- Target 77 (698 Hz), with 128 cents at 5.5 Hz, is `Sharp`, +29.
- Target 52 (165 Hz), with 54 cents at 5.5 Hz, is `Flat`, -14.

They're still +29 and -12 after 30 seconds. It takes a regular vibrato, whose depth is within a few cents of these.

**3. So is a soft note whose loudness dips under the gate once in each cycle of its vibrato.** The range is 160 to 750 Hz, the target is 69, and the gate is 350, as a sound check might set it. The samples are four seconds of (570 sin p + 285 sin 2p) × (1 + 0.25 sin(2π × 5.5 t)), rounded, with 100 cents at 5.5 Hz and c = 0. It's `Flat`, -20. It should be `InTune`, as it is with a gate of 332, or else `Unclear`, as it is with 352. At 4.5 Hz in place of both 5.5s, and with a gate of 352, it's `Sharp`, +13.

### For the owner to decide
These follow the rules or a stated limit, but could mislead a director. Each is for an alto, 160 to 750 Hz.
- **A singer who leaves the range partway through is judged on the rest.** With target 52, 1.5 seconds in tune and then 2.5 at -70 cents is `InTune`, 0. So is target 78 with the last 2.5 at +40. README.md advises room below the range's notes, but not above.
- **A singer an octave down can be in tune.** With target 60, a note 48 whose second harmonic is 12 dB over its first is `InTune`, -1.
- **A neighbor can outweigh a singer who stops early,** without a sound check. The ticket's singer, at -24 cents, for 1.5 seconds and then its neighbor for 2.5 is `InTune`, +2.
- **A gate that's set during a note is accepted, but waits for the next.** That's so even if the note has only had one silent block, and the neighbor then still gets `Sharp`, +15. This is the open question in NOTES.md.
- **A cough in a sound check can shut the singer out.** A tenth of a second of noise gave a level of 2,343. With twice that gate, the ticket's singer is `Resting`.
- **A vibrato of just over 150 cents gets a wrong center, and not only none.** With target 69, 160 cents at 6.5 Hz for four seconds is `Flat`, -39.
- **An in-tune singer can get `WrongNote`.** It's -1,200 with a neighbor a fifth above who's 14 dB fainter, and +1,200 with a fundamental that's 20 dB under the second harmonic.
- **A long slip leaves no trace.** Four seconds, with 1.5 in the middle a fourth down, is `InTune` with a drift of 0.

I also saw the two limits that the owner has settled: a short note's vibrato was 13 cents out, and a note split between -100 and +100 was in tune.

## 2027-01-07, of 3531dd3
The code is as it was for the review above, so its bugs are still open. Its vibratos were clean, so I looked at what else reaches a microphone, at a tracker's onsets, and at the audio thread. I called a release of the crate from a Rust program of my own, and all the voices were synthetic.

These were right:
- Steady vowels with slight jitter at 16 to 192 kHz, through a low-cut filter, or under hiss or rumble that's 10 dB fainter. Each center was within 5 cents.
- 16,000 breathy entries at 16 to 96 kHz, with basses too. Three had one block that was too high, under colored breath, which is a stated limit. Scoops, and quiet starts in silence or hiss, had none.
- Notes up to an octave above the range, or a semitone below it. None got a center or a wrong pitch.
- README.md's figures for a vibrato's center and drift, on a plain tone, to within a cent.
- A small stack, other floating-point modes, a listener that's moved or read across threads, a long call on another thread, 52,000 dropped listeners and a four-hour note.

### Bugs
Each is at 48 kHz with the defaults, for an alto of 160 to 750 Hz or a soprano of 230 to 1,150. A vowel is the voice of bug 1 above, at a root mean square of 3,000. A vibrato is as above, at 5.5 Hz. Samples are rounded after all the parts are added.

**4. With a little breath or an echo, an ordinary vibrato gets a wrong verdict, for altos and sopranos too.** A flat singer can even be called sharp. It's like bug 1, but in voices that the review above found to be right, so a cure for that should be tried on these.

Each note lasts four seconds. The breath is `Rng::new(1).normal()` for each sample, from hosts/rust/tests/voices/mod.rs, through the vowel's three resonances. The echo is the voice again, 60 ms later and at 0.2 times its size. The right center is c, by NOTES.md's rule 6.

| Singer | Target | Vowel | Vibrato, in cents | With | c | The verdict that it got | After 30 seconds |
|-|-|-|-:|-|-:|-|-:|
| Soprano | 67 | ah | 80 | breath, 20 dB fainter | 0 | `Flat`, -34 | -28 |
| Alto | 67 | ah | 80 | breath, 20 dB fainter | 0 | `Flat`, -26 | -21 |
| Alto | 65 | ah | 80 | breath, 15 dB fainter | 0 | `Sharp`, +33 | +35 |
| Alto | 60 | oh | 80 | breath, 15 dB fainter | -24 | `InTune`, 0 | +1 |
| Alto | 67 | ah | 100 | the echo | 0 | `Flat`, -51 | -48 |
| Alto | 65 | ah | 100 | the echo | -24 | `Sharp`, +21 | +22 |

Each comes within 2 cents of c without the vibrato, and also without the breath or echo. Eight other seeds gave the same wrong verdicts. The breath doesn't clear, but README.md's limits only warn that it can withhold a pitch, move its octave or scatter single blocks, and advise going by the verdict.

I also tried 230 in-tune notes, with each vowel on each target that's well inside either range. This many were called out of tune:

| Vibrato, in cents | 0 | 40 | 60 | 80 | 100 |
|-|-:|-:|-:|-:|-:|
| Clean | 0 | 0 | 0 | 0 | 0 |
| With breath, 20 dB fainter | 0 | 1 | 4 | 9 | 12 |
| With the echo | 0 | 0 | 0 | 7 | 22 |

**5. A neighbor on another note of the chord moves a steady singer's center, even after a sound check.** The alto's target is 69. She sings four seconds of 3800 sin p + 1900 sin 2p at c cents, with no vibrato. The neighbor is the same tone, in tune on another note, and fainter. Alone, she gets a center of c, which is the right one by rule 6.

| The neighbor's note | Its size, as a share of hers | c | The verdict that she got |
|-|-:|-:|-|
| 72 | 0.3, or about 10 dB fainter | -24 | `InTune`, -6 |
| 72 | 0.3 | 0 | `Sharp`, +18 |
| 72 | 0.25, or 12 dB fainter | 0 | `Sharp`, +12 |
| 66 | 0.35 | 0 | `Flat`, -15 |

The verdicts are the same with the gate that README.md's sound check gives for that neighbor. With a neighbor who's a minor third above and 10 dB fainter, she was called sharp on all 22 targets from 55 to 76, and at 12 dB on 14 of them. At 15 dB that tone was always in tune, but a few vowels were still up to 16 cents out.

README.md warns that a neighbor this loud can put a singer "an octave or more down", which shows as `WrongNote`. It doesn't say that one can give a believable, wrong number of cents.

**6. A quiet start over a hum that's below the gate is reported an octave up.** An alto's tracker has target 60 and blocks of 1,024. She sings two seconds of "eh", in tune and with no vibrato, times 10^(-2 × max(0, 1 - t / 1.5)), so it swells by 40 dB. The hum is 60 sin(2π × 120 t), which by itself is `Resting`.

Her first seven pitches are from +1,197 to +1,218 cents. They should be near 0 or `Settling`, by SPEC.md and rule 5, and without the hum they're all within a cent. If she holds that note for four seconds at a root mean square of 120, a listener gives `WrongNote`, +1,210.

It hit 3 of 115 such starts for the alto, and 6 of 120 for the soprano. A hum of 100 Hz does it too. README.md only says that hum can put a singer down. Its limits on an octave up need breath, a note below the range or a fundamental that's 17 dB under the second harmonic, and this one is 14 dB under.

### For the owner to decide
These follow the rules or a stated limit, but could mislead a director or an app's author. The notes are the alto's tone of bug 5, with target 69.
- **A note's entry is left out, but not its end.** A 1.5-second note at -24 cents, whose last 0.15 seconds are a whole tone higher, is `InTune`, +1. That happens if the singer moves on before the app asks. An in-tune note of 2.5 seconds that falls away by 300 cents over its last 0.2 is `Flat`, -12.
- **A neighbor who comes in first uses up the singer's entry,** without a sound check. A 1.5-second note that scoops from -200 cents over 0.3 seconds is `InTune`, 0. After 0.4 seconds of an in-tune neighbor, as faint as the ticket's, it's `Flat`, -19.
- **A slip can show as a huge drift,** though README.md says that it isn't mentioned. Four seconds whose first is an octave down are `InTune`, with a drift of +1,200.
- **Noise before a note counts against it.** One second at -24 cents, after two of hiss at a level of 150, is `NoPitchInRange`.
- **A note at the very end of the range has no center.** With 220 to 880 Hz, an in-tune target of 57 is `NoPitchInRange`, and one of 81 is `Unclear`.
- **A breathy high voice often has no center.** With bug 4's breath 15 dB fainter, 87 of its 230 notes had none, even with no vibrato.
- **A quiet start over that hum is often an octave or more down** for low voices. It hit 35 of 120 starts for a range of 110 to 520 Hz.
- **One call of `hear` does a whole block's work.** For a range down to 65 Hz at 192 kHz, that took about 1.2 ms, and a piece of 128 samples lasts 0.7. At 48 kHz it took 0.13 ms of 2.7.
