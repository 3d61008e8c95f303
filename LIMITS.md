# Limits
This page says when an answer can be wrong or missing, and how often it was. [README.md](README.md) has the limits that matter most, and explains a verdict's words. [TRACKER.md](TRACKER.md) explains the reports on single blocks, and [NOTES.md](NOTES.md) has the exact rules. All of the voices were synthetic.

## Verdicts
- **A vibrato of up to 150 cents each way, held for two seconds or more, gets a center within 10 cents or none, but for about one in 700.** Nearly all of those have an echo and over 90 cents each way, which bends the estimates themselves. The worst that we found was a soprano's, 22 cents out. That's with breath no louder than 15 dB below the voice, and with no neighbor.
- **A wide vibrato doesn't even out over a short note,** or a longer one that only has pitches for a short stretch. At 100 cents each way, the center can be about 18 cents out after 0.7 seconds, 9 after one to one and a half, and 5 after two. So such a singer can be called flat or sharp on a short note. A drift compares single seconds, so it can be 13 cents out however long the note is.
- **A wide vibrato that's interrupted can be unclear though its center would have been right.** At 100 cents each way, a note can miss about 6% of its time, so each break needs about 1.6 seconds that count. A steady note keeps its center through breaks.
- **Only 0.2 seconds are left out at the end.** A singer who falls away for longer, or moves on earlier, has the rest counted.
- **A center is a mean.** A singer who's a semitone flat for half of the held note and as sharp for the rest is in tune, and only a drift would show it. One who comes to the note late, from within 300 cents, is flat or sharp.
- **A slip of over 300 cents is left out of the center,** even if it's nearly half of the held note. In the middle of a note it leaves no trace. But if it fills most of the first or last second, it shows as a huge drift: one second an octave down and then three in tune are in tune, with a drift of +1,200.
- **A neighbor on another note moves the center,** and no gate helps, since both sing at once. With a neighbor a minor third above and 10 dB fainter, a singer who's 24 cents flat is in tune at -6, and one who's in tune is sharp at +18. That falls to +12 with the neighbor 12 dB fainter, and +2 at 20 dB.
- **Heavy breath can put a center out.** The project's owner tried 240 vowels of 1.2 seconds, with vibratos of up to 40 cents and breath about 10 dB fainter. Of those, 137 got a center, and 16 of the centers were over 10 cents out. The tests have one such note, and don't repeat that count.
- **A singer who leaves the range partway is judged on the rest.** An alto whose range starts at 160 Hz sings the E at 165 Hz in tune for 1.5 seconds, and then 70 cents flat for 2.5. She's called in tune. With a range from 130 Hz she's flat, by 46 cents. The top of the range does the same.
- **Noise or a neighbor before a note counts against it,** if it's above the gate. Two seconds of hiss leave a one-second note with no center. A neighbor who comes in first uses up the entry, so the singer's scoop counts: one such note went from in tune to 22 cents flat.
- **A raised gate also shuts out the singer's own soft notes.** A note whose level is 305 gets a verdict with the default gate, and is resting with a gate of 332.
- **A verdict rests on the blocks' reports,** so it shares the limits below. A singer who's heard in the wrong octave for most of a note gets `WrongNote`, and a rough voice in doubt can get `Unclear`.

## When the octave is in doubt
Breath with a vowel's color can pass for a harmonic of the octave below. So **if a half or a third of the period nearly fits too, what it leaves unexplained has to be a steady tone:** seven eighths of that has to repeat, not counting hiss. Otherwise the report is `Settling`, until the octave has been plain for a twentieth of a second. The rule only withholds pitches, and never changes one.

These voices wait longer for it, or get no pitch.
- **A voice whose breath is strongest between two harmonics** gets no pitch for as long as that makes a lower octave fit better.
- **A weak fundamental under a dominant second or third harmonic** waits for colored breath to clear. It's reported once the breath is about 25 dB below it, and seldom while that's within 10 dB. Plain hiss only causes short waits and gaps.
- **Breath that's strongest on the second harmonic,** and at first louder than the tone, delays a few entries.
- **A wide vibrato on a voice that's mostly upper harmonics** can leave gaps in long blocks, or get no pitch. The few pitches that are left can average a semitone off, so keep a tracker's blocks to about 1,024 samples at 48 kHz, or `min_block_size()` if that's more. Longer ones are still accepted and analysed whole, and a listener avoids them. We saw it from 120 cents each way in blocks of 2,048, and from 65 in blocks of 4,096.
- **A rough voice that's about an octave above its vowel's first resonance,** such as a spoken "ee" on a high note, can get no pitch even with no breath. Its uneven pulses ring that resonance just as breath would.

## Single blocks
- **The rule on doubt misses breath that is itself as steady as a tone, or so heavy that the sung period hardly shows.** The worst that we found is a note above 800 Hz with the resonance a fifth above it. A narrower resonance gets through more often.
- **That rule doesn't look for a longer period.** Heavy colored breath can hide a weak fundamental altogether, and the voice is then reported an octave up. Ruling that out would make plain voices wait too.
- **Breath alone,** with a narrow resonance high in the singer's range, can be reported as a note there.
- **Another steady note in the microphone can put a singer an octave or more down,** unless it's about 17 dB fainter. A neighbor who sings a fifth above or an octave below looks just like a weak fundamental, and so can mains hum. While the singer rests, a neighbor who's above the gate is taken for them, so set the gate by a sound check.
- **Hum below the gate can put a quiet start or a very soft note an octave up.** A soft middle C with a weak fundamental is in tune by itself, and a 120 Hz hum by itself is resting. Together they're a wrong note, at +1,210 cents.
- **A voice whose other harmonics are 17 dB below its second or third** is heard at that one, even with no breath. It's unvoiced if that's above the range.
- **A note over a semitone below the declared range can be heard inside it,** since periods that long aren't searched. It's an octave up if its second harmonic dominates, as in an alto's low "oo", and rarely a bright vowel is heard at another pitch. So declare a range that reaches below any note that the singer might hit.
- **A very bright note above the range** is rarely heard an octave or a twelfth down, at a sample rate near the lowest that's allowed. Otherwise a singer outside the range is unvoiced.
- **A trill, or a vibrato of over 150 cents each way,** keeps starting the wait again. It can get no pitch, or only its highest or lowest ones.

## How often
hosts/rust/tests/survey.rs counts these on synthetic notes with fixed seeds, in blocks of up to 4,096 samples. It runs with the other tests, and fails if a 0 here rises at all, or another count by more than one. An entry swells out of breath that has a resonance 76 Hz wide. A pitch is wrong if it's over 350 cents from the note, and a note counts if any of its blocks has one.

| Notes | How many | With a wrong pitch | With no pitch at all |
|-|-:|-:|-:|
| Entries whose breath is of any color, and clears | 2,000 | 0 | 0 |
| The same, staying more or less breathy | 2,000 | 0 | 174 |
| Entries whose breath is on the second harmonic, and clears | 1,000 | 0 | 0 |
| Entries above 800 Hz, whose breath is a fifth higher and stays | 1,000 | 15, too low | 655 |
| Entries whose fundamental is 12 dB below the second harmonic, and whose breath clears | 1,000 | 19, too high | 0 |
| The same, with the breath staying 10 dB below the tone | 1,000 | 54, too high | 931 |
| Breath alone | 1,000 | 35 have a pitch | the rest |
| Vowels whose periods vary by 0.5% in length and 3% in strength | 1,000 | 0 | 0 |
| Rough ones, at 2% and 8% | 1,000 | 0 | 29 |

hosts/rust/tests/vibrato/tones.rs averages two-second notes with a vibrato of up to 150 cents each way, 200 for each row.

| Voice | Block size | Over 10 cents from its center | With no pitch at all |
|-|-|-:|-:|
| A strong fundamental | 1,024 or 2,048 | 0 | 0 |
| Mostly upper harmonics | 1,024 | 0 | 0 |
| The same | 2,048 | 12 | 12 |
| The same | 4,096 | 33 | 36 |

And it gives such notes to a listener. Every one gets a center.

| Voice | Seconds | Over 10 cents from its center |
|-|-:|-:|
| A strong fundamental | 2 | 0 |
| The same | 0.75 | 19 |
| Mostly upper harmonics | 2 | 0 |

slow/vowels.sh gives a listener 3,200 three-second vowels, for all four voices, with vibratos of 0 to 150 cents at 4.5 to 7 Hz. A center is right if it's within 10 cents. The last two columns compare that with just averaging a tracker's pitches, which gets 119 of them wrong. The other tests run 800 such notes, and fail if over one in 200 is wrong or over one in 50 is lost.

| 800 vowels | Right | Wrong | No center | Right by the pitches alone | Of those, lost |
|-|-:|-:|-:|-:|-:|
| Clean | 793 | 0 | 7 | 794 | 3 |
| With breath, 20 dB fainter | 788 | 0 | 12 | 776 | 1 |
| With breath, 15 dB fainter | 580 | 0 | 220 | 561 | 13 |
| With an echo, 60 ms later and a fifth as large | 775 | 0 | 25 | 715 | 2 |
| All 3,200 | 2,936 | 0 | 264 | 2,846 | 19 |

Another draw, of 9,600, had 13 wrong. hosts/rust/tests/vibrato/interruptions.rs also interrupts 500 vibratos by silence, noise, the gate or an end of the range. None gets a wrong center, and about a third get one at all.
