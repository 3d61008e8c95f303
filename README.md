# choirpitch
Tells a Rust rehearsal app who's flat on a held note. From each singer's 16-bit samples it gives a verdict, such as "flat, by 24 cents", "resting" or "unclear". It then shows where each singer sits in the section.

It finds each block's period from its difference function, takes the shortest one whose dip is deep enough, and refines it between samples.

## Try it
```sh
stet release choirpitch.stet --lib rust -o dist/rust
cargo run --release --manifest-path hosts/rust/Cargo.toml
```
Four synthetic altos hold an A:
```text
Ada   in tune   +3 cents, drift +0
Bea   flat     -24 cents, drift +0
Cleo  sharp    +15 cents, drift +0
Dora  resting

The section is at +3 cents. From there:
Bea   -27
Ada    +0
Cleo  +12
```

## Use it
Add `stet_choirpitch = { path = "dist/rust" }` to your dependencies, and make one listener for each singer.
```rust
use stet_choirpitch::{Listener, Section, Settings, Verdict, DEFAULT_TOLERANCE};

fn main() -> Result<(), Box<dyn std::error::Error>> {
    // Before the audio starts: the sample rate, the voice's range in Hz, and a tolerance in cents.
    let mut alto = Listener::new(&Settings::with_defaults(48_000, 160, 750), DEFAULT_TOLERANCE)?;
    let microphone: Vec<i16> = (0..48_000)
        .map(|i| (8000.0 * (f64::from(i) * std::f64::consts::TAU * 217.0 / 48_000.0).sin()) as i16)
        .collect();

    // On the audio thread, with the MIDI note that the score expects. 57 is the A at 220 Hz.
    alto.start_note(57)?;
    for samples in microphone.chunks(128) {
        alto.hear(samples)?;
    }
    let verdict = alto.verdict()?;
    assert!(matches!(&verdict, Verdict::Flat(sung) if sung.center == -24));

    // Off the audio thread, with every singer's verdict.
    let section = Section::of(&[Verdict::Resting, verdict])?;
    assert_eq!((section.center, section.singers[0].place), (Some(-24), 1));
    Ok(())
}
```
A note can have any length, its samples can come in pieces of any size, and you can ask for the verdict at any time. It's the first of these that applies.

| Verdict | When |
|-|-|
| `Resting` | Every block is below the gate. |
| `TooShort` | There's under 0.7 seconds of sound. |
| `NoPitchInRange` | Under a quarter of the sound has a pitch, apart from the entry and any slips, and over half has no pitch in the singer's range. |
| `Unclear` | Under a quarter has such a pitch, or too much of a vibrato's swing was missed. |
| `WrongNote` | The center is over 75 cents from the target. |
| `Flat`, `Sharp` | It's beyond the tolerance, which is from 1 to 50 cents. `DEFAULT_TOLERANCE` is 10. |
| `InTune` | Otherwise. |

- **The center** is the mean of the note's held pitches, in cents above the target. It leaves out the entry, which is their first 0.2 seconds, where singers scoop. It also leaves out the ending, and any slip of over 300 cents from the median of the rest. Only the last three rows have one, which `verdict.intonation()` returns.
- **The ending** is the last 0.2 seconds of pitches, where singers fall away or move on early. A note only has one once it has a second of pitches after its entry, which takes about 1.3 seconds of singing. **A shorter note has no ending,** so all of its end counts. In mid-note the latest pitches are taken as the ending, and they count again once more have followed.
- **A vibrato is judged by its whole swing.** Breath, an echo or a vowel can make a tracker withhold its pitch at one point in each cycle. So the center also counts the estimates that were withheld between two pitches, if they're within 300 cents of the first. Any other block between them is missed. A gap that misses a tenth of a second is a break, which counts as missing just that long, and whose estimates are left out.
- **A note is unclear if the time that it missed, over the time that counts, times its swing, is over 4 cents.** The swing is its pitches' mean distance from the center. So a vibrato of 100 cents each way can miss about 6%, and a steady note keeps its center through breaks.
- **The drift** comes with it after two seconds of held pitches, not counting the ending. It's the last second's center less the first's, so a note that sags has a negative one.
- **A section's center** is the median of its singers' centers. `singers` lists those who have one, flattest first, each with their index in the input and their cents from the section's center.
- **Settings** also has `gate`, a root mean square in sample units (100, about -50 dBFS), and `a4_hz` (440). Set the gate above what a resting singer's microphone picks up, or they can get a verdict on a neighbor's note. A sound check, below, finds how high. Declare a range that reaches below any note that will be sung.
- **On the audio thread,** only call `start_note`, `hear`, `set_gate`, `level`, `verdict` and `intonation`, or a tracker's `analyse` and `min_block_size`. `Section::of` uses the heap, and so do making or dropping a listener or a tracker, printing and boxing an error. Link a crate from `stet release`, since one from `stet build` uses the heap on each thread's first call.
- **Speed.** On one x86-64 server core, a second of an alto's samples took about 1 ms, and a bass's about 2. Starting a note took about 10 µs, and a verdict 15 to 20.

### A sound check
Have one singer rest while the others sing, and then set that singer's gate to twice the level, or the default if that's more. The audio can keep running.
```rust
use stet_choirpitch::{Listener, Settings, Verdict, DEFAULT_TOLERANCE};

fn main() -> Result<(), Box<dyn std::error::Error>> {
    let defaults = Settings::with_defaults(48_000, 160, 750);
    let mut alto = Listener::new(&defaults, DEFAULT_TOLERANCE)?;
    let neighbor: Vec<i16> = (0..48_000)
        .map(|i| (300.0 * (f64::from(i) * std::f64::consts::TAU * 217.0 / 48_000.0).sin()) as i16)
        .collect();

    // The singer rests, and gets their neighbor's verdict.
    alto.start_note(57)?;
    alto.hear(&neighbor)?;
    assert!(matches!(alto.verdict()?, Verdict::Flat(_)));

    let gate = (2 * alto.level()?).max(defaults.gate);
    alto.set_gate(gate)?;

    // From the next note on, the neighbor is shut out.
    alto.start_note(57)?;
    alto.hear(&neighbor)?;
    assert_eq!(alto.verdict()?, Verdict::Resting);
    Ok(())
}
```
- **`level`** is that of the note's loudest whole block so far, silent or not, in the gate's units and rounded down. It's 0 with no whole block, and is refused before any note. One cough raises it, so check again after one.
- **`set_gate`** takes a number from 0 to 32,768 at any time, and refuses any other. So this check is refused at a level of over 16,384, where the microphone needs moving or turning down.
- **Start a new note after setting the gate.** A note that already has a whole block keeps the gate that it had, so that its verdict doesn't depend on when you made the call. All later notes get the new one.

### Single blocks
For a live needle, a tracker reports on each block. A listener has one inside it, and gives it blocks of the smallest size.
```rust
use stet_choirpitch::{Report, Settings, Tracker};

fn main() -> Result<(), Box<dyn std::error::Error>> {
    // Before the audio starts: the sample rate, and the voice's range in Hz.
    let mut alto = Tracker::new(&Settings::with_defaults(48_000, 160, 750))?;
    let microphone: Vec<i16> = (0..8192)
        .map(|i| (8000.0 * (f64::from(i) * std::f64::consts::TAU * 217.0 / 48_000.0).sin()) as i16)
        .collect();

    // For each block, with the MIDI note that the score expects. 57 is the A at 220 Hz.
    for block in microphone.chunks_exact(1024) {
        match alto.analyse(block, 57)? {
            Report::Sung(pitch) => println!("{:+.0} cents", pitch.cents), // -24 cents
            Report::Settling | Report::Unvoiced | Report::Silent => {}
        }
    }
    Ok(())
}
```
- **Blocks** follow one another without overlapping, and have at least `min_block_size()` samples. At 48 kHz that's 642 for a range down to 160 Hz, and 1,576 for one down to 65 Hz.
- **Speed.** On one x86-64 server core, a block of 2,048 samples, which lasts 43 ms, took about 75 µs for a bass and 35 µs for a soprano. hosts/rust/examples/timing.rs measures that.

NOTES.md has the exact rules.

## Limits
[LIMITS.md](LIMITS.md) says when an answer can be wrong, and how often it was.

## What's proved
These rules are about the library's own pitches and estimates. **It isn't proved that those match what was sung, so nor is it that an in-tune singer is called in tune.** That the rules find a vibrato's center, or refuse it when they can't, is only tested.

**Verdicts**
- A verdict follows the rules in NOTES.md for cutting a note into blocks, finding its center and its drift, refusing one that missed too much of its swing, and choosing the verdict. The blocks get the reports that a new tracker would give them.
- So two listeners with the same settings and tolerance give a note the same verdict, whatever they heard before, however its samples were split and whenever it was asked for.
- A singer only gets a center if 0.7 seconds of blocks sound, and at least a quarter of those have a pitch.
- A singer who gets a center is in tune if all their held pitches, and the mean of the estimates that count between each two, are within the tolerance. If those are all too low they're flat or on a wrong note, and if all too high, sharp or on a wrong note.
- Two notes that differ only in their endings never get different centers or drifts, whatever comes between or after an ending's pitches. But an ending's blocks are still sound, so they can decide whether a note has a center.
- Once it's made, a listener refuses a target that isn't a MIDI note, a gate that isn't from 0 to 32,768, and samples or a request for a verdict or a level before any note. It refuses no others, and a refusal changes nothing.
- Starting a note, passing samples and asking for a verdict never allocate or free, and always end. Asking never panics. The other two could only panic after 2^56 blocks, which is over 200,000 years, or if an estimate's cents fell outside the room that a listener keeps for the singer's range. That's checked before each is counted. That it never happens is only tested, since it rests on the logarithm.
- A section lists each singer who has a center, once and in the right order, with their cents from its own. That's the median of those singers' centers, so nobody else can move it.

**Sound checks**
- A note's level is the highest gate that any of its whole blocks opens, or 0 if it has none. It's the same whatever the note's gate is.
- Sung again, a note is resting with any gate that's over its level. With any other it isn't, if it has a whole block. One more than a level is always a gate that can be set.
- A new gate holds for all later notes until it's set again, and changes no other setting. A note that's under way gets the verdict that it would have had with one gate all along: the old one if it had a whole block, and otherwise the new.
- Setting the gate and asking for the level never allocate, free or panic, and always end. Asking can't change the listener.

**Settings and blocks**
- Settings whose numbers are within their limits are refused if the range is empty or the sample rate is under 24 times its top, and only then.
- `min_block_size()` is two of the range's longest periods, each rounded up, plus six samples and at most an eighth of a period. So at up to 48 kHz, 2,048 samples are enough for any voice down to 50 Hz.
- A block is refused only if it's under `min_block_size()` or over 2^30 samples, or its target isn't a MIDI note. Such a block is always refused, and changes nothing.
- Analysing a block never allocates, frees or panics, and always ends.
- A block is reported as silent if its level is below the gate, and only then.

**The period**
- The running update gives exactly the difference function that's summed sample by sample.
- The period comes from the block and the settings alone. The target plays no part in it, or in whether a block is silent or unvoiced, and nor do earlier blocks.
- The search finds a dip if any leaves at most a quarter of the sound unexplained, and picks the shortest period whose dip is deep enough. Measuring a dip's depth is only tested, and the proof assumes that it gives a number.
- Refining leaves the period, to the nearest sample, within 7.5% or three samples of that dip. It only gives up if the dip is that close to the shortest or longest period that's searched. Its accuracy is only tested.
- A reported period lies within the singer's range. The library checks that on every call. A block above the gate is unvoiced if the search gives no period in that range, and only then.

**The report**
- `hz` is the sample rate over the period, and `cents` is 1200 × log2(`hz` / `a4_hz`) - 100 × (target - 69). The logarithm itself is only tested, so the sign and size of the cents are too.
- A block's octave is found to be in doubt exactly when the rule in NOTES.md says so. Such a block never gets a pitch. That the rule catches breath is only tested.
- A run is a series of blocks that are neither silent nor unvoiced, have one target, and are all within a minor third. A block gets a pitch if its run has gone on for a tenth of a second since its first block, and for a twentieth since any block in doubt, and only then. Both times count the block itself.
- So a pitch always waits after a silent or unvoiced block or a new target, and pitches for two blocks in a row, with one target, are within a minor third.
- A vibrato that starts from a rest gets a pitch for every block after that first wait, as long as its estimates stay within 150 cents each way, and no block is silent, unvoiced or in doubt. A real one can have such blocks. That its reports average to its center is only tested, and isn't always so.
- A tracker can't get stuck. Whatever it has heard, if a block above the gate has a period in range and no doubt, repeating it for a tenth of a second gets a pitch.

## What's only tested
That a sung note has the dips that the search looks for, and so that it gets a pitch, in the right octave and with the right cents. The tests use synthetic voices: sums of harmonics with white and colored breath, and pulses through five vowels with jitter and shimmer. The thresholds were chosen on the first kind, and nobody has tried them on recordings. At 48 kHz, clean ones come within 2 cents from 69 to 1,350 Hz. Breath or jitter scatters a single block's estimate by tens of cents, and heavy colored breath by as much as a whole tone, so go by a note's verdict.

Verdicts and levels are also tested against a plain model, in model.tests.

That twice a sound check's level shuts out a neighbor and lets the singer through is only tested, on steady tones.

The limits on each number in the settings, on a tolerance and on a center that's passed to a section are checked at run time. The Rust caller is only tested, by test/hosts.sh, which also checks that a release's calls from Rust leave the heap alone, even over a ten-minute note. Its longest block needs 2 GB of memory.
