# choirpitch
Tells a Rust rehearsal app how many cents each singer is above or below the score's note, from blocks of 16-bit samples. It finds the period from the block's difference function, takes the shortest one whose dip is deep enough, and refines it between samples.

## Try it
```sh
stet release choirpitch.stet --lib rust -o dist/rust
cargo run --release --manifest-path hosts/rust/Cargo.toml
```
Four synthetic altos hold an A:
```text
Ada    +3 cents  in tune
Bea   -24 cents  flat
Cleo  +15 cents  sharp
Dora  not singing
```

## Use it
Add `stet_choirpitch = { path = "dist/rust" }` to your dependencies, and make one tracker for each singer.
```rust
use stet_choirpitch::{Report, Settings, Tracker};

fn main() -> Result<(), Box<dyn std::error::Error>> {
    // Before the audio starts: the sample rate, and the voice's range in Hz.
    let mut alto = Tracker::new(&Settings::with_defaults(48_000, 160, 750))?;
    let microphone: Vec<i16> = (0..8192)
        .map(|i| (8000.0 * (f64::from(i) * std::f64::consts::TAU * 217.0 / 48_000.0).sin()) as i16)
        .collect();

    // For each block, with the MIDI note that the score expects. 57 is the A at 220 Hz.
    for block in microphone.chunks_exact(1024) {
        match alto.analyse(block, 57)? {
            Report::Sung(pitch) => println!("{:+.0} cents", pitch.cents), // -24 cents
            Report::Settling | Report::Unvoiced | Report::Silent => {}
        }
    }
    Ok(())
}
```
- **Blocks** follow one another without overlapping, and have at least `min_block_size()` samples. At 48 kHz that's 642 for a range down to 160 Hz, and 1,576 for one down to 65 Hz. `Singer` in hosts/rust/src/lib.rs gathers shorter callbacks into blocks, and averages a note's reports to even out vibrato.
- **Settings** also has `gate`, a root mean square in sample units (100, about -50 dBFS), and `a4_hz` (440).
- **On the audio thread,** only call `analyse` and `min_block_size`. Making or dropping a tracker uses the heap, and so do printing and boxing an error.
- **Speed.** On one x86-64 server core, a block of 2,048 samples, which lasts 43 ms, took about 75 µs for a bass and 35 µs for a soprano. hosts/rust/examples/timing.rs measures that.

NOTES.md has the exact rules, and the open questions.

## When the octave is in doubt
Breath with a vowel's color can pass for a harmonic of the octave below. So **if a half or a third of the period nearly fits too, what it leaves unexplained has to be a steady tone:** seven eighths of that has to repeat, not counting hiss. Otherwise the report is `Settling`, until the octave has been plain for a twentieth of a second. The rule only withholds pitches, and never changes one.

These voices wait longer for it, or get no pitch. The figures are from synthetic entries.
- **A voice whose breath is strongest between two harmonics** gets no pitch for as long as that makes a lower octave fit better.
- **A weak fundamental under a dominant second or third harmonic** waits for colored breath to clear. With a fundamental 12 dB below the second, that's typically 0.1 s longer. Such a voice is reported once the breath is about 25 dB below it, and seldom while it's within 15 dB. Plain hiss only causes short waits and gaps.
- **Breath that's strongest on the second harmonic,** and at first louder than the tone, delays about 1 entry in 30, typically by 40 ms.
- **A wide vibrato on a voice that's mostly upper harmonics** can leave gaps, or at worst no pitch, and more so in long blocks.

## Limits
- **The rule misses breath that is itself as steady as a tone, or so heavy that the sung period hardly shows.** With a resonance 76 Hz wide, 1 of 4,000 entries still had a pitch an octave down, where 1 in 12 would be wrong without the rule. The worst that we found is a note above 800 Hz with the resonance a fifth above it, at 1 in 65. A narrower resonance gets through more often.
- **The rule doesn't look for a longer period.** Heavy colored breath can hide a weak fundamental altogether, and the voice is then reported an octave up. With a fundamental 12 dB below the second, that happened in 3% to 12% of entries, by how breathy they stayed.
- **Breath alone,** with a narrow resonance high in the singer's range, can be reported as a note there.
- **A note far below the declared range can be heard an octave up,** if its second harmonic dominates, since periods that long aren't searched. Otherwise a singer outside the range is unvoiced, so leave room for singing flat on the lowest note.

## What's proved
- The running update gives exactly the difference function that's summed sample by sample.
- A reported period lies within the singer's range. The library checks that on every call, and reports anything else as unvoiced.
- A block is reported as silent if its level is below the gate, and only then.
- Analysing a block never allocates, frees or panics, and always ends.
- A block is refused only if it's under `min_block_size()` or over 2^30 samples, or its target isn't a MIDI note. Such a block is always refused, and changes nothing.
- No pitch is reported for a tracker's first block, the first after a silent or unvoiced one, or the first with a new target. Pitches that are reported for two blocks in a row, with one target, are within a whole tone.
- No pitch is reported for a block whose octave the library finds to be in doubt. That's checked on every call, and finding the doubt is only tested.

## What's only tested
That a sung note gets a pitch at all, in the right octave and with the right cents, and how long it takes to settle. The tests use synthetic voices, with white and colored breath. The thresholds were chosen on those, and nobody has tried them on recordings. At 48 kHz, clean ones come within 2 cents from 69 to 1,350 Hz. Breath scatters a single block's estimate by tens of cents, and heavy colored breath by as much as a whole tone, so average over a note.

Settings are checked at run time. The Rust caller is only tested, by test/hosts.sh, which also checks that the calls from Rust leave Rust's heap alone. Its longest block needs 2 GB of memory.
