# A report on each block
For a live needle, use a tracker. It finds each block's period from its difference function, takes the shortest one whose dip is deep enough, and refines it between samples. A listener has one inside it, and gives it blocks of the smallest size. [README.md](README.md) explains the words that are used here, and says what's proved.
```rust
use stet_choirpitch::{Report, Settings, Tracker};

fn main() -> Result<(), Box<dyn std::error::Error>> {
    // Before the audio starts: the sample rate, and the voice's range in Hz.
    let mut alto = Tracker::new(&Settings::with_defaults(48_000, 160, 750))?;
    let microphone: Vec<i16> = (0..8192)
        .map(|i| (8000.0 * (f64::from(i) * std::f64::consts::TAU * 217.0 / 48_000.0).sin()) as i16)
        .collect();

    // For each block, with the MIDI note that the score expects. 57 is the A at 220 Hz.
    for block in microphone.chunks_exact(1024) {
        match alto.analyse(block, 57)? {
            Report::Sung(pitch) => println!("{:+.0} cents", pitch.cents), // -24 cents
            Report::Settling | Report::Unvoiced | Report::Silent => {}
        }
    }
    Ok(())
}
```
A block is `Silent` if it's below the gate, and `Unvoiced` if it has no period in the singer's range. It's `Settling` while its estimate is withheld, because it hasn't been steady for long enough or its octave is in doubt. Breath or a rough voice scatters a single block's pitch by tens of cents, and heavy breath by as much as a whole tone, so judge a singer by a note's verdict.

Blocks follow one another without overlapping, and have at least `min_block_size()` samples. At 48 kHz that's 642 for a range down to 160 Hz, and 1,576 for one down to 65 Hz. At up to 48 kHz, 2,048 samples are enough for any voice down to 50 Hz. But long blocks can skew a wide vibrato, as [LIMITS.md](LIMITS.md) explains, so use about 1,024 where the range allows it.

You can call `analyse` and `min_block_size` on the audio thread. Making or dropping a tracker uses the heap.

## Speed
On one x86-64 server core, a block of 2,048 samples, which lasts 43 ms, took about 75 µs for a bass and 35 µs for a soprano. hosts/rust/examples/timing.rs measures that. A listener took about 1 ms for a second of an alto's samples, and 2 for a bass's. Starting a note took about 10 µs, and a verdict 15 to 20.
