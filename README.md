# choirpitch
This library tells a choir director who is flat on a held note. Each singer wears a headset microphone, and a Rust rehearsal app passes the library their 16-bit samples, with the note that the score expects. The library gives each singer a verdict, such as "flat, by 24 cents" or "resting", and shows where each one sits in the section. A cent is a hundredth of a semitone.

## Get a section's verdicts
Build the crate from the top of this project. The second command runs a small demo.
```sh
stet release choirpitch.stet --lib rust -o dist/rust
cargo run --release --manifest-path hosts/rust/Cargo.toml
```
In your own app's Cargo.toml, add the dependency `stet_choirpitch = { path = "dist/rust" }`, with the path from there to that folder. Then make one listener for each singer.
```rust
use std::f64::consts::TAU;
use stet_choirpitch::{Listener, Section, Settings, Verdict, DEFAULT_TOLERANCE};

// A second of a steady tone stands in for a microphone.
fn microphone(hz: f64) -> Vec<i16> {
    (0..48_000)
        .map(|i| (8000.0 * (TAU * hz * f64::from(i) / 48_000.0).sin()) as i16)
        .collect()
}

fn main() -> Result<(), Box<dyn std::error::Error>> {
    // These are the sample rate, and the lowest and highest Hz of the singers' range.
    let alto = Settings::with_defaults(48_000, 160, 750);
    let singers = [("Ada", 220.0), ("Bea", 217.0), ("Cleo", 222.0)];

    let mut verdicts = Vec::new();
    for (name, hz) in singers {
        let mut listener = Listener::new(&alto, DEFAULT_TOLERANCE)?;
        listener.start_note(57)?; // The target is MIDI note 57, the A at 220 Hz.
        for samples in microphone(hz).chunks(128) {
            listener.hear(samples)?;
        }
        let verdict = listener.verdict()?;
        println!("{name}: {verdict:?}");
        verdicts.push(verdict);
    }
    assert!(matches!(&verdicts[1], Verdict::Flat(sung) if sung.center == -24));

    let section = Section::of(&verdicts)?;
    let flattest = &section.singers[0];
    println!("{} is {} cents from the section.", singers[flattest.place].0, flattest.cents);
    assert_eq!((section.center, flattest.place), (Some(0), 1));
    Ok(())
}
```
It prints this:
```text
Ada: InTune(Intonation { center: 0, drift: None })
Bea: Flat(Intonation { center: -24, drift: None })
Cleo: Sharp(Intonation { center: 16, drift: None })
Bea is -24 cents from the section.
```
A note can have any length, its samples can come in pieces of any size, and you can ask for the verdict at any time. Call `start_note` again for each new note. If the choir doesn't tune to an A of 440 Hz, set `a4_hz` in the settings.

Make the listeners before the audio starts. On the audio thread you can call `start_note`, `hear`, `verdict`, `intonation`, `level` and `set_gate`, which never use the heap. `Section::of` does use it, and so does making or dropping a listener, or printing or boxing an error. Link a crate from `stet release`, since one from `stet build` uses the heap on each thread's first call. A second of one singer's samples takes a millisecond or two.

## What a verdict means
A listener cuts a note into short *blocks*, which last 13 ms each for these altos. A block is silent if it's quieter than the *gate*, a loudness that you can set. The listener estimates how high each other block is, and an estimate becomes a *pitch* once it has been steady for a tenth of a second and its octave is plain. That wait keeps a breathy start from being heard an octave out.

Singers scoop into a note and fall away from it. So the first 0.2 seconds of pitches, the *entry*, are left out. So are the last 0.2, the *ending*, once the note is about 1.3 seconds long. The pitches in between are *held*.

The note's *center* is the mean of its held pitches, in cents above the target. It leaves out any *slip*, which is a pitch that's over 300 cents from their median. It also counts nearby estimates that didn't become pitches, so that a vibrato is judged by its whole swing. With two seconds of held pitches, a note also has a *drift*. That's the last second's center less the first's, so it's negative if the note sags.

A note gets the first of these verdicts that applies. The last four have a center, which `verdict.intonation()` returns with any drift.

| Verdict | When it's given |
|-|-|
| `Resting` | Every block is silent. |
| `TooShort` | There are under 0.7 seconds of sound. |
| `NoPitchInRange` | Under a quarter of the sound has a pitch, apart from the entry and any slips, and over half has none in the singer's range. |
| `Unclear` | Under a quarter has such a pitch, or too much of a vibrato was missed. |
| `WrongNote` | The center is over 75 cents from the target. |
| `Flat` or `Sharp` | The center is beyond the listener's tolerance. That can be from 1 to 50 whole cents, and is 10 by default. |
| `InTune` | The center is within the tolerance. |

A section's center is the median of its singers' centers. Its `singers` are those who have a center, flattest first. Each comes with their `place` among all the verdicts, counting from 0, and their `cents` from the section's center. [NOTES.md](NOTES.md) has the finer rules.

## Set the gate with a sound check
A resting singer's microphone still picks up their neighbors, and they get a neighbor's verdict unless the gate shuts that out. The gate is a root mean square in the samples' units, from 0 to 32,768. Its default is 100, or about -50 dBFS.

Have one singer rest while the others sing. Then ask for the *level*, which is the loudness of the note's loudest whole block so far, rounded down. Set that singer's gate to twice the level, or to the default if that's more, and start a new note. The gate holds for that listener's later notes, until you set it again.
```rust
use stet_choirpitch::{Listener, Settings, Verdict, DEFAULT_TOLERANCE};

fn main() -> Result<(), Box<dyn std::error::Error>> {
    let alto = Settings::with_defaults(48_000, 160, 750);
    let mut listener = Listener::new(&alto, DEFAULT_TOLERANCE)?;
    let neighbor: Vec<i16> = (0..48_000)
        .map(|i| (300.0 * (std::f64::consts::TAU * 217.0 * f64::from(i) / 48_000.0).sin()) as i16)
        .collect();

    // The singer rests, and gets their neighbor's verdict.
    listener.start_note(57)?;
    listener.hear(&neighbor)?;
    assert!(matches!(listener.verdict()?, Verdict::Flat(_)));

    listener.set_gate((2 * listener.level()?).max(alto.gate))?;

    // From the next note on, the neighbor is shut out.
    listener.start_note(57)?;
    listener.hear(&neighbor)?;
    assert_eq!(listener.verdict()?, Verdict::Resting);
    Ok(())
}
```
One cough raises the level, so check again after one. If the level is over 16,384, twice that is refused, and the microphone needs moving or turning down.

To show a live needle, use a `Tracker`, which reports on each block. [TRACKER.md](TRACKER.md) shows how.

## When a verdict can mislead
- A neighbor on another note, 10 to 12 dB fainter, can give a believable center that's 18 cents out, even after a sound check. One who's a fifth above or an octave below can put the singer an octave down.
- Noise or a neighbor before a note counts against it. Noise can leave the note with no center, and a neighbor uses up its entry, so that a scoop makes it flat.
- A raised gate also shuts out the singer's own soft notes, which are then called resting.
- Hum below the gate can put a quiet start or a very soft note an octave up.
- A singer who leaves the range partway is judged on the rest of the note. So give the range room at both ends.
- A slip can show as a huge drift. A note whose first second is an octave down can be in tune, with a drift of 1,200.
- Heavy breath can put a center out. Of 240 vowels of 1.2 seconds, with vibratos of up to 40 cents and breath about 10 dB fainter, 137 got a center, and 16 of those were over 10 cents out.
- A wide vibrato doesn't even out over a short note. At 100 cents each way, the center can be about 18 cents out after 0.7 seconds, and 5 after two.

[LIMITS.md](LIMITS.md) has these and the other limits in detail, and counts how often answers were wrong.

## What's proved
Stet's compiler proves these rules for every input. They're about the library's own estimates. **It isn't proved that those match what was sung,** so it isn't proved that an in-tune singer is called in tune.

**Verdicts.** A verdict, its center and its drift follow the rules above and in NOTES.md. They don't depend on earlier notes, on how the samples were split, or on when you asked before. A singer only gets a center if there are 0.7 seconds of sound, and a quarter of it has a pitch. One who gets a center is in tune if all their held pitches, and the estimates that count with them, are within the tolerance. An ending never moves a center or a drift, though it can decide whether there is one. A section lists each singer who has a center, once and in order, and nobody else can move its own.

**Sound checks.** Sung again, a note is resting with any gate that's over its level. With any other it isn't, if it has a whole block. A note is judged by one gate, whenever you set a new one.

**Blocks.** A block is reported as silent if it's below the gate, and only then. The period of the sound is found from a *difference function*, which says how unlike itself the block is after each delay. The fast way of computing that gives exactly the plain sum, and the target plays no part in finding the period. The search takes the shortest period whose dip in that function is deep enough, assuming that each dip's depth is a number. A block gets a pitch just when its estimates have settled and its octave isn't in doubt, by the rules in NOTES.md, and nothing that came before can hold that up for good. A reported pitch is within the singer's range, which the library checks on every call.

**Refusals.** Once it's made, a listener or a tracker only refuses a bad target, gate or block size, or a request that needs a note before any has started. A refusal changes nothing.

**The audio thread.** Starting a note, hearing samples, setting the gate, asking for a verdict or a level, and analysing a block never allocate or free memory, and always end. Only the first two could ever panic. That would take a note of 200,000 years, or a logarithm so faulty that it put an estimate's cents outside the singer's range.

## What's only tested
It's only tested that a sung note gets a pitch, in the right octave and with the right cents. The same goes for measuring a dip's depth, for placing a period between samples, for the logarithm behind the cents, for finding a vibrato's center, and for a sound check's shutting out a neighbor.

The tests use synthetic voices, and **nobody has tried the library on recordings.** At 48 kHz, clean ones come within 2 cents from 69 to 1,350 Hz. Verdicts and levels are also compared with a plain model.

The limits on each setting, on a tolerance and on a center that's passed to a section are checked at run time. The code that connects Rust to the library is only tested, which includes checking that it leaves the heap alone over a ten-minute note.

## Working on the library
Run `stet prove --thorough`, and then `stet test --thorough --scripts`. That includes the Rust tests and the examples here, and needs 2 GB of memory for the longest block. slow/vowels.sh runs a longer survey.

Each module imports only those before it in this list, so you can read them in this order.
1. difference, level, period, octave, settling and tracker turn a block into a report.
2. cents, count, span, center, tally, queue and window find the center of some pitches in fixed memory.
3. times, gap, held and verdict turn a note's reports into a verdict.
4. listener joins those parts, section compares singers, and choirpitch names what's public.
5. proved has the rules that take several calls to state.
