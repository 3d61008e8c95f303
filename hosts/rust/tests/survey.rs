//! Counts how often a tracker gets the octave wrong, on thousands of synthetic notes with fixed
//! seeds. LIMITS.md gives the counts.
//!
//! Each test fails if its rate gets worse. Run with `--nocapture` to see the counts.
mod singers;
mod voices;

use singers::{
    assert_at_most, cents_from, min_block_size, reports_on, settings, Range, ALTO, PARTS, SOPRANO,
    TENOR,
};
use stet_choirpitch::Report;
use voices::{Entry, Rng, Throat, PLAIN, RATE, VOWELS};

/// Breath scatters an estimate, but a wrong period is at least a fifth away.
const WRONG_CENTS: f64 = 350.0;

/// How many notes had each outcome.
#[derive(Debug, Default)]
struct Tally {
    notes: u32,
    /// At least one block had a pitch that's far too low.
    too_low: u32,
    too_high: u32,
    /// No block had a pitch.
    unheard: u32,
    /// The last block wasn't reported within 25 cents.
    lost_at_end: u32,
    /// A block had no pitch, after a tenth of a second in which all of them had a period.
    held_back: u32,
}

impl Tally {
    /// Tracks one note, in blocks of a size that's drawn for it.
    fn add(&mut self, samples: &[i16], hz: f64, range: Range, rng: &mut Rng) {
        let smallest = min_block_size(&settings(range));
        let size = rng.choose(&[smallest, 1024, 2048, 4096]).max(smallest);
        let (mut cents, mut voiced_blocks, mut is_held_back) = (Vec::new(), 0, false);
        for report in reports_on(samples, &settings(range), 60, size) {
            is_held_back |=
                report == Report::Settling && 10 * voiced_blocks * size >= RATE as usize;
            voiced_blocks = match report {
                Report::Silent | Report::Unvoiced => 0,
                Report::Settling | Report::Sung(_) => voiced_blocks + 1,
            };
            cents.push(cents_from(hz, &report));
        }

        self.notes += 1;
        self.too_low += u32::from(cents.iter().flatten().any(|&off| off < -WRONG_CENTS));
        self.too_high += u32::from(cents.iter().flatten().any(|&off| off > WRONG_CENTS));
        self.unheard += u32::from(cents.iter().all(Option::is_none));
        self.lost_at_end += u32::from(!matches!(cents.last(), Some(Some(off)) if off.abs() < 25.0));
        self.held_back += u32::from(is_held_back);
    }
}

/// Tracks this many notes. `draw` returns one's samples, its pitch and the singer's range.
fn survey(name: &str, notes: u32, draw: impl Fn(&mut Rng) -> (Vec<i16>, f64, Range)) -> Tally {
    let (mut tally, mut rng) = (Tally::default(), Rng::new(1));
    for _ in 0..notes {
        let (samples, hz, range) = draw(&mut rng);
        tally.add(&samples, hz, range, &mut rng);
    }
    println!("{name}: {tally:?}");
    tally
}

/// Any note from a semitone above the bottom of the range to two octaves above that.
fn any_note((low, _): Range, rng: &mut Rng) -> f64 {
    low as f64 * (rng.between(100.0, 2500.0) / 1200.0).exp2()
}

/// Surveys entries in any part's range, each of which `change` may alter first.
fn entries(name: &str, notes: u32, change: impl Fn(&mut Entry, &mut Rng)) -> Tally {
    survey(name, notes, |rng| {
        let range = rng.choose(&[TENOR, ALTO, SOPRANO]);
        let mut entry = any_entry(any_note(range, rng), rng);
        change(&mut entry, rng);
        (entry.sing(), entry.hz, range)
    })
}

/// Its breath is strongest anywhere from an octave below the note to its third harmonic, and clears.
fn any_entry(hz: f64, rng: &mut Rng) -> Entry {
    let swell_seconds = rng.between(0.1, 1.0);
    Entry {
        hz,
        harmonics: PLAIN,
        resonance_hz: hz * rng.between(0.5, 3.0),
        seed: rng.next() as u32,
        swell_seconds,
        final_breath: 150.0,
        seconds: swell_seconds + 0.35,
    }
}

#[test]
fn the_entries_are_those_of_the_librarys_own_tests() {
    let entry = Entry {
        hz: 345.0,
        harmonics: PLAIN,
        resonance_hz: 520.0,
        seed: 2,
        swell_seconds: 0.6,
        final_breath: 150.0,
        seconds: 1.0,
    };
    assert_eq!(entry.sing()[..4], [-10, -22, -46, -60]);
}

#[test]
fn breath_that_clears() {
    let tally = entries("clears", 2000, |_, _| {});
    assert_eq!((tally.too_low, tally.too_high), (0, 0));
    assert_eq!(tally.lost_at_end, 0);
    assert_at_most(tally.held_back, 512);
}

#[test]
fn breath_that_stays() {
    let tally = entries("stays", 2000, |entry, rng| {
        entry.final_breath = rng.between(150.0, 1200.0)
    });
    assert_eq!((tally.too_low, tally.too_high), (0, 0));
    assert_at_most(tally.unheard, 174);
}

#[test]
fn breath_a_fifth_above_a_high_note() {
    let tally = survey("a fifth above", 1000, |rng| {
        let mut entry = any_entry(rng.between(800.0, 1100.0), rng);
        entry.resonance_hz = 1.5 * entry.hz;
        entry.final_breath = rng.between(150.0, 1200.0);
        (entry.sing(), entry.hz, SOPRANO)
    });
    assert_at_most(tally.too_low, 15);
    assert_eq!(tally.too_high, 0);
    assert_at_most(tally.unheard, 655);
}

#[test]
fn breath_on_the_second_harmonic() {
    let tally = entries("on the second", 1000, |entry, _| {
        entry.resonance_hz = 2.0 * entry.hz
    });
    assert_eq!((tally.too_low, tally.too_high), (0, 0));
    assert_eq!(tally.lost_at_end, 0);
    assert_at_most(tally.held_back, 75);
}

/// The fundamental is 12 dB below the second harmonic.
fn weak_fundamental(final_breath: f64) -> Tally {
    entries(&format!("weak, {final_breath}"), 1000, |entry, _| {
        entry.harmonics = [950.0, 3800.0];
        entry.final_breath = final_breath;
    })
}

#[test]
fn a_weak_fundamental_whose_breath_clears() {
    let tally = weak_fundamental(150.0);
    assert_eq!((tally.too_low, tally.unheard), (0, 0));
    assert_at_most(tally.too_high, 19);
    assert_at_most(tally.lost_at_end, 2);
    assert_at_most(tally.held_back, 828);
}

#[test]
fn a_weak_fundamental_whose_breath_stays() {
    let tally = weak_fundamental(900.0);
    assert_eq!(tally.too_low, 0);
    assert_at_most(tally.too_high, 54);
    assert_at_most(tally.unheard, 931);
}

#[test]
fn breath_alone() {
    let tally = entries("alone", 1000, |entry, _| {
        entry.harmonics = [0.0, 0.0];
        entry.final_breath = 1200.0;
    });
    assert_at_most(tally.notes - tally.unheard, 35);
}

/// Surveys half a second of any vowel, on any note of any part's.
fn throats(jitter: f64, shimmer: f64) -> Tally {
    survey(&format!("jitter {jitter}"), 1000, |rng| {
        let range = rng.choose(&PARTS);
        let hz = any_note(range, rng);
        let formants = rng.choose(&VOWELS);
        let throat = Throat {
            hz,
            formants,
            jitter,
            shimmer,
        };
        (throat.sing(24_000, rng), hz, range)
    })
}

#[test]
fn a_healthy_throat() {
    let tally = throats(0.005, 0.03);
    assert_eq!((tally.too_low, tally.too_high), (0, 0));
    assert_eq!(tally.lost_at_end, 0);
    assert_at_most(tally.held_back, 74);
}

#[test]
fn a_rough_throat() {
    let tally = throats(0.02, 0.08);
    assert_eq!((tally.too_low, tally.too_high), (0, 0));
    assert_at_most(tally.unheard, 29);
    assert_at_most(tally.held_back, 223);
}
