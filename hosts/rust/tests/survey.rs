//! Measures the rates that README.md gives, on thousands of synthetic notes with fixed seeds.
//! Each test fails if its rate gets worse. Run with `--nocapture` to see the counts.
mod singers;
mod voices;

use singers::{
    assert_at_most, center_of, cents_from, min_block_size, reports_on, settings, verdict_on, Range,
    ALTO, PARTS, SOPRANO, TENOR,
};
use std::f64::consts::TAU;
use stet_choirpitch::{Report, Settings};
use voices::{swing, tone, Entry, Rng, Throat, PLAIN, RATE, VOWELS};

/// Breath scatters an estimate, but a wrong period is at least a fifth away.
const WRONG_CENTS: f64 = 350.0;

/// How many notes had each outcome.
#[derive(Debug, Default)]
struct Tally {
    notes: u32,
    /// At least one block had a pitch that's far too low.
    too_low: u32,
    too_high: u32,
    /// No block had a pitch.
    unheard: u32,
    /// The last block wasn't reported within 25 cents.
    lost_at_end: u32,
    /// A block had no pitch, after a tenth of a second in which all of them had a period.
    held_back: u32,
}

impl Tally {
    /// Tracks one note, in blocks of a size that's drawn for it.
    fn add(&mut self, samples: &[i16], hz: f64, range: Range, rng: &mut Rng) {
        let smallest = min_block_size(&settings(range));
        let size = rng.choose(&[smallest, 1024, 2048, 4096]).max(smallest);
        let (mut cents, mut voiced_blocks, mut is_held_back) = (Vec::new(), 0, false);
        for report in reports_on(samples, &settings(range), 60, size) {
            is_held_back |=
                report == Report::Settling && 10 * voiced_blocks * size >= RATE as usize;
            voiced_blocks = match report {
                Report::Silent | Report::Unvoiced => 0,
                Report::Settling | Report::Sung(_) => voiced_blocks + 1,
            };
            cents.push(cents_from(hz, &report));
        }

        self.notes += 1;
        self.too_low += u32::from(cents.iter().flatten().any(|&off| off < -WRONG_CENTS));
        self.too_high += u32::from(cents.iter().flatten().any(|&off| off > WRONG_CENTS));
        self.unheard += u32::from(cents.iter().all(Option::is_none));
        self.lost_at_end += u32::from(!matches!(cents.last(), Some(Some(off)) if off.abs() < 25.0));
        self.held_back += u32::from(is_held_back);
    }
}

/// Tracks this many notes. `draw` returns one's samples, its pitch and the singer's range.
fn survey(name: &str, notes: u32, draw: impl Fn(&mut Rng) -> (Vec<i16>, f64, Range)) -> Tally {
    let (mut tally, mut rng) = (Tally::default(), Rng::new(1));
    for _ in 0..notes {
        let (samples, hz, range) = draw(&mut rng);
        tally.add(&samples, hz, range, &mut rng);
    }
    println!("{name}: {tally:?}");
    tally
}

/// Any note from a semitone above the bottom of the range to two octaves above that.
fn any_note((low, _): Range, rng: &mut Rng) -> f64 {
    low as f64 * (rng.between(100.0, 2500.0) / 1200.0).exp2()
}

/// Surveys entries in any part's range, each of which `change` may alter first.
fn entries(name: &str, notes: u32, change: impl Fn(&mut Entry, &mut Rng)) -> Tally {
    survey(name, notes, |rng| {
        let range = rng.choose(&[TENOR, ALTO, SOPRANO]);
        let mut entry = any_entry(any_note(range, rng), rng);
        change(&mut entry, rng);
        (entry.sing(), entry.hz, range)
    })
}

/// Its breath is strongest anywhere from an octave below the note to its third harmonic, and clears.
fn any_entry(hz: f64, rng: &mut Rng) -> Entry {
    let swell_seconds = rng.between(0.1, 1.0);
    Entry {
        hz,
        harmonics: PLAIN,
        resonance_hz: hz * rng.between(0.5, 3.0),
        seed: rng.next() as u32,
        swell_seconds,
        final_breath: 150.0,
        seconds: swell_seconds + 0.35,
    }
}

#[test]
fn the_entries_are_those_of_the_librarys_own_tests() {
    let entry = Entry {
        hz: 345.0,
        harmonics: PLAIN,
        resonance_hz: 520.0,
        seed: 2,
        swell_seconds: 0.6,
        final_breath: 150.0,
        seconds: 1.0,
    };
    assert_eq!(entry.sing()[..4], [-10, -22, -46, -60]);
}

#[test]
fn breath_that_clears() {
    let tally = entries("clears", 2000, |_, _| {});
    assert_eq!((tally.too_low, tally.too_high), (0, 0));
    assert_eq!(tally.lost_at_end, 0);
    assert_at_most(tally.held_back, 512);
}

#[test]
fn breath_that_stays() {
    let tally = entries("stays", 2000, |entry, rng| {
        entry.final_breath = rng.between(150.0, 1200.0)
    });
    assert_eq!((tally.too_low, tally.too_high), (0, 0));
    assert_at_most(tally.unheard, 174);
}

#[test]
fn breath_a_fifth_above_a_high_note() {
    let tally = survey("a fifth above", 1000, |rng| {
        let mut entry = any_entry(rng.between(800.0, 1100.0), rng);
        entry.resonance_hz = 1.5 * entry.hz;
        entry.final_breath = rng.between(150.0, 1200.0);
        (entry.sing(), entry.hz, SOPRANO)
    });
    assert_at_most(tally.too_low, 15);
    assert_eq!(tally.too_high, 0);
    assert_at_most(tally.unheard, 655);
}

#[test]
fn breath_on_the_second_harmonic() {
    let tally = entries("on the second", 1000, |entry, _| {
        entry.resonance_hz = 2.0 * entry.hz
    });
    assert_eq!((tally.too_low, tally.too_high), (0, 0));
    assert_eq!(tally.lost_at_end, 0);
    assert_at_most(tally.held_back, 75);
}

/// The fundamental is 12 dB below the second harmonic.
fn weak_fundamental(final_breath: f64) -> Tally {
    entries(&format!("weak, {final_breath}"), 1000, |entry, _| {
        entry.harmonics = [950.0, 3800.0];
        entry.final_breath = final_breath;
    })
}

#[test]
fn a_weak_fundamental_whose_breath_clears() {
    let tally = weak_fundamental(150.0);
    assert_eq!((tally.too_low, tally.unheard), (0, 0));
    assert_at_most(tally.too_high, 19);
    assert_at_most(tally.lost_at_end, 2);
    assert_at_most(tally.held_back, 828);
}

#[test]
fn a_weak_fundamental_whose_breath_stays() {
    let tally = weak_fundamental(900.0);
    assert_eq!(tally.too_low, 0);
    assert_at_most(tally.too_high, 54);
    assert_at_most(tally.unheard, 931);
}

#[test]
fn breath_alone() {
    let tally = entries("alone", 1000, |entry, _| {
        entry.harmonics = [0.0, 0.0];
        entry.final_breath = 1200.0;
    });
    assert_at_most(tally.notes - tally.unheard, 35);
}

/// Surveys half a second of any vowel, on any note of any part's.
fn throats(jitter: f64, shimmer: f64) -> Tally {
    survey(&format!("jitter {jitter}"), 1000, |rng| {
        let range = rng.choose(&PARTS);
        let hz = any_note(range, rng);
        let formants = rng.choose(&VOWELS);
        let throat = Throat {
            hz,
            formants,
            jitter,
            shimmer,
        };
        (throat.sing(24_000, rng), hz, range)
    })
}

#[test]
fn a_healthy_throat() {
    let tally = throats(0.005, 0.03);
    assert_eq!((tally.too_low, tally.too_high), (0, 0));
    assert_eq!(tally.lost_at_end, 0);
    assert_at_most(tally.held_back, 74);
}

#[test]
fn a_rough_throat() {
    let tally = throats(0.02, 0.08);
    assert_eq!((tally.too_low, tally.too_high), (0, 0));
    assert_at_most(tally.unheard, 29);
    assert_at_most(tally.held_back, 223);
}

/// Returns a singer's settings, the center of their note in Hz, and its samples. It has a vibrato of
/// up to 150 cents each way, at a singer's rate.
fn vibrato(harmonics: &[f64], seconds: f64, rng: &mut Rng) -> (Settings, f64, Vec<i16>) {
    let (low, high) = rng.choose(&PARTS);
    let hz = rng.between(1.1 * low as f64, 0.9 * high as f64);
    let (depth, rate) = (rng.between(0.0, 150.0), rng.between(4.5, 7.0));
    let start = rng.between(0.0, TAU);
    // The counts were measured on notes that start one sample into the tone.
    let samples = tone(harmonics, hz, |i| swing(depth, rate, start, i))
        .skip(1)
        .take((seconds * RATE) as usize)
        .map(|sample| (3000.0 * sample).round() as i16)
        .collect();
    (settings((low, high)), hz, samples)
}

/// Returns how many of 200 two-second notes have no pitch, and how many average over 10 cents from
/// their center.
fn vibratos(harmonics: &[f64], block_size: usize) -> (u32, u32) {
    let (mut unheard, mut skewed, mut rng) = (0, 0, Rng::new(1));
    for _ in 0..200 {
        let (settings, hz, samples) = vibrato(harmonics, 2.0, &mut rng);
        let size = block_size.max(min_block_size(&settings));
        let cents: Vec<f64> = reports_on(&samples, &settings, 60, size)
            .iter()
            .filter_map(|report| cents_from(hz, report))
            .collect();
        unheard += u32::from(cents.is_empty());
        skewed += u32::from(cents.iter().sum::<f64>().abs() > 10.0 * cents.len() as f64);
    }
    println!(
        "vibratos on {harmonics:?} in blocks of {block_size}: {unheard} unheard, {skewed} skewed"
    );
    (unheard, skewed)
}

/// The harmonics of two timbres in voices.tests.
const OO: [f64; 5] = [1.0, 0.5, 0.15, 0.05, 0.02];
const AH: [f64; 8] = [0.5, 0.4, 0.4, 0.5, 0.8, 1.0, 0.6, 0.3];

#[test]
fn a_vibrato_averages_to_its_center() {
    let tallies = [
        vibratos(&OO, 1024),
        vibratos(&OO, 2048),
        vibratos(&AH, 1024),
    ];
    assert_eq!(tallies, [(0, 0); 3]);
}

/// Its blocks are often in doubt, and those that are left can all be from one side of the cycle.
#[test]
fn a_vibrato_on_upper_harmonics_in_long_blocks() {
    for (block_size, measured_unheard, measured_skewed) in [(2048, 12, 12), (4096, 36, 33)] {
        let (unheard, skewed) = vibratos(&AH, block_size);
        assert_at_most(unheard, measured_unheard);
        assert_at_most(skewed, measured_skewed);
    }
}

/// Returns how many of 200 notes get no center, and how many get one that's over 10 cents out.
fn verdicts_on_vibratos(harmonics: &[f64], seconds: f64) -> (u32, u32) {
    let (mut unheard, mut skewed, mut rng) = (0, 0, Rng::new(1));
    for _ in 0..200 {
        let (settings, hz, samples) = vibrato(harmonics, seconds, &mut rng);
        let cents = (1200.0 * (hz / 440.0).log2()).round() as i64;
        match center_of(&verdict_on(&samples, &settings, 69)) {
            Some(center) => skewed += u32::from((center - cents).abs() > 10),
            None => unheard += 1,
        }
    }
    println!("verdicts on {harmonics:?} for {seconds} s: {unheard} unheard, {skewed} skewed");
    (unheard, skewed)
}

#[test]
fn a_verdict_finds_a_vibratos_center() {
    assert_eq!(verdicts_on_vibratos(&OO, 2.0), (0, 0));
    assert_eq!(verdicts_on_vibratos(&AH, 2.0), (0, 0));
}

/// It holds only two or three cycles, so the part of one that's left over doesn't even out.
#[test]
fn a_vibrato_on_a_short_note() {
    let (unheard, skewed) = verdicts_on_vibratos(&OO, 0.75);
    assert_eq!(unheard, 0);
    assert_at_most(skewed, 19);
}
