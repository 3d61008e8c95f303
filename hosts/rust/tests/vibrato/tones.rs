//! Vibratos on sums of harmonics, as a tracker's pitches average them and as a listener judges them.
use crate::singers::{
    assert_at_most, center_of, cents_from, min_block_size, reports_on, settings, verdict_on, PARTS,
};
use crate::voices::{swing, tone, Rng, RATE};
use std::f64::consts::TAU;
use stet_choirpitch::Settings;

/// Returns a singer's settings, the center of their note in Hz, and its samples. It has a vibrato of
/// up to 150 cents each way, at a singer's rate.
fn vibrato(harmonics: &[f64], seconds: f64, rng: &mut Rng) -> (Settings, f64, Vec<i16>) {
    let (low, high) = rng.choose(&PARTS);
    let hz = rng.between(1.1 * low as f64, 0.9 * high as f64);
    let (depth, rate) = (rng.between(0.0, 150.0), rng.between(4.5, 7.0));
    let start = rng.between(0.0, TAU);
    // The counts were measured on notes that start one sample into the tone.
    let samples = tone(harmonics, hz, |i| swing(depth, rate, start, i))
        .skip(1)
        .take((seconds * RATE) as usize)
        .map(|sample| (3000.0 * sample).round() as i16)
        .collect();
    (settings((low, high)), hz, samples)
}

/// Returns how many of 200 two-second notes have no pitch, and how many average over 10 cents from
/// their center.
fn vibratos(harmonics: &[f64], block_size: usize) -> (u32, u32) {
    let (mut unheard, mut skewed, mut rng) = (0, 0, Rng::new(1));
    for _ in 0..200 {
        let (settings, hz, samples) = vibrato(harmonics, 2.0, &mut rng);
        let size = block_size.max(min_block_size(&settings));
        let cents: Vec<f64> = reports_on(&samples, &settings, 60, size)
            .iter()
            .filter_map(|report| cents_from(hz, report))
            .collect();
        unheard += u32::from(cents.is_empty());
        skewed += u32::from(cents.iter().sum::<f64>().abs() > 10.0 * cents.len() as f64);
    }
    println!(
        "vibratos on {harmonics:?} in blocks of {block_size}: {unheard} unheard, {skewed} skewed"
    );
    (unheard, skewed)
}

/// The harmonics of two timbres in voices.tests.
const OO: [f64; 5] = [1.0, 0.5, 0.15, 0.05, 0.02];
const AH: [f64; 8] = [0.5, 0.4, 0.4, 0.5, 0.8, 1.0, 0.6, 0.3];

#[test]
fn a_vibrato_averages_to_its_center() {
    let tallies = [
        vibratos(&OO, 1024),
        vibratos(&OO, 2048),
        vibratos(&AH, 1024),
    ];
    assert_eq!(tallies, [(0, 0); 3]);
}

/// Its blocks are often in doubt, and those that are left can all be from one side of the cycle.
#[test]
fn a_vibrato_on_upper_harmonics_in_long_blocks() {
    for (block_size, measured_unheard, measured_skewed) in [(2048, 12, 12), (4096, 36, 33)] {
        let (unheard, skewed) = vibratos(&AH, block_size);
        assert_at_most(unheard, measured_unheard);
        assert_at_most(skewed, measured_skewed);
    }
}

/// Returns how many of 200 notes get no center, and how many get one that's over 10 cents out.
fn verdicts_on_vibratos(harmonics: &[f64], seconds: f64) -> (u32, u32) {
    let (mut unheard, mut skewed, mut rng) = (0, 0, Rng::new(1));
    for _ in 0..200 {
        let (settings, hz, samples) = vibrato(harmonics, seconds, &mut rng);
        let cents = (1200.0 * (hz / 440.0).log2()).round() as i64;
        match center_of(&verdict_on(&samples, &settings, 69)) {
            Some(center) => skewed += u32::from((center - cents).abs() > 10),
            None => unheard += 1,
        }
    }
    println!("verdicts on {harmonics:?} for {seconds} s: {unheard} unheard, {skewed} skewed");
    (unheard, skewed)
}

#[test]
fn a_verdict_finds_a_vibratos_center() {
    assert_eq!(verdicts_on_vibratos(&OO, 2.0), (0, 0));
    assert_eq!(verdicts_on_vibratos(&AH, 2.0), (0, 0));
}

/// It holds only two or three cycles, so the part of one that's left over doesn't even out.
#[test]
fn a_vibrato_on_a_short_note() {
    let (unheard, skewed) = verdicts_on_vibratos(&OO, 0.75);
    assert_eq!(unheard, 0);
    assert_at_most(skewed, 19);
}
