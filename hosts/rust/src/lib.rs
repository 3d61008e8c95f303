//! A synthetic voice, to stand in for a microphone.
use std::f64::consts::TAU;

pub const SAMPLE_RATE: i64 = 48_000;

/// A held note with vibrato, which swells out of breath over its first quarter of a second.
pub fn sing(note: i64, cents: f64, seconds: usize) -> Vec<i16> {
    let rate = SAMPLE_RATE as f64;
    let (mut phase, mut noise) = (0.0, 1u32);
    (0..seconds * SAMPLE_RATE as usize)
        .map(|i| {
            let time = i as f64 / rate;
            let off = cents + 30.0 * (TAU * 6.0 * time).sin();
            phase += TAU * 440.0 * ((note - 69) as f64 / 12.0 + off / 1200.0).exp2() / rate;
            let tone = 0.5 * phase.sin() + (2.0 * phase).sin() + 0.3 * (3.0 * phase).sin();
            noise = noise.wrapping_mul(1_664_525).wrapping_add(1_013_904_223);
            let breath = f64::from(noise) / f64::from(u32::MAX) - 0.5;
            let swell = (4.0 * time).min(1.0);
            (4000.0 * swell * tone + 3000.0 * (1.0 - 0.7 * swell) * breath) as i16
        })
        .collect()
}

#[cfg(doctest)]
#[doc = include_str!("../../../README.md")]
struct ReadmeExample;

#[cfg(doctest)]
#[doc = include_str!("../../../TRACKER.md")]
struct TrackerExample;
