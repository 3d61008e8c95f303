//! The audio side of a rehearsal app, and a synthetic voice to stand in for a microphone.
use std::f64::consts::TAU;
use stet_choirpitch::{stet, BadBlock, BadSettings, Report, Settings, Tracker};

/// Gathers one microphone's samples into blocks, and averages the pitches that are reported.
pub struct Singer {
    tracker: Tracker,
    block: Vec<i16>,
    block_size: usize,
    total_cents: f64,
    pitches: u32,
}

impl Singer {
    pub fn new(settings: &Settings) -> Result<Self, stet::Error<BadSettings>> {
        let tracker = Tracker::new(settings)?;
        let block_size = tracker.min_block_size()?;
        let block = Vec::with_capacity(block_size);
        Ok(Self {
            tracker,
            block,
            block_size,
            total_cents: 0.0,
            pitches: 0,
        })
    }

    /// Takes any number of samples from the audio callback. It doesn't allocate.
    pub fn hear(&mut self, samples: &[i16], target: i64) -> Result<(), stet::Error<BadBlock>> {
        for &sample in samples {
            self.block.push(sample);
            if self.block.len() == self.block_size {
                let report = self.tracker.analyse(&self.block, target);
                self.block.clear();
                if let Report::Sung(pitch) = report? {
                    self.total_cents += pitch.cents;
                    self.pitches += 1;
                }
            }
        }
        Ok(())
    }

    /// Returns the mean of the cents since the last call, which evens out a vibrato.
    pub fn finish_note(&mut self) -> Option<f64> {
        let mean = (self.pitches > 0).then(|| self.total_cents / f64::from(self.pitches));
        (self.total_cents, self.pitches) = (0.0, 0);
        mean
    }
}

pub const SAMPLE_RATE: i64 = 48_000;

/// A held note with vibrato, which swells out of breath over its first quarter of a second.
pub fn sing(note: i64, cents: f64, seconds: usize) -> Vec<i16> {
    let rate = SAMPLE_RATE as f64;
    let (mut phase, mut noise) = (0.0, 1u32);
    (0..seconds * SAMPLE_RATE as usize)
        .map(|i| {
            let time = i as f64 / rate;
            let off = cents + 30.0 * (TAU * 6.0 * time).sin();
            phase += TAU * 440.0 * ((note - 69) as f64 / 12.0 + off / 1200.0).exp2() / rate;
            let tone = 0.5 * phase.sin() + (2.0 * phase).sin() + 0.3 * (3.0 * phase).sin();
            noise = noise.wrapping_mul(1_664_525).wrapping_add(1_013_904_223);
            let breath = f64::from(noise) / f64::from(u32::MAX) - 0.5;
            let swell = (4.0 * time).min(1.0);
            (4000.0 * swell * tone + 3000.0 * (1.0 - 0.7 * swell) * breath) as i16
        })
        .collect()
}

#[cfg(doctest)]
#[doc = include_str!("../../../README.md")]
struct ReadmeExample;
