//! Whatever interrupts a note, it gets the center that was sung or none.
use crate::singers::{center_of, settings, verdict_on, OTHER_PARTS};
use crate::voices::{swing, tone, Rng, PLAIN, RATE};
use std::f64::consts::TAU;
use stet_choirpitch::Settings;

const NOTES: u32 = 100;

/// A tone of two to four seconds, with a vibrato of up to 150 cents each way.
#[derive(Debug)]
struct Note {
    settings: Settings,
    /// In cents above A4.
    center: f64,
    cents_each_way: f64,
    hz: f64,
    seconds: f64,
}

fn cents_at(hz: i64) -> f64 {
    1200.0 * (hz as f64 / 440.0).log2()
}

impl Note {
    fn any(rng: &mut Rng) -> Self {
        let (low, high) = rng.choose(&OTHER_PARTS);
        Self {
            settings: settings((low, high)),
            center: rng.between(cents_at(low) + 200.0, cents_at(high) - 200.0),
            cents_each_way: rng.between(0.0, 150.0),
            hz: rng.between(4.5, 7.0),
            seconds: rng.between(2.0, 4.0),
        }
    }

    /// `heard` turns each sample, at its time in seconds, into what reaches the microphone.
    fn sing(&self, mut heard: impl FnMut(f64, f64) -> f64) -> Vec<i16> {
        let above_a4 = |i| self.center + swing(self.cents_each_way, self.hz, 0.0, i);
        tone(&PLAIN, 440.0, above_a4)
            .take((self.seconds * RATE) as usize)
            .enumerate()
            .map(|(i, sample)| heard(sample, i as f64 / RATE).round() as i16)
            .collect()
    }
}

/// Expects that no note gets a center that's over 10 cents out, and returns how many get one at all.
fn centers_among(interrupt: impl Fn(&mut Note, &mut Rng) -> Vec<i16>) -> u32 {
    let (mut centers, mut wrong, mut rng) = (0, Vec::new(), Rng::new(1));
    for _ in 0..NOTES {
        let mut note = Note::any(&mut rng);
        let samples = interrupt(&mut note, &mut rng);
        if let Some(center) = center_of(&verdict_on(&samples, &note.settings, 69)) {
            centers += 1;
            if (center as f64 - note.center.round()).abs() > 10.0 {
                wrong.push((center, note));
            }
        }
    }
    assert!(wrong.is_empty(), "{} wrong: {wrong:?}", wrong.len());
    println!("{centers} have a center");
    centers
}

/// Replaces up to half a cycle by noise of this size, at one point of every first, second or third.
fn cut_in_step(note: &Note, noise: f64, rng: &mut Rng) -> Vec<i16> {
    let cycles = rng.choose(&[1.0, 2.0, 3.0]);
    let (start, length) = (rng.between(0.0, 1.0), rng.between(0.0, 0.5));
    note.sing(|sample, time| {
        if (start + note.hz * time) % cycles < length {
            rng.between(-noise, noise)
        } else {
            sample
        }
    })
}

#[test]
fn silence_in_step_with_the_vibrato() {
    assert!(centers_among(|note, rng| cut_in_step(note, 0.0, rng)) >= NOTES / 5);
}

#[test]
fn noise_in_step_with_the_vibrato() {
    assert!(centers_among(|note, rng| cut_in_step(note, 5000.0, rng)) >= NOTES / 5);
}

#[test]
fn loudness_that_dips_under_the_gate() {
    let centers = centers_among(|note, rng| {
        note.settings.gate = rng.between(2200.0, 2600.0) as i64;
        let start = rng.between(0.0, TAU);
        note.sing(|sample, time| sample * (1.0 + 0.25 * (start + TAU * note.hz * time).sin()))
    });
    assert!(centers >= NOTES / 5);
}

#[test]
fn a_swing_that_crosses_an_end_of_the_range() {
    let centers = centers_among(|note, rng| {
        let room = note.cents_each_way * rng.between(0.7, 1.0);
        note.center = rng.choose(&[
            cents_at(note.settings.lowest_hz) + room,
            cents_at(note.settings.highest_hz) - room,
        ]);
        note.sing(|sample, _| sample)
    });
    // Most of these have too few pitches, since the tracker has to settle again in each cycle.
    assert!(centers >= NOTES / 10);
}

/// Silences a note three times, for up to this long.
fn with_breaks(note: &Note, longest: f64, rng: &mut Rng) -> Vec<i16> {
    let breaks = [(); 3].map(|_| {
        let start = rng.between(0.0, note.seconds);
        start..start + rng.between(0.0, longest)
    });
    note.sing(|sample, time| {
        if breaks.iter().any(|each| each.contains(&time)) {
            0.0
        } else {
            sample
        }
    })
}

#[test]
fn breaks_at_any_time() {
    assert!(centers_among(|note, rng| with_breaks(note, 0.4, rng)) >= NOTES / 5);
}

#[test]
fn a_steady_note_with_a_few_short_breaks_always_has_a_center() {
    let centers = centers_among(|note, rng| {
        note.cents_each_way = rng.between(0.0, 10.0);
        with_breaks(note, 0.15, rng)
    });
    assert_eq!(centers, NOTES);
}
