//! The singers' ranges, and the ways in which the tests give a note to the library.
#![allow(dead_code)] // Each test file uses only some of these.
use rehearsal::SAMPLE_RATE;
use stet_choirpitch::{Listener, Report, Settings, Tracker, Verdict, DEFAULT_TOLERANCE};

/// The lowest and highest frequencies, in Hz.
pub type Range = (i64, i64);

/// These four are the ranges of tracker.tests.
pub const BASS: Range = (65, 400);
pub const TENOR: Range = (110, 520);
pub const ALTO: Range = (160, 750);
pub const SOPRANO: Range = (230, 1150);
pub const PARTS: [Range; 4] = [BASS, TENOR, ALTO, SOPRANO];

/// Misjudged vibratos were first found with these two, so the surveys of vowels and interruptions
/// use them. Nothing in the library calls for the difference. But a survey draws its notes from its
/// ranges, so giving it the other pair would change its counts.
pub const OTHER_BASS: Range = (65, 350);
pub const OTHER_TENOR: Range = (110, 530);
pub const OTHER_PARTS: [Range; 4] = [OTHER_BASS, OTHER_TENOR, ALTO, SOPRANO];

pub fn settings((low, high): Range) -> Settings {
    Settings::with_defaults(SAMPLE_RATE, low, high)
}

/// A new listener's verdict on a whole note.
pub fn verdict_on(samples: &[i16], settings: &Settings, target: i64) -> Verdict {
    let mut listener = Listener::new(settings, DEFAULT_TOLERANCE).unwrap();
    listener.start_note(target).unwrap();
    listener.hear(samples).unwrap();
    listener.verdict().unwrap()
}

pub fn center_of(verdict: &Verdict) -> Option<i64> {
    verdict.intonation().unwrap().map(|sung| sung.center)
}

/// A new tracker's report on each whole block of this size.
pub fn reports_on(samples: &[i16], settings: &Settings, target: i64, size: usize) -> Vec<Report> {
    let mut tracker = Tracker::new(settings).unwrap();
    let blocks = samples.chunks_exact(size);
    blocks
        .map(|block| tracker.analyse(block, target).unwrap())
        .collect()
}

pub fn min_block_size(settings: &Settings) -> usize {
    Tracker::new(settings).unwrap().min_block_size().unwrap()
}

/// How far a report's pitch is above this frequency, if it has one.
pub fn cents_from(hz: f64, report: &Report) -> Option<f64> {
    match report {
        Report::Sung(pitch) => Some(1200.0 * (pitch.hz / hz).log2()),
        _ => None,
    }
}

/// Allows one more than was measured, since another platform's sine may round a sample differently.
#[track_caller]
pub fn assert_at_most(count: u32, measured: u32) {
    assert!(count <= measured + 1, "{count}, and it was {measured}");
}
