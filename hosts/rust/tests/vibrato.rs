//! A vibrato gets the center that it swings around, though a tracker reports only part of its swing.
mod voices;

use stet_choirpitch::{Listener, Settings, Verdict, DEFAULT_TOLERANCE};
use voices::{Extra, Rng, Vibrato, RATE, VOWELS};

type Range = (i64, i64);

const BASS: Range = (65, 350);
const TENOR: Range = (110, 530);
const ALTO: Range = (160, 750);
const SOPRANO: Range = (230, 1150);

const AH: [f64; 3] = VOWELS[0];
const OH: [f64; 3] = VOWELS[3];

fn settings((low, high): Range) -> Settings {
    Settings::with_defaults(RATE as i64, low, high)
}

fn verdict_on(samples: &[i16], settings: &Settings, target: i64) -> Verdict {
    let mut listener = Listener::new(settings, DEFAULT_TOLERANCE).unwrap();
    listener.start_note(target).unwrap();
    listener.hear(samples).unwrap();
    listener.verdict().unwrap()
}

fn verdict(range: Range, note: Vibrato) -> Verdict {
    verdict_on(&note.sing(&mut Rng::new(1)), &settings(range), note.target)
}

/// Expects the verdict that suits the note's center, and a center within 10 cents of that.
#[track_caller]
fn assert_judged_rightly(range: Range, note: Vibrato) {
    let verdict = verdict(range, note);
    let is_right = match &verdict {
        Verdict::InTune(_) => note.center == 0,
        Verdict::Flat(sung) => note.center < 0 && (sung.center - note.center).abs() <= 10,
        _ => false,
    };
    assert!(is_right, "{verdict:?} for {note:?}");
}

#[test]
fn an_ordinary_vibrato_with_a_little_breath() {
    for (range, formants, target, center, decibels) in [
        (SOPRANO, AH, 67, 0, 20.0),
        (ALTO, AH, 67, 0, 20.0),
        (ALTO, AH, 65, 0, 15.0),
        (ALTO, OH, 60, -24, 15.0),
    ] {
        let note = Vibrato {
            target,
            center,
            cents_each_way: 80.0,
            hz: 5.5,
            formants,
            extra: Extra::Breath(decibels),
            seconds: 4.0,
        };
        assert_judged_rightly(range, note);
    }
}

#[test]
fn an_ordinary_vibrato_with_an_echo() {
    let echoed = |target, center| Vibrato {
        target,
        center,
        cents_each_way: 100.0,
        hz: 5.5,
        formants: AH,
        extra: Extra::Echo,
        seconds: 4.0,
    };
    assert_judged_rightly(ALTO, echoed(65, -24));
    let verdict = verdict(ALTO, echoed(67, 0));
    assert!(
        matches!(verdict, Verdict::InTune(_) | Verdict::Unclear),
        "{verdict:?}"
    );
}

#[test]
fn a_low_voices_wide_vibrato_on_an_open_vowel() {
    for (range, formants, target, cents_each_way, hz, seconds, flat) in [
        (BASS, AH, 47, 100.0, 5.1, 2.0, -20),
        (TENOR, OH, 49, 143.0, 6.9, 3.0, -30),
    ] {
        for center in [0, flat] {
            let note = Vibrato {
                target,
                center,
                cents_each_way,
                hz,
                formants,
                extra: Extra::Nothing,
                seconds,
            };
            assert_judged_rightly(range, note);
        }
    }
}
