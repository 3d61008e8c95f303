//! Vibratos on vowels, where breath, an echo or the vowel makes a tracker report only part of the
//! swing.
use crate::singers::{
    assert_at_most, center_of, min_block_size, reports_on, settings, verdict_on, Range, ALTO,
    OTHER_BASS, OTHER_PARTS, OTHER_TENOR, SOPRANO,
};
use crate::voices::{Extra, Rng, Vowel, RATE, VOWELS};
use std::thread;
use stet_choirpitch::{Report, Settings, Verdict};

const AH: [f64; 3] = VOWELS[0];
const EE: [f64; 3] = VOWELS[2];
const OH: [f64; 3] = VOWELS[3];

fn verdict_on_vowel(range: Range, note: Vowel) -> Verdict {
    verdict_on(&note.sing(&mut Rng::new(1)), &settings(range), note.target)
}

/// Expects the verdict that suits the note's center, and a center within 10 cents of that.
#[track_caller]
fn assert_judged_rightly(range: Range, note: Vowel) {
    let verdict = verdict_on_vowel(range, note);
    let is_right = match &verdict {
        Verdict::InTune(_) => note.center == 0,
        Verdict::Flat(sung) => note.center < 0 && (sung.center - note.center).abs() <= 10,
        _ => false,
    };
    assert!(is_right, "{verdict:?} for {note:?}");
}

#[test]
fn an_ordinary_vibrato_with_a_little_breath() {
    for (range, formants, target, center, decibels) in [
        (SOPRANO, AH, 67, 0, 20.0),
        (ALTO, AH, 67, 0, 20.0),
        (ALTO, AH, 65, 0, 15.0),
        (ALTO, OH, 60, -24, 15.0),
    ] {
        let note = Vowel {
            target,
            center,
            cents_each_way: 80.0,
            hz: 5.5,
            formants,
            extra: Extra::Breath(decibels),
            seconds: 4.0,
        };
        assert_judged_rightly(range, note);
    }
}

#[test]
fn an_ordinary_vibrato_with_an_echo() {
    let echoed = |target, center| Vowel {
        target,
        center,
        cents_each_way: 100.0,
        hz: 5.5,
        formants: AH,
        extra: Extra::Echo,
        seconds: 4.0,
    };
    assert_judged_rightly(ALTO, echoed(65, -24));
    let verdict = verdict_on_vowel(ALTO, echoed(67, 0));
    assert!(
        matches!(verdict, Verdict::InTune(_) | Verdict::Unclear),
        "{verdict:?}"
    );
}

#[test]
fn a_low_voices_wide_vibrato_on_an_open_vowel() {
    for (range, formants, target, cents_each_way, hz, seconds, flat) in [
        (OTHER_BASS, AH, 47, 100.0, 5.1, 2.0, -20),
        (OTHER_TENOR, OH, 49, 143.0, 6.9, 3.0, -30),
    ] {
        for center in [0, flat] {
            let note = Vowel {
                target,
                center,
                cents_each_way,
                hz,
                formants,
                extra: Extra::Nothing,
                seconds,
            };
            assert_judged_rightly(range, note);
        }
    }
}

/// The mean of a tracker's pitches after their first 0.2 seconds, if those are a quarter of its blocks.
fn center_of_pitches_alone(samples: &[i16], settings: &Settings, target: i64) -> Option<i64> {
    let size = min_block_size(settings);
    let pitches: Vec<f64> = reports_on(samples, settings, target, size)
        .iter()
        .filter_map(|report| match report {
            Report::Sung(pitch) => Some(pitch.cents.round()),
            _ => None,
        })
        .skip((RATE as usize).div_ceil(5 * size))
        .collect();
    let mean = pitches.iter().sum::<f64>() / pitches.len() as f64;
    (4 * pitches.len() >= samples.len() / size).then_some(mean.round() as i64)
}

/// The MIDI note, with its fraction, that has this frequency.
fn note_at(hz: i64) -> f64 {
    69.0 + 12.0 * (hz as f64 / 440.0).log2()
}

/// How many notes had each outcome. A center is right if it's within 10 cents.
#[derive(Debug, Default)]
struct Outcomes {
    right: u32,
    wrong: u32,
    no_center: u32,
    right_by_pitches_alone: u32,
    /// Of those, the listener doesn't get these right.
    lost: u32,
}

/// Surveys this many three-second vowels for each voice, on any note that's a tone inside its range.
fn vowels(extra: Extra, seed: u64, for_each_voice: usize) -> Outcomes {
    let (mut outcomes, mut rng) = (Outcomes::default(), Rng::new(seed));
    for range in OTHER_PARTS.repeat(for_each_voice) {
        let (lowest, highest) = (note_at(range.0).ceil(), note_at(range.1).floor());
        let note = Vowel {
            target: rng.between(lowest + 2.0, highest - 1.0) as i64,
            center: rng.between(-30.0, 30.0).round() as i64,
            cents_each_way: rng.between(0.0, 150.0),
            hz: rng.between(4.5, 7.0),
            formants: rng.choose(&VOWELS),
            extra,
            seconds: 3.0,
        };
        let (samples, settings) = (note.sing(&mut rng), settings(range));
        let is_right = |center: Option<i64>| center.map(|cents| (cents - note.center).abs() <= 10);
        let outcome = is_right(center_of(&verdict_on(&samples, &settings, note.target)));
        match outcome {
            Some(true) => outcomes.right += 1,
            Some(false) => outcomes.wrong += 1,
            None => outcomes.no_center += 1,
        }
        if is_right(center_of_pitches_alone(&samples, &settings, note.target)) == Some(true) {
            outcomes.right_by_pitches_alone += 1;
            outcomes.lost += u32::from(outcome != Some(true));
        }
    }
    println!("{extra:?}: {outcomes:?}");
    outcomes
}

/// Surveys vowels that are clean, breathy and echoed. At most one in 200 may get a wrong center, and at
/// most one in 50 may be lost.
fn survey(for_each_voice: usize) -> [Outcomes; 4] {
    let surveys = thread::scope(|scope| {
        [
            (Extra::Nothing, 1),
            (Extra::Breath(20.0), 2),
            (Extra::Breath(15.0), 3),
            (Extra::Echo, 4),
        ]
        .map(|(extra, seed)| scope.spawn(move || vowels(extra, seed, for_each_voice)))
        .map(|survey| survey.join().unwrap())
    });
    let total = |count: fn(&Outcomes) -> u32| surveys.iter().map(count).sum::<u32>();
    assert!(
        200 * total(|each| each.wrong) <= total(|each| each.right + each.wrong + each.no_center)
    );
    assert!(50 * total(|each| each.lost) <= total(|each| each.right_by_pitches_alone));
    surveys
}

#[test]
fn any_vowels_vibrato_is_seldom_misjudged_or_refused() {
    survey(50);
}

/// LIMITS.md gives these counts.
#[test]
#[ignore = "slow/vowels.sh runs this"]
fn the_counts_for_3200_vowels() {
    let measured = [(7, 3), (12, 1), (220, 13), (25, 2)];
    for (outcomes, (no_center, lost)) in survey(200).iter().zip(measured) {
        assert_eq!(outcomes.wrong, 0);
        assert_at_most(outcomes.no_center, no_center);
        assert_at_most(outcomes.lost, lost);
    }
}

/// This is a limit that LIMITS.md gives. The echo bends the estimates themselves.
#[test]
fn an_echo_can_still_skew_a_high_voices_wide_vibrato() {
    let note = Vowel {
        target: 82,
        center: 0,
        cents_each_way: 146.0,
        hz: 6.41,
        formants: OH,
        extra: Extra::Echo,
        seconds: 3.0,
    };
    let verdict = verdict_on_vowel(SOPRANO, note);
    assert!(
        matches!(&verdict, Verdict::Flat(sung) if sung.center >= -25),
        "{verdict:?}"
    );
}

/// This is a limit that LIMITS.md gives. The singer is in tune.
#[test]
fn heavy_breath_can_put_a_short_notes_center_out() {
    let note = Vowel {
        target: 56,
        center: 0,
        cents_each_way: 40.0,
        hz: 5.5,
        formants: EE,
        extra: Extra::Breath(10.0),
        seconds: 1.2,
    };
    assert_eq!(center_of(&verdict_on_vowel(ALTO, note)), Some(20));
}
