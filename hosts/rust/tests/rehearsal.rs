mod singers;

use rehearsal::sing;
use singers::{center_of, settings, verdict_on, BASS};
use std::{process::Command, sync::Barrier, thread};
use stet_choirpitch::{
    stet, BadBlock, BadSettings, Listener, Report, Settings, Tracker, Verdict, DEFAULT_TOLERANCE,
};

/// The held pitches span 14.9 cycles of vibrato, which average to its center.
#[test]
fn the_demo_shows_who_is_flat() {
    let output = Command::new(env!("CARGO_BIN_EXE_rehearsal"))
        .output()
        .unwrap();
    assert!(output.status.success());
    assert_eq!(
        String::from_utf8(output.stdout).unwrap(),
        "\
Ada   in tune   +3 cents, drift +0
Bea   flat     -24 cents, drift +0
Cleo  sharp    +15 cents, drift +0
Dora  resting

The section is at +3 cents. From there:
Bea   -27
Ada    +0
Cleo  +12
"
    );
}

#[test]
fn singers_on_separate_threads_each_get_their_own_pitch() {
    thread::scope(|scope| {
        for (note, cents) in [(38, -30.0), (45, -8.0), (52, 0.0), (64, 20.0)] {
            scope.spawn(move || {
                let verdict = verdict_on(&sing(note, cents, 3), &settings(BASS), note);
                let heard = center_of(&verdict).unwrap() as f64;
                assert!(
                    (heard - cents).abs() < 2.0,
                    "{heard} cents, and not {cents}"
                );
            });
        }
    });
}

#[test]
fn listeners_on_separate_threads_each_keep_their_own_gate() {
    let (settings, voice) = (&settings(BASS), &sing(45, 0.0, 1));
    let all_set = &Barrier::new(4);
    thread::scope(|scope| {
        for gate in [None, Some(32_768), Some(0), Some(20_000)] {
            scope.spawn(move || {
                let mut listener = Listener::new(settings, DEFAULT_TOLERANCE).unwrap();
                listener.start_note(45).unwrap();
                let set = gate.map(|gate| listener.set_gate(gate));
                all_set.wait();
                set.transpose().unwrap();
                listener.hear(voice).unwrap();
                let is_resting = listener.verdict().unwrap() == Verdict::Resting;
                assert_eq!(is_resting, gate >= Some(20_000));
            });
        }
    });
}

#[test]
fn bad_settings_are_refused() {
    let backward = Tracker::new(&Settings {
        lowest_hz: 500,
        ..settings(BASS)
    });
    assert!(matches!(
        backward,
        Err(stet::Error::Failed(BadSettings::EmptyRange))
    ));
    let inaudible = Tracker::new(&Settings {
        lowest_hz: 0,
        ..settings(BASS)
    });
    assert!(matches!(inaudible, Err(stet::Error::Call(_))));
}

#[test]
fn a_tolerance_is_from_1_to_50_cents() {
    assert_eq!(DEFAULT_TOLERANCE, 10);
    for tolerance in [1, 50] {
        assert!(Listener::new(&settings(BASS), tolerance).is_ok());
    }
    for tolerance in [0, 51] {
        let refused = Listener::new(&settings(BASS), tolerance);
        assert!(matches!(refused, Err(stet::Error::Call(_))));
    }
}

#[test]
fn a_tracker_carries_on_after_a_bad_block() {
    let mut tracker = Tracker::new(&settings(BASS)).unwrap();
    let short = tracker.analyse(&[0; 256], 45);
    assert!(matches!(
        short,
        Err(stet::Error::Failed(BadBlock::TooFewSamples {
            needed: 1576
        }))
    ));
    let no_note = tracker.analyse(&[0; 2048], i64::MIN);
    assert!(matches!(
        no_note,
        Err(stet::Error::Failed(BadBlock::NotANote(i64::MIN)))
    ));
    assert!(matches!(
        tracker.analyse(&[0; 2048], 45),
        Ok(Report::Silent)
    ));
}
