use rehearsal::{sing, Singer, SAMPLE_RATE};
use std::{process::Command, thread};
use stet_choirpitch::{stet, BadBlock, BadSettings, Report, Settings, Tracker};

fn bass() -> Settings {
    Settings::with_defaults(SAMPLE_RATE, 65, 400)
}

#[test]
fn the_demo_shows_who_is_flat() {
    let output = Command::new(env!("CARGO_BIN_EXE_rehearsal"))
        .output()
        .unwrap();
    assert!(output.status.success());
    assert_eq!(
        String::from_utf8(output.stdout).unwrap(),
        "Ada    +3 cents  in tune\nBea   -24 cents  flat\nCleo  +15 cents  sharp\nDora  not singing\n"
    );
}

#[test]
fn singers_on_separate_threads_each_get_their_own_pitch() {
    thread::scope(|scope| {
        for (note, cents) in [(38, -30.0), (45, -8.0), (52, 0.0), (64, 20.0)] {
            scope.spawn(move || {
                let mut singer = Singer::new(&bass()).unwrap();
                singer.hear(&sing(note, cents, 3), note).unwrap();
                let heard = singer.finish_note().unwrap();
                assert!(
                    (heard - cents).abs() < 2.0,
                    "{heard} cents, and not {cents}"
                );
            });
        }
    });
}

#[test]
fn bad_settings_are_refused() {
    let backward = Tracker::new(&Settings {
        lowest_hz: 500,
        ..bass()
    });
    assert!(matches!(
        backward,
        Err(stet::Error::Failed(BadSettings::EmptyRange))
    ));
    let inaudible = Tracker::new(&Settings {
        lowest_hz: 0,
        ..bass()
    });
    assert!(matches!(inaudible, Err(stet::Error::Call(_))));
}

#[test]
fn a_tracker_carries_on_after_a_bad_block() {
    let mut tracker = Tracker::new(&bass()).unwrap();
    let short = tracker.analyse(&[0; 256], 45);
    assert!(matches!(
        short,
        Err(stet::Error::Failed(BadBlock::TooFewSamples {
            needed: 1576
        }))
    ));
    let no_note = tracker.analyse(&[0; 2048], i64::MIN);
    assert!(matches!(
        no_note,
        Err(stet::Error::Failed(BadBlock::NotANote(i64::MIN)))
    ));
    assert!(matches!(
        tracker.analyse(&[0; 2048], 45),
        Ok(Report::Silent)
    ));
}
