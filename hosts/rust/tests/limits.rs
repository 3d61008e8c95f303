//! The largest inputs that the library accepts, as full-scale square waves.
use stet_choirpitch::{stet, BadBlock, Intonation, Listener, Report, Settings, Tracker, Verdict};

fn square_wave(period: usize, size: usize) -> Vec<i16> {
    let cycle: Vec<i16> = (0..period)
        .map(|i| if i < period / 2 { i16::MIN } else { i16::MAX })
        .collect();
    let mut samples = cycle.repeat(size.div_ceil(period));
    samples.truncate(size);
    samples
}

/// Expects this period, to a tenth of a cent.
fn assert_period(report: Report, period: f64) {
    assert!(
        matches!(&report, Report::Sung(pitch) if (1200.0 * (pitch.period / period).log2()).abs() < 0.1),
        "{report:?}"
    );
}

#[test]
fn the_longest_block_is_analysed_and_one_more_sample_is_refused() {
    let mut tracker = Tracker::new(&Settings::with_defaults(48_000, 1500, 2000)).unwrap();
    let samples = square_wave(26, (1 << 30) + 1);
    let too_long = tracker.analyse(&samples, 94);
    assert!(matches!(
        too_long,
        Err(stet::Error::Failed(BadBlock::TooManySamples))
    ));
    assert!(matches!(
        tracker.analyse(&samples[..1000], 94),
        Ok(Report::Settling)
    ));
    assert_period(tracker.analyse(&samples[..1 << 30], 94).unwrap(), 26.0);
}

#[test]
fn the_widest_range_at_the_fastest_rate() {
    for period in [40, 38_000] {
        let mut tracker = Tracker::new(&Settings::with_defaults(768_000, 20, 20_000)).unwrap();
        let samples = square_wave(period, tracker.min_block_size().unwrap());
        assert!(matches!(
            tracker.analyse(&samples, 60),
            Ok(Report::Settling)
        ));
        assert_period(tracker.analyse(&samples, 60).unwrap(), period as f64);
    }
}

#[test]
fn a_listener_takes_a_piece_thats_longer_than_any_block() {
    let mut listener = Listener::new(&Settings::with_defaults(48_000, 160, 750), 10).unwrap();
    let mut samples = vec![0; (1 << 30) + 48_000];
    samples[1 << 30..].copy_from_slice(&square_wave(110, 48_000));
    listener.start_note(69).unwrap();
    listener.hear(&samples).unwrap();
    let sung = Intonation {
        center: -14,
        drift: None,
    };
    assert_eq!(listener.verdict().unwrap(), Verdict::Flat(sung));
    assert_eq!(listener.level().unwrap(), 32_767);
}

#[test]
fn a_listener_hears_the_notes_that_are_furthest_from_a_target() {
    for (period, a4_hz, target, center) in [(40, 20, 0, 18_788), (38_000, 20_000, 127, -17_741)] {
        let settings = Settings {
            a4_hz,
            ..Settings::with_defaults(768_000, 20, 20_000)
        };
        let mut listener = Listener::new(&settings, 10).unwrap();
        listener.start_note(target).unwrap();
        listener.hear(&square_wave(period, 600_000)).unwrap();
        let sung = Intonation {
            center,
            drift: None,
        };
        assert_eq!(listener.verdict().unwrap(), Verdict::WrongNote(sung));
    }
}

#[test]
fn a_listeners_longest_block_at_full_scale_opens_all_but_the_highest_gate() {
    let mut listener = Listener::new(&Settings::with_defaults(768_000, 20, 20_000), 10).unwrap();
    for (gate, verdict) in [(32_767, Verdict::TooShort), (32_768, Verdict::Resting)] {
        listener.set_gate(gate).unwrap();
        listener.start_note(69).unwrap();
        listener.hear(&square_wave(2, 100_000)).unwrap();
        assert_eq!(listener.level().unwrap(), 32_767);
        assert_eq!(listener.verdict().unwrap(), verdict);
    }
}
