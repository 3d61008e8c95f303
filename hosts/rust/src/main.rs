//! Four synthetic altos hold an A, and the director sees who is flat.
use rehearsal::{sing, SAMPLE_RATE};
use stet_choirpitch::{Listener, Section, Settings, Verdict, DEFAULT_TOLERANCE};

const A3: i64 = 57;
const CALLBACK_SIZE: usize = 256;

fn main() -> Result<(), Box<dyn std::error::Error>> {
    let alto = Settings::with_defaults(SAMPLE_RATE, 160, 750);
    let altos = [
        ("Ada", sing(A3, 3.0, 3)),
        ("Bea", sing(A3, -24.0, 3)),
        ("Cleo", sing(A3, 15.0, 3)),
        ("Dora", vec![0; 3 * SAMPLE_RATE as usize]),
    ];

    let mut verdicts = Vec::new();
    for (name, microphone) in &altos {
        let mut listener = Listener::new(&alto, DEFAULT_TOLERANCE)?;
        listener.start_note(A3)?;
        for samples in microphone.chunks(CALLBACK_SIZE) {
            listener.hear(samples)?;
        }
        let verdict = listener.verdict()?;
        println!("{name:6}{}", describe(&verdict));
        verdicts.push(verdict);
    }

    let section = Section::of(&verdicts)?;
    if let Some(center) = section.center {
        println!("\nThe section is at {center:+} cents. From there:");
        for singer in section.singers {
            println!("{:5}{:+4}", altos[singer.place].0, singer.cents);
        }
    }
    Ok(())
}

fn describe(verdict: &Verdict) -> String {
    let (words, sung) = match verdict {
        Verdict::Resting => return "resting".into(),
        Verdict::TooShort => return "too short".into(),
        Verdict::NoPitchInRange => return "no pitch in range".into(),
        Verdict::Unclear => return "unclear".into(),
        Verdict::WrongNote(sung) => ("wrong note", sung),
        Verdict::Flat(sung) => ("flat", sung),
        Verdict::Sharp(sung) => ("sharp", sung),
        Verdict::InTune(sung) => ("in tune", sung),
    };
    let drift = sung.drift.map(|cents| format!(", drift {cents:+}"));
    format!(
        "{words:8}{:+4} cents{}",
        sung.center,
        drift.unwrap_or_default()
    )
}
