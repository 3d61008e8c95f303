//! Four synthetic altos hold an A, and the director sees who is flat.
use rehearsal::{sing, Singer, SAMPLE_RATE};
use stet_choirpitch::Settings;

const A3: i64 = 57;
const CALLBACK_SIZE: usize = 256;
const TOLERANCE_CENTS: f64 = 10.0;

fn main() -> Result<(), Box<dyn std::error::Error>> {
    let alto = Settings::with_defaults(SAMPLE_RATE, 160, 750);
    let section = [
        ("Ada", sing(A3, 3.0, 3)),
        ("Bea", sing(A3, -24.0, 3)),
        ("Cleo", sing(A3, 15.0, 3)),
        ("Dora", vec![0; 3 * SAMPLE_RATE as usize]),
    ];

    for (name, microphone) in section {
        let mut singer = Singer::new(&alto)?;
        for samples in microphone.chunks(CALLBACK_SIZE) {
            singer.hear(samples, A3)?;
        }
        match singer.finish_note() {
            Some(cents) => println!("{name:5}{cents:+4.0} cents  {}", verdict(cents)),
            None => println!("{name:5} not singing"),
        }
    }
    Ok(())
}

fn verdict(cents: f64) -> &'static str {
    if cents < -TOLERANCE_CENTS {
        "flat"
    } else if cents > TOLERANCE_CENTS {
        "sharp"
    } else {
        "in tune"
    }
}
