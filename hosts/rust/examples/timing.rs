//! Times a minute of singing, for each part.
use rehearsal::{sing, SAMPLE_RATE};
use std::time::Instant;
use stet_choirpitch::{Settings, Tracker};

const BLOCK_SIZE: usize = 2048;

fn main() -> Result<(), Box<dyn std::error::Error>> {
    for (part, lowest_hz, highest_hz, note) in [("bass", 65, 400, 45), ("soprano", 220, 1200, 72)] {
        let mut tracker =
            Tracker::new(&Settings::with_defaults(SAMPLE_RATE, lowest_hz, highest_hz))?;
        let mut times = Vec::new();
        for block in sing(note, 0.0, 60).chunks_exact(BLOCK_SIZE) {
            let start = Instant::now();
            tracker.analyse(block, note)?;
            times.push(start.elapsed());
        }
        times.sort();
        println!(
            "{part}: {:?} a block, and at worst {:?}",
            times[times.len() / 2],
            times[times.len() - 1]
        );
    }
    Ok(())
}
