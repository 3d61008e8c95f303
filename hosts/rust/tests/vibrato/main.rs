//! A vibrato gets the center that it swings around, or none. The surveys here have fixed seeds, and
//! print their counts if they're run with `--nocapture`.
#[path = "../singers/mod.rs"]
mod singers;
#[path = "../voices/mod.rs"]
mod voices;

mod interruptions;
mod tones;
mod vowels;
