// What the tests of verdicts share.

import ./choirpitch { Cents, Intonation, Listener, Settings, Verdict }

pub const alto = Settings { sample_rate: 48_000, lowest_hz: 160, highest_hz: 750 }
pub const a4 = 69

// The alto's blocks have this many samples. A steady note's first few are spent settling, and its
// other times are rounded up to whole blocks.
pub const block_size = 642
pub const blocks_to_settle = 8
pub const blocks_in_entry = 15
pub const blocks_in_second = 75
pub const blocks_in_ending = 15

// The fewest samples that give a steady note a drift.
pub const size_for_drift =
  (blocks_to_settle + blocks_in_entry + 2 * blocks_in_second + blocks_in_ending) * block_size

// Returns a new listener's verdict on a whole note.
pub fn verdict_on(samples: [i16], target: Int = a4, settings: Settings = alto) -> Verdict {
  var listener = Listener.new(settings)
  hear_note(edit listener, samples, target)
  listener.verdict()
}

// Starts a note with these samples, for a test that has more to ask of the listener.
pub fn hear_note(edit listener: Listener, samples: [i16], target: Int = a4) {
  listener.start_note(target)
  listener.hear(samples)
}

pub fn at(center: Cents, drift: Int? = none) -> Intonation { Intonation { center, drift } }
