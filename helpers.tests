// What the tests of verdicts share.

import ./choirpitch { Cents, Intonation, Listener, Settings, Verdict }

pub const alto = Settings { sample_rate: 48_000, lowest_hz: 160, highest_hz: 750 }
pub const a4 = 69

// Returns a new listener's verdict on a whole note.
pub fn verdict_on(samples: [i16], target: Int = a4, settings: Settings = alto) -> Verdict {
  var listener = Listener.new(settings)
  hear_note(edit listener, samples, target)
  listener.verdict()
}

// Starts a note with these samples, for a test that has more to ask of the listener.
pub fn hear_note(edit listener: Listener, samples: [i16], target: Int = a4) {
  listener.start_note(target)
  listener.hear(samples)
}

pub fn at(center: Cents, drift: Int? = none) -> Intonation { Intonation { center, drift } }
