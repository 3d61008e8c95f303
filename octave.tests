import ./difference
import ./period
import ./voices { Entry, Throat, Voice }

// Returns whether the block's own period is in doubt, and which frequency that is.
fn doubt_of(block: [i16]) -> (Bool, F64) {
  var differences = List.filled(400, 0), curve = List.filled(400, 0.0)
  difference.fill(block, edit differences)
  samples = period.estimate(differences, edit curve) else panic("the block is unvoiced")
  (is_in_doubt(block, curve, samples), 48_000.0 / samples)
}

test "a weak fundamental that's steady settles the octave, even under a hiss" {
  voice = Voice { hz: 259.0, timbre: :strong_second, breath: each(0.0, 1000.0) }
  (is_doubtful, hz) = doubt_of(voice.sing(2048))
  expect not is_doubtful and (hz - 259.0).abs() < 2.0
}

test "breath that stands in for a voice's odd harmonics leaves the octave in doubt" {
  entry = Entry {
    hz: 518.0,
    resonance_hz: 777.0,
    seed: 1,
    swell_seconds: 0.01,
    final_breath: 900.0,
    seconds: 0.2,
  }

  (is_doubtful, hz) = doubt_of(entry.sing().last_items(4096))
  expect is_doubtful and (hz - 259.0).abs() < 2.0
}

test "uneven puffs that ring a resonance about an octave below the note leave the octave in doubt" {
  throat = Throat { hz: 662.0, vowel: :ee, jitter: 0.005, shimmer: 0.08 }
  (is_doubtful, hz) = doubt_of(throat.sing(4096, 0).last_items(2048))
  expect is_doubtful and (hz - 331.0).abs() < 2.0
}

test "a remainder is steady if at most an eighth of it changes, worked out by hand" {
  // The remainder is 3, 5 and then 1, 4. Its power is 15 + 4, and that of its change is 2 × 1.
  expect is_remainder_steady([13, 10, 5, 4, 0], 1, 2)

  // With 3, 4 and then 1, 3, the change is the same, and the power is only 12 + 3.
  expect not is_remainder_steady([11, 8, 4, 3, 0], 1, 2)
}
