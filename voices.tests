// Synthetic voices, for the tests of other modules.

import math { tau }
import random

// The amplitudes of a voice's first eight harmonics.
pub table Timbre | harmonics: [F64; 8] {
  pure           | [1.0, 0.0, 0.0, 0.0, 0.0, 0.0, 0.0, 0.0]
  oo             | [1.0, 0.5, 0.15, 0.05, 0.02, 0.0, 0.0, 0.0]
  ah             | [0.5, 0.4, 0.4, 0.5, 0.8, 1.0, 0.6, 0.3]
  strong_second  | [0.25, 1.0, 0.1, 0.2, 0.0, 0.0, 0.0, 0.0]
  no_fundamental | [0.0, 1.0, 0.8, 0.6, 0.4, 0.0, 0.0, 0.0]
}

pub data Voice {
  hz: F64,
  timbre: Timbre = :oo,
  level: F64 = 3000.0,  // The tone's root mean square.
  breath: F64 = 0.0,    // That of white noise, which is added to it.
  vibrato_cents: F64 = 0.0,
  sample_rate: Int = 48_000,
}

const vibrato_hz = 5.5

pub fn Voice.sing(self, size: Size, seed: Int = 0) -> List<i16> {
  var rng = random.new(seed), samples = List<i16>()
  var phase = tau * rng.float()
  harmonics = @timbre.harmonics
  gain = @level / (harmonics.sum(amplitude => amplitude * amplitude) / 2.0).sqrt()
  for i in 0..size {
    var tone = 0.0
    for k, amplitude in harmonics {
      // A converter filters out whatever is above half its sample rate.
      is_heard = F64(k + 1) * @hz < F64(@sample_rate) / 2.0
      if is_heard and amplitude > 0.0 { tone += amplitude * (F64(k + 1) * phase + F64(k)).sin() }
    }

    sample = gain * tone + @breath * rng.normal()
    samples.push(i16(sample.round().to_int_clamped(-32_768, 32_767)))  // It clips, too.

    cents = @vibrato_cents * (tau * vibrato_hz * F64(i) / F64(@sample_rate)).sin()
    phase += tau * detuned(@hz, cents) / F64(@sample_rate)
  }

  samples
}

pub fn detuned(hz: F64, cents: F64) -> F64 { hz * F64(2).pow(cents / 1200.0) }
