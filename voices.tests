// Synthetic voices, for the tests of other modules.

import math { pi, tau }
import random

// The amplitudes of a voice's first eight harmonics.
pub table Timbre | harmonics: [F64; 8] {
  pure           | [1.0, 0.0, 0.0, 0.0, 0.0, 0.0, 0.0, 0.0]
  oo             | [1.0, 0.5, 0.15, 0.05, 0.02, 0.0, 0.0, 0.0]
  ah             | [0.5, 0.4, 0.4, 0.5, 0.8, 1.0, 0.6, 0.3]
  strong_second  | [0.25, 1.0, 0.1, 0.2, 0.0, 0.0, 0.0, 0.0]
  no_fundamental | [0.0, 1.0, 0.8, 0.6, 0.4, 0.0, 0.0, 0.0]
}

pub data Voice {
  hz: F64,
  timbre: Timbre = :oo,
  level: F64 = 3000.0,  // The tone's root mean square.
  breath: F64 = 0.0,    // That of white noise, which is added to it.
  vibrato_cents: F64 = 0.0,
  sample_rate: Int = 48_000,
}

const vibrato_hz = 5.5

pub fn Voice.sing(self, size: Size, seed: Int = 0) -> List<i16> {
  var rng = random.new(seed), samples = List<i16>()
  var phase = tau * rng.float()
  harmonics = @timbre.harmonics
  gain = @level / (harmonics.sum(amplitude => amplitude * amplitude) / 2.0).sqrt()
  for i in 0..size {
    var tone = 0.0
    for k, amplitude in harmonics {
      // A converter filters out whatever is above half its sample rate.
      is_heard = F64(k + 1) * @hz < F64(@sample_rate) / 2.0
      if is_heard and amplitude > 0.0 { tone += amplitude * (F64(k + 1) * phase + F64(k)).sin() }
    }

    sample = gain * tone + @breath * rng.normal()
    samples.push(i16(sample.round().to_int_clamped(-32_768, 32_767)))  // It clips, too.

    cents = @vibrato_cents * (tau * vibrato_hz * F64(i) / F64(@sample_rate)).sin()
    phase += tau * detuned(@hz, cents) / F64(@sample_rate)
  }

  samples
}

pub fn detuned(hz: F64, cents: F64) -> F64 { hz * F64(2).pow(cents / 1200.0) }

// A note at 48 kHz that swells out of breath. The breath has the color of a vowel.
pub data Entry {
  hz: F64,
  resonance_hz: F64,  // Where the breath is strongest.
  seed: u32,
  swell_seconds: F64,
  final_breath: F64,  // A root mean square. It starts at 1,200, and the tone ends at about 3,000.
  seconds: F64,
  first_harmonic: F64 = 3800.0,
  second_harmonic: F64 = 1900.0,
}

pub fn Entry.sing(self) -> List<i16> {
  air = colored_noise((@seconds * 48_000.0).to_int() else panic("too long"), @resonance_hz, @seed)
  List.filled_by(air.size, i => {
    swell = min(F64(i) / 48_000.0 / @swell_seconds, 1.0)
    phase = tau * @hz * F64(i) / 48_000.0
    tone = @first_harmonic * phase.sin() + @second_harmonic * (2.0 * phase).sin()
    sample = swell * tone + (1200.0 + (@final_breath - 1200.0) * swell) * air[i]
    i16(sample.round().to_int() else panic("too loud"))
  })
}

// Returns noise that has rung through a resonance about 76 Hz wide, at a root mean square of 1.
fn colored_noise(size: Size, resonance_hz: F64, seed: u32) -> List<F64> {
  feedback = 2.0 * 0.995 * (tau * resonance_hz / 48_000.0).cos()
  var air = List<F64>(), state = seed, last = 0.0, before_last = 0.0
  for _ in 0..size {
    state = state *% 1_664_525 +% 1_013_904_223
    next = F64(state) / 4_294_967_296.0 - 0.5 + feedback * last - 0.995 * 0.995 * before_last
    air.push(next)
    before_last = last
    last = next
  }

  level = (air.sum(each => each * each) / F64(size)).sqrt()
  air.map(each => each / level)
}

// A vowel's first three resonances, in Hz.
pub table Vowel | formants: [F64; 3] {
  ah            | [730.0, 1090.0, 2440.0]
  eh            | [530.0, 1840.0, 2480.0]
  ee            | [270.0, 2290.0, 3010.0]
  oh            | [570.0, 840.0, 2410.0]
  oo            | [300.0, 870.0, 2240.0]
}

const formant_widths = [80.0, 100.0, 140.0]

// A voice at 48 kHz that's made as a real one is, by puffs of air that ring through a vowel. No two
// of its periods are alike, and it has harmonics all the way up.
pub data Throat {
  hz: F64,
  vowel: Vowel,
  jitter: F64,   // The standard deviation of a period's length, as a share of it.
  shimmer: F64,  // The same for a puff's strength.
}

pub fn Throat.sing(self, size: Size, seed: Int) -> List<i16> {
  var rng = random.new(seed), sound = List<F64>()
  var period = 48_000.0 / @hz, strength = 1.0, since_opening = 0.0, last_flow = 0.0
  for _ in 0..size {
    flow = strength * puff(since_opening / period)
    sound.push(flow - last_flow)  // The lips radiate the change in the flow.
    last_flow = flow
    since_opening += 1.0
    if since_opening >= period {
      since_opening -= period
      period = 48_000.0 / @hz * (1.0 + @jitter * rng.normal())
      strength = 1.0 + @shimmer * rng.normal()
    }
  }

  for i, hz in @vowel.formants { resonate(edit sound, hz, formant_widths[i]) }
  gain = 3000.0 / (sound.sum(each => each * each) / F64(size)).sqrt()
  sound.map(each => i16((gain * each).round().to_int() else panic("too loud")))
}

// Rosenberg's pulse. The folds open slowly, snap shut, and stay shut for the rest of the period.
fn puff(phase: F64) -> F64 {
  if phase < 0.4 { return 0.5 - 0.5 * (pi * phase / 0.4).cos() }
  if phase < 0.56 { (pi * (phase - 0.4) / 0.32).cos() } else { 0.0 }
}

fn resonate(edit sound: [F64], hz: F64, width_hz: F64) {
  decay = (-pi * width_hz / 48_000.0).exp()
  feedback = 2.0 * decay * (tau * hz / 48_000.0).cos()
  var last = 0.0, before_last = 0.0
  for edit sample in sound {
    sample += feedback * last - decay * decay * before_last
    before_last = last
    last = sample
  }
}
