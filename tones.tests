// Tones of two harmonics whose pitch is given for each sample, for the tests of a listener.

import math { tau }
import ./voices { detuned }

// In samples.
pub const second = 48_000

pub data Tone {
  hz: F64 = 440.0,
  // The amplitudes of the first two.
  harmonics: [F64; 2] = [3800.0, 1900.0],
  sample_rate: Int = second,
}

// `cents_at` says how far each sample is above `hz`. The sound isn't rounded, so that it can be
// mixed with another.
pub fn Tone.sound(self, size: Size, cents_at: fn(Int) -> F64) -> List<F64> {
  var sound = List<F64>(), phase = 0.0
  for i in 0..size {
    sound.push(@harmonics[0] * phase.sin() + @harmonics[1] * (2.0 * phase).sin())
    phase += tau * detuned(@hz, cents_at(i)) / F64(@sample_rate)
  }

  sound
}

pub fn recorded(sound: [F64]) -> List<i16> {
  sound.map(sample => i16(sample.round().to_int() else panic("too loud")))
}

pub fn mixed(one: [F64], other: [F64]) -> List<i16> {
  recorded(List.filled_by(one.size, i => one[i] + other[i]))
}

// These two are the usual tone, at so many cents from A4. `amplitude` is its first harmonic's.
pub fn gliding(size: Size, cents_at: fn(Int) -> F64, amplitude: F64 = 3800.0) -> List<i16> {
  recorded(Tone { harmonics: [amplitude, amplitude / 2.0] }.sound(size, cents_at))
}

pub fn tone(cents: Int, size: Size = second, amplitude: F64 = 3800.0) -> List<i16> {
  gliding(size, _ => F64(cents), amplitude)
}

// It rises from 300 cents below to the note over 0.3 seconds, and lasts 1.2.
pub fn scoop() -> List<i16> {
  gliding(57_600, i => min(300.0 * F64(i) / 14_400.0 - 300.0, 0.0))
}

pub fn zeros(size: Size) -> List<i16> { List.filled(size, i16(0)) }

// The height of a sine wave at this sample, from -1 to 1.
pub fn sine(hz: F64, sample: Int) -> F64 { (tau * hz * F64(sample) / F64(second)).sin() }

pub fn hz_of(note: Int) -> F64 { detuned(440.0, 100.0 * F64(note - 69)) }
