import ./difference
import ./voices { Timbre, Voice }

// Looks for periods of up to 700 samples, which is about 69 Hz at 48 kHz.
fn period_of(block: [i16]) -> F64? {
  var differences = List.filled(lags_needed(700), 0), curve = List.filled(lags_needed(700), 0.0)
  difference.fill(block, edit differences)
  estimate(differences, edit curve)
}

fn error_in_cents(voice: Voice, seed: Int = 0) -> F64 {
  period = period_of(voice.sing(2048, seed)) else panic("{voice} is unvoiced")
  1200.0 * (F64(voice.sample_rate) / period / voice.hz).log2()
}

test "a clean voice is placed within 2 cents, from a low bass to a high soprano" {
  voice = Voice { hz: each(69.0, 110.7, 261.6, 587.3, 1032.3, 1352.1), timbre: each(Timbre.all) }
  expect error_in_cents(voice).abs() < 2.0
}

test "a bright voice whose period falls between samples isn't put an octave down" {
  period = F64(shortest_reliable) + each(0.25, 0.5, 0.75, 1.5, 2.5)
  expect error_in_cents(Voice { hz: 48_000.0 / period, timbre: each(Timbre.all) }).abs() < 5.0
}

test "a breathy voice stays in its octave" {
  voice = Voice { hz: each(82.4, 196.0, 880.0), timbre: each(Timbre.all), breath: 1500.0 }
  expect error_in_cents(voice, each(0..2)).abs() < 60.0
}

test "breath doesn't make a voice seem sharp or flat on average" {
  voice = Voice { hz: 146.8, breath: 1000.0 }
  errors = List.filled_by(20, seed => error_in_cents(voice, seed))
  expect (errors.sum() / 20.0).abs() < 2.0
}

test "breath alone has no period" {
  expect period_of(Voice { hz: 220.0, level: 0.0, breath: 3000.0 }.sing(2048, each(0..5))) is none
}

test "a constant has no period, and nor has a note that's too low to see" {
  expect period_of(List.filled(2048, i16(500))) is none
  expect period_of(Voice { hz: 62.0 }.sing(2048)) is none
}

test "the shortest dip wins if it's nearly as deep as the deepest" {
  expect first_deep_dip([1.0, 1.0, 0.22, 1.0, 1.0, 0.18, 1.0])?.lag == 2
  expect first_deep_dip([1.0, 1.0, 0.10, 1.0, 1.0, 0.01, 1.0])?.lag == 5
  expect first_deep_dip([1.0, 1.0, 0.30, 1.0, 1.0, 0.26, 1.0]) is none
}

test "a ripple on the way down isn't a dip of its own" {
  expect first_deep_dip([1.0, 1.0, 0.13, 0.12, 0.13, 0.11, 0.10, 0.11, 1.0])?.lag == 6
}

test "a height that isn't a number can't stall the search" {
  expect first_deep_dip([1.0, 1.0, 0.0 / 0.0, 1.0, 1.0]) is none
}

test "an edge at the start of the window doesn't skew the period" {
  square_wave = List.filled_by(1500, i => if i % 680 < 340 { i16(-9000) } else { i16(9000) })
  expect period_of(square_wave) is some(period) and (period - 680.0).abs() < 0.2
}

// The claims on choosing a dip only cover curves whose floors are numbers.
test "a floor is a number, whatever the differences are" (differences: [u64], shift: u8) {
  var curve = List.filled(differences.size, 0.0)
  normalize(differences.map(each => Int(each >> (2 + shift % 62))), edit curve)
  for lag in 1..curve.size - 1 { expect floor_near(curve, lag) >= 0.0 }
}
