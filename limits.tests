// Notes whose verdicts could mislead a director. LIMITS.md gives each of these, and README.md most,
// so mend those if an answer here changes.

import math { tau }
import ./choirpitch { Listener, Settings, Verdict }
import ./helpers { alto, at, block_size, blocks_in_ending, hear_note, verdict_on }
import ./tones { Tone, gliding, hz_of, mixed, recorded, second, sine, tone }
import ./voices { Voice, detuned }

test "a neighbor on another note can move a center, even after a sound check" {
  (cents, share, verdict) = each(
    (-24.0, 0.3, Verdict.in_tune(at(-6, 1))),
    (0.0, 0.3, :sharp(at(18, 1))),
    (0.0, 0.25, :sharp(at(12, 0))),
    (0.0, 0.1, :in_tune(at(2, 0))),
  )
  neighbor = Tone { hz: hz_of(72) }.sound(4 * second, _ => 0.0).map(sample => share * sample)
  both = mixed(Tone {}.sound(4 * second, _ => cents), neighbor)
  expect verdict_on(both) == verdict

  var listener = Listener.new(alto)
  hear_note(edit listener, recorded(neighbor))
  listener.set_gate(2 * listener.level())
  hear_note(edit listener, both)
  expect listener.verdict() == verdict
}

test "a hum that's below the gate can put a very soft note an octave up" {
  note = Tone { hz: hz_of(60), harmonics: [33.0, 165.0] }.sound(2 * second, _ => 0.0)
  hum = List.filled_by(2 * second, i => 60.0 * sine(120.0, i))
  expect verdict_on(recorded(note), 60) == :in_tune(at(0))
  expect verdict_on(recorded(hum), 60) == :resting
  expect verdict_on(mixed(note, hum), 60) == :wrong_note(at(1210))
}

test "a singer who leaves the bottom of the range is judged on the rest of the note" {
  sound = Tone { hz: hz_of(52) }.sound(4 * second, i => if i < 72_000 { 0.0 } else { -70.0 })
  roomy = Settings { ..alto, lowest_hz: 130, highest_hz: 1000 }
  expect verdict_on(recorded(sound), 52) == :in_tune(at(0))
  expect verdict_on(recorded(sound), 52, roomy) == :flat(at(-46, -70))
}

test "a singer who leaves the top of the range is judged on the rest of the note" {
  sound = Tone { hz: hz_of(78) }.sound(4 * second, i => if i < 72_000 { 0.0 } else { 40.0 })
  expect verdict_on(recorded(sound), 78) == :in_tune(at(0))
}

test "a slip can show as a huge drift" {
  samples = gliding(4 * second, i => if i < second { -1200.0 } else { 0.0 })
  expect verdict_on(samples) == :in_tune(at(0, 1200))
}

test "a neighbor before a note uses up its entry, unless the gate shuts them out" {
  scoop = gliding(72_000, i => min(200.0 * F64(i) / 14_400.0 - 200.0, 0.0))
  after_neighbor = tone(0, 19_200, 210.0) + scoop
  expect verdict_on(scoop) == :in_tune(at(0))
  expect verdict_on(after_neighbor) == :flat(at(-22))
  expect verdict_on(after_neighbor, settings: Settings { ..alto, gate: 332 }) == :in_tune(at(0))
}

test "noise before a note can leave it with no center" {
  hiss = Voice { hz: 440.0, level: 0.0, breath: 150.0 }.sing(2 * second)
  expect verdict_on(hiss + tone(-24)) == :no_pitch_in_range
}

test "a raised gate also shuts out the singer's own soft note" {
  (gate, verdict) = each((alto.gate, Verdict.flat(at(-24))), (332, :resting))
  var listener = Listener.new(Settings { ..alto, gate })
  hear_note(edit listener, tone(-24, amplitude: 380.0))
  expect listener.verdict() == verdict and listener.level() == 305
}

test "a wide vibrato can make a short note seem out of tune, and a long one seem to drift" {
  samples = gliding(231 * block_size, i => -100.0 * (tau * 5.5 * F64(i) / 48_000.0).cos())
  expect verdict_on(samples[..37_000]) == :flat(at(-12))
  expect verdict_on(samples) == :in_tune(at(0, 9))
}

test "errors on both sides of a note cancel out" {
  size = 2 * second + blocks_in_ending * block_size
  expect verdict_on(gliding(size, i => if i < 55_000 { -100.0 } else { 100.0 })) == :in_tune(at(0))
}

test "a slip of under half a note is left out if it's wide, and otherwise moves the center" {
  size = 2 * second + blocks_in_ending * block_size
  expect verdict_on(gliding(size, i => if i < 57_600 { 0.0 } else { -1200.0 })) == :in_tune(at(0))
  expect verdict_on(gliding(size, i => if i < 28_800 { -200.0 } else { 0.0 })) == :flat(at(-35))
}

test "a resting singer gets a neighbor's verdict, unless the gate is above that" {
  samples = Voice { hz: detuned(440.0, -24.0), level: 300.0 }.sing(second)
  expect verdict_on(samples) == :flat(at(-24))
  expect verdict_on(samples, settings: Settings { ..alto, gate: 400 }) == :resting
}
