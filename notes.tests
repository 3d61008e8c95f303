// The verdicts that a new listener gives on whole notes.

import ./choirpitch { Settings, Tracker, Verdict }
import ./helpers {
  a4, alto, at, block_size, blocks_in_ending, blocks_in_entry, blocks_in_second, blocks_to_settle,
  size_for_drift, verdict_on,
}
import ./tones { Tone, gliding, recorded, scoop, second, sine, tone, zeros }

// Its loudness swings with its pitch.
fn soft_vibrato(hz: F64) -> List<i16> {
  sound = Tone { harmonics: [570.0, 285.0] }.sound(4 * second, i => 100.0 * sine(hz, i))
  recorded(List.filled_by(sound.size, i => sound[i] * (1.0 + 0.25 * sine(hz, i))))
}

// It's in tune for this many samples, and then falls by 300 cents over 0.2 seconds.
fn falling_away(size: Size) -> List<i16> {
  gliding(size + 9600, i => min(-300.0 * F64(i - size) / 9600.0, 0.0))
}

// **Steady notes.**

test "a steady note is in tune, flat, sharp or wrong" {
  expect verdict_on(tone(-10)) == :in_tune(at(-10))
  expect verdict_on(tone(10)) == :in_tune(at(10))
  expect verdict_on(tone(-11)) == :flat(at(-11))
  expect verdict_on(tone(11)) == :sharp(at(11))
  expect verdict_on(tone(-75)) == :flat(at(-75))
  expect verdict_on(tone(-76)) == :wrong_note(at(-76))
  expect verdict_on(tone(-1200)) == :wrong_note(at(-1200))
}

test "a singer with no center gets a reason" {
  expect verdict_on([]) == :resting
  expect verdict_on(zeros(second)) == :resting
  expect verdict_on(tone(1200)) == :no_pitch_in_range
  expect verdict_on(gliding(second, i => F64(i / 3840 % 2 * 500))) == :unclear
}

test "silence around a note doesn't count against it" {
  expect verdict_on(zeros(3 * second) + tone(-24) + zeros(3 * second)) == :flat(at(-24))
}

test "a note's times go by the singer's own blocks, at another sample rate and tuning" {
  bass = Settings { sample_rate: 44_100, lowest_hz: 65, highest_hz: 350, a4_hz: 415 }
  size = Tracker.new(bass).min_block_size()
  expect size == 1448

  // The A that's two octaves down is note 45.
  samples = recorded(Tone { hz: 415.0 / 4.0, sample_rate: 44_100 }.sound(80 * size, _ => -24.0))
  expect verdict_on(samples[..21 * size], 45, bass) == :too_short
  expect verdict_on(samples[..22 * size], 45, bass) == :flat(at(-24))
  expect verdict_on(samples[..79 * size], 45, bass) == :flat(at(-24))
  expect verdict_on(samples, 45, bass) == :flat(at(-24, 0))
}

// **Entries, slips and endings.**

test "a scoop doesn't make a note flat" { expect verdict_on(scoop()) == :in_tune(at(0)) }

test "a slip of an octave doesn't move the center" {
  slip = gliding(2 * second, i => if second <= i < 62_400 { -1220.0 } else { -20.0 })
  expect verdict_on(slip) == :flat(at(-20))
}

test "moving to the next note a moment early doesn't hide a flat one" {
  expect verdict_on(gliding(72_000, i => if i < 64_800 { -24.0 } else { 176.0 })) == :flat(at(-24))
}

test "falling away doesn't make a note flat, or give it a drift" {
  expect verdict_on(falling_away(110_400)) == :in_tune(at(0))
  expect verdict_on(falling_away(182_400)) == :in_tune(at(0, 0))
}

test "a note has an ending once it has a second of held pitches" {
  size = (blocks_to_settle + blocks_in_entry + blocks_in_second) * block_size
  samples = gliding(size, i => if i < size - blocks_in_ending * block_size { 0.0 } else { 100.0 })
  expect verdict_on(samples[..size - block_size]) == :sharp(at(19))
  expect verdict_on(samples) == :in_tune(at(0))
}

test "a drift needs two seconds besides the ending" {
  expect verdict_on(tone(-24, size_for_drift - block_size)) == :flat(at(-24))
  expect verdict_on(tone(-24, size_for_drift)) == :flat(at(-24, 0))
}

// **Vibratos and breaks.**

test "a vibrato that dips under the gate isn't called out of tune" {
  (hz, gate) = each((5.5, 350), (4.5, 352))
  expect verdict_on(soft_vibrato(hz), settings: Settings { ..alto, gate }) is :in_tune(_) | :unclear
}

test "a vibrato that seldom dips under the gate is still in tune" {
  expect verdict_on(soft_vibrato(5.5), settings: Settings { ..alto, gate: 332 }) is :in_tune(_)
}

test "a vibrato that just crosses an end of the range isn't called out of tune" {
  (target, cents) = each((77, 128.0), (52, 54.0))
  samples = gliding(4 * second, i => 100.0 * F64(target - a4) + cents * sine(5.5, i))
  expect verdict_on(samples, target) is :in_tune(_) | :unclear
}

test "a steady note with a few short breaks keeps its center" {
  var samples = tone(-24, 4 * second)
  for start in [second, 2 * second, 3 * second] { samples[start..start + 4800].fill(0) }
  expect verdict_on(samples) == :flat(at(-24, 0))
}

test "a break makes a note unclear if it's short and its vibrato is wide" {
  (cents_each_way, seconds, verdict) =
    each((100.0, 2, Verdict.unclear), (100.0, 4, :flat(at(-24, -7))), (30.0, 2, :flat(at(-24))))
  var samples = gliding(seconds * second, i => -24.0 + cents_each_way * sine(5.5, i))
  samples[second..62_400].fill(0)
  expect verdict_on(samples) == verdict
}
