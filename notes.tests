// The verdicts that a new listener gives on whole notes.

import ./choirpitch { Settings, Tracker, Verdict }
import ./helpers { at, verdict_on }
import ./tones { Tone, gliding, recorded, second, sine }

test "a break makes a note unclear if it's short and its vibrato is wide" {
  (cents_each_way, seconds, verdict) =
    each((100.0, 2, Verdict.unclear), (100.0, 4, :flat(at(-24, -7))), (30.0, 2, :flat(at(-24))))
  var samples = gliding(seconds * second, i => -24.0 + cents_each_way * sine(5.5, i))
  samples[second..62_400].fill(0)
  expect verdict_on(samples) == verdict
}

test "a note's times go by the singer's own blocks, at another sample rate and tuning" {
  bass = Settings { sample_rate: 44_100, lowest_hz: 65, highest_hz: 350, a4_hz: 415 }
  size = Tracker.new(bass).min_block_size()
  expect size == 1448

  // The A that's two octaves down is note 45.
  samples = recorded(Tone { hz: 415.0 / 4.0, sample_rate: 44_100 }.sound(80 * size, _ => -24.0))
  expect verdict_on(samples[..21 * size], 45, bass) == :too_short
  expect verdict_on(samples[..22 * size], 45, bass) == :flat(at(-24))
  expect verdict_on(samples[..79 * size], 45, bass) == :flat(at(-24))
  expect verdict_on(samples, 45, bass) == :flat(at(-24, 0))
}
