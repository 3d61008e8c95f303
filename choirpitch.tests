import ./voices { Voice, detuned }

const alto = Settings { sample_rate: 48_000, lowest_hz: 160, highest_hz: 750 }
const block_size = 1024
const a3 = 57

// Returns a new tracker's report on each block.
fn track(samples: [i16], target: Int = a3, settings: Settings = alto) -> List<Report> {
  var tracker = Tracker.new(settings), reports = List<Report>()
  for block in samples.chunks(block_size) { reports.push(tracker.analyse(block, target)) }
  reports
}

// Returns the report at the end of a short held note.
fn held(voice: Voice, target: Int = a3, settings: Settings = alto) -> Report {
  track(voice.sing(6 * block_size), target, settings).last() else panic("there are six blocks")
}

fn is_near(report: Report, cents: F64, tolerance: F64 = 0.5) -> Bool {
  report is :sung(pitch) and (pitch.cents - cents).abs() <= tolerance
}

test "flat is negative, and sharp is positive" {
  cents = each(-45.0, -7.0, 0.0, 12.0)
  expect is_near(held(Voice { hz: detuned(220.0, cents) }), cents)
}

test "a report has the period and the frequency" {
  :sung(pitch) = held(Voice { hz: 261.626 }, target: 60) else panic("middle C wasn't heard")
  expect (pitch.period - 183.468).abs() < 0.01
  expect (pitch.hz - 261.626).abs() < 0.01
  expect pitch.cents.abs() < 0.1
}

test "a singer in the wrong octave is reported there" {
  expect is_near(held(Voice { hz: 440.0 }), 1200.0)
  expect is_near(held(Voice { hz: 220.0 }, target: 69), -1200.0)
}

test "cents follow the choir's tuning and the sample rate" {
  baroque = Settings { ..alto, sample_rate: 44_100, a4_hz: 415 }
  expect is_near(held(Voice { hz: 207.5, sample_rate: 44_100 }, settings: baroque), 0.0)
}

test "a perfect tone is silent below the gate, and heard above it" {
  expect held(Voice { hz: 220.0, level: 90.0 }) == :silent
  expect is_near(held(Voice { hz: 220.0, level: 110.0 }), 0.0)
}

test "breath is unvoiced" {
  expect held(Voice { hz: 220.0, level: 0.0, breath: 2000.0 }) == :unvoiced
}

test "a clipped voice keeps its pitch" {
  expect is_near(held(Voice { hz: 220.0, level: 60_000.0 }), 0.0)
}

test "both ends of the range are heard" {
  hz = each(160.1, 749.9)
  expect held(Voice { hz }) is :sung(pitch) and (pitch.hz - hz).abs() < 0.05
}

test "a note outside the range is unvoiced, and isn't moved into it" {
  expect held(Voice { hz: each(110.0, 159.5, 751.0, 880.0, 1500.0) }) == :unvoiced
}

test "settings that can't work are refused" {
  expect Tracker.new(Settings { ..alto, lowest_hz: 750 }) fails :empty_range
  expect Tracker.new(Settings { ..alto, sample_rate: 17_999 }) fails :sample_rate_too_low(18_000)
  expect Tracker.new(Settings { ..alto, sample_rate: 18_000 }).min_block_size() == 246
}

test "a block has to be long enough, and its target has to be a note" {
  var tracker = Tracker.new(alto)
  quiet = List.filled(642, i16(0))
  expect tracker.min_block_size() == 642
  expect tracker.analyse([], a3) fails :too_few_samples(642)
  expect tracker.analyse(quiet[1..], a3) fails :too_few_samples(642)
  expect tracker.analyse(quiet, -1) fails :not_a_note(-1)
  expect tracker.analyse(quiet, 128) fails :not_a_note(128)
  expect tracker.analyse(quiet, each(0, 127)) == :silent
}
