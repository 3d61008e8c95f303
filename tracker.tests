import math { tau }
import random
import ./voices { Entry, Throat, Timbre, Voice, Vowel, detuned }

const bass = Settings { sample_rate: 48_000, lowest_hz: 65, highest_hz: 400 }
const alto = Settings { sample_rate: 48_000, lowest_hz: 160, highest_hz: 750 }
const soprano = Settings { sample_rate: 48_000, lowest_hz: 230, highest_hz: 1150 }
const block_size = 1024
const a3 = 57

// Returns a new tracker's report on each whole block.
fn track(
  samples: [i16],
  target: Int = a3,
  settings: Settings = alto,
  size: Size = block_size,
) -> List<Report> {
  var tracker = Tracker.new(settings), reports = List<Report>()
  for block in samples[..samples.size / size * size].chunks(size) {
    reports.push(tracker.analyse(block, target))
  }

  reports
}

// Returns the report at the end of a short held note.
fn held(voice: Voice, target: Int = a3, settings: Settings = alto) -> Report {
  track(voice.sing(6 * block_size), target, settings).last() else panic("there are six blocks")
}

fn is_near(report: Report, cents: F64, tolerance: F64 = 0.5) -> Bool {
  report is :sung(pitch) and (pitch.cents - cents).abs() <= tolerance
}

test "flat is negative, and sharp is positive" {
  cents = each(-45.0, -7.0, 0.0, 12.0)
  expect is_near(held(Voice { hz: detuned(220.0, cents) }), cents)
}

test "a report has the period and the frequency" {
  :sung(pitch) = held(Voice { hz: 261.626 }, target: 60) else panic("middle C wasn't heard")
  expect (pitch.period - 183.468).abs() < 0.01
  expect (pitch.hz - 261.626).abs() < 0.01
  expect pitch.cents.abs() < 0.1
}

test "a singer in the wrong octave is reported there" {
  expect is_near(held(Voice { hz: 440.0 }), 1200.0)
  expect is_near(held(Voice { hz: 220.0 }, target: 69), -1200.0)
}

test "cents follow the choir's tuning and the sample rate" {
  baroque = Settings { ..alto, sample_rate: 44_100, a4_hz: 415 }
  expect is_near(held(Voice { hz: 207.5, sample_rate: 44_100 }, settings: baroque), 0.0)
}

test "the notes of a published table are in tune" {
  (note, hz) = each((21, 27.5), (40, 82.4069), (60, 261.6256), (81, 880.0), (127, 12_543.854))
  expect cents_above(hz, note, 440).abs() < 0.001
}

test "every note is 100 cents above the last, in any tuning" (a4_hz: Hz, sung_hz: Hz) {
  expect cents_above(F64(a4_hz), 69, a4_hz) == 0.0
  for note in 0..127 {
    step = cents_above(F64(sung_hz), note, a4_hz) - cents_above(F64(sung_hz), note + 1, a4_hz)
    expect (step - 100.0).abs() < 1e-9
  }
}

test "a perfect tone is silent below the gate, and heard above it" {
  expect held(Voice { hz: 220.0, level: 90.0 }) == :silent
  expect is_near(held(Voice { hz: 220.0, level: 110.0 }), 0.0)
}

test "breath is unvoiced" {
  expect held(Voice { hz: 220.0, level: 0.0, breath: 2000.0 }) == :unvoiced
}

test "a clipped voice keeps its pitch" {
  expect is_near(held(Voice { hz: 220.0, level: 60_000.0 }), 0.0)
}

test "both ends of the range are heard" {
  hz = each(160.1, 749.9)
  expect held(Voice { hz }) is :sung(pitch) and (pitch.hz - hz).abs() < 0.05
}

test "a note outside the range is unvoiced, and isn't moved into it" {
  expect held(Voice { hz: each(110.0, 159.5, 751.0, 880.0, 1500.0) }) == :unvoiced
}

test "settings that can't work are refused" {
  expect Tracker.new(Settings { ..alto, lowest_hz: 750 }) fails :empty_range
  expect Tracker.new(Settings { ..alto, sample_rate: 17_999 }) fails :sample_rate_too_low(18_000)
  expect Tracker.new(Settings { ..alto, sample_rate: 18_000 }).min_block_size() == 246
}

test "a refusal says what's wrong" {
  expect "{BadSettings.empty_range}" == "the voice's lowest frequency has to be below its highest"
  expect "{BadSettings.sample_rate_too_low(18_000)}"
    == "this voice needs a sample rate of at least 18000"
  expect "{BadBlock.too_few_samples(642)}" == "this voice needs blocks of at least 642 samples"
  expect "{BadBlock.too_many_samples}" == "a block can have at most 1073741824 samples"
  expect "{BadBlock.not_a_note(128)}" == "128 isn't a MIDI note, from 0 to 127"
}

test "the smallest block is enough to hear both ends of any range, at any usual sample rate" {
  (lowest_hz, highest_hz) = each((65, 330), (110, 520), (230, 660))
  sample_rate = each(16_000, 44_100, 96_000)
  settings = Settings { sample_rate, lowest_hz, highest_hz }
  size = Tracker.new(settings).min_block_size()
  hz = each(detuned(F64(lowest_hz), 5.0), detuned(F64(highest_hz), -5.0))
  reports = track(Voice { hz, sample_rate }.sing(sample_rate / 10 + 2 * size), a3, settings, size)
  expect cents_from(hz, reports[reports.size - 1]) is some(off) and off.abs() < 2.0
}

test "a block has to be long enough, and its target has to be a note" {
  var tracker = Tracker.new(alto)
  quiet = List.filled(642, i16(0))
  expect tracker.min_block_size() == 642
  expect tracker.analyse([], a3) fails :too_few_samples(642)
  expect tracker.analyse(quiet[1..], a3) fails :too_few_samples(642)
  expect tracker.analyse(quiet, -1) fails :not_a_note(-1)
  expect tracker.analyse(quiet, 128) fails :not_a_note(128)
  expect tracker.analyse(quiet, each(0, 127)) == :silent
}

// Spells each report by one character, with `#` for a pitch.
fn spelled(reports: [Report]) -> Text {
  var text = ""
  for report in reports {
    text.add(match report {
      :silent => "_"
      :unvoiced => "h"
      :settling => "."
      :sung(_) => "#"
    })
  }

  text
}

fn tone(hz: F64, blocks: Size) -> List<i16> { Voice { hz }.sing(blocks * block_size) }

test "a pitch is held back for a tenth of a second, after a rest or a breath too" {
  rest = List.filled(block_size, i16(0))
  breath = Voice { hz: 220.0, level: 0.0, breath: 2000.0 }.sing(block_size)
  samples = tone(220.0, 7) + rest + tone(220.0, 6) + breath + tone(220.0, 6)
  expect spelled(track(samples)) == ".....##_.....#h.....#"
}

test "one block is never enough, however long it is" {
  var tracker = Tracker.new(alto)
  expect tracker.analyse(tone(220.0, 10), a3) == :settling
  expect is_near(tracker.analyse(tone(220.0, 10), a3), 0.0)
}

test "a moment in another octave is never reported" {
  expect spelled(track(tone(440.0, 4) + tone(220.0, 6))) == ".........#"
  expect spelled(track(tone(220.0, 6) + tone(440.0, 1) + tone(220.0, 6))) == ".....#......#"
}

test "a new target has to settle, even a semitone away" {
  var tracker = Tracker.new(alto)
  _ = tracker.analyse(tone(220.0, 1), a3)
  expect is_near(tracker.analyse(tone(220.0, 5), a3), 0.0)
  expect tracker.analyse(tone(220.0, 1), a3 + 1) == :settling
  expect is_near(tracker.analyse(tone(220.0, 5), a3 + 1), -100.0)
}

test "a refused block doesn't interrupt a note" {
  var tracker = Tracker.new(alto)
  _ = tracker.analyse(tone(220.0, 1), a3)
  expect tracker.analyse([], a3) fails :too_few_samples(_)
  expect tracker.analyse(tone(220.0, 1), 128) fails :not_a_note(_)
  expect is_near(tracker.analyse(tone(220.0, 5), a3), 0.0)
}

test "a wide vibrato is reported without gaps, and averages to its center" {
  voice = Voice { hz: detuned(220.0, -15.0), vibrato_cents: 90.0 }
  reports = track(voice.sing(39 * block_size))  // Four cycles of it follow the settling.
  cents = reports.filter_map(report => if report is :sung(pitch) { pitch.cents } else { none })
  expect cents.size == 34
  expect (cents.sum() / 34.0 + 15.0).abs() < 2.0
}

test "a vibrato that spans over a whole tone is reported without gaps, and averages to its center" {
  voice = Voice { hz: detuned(220.0, -15.0), vibrato_cents: each(105.0, 120.0, 150.0) }
  reports = track(voice.sing(62 * 642), size: 642)  // Four cycles of it follow the settling.
  cents = reports.filter_map(report => if report is :sung(pitch) { pitch.cents } else { none })
  expect (cents.sum() / F64(cents.size) + 15.0).abs() < 2.0
  expect cents.size == 54
}

test "a note that swells out of breath is only reported near its pitch" (
  seed: u16,
  timbre: Timbre,
) {
  var rng = random.new(seed)
  hz = detuned(220.0, 2000.0 * rng.float() - 400.0)
  level = 300.0 + 8000.0 * rng.float()
  attack = F64(rng.between(100, 8 * block_size))
  voice = Voice { hz, timbre, level }.sing(15 * block_size, seed)
  breath = Voice { hz, level: 0.0, breath: level / 2.0 }.sing(voice.size, seed)
  samples = List.filled_by(voice.size, i => {
    share = min(F64(i) / attack, 1.0)
    mixed = share * F64(voice[i]) + (1.0 - 0.8 * share) * F64(breath[i])
    i16(mixed.to_int_clamped(-32_768, 32_767))
  })

  reports = track(samples)
  cents = 1200.0 * (hz / 220.0).log2()
  expect reports.all(report => report is not :sung(_) or is_near(report, cents, 25.0))
  expect is_near(reports[14], cents, 10.0)
}

// Both are a little flat, and their breath is strongest halfway between their first two harmonics.
const alto_entry = Entry {
  hz: 345.0,
  resonance_hz: 520.0,
  seed: 2,
  swell_seconds: 0.6,
  final_breath: 150.0,
  seconds: 1.0,
}

const soprano_entry = Entry {
  hz: 518.0,
  resonance_hz: 800.0,
  seed: 1,
  swell_seconds: 1.0,
  final_breath: 150.0,
  seconds: 1.5,
}

// Returns the cents of each reported pitch that's further than `tolerance` from `cents`.
fn strays(reports: [Report], cents: F64, tolerance: F64) -> List<F64> {
  reports.filter_map(report => {
    :sung(pitch) = report else return none
    if is_near(report, cents, tolerance) { none } else { pitch.cents }
  })
}

test "an alto's breathy entry isn't put an octave down" {
  samples = alto_entry.sing()
  expect samples[..4] == [-10, -22, -46, -60]

  reports = track(samples, 65, size: 2048)
  expect strays(reports, -21.1, 25.0) == []
  expect reports[20..23].all(report => is_near(report, -21.1, 3.0))
}

test "an alto's breathy entry isn't put an octave down with any of 20 breaths, in 3 block sizes" {
  size = each(642, 1024, 2048)
  reports = track(Entry { ..alto_entry, seed: u32(each(1..21)) }.sing(), 65, size: size)
  expect strays(reports, -21.1, 25.0) == []
  expect reports[40_800.ceil_div(size)..].all(report => report is :sung(_))  // From 0.85 seconds.
}

test "a soprano's slow, breathy entry isn't put an octave down" {
  reports = track(soprano_entry.sing(), 72, soprano)
  expect strays(reports, -17.5, 25.0) == []
  expect reports[59..70].all(report => report is :sung(_))
}

test "a soprano who stays breathy isn't put an octave down" {
  entry = Entry { ..soprano_entry, swell_seconds: 0.3, final_breath: 900.0, seconds: 1.0 }
  expect strays(track(entry.sing(), 72, soprano, 2048), -17.5, 50.0) == []
}

test "an alto who stays breathy, but whose octave is plain, doesn't wait" {
  entry = Entry {
    hz: 435.0,
    resonance_hz: 850.0,
    seed: 1,
    swell_seconds: 0.3,
    final_breath: 900.0,
    seconds: 1.0,
  }

  reports = track(entry.sing(), 69, size: 2048)
  expect reports[5..23].all(report => is_near(report, -19.8, 50.0))
}

test "a breathy entry that really is an octave down is reported there" {
  reports = track(Entry { ..alto_entry, hz: 172.5 }.sing(), 65, size: 2048)
  expect reports[12..23].all(report => is_near(report, -1221.1, 5.0))
}

test "a strong second harmonic with no breath doesn't wait" {
  reports = track(List.filled_by(48_000, i => {
    phase = tau * 217.0 * F64(i) / 48_000.0
    sample = 950.0 * phase.sin() + 3800.0 * (2.0 * phase).sin()
    i16(sample.round().to_int() else panic("too loud"))
  }))

  expect spelled(reports[..5]) == "....."
  expect reports[5..].all(report => is_near(report, -23.8, 1.0))
}

// Any note of a tenor's, an alto's or a soprano's, with breath that's strongest anywhere from an
// octave below it to its third harmonic. The seeds are fixed, since noise can always mimic a tone
// for a moment. LIMITS.md says how often that happens.
test "whatever the color of the breath, an entry is reported in its own octave or not at all" {
  var rng = random.new(each(0..150))
  tenor = Settings { ..alto, lowest_hz: 110, highest_hz: 520 }
  settings = [tenor, alto, soprano][rng.below(3)]
  size = [Tracker.new(settings).min_block_size(), 1024, 2048, 4096][rng.below(4)]
  hz = detuned(F64(settings.lowest_hz), 100.0 + 2400.0 * rng.float())
  swell_seconds = 0.1 + 0.9 * rng.float()
  has_cleared = rng.below(2) == 0
  entry = Entry {
    hz,
    resonance_hz: hz * (0.5 + 2.5 * rng.float()),
    seed: u32(rng.below(1 << 32)),
    swell_seconds,
    final_breath: if has_cleared { 150.0 } else { 150.0 + 1050.0 * rng.float() },
    seconds: swell_seconds + 0.35,
  }

  reports = track(entry.sing(), rng.between(40, 90), settings, size)
  cents = reports.map(report => cents_from(hz, report))

  // Breath scatters an estimate, but a wrong period is at least a fifth away.
  expect cents.all(off => (off else 0.0).abs() < 350.0)
  if has_cleared {
    expect cents[cents.size - 1] is some(off) and off.abs() < 25.0
  }
}

fn cents_from(hz: F64, report: Report) -> F64? {
  :sung(pitch) = report else return none
  1200.0 * (pitch.hz / hz).log2()
}

test "breath doesn't move a note into the range, or down to a third of its pitch" {
  (hz, resonance_hz, settings) = each((800.0, 1200.0, alto), (780.0, 1040.0, soprano))
  entry = Entry { ..alto_entry, hz, resonance_hz, seed: u32(each(1..4)), final_breath: 900.0 }
  reports = track(entry.sing(), 79, settings, 2048)
  expect reports.all(report => (cents_from(hz, report) else 0.0).abs() < 50.0)
}

test "a weak fundamental gets no pitch under a vowel's breath, until that clears" {
  entry = Entry { ..alto_entry, hz: 217.0, first_harmonic: 950.0, second_harmonic: 3800.0 }
  expect track(Entry { ..entry, final_breath: 900.0 }.sing()).all(report => report is not :sung(_))

  reports = track(entry.sing())
  expect strays(reports, -23.8, 10.0) == []
  expect reports[33..].all(report => report is :sung(_))  // From 0.7 seconds.
}

test "a puff of breath in a held note only hides it until a twentieth of a second has followed" {
  held_note = Entry {
    ..alto_entry,
    hz: 217.0,
    swell_seconds: 0.001,
    final_breath: 0.0,
    first_harmonic: 950.0,
    second_harmonic: 3800.0,
  }

  clear = held_note.sing()
  breathy = Entry { ..held_note, final_breath: 600.0 }.sing()
  samples =
    List.filled_by(13 * block_size, i => if i / block_size == 7 { breathy[i] } else { clear[i] })
  expect spelled(track(samples)) == ".....##...###"
}

// Refusing every doubtful sound would pass the tests above, so these have to be heard on time.
test "a voice whose octave is plain doesn't wait, despite a vibrato or a hiss" {
  hz = each(170.0, 311.0, 700.0)
  timbre = each(Timbre.all)
  voice = each(Voice { hz, timbre, vibrato_cents: 60.0 }, Voice { hz, timbre, breath: 600.0 })
  expect spelled(track(voice.sing(12 * block_size))) == ".....#######"
}

test "a clean voice doesn't wait at the lowest sample rate" {
  voice = Voice { hz: each(690.0, 720.0, 735.0), timbre: each(Timbre.all), sample_rate: 18_000 }
  settings = Settings { ..alto, sample_rate: 18_000 }
  expect spelled(track(voice.sing(4 * block_size), a3, settings)) == "..##"
}

// Returns how many cents from the sung pitch each of 14 blocks is reported.
fn heard_from(throat: Throat, settings: Settings, seed: Int = 0) -> List<F64?> {
  track(throat.sing(14 * 2048, seed), a3, settings, 2048)
    .map(report => cents_from(throat.hz, report))
}

test "a voice whose periods differ a little is reported steadily, and averages to its pitch" {
  (hz, settings) = each((73.0, bass), (131.0, bass), (196.0, alto), (392.0, alto), (784.0, soprano))
  throat = Throat { hz, vowel: each(Vowel.all), jitter: 0.005, shimmer: 0.03 }
  cents = heard_from(throat, settings)[4..].filter_map(off => off)
  expect cents.size == 10
  expect cents.all(off => off.abs() < 25.0)
  expect (cents.sum() / 10.0).abs() < 5.0
}

test "a rough voice is reported in its own octave or not at all" {
  var rng = random.new(each(0..40))
  settings = [bass, alto, soprano][rng.below(3)]
  hz = detuned(F64(settings.lowest_hz), 100.0 + 2400.0 * rng.float())
  throat = Throat { hz, vowel: Vowel.all[rng.below(5)], jitter: 0.02, shimmer: 0.08 }
  expect heard_from(throat, settings, rng.below(1000)).all(off => (off else 0.0).abs() < 100.0)
}

// This is a limit that LIMITS.md gives. Uneven puffs ring the vowel's first resonance, which here
// is about an octave below the note, just as breath would.
test "a voice that's far above its vowel's first resonance gets no pitch while its puffs are uneven" {
  throat = Throat { hz: 662.0, vowel: :ee, jitter: 0.005, shimmer: 0.08 }
  expect heard_from(throat, soprano).all(off => off is none)
  expect heard_from(Throat { ..throat, shimmer: 0.03 }, soprano)[4..].all(off => off is not none)
}

// Returns the last report on a voice, with another that's this many decibels below it.
fn held_with(voice: Voice, other: Voice, decibels: F64) -> Report {
  near = voice.sing(6 * block_size)
  far = Voice { ..other, level: voice.level / F64(10).pow(decibels / 20.0) }.sing(near.size)
  track(List.filled_by(near.size, i => near[i] + far[i]))[5]
}

// The next three are limits that LIMITS.md gives. The first two are one threshold, from each side.
test "a neighbor's note in the microphone is ignored if it's faint, and else can lower the octave" {
  neighbor = Voice { hz: each(220.0, 660.0) }
  expect is_near(held_with(Voice { hz: 440.0 }, neighbor, 20.0), 1200.0, 10.0)
  expect is_near(held_with(Voice { hz: 440.0 }, neighbor, 15.0), 0.0, 10.0)
}

test "a fundamental that's far below its second harmonic is ignored, even with no breath" {
  second = Voice { hz: 440.0, timbre: :pure }
  fundamental = Voice { hz: 220.0, timbre: :pure }
  expect is_near(held_with(second, fundamental, 15.0), 0.0)
  expect is_near(held_with(second, fundamental, 20.0), 1200.0, 10.0)
}

test "a strong second harmonic is heard an octave up from just over a semitone below the range" {
  expect held(Voice { hz: detuned(160.0, -100.0), timbre: :strong_second }) == :unvoiced
  hz = detuned(160.0, -150.0)
  expect cents_from(hz, held(Voice { hz, timbre: :strong_second })) is some(off)
    and (off - 1200.0).abs() < 50.0
}

test "any samples at all get a report that's in range" (pattern: [i16], first: i16, stretch: u8) {
  wave = [first] + pattern
  samples = List.filled_by(6 * block_size, i => wave[i / (1 + stretch % 64) % wave.size])
  for report in track(samples) {
    if report is :sung(pitch) {
      expect 64.0 <= pitch.period <= 300.0 and pitch.cents.is_finite()
    }
  }
}
