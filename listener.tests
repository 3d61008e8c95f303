// A listener's calls. notes.tests has the verdicts on whole notes, and sound_check.tests has the
// level and the gate.

import random
import ./helpers { a4, alto, at, block_size, hear_note, size_for_drift }
import ./model
import ./tones { gliding, scoop, second, tone }
import ./tracker { Hz }
import ./voices { Voice, detuned }

fn sag() -> List<i16> {
  gliding(3 * second, i => if i < 72_000 { 0.0 } else { -30.0 })
}

// Its blocks are short, so that many notes can be tried.
const small = Settings { sample_rate: 9600, lowest_hz: 200, highest_hz: 400 }

// Returns up to five seconds of rests, breaths and tones. Some of those are out of range.
fn wandering(edit rng: random.Rng) -> List<i16> {
  var samples = List<i16>()
  for _ in 0..rng.between(1, 7) {
    spread = [30.0, 30.0, 200.0, 1600.0][rng.below(4)]
    (level, breath) = [(0.0, 0.0), (0.0, 900.0)].get(rng.below(8)) else (3000.0, 100.0)
    hz = detuned(293.66, spread * (rng.float() - 0.5))
    voice = Voice { hz, level, breath, vibrato_cents: 40.0 * rng.float(), sample_rate: 9600 }
    samples.append(voice.sing(rng.below(8000), rng.below(1000)))
  }

  samples
}

fn rounded(cents: F64) -> Cents { cents.round().to_int() else panic("no cents") }

// Returns what a new tracker makes of each whole block.
fn sounds_in(samples: [i16], target: Int, size: Size, gate: Level = small.gate) -> List<Sound> {
  var tracker = Tracker.new(Settings { ..small, gate }), sounds = List<Sound>()
  for block in samples[..samples.size / size * size].chunks(size) {
    // A report leaves out the estimate that it withholds, so a copy of the tracker is asked for
    // that.
    var twin = copy tracker
    match tracker.analyse(block, target) {
      :silent => sounds.push(:silent)
      :unvoiced => sounds.push(:unvoiced)
      :settling => {
        :settling(withheld) = twin.take_reading(block, target) else panic("the two disagree")
        sounds.push(:settling(rounded(withheld.cents)))
      }
      :sung(pitch) => sounds.push(:sung(rounded(pitch.cents)))
    }
  }

  sounds
}

// **Hearing a note.**

test "a wider tolerance lets a flatter note be in tune" {
  var listener = Listener.new(alto, 25)
  hear_note(edit listener, tone(-24))
  expect listener.verdict() == :in_tune(at(-24))
}

test "a sag shows as a drift, however the note is split and whenever it's asked for" {
  size = each(1, 128, 4096, 3 * second)
  var listener = Listener.new(alto)
  listener.start_note(a4)
  for piece in sag().chunks(size) {
    listener.hear(piece)
    listener.hear([])
    _ = listener.verdict()
  }

  expect listener.verdict() == :flat(at(-16, -30))
}

test "a note is too short until its last block is whole" {
  samples = tone(0, (7 * second / 10).round_up(block_size))
  var listener = Listener.new(alto)
  hear_note(edit listener, samples[..samples.size - 1])
  expect listener.verdict() == :too_short
  listener.hear(samples[samples.size - 1..])
  expect listener.verdict() == :in_tune(at(0))
}

test "a repeated note has to settle again, and gets none of the last one's samples" {
  samples = tone(0, size_for_drift)
  var listener = Listener.new(alto)
  hear_note(edit listener, samples[..20 * block_size - 1])
  hear_note(edit listener, samples[..samples.size - 1])
  expect listener.verdict() == :in_tune(at(0))
  listener.hear(samples[samples.size - 1..])
  expect listener.verdict() == :in_tune(at(0, 0))
}

test "there's room for both ends of any range, in any tuning and from any target" (
  one: Hz,
  other: Hz,
  a4_hz: Hz,
) {
  settings = Settings { ..alto, lowest_hz: min(one, other), highest_hz: max(one, other), a4_hz }
  for target in 0..128 {
    for hz in [one, other] {
      cents = whole(cents_above(F64(hz), target, a4_hz))
      expect 0 <= cents - bottom_of_range(settings, target) < width_of_range(settings)
    }
  }
}

// **Refusals.**

test "samples and verdicts are refused before any note" {
  var listener = Listener.new(alto)
  expect listener.start_note(-1) fails :not_a_note(-1)
  expect listener.hear(each(tone(0), [])) fails :no_note_started
  expect listener.verdict() fails :no_note_started
  listener.start_note(each(0, 127))
  expect listener.verdict() == :resting
}

test "a bad target changes nothing, and a good one forgets the last note" {
  var listener = Listener.new(alto)
  hear_note(edit listener, sag())
  expect listener.start_note(128) fails :not_a_note(128)
  expect listener.verdict() == :flat(at(-16, -30))
  listener.start_note(a4)
  expect listener.verdict() == :resting
  listener.hear(scoop())
  expect listener.verdict() == :in_tune(at(0))
}

test "a listener's settings are refused as a tracker's are, and a refusal says what's wrong" {
  expect Listener.new(Settings { ..alto, lowest_hz: 750 }) fails :empty_range
  expect "{BadCall.not_a_note(128)}" == "128 isn't a MIDI note, from 0 to 127"
  expect "{BadCall.no_note_started}" == "no note has been started"
  expect "{BadCall.not_a_gate(-1)}" == "-1 isn't a gate, from 0 to 32768"
}

// **Random notes.**

test "each of a listener's notes gets the model's level, and its verdict on a tracker's reports" {
  var rng = random.new(each(0..20))
  tolerance = rng.between(1, 50)
  size = Tracker.new(small).min_block_size()
  var listener = Listener.new(small, tolerance)
  for _ in 0..3 {
    target = [62, 62, 62, 50][rng.below(4)]
    samples = wandering(edit rng)
    listener.start_note(target)
    for piece in samples.chunks(rng.between(1, 500)) { listener.hear(piece) }
    sounds = sounds_in(samples, target, size)
    expect listener.verdict() == model.verdict_on(sounds, 9600, size, tolerance)
    expect listener.level() == model.level_of(samples, size)
  }
}

test "a note gets the model's verdict by the last gate that was set before its first block" {
  var rng = random.new(each(0..20))
  size = Tracker.new(small).min_block_size()
  var listener = Listener.new(small), latest_gate = small.gate
  for _ in 0..3 {
    samples = wandering(edit rng)
    listener.start_note(62)
    var gate = latest_gate, heard = 0
    for piece in samples.chunks(rng.between(1, 2 * size)) {
      if rng.below(2) == 0 {
        // These let through rests, breaths, tones and just the louder blocks of tones.
        latest_gate = [0, 100, 1500, 3000][rng.below(4)]
        listener.set_gate(latest_gate)
        if heard < size { gate = latest_gate }
      }

      listener.hear(piece)
      heard += piece.size
    }

    sounds = sounds_in(samples, 62, size, gate)
    expect listener.verdict() == model.verdict_on(sounds, 9600, size, default_tolerance)
    expect listener.level() == model.level_of(samples, size)
  }
}

test "a note rests with a gate just over its level, and not with one at its level" {
  var rng = random.new(each(0..20))
  samples = wandering(edit rng)
  has_block = samples.size >= Tracker.new(small).min_block_size()
  var listener = Listener.new(small)
  hear_note(edit listener, samples)
  loudest = listener.level()
  listener.set_gate(loudest + 1)
  hear_note(edit listener, samples)
  expect listener.verdict() == :resting
  listener.set_gate(loudest)
  hear_note(edit listener, samples)
  expect (listener.verdict() != :resting) == has_block
}
