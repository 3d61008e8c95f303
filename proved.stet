// Rules that take several calls to state. Each is proved for any tracker and any blocks, so nothing
// needs to call these.

import ./choirpitch { Listener, Settings, Tolerance, Tracker }
import ./level
import ./settling { Estimate, agree, samples_after }

pub data Block { samples: List<i16>, target: Int }

// An app can rely on a block of 2,048 samples, at up to 48 kHz and for any voice down to 50 Hz.
pub fn usual_block_is_accepted(settings: Settings, block: [i16], note: u8) {
  require settings.sample_rate <= 48_000, settings.lowest_hz >= 50, block.size == 2048, note <= 127

  claim if settings.are_workable() { succeeds }

  var tracker = Tracker.new(settings)
  _ = tracker.analyse(block, note)
}

// A new tracker's first block is never reported as a pitch.
pub fn first_block_is_held_back(settings: Settings, block: [i16], target: Int) -> Bool {
  claim if succeeds { result }

  var tracker = Tracker.new(settings)
  tracker.analyse(block, target) is not :sung(_)
}

// Nor is the first block after a rest or a breath, or the first with a new target.
pub fn onset_is_held_back(
  edit tracker: Tracker,
  first: [i16],
  first_target: Int,
  second: [i16],
  second_target: Int,
) -> Bool {
  claim if succeeds { result }

  before = tracker.analyse(first, first_target)
  after = tracker.analyse(second, second_target)
  is_onset = before is :silent | :unvoiced or first_target != second_target
  not (is_onset and after is :sung(_))
}

// Whatever follows an onset's first block, none of it gets a pitch until it's a tenth of a second
// long. That's for a new tracker, or one whose last block was silent or unvoiced.
pub fn onset_waits(
  settings: Settings,
  edit tracker: Tracker,
  onset: Block,
  later: [Block],
) -> Bool {
  proved require tracker.settings == settings and tracker.heard().size == 0

  claim if succeeds { result }

  _ = tracker.analyse(onset.samples, onset.target)
  var elapsed = 0
  for block in later {
    invariant tracker.settings == settings
    invariant tracker.heard().size == 0 or samples_after(tracker.heard(), 0) <= elapsed

    elapsed += block.samples.size
    if 10 * elapsed >= settings.sample_rate { break }
    if tracker.analyse(block.samples, block.target) is :sung(_) { return false }
  }

  true
}

// Nor does anything get a pitch in the twentieth of a second after a block in doubt.
pub fn doubt_waits(
  settings: Settings,
  edit tracker: Tracker,
  breathy: Block,
  later: [Block],
) -> Bool {
  proved require tracker.settings == settings
  proved require settings.estimate_of(breathy.samples, breathy.target) is some(estimate)
    and estimate.is_in_doubt

  claim if succeeds { result }

  first = tracker.analyse(breathy.samples, breathy.target)
  if first is :sung(_) { return false }
  var elapsed = 0
  spec var at = max(tracker.heard().size - 1, 0)
  for block in later {
    // The block in doubt is at `at`, unless the wait has started again since.
    invariant tracker.heard().size == 0
      or (0 <= at < tracker.heard().size
        and (at == 0 or tracker.heard()[at].is_in_doubt)
        and samples_after(tracker.heard(), at) <= elapsed)

    elapsed += block.samples.size
    if 20 * elapsed >= settings.sample_rate { break }
    report = tracker.analyse(block.samples, block.target)
    spec at = if tracker.heard().size <= 1 { 0 } else { at }
    prove tracker.heard().size == 0 or samples_after(tracker.heard(), at) <= elapsed
    if report is :sung(_) { return false }
  }

  true
}

// Nothing that a tracker has heard can leave it stuck. If a block is loud enough and has a period
// whose octave is plain, holding it for another tenth of a second gets a pitch.
pub fn held_note_is_reported(
  settings: Settings,
  edit tracker: Tracker,
  note: Block,
  estimate: Estimate,
) -> Bool {
  proved require tracker.settings == settings and not level.is_quiet(note.samples, settings.gate)
  proved require identical(settings.estimate_of(note.samples, note.target), estimate)
  proved require not estimate.is_in_doubt

  claim terminates
  claim if succeeds { result }

  proof settling.third_above_rises(estimate.hz, estimate.hz)
  var report = tracker.analyse(note.samples, note.target)
  var elapsed = 0
  spec first = tracker.heard().size - 1
  while 10 * elapsed < settings.sample_rate {
    invariant tracker.settings == settings and 0 <= first < tracker.heard().size
    invariant every other in tracker.heard() { agree(other, estimate) }
    invariant every i in 0..first + 1 { samples_after(tracker.heard(), i) >= elapsed }
    invariant every i in first..tracker.heard().size { not tracker.heard()[i].is_in_doubt }
    invariant (report is :sung(_)) == settling.have_settled(tracker.heard(), settings.sample_rate)

    proof settling.time_passes(tracker.heard(), estimate)
    report = tracker.analyse(note.samples, note.target)
    elapsed += note.samples.size
  }

  report is :sung(_)
}

// A vibrato of up to three semitones, from trough to crest, is reported without a gap once it has
// lasted a tenth of a second. Gaps would recur at one point in its cycle, and skew its average.
pub fn vibrato_leaves_no_gaps(
  settings: Settings,
  edit tracker: Tracker,
  trough_hz: F64,
  onset: Block,
  later: [Block],
) -> Bool {
  proved require tracker.settings == settings and tracker.heard().size == 0
  proved require trough_hz > 0.0 and is_sung_plainly(settings, onset, trough_hz)
  proved require every block in later {
    block.target == onset.target and is_sung_plainly(settings, block, trough_hz)
  }

  claim if succeeds { result }

  _ = tracker.analyse(onset.samples, onset.target)
  var elapsed = 0
  for block in later {
    invariant tracker.settings == settings and tracker.heard().size > 0
    invariant samples_after(tracker.heard(), 0) == elapsed
    invariant every other in tracker.heard() {
      other.target == onset.target and is_plain_above(other, trough_hz)
    }

    spec next = settings.estimate_of(block.samples, block.target)
    proof if next is some(estimate) {
      settling.time_passes(tracker.heard(), estimate)
      prove every other in tracker.heard() { agree(other, estimate) } by {
        vibrato_agrees(other, estimate, trough_hz)
      }
    }

    elapsed += block.samples.size
    report = tracker.analyse(block.samples, block.target)
    if 10 * elapsed >= settings.sample_rate and report is not :sung(_) { return false }
  }

  true
}

spec fn is_sung_plainly(settings: Settings, block: Block, trough_hz: F64) -> Bool {
  require Int.min_value() <= block.target <= Int.max_value()

  not level.is_quiet(block.samples, settings.gate)
    and settings.estimate_of(block.samples, block.target) is some(estimate)
    and is_plain_above(estimate, trough_hz)
}

// Three semitones are a ratio of 1.189.
spec fn is_plain_above(estimate: Estimate, trough_hz: F64) -> Bool {
  not estimate.is_in_doubt and trough_hz <= estimate.hz <= 1.19 * trough_hz
}

proof fn vibrato_agrees(a: Estimate, b: Estimate, trough_hz: F64) {
  require trough_hz > 0.0, is_plain_above(a, trough_hz), is_plain_above(b, trough_hz)

  claim if a.target == b.target { agree(a, b) }

  prove 1.19 * trough_hz <= 1.2 * trough_hz

  settling.third_above_rises(trough_hz, a.hz)
}

// From one block to the next, a reported pitch never moves by more than a minor third.
pub fn pitch_never_jumps(edit tracker: Tracker, first: [i16], second: [i16], target: Int) -> Bool {
  claim if succeeds { result }

  :sung(before) = tracker.analyse(first, target) else return true
  :sung(after) = tracker.analyse(second, target) else return true
  after.hz <= 1.2 * before.hz and before.hz <= 1.2 * after.hz
}

// Two trackers with the same settings hear the same in a block, whatever their targets are and
// whatever they heard before. So a target can't pull a wrong note toward itself.
pub fn target_plays_no_part(
  settings: Settings,
  edit one: Tracker,
  edit other: Tracker,
  block: [i16],
  target: Int,
  other_target: Int,
) -> ProofOnly<Bool> {
  proved require one.settings == settings and other.settings == settings

  claim if succeeds { result }

  first = one.analyse(block, target)
  second = other.analyse(block, other_target)
  proof_only(
    match (first, second) {
      (:sung(a), :sung(b)) => identical(a.period, b.period) and a.hz == b.hz
      (:sung(_) | :settling, :sung(_) | :settling) => true
      (:silent, :silent) | (:unvoiced, :unvoiced) => true
      else => false
    }
  )
}

// Two listeners with the same settings give a note the same verdict, whatever they heard before.
// One gets the note whole, and the other gets it in any pieces and is asked after each.
pub fn verdict_is_the_notes_alone(
  settings: Settings,
  tolerance: Tolerance,
  edit one: Listener,
  edit other: Listener,
  target: Int,
  samples: [i16],
  pieces: [List<i16>],
) -> Bool {
  proved require one.next_settings() == settings and one.tolerance == tolerance
  proved require other.next_settings() == settings and other.tolerance == tolerance
  proved require 0 <= target <= 127 and pieces.flat_map(piece => piece) == samples

  claim succeeds and result

  one.start_note(target)
  one.hear(samples)

  other.start_note(target)
  for at, piece in pieces {
    invariant other.samples() == pieces[..at].flat_map(each => each)

    other.hear(piece)
    _ = other.verdict()
  }

  one.verdict() == other.verdict()
}

// Nor does it matter when a gate was set. A note whose gate is set partway through gets the verdict
// of one that had a single gate all along: the old one if it had a whole block, and else the new.
pub fn note_has_one_gate(
  settings: Settings,
  tolerance: Tolerance,
  edit one: Listener,
  edit other: Listener,
  target: Int,
  samples: [i16],
  at: Size,
  gate: level.Level,
) -> Bool {
  proved require one.next_settings() == settings and one.tolerance == tolerance
  proved require 0 <= target <= 127 and at <= samples.size
  proved require other.tolerance == tolerance
    and other.next_settings()
      == if at < settings.min_block_size() { Settings { ..settings, gate } } else { settings }

  claim succeeds and result

  one.start_note(target)
  one.hear(samples[..at])
  one.set_gate(gate)
  one.hear(samples[at..])

  other.start_note(target)
  other.hear(samples)
  one.verdict() == other.verdict()
}

// Sung again, a note is resting with any gate that's over its level. With any other it isn't, if it
// has a whole block. Its level is the same either way.
pub fn level_tells_the_gate(
  settings: Settings,
  edit listener: Listener,
  target: Int,
  samples: [i16],
  gate: level.Level,
) -> ProofOnly<Bool> {
  proved require listener.next_settings() == settings and 0 <= target <= 127

  claim succeeds and result

  listener.start_note(target)
  listener.hear(samples)
  loudest = listener.level()

  listener.set_gate(gate)
  listener.start_note(target)
  listener.hear(samples)
  is_resting = listener.verdict() is :resting
  is_as_loud = listener.level() == loudest
  proof_only(
    is_as_loud and is_resting == (gate > loudest or samples.size < settings.min_block_size())
  )
}
