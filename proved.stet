// Rules that take several calls to state. Each is proved for any tracker and any blocks, so nothing
// needs to call these.

import ./choirpitch { Settings, Tracker }
import ./level
import ./settling { Estimate, agree, samples_after }

pub data Block { samples: List<i16>, target: Int }

// An app can rely on a block of 2,048 samples, at up to 48 kHz and for any voice down to 50 Hz.
pub fn usual_block_is_accepted(settings: Settings, block: [i16], note: u8) {
  require settings.sample_rate <= 48_000, settings.lowest_hz >= 50, block.size == 2048, note <= 127

  claim if settings.are_workable() { succeeds }

  var tracker = Tracker.new(settings)
  _ = tracker.analyse(block, note)
}

// A new tracker's first block is never reported as a pitch.
pub fn first_block_is_held_back(settings: Settings, block: [i16], target: Int) -> Bool {
  claim if succeeds { result }

  var tracker = Tracker.new(settings)
  tracker.analyse(block, target) is not :sung(_)
}

// Nor is the first block after a rest or a breath, or the first with a new target.
pub fn onset_is_held_back(
  edit tracker: Tracker,
  first: [i16],
  first_target: Int,
  second: [i16],
  second_target: Int,
) -> Bool {
  claim if succeeds { result }

  before = tracker.analyse(first, first_target)
  after = tracker.analyse(second, second_target)
  is_onset = before is :silent | :unvoiced or first_target != second_target
  not (is_onset and after is :sung(_))
}

// Whatever follows an onset's first block, none of it gets a pitch until it's a tenth of a second
// long. That's for a new tracker, or one whose last block was silent or unvoiced.
pub fn onset_waits(
  settings: Settings,
  edit tracker: Tracker,
  onset: Block,
  later: [Block],
) -> Bool {
  proved require tracker.is_set_to(settings) and tracker.heard().size == 0

  claim if succeeds { result }

  _ = tracker.analyse(onset.samples, onset.target)
  var elapsed = 0
  for block in later {
    invariant tracker.is_set_to(settings)
    invariant tracker.heard().size == 0 or samples_after(tracker.heard(), 0) <= elapsed

    elapsed += block.samples.size
    if 10 * elapsed >= settings.sample_rate { break }
    if tracker.analyse(block.samples, block.target) is :sung(_) { return false }
  }

  true
}

// Nor does anything get a pitch in the twentieth of a second after a block in doubt.
pub fn doubt_waits(
  settings: Settings,
  edit tracker: Tracker,
  breathy: Block,
  later: [Block],
) -> Bool {
  proved require tracker.is_set_to(settings)
  proved require settings.estimate_of(breathy.samples, breathy.target) is some(estimate)
    and estimate.is_in_doubt

  claim if succeeds { result }

  first = tracker.analyse(breathy.samples, breathy.target)
  if first is :sung(_) { return false }
  var elapsed = 0
  spec var at = max(tracker.heard().size - 1, 0)
  for block in later {
    // The block in doubt is at `at`, unless the wait has started again since.
    invariant tracker.heard().size == 0
      or (0 <= at < tracker.heard().size
        and (at == 0 or tracker.heard()[at].is_in_doubt)
        and samples_after(tracker.heard(), at) <= elapsed)

    elapsed += block.samples.size
    if 20 * elapsed >= settings.sample_rate { break }
    report = tracker.analyse(block.samples, block.target)
    spec at = if tracker.heard().size <= 1 { 0 } else { at }
    prove tracker.heard().size == 0 or samples_after(tracker.heard(), at) <= elapsed
    if report is :sung(_) { return false }
  }

  true
}

// Nothing that a tracker has heard can leave it stuck. If a block is loud enough and has a period
// whose octave is plain, holding it for another tenth of a second gets a pitch.
pub fn held_note_is_reported(
  settings: Settings,
  edit tracker: Tracker,
  note: Block,
  estimate: Estimate,
) -> Bool {
  proved require tracker.is_set_to(settings) and not level.is_quiet(note.samples, settings.gate)
  proved require identical(settings.estimate_of(note.samples, note.target), estimate)
  proved require not estimate.is_in_doubt

  claim terminates
  claim if succeeds { result }

  proof settling.tone_above_rises(estimate.hz, estimate.hz)
  var report = tracker.analyse(note.samples, note.target)
  var elapsed = 0
  spec first = tracker.heard().size - 1
  while 10 * elapsed < settings.sample_rate {
    invariant tracker.is_set_to(settings) and 0 <= first < tracker.heard().size
    invariant every other in tracker.heard() { agree(other, estimate) }
    invariant every i in 0..first + 1 { samples_after(tracker.heard(), i) >= elapsed }
    invariant every i in first..tracker.heard().size { not tracker.heard()[i].is_in_doubt }
    invariant (report is :sung(_)) == settling.have_settled(tracker.heard(), settings.sample_rate)

    proof settling.time_passes(tracker.heard(), estimate)
    report = tracker.analyse(note.samples, note.target)
    elapsed += note.samples.size
  }

  report is :sung(_)
}

// From one block to the next, a reported pitch never moves by more than a whole tone.
pub fn pitch_never_jumps(edit tracker: Tracker, first: [i16], second: [i16], target: Int) -> Bool {
  claim if succeeds { result }

  :sung(before) = tracker.analyse(first, target) else return true
  :sung(after) = tracker.analyse(second, target) else return true
  after.hz <= 1.125 * before.hz and before.hz <= 1.125 * after.hz
}

// Two trackers with the same settings hear the same in a block, whatever their targets are and
// whatever they heard before. So a target can't pull a wrong note toward itself.
pub fn target_plays_no_part(
  settings: Settings,
  edit one: Tracker,
  edit other: Tracker,
  block: [i16],
  target: Int,
  other_target: Int,
) -> ProofOnly<Bool> {
  proved require one.is_set_to(settings) and other.is_set_to(settings)

  claim if succeeds { result }

  first = one.analyse(block, target)
  second = other.analyse(block, other_target)
  proof_only(
    match (first, second) {
      (:sung(a), :sung(b)) => identical(a.period, b.period) and a.hz == b.hz
      (:sung(_) | :settling, :sung(_) | :settling) => true
      (:silent, :silent) | (:unvoiced, :unvoiced) => true
      else => false
    }
  )
}
