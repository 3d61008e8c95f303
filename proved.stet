// Rules that take several calls to state. Each is proved for any tracker and any blocks, so nothing
// needs to call these.

import ./choirpitch { Settings, Tracker }

// An app can rely on a block of 2,048 samples, at up to 48 kHz and for any voice down to 50 Hz.
pub fn usual_block_is_accepted(settings: Settings, block: [i16], note: u8) {
  require settings.sample_rate <= 48_000, settings.lowest_hz >= 50, block.size == 2048, note <= 127

  claim if settings.are_workable() { succeeds }

  var tracker = Tracker.new(settings)
  _ = tracker.analyse(block, note)
}

// A new tracker's first block is never reported as a pitch.
pub fn first_block_is_held_back(settings: Settings, block: [i16], target: Int) -> Bool {
  claim if succeeds { result }

  var tracker = Tracker.new(settings)
  tracker.analyse(block, target) is not :sung(_)
}

// Nor is the first block after a rest or a breath, or the first with a new target.
pub fn onset_is_held_back(
  edit tracker: Tracker,
  first: [i16],
  first_target: Int,
  second: [i16],
  second_target: Int,
) -> Bool {
  claim if succeeds { result }

  before = tracker.analyse(first, first_target)
  after = tracker.analyse(second, second_target)
  is_onset = before is :silent | :unvoiced or first_target != second_target
  not (is_onset and after is :sung(_))
}

// From one block to the next, a reported pitch never moves by more than a whole tone.
pub fn pitch_never_jumps(edit tracker: Tracker, first: [i16], second: [i16], target: Int) -> Bool {
  claim if succeeds { result }

  :sung(before) = tracker.analyse(first, target) else return true
  :sung(after) = tracker.analyse(second, target) else return true
  after.hz <= 1.125 * before.hz and before.hz <= 1.125 * after.hz
}

// Two trackers with the same settings hear the same in a block, whatever their targets are and
// whatever they heard before. So a target can't pull a wrong note toward itself.
pub fn target_plays_no_part(
  settings: Settings,
  edit one: Tracker,
  edit other: Tracker,
  block: [i16],
  target: Int,
  other_target: Int,
) -> ProofOnly<Bool> {
  proved require one.is_set_to(settings) and other.is_set_to(settings)

  claim if succeeds { result }

  first = one.analyse(block, target)
  second = other.analyse(block, other_target)
  proof_only(
    match (first, second) {
      (:sung(a), :sung(b)) => identical(a.period, b.period) and a.hz == b.hz
      (:sung(_) | :settling, :sung(_) | :settling) => true
      (:silent, :silent) | (:unvoiced, :unvoiced) => true
      else => false
    }
  )
}
