// Holds a pitch back until the estimates have agreed for a while.

part proofs/settling

// Estimates agree if they all lie within a minor third. That has to hold a whole vibrato, or the
// wait would start again at one point in each cycle, and only part of the cycle would be reported.
const minor_third = 1.2

// What a block that has a period adds to a run. `size` is the block's, in samples.
pub data Estimate { target: Int, hz: F64, size: Size, is_in_doubt: Bool }

// The rules, in terms of all of a run's estimates. The code keeps only a summary of those, and
// shares no function or constant with these.

// An estimate joins the earlier ones if it agrees with them all, and otherwise starts again.
pub spec fn joined(earlier: [Estimate], next: Estimate) -> [Estimate] {
  if every other in earlier { agree(other, next) } { earlier + [next] } else { [next] }
}

pub spec fn agree(a: Estimate, b: Estimate) -> Bool {
  a.target == b.target and a.hz <= 1.2 * b.hz and b.hz <= 1.2 * a.hz
}

// A tenth of a second has followed the first block, and a twentieth has followed each one in doubt.
pub spec fn have_settled(estimates: [Estimate], sample_rate: Int) -> Bool {
  estimates.size > 0
    and 10 * samples_after(estimates, 0) >= sample_rate
    and every i, estimate in estimates {
      if estimate.is_in_doubt { 20 * samples_after(estimates, i) >= sample_rate }
    }
}

pub spec fn samples_after(estimates: [Estimate], i: Int) -> Int {
  require 0 <= i < estimates.size

  estimates[i + 1..].sum(estimate => estimate.size)
}

// Returns how many samples have to follow a run's first block, which is a tenth of a second's.
fn wait_at(sample_rate: Size) -> Size { sample_rate.ceil_div(10) }

// Consecutive blocks that have one target note, and whose estimates agree.
pub type Run { target: Int, lowest_hz: F64, highest_hz: F64, samples_to_wait: Size }
  claim 0.0 < @lowest_hz <= @highest_hz

// Returns the run that a block leaves, which is a new one if it doesn't belong to the earlier one.
pub fn Run.after(earlier: Run?, next: Estimate, sample_rate: Size) -> Run {
  require next.hz > 0.0

  var run = earlier?.extended(next.target, next.hz, next.size)
    else Run.start(next.target, next.hz, wait_at(sample_rate))
  if next.is_in_doubt { run.doubt(sample_rate) }
  run
}

// The first block doesn't count toward the wait. The note may have begun anywhere in it, and
// however long it is, it's only one estimate.
fn Run.start(target: Int, hz: F64, wait: Size) -> Run {
  require hz > 0.0

  Run { target, lowest_hz: hz, highest_hz: hz, samples_to_wait: wait }
}

// Returns the run with one more block, or none if that block doesn't belong to it. A new target
// ends a run, or a singer who was about to move would be shown as out of tune by the whole
// interval.
fn Run.extended(self, target: Int, hz: F64, block_size: Size) -> Run? {
  require hz > 0.0

  lowest_hz = min(@lowest_hz, hz)
  highest_hz = max(@highest_hz, hz)
  if target != @target or highest_hz > minor_third * lowest_hz { return none }
  Run { target, lowest_hz, highest_hz, samples_to_wait: max(@samples_to_wait - block_size, 0) }
}

// Holds the run back until a twentieth of a second has followed its latest block, whose octave is
// in doubt. One plain block wouldn't do, since breath can pass for a tone for that long. The run
// goes on, so that a singer whose breath clears quickly is reported no later for it.
fn Run.doubt(edit self, sample_rate: Size) {
  @samples_to_wait = max(@samples_to_wait, sample_rate.ceil_div(20))
}

pub fn Run.is_settled(self) -> Bool { @samples_to_wait == 0 }
