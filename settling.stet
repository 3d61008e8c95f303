// Holds a pitch back until the estimates have agreed for a while.

// Estimates agree if they all lie within a whole tone, which leaves room for a singer's vibrato.
const whole_tone = 1.125

// Returns how many samples have to follow a run's first block, which is a tenth of a second's.
pub fn wait_at(sample_rate: Size) -> Size { sample_rate.ceil_div(10) }

// Consecutive blocks that have one target note, and whose estimates agree.
pub type Run { target: Int, lowest_hz: F64, highest_hz: F64, samples_to_wait: Size }
  claim 0.0 < @lowest_hz <= @highest_hz

// The first block doesn't count toward the wait. The note may have begun anywhere in it, and
// however long it is, it's only one estimate.
pub fn Run.start(target: Int, hz: F64, wait: Size) -> Run {
  require hz > 0.0

  Run { target, lowest_hz: hz, highest_hz: hz, samples_to_wait: wait }
}

// Returns the run with one more block, or none if that block doesn't belong to it. A new target
// ends a run, or a singer who was about to move would be shown as out of tune by the whole
// interval.
pub fn Run.extended(self, target: Int, hz: F64, block_size: Size) -> Run? {
  require hz > 0.0

  claim if result is some(run) { run.covers(hz) and @agrees_with(hz) }

  lowest_hz = min(@lowest_hz, hz)
  highest_hz = max(@highest_hz, hz)
  if target != @target or highest_hz > whole_tone * lowest_hz { return none }
  Run { target, lowest_hz, highest_hz, samples_to_wait: max(@samples_to_wait - block_size, 0) }
}

// Holds the run back until a twentieth of a second has followed its latest block, whose octave is
// in doubt. One plain block wouldn't do, since breath can pass for a tone for that long. The run
// goes on, so that a singer whose breath clears quickly is reported no later for it.
pub fn Run.doubt(edit self, sample_rate: Size) {
  @samples_to_wait = max(@samples_to_wait, sample_rate.ceil_div(20))
}

pub fn Run.is_settled(self) -> Bool { @samples_to_wait == 0 }

pub spec fn Run.covers(self, hz: F64) -> Bool { @lowest_hz <= hz <= @highest_hz }

// Says that `hz` is within a whole tone of every estimate that the run could have had.
pub spec fn Run.agrees_with(self, hz: F64) -> Bool {
  every other: F64 {
    if @covers(other) { hz <= whole_tone * other and other <= whole_tone * hz }
  }
}
