// Proves that a Run's summary decides just as the rules on all of its estimates do.

part of settling

// The run has these estimates' target and extremes, and waits just as long as they call for.
pub spec fn sums_up(run: Run?, estimates: [Estimate], sample_rate: Int) -> Bool {
  summary = run else return estimates.size == 0
  estimates.size > 0
    and summary.spans(estimates)
    and is_wait_for(summary.samples_to_wait, estimates, sample_rate)
}

spec fn Run.spans(self, estimates: [Estimate]) -> Bool {
  (every each in estimates {
    each.target == @target and @lowest_hz <= each.hz <= @highest_hz
  })
    and (any each in estimates { each.hz == @lowest_hz })
    and (any each in estimates { each.hz == @highest_hz })
    and @highest_hz <= 1.2 * @lowest_hz
}

// The wait is the most that any of the blocks is owed.
spec fn is_wait_for(wait: Int, estimates: [Estimate], sample_rate: Int) -> Bool {
  (every i in 0..estimates.size { owed(estimates, i, sample_rate) <= wait })
    and (wait == 0 or any i in 0..estimates.size { owed(estimates, i, sample_rate) == wait })
}

// How many more samples have to follow, for the sake of one block.
spec fn owed(estimates: [Estimate], i: Int, sample_rate: Int) -> Int {
  require 0 <= i < estimates.size

  if i == 0 { return (sample_rate + 9) / 10 - samples_after(estimates, 0) }
  if estimates[i].is_in_doubt { (sample_rate + 19) / 20 - samples_after(estimates, i) } else { 0 }
}

// Each block keeps the summary true, so it's settled just when the estimates are.
pub proof fn keeps_up(earlier: Run?, estimates: [Estimate], next: Estimate, sample_rate: Size) {
  require 20.0 <= next.hz <= 20_000.0, sums_up(earlier, estimates, sample_rate)

  spec run = Run.after(earlier, next, sample_rate)

  claim sums_up(run, joined(estimates, next), sample_rate)
  claim run.is_settled() == have_settled(joined(estimates, next), sample_rate)

  if earlier is some(summary) {
    extremes_decide(summary, estimates, next)
    wait_runs_down(summary.samples_to_wait, estimates, next, sample_rate)
  }

  wait_starts(next, sample_rate)
  prove run.spans(joined(estimates, next))
}

// Comparing an estimate with the lowest and the highest is as good as comparing it with them all.
proof fn extremes_decide(run: Run, estimates: [Estimate], next: Estimate) {
  require 20.0 <= next.hz <= 20_000.0, run.spans(estimates)

  spec longer = run.extended(next.target, next.hz, next.size)

  claim (longer is not none) == every other in estimates { agree(other, next) }
  claim if longer is some(extended) { extended.spans(estimates + [next]) }

  spec lowest = min(run.lowest_hz, next.hz)
  third_above_rises(lowest, next.hz)
  third_above_rises(run.lowest_hz, run.lowest_hz)
}

pub proof fn third_above_rises(low: F64, high: F64) {
  require 0.0 < low <= high

  claim low <= 1.2 * low <= 1.2 * high
}

proof fn wait_starts(first: Estimate, sample_rate: Size) {
  claim is_wait_for((sample_rate + 9) / 10, [first], sample_rate)
}

proof fn wait_runs_down(wait: Size, estimates: [Estimate], next: Estimate, sample_rate: Size) {
  require estimates.size > 0, is_wait_for(wait, estimates, sample_rate)

  spec longer = estimates + [next]
  spec for_doubt = if next.is_in_doubt { (sample_rate + 19) / 20 } else { 0 }

  claim is_wait_for(max(wait - next.size, for_doubt), longer, sample_rate)
}

pub proof fn time_passes(estimates: [Estimate], next: Estimate) {
  spec longer = estimates + [next]

  claim every i in 0..estimates.size {
    samples_after(longer, i) == samples_after(estimates, i) + next.size
  }
}
