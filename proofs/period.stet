// Lemmas for the search through a curve's dips.

part of period

// A search that starts here doesn't start partway through a dip.
spec fn is_between_dips(curve: [F64], lag: Int) -> Bool {
  lag <= 1 or lag >= curve.size or not curve[lag] < 0.5
}

// No dip before `end` goes below `floor`, which is the rim or else the floor of the dip at
// `deepest`.
spec fn is_lowest_before(curve: [F64], end: Int, floor: F64, deepest: Int) -> Bool {
  require curve.size <= 1 << 48

  0.0 <= floor <= 0.5
    and (floor == 0.5 or (is_bottom(curve, deepest) and floor == floor_near(curve, deepest)))
    and every lag in 0..end {
      if is_bottom(curve, lag) { floor <= floor_near(curve, lag) }
    }
}

// A dip that's deep enough beside the deepest is deep enough beside them all.
proof fn deepest_decides(curve: [F64], lowest_floor: F64, deepest: Int, lag: Int) {
  require curve.size <= 1 << 48, is_bottom(curve, lag)
  require lowest_floor <= 0.25, is_lowest_before(curve, curve.size, lowest_floor, deepest)

  claim rivals_the_deepest(curve, lag) == is_deep_enough(floor_near(curve, lag), lowest_floor)

  allowance_rises(floor_near(curve, deepest), lowest_floor)
  prove every other in 0..curve.size {
    if is_bottom(curve, other) {
      1.1 * lowest_floor + 0.04 <= 1.1 * floor_near(curve, other) + 0.04
    }
  } by {
    if is_bottom(curve, other) { allowance_rises(lowest_floor, floor_near(curve, other)) }
  }
}

proof fn allowance_rises(low: F64, high: F64) {
  require 0.0 <= low <= high

  claim 1.1 * low + 0.04 <= 1.1 * high + 0.04

  prove 0.0 <= 1.1 * low <= 1.1 * high
}

// One fit moves the period by at most a step.
proof fn fit_stays_near(center: Int, step: Int, before: Int, middle: Int, after: Int) {
  require 1 <= step <= center <= 1 << 48
  require every each in [before, middle, after] { Int.min_value() <= each <= Int.max_value() }

  spec offset = lowest_point(F64(before), F64(middle), F64(after))

  claim rounds_to_within(F64(center) + F64(step) * offset, center, step)

  quotient_is_a_number(
    F64(before) - F64(after),
    2.0 * (F64(before) - 2.0 * F64(middle) + F64(after)),
  )
  prove -1.0 <= offset <= 1.0
  rounds_near(center, step, offset)
}

proof fn rounds_near(center: Int, step: Int, offset: F64) {
  require 1 <= step <= center <= 1 << 48, -1.0 <= offset <= 1.0

  claim rounds_to_within(F64(center) + F64(step) * offset, center, step)
}

proof fn quotient_is_a_number(top: F64, bottom: F64) {
  claim if top.abs() <= 1e20 and bottom > 0.0 { top / bottom == top / bottom }
}
