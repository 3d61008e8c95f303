// Finds the sung period in a difference function, much as the YIN algorithm does.

part proofs/period

// A vowel's strong harmonics reach to about the eighth. At a shorter period than this they're above
// a third of the sample rate, where a dip can fall between two lags and be missed for its double.
pub const shortest_reliable = 24

// A dip is a run of lags at which the normalized curve is under this.
const rim = 0.5

// A block is unvoiced unless the curve gets down to this. A dip's floor is roughly the share of the
// block's power that doesn't repeat, so this accepts a voice whose power is a quarter breath.
const voiced_floor = 0.25

const refining_fits = 3

// `floor` is how low the curve gets, `lag` is where, and `end` is the first lag after the dip.
type Dip { floor: F64, lag: Size, end: Size }

// Returns how many lags `estimate` needs in order to see both sides of a dip at this period.
pub fn lags_needed(longest_period: Size) -> Size { longest_period + longest_period / 16 + 3 }

// Returns the period in samples, or none if the block doesn't repeat. It leaves the normalized
// differences in `curve`.
pub fn estimate(differences: [Int], edit curve: [F64]) -> F64? {
  require curve.size == differences.size

  claim identical(curve, curve_of(differences))
  claim identical(result, of(differences))

  normalize(differences, edit curve)
  dip = try first_deep_dip(curve)
  refine(differences, dip.lag)
}

// What `estimate` finds, which doesn't depend on what an earlier block left in the curve.
pub spec fn of(differences: [Int]) -> F64? {
  require fits_in_memory(differences)

  dip = try first_deep_dip(curve_of(differences))
  refine(differences, dip.lag)
}

pub spec fn curve_of(differences: [Int]) -> [F64] {
  require fits_in_memory(differences)

  claim result.size == differences.size

  range_list(0, differences.size).map(lag => {
    total = total_before(differences, lag + 1)
    if total > 0.0 { F64(differences[lag]) * F64(lag) / total } else { 1.0 }
  })
}

spec fn total_before(differences: [Int], lag: Int) -> F64 {
  require fits_in_memory(differences), 0 <= lag <= differences.size
  decreases lag

  if lag == 0 {
    0.0
  } else {
    total_before(differences, lag - 1) + F64(differences[lag - 1])
  }
}

// A proof's lists and numbers have no limit, and code's do.
pub spec fn fits_in_memory(differences: [Int]) -> Bool {
  differences.size <= 1 << 48
    and every difference in differences { Int.min_value() <= difference <= Int.max_value() }
}

// Divides each difference by the mean of those up to it. The curve is then near 1 for noise and
// near 0 at a period, however loud the block is.
fn normalize(differences: [Int], edit curve: [F64]) {
  require curve.size == differences.size

  claim identical(curve, curve_of(differences))

  var total = 0.0
  for lag, difference in differences {
    invariant identical(total, total_before(differences, lag))

    total += F64(difference)
    curve[lag] = if total > 0.0 { F64(difference) * F64(lag) / total } else { 1.0 }
  }
}

// The lag is the lowest of a dip, or the first of them in a tie, and isn't at the curve's end.
spec fn is_bottom(curve: [F64], lag: Int) -> Bool {
  1 <= lag < curve.size - 1 and curve[lag] < 0.5 and every other in 1..curve.size {
    if is_one_dip(curve, min(lag, other), max(lag, other)) {
      if other < lag { curve[lag] < curve[other] } else { curve[lag] <= curve[other] }
    }
  }
}

spec fn is_one_dip(curve: [F64], first: Int, last: Int) -> Bool {
  require 0 <= first, last < curve.size

  every i in first..last + 1 { curve[i] < 0.5 }
}

// There's a dip at this lag, and it's deep enough beside every other.
spec fn rivals_the_deepest(curve: [F64], lag: Int) -> Bool {
  require curve.size <= 1 << 48

  is_bottom(curve, lag) and every other in 0..curve.size {
    if is_bottom(curve, other) {
      floor_near(curve, lag) <= 1.1 * floor_near(curve, other) + 0.04
    }
  }
}

// Every dip's floor is a number. That a real block's are is only tested.
spec fn has_floors(curve: [F64]) -> Bool {
  require curve.size <= 1 << 48

  every lag in 0..curve.size {
    if is_bottom(curve, lag) { floor_near(curve, lag) >= 0.0 }
  }
}

// The search starts at the shortest lag, and not at the top of the singer's range. Otherwise a note
// above the range would be reported an octave down, at its second dip.
fn first_deep_dip(curve: [F64]) -> Dip? {
  claim if result is some(dip) { 1 <= dip.lag < curve.size - 1 }

  // There's a period if any dip gets down to a quarter, and it's the shortest that's deep enough.
  claim if has_floors(curve) {
    (result is not none)
      == any lag in 0..curve.size { is_bottom(curve, lag) and floor_near(curve, lag) <= 0.25 }
  }

  claim if has_floors(curve) and result is some(dip) {
    rivals_the_deepest(curve, dip.lag)
      and every lag in 0..dip.lag { not rivals_the_deepest(curve, lag) }
  }

  var lowest_floor = rim, from: Size = 0
  spec var deepest = 0
  while next_dip(curve, from) is some(dip) {
    invariant if has_floors(curve) { is_lowest_before(curve, from, lowest_floor, deepest) }
    decreases curve.size - from

    spec deepest = if dip.floor < lowest_floor { dip.lag } else { deepest }
    lowest_floor = min(lowest_floor, dip.floor)
    from = dip.end
  }

  if lowest_floor > voiced_floor { return none }

  prove if has_floors(curve) { is_deep_enough(floor_near(curve, deepest), lowest_floor) }
  from = 0
  while next_dip(curve, from) is some(dip) {
    invariant if has_floors(curve) { from <= deepest }
    invariant if has_floors(curve) {
      every lag in 0..from { not rivals_the_deepest(curve, lag) }
    }

    decreases curve.size - from

    proof if has_floors(curve) { deepest_decides(curve, lowest_floor, deepest, dip.lag) }
    if is_deep_enough(dip.floor, lowest_floor) { return dip }
    from = dip.end
  }

  none
}

// A dip is judged against the deepest, since a fixed threshold fails both ways. Breath lifts every
// dip, so that the period's can just miss the threshold while its double's just meets it. And in a
// clean voice, a strong second harmonic can meet it at half the period.
fn is_deep_enough(floor: F64, lowest_floor: F64) -> Bool { floor <= 1.1 * lowest_floor + 0.04 }

// Returns the first dip at or after `from`, unless the curve ends while that's still falling.
fn next_dip(curve: [F64], from: Size) -> Dip? {
  proved require is_between_dips(curve, from)

  claim if result is some(dip) {
    from < dip.end <= curve.size and 1 <= dip.lag < curve.size - 1
  }

  claim if result is some(dip) {
    from <= dip.lag < dip.end
      and is_between_dips(curve, dip.end)
      and identical(dip.floor, floor_near(curve, dip.lag))
  }

  // No dip is passed over.
  claim every lag in from..(result?.end else curve.size) {
    is_bottom(curve, lag) == (lag == result?.lag)
  }

  var end = max(from, 1)
  while end < curve.size and not is_in_dip(curve[end]) {
    invariant max(from, 1) <= end and every i in max(from, 1)..end { not curve[i] < 0.5 }

    end += 1
  }

  spec start = end
  var lag = end
  while end < curve.size and is_in_dip(curve[end]) {
    invariant start <= lag and (lag < end or end == start) and lag <= end
    invariant every i in start..end {
      curve[lag] <= curve[i] < 0.5 and (i >= lag or curve[lag] < curve[i])
    }

    if curve[end] < curve[lag] { lag = end }
    end += 1
  }

  if lag + 1 >= curve.size { return none }
  Dip { floor: floor_near(curve, lag), lag, end }
}

fn is_in_dip(height: F64) -> Bool { height < rim }

// Returns how low a dip gets between samples, by Lagrange's polynomial through the lags around its
// lowest. A bright, high voice's dip is only a few lags wide. Three points would make that too
// shallow, and it would lose to a multiple of the period that happened to fall on a sample.
fn floor_near(curve: [F64], lag: Size) -> F64 {
  require 1 <= lag < curve.size - 1

  position = F64(lag) + lowest_point(curve[lag - 1], curve[lag], curve[lag + 1])
  reach = min(6, min(lag, curve.size - 1 - lag))
  var height = 0.0
  for i in lag - reach..=lag + reach {
    var weight = 1.0
    for j in lag - reach..=lag + reach {
      if j != i { weight *= (position - F64(j)) / F64(i - j) }
    }

    height += weight * curve[i]
  }

  max(height, 0.0)
}

// Places the period between samples. This uses the raw differences, since normalizing tilts a dip,
// which would make a breathy voice seem sharp. A fit to points that are far apart is only true if
// it's centered on the dip, so each one centers the next.
fn refine(differences: [Int], lag: Size) -> F64? {
  require 1 <= lag < differences.size - 1

  // It can't move a period out of its octave, and only gives up near either end of the lags.
  spec furthest = 3 * max(1, lag / 40)

  claim if result is some(period) { rounds_to_within(period, lag, furthest) }
  claim if furthest <= lag < differences.size - furthest { result is not none }

  step = fitting_step(differences, lag)
  var period = F64(lag)
  for fits in 0..refining_fits {
    invariant rounds_to_within(period, lag, fits * step)

    center = try period.round().to_int(step, differences.size - 1 - step)
    before = F64(differences[center - step])
    after = F64(differences[center + step])
    proof fit_stays_near(
      center,
      step,
      differences[center - step],
      differences[center],
      differences[center + step],
    )
    period = F64(center) + F64(step) * lowest_point(before, F64(differences[center]), after)
  }

  period
}

spec fn rounds_to_within(period: F64, lag: Int, distance: Int) -> Bool {
  period.round().to_int() is some(nearest) and lag - distance <= nearest <= lag + distance
}

// Returns how far apart to take a fit's points. A low voice's dip is so broad that breath hides its
// slope from one lag to the next, so they spread until they're well above its floor. They go no
// further, since a dip's sides are uneven if the window cuts through one of the voice's pulses.
fn fitting_step(differences: [Int], lag: Size) -> Size {
  require 1 <= lag < differences.size - 1

  claim 1 <= result <= max(1, lag / 40) and lag + result < differences.size

  widest = max(1, min(lag / 40, differences.size - 1 - lag))
  for step in 1..widest {
    sides = (F64(differences[lag - step]) + F64(differences[lag + step])) / 2.0
    if sides > 2.0 * F64(differences[lag]) { return step }
  }

  widest
}

// Returns where, from -1 to 1, the parabola with these heights at -1, 0 and 1 is lowest. If it
// doesn't curve upward, that's taken to be the middle.
fn lowest_point(before: F64, middle: F64, after: F64) -> F64 {
  bend = before - 2.0 * middle + after
  if bend > 0.0 { ((before - after) / (2.0 * bend)).clamp(-1.0, 1.0) } else { 0.0 }
}
