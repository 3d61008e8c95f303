// Whole cents, and how pitches and means are rounded to them. Halves go away from zero.

// Whole cents above a target. No settings can put a pitch as much as 19,000 from one.
pub type Cents = Int where -20_000 <= it <= 20_000

pub fn whole(cents: F64) -> Cents { cents.round().to_int(-20_000, 20_000) else out_of_range() }

// Only a faulty logarithm could get here, but the prover can't follow one.
pub fn out_of_range() -> never { panic("a pitch's cents are outside the singer's range") }

// The rule for a mean, which `rounded_mean` has to follow.
pub spec fn mean_of(total: Int, count: Int) -> Int {
  if count <= 0 { return 0 }
  distance = (2 * total.abs() + count) / (2 * count)
  if total < 0 { -distance } else { distance }
}

pub fn rounded_mean(total: i128, count: Size) -> Cents {
  require count > 0, -20_000 * i128(count) <= total <= 20_000 * i128(count)

  // The mean is within half a cent of the result, and on the side of zero if it's that far.
  claim -count <= 2 * (total - result * count) <= count
  claim if 2 * (total - result * count) == count { total < 0 }
  claim if 2 * (total - result * count) == -count { total > 0 }
  claim result == mean_of(total, count)

  Int((2 * total + if total < 0 { -count } else { count }) / (2 * count))
}
