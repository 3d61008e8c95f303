// Decides whether the sound settles which octave is sung.
//
// Breath that's strongest between two of a voice's harmonics looks like an odd harmonic of the
// octave below, so it can make twice the period repeat better than the period does. A voice with a
// weak fundamental has the same two dips. What tells them apart is that a harmonic is steady from
// one period to the next, and breath isn't.

import ./difference { max_block_size }

// A fraction of the period is a rival to it if the curve is under this there. That's well above a
// dip's rim, since heavy breath can lift the sung period's dip until it's hardly one at all.
const rival_height = 0.85

// One part in this many of a remainder's power may fail to repeat. Of a vowel's breath, about half
// does.
const unsteady_parts = 8

// The rule as NOTES.md gives it. It shares no function or constant with the code below, so that a
// slip in one can't change the other.
pub spec fn is_doubtful(block: [i16], curve: [F64], period: F64) -> Bool {
  require 2 * curve.size <= block.size <= max_block_size

  lag = nearest_lag(period, curve.size - 1) else return true
  is_unanswered(block, curve, period / 2.0, lag) or is_unanswered(block, curve, period / 3.0, lag)
}

// The shorter period nearly fits, and only breath speaks against it.
spec fn is_unanswered(block: [i16], curve: [F64], shorter: F64, lag: Int) -> Bool {
  require 0 <= lag < curve.size, 2 * curve.size <= block.size

  rival = nearest_lag(shorter, lag) else return true
  curve[rival] < 0.85 and leaves_breath(block, rival, lag)
}

spec fn nearest_lag(period: F64, longest: Int) -> Int? {
  lag = try period.round().to_int()
  if 0 <= lag <= longest { lag } else { none }
}

// More than an eighth of what the rival leaves unexplained fails to repeat `lag` samples later.
spec fn leaves_breath(block: [i16], rival: Int, lag: Int) -> Bool {
  opaque

  require 0 <= rival, 0 <= lag, rival + lag <= block.size

  size = block.size - lag - rival
  early = remainder(block, rival, 0, size)
  late = remainder(block, rival, lag, size)
  change = less(early, late)
  8 * power_of(change, size) > (power_of(early, size) + power_of(late, size)).abs()
}

spec fn remainder(block: [i16], rival: Int, from: Int, size: Int) -> [Int] {
  require 0 <= rival, 0 <= from, 0 <= size, from + size + rival <= block.size

  range_list(0, size).map(i => Int(block[from + i]) - block[from + i + rival])
}

spec fn less(first: [Int], second: [Int]) -> [Int] {
  require first.size == second.size

  range_list(0, first.size).map(i => first[i] - second[i])
}

// The sum of the products of neighbors, among a signal's first `count` samples.
spec fn power_of(signal: [Int], count: Int) -> Int {
  require 0 <= count <= signal.size
  decreases count

  if count < 2 {
    0
  } else {
    power_of(signal, count - 1) + signal[count - 2] * signal[count - 1]
  }
}

// Returns true if a half or a third of the period is a rival to it, and what speaks against that
// rival could be breath. `curve` is the block's normalized difference function.
pub fn is_in_doubt(block: [i16], curve: [F64], period: F64) -> Bool {
  require 0 < 2 * curve.size <= block.size <= max_block_size

  claim result == is_doubtful(block, curve, period)

  // A period that isn't on the curve can't be checked.
  lag = period.round().to_int(0, curve.size - 1) else return true
  for parts in 2..4 {
    invariant if parts > 2 { not is_unanswered(block, curve, period / 2.0, lag) }
    invariant if parts > 3 { not is_unanswered(block, curve, period / 3.0, lag) }

    rival = (period / F64(parts)).round().to_int(0, lag) else return true
    if curve[rival] < rival_height and not is_remainder_steady(block, rival, lag) { return true }
  }

  false
}

// The remainder is the block less itself `rival` samples later, which cancels all that the rival
// period explains. It's steady if it repeats `lag` samples later.
//
// A power here sums the products of neighboring samples, and not squares. That leaves out hiss,
// which favors no octave. It makes the power of a remainder above a quarter of the sample rate
// negative, so its size is what counts.
fn is_remainder_steady(block: [i16], rival: Size, lag: Size) -> Bool {
  require rival + lag < block.size <= max_block_size

  claim result == not leaves_breath(block, rival, lag)

  size = block.size - lag - rival
  spec earlier = remainder(block, rival, 0, size)
  spec later = remainder(block, rival, lag, size)
  var power = 0, repeated_power = 0
  var last_early = 0, last_late = 0
  for i in 0..size {
    invariant last_early == if i == 0 { 0 } else { earlier[i - 1] }
    invariant last_late == if i == 0 { 0 } else { later[i - 1] }
    invariant power == power_of(earlier, i) + power_of(later, i)
    invariant power - repeated_power == power_of(less(earlier, later), i)
    invariant -i * (1 << 33) <= power <= i * (1 << 33)
    invariant -i * (1 << 33) <= repeated_power <= i * (1 << 33)

    early = Int(block[i]) - block[i + rival]
    late = Int(block[i + lag]) - block[i + lag + rival]
    power += early * last_early + late * last_late
    repeated_power += early * last_late + late * last_early
    last_early = early
    last_late = late
  }

  unsteady_parts * (i128(power) - repeated_power) <= power.abs()
}
