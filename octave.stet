// Decides whether the sound settles which octave is sung.
//
// Breath that's strongest between two of a voice's harmonics looks like an odd harmonic of the
// octave below, so it can make twice the period repeat better than the period does. A voice with a
// weak fundamental has the same two dips. What tells them apart is that a harmonic is steady from
// one period to the next, and breath isn't.

// A fraction of the period is a rival to it if the curve is under this there. That's well above a
// dip's rim, since heavy breath can lift the sung period's dip until it's hardly one at all.
const rival_height = 0.85

// The most of a remainder's power that may fail to repeat. Of a vowel's breath, about half does.
const unsteady_share = 0.125

// Returns true if a half or a third of the period is a rival to it, and what speaks against that
// rival could be breath. `curve` is the block's normalized difference function.
pub fn is_in_doubt(block: [i16], curve: [F64], period: F64) -> Bool {
  require 0 < 2 * curve.size <= block.size

  // A period that isn't on the curve can't be checked.
  lag = period.round().to_int(0, curve.size - 1) else return true
  for parts in 2..=3 {
    rival = (period / F64(parts)).round().to_int(0, lag) else return true
    if curve[rival] < rival_height and not is_remainder_steady(block, rival, lag) { return true }
  }

  false
}

// The remainder is the block less itself `rival` samples later, which cancels all that the rival
// period explains. It's steady if it repeats `lag` samples later.
//
// A power here sums the products of neighboring samples, and not squares. That leaves out hiss,
// which favors no octave. It makes the power of a remainder above a quarter of the sample rate
// negative, so its size is what counts.
fn is_remainder_steady(block: [i16], rival: Size, lag: Size) -> Bool {
  require rival + lag < block.size

  var power = 0.0, unsteady_power = 0.0
  var last_early = 0.0, last_late = 0.0
  for i in 0..block.size - lag - rival {
    early = F64(Int(block[i]) - block[i + rival])
    late = F64(Int(block[i + lag]) - block[i + lag + rival])
    power += early * last_early + late * last_late
    unsteady_power += (early - late) * (last_early - last_late)
    last_early = early
    last_late = late
  }

  unsteady_power <= unsteady_share * power.abs()
}
