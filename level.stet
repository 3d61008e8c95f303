// Measures how loud a block is, and decides whether that's enough to analyse.

import ./difference { max_block_size }

// A root mean square, in the samples' own units. 0 dBFS is 32,768, and -50 dBFS is about 100.
pub type Level = Int where 0 <= it <= 32_768

// The mean of the squares, less the square of the mean, is below the square of the gate.
pub spec fn is_quiet(block: [i16], gate: Int) -> Bool {
  size = block.size
  energy = block.sum(sample => Int(sample) * sample)
  size * energy - block.sum() * block.sum() < size * size * gate * gate
}

// Both sides are squared and multiplied out, which keeps this exact.
pub fn is_below(block: [i16], gate: Level) -> Bool {
  require block.size <= max_block_size

  claim result == is_quiet(block, gate)

  // Whatever its shape, a signal that never reaches the gate doesn't open it.
  claim if block.size > 0 and block.all(sample => -gate < sample < gate) { result }

  proof if block.all(sample => -gate < sample < gate) { energy_is_under(block, gate) }
  size = i128(block.size)
  spread_of(block) < (size * gate) * (size * gate)
}

// Returns the block's level, rounded down. That's the highest gate that it opens.
pub fn of(block: [i16]) -> Level {
  require 0 < block.size <= max_block_size

  claim result < 32_768
  claim every gate in 0..=32_768 { is_quiet(block, gate) == (result < gate) }
  claim never panics

  size = i128(block.size)
  Int(spread_of(block) / (size * size)).isqrt()
}

// A block's level is its root mean square about its own mean, so that a microphone's DC offset
// can't hold the gate open. This returns the square of that level times the square of the size.
fn spread_of(block: [i16]) -> i128 {
  require block.size <= max_block_size

  spec size = block.size

  claim result == size * block.sum(each => Int(each) * each) - block.sum() * block.sum()
  claim result >= 0 and if size > 0 { result < size * size * 32_768 * 32_768 }

  var sum = 0, energy = 0
  for at, sample in block {
    // The totals are of the samples so far. Their spread isn't negative, and is under full scale's
    // since no sample is over 32,767.
    invariant sum == block[..at].sum() and energy == block[..at].sum(each => Int(each) * each)
    invariant sum * sum <= at * energy and energy + sum <= at * 32_768 * 32_767

    proof spread_stays_positive(at, sum, energy, sample)
    sum += sample
    energy += Int(sample) * sample
  }

  i128(block.size) * energy - i128(sum) * sum
}

proof fn spread_stays_positive(size: Int, sum: Int, energy: Int, sample: Int) {
  require size >= 0, energy >= 0, sum * sum <= size * energy

  claim (sum + sample) * (sum + sample) <= (size + 1) * (energy + sample * sample)

  prove (size * sample - sum) * (size * sample - sum) >= 0
}

proof fn energy_is_under(block: [i16], gate: Int) {
  require block.all(sample => -gate < sample < gate)

  claim block.sum(each => Int(each) * each) <= block.size * (gate * gate - 1)

  if block.size > 0 { energy_is_under(block[..block.size - 1], gate) }
}
