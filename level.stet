// Decides whether a block is loud enough to analyse.

import ./difference { max_block_size }

// A root mean square, in the samples' own units. 0 dBFS is 32,768, and -50 dBFS is about 100.
pub type Level = Int where 0 <= it <= 32_768

// A block's level is its root mean square about its own mean, so that a microphone's DC offset
// can't hold the gate open. Both sides are squared and multiplied out, which keeps this exact.
pub fn is_below(block: [i16], gate: Level) -> Bool {
  require block.size <= max_block_size

  var sum = 0, energy = 0
  for sample in block {
    sum += sample
    energy += Int(sample) * sample
  }

  size = i128(block.size)
  size * energy - i128(sum) * sum < (size * gate) * (size * gate)
}
