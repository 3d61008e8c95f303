// The difference function of a block. Its value at a lag says how unlike itself the block is that
// many samples later, so it dips at the sung period and at each multiple of it.

// One squared gap is under 2^32, so a sum of this many is exact in an Int.
pub const max_block_size = 1 << 30

// The definition, summed sample by sample. Every lag is summed over the same window, which is what
// remains of the block once there's room for the longest lag.
fn plain_fill(block: [i16], edit differences: [Int]) {
  require differences.size <= block.size <= max_block_size

  window = block.size - differences.size
  for lag in 0..differences.size {
    var total = 0
    for i in 0..window {
      gap = Int(block[i]) - block[i + lag]
      total += gap * gap
    }

    differences[lag] = total
  }
}

// Sets `differences[lag]` for each lag. Since (a - b)² = a² + b² - 2ab, a difference is the energy
// of the window, plus that of the shifted window, less twice their correlation. The shifted energy
// is a running total, which gains one sample and loses one from each lag to the next.
pub fn fill(block: [i16], edit differences: [Int]) {
  require differences.size <= block.size <= max_block_size

  tested claim same as plain_fill

  window = block.size - differences.size
  energy = correlation(block, 0, window)
  var shifted_energy = energy
  for lag in 0..differences.size {
    differences[lag] = energy + shifted_energy - 2 * correlation(block, lag, window)
    shifted_energy += square(block[lag + window]) - square(block[lag])
  }
}

fn square(sample: i16) -> Int { Int(sample) * sample }

// A sample times a byte is under 2^23, so this many of those products add up in an i32.
const chunk_size = 256

// Returns the sum of `block[i] * block[i + lag]` over the window. Nearly all the time is spent
// here.
simd fn correlation(block: [i16], lag: Size, window: Size) -> Int {
  require lag + window <= block.size <= max_block_size

  var total = 0, at = 0
  while at + chunk_size <= window {
    total += chunk_correlation(block, lag, at, chunk_size)
    at += chunk_size
  }

  total + chunk_correlation(block, lag, at, window - at)
}

// Multiplies by a sample's two bytes separately. That keeps the sums in 32-bit vector lanes, which
// is about four times as fast as summing whole products in 64 bits.
inline fn chunk_correlation(block: [i16], lag: Size, start: Size, count: Size) -> Int {
  require count <= chunk_size, start + count + lag <= block.size

  var high: i32 = 0, low: i32 = 0
  for i in start..start + count {
    high += i32(block[i] >> 8) * i32(block[i + lag])
    low += i32(block[i] & 255) * i32(block[i + lag])
  }

  Int(high) * 256 + low
}
