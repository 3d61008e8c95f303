// The difference function of a block. Its value at a lag says how unlike itself the block is that
// many samples later, so it dips at the sung period and at each multiple of it.

// One squared gap is under 2^32, so a sum of this many is exact in an Int.
pub const max_block_size = 1 << 30

// The definition, for this many lags. Every lag is summed over the same window, which is what
// remains of the block once there's room for the longest lag.
pub spec fn of(block: [i16], lags: Int) -> [Int] {
  require 0 <= lags <= block.size <= max_block_size

  claim result.size == lags and every total in result { 0 <= total <= 1 << 62 }

  range_list(0, lags).map(lag => squared_gaps(block, lag, block.size - lags))
}

spec fn squared_gaps(block: [i16], lag: Int, count: Int) -> Int {
  require 0 <= lag, 0 <= count, lag + count <= block.size
  decreases count

  claim 0 <= result <= count * (1 << 32)

  if count == 0 { return 0 }
  gap = Int(block[count - 1]) - block[count - 1 + lag]
  squared_gaps(block, lag, count - 1) + gap * gap
}

// The same as code, summed sample by sample.
fn plain_fill(block: [i16], edit differences: [Int]) {
  require differences.size <= block.size <= max_block_size

  claim never panics  // So that `fill` has to match it on every block.
  claim differences == of(block, differences.size)

  window = block.size - differences.size
  for lag in 0..differences.size {
    invariant every done in 0..lag { differences[done] == squared_gaps(block, done, window) }

    var total = 0
    for i in 0..window {
      gap = Int(block[i]) - block[i + lag]
      total += gap * gap
    }

    differences[lag] = total
  }
}

// Sets `differences[lag]` for each lag. Since (a - b)² = a² + b² - 2ab, a difference is the energy
// of the window, plus that of the shifted window, less twice their correlation. The shifted energy
// is a running total, which gains one sample and loses one from each lag to the next.
pub fn fill(block: [i16], edit differences: [Int]) {
  require differences.size <= block.size <= max_block_size

  claim same as plain_fill
  claim differences == of(block, differences.size)

  window = block.size - differences.size
  energy = correlation(block, 0, window)
  var shifted_energy = energy
  for lag in 0..differences.size {
    invariant shifted_energy == products(block, lag, lag, window)
    invariant differences == plain_fill.after(lag).differences

    // After each sample, the plain sum is the same three terms over the samples so far.
    prove every i in 0..window + 1 {
      plain_fill.after(lag, i).total
        == products(block, 0, 0, i) + products(block, lag, lag, i) - 2 * products(block, 0, lag, i)
    }

    proof energy_slides(block, lag, window)

    differences[lag] = energy + shifted_energy - 2 * correlation(block, lag, window)
    shifted_energy += square(block[lag + window]) - square(block[lag])
  }
}

// The sum of `block[first + i] * block[second + i]`, for each i below `count`.
spec fn products(block: [i16], first: Int, second: Int, count: Int) -> Int {
  require 0 <= first, 0 <= second, 0 <= count
  require first + count <= block.size, second + count <= block.size
  decreases count

  claim -count * (1 << 30) <= result <= count * (1 << 30)

  if count == 0 { return 0 }
  last = count - 1
  products(block, first, second, last) + Int(block[first + last]) * block[second + last]
}

proof fn energy_slides(block: [i16], lag: Int, window: Int) {
  require 0 <= lag, 0 <= window, lag + window < block.size
  decreases window

  claim products(block, lag + 1, lag + 1, window)
    == products(block, lag, lag, window) + square(block[lag + window]) - square(block[lag])

  if window > 0 { energy_slides(block, lag, window - 1) }
}

fn square(sample: i16) -> Int { Int(sample) * sample }

// A sample times a byte is under 2^23, so this many of those products add up in an i32.
const chunk_size = 256

// Returns the sum of `block[i] * block[i + lag]` over the window. Nearly all the time is spent
// here.
simd fn correlation(block: [i16], lag: Size, window: Size) -> Int {
  require lag + window <= block.size <= max_block_size

  claim result == products(block, 0, lag, window)

  var total = 0, at = 0
  while at + chunk_size <= window {
    invariant 0 <= at <= window and total == products(block, 0, lag, at)

    total += chunk_correlation(block, lag, at, chunk_size)
    at += chunk_size
  }

  total + chunk_correlation(block, lag, at, window - at)
}

// Multiplies by a sample's two bytes separately. That keeps the sums in 32-bit vector lanes, which
// is about four times as fast as summing whole products in 64 bits.
inline fn chunk_correlation(block: [i16], lag: Size, start: Size, count: Size) -> Int {
  require count <= chunk_size, start + count + lag <= block.size

  claim result == products(block, 0, lag, start + count) - products(block, 0, lag, start)

  var high: i32 = 0, low: i32 = 0
  for i in start..start + count {
    // The two sums, put back together, are the sum of the whole products so far.
    invariant Int(high) * 256 + low == products(block, 0, lag, i) - products(block, 0, lag, start)

    high += i32(block[i] >> 8) * i32(block[i + lag])
    low += i32(block[i] & 255) * i32(block[i + lag])
  }

  Int(high) * 256 + low
}
