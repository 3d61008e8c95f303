import random

fn differences_of(block: [i16], lags: Size) -> List<Int> {
  var running = List.filled(lags, -1), plain = List.filled(lags, -1)
  fill(block, edit running)
  plain_fill(block, edit plain)
  expect running == plain
  running
}

test "a small block, worked out by hand" {
  expect differences_of([1, 4, -2, 1, 4, -2, 1], 4) == [0, 54, 54, 0]
}

test "noise at full scale, with windows on each side of a whole chunk" (seed: u32) {
  var rng = random.new(seed)
  for window in [0, 1, 255, 256, 257, 512, 700] {
    block = List.filled_by(window + 9, _ => i16(rng.between(-32_768, 32_767)))
    _ = differences_of(block, 9)
  }
}

test "the most extreme samples don't overflow a lane" {
  even: i16 = each(-32_768, -1, 255, 32_767)
  odd: i16 = each(-32_768, 32_767)
  block = List.filled_by(603, i => if i % 2 == 0 { even } else { odd })
  gap = Int(even) - odd
  expect differences_of(block, 3) == [0, 600 * gap * gap, 0]
}
