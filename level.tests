expect is_below([99, -99, 99, -99], 100)
expect not is_below([100, -100, 100, -100], 100)
expect not is_below([0, 0], 0)

test "a DC offset doesn't count toward the level" (offset: i8) {
  middle = i16(offset) * 200
  expect is_below([middle + 99, middle - 99], 100)
  expect not is_below([middle + 100, middle - 100], 100)
}

test "the gate agrees with a level that's worked out in floats" (first: i16, rest: [i16]) {
  block = rest.map(sample => sample) + [first]
  mean = block.sum(sample => F64(sample)) / F64(block.size)
  level = (block.sum(sample => (F64(sample) - mean).powi(2)) / F64(block.size)).sqrt()

  expect not is_below(block, (level - 0.001).floor().to_int_clamped(0, 32_768))
  expect is_below(block, (level + 0.001).ceil().to_int_clamped(0, 32_768))
}

expect of([7]) == 0
expect of([1050, 950]) == 50
expect of([0, 199]) == 99
expect of([32_767, -32_768]) == 32_767
expect of([-32_768, -32_768]) == 0

test "a block's level is the highest gate that it opens" (first: i16, rest: [i16]) {
  block = rest.map(sample => sample) + [first]
  expect not is_below(block, of(block))
  expect is_below(block, of(block) + 1)
}
