// The lengths of time that a verdict's rules go by.

// Each is a count of blocks, rounded up.
pub data Times {
  // A gap that misses this many is a break.
  shortest_break: Size,
  // How many of a note's first pitches are its entry, and how many of its last are its ending.
  entry: Size,
  ending: Size,
  // A note in which fewer than this sound is too short.
  shortest_note: Size,
  second: Size,
} where ending > 0 and second > 0

pub fn Times.of(sample_rate: Size, block_size: Size) -> Times {
  require sample_rate > 0, block_size > 0

  claim is_fewest(result.shortest_break, block_size, sample_rate, tenths: 1)
  claim is_fewest(result.entry, block_size, sample_rate, tenths: 2)
  claim is_fewest(result.ending, block_size, sample_rate, tenths: 2)
  claim is_fewest(result.shortest_note, block_size, sample_rate, tenths: 7)
  claim is_fewest(result.second, block_size, sample_rate, tenths: 10)

  Times {
    shortest_break: sample_rate.ceil_div(10 * block_size),
    entry: sample_rate.ceil_div(5 * block_size),
    ending: sample_rate.ceil_div(5 * block_size),
    shortest_note: (7 * sample_rate).ceil_div(10 * block_size),
    second: sample_rate.ceil_div(block_size),
  }
}

// These are the fewest blocks that last so many tenths of a second.
pub spec fn is_fewest(blocks: Int, block_size: Int, sample_rate: Int, tenths: Int) -> Bool {
  10 * (blocks - 1) * block_size < tenths * sample_rate <= 10 * blocks * block_size
}
