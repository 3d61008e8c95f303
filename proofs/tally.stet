// Proves that counting the pitches at each cent is as good as keeping them all.

part of tally

proof fn one_cent_higher(pitches: [Int], end: Int) {
  claim count_below(pitches, end + 1)
    == count_below(pitches, end) + pitches.count(pitch => pitch == end)
}

// There's only one median, and it's one of the pitches.
proof fn kept_around(pitches: [Int], median: Int) {
  require is_median(pitches, median)

  claim kept_of(pitches) == between(pitches, median - 300, median + 301)
  claim kept_of(pitches).size > 0

  prove pitches.has(median)
  prove every other in pitches {
    if is_median(pitches, other) { other == median }
  } by {
    counts_rise(pitches, min(other, median) + 1, max(other, median))
  }
}

proof fn counts_rise(pitches: [Int], low: Int, high: Int) {
  claim if low <= high { count_below(pitches, low) <= count_below(pitches, high) }
}

spec fn between(pitches: [Int], first: Int, end: Int) -> [Int] {
  pitches.filter(pitch => first <= pitch < end)
}

proof fn none_between(pitches: [Int], first: Int) { claim between(pitches, first, first).size == 0 }

proof fn one_cent_wider(pitches: [Int], first: Int, end: Int) {
  require first <= end

  spec count = pitches.count(pitch => pitch == end)

  claim between(pitches, first, end + 1).size == between(pitches, first, end).size + count
  claim between(pitches, first, end + 1).sum() == between(pitches, first, end).sum() + count * end
}

proof fn sum_is_bounded(pitches: [Int], first: Int, end: Int) {
  require every pitch in pitches { -20_000 <= pitch <= 20_000 }

  spec part = between(pitches, first, end)

  claim -20_000 * part.size <= part.sum() <= 20_000 * part.size
}

// A center is never beyond all of its pitches.
pub proof fn center_is_among(pitches: [Int], bound: Int) {
  require kept_of(pitches).size > 0

  claim if pitches.all(pitch => pitch >= bound) { center_of(pitches) >= bound }
  claim if pitches.all(pitch => pitch <= bound) { center_of(pitches) <= bound }

  spec kept = kept_of(pitches)
  prove if pitches.all(pitch => pitch >= bound) { kept.sum() >= bound * kept.size }
  prove if pitches.all(pitch => pitch <= bound) { kept.sum() <= bound * kept.size }
}
