// Proves that counting the pitches at each cent is as good as keeping them all.

part of tally

proof fn one_cent_higher(pitches: [Int], end: Int) {
  claim count_below(pitches, end + 1)
    == count_below(pitches, end) + pitches.count(pitch => pitch == end)
}

// There's only one median, and it's one of the pitches.
proof fn kept_around(spans: [Span], median: Int) {
  require is_median(pitches_of(spans), median)

  spec pitches = pitches_of(spans)

  claim median_of(spans) == median
  claim kept_pitches_in(spans) == pitches_between(pitches, median - 300, median + 301)
  claim kept_pitches_in(spans).size > 0

  prove pitches.has(median)
}

proof fn none_between(spans: [Span], first: Int) {
  claim pitches_between(pitches_of(spans), first, first).size == 0
  claim estimates_between(spans, first, first) == 0 and cents_between(spans, first, first) == 0
}

proof fn one_cent_wider(spans: [Span], first: Int, end: Int) {
  require first <= end

  spec pitches = pitches_of(spans)
  spec count = pitches.count(pitch => pitch == end)
  spec estimates = estimates_between(spans, end, end + 1)

  claim pitches_between(pitches, first, end + 1).size
    == pitches_between(pitches, first, end).size + count
  claim estimates_between(spans, first, end + 1) == estimates_between(spans, first, end) + estimates
  claim cents_between(spans, first, end + 1) == cents_between(spans, first, end) + estimates * end
}

proof fn one_cent_further(pitches: [Int], first: Int, end: Int, center: Int) {
  require first <= end

  spec count = pitches.count(pitch => pitch == end)

  claim distance_of(pitches_between(pitches, first, end + 1), center)
    == distance_of(pitches_between(pitches, first, end), center) + count * (end - center).abs()
}

// It makes no difference that the room for pitches ends within 300 cents of their median.
proof fn same_between(spans: [Span], first: Int, end: Int, median: Int) {
  require every span in spans {
    (first <= span.pitch < end) == (median - 300 <= span.pitch < median + 301)
      and (first <= span.withheld_mean < end) == (median - 300 <= span.withheld_mean < median + 301)
  }

  spec pitches = pitches_of(spans)

  claim pitches_between(pitches, first, end) == pitches_between(pitches, median - 300, median + 301)
  claim estimates_between(spans, first, end) == estimates_between(spans, median - 300, median + 301)
  claim cents_between(spans, first, end) == cents_between(spans, median - 300, median + 301)
}
