// Proves that a center lies among the spans that it comes from.

part of center

pub spec fn between(pitches: [Int], first: Int, end: Int) -> [Int] {
  pitches.filter(pitch => first <= pitch < end)
}

pub proof fn sums_are_bounded(spans: [Span], first: Int, end: Int) {
  spec blocks = blocks_between(spans, first, end)

  claim between(pitches_of(spans), first, end).size
    <= blocks
    <= spans.sum(span => 1 + span.withheld)
  claim first * blocks <= cents_between(spans, first, end) <= end * blocks
  claim -20_000 * blocks <= cents_between(spans, first, end) <= 20_000 * blocks
}

// A center is never beyond all that was heard.
pub proof fn center_is_among(spans: [Span], bound: Int) {
  require kept_of(spans).size > 0

  claim if spans.all(span => span.is_above(bound - 1)) { center_of(spans) >= bound }
  claim if spans.all(span => span.is_below(bound + 1)) { center_of(spans) <= bound }

  sums_are_bounded(spans, median_of(spans) - 300, median_of(spans) + 301)
  total_is_among(spans, median_of(spans) - 300, median_of(spans) + 301, bound)
}

proof fn total_is_among(spans: [Span], first: Int, end: Int, bound: Int) {
  spec total = cents_between(spans, first, end)
  spec blocks = blocks_between(spans, first, end)

  claim if spans.all(span => span.is_above(bound - 1)) { total >= bound * blocks }
  claim if spans.all(span => span.is_below(bound + 1)) { total <= bound * blocks }
}
