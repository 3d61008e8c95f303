// Proves that a center lies among the spans that it comes from.

part of center

pub spec fn pitches_between(pitches: [Int], first: Int, end: Int) -> [Int] {
  pitches.filter(pitch => first <= pitch < end)
}

pub proof fn sums_are_bounded(spans: [Span], first: Int, end: Int) {
  spec estimates = estimates_between(spans, first, end)

  claim pitches_between(pitches_of(spans), first, end).size
    <= estimates
    <= spans.sum(span => 1 + span.withheld)
  claim first * estimates <= cents_between(spans, first, end) <= end * estimates
  claim -20_000 * estimates <= cents_between(spans, first, end) <= 20_000 * estimates
}

// A center is never beyond all that was heard.
pub proof fn center_is_among(spans: [Span], bound: Int) {
  require kept_pitches_in(spans).size > 0

  claim if spans.all(span => span.is_above(bound - 1)) { center_of(spans) >= bound }
  claim if spans.all(span => span.is_below(bound + 1)) { center_of(spans) <= bound }

  sums_are_bounded(spans, median_of(spans) - 300, median_of(spans) + 301)
  total_is_among(spans, median_of(spans) - 300, median_of(spans) + 301, bound)
}

proof fn total_is_among(spans: [Span], first: Int, end: Int, bound: Int) {
  spec total = cents_between(spans, first, end)
  spec estimates = estimates_between(spans, first, end)

  claim if spans.all(span => span.is_above(bound - 1)) { total >= bound * estimates }
  claim if spans.all(span => span.is_below(bound + 1)) { total <= bound * estimates }
}
