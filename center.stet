// Says what the center of a list of spans is. tally.stet has the code that finds it.

part proofs/center

import ./cents { Cents, mean_of }
import ./span { Span }

pub data Center {
  // The mean of the estimates that count.
  cents: Cents,
  // How many pitches are within 300 cents of their median. The others are slips.
  kept_pitches: Size,
  // How many estimates count. They're the kept pitches, and the withheld ones that are as near.
  counted_estimates: Size,
  // How far the kept pitches are from the mean, on average.
  swing: Cents,
  // How many blocks the gaps missed.
  missed_blocks: Size,
}

pub spec fn Center.is_of(self, spans: [Span]) -> Bool {
  @cents == center_of(spans)
    and @counted_estimates == counted_estimates_in(spans)
    and @kept_pitches == kept_pitches_in(spans).size
    and @swing == swing_of(spans)
    and @missed_blocks == missed_blocks_in(spans)
}

// The rules, in terms of a list of all the spans. They share no function or constant with the code.

pub spec fn pitches_of(spans: [Span]) -> [Int] { spans.map(span => Int(span.pitch)) }

// Under half of the pitches are below the median, and at least half are at or below it. So of two
// middle ones, it's the lower.
pub spec fn is_median(pitches: [Int], cents: Int) -> Bool {
  2 * count_below(pitches, cents) < pitches.size <= 2 * count_below(pitches, cents + 1)
}

pub spec fn count_below(pitches: [Int], end: Int) -> Int { pitches.count(pitch => pitch < end) }

pub spec fn median_of(spans: [Span]) -> Int {
  pitches = pitches_of(spans)
  pitches.filter(pitch => is_median(pitches, pitch)).first() else 0
}

pub spec fn kept_pitches_in(spans: [Span]) -> [Int] {
  pitches_of(spans).filter(pitch => median_of(spans) - 300 <= pitch <= median_of(spans) + 300)
}

// How many estimates count toward the center. They're the pitches and the withheld ones that are
// within 300 cents of the median.
pub spec fn counted_estimates_in(spans: [Span]) -> Int {
  estimates_between(spans, median_of(spans) - 300, median_of(spans) + 301)
}

pub spec fn center_of(spans: [Span]) -> Int {
  mean_of(
    cents_between(spans, median_of(spans) - 300, median_of(spans) + 301),
    counted_estimates_in(spans),
  )
}

// How far the kept pitches are from the center, on average.
pub spec fn swing_of(spans: [Span]) -> Int {
  mean_of(distance_of(kept_pitches_in(spans), center_of(spans)), kept_pitches_in(spans).size)
}

pub spec fn distance_of(pitches: [Int], center: Int) -> Int {
  pitches.sum(pitch => (pitch - center).abs())
}

pub spec fn missed_blocks_in(spans: [Span]) -> Int { spans.sum(span => span.missed) }

pub spec fn estimates_between(spans: [Span], first: Int, end: Int) -> Int {
  spans.sum(span => {
    (if first <= span.pitch < end { 1 } else { 0 })
      + (if first <= span.withheld_mean < end { Int(span.withheld) } else { 0 })
  })
}

pub spec fn cents_between(spans: [Span], first: Int, end: Int) -> Int {
  spans.sum(span => {
    (if first <= span.pitch < end { Int(span.pitch) } else { 0 })
      + (if first <= span.withheld_mean < end { span.withheld * span.withheld_mean } else { 0 })
  })
}
