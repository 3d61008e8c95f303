// Finds the center of any number of pitches in fixed memory, by counting those at each whole cent.

part proofs/tally

import ./cents { Cents, mean_of, out_of_range, rounded_mean }
import ./count { increased }
import ./queue { Queue }
import ./span { Span }

// The rules, in terms of a list of all the spans. They share no function or constant with the code.

pub spec fn pitches_of(spans: [Span]) -> [Int] { spans.map(span => Int(span.pitch)) }

// Under half of the pitches are below the median, and at least half are at or below it. So of two
// middle ones, it's the lower.
pub spec fn is_median(pitches: [Int], cents: Int) -> Bool {
  2 * count_below(pitches, cents) < pitches.size <= 2 * count_below(pitches, cents + 1)
}

pub spec fn count_below(pitches: [Int], end: Int) -> Int { pitches.count(pitch => pitch < end) }

pub spec fn median_of(spans: [Span]) -> Int {
  pitches = pitches_of(spans)
  pitches.filter(pitch => is_median(pitches, pitch)).first() else 0
}

pub spec fn kept_of(spans: [Span]) -> [Int] {
  pitches_of(spans).filter(pitch => median_of(spans) - 300 <= pitch <= median_of(spans) + 300)
}

// How many blocks count toward the center. They're the pitches and the withheld estimates that are
// within 300 cents of the median.
pub spec fn counted_in(spans: [Span]) -> Int {
  blocks_between(spans, median_of(spans) - 300, median_of(spans) + 301)
}

pub spec fn center_of(spans: [Span]) -> Int {
  mean_of(cents_between(spans, median_of(spans) - 300, median_of(spans) + 301), counted_in(spans))
}

// How far the kept pitches are from the center, on average.
pub spec fn swing_of(spans: [Span]) -> Int {
  mean_of(distance_of(kept_of(spans), center_of(spans)), kept_of(spans).size)
}

pub spec fn distance_of(pitches: [Int], center: Int) -> Int {
  pitches.sum(pitch => (pitch - center).abs())
}

pub spec fn missed_in(spans: [Span]) -> Int { spans.sum(span => span.missed) }

pub spec fn blocks_between(spans: [Span], first: Int, end: Int) -> Int {
  spans.sum(span => {
    (if first <= span.pitch < end { 1 } else { 0 })
      + (if first <= span.withheld_mean < end { Int(span.withheld) } else { 0 })
  })
}

pub spec fn cents_between(spans: [Span], first: Int, end: Int) -> Int {
  spans.sum(span => {
    (if first <= span.pitch < end { Int(span.pitch) } else { 0 })
      + (if first <= span.withheld_mean < end { span.withheld * span.withheld_mean } else { 0 })
  })
}

// A pitch that's further than this from the median is a slip, and isn't kept.
const widest_kept = 300

pub data Center {
  // The mean of the blocks that count.
  cents: Cents,
  // How many blocks count, and how many of those are pitches.
  counted: Size,
  kept: Size,
  // How far those pitches are from the mean, on average.
  swing: Cents,
  // How many blocks the gaps missed.
  missed: Size,
}

pub spec fn Center.is_of(self, spans: [Span]) -> Bool {
  @cents == center_of(spans)
    and @counted == counted_in(spans)
    and @kept == kept_of(spans).size
    and @swing == swing_of(spans)
    and @missed == missed_in(spans)
}

// `counts[i]` is how many pitches are at `lowest + i` cents. `weights[i]` is how many blocks are,
// with the withheld estimates too.
pub type Tally {
  lowest: Cents,
  counts: List<Size>,
  weights: List<Size>,
  pub readonly size: Size = 0,
  blocks: Size = 0,
  missed: Size = 0,
  added: ProofOnly<List<Span>> = proof_only([]),
} where weights.size == counts.size
  claim @size == @added.size and @blocks == @added.sum(span => 1 + span.withheld)
  claim @missed == missed_in(@added)
  claim every span in @added {
    0 <= span.pitch - @lowest < @counts.size and 0 <= span.withheld_mean - @lowest < @counts.size
  }
  claim every i, count in @counts {
    count == pitches_of(@added).count(pitch => pitch == @lowest + i)
  }
  claim every i, weight in @weights {
    weight == blocks_between(@added, @lowest + i, @lowest + i + 1)
  }

pub spec fn Tally.spans(self) -> [Span] { @added }

// Makes room for pitches at this many consecutive cents.
pub fn Tally.new(width: Size) -> Tally {
  claim result.spans().size == 0

  Tally { lowest: 0, counts: List.filled(width, 0), weights: List.filled(width, 0) }
}

// Forgets the pitches, and moves the room for them to start at `lowest`.
pub fn Tally.restart(edit self, lowest: Cents) {
  claim @spans().size == 0

  @lowest = lowest
  @counts.fill(0)
  @weights.fill(0)
  @size = 0
  @blocks = 0
  @missed = 0
  @added = proof_only([])
}

pub fn Tally.add(edit self, span: Span) {
  claim @spans() == (old self).spans() + [span]
  claim never panics except [out_of_range, increased]

  at = span.pitch - @lowest
  withheld_at = span.withheld_mean - @lowest
  if not (0 <= at < @counts.size and 0 <= withheld_at < @counts.size) { out_of_range() }
  @blocks = increased(increased(@blocks, 1), span.withheld)
  @missed = increased(@missed, span.missed)
  @size += 1
  @counts[at] += 1
  @weights[at] += 1
  @weights[withheld_at] += span.withheld
  @added = proof_only(@added + [span])
}

fn Tally.remove_oldest(edit self, span: Span) {
  proved require @added.size > 0 and @added[0] == span

  claim @added == (old @added)[1..]
  claim never panics

  @blocks -= 1 + span.withheld
  @missed -= span.missed
  @size -= 1
  @counts[span.pitch - @lowest] -= 1
  @weights[span.pitch - @lowest] -= 1
  @weights[span.withheld_mean - @lowest] -= span.withheld
  @added = proof_only(@added[1..])
}

pub fn Tally.center(self) -> Center? {
  claim (result is none) == (@size == 0)
  claim if result is some(center) { center.is_of(@spans()) and center.kept > 0 }
  claim never panics
  claim terminates

  if @size == 0 { return none }
  middle = @median_index()
  first = max(middle - widest_kept, 0)
  end = min(middle + widest_kept + 1, @counts.size)
  var total: i128 = 0, counted: Size = 0, kept: Size = 0
  for i in first..end {
    invariant kept == between(pitches_of(@added), @lowest + first, @lowest + i).size
    invariant counted == blocks_between(@added, @lowest + first, @lowest + i)
    invariant total == cents_between(@added, @lowest + first, @lowest + i)

    proof one_cent_wider(@added, @lowest + first, @lowest + i)
    proof sums_are_bounded(@added, @lowest + first, @lowest + i + 1)
    total += i128(@weights[i]) * (@lowest + i)
    counted += @weights[i]
    kept += @counts[i]
  }

  proof sums_are_bounded(@added, @lowest + first, @lowest + end)
  proof kept_around(@added, @lowest + middle)
  proof same_between(@added, @lowest + first, @lowest + end, @lowest + middle)
  cents = rounded_mean(total, counted)
  swing = rounded_mean(@distance_from(cents, first, end), kept)
  Center { cents, counted, kept, swing, missed: @missed }
}

// Adds up how far from `center` the pitches are, of those whose index is from `first` to `end`.
fn Tally.distance_from(self, center: Cents, first: Size, end: Size) -> i128 {
  proved require first <= end <= @counts.size and end - first <= 601
  proved require @lowest + first <= center <= @lowest + end

  spec pitches = between(pitches_of(@added), @lowest + first, @lowest + end)

  claim result == distance_of(pitches, center) and 0 <= result <= 601 * pitches.size
  claim never panics
  claim terminates

  var distance: i128 = 0
  proof none_between(@added, @lowest + first)
  for i in first..end {
    spec so_far = between(pitches_of(@added), @lowest + first, @lowest + i)

    invariant distance == distance_of(so_far, center) and 0 <= distance <= 601 * so_far.size

    proof one_cent_wider(@added, @lowest + first, @lowest + i)
    proof one_cent_further(pitches_of(@added), @lowest + first, @lowest + i, center)
    distance += i128(@counts[i]) * (@lowest + i - center).abs()
  }

  distance
}

// Of two middle pitches, this finds the lower.
fn Tally.median_index(self) -> Size {
  require @size > 0

  claim result < @counts.size and is_median(pitches_of(@added), @lowest + result)
  claim never panics
  claim terminates

  var i = 0, passed = 0
  while 2 * (passed + @counts[i]) < @size {
    invariant 0 <= i < @counts.size and 2 * passed < @size
    invariant passed == count_below(pitches_of(@added), @lowest + i)
    decreases @counts.size - i

    proof one_cent_higher(pitches_of(@added), @lowest + i)
    passed += @counts[i]
    i += 1
  }

  i
}

// A tally of just the latest spans.
pub type Window { tally: Tally, queue: Queue }
  claim @queue.spans() == @tally.added

pub spec fn Window.spans(self) -> [Span] { @tally.added }
pub spec fn Window.capacity(self) -> Int { @queue.capacity() }

pub fn Window.new(width: Size, capacity: Size) -> Window {
  require capacity > 0

  claim result.spans().size == 0 and result.capacity() == capacity

  Window { tally: Tally.new(width), queue: Queue.new(capacity) }
}

pub fn Window.restart(edit self, lowest: Cents) {
  claim @spans().size == 0 and @capacity() == (old self).capacity()

  @tally.restart(lowest)
  @queue.clear()
}

// Adds a span, in place of the oldest one if the window is full.
pub fn Window.add(edit self, span: Span) {
  spec before = (old self).spans()

  claim @spans() == (if before.size == @capacity() { before[1..] } else { before }) + [span]
  claim @capacity() == (old self).capacity()
  claim never panics except [out_of_range, increased]

  if @queue.push(span) is some(oldest) { @tally.remove_oldest(oldest) }
  @tally.add(span)
}

pub fn Window.center(self) -> Center? {
  claim (result is none) == (@spans().size == 0)
  claim if result is some(center) { center.cents == center_of(@spans()) }

  @tally.center()
}
