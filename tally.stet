// Finds the center of any number of pitches in fixed memory, by counting those at each whole cent.

part proofs/tally

import ./cents { Cents, out_of_range, rounded_mean }
import ./center {
  Center, between, blocks_between, cents_between, count_below, distance_of, is_median, kept_of,
  median_of, missed_in, pitches_of, sums_are_bounded,
}
import ./count { increased }
import ./span { Span }

// A pitch that's further than this from the median is a slip, and isn't kept.
const widest_kept = 300

// `counts[i]` is how many pitches are at `lowest + i` cents. `weights[i]` is how many blocks are,
// with the withheld estimates too.
pub type Tally {
  lowest: Cents,
  counts: List<Size>,
  weights: List<Size>,
  pub readonly size: Size = 0,
  blocks: Size = 0,
  missed: Size = 0,
  added: ProofOnly<List<Span>> = proof_only([]),
} where weights.size == counts.size
  claim @size == @added.size and @blocks == @added.sum(span => 1 + span.withheld)
  claim @missed == missed_in(@added)
  claim every span in @added {
    0 <= span.pitch - @lowest < @counts.size and 0 <= span.withheld_mean - @lowest < @counts.size
  }
  claim every i, count in @counts {
    count == pitches_of(@added).count(pitch => pitch == @lowest + i)
  }
  claim every i, weight in @weights {
    weight == blocks_between(@added, @lowest + i, @lowest + i + 1)
  }

pub spec fn Tally.spans(self) -> [Span] { @added }

// Makes room for pitches at this many consecutive cents.
pub fn Tally.new(width: Size) -> Tally {
  claim result.spans().size == 0

  Tally { lowest: 0, counts: List.filled(width, 0), weights: List.filled(width, 0) }
}

// Forgets the pitches, and moves the room for them to start at `lowest`.
pub fn Tally.restart(edit self, lowest: Cents) {
  claim @spans().size == 0

  @lowest = lowest
  @counts.fill(0)
  @weights.fill(0)
  @size = 0
  @blocks = 0
  @missed = 0
  @added = proof_only([])
}

pub fn Tally.add(edit self, span: Span) {
  claim @spans() == (old self).spans() + [span]
  claim never panics except [out_of_range, increased]

  at = span.pitch - @lowest
  withheld_at = span.withheld_mean - @lowest
  if not (0 <= at < @counts.size and 0 <= withheld_at < @counts.size) { out_of_range() }
  @blocks = increased(increased(@blocks, 1), span.withheld)
  @missed = increased(@missed, span.missed)
  @size += 1
  @counts[at] += 1
  @weights[at] += 1
  @weights[withheld_at] += span.withheld
  @added = proof_only(@added + [span])
}

// A tally doesn't keep its spans, so the caller has to say which was the oldest.
pub fn Tally.remove_oldest(edit self, span: Span) {
  proved require @spans().size > 0 and @spans()[0] == span

  claim @spans() == (old self).spans()[1..]
  claim never panics

  @blocks -= 1 + span.withheld
  @missed -= span.missed
  @size -= 1
  @counts[span.pitch - @lowest] -= 1
  @weights[span.pitch - @lowest] -= 1
  @weights[span.withheld_mean - @lowest] -= span.withheld
  @added = proof_only(@added[1..])
}

pub fn Tally.center(self) -> Center? {
  claim (result is none) == (@size == 0)
  claim if result is some(center) { center.is_of(@spans()) and center.kept > 0 }
  claim never panics
  claim terminates

  if @size == 0 { return none }
  middle = @median_index()
  first = max(middle - widest_kept, 0)
  end = min(middle + widest_kept + 1, @counts.size)
  var total: i128 = 0, counted: Size = 0, kept: Size = 0
  for i in first..end {
    invariant kept == between(pitches_of(@added), @lowest + first, @lowest + i).size
    invariant counted == blocks_between(@added, @lowest + first, @lowest + i)
    invariant total == cents_between(@added, @lowest + first, @lowest + i)

    proof one_cent_wider(@added, @lowest + first, @lowest + i)
    proof sums_are_bounded(@added, @lowest + first, @lowest + i + 1)
    total += i128(@weights[i]) * (@lowest + i)
    counted += @weights[i]
    kept += @counts[i]
  }

  proof sums_are_bounded(@added, @lowest + first, @lowest + end)
  proof kept_around(@added, @lowest + middle)
  proof same_between(@added, @lowest + first, @lowest + end, @lowest + middle)
  cents = rounded_mean(total, counted)
  swing = rounded_mean(@distance_from(cents, first, end), kept)
  Center { cents, counted, kept, swing, missed: @missed }
}

// Adds up how far from `center` the pitches are, of those whose index is from `first` to `end`.
fn Tally.distance_from(self, center: Cents, first: Size, end: Size) -> i128 {
  proved require first <= end <= @counts.size and end - first <= 601
  proved require @lowest + first <= center <= @lowest + end

  spec pitches = between(pitches_of(@added), @lowest + first, @lowest + end)

  claim result == distance_of(pitches, center) and 0 <= result <= 601 * pitches.size
  claim never panics
  claim terminates

  var distance: i128 = 0
  proof none_between(@added, @lowest + first)
  for i in first..end {
    spec so_far = between(pitches_of(@added), @lowest + first, @lowest + i)

    invariant distance == distance_of(so_far, center) and 0 <= distance <= 601 * so_far.size

    proof one_cent_wider(@added, @lowest + first, @lowest + i)
    proof one_cent_further(pitches_of(@added), @lowest + first, @lowest + i, center)
    distance += i128(@counts[i]) * (@lowest + i - center).abs()
  }

  distance
}

// Of two middle pitches, this finds the lower.
fn Tally.median_index(self) -> Size {
  require @size > 0

  claim result < @counts.size and is_median(pitches_of(@added), @lowest + result)
  claim never panics
  claim terminates

  var i = 0, passed = 0
  while 2 * (passed + @counts[i]) < @size {
    invariant 0 <= i < @counts.size and 2 * passed < @size
    invariant passed == count_below(pitches_of(@added), @lowest + i)
    decreases @counts.size - i

    proof one_cent_higher(pitches_of(@added), @lowest + i)
    passed += @counts[i]
    i += 1
  }

  i
}
