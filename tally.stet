// Finds the center of any number of pitches in fixed memory, by counting those at each whole cent.

part proofs/tally

import ./cents { Cents, out_of_range, rounded_mean }
import ./center {
  Center, cents_between, count_below, distance_of, estimates_between, is_median, kept_pitches_in,
  median_of, missed_blocks_in, pitches_between, pitches_of, sums_are_bounded,
}
import ./count { increased }
import ./span { Span }

// A pitch that's further than this from the median is a slip, and isn't kept.
const widest_kept = 300

// Index `i` of each list is for `lowest + i` cents. The pitches alone give the median and the
// swing. The estimates, which are the pitches and those that were withheld, give the mean.
pub type Tally {
  lowest: Cents,
  pitches_per_cent: List<Size>,
  estimates_per_cent: List<Size>,
  pub readonly pitch_count: Size = 0,
  estimate_count: Size = 0,
  missed_blocks: Size = 0,
  added: ProofOnly<List<Span>> = proof_only([]),
} where estimates_per_cent.size == pitches_per_cent.size
  claim @pitch_count == @added.size and @estimate_count == @added.sum(span => 1 + span.withheld)
  claim @missed_blocks == missed_blocks_in(@added)
  claim every span in @added {
    0 <= span.pitch - @lowest < @pitches_per_cent.size
      and 0 <= span.withheld_mean - @lowest < @pitches_per_cent.size
  }
  claim every i, count in @pitches_per_cent {
    count == pitches_of(@added).count(pitch => pitch == @lowest + i)
  }
  claim every i, count in @estimates_per_cent {
    count == estimates_between(@added, @lowest + i, @lowest + i + 1)
  }

pub spec fn Tally.spans(self) -> [Span] { @added }

// Makes room for pitches at this many consecutive cents.
pub fn Tally.new(width: Size) -> Tally {
  claim result.spans().size == 0

  Tally {
    lowest: 0,
    pitches_per_cent: List.filled(width, 0),
    estimates_per_cent: List.filled(width, 0),
  }
}

// Forgets the pitches, and moves the room for them to start at `lowest`.
pub fn Tally.restart(edit self, lowest: Cents) {
  claim @spans().size == 0

  @lowest = lowest
  @pitches_per_cent.fill(0)
  @estimates_per_cent.fill(0)
  @pitch_count = 0
  @estimate_count = 0
  @missed_blocks = 0
  @added = proof_only([])
}

pub fn Tally.add(edit self, span: Span) {
  claim @spans() == (old self).spans() + [span]
  claim never panics except [out_of_range, increased]

  at = span.pitch - @lowest
  withheld_at = span.withheld_mean - @lowest
  if not (0 <= at < @pitches_per_cent.size and 0 <= withheld_at < @pitches_per_cent.size) {
    out_of_range()
  }

  @estimate_count = increased(increased(@estimate_count, 1), span.withheld)
  @missed_blocks = increased(@missed_blocks, span.missed)
  @pitch_count += 1
  @pitches_per_cent[at] += 1
  @estimates_per_cent[at] += 1
  @estimates_per_cent[withheld_at] += span.withheld
  @added = proof_only(@added + [span])
}

// A tally doesn't keep its spans, so the caller has to say which was the oldest.
pub fn Tally.remove_oldest(edit self, span: Span) {
  proved require @spans().size > 0 and @spans()[0] == span

  claim @spans() == (old self).spans()[1..]
  claim never panics

  @estimate_count -= 1 + span.withheld
  @missed_blocks -= span.missed
  @pitch_count -= 1
  @pitches_per_cent[span.pitch - @lowest] -= 1
  @estimates_per_cent[span.pitch - @lowest] -= 1
  @estimates_per_cent[span.withheld_mean - @lowest] -= span.withheld
  @added = proof_only(@added[1..])
}

pub fn Tally.center(self) -> Center? {
  claim (result is none) == (@pitch_count == 0)
  claim if result is some(center) { center.is_of(@spans()) and center.kept_pitches > 0 }
  claim never panics
  claim terminates

  if @pitch_count == 0 { return none }
  middle = @median_index()
  first = max(middle - widest_kept, 0)
  end = min(middle + widest_kept + 1, @pitches_per_cent.size)
  var total: i128 = 0, counted_estimates: Size = 0, kept_pitches: Size = 0
  for i in first..end {
    invariant kept_pitches == pitches_between(pitches_of(@added), @lowest + first, @lowest + i).size
    invariant counted_estimates == estimates_between(@added, @lowest + first, @lowest + i)
    invariant total == cents_between(@added, @lowest + first, @lowest + i)

    proof one_cent_wider(@added, @lowest + first, @lowest + i)
    proof sums_are_bounded(@added, @lowest + first, @lowest + i + 1)
    total += i128(@estimates_per_cent[i]) * (@lowest + i)
    counted_estimates += @estimates_per_cent[i]
    kept_pitches += @pitches_per_cent[i]
  }

  proof sums_are_bounded(@added, @lowest + first, @lowest + end)
  proof kept_around(@added, @lowest + middle)
  proof same_between(@added, @lowest + first, @lowest + end, @lowest + middle)
  cents = rounded_mean(total, counted_estimates)
  swing = rounded_mean(@distance_from(cents, first, end), kept_pitches)
  Center { cents, counted_estimates, kept_pitches, swing, missed_blocks: @missed_blocks }
}

// Adds up how far from `center` the pitches are, of those whose index is from `first` to `end`.
fn Tally.distance_from(self, center: Cents, first: Size, end: Size) -> i128 {
  proved require first <= end <= @pitches_per_cent.size and end - first <= 601
  proved require @lowest + first <= center <= @lowest + end

  spec pitches = pitches_between(pitches_of(@added), @lowest + first, @lowest + end)

  claim result == distance_of(pitches, center) and 0 <= result <= 601 * pitches.size
  claim never panics
  claim terminates

  var distance: i128 = 0
  proof none_between(@added, @lowest + first)
  for i in first..end {
    spec so_far = pitches_between(pitches_of(@added), @lowest + first, @lowest + i)

    invariant distance == distance_of(so_far, center) and 0 <= distance <= 601 * so_far.size

    proof one_cent_wider(@added, @lowest + first, @lowest + i)
    proof one_cent_further(pitches_of(@added), @lowest + first, @lowest + i, center)
    distance += i128(@pitches_per_cent[i]) * (@lowest + i - center).abs()
  }

  distance
}

// Of two middle pitches, this finds the lower.
fn Tally.median_index(self) -> Size {
  require @pitch_count > 0

  claim result < @pitches_per_cent.size and is_median(pitches_of(@added), @lowest + result)
  claim never panics
  claim terminates

  var i = 0, passed = 0
  while 2 * (passed + @pitches_per_cent[i]) < @pitch_count {
    invariant 0 <= i < @pitches_per_cent.size and 2 * passed < @pitch_count
    invariant passed == count_below(pitches_of(@added), @lowest + i)
    decreases @pitches_per_cent.size - i

    proof one_cent_higher(pitches_of(@added), @lowest + i)
    passed += @pitches_per_cent[i]
    i += 1
  }

  i
}
