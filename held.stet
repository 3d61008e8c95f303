// Sums up a note's held spans, which are those after its entry and before its ending.

import ./cents { Cents, out_of_range }
import ./center { Center, center_of }
import ./count { increased }
import ./queue { Queue }
import ./span { Span }
import ./tally { Tally }
import ./times { Times }
import ./window { Window }

// The rules, in terms of a list of the spans. They share no function with the code.

// Once there's a second of them, the last ones are the ending.
pub spec fn without_ending(spans: [Span], times: Times) -> [Span] {
  if spans.size < times.second { spans } else { spans[..max(spans.size - times.ending, 0)] }
}

pub spec fn is_drift_of(held: [Span], times: Times, drift: Int?) -> Bool {
  if held.size < 2 * times.second { return drift is none }
  drift is some(cents)
    and cents == center_of(held[held.size - times.second..]) - center_of(held[..times.second])
}

// Any pitch may turn out to be in the ending, so each waits in `latest` until enough have followed.
pub type Held {
  pub readonly times: Times,
  // These don't wait. Until it's full there's no ending, and it has all that's held.
  first_second: Tally,
  latest: Queue,
  // The ones that have left `latest`, and the last second of those.
  earlier: Tally,
  last_second: Window,
  added: ProofOnly<List<Span>> = proof_only([]),
}
  claim @first_second.spans() == @added[..min(@times.second, @added.size)]
  claim @latest.capacity() == @times.ending and @last_second.capacity() == @times.second
  claim @latest.spans() == @added[max(@added.size - @times.ending, 0)..]
  claim @earlier.spans() == @added[..max(@added.size - @times.ending, 0)]
  claim @last_second.spans() == @earlier.spans()[max(@earlier.pitch_count - @times.second, 0)..]

// All that it has been given, of which the latest may be the ending.
pub spec fn Held.with_ending(self) -> [Span] { @added }

pub spec fn Held.spans(self) -> [Span] { without_ending(@added, @times) }

// Makes room for pitches at `width` consecutive cents.
pub fn Held.new(times: Times, width: Size) -> Held {
  claim result.with_ending().size == 0 and result.times == times

  Held {
    times,
    first_second: Tally.new(width),
    latest: Queue.new(times.ending),
    earlier: Tally.new(width),
    last_second: Window.new(width, times.second),
  }
}

// Forgets the pitches, and moves the room for them to start at `lowest`.
pub fn Held.restart(edit self, lowest: Cents) {
  claim @with_ending().size == 0 and @times == old @times

  @first_second.restart(lowest)
  @latest.clear()
  @earlier.restart(lowest)
  @last_second.restart(lowest)
  @added = proof_only([])
}

pub fn Held.add(edit self, span: Span) {
  claim @with_ending() == (old self).with_ending() + [span] and @times == old @times
  claim never panics except [out_of_range, increased]

  if not @has_ending() { @first_second.add(span) }
  if @latest.push(span) is some(oldest) {
    @earlier.add(oldest)
    @last_second.add(oldest)
  }

  @added = proof_only(@added + [span])
}

fn Held.has_ending(self) -> Bool { @first_second.pitch_count == @times.second }

// How many pitches are left out as the ending.
pub fn Held.ending_size(self) -> Size {
  claim result == @with_ending().size - @spans().size

  if @has_ending() { @latest.size } else { 0 }
}

pub fn Held.center(self) -> Center? {
  claim (result is none) == (@spans().size == 0)
  claim if result is some(center) { center.is_of(@spans()) and center.kept_pitches > 0 }

  if @has_ending() { @earlier.center() } else { @first_second.center() }
}

pub fn Held.drift(self) -> Int? {
  claim is_drift_of(@spans(), @times, result)

  if @earlier.pitch_count < 2 * @times.second { return none }
  first = try @first_second.center()
  last = try @last_second.center()
  last.cents - first.cents
}
