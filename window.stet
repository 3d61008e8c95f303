// Finds the center of just the latest spans.

import ./cents { Cents, out_of_range }
import ./center { Center, center_of }
import ./count { increased }
import ./queue { Queue }
import ./span { Span }
import ./tally { Tally }

pub type Window { tally: Tally, queue: Queue }
  claim @queue.spans() == @tally.spans()

pub spec fn Window.spans(self) -> [Span] { @tally.spans() }
pub spec fn Window.capacity(self) -> Int { @queue.capacity() }

pub fn Window.new(width: Size, capacity: Size) -> Window {
  require capacity > 0

  claim result.spans().size == 0 and result.capacity() == capacity

  Window { tally: Tally.new(width), queue: Queue.new(capacity) }
}

pub fn Window.restart(edit self, lowest: Cents) {
  claim @spans().size == 0 and @capacity() == (old self).capacity()

  @tally.restart(lowest)
  @queue.clear()
}

// Adds a span, in place of the oldest one if the window is full.
pub fn Window.add(edit self, span: Span) {
  spec before = (old self).spans()

  claim @spans() == (if before.size == @capacity() { before[1..] } else { before }) + [span]
  claim @capacity() == (old self).capacity()
  claim never panics except [out_of_range, increased]

  if @queue.push(span) is some(oldest) { @tally.remove_oldest(oldest) }
  @tally.add(span)
}

pub fn Window.center(self) -> Center? {
  claim (result is none) == (@spans().size == 0)
  claim if result is some(center) { center.cents == center_of(@spans()) }

  @tally.center()
}
