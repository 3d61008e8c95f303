// Keeps the latest few spans in fixed memory.

import ./span { Span }

// Each new span goes in `ring` at `next`.
pub type Queue {
  ring: List<Span>,
  next: Size = 0,
  pub readonly size: Size = 0,
  contents: ProofOnly<List<Span>> = proof_only([]),
} where next < ring.size
  claim @size == @contents.size and @size <= @ring.size
  claim every i, span in @contents {
    at = @next - @size + i
    span == @ring[if at < 0 { at + @ring.size } else { at }]
  }

// The oldest is first.
pub spec fn Queue.spans(self) -> [Span] { @contents }

pub spec fn Queue.capacity(self) -> Int { @ring.size }

pub fn Queue.new(capacity: Size) -> Queue {
  require capacity > 0

  claim result.spans().size == 0 and result.capacity() == capacity

  Queue { ring: List.filled(capacity, Span { pitch: 0, withheld: 0, withheld_mean: 0 }) }
}

pub fn Queue.clear(edit self) {
  claim @spans().size == 0 and @capacity() == (old self).capacity()

  @size = 0
  @contents = proof_only([])
}

// Adds a span. If the queue was full, it returns the oldest one, which has made way.
pub fn Queue.push(edit self, span: Span) -> Span? {
  spec before = (old self).spans()

  claim result == if before.size == @capacity() { before.first() } else { none }
  claim @spans() == (if before.size == @capacity() { before[1..] } else { before }) + [span]
  claim @capacity() == (old self).capacity()
  claim never panics

  oldest: Span? = if @size == @ring.size { @ring[@next] } else { none }
  if oldest is none { @size += 1 }
  @ring[@next] = span
  @next = if @next + 1 < @ring.size { @next + 1 } else { 0 }
  @contents = proof_only((if oldest is none { before } else { before[1..] }) + [span])
  oldest
}
