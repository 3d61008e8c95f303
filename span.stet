// A span is one of a note's pitches, together with its gap, which is the blocks since the last
// pitch. A gap goes wherever its pitch does, so the entry, the held part and the ending are each a
// list of spans.

import ./cents { Cents }

pub data Span {
  pitch: Cents,
  // Each of the gap's withheld estimates counts as their mean, so that a gap of any length takes
  // the same room. With none, that mean is the pitch.
  withheld: Size,
  withheld_mean: Cents,
  // How many of the gap's blocks have no estimate to go by. A break counts as the shortest one,
  // however long it is.
  missed: Size = 0,
}

pub spec fn Span.is_above(self, cents: Int) -> Bool { @pitch > cents and @withheld_mean > cents }
pub spec fn Span.is_below(self, cents: Int) -> Bool { @pitch < cents and @withheld_mean < cents }
