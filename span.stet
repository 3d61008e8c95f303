// The unit that a center is worked out from.

import ./cents { Cents }

// A pitch, and the gap before it.
pub data Span {
  pitch: Cents,
  // Each of the gap's withheld estimates counts as their mean, so that a gap of any length takes
  // the same room. With none, that mean is the pitch.
  withheld: Size,
  withheld_mean: Cents,
  // How many of the gap's blocks have no estimate to go by. A break's are only counted up to a
  // pause.
  missed: Size = 0,
}

pub spec fn Span.is_above(self, cents: Int) -> Bool { @pitch > cents and @withheld_mean > cents }
pub spec fn Span.is_below(self, cents: Int) -> Bool { @pitch < cents and @withheld_mean < cents }
