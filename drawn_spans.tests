// Spans for the tests of a tally and of a window.

import ./cents { Cents }
import ./span { Span }

pub type Pitch = Int where -400 <= it <= 400
type Blocks = Int where 0 <= it <= 5

// A pitch, how many estimates were withheld before it, their mean, and how many blocks were missed.
pub type Drawn = (Pitch, Blocks, Pitch, Blocks)

pub fn alone(pitch: Cents) -> Span { Span { pitch, withheld: 0, withheld_mean: pitch } }

pub fn spans_of(drawn: [Drawn]) -> List<Span> {
  drawn.map(((pitch, withheld, withheld_mean, missed)) => Span {
    pitch,
    withheld,
    withheld_mean,
    missed,
  })
}
