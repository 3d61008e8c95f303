import ./model

type Pitch = Int where -400 <= it <= 400

type Blocks = Int where 0 <= it <= 5
type Drawn = (Pitch, Blocks, Pitch, Blocks)

fn alone(pitch: Cents) -> Span { Span { pitch, withheld: 0, withheld_mean: pitch } }

fn spans_of(drawn: [Drawn]) -> List<Span> {
  drawn.map(((pitch, withheld, withheld_mean, missed)) => Span {
    pitch,
    withheld,
    withheld_mean,
    missed,
  })
}

fn tallied(spans: [Span]) -> Center? {
  var tally = Tally.new(801)
  tally.restart(-400)
  for span in spans { tally.add(span) }
  tally.center()
}

fn center_and_kept(pitches: [Int]) -> (Int, Int)? {
  center = try tallied(pitches.map(pitch => alone(pitch)))
  (center.cents, center.kept)
}

fn modeled(spans: [Span]) -> Center? {
  if spans.is_empty() { return none }
  Center {
    cents: model.center_of(spans),
    counted: model.counted_in(spans).size,
    kept: model.kept_of(spans).size,
    swing: model.swing_of(spans),
    missed: spans.sum(span => span.missed),
  }
}

test "a mean's halves are rounded away from zero" {
  (pitches, cents) = each(([0, 1], 1), ([-1, 0], -1), ([10, 11], 11), ([-11, -10], -11))
  expect center_and_kept(pitches) == (cents, 2)
  expect center_and_kept([-1, 0, 0]) == (0, 3)
}

test "a pitch is kept at 300 cents from the median, and not at 301" {
  expect center_and_kept([0, 0, 300, -301]) == (100, 3)
  expect center_and_kept([0, 0, -300, 301]) == (-100, 3)
}

test "of two middle pitches, the median is the lower" {
  expect center_and_kept([400, -400]) == (-400, 1)
  expect center_and_kept([400, -400, 400]) == (400, 2)
}

test "withheld estimates count toward the mean, but not toward the median or the kept pitches" {
  expect tallied(spans_of([(0, 3, 300, 2)]))
    == Center { cents: 225, counted: 4, kept: 1, swing: 225, missed: 2 }
  expect tallied(spans_of([(0, 3, 301, 2)]))
    == Center { cents: 0, counted: 1, kept: 1, swing: 0, missed: 2 }
}

test "a tally agrees with a sorted list" (drawn: List<Drawn>) {
  expect tallied(spans_of(drawn)) == modeled(spans_of(drawn))
}

test "a window has just its latest spans, and none from before a restart" (
  earlier: List<Pitch>,
  drawn: List<Drawn>,
) {
  spans = spans_of(drawn)
  capacity = each(1, 2, 5)
  var window = Window.new(801, capacity)
  window.restart(600)
  for pitch in earlier {
    window.add(Span { ..alone(pitch + 1000), withheld: 1, missed: 1 })
  }

  window.restart(-400)
  expect window.center() is none
  for i, span in spans {
    window.add(span)
    expect window.center() == modeled(spans[..i + 1].last_items(capacity))
  }
}
