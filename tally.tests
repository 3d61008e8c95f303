import ./model

type Pitch = Int where -400 <= it <= 400

type Withheld = Int where 0 <= it <= 5
type Drawn = (Pitch, Withheld, Pitch)

fn alone(pitch: Cents) -> Span { Span { pitch, withheld: 0, withheld_mean: pitch } }

fn spans_of(drawn: [Drawn]) -> List<Span> {
  drawn.map(((pitch, withheld, withheld_mean)) => Span { pitch, withheld, withheld_mean })
}

fn tallied(spans: [Span]) -> Center? {
  var tally = Tally.new(801)
  tally.restart(-400)
  for span in spans { tally.add(span) }
  tally.center()
}

fn center_of(pitches: [Int]) -> Center? { tallied(pitches.map(pitch => alone(pitch))) }

fn modeled(spans: [Span]) -> Center? {
  if spans.is_empty() { return none }
  Center { cents: model.center_of(spans), kept: model.kept_of(spans).size }
}

test "a mean's halves are rounded away from zero" {
  (pitches, cents) = each(([0, 1], 1), ([-1, 0], -1), ([10, 11], 11), ([-11, -10], -11))
  expect center_of(pitches) == Center { cents, kept: 2 }
  expect center_of([-1, 0, 0]) == Center { cents: 0, kept: 3 }
}

test "a pitch is kept at 300 cents from the median, and not at 301" {
  expect center_of([0, 0, 300, -301]) == Center { cents: 100, kept: 3 }
  expect center_of([0, 0, -300, 301]) == Center { cents: -100, kept: 3 }
}

test "of two middle pitches, the median is the lower" {
  expect center_of([400, -400]) == Center { cents: -400, kept: 1 }
  expect center_of([400, -400, 400]) == Center { cents: 400, kept: 2 }
}

test "withheld estimates count toward the mean, but not toward the median or the kept pitches" {
  expect tallied(spans_of([(0, 3, 300)])) == Center { cents: 225, kept: 1 }
  expect tallied(spans_of([(0, 3, 301)])) == Center { cents: 0, kept: 1 }
}

test "a tally agrees with a sorted list" (drawn: List<Drawn>) {
  expect tallied(spans_of(drawn)) == modeled(spans_of(drawn))
}

test "a window has just its latest spans, and none from before a restart" (
  earlier: List<Pitch>,
  drawn: List<Drawn>,
) {
  spans = spans_of(drawn)
  capacity = each(1, 2, 5)
  var window = Window.new(801, capacity)
  window.restart(600)
  for pitch in earlier { window.add(Span { ..alone(pitch + 1000), withheld: 1 }) }
  window.restart(-400)
  expect window.center() is none
  for i, span in spans {
    window.add(span)
    expect window.center() == modeled(spans[..i + 1].last_items(capacity))
  }
}
