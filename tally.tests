import ./drawn_spans { Drawn, alone, spans_of }
import ./model

fn tallied(spans: [Span]) -> Center? {
  var tally = Tally.new(801)
  tally.restart(-400)
  for span in spans { tally.add(span) }
  tally.center()
}

fn center_and_kept(pitches: [Int]) -> (Int, Int)? {
  center = try tallied(pitches.map(pitch => alone(pitch)))
  (center.cents, center.kept_pitches)
}

test "a mean's halves are rounded away from zero" {
  (pitches, cents) = each(([0, 1], 1), ([-1, 0], -1), ([10, 11], 11), ([-11, -10], -11))
  expect center_and_kept(pitches) == (cents, 2)
  expect center_and_kept([-1, 0, 0]) == (0, 3)
}

test "a pitch is kept at 300 cents from the median, and not at 301" {
  expect center_and_kept([0, 0, 300, -301]) == (100, 3)
  expect center_and_kept([0, 0, -300, 301]) == (-100, 3)
}

test "of two middle pitches, the median is the lower" {
  expect center_and_kept([400, -400]) == (-400, 1)
  expect center_and_kept([400, -400, 400]) == (400, 2)
}

test "withheld estimates count toward the mean, but not toward the median or the kept pitches" {
  expect tallied(spans_of([(0, 3, 300, 2)]))
    == Center { cents: 225, counted_estimates: 4, kept_pitches: 1, swing: 225, missed_blocks: 2 }
  expect tallied(spans_of([(0, 3, 301, 2)]))
    == Center { cents: 0, counted_estimates: 1, kept_pitches: 1, swing: 0, missed_blocks: 2 }
}

test "a tally agrees with a sorted list" (drawn: List<Drawn>) {
  expect tallied(spans_of(drawn)) == model.center_for(spans_of(drawn))
}
