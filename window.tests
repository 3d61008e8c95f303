import ./drawn_spans { Drawn, Pitch, alone, spans_of }
import ./model

test "a window has just its latest spans, and none from before a restart" (
  earlier: List<Pitch>,
  drawn: List<Drawn>,
) {
  spans = spans_of(drawn)
  capacity = each(1, 2, 5)
  var window = Window.new(801, capacity)
  window.restart(600)
  for pitch in earlier {
    window.add(Span { ..alone(pitch + 1000), withheld: 1, missed: 1 })
  }

  window.restart(-400)
  expect window.center() is none
  for i, span in spans {
    window.add(span)
    expect window.center() == model.center_for(spans[..i + 1].last_items(capacity))
  }
}
