import ./model

type Pitch = Int where -400 <= it <= 400

fn center_of(pitches: [Int]) -> Center? {
  var tally = Tally.new(801)
  tally.restart(-400)
  for pitch in pitches { tally.add(pitch) }
  tally.center()
}

fn modeled(pitches: [Int]) -> Center? {
  if pitches.is_empty() { return none }
  Center { cents: model.center_of(pitches), kept: model.kept_of(pitches).size }
}

test "a mean's halves are rounded away from zero" {
  (pitches, cents) = each(([0, 1], 1), ([-1, 0], -1), ([10, 11], 11), ([-11, -10], -11))
  expect center_of(pitches) == Center { cents, kept: 2 }
  expect center_of([-1, 0, 0]) == Center { cents: 0, kept: 3 }
}

test "a pitch is kept at 300 cents from the median, and not at 301" {
  expect center_of([0, 0, 300, -301]) == Center { cents: 100, kept: 3 }
  expect center_of([0, 0, -300, 301]) == Center { cents: -100, kept: 3 }
}

test "of two middle pitches, the median is the lower" {
  expect center_of([400, -400]) == Center { cents: -400, kept: 1 }
  expect center_of([400, -400, 400]) == Center { cents: 400, kept: 2 }
}

test "a tally agrees with a sorted list" (pitches: List<Pitch>) {
  expect center_of(pitches) == modeled(pitches)
}

test "a window has just its latest pitches, and none from before a restart" (
  earlier: List<Pitch>,
  pitches: List<Pitch>,
) {
  capacity = each(1, 2, 5)
  var window = Window.new(801, capacity)
  window.restart(600)
  for pitch in earlier { window.add(pitch + 1000) }
  window.restart(-400)
  expect window.center() is none
  for i, pitch in pitches {
    window.add(pitch)
    expect window.center() == modeled(pitches[..i + 1].last_items(capacity))
  }
}
