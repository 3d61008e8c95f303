// Returns the span of a pitch at 10 cents, after one at 0 and then this gap.
fn span_after(sounds: [Sound]) -> Span? {
  var gap = Gap.new(3)
  _ = gap.add(:sung(0))
  for sound in sounds { expect gap.add(sound) is none }
  gap.add(:sung(10))
}

fn with_withheld(withheld: Size, withheld_mean: Cents, missed: Size) -> Span {
  Span { pitch: 10, withheld, withheld_mean, missed }
}

test "a gap has the mean of its estimates, with halves rounded away from zero" {
  expect span_after([]) == with_withheld(0, 10, missed: 0)
  expect span_after([:settling(-20), :unvoiced, :settling(-21)]) == with_withheld(2, -21, missed: 1)
}

test "an estimate counts at 300 cents from the last pitch, and not at 301" {
  expect span_after([:settling(300), :settling(-301)]) == with_withheld(1, 300, missed: 1)
  expect span_after([:settling(-300), :settling(301)]) == with_withheld(1, -300, missed: 1)
}

test "a break has no estimates, whatever it missed" {
  missed: Sound = each(:silent, :unvoiced, :settling(1200))
  expect span_after([missed, :settling(50), missed, :settling(50)])
    == with_withheld(2, 50, missed: 2)
  expect span_after([missed, :settling(50), missed, missed, :settling(50)])
    == with_withheld(0, 10, missed: 3)
}

test "a long break misses no more than a short one" {
  expect span_after(List.filled(500, Sound.silent)) == with_withheld(0, 10, missed: 3)
}
