import ./helpers { at }

// Each singer is given as their place and their cents.
fn section(center: Cents?, singers: [(Int, Int)]) -> Section {
  Section { center, singers: singers.map(((place, cents)) => Standing { place, cents }) }
}

test "a section lists its singers flattest first, apart from one who's resting" {
  verdicts: List<Verdict> = [
    :flat(at(-24)),
    :in_tune(at(3)),
    :resting,
    :sharp(at(15)),
    :wrong_note(at(-1200)),
  ]
  expect Section.of(verdicts) == section(3, [(4, -1203), (0, -27), (1, 0), (3, 12)])
}

test "of two middle centers, a section's is the one nearer zero, or the lower in a tie" {
  expect Section.of([:in_tune(at(10)), :in_tune(at(-10))]) == section(-10, [(1, 0), (0, 20)])
  expect Section.of([:sharp(at(11)), :in_tune(at(-10))]).center == -10
  expect Section.of([:in_tune(at(10)), :flat(at(-11))]).center == 10
  expect Section.of([:flat(at(-30)), :flat(at(-20))]).center == -20
  expect Section.of([:sharp(at(30)), :sharp(at(20))]).center == 20
}

test "singers who tie keep their order" {
  expect Section.of([:flat(at(-24)), :sharp(at(15)), :flat(at(-24))])
    == section(-24, [(0, 0), (2, 0), (1, 39)])

  large = Section.of(List.filled_by(1000, place => Verdict.in_tune(at(-(place % 2)))))
  expect large.singers.map(singer => singer.place)
    == List.filled_by(500, i => 2 * i + 1) + List.filled_by(500, i => 2 * i)
}

test "with no centers, a section has none" {
  expect Section.of([]) == section(none, [])
  expect Section.of([each(Verdict.resting, :too_short, :no_pitch_in_range, :unclear)])
    == section(none, [])
}

test "a singer with no center changes nothing but the later places" (verdicts: List<Verdict>) {
  without = Section.of(verdicts)
  first = each(Verdict.resting, :too_short, :no_pitch_in_range, :unclear)
  expect Section.of([first] + verdicts)
    == section(without.center, without.singers.map(singer => (singer.place + 1, singer.cents)))
}
