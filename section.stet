// Finds where a section is singing, and how far each singer is from that.

import ./tally { Cents }
import ./verdict { Verdict }

pub data Standing {
  // The index of the singer's verdict in the input.
  place: Size,
  // How far the singer is above the section's center. It's negative if they're below it.
  cents: Int,
}

pub data Section {
  // The median of the singers' centers, in cents above the target. It's none if nobody has one.
  center: Cents?,
  // Each singer who has a center, flattest first. Ties keep their order.
  singers: List<Standing>,
}

data Singer { place: Size, center: Cents }

// This allocates, so call it off the audio thread.
export fn Section.of(verdicts: [Verdict]) -> Section {
  var singers = List<Singer>()
  for place, verdict in verdicts {
    if verdict.intonation() is some(sung) { singers.push(Singer { place, center: sung.center }) }
  }

  if singers.is_empty() { return Section { center: none, singers: [] } }
  singers.sort_by(singer => singer.center)
  center = median(singers)
  Section {
    center,
    singers: singers.map(singer => Standing { place: singer.place, cents: singer.center - center }),
  }
}

// Of two middle centers this takes the one nearer the target, or the lower in a tie.
fn median(flattest_first: [Singer]) -> Cents {
  require flattest_first.size > 0

  lower = flattest_first[(flattest_first.size - 1) / 2].center
  upper = flattest_first[flattest_first.size / 2].center
  if upper.abs() < lower.abs() { upper } else { lower }
}
