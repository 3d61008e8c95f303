// Finds where a section is singing, and how far each singer is from that.

import ./cents { Cents }
import ./verdict { Verdict }

pub data Standing {
  // The index of the singer's verdict in the input.
  place: Size,
  // How far the singer is above the section's center. It's negative if they're below it.
  cents: Int,
}

pub data Section {
  // The median of the singers' centers, in cents above the target. It's none if nobody has one.
  center: Cents?,
  // Each singer who has a center, flattest first. Ties keep their order.
  singers: List<Standing>,
}

data Singer { place: Size, center: Cents }

// This allocates, so call it off the audio thread.
export fn Section.of(verdicts: [Verdict]) -> Section {
  claim never panics
  claim terminates

  // **Who is listed.** Each singer who has a center is, and nobody else.
  claim (result.center is none) == verdicts.all(verdict => verdict.intonation() is none)
  claim every place, verdict in verdicts {
    if verdict.intonation() is not none { result.singers.any(singer => singer.place == place) }
  }

  claim every singer in result.singers {
    singer.place < verdicts.size
      and verdicts[singer.place].intonation() is some(sung)
      and result.center is some(center)
      and singer.cents == sung.center - center
  }

  // **The order,** which also means that nobody is listed twice.
  claim every j, later in result.singers {
    every earlier in result.singers[..j] {
      earlier.cents < later.cents or (earlier.cents == later.cents and earlier.place < later.place)
    }
  }

  // **The center** is that of a singer in the middle of the list, so nobody else can move it.
  claim if result.center is some(center) {
    size = result.singers.size
    lower = center + result.singers[(size - 1) / 2].cents
    upper = center + result.singers[size / 2].cents
    center == if lower + upper < 0 { upper } else { lower }
  }

  var singers = List<Singer>()
  for place, verdict in verdicts {
    invariant every singer in singers {
      singer.place < place and verdicts[singer.place].intonation()?.center == singer.center
    }

    invariant every i in 0..place {
      if verdicts[i].intonation() is not none { singers.any(singer => singer.place == i) }
    }

    invariant every j, later in singers {
      every earlier in singers[..j] { earlier.place < later.place }
    }

    if verdict.intonation() is some(sung) { singers.push(Singer { place, center: sung.center }) }
  }

  if singers.is_empty() { return Section { center: none, singers: [] } }
  singers.sort_by(singer => singer.center)
  center = median(singers)
  Section {
    center,
    singers: singers.map(singer => Standing { place: singer.place, cents: singer.center - center }),
  }
}

// Of two middle centers this takes the one nearer the target, or the lower in a tie.
fn median(flattest_first: [Singer]) -> Cents {
  require flattest_first.size > 0

  lower = flattest_first[(flattest_first.size - 1) / 2].center
  upper = flattest_first[flattest_first.size / 2].center
  if upper.abs() < lower.abs() { upper } else { lower }
}
