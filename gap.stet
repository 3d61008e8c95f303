// Sums up the blocks between two of a note's pitches.
//
// Whatever interrupts a vibrato tends to do so at one point in each cycle, so the pitches alone can
// all be from one side of its swing. But a tracker has an estimate for each block whose pitch it
// withholds, and one that's near the last pitch is in no doubt of its octave.

import ./cents { Cents, mean_of, rounded_mean }
import ./count { increased }
import ./span { Span }

// What a block adds to a note. One that's settling has the estimate that was withheld.
pub type Sound = silent | unvoiced | settling(Cents) | sung(Cents)

// The rules, in terms of all of a note's sounds. They share no function or constant with the code.

// Each pitch, with the gap before it. A gap that misses `shortest_break` blocks is a break.
pub spec fn spans_in(sounds: [Sound], shortest_break: Size) -> [Span] {
  claim result.size == sounds.count(sound => sound is :sung(_))

  last = sounds.last() else return []
  before = sounds[..sounds.size - 1]
  earlier = spans_in(before, shortest_break)
  if last is :sung(pitch) {
    earlier + [span_of(gap_after(before), pitch, shortest_break)]
  } else {
    earlier
  }
}

// The latest pitch, and of the blocks since then, the estimates that are within 300 cents of it and
// how many others there are.
pub spec data Heard { pitch: Cents?, withheld: List<Int>, missed: Int }

pub spec fn gap_after(sounds: [Sound]) -> Heard {
  claim result.missed >= 0

  last = sounds.last() else return Heard { pitch: none, withheld: [], missed: 0 }
  if last is :sung(pitch) { return Heard { pitch, withheld: [], missed: 0 } }
  gap = gap_after(sounds[..sounds.size - 1])
  if last is :settling(cents) and gap.pitch is some(pitch) and -300 <= cents - pitch <= 300 {
    return Heard { ..gap, withheld: gap.withheld + [cents] }
  }

  Heard { ..gap, missed: gap.missed + 1 }
}

// A listener would panic before it used any of these defaults.
pub spec fn span_of(gap: Heard, pitch: Cents, shortest_break: Size) -> Span {
  missed = Size.of(min(gap.missed, shortest_break)) else 0
  if gap.missed >= shortest_break or gap.withheld.size == 0 {
    return Span { pitch, withheld: 0, withheld_mean: pitch, missed }
  }

  Span {
    pitch,
    withheld: Size.of(gap.withheld.size) else 0,
    withheld_mean: Cents.of(mean_of(gap.withheld.sum(), gap.withheld.size)) else 0,
    missed,
  }
}

// An estimate that's further than this from the last pitch may be of another octave, or of noise.
const widest_step = 300

// The blocks since a note's latest pitch.
pub type Gap {
  // A gap that has missed this many blocks is a break. The singer comes in again after one, so its
  // estimates are left out, as those before their first pitch are.
  pub readonly shortest_break: Size,
  last_pitch: Cents? = none,
  withheld: Size = 0,
  withheld_total: i128 = 0,
  // This stops at `shortest_break`. That's about half of a vibrato's cycle, and whole cycles even
  // out, so a longer break can't skew a center any more.
  missed: Size = 0,
  // All of the note's sounds. The other fields sum up those that follow its latest pitch.
  note: ProofOnly<List<Sound>> = proof_only([]),
}
  claim -20_000 * @withheld <= @withheld_total <= 20_000 * @withheld
  claim @last_pitch == gap_after(@note).pitch
  claim @withheld == gap_after(@note).withheld.size
  claim @withheld_total == gap_after(@note).withheld.sum()
  claim @missed == min(gap_after(@note).missed, @shortest_break)

pub spec fn Gap.note_so_far(self) -> [Sound] { @note }

pub fn Gap.new(shortest_break: Size) -> Gap {
  claim result.note_so_far().size == 0 and result.shortest_break == shortest_break

  Gap { shortest_break }
}

// Returns the span that the sound ends, if it's a pitch. A new gap then starts.
pub fn Gap.add(edit self, sound: Sound) -> Span? {
  spec before = spans_in((old self).note_so_far(), old @shortest_break)

  claim @note_so_far() == (old self).note_so_far() + [sound]
    and @shortest_break == old @shortest_break
  claim spans_in(@note_so_far(), @shortest_break)
    == if result is some(span) { before + [span] } else { before }
  claim never panics except [increased]

  spec sounds = @note + [sound]
  match sound {
    :sung(pitch) => {
      span = @span_to(pitch)
      self = Gap { shortest_break: @shortest_break, last_pitch: pitch, note: proof_only(sounds) }
      return span
    }
    :settling(cents) if @is_near(cents) => {
      @withheld = increased(@withheld, 1)
      @withheld_total += cents
    }
    :silent | :unvoiced | :settling(_) => if @missed < @shortest_break { @missed += 1 }
  }

  @note = proof_only(sounds)
  none
}

fn Gap.is_near(self, cents: Cents) -> Bool {
  @last_pitch is some(pitch) and (cents - pitch).abs() <= widest_step
}

fn Gap.span_to(self, pitch: Cents) -> Span {
  claim result == span_of(gap_after(@note), pitch, @shortest_break)

  if @missed == @shortest_break or @withheld == 0 {
    return Span { pitch, withheld: 0, withheld_mean: pitch, missed: @missed }
  }

  Span {
    pitch,
    withheld: @withheld,
    withheld_mean: rounded_mean(@withheld_total, @withheld),
    missed: @missed,
  }
}

// Later sounds never change a span.
pub proof fn spans_stay(sounds: [Sound], later: [Sound], shortest_break: Size) {
  spec spans = spans_in(sounds, shortest_break)

  claim spans_in(sounds + later, shortest_break)[..spans.size] == spans

  if later.size > 0 { spans_stay(sounds, later[..later.size - 1], shortest_break) }
}
