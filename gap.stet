// Sums up the blocks between two of a note's pitches.
//
// Whatever interrupts a vibrato tends to do so at one point in each cycle, so the pitches alone can
// all be from one side of its swing. But a tracker has an estimate for each block whose pitch it
// withholds, and one that's near the last pitch is in no doubt of its octave.

import ./cents { Cents, mean_of, rounded_mean }
import ./count { increased }
import ./span { Span }

// What a block adds to a note. One that's settling has the estimate that was withheld.
pub type Sound = silent | unvoiced | settling(Cents) | sung(Cents)

// The rules, in terms of all of a note's sounds. They share no function or constant with the code.

// Each pitch, with the gap before it. A gap that misses `pause` blocks is a break.
pub spec fn spans_in(sounds: [Sound], pause: Size) -> [Span] {
  claim result.size == sounds.count(sound => sound is :sung(_))

  last = sounds.last() else return []
  before = sounds[..sounds.size - 1]
  earlier = spans_in(before, pause)
  if last is :sung(pitch) { earlier + [span_of(gap_after(before), pitch, pause)] } else { earlier }
}

// The latest pitch, and of the blocks since then, the estimates that are within 300 cents of it and
// how many others there are.
pub spec data Heard { pitch: Cents?, withheld: List<Int>, missed: Int }

pub spec fn gap_after(sounds: [Sound]) -> Heard {
  claim result.missed >= 0

  last = sounds.last() else return Heard { pitch: none, withheld: [], missed: 0 }
  if last is :sung(pitch) { return Heard { pitch, withheld: [], missed: 0 } }
  gap = gap_after(sounds[..sounds.size - 1])
  if last is :settling(cents) and gap.pitch is some(pitch) and -300 <= cents - pitch <= 300 {
    return Heard { ..gap, withheld: gap.withheld + [cents] }
  }

  Heard { ..gap, missed: gap.missed + 1 }
}

// A listener would panic before it used any of these defaults.
pub spec fn span_of(gap: Heard, pitch: Cents, pause: Size) -> Span {
  missed = Size.of(min(gap.missed, pause)) else 0
  if gap.missed >= pause or gap.withheld.size == 0 {
    return Span { pitch, withheld: 0, withheld_mean: pitch, missed }
  }

  Span {
    pitch,
    withheld: Size.of(gap.withheld.size) else 0,
    withheld_mean: Cents.of(mean_of(gap.withheld.sum(), gap.withheld.size)) else 0,
    missed,
  }
}

// An estimate that's further than this from the last pitch may be of another octave, or of noise.
const widest_step = 300

// The blocks since a note's latest pitch.
pub type Gap {
  // A gap that has missed this many blocks is a break. The singer comes in again after one, so its
  // estimates are left out, as those before their first pitch are.
  pub readonly pause: Size,
  last_pitch: Cents? = none,
  withheld: Size = 0,
  withheld_total: i128 = 0,
  // This stops at `pause`. That's about half of a vibrato's cycle, and whole cycles even out, so a
  // longer break can't skew a center any more.
  missed: Size = 0,
  added: ProofOnly<List<Sound>> = proof_only([]),
}
  claim -20_000 * @withheld <= @withheld_total <= 20_000 * @withheld
  claim @last_pitch == gap_after(@added).pitch
  claim @withheld == gap_after(@added).withheld.size
  claim @withheld_total == gap_after(@added).withheld.sum()
  claim @missed == min(gap_after(@added).missed, @pause)

// All of the note's sounds, and not just the gap's.
pub spec fn Gap.sounds(self) -> [Sound] { @added }

pub fn Gap.new(pause: Size) -> Gap {
  claim result.sounds().size == 0 and result.pause == pause

  Gap { pause }
}

// Returns the span that the sound ends, if it's a pitch. A new gap then starts.
pub fn Gap.add(edit self, sound: Sound) -> Span? {
  spec before = spans_in((old self).sounds(), old @pause)

  claim @sounds() == (old self).sounds() + [sound] and @pause == old @pause
  claim spans_in(@sounds(), @pause) == if result is some(span) { before + [span] } else { before }
  claim never panics except [increased]

  spec sounds = @added + [sound]
  match sound {
    :sung(pitch) => {
      span = @span_to(pitch)
      self = Gap { pause: @pause, last_pitch: pitch, added: proof_only(sounds) }
      return span
    }
    :settling(cents) if @is_near(cents) => {
      @withheld = increased(@withheld, 1)
      @withheld_total += cents
    }
    :silent | :unvoiced | :settling(_) => if @missed < @pause { @missed += 1 }
  }

  @added = proof_only(sounds)
  none
}

fn Gap.is_near(self, cents: Cents) -> Bool {
  @last_pitch is some(pitch) and (cents - pitch).abs() <= widest_step
}

fn Gap.span_to(self, pitch: Cents) -> Span {
  claim result == span_of(gap_after(@added), pitch, @pause)

  if @missed == @pause or @withheld == 0 {
    return Span { pitch, withheld: 0, withheld_mean: pitch, missed: @missed }
  }

  Span {
    pitch,
    withheld: @withheld,
    withheld_mean: rounded_mean(@withheld_total, @withheld),
    missed: @missed,
  }
}

// Later sounds never change a span.
pub proof fn spans_stay(sounds: [Sound], later: [Sound], pause: Size) {
  spec spans = spans_in(sounds, pause)

  claim spans_in(sounds + later, pause)[..spans.size] == spans

  if later.size > 0 { spans_stay(sounds, later[..later.size - 1], pause) }
}
