// Sums up the blocks of one note, and gives the verdict on it.

import ./cents { Cents, out_of_range }
import ./center {
  Center, center_is_among, center_of, counted_estimates_in, kept_pitches_in, missed_blocks_in,
  swing_of,
}
import ./count { increased }
import ./gap { Gap, Sound, spans_in }
import ./held { Held, is_drift_of, without_ending }
import ./span { Span }
import ./times { Times }

// How many cents a center may be from the target, and still be in tune.
pub type Tolerance = Int where 1 <= it <= 50

// Beyond this many cents, a singer isn't flat or sharp but on another note.
const wrong_note_cents = 75

// In cents. The aim is a center that's within 10 of the true one. A vibrato's top and bottom are
// about 1.5 times its swing from its center, so this skew can put a center 6 out. That leaves 4 for
// a note that stops partway through a cycle.
const largest_skew = 4

pub data Intonation {
  // How far the held note is above the target. It's negative if the singer is flat.
  center: Cents,
  // The center of the last second, less that of the first, so it's negative if the note sags. It
  // needs two seconds of held pitches.
  drift: Int?,
}

// A note gets the first of these that applies.
pub type Verdict =
  // Every block is silent.
  | resting
  // There's under 0.7 seconds of sound.
  | too_short
  // Too little of the sound has a steady pitch, and most of it has none in the singer's range.
  | no_pitch_in_range
  // Too little of the sound has a steady pitch, or too much of its swing was missed.
  | unclear
  // The center is over 75 cents from the target.
  | wrong_note(Intonation)
  | flat(Intonation)
  | sharp(Intonation)
  | in_tune(Intonation)

// Returns none if the singer had too little clear pitch.
export fn Verdict.intonation(self) -> Intonation? {
  claim never allocates
  claim never frees
  claim (result is none) == (self is :resting | :too_short | :no_pitch_in_range | :unclear)
  claim if self is :wrong_note(sung) | :flat(sung) | :sharp(sung) | :in_tune(sung) {
    result == sung
  }

  match self {
    :resting | :too_short | :no_pitch_in_range | :unclear => none
    :wrong_note(sung) | :flat(sung) | :sharp(sung) | :in_tune(sung) => sung
  }
}

// The rules, in terms of all of a note's sounds. The code keeps only a summary of those.
pub spec fn is_verdict_on(sounds: [Sound], times: Times, tolerance: Int, verdict: Verdict) -> Bool {
  held = held_in(sounds, times)
  sounding = sounds.count(sound => sound is not :silent)
  if sounding == 0 { return verdict is :resting }
  if sounding < times.shortest_note { return verdict is :too_short }
  ending = after_entry(sounds, times).size - held.size
  kept = kept_pitches_in(held).size
  if kept == 0 or 4 * (kept + ending) < sounding {
    is_mostly_unvoiced = 2 * sounds.count(sound => sound is :unvoiced) > sounding
    return if is_mostly_unvoiced { verdict is :no_pitch_in_range } else { verdict is :unclear }
  }

  if misses_its_swing(held) { return verdict is :unclear }
  sung = verdict.intonation() else return false
  if sung.center != center_of(held) or not is_drift_of(held, times, sung.drift) { return false }
  if not -75 <= sung.center <= 75 { return verdict is :wrong_note(_) }
  if -tolerance <= sung.center <= tolerance { return verdict is :in_tune(_) }
  if sung.center < 0 { verdict is :flat(_) } else { verdict is :sharp(_) }
}

pub spec fn misses_its_swing(held: [Span]) -> Bool {
  missed_blocks_in(held) * swing_of(held) > 4 * counted_estimates_in(held)
}

pub spec fn held_in(sounds: [Sound], times: Times) -> [Span] {
  without_ending(after_entry(sounds, times), times)
}

pub spec fn after_entry(sounds: [Sound], times: Times) -> [Span] {
  spans = spans_in(sounds, times.shortest_break)
  spans[min(times.entry, spans.size)..]
}

// All that a verdict needs to know of a note's blocks, however many there are.
pub type Summary {
  pub readonly times: Times,
  sounding: Size = 0,
  unvoiced: Size = 0,
  gap: Gap,
  entry_pitches: Size = 0,
  held: Held,
}
  claim @sounding == @gap.note_so_far().count(sound => sound is not :silent)
  claim @unvoiced == @gap.note_so_far().count(sound => sound is :unvoiced)
  claim @gap.shortest_break == @times.shortest_break and @held.times == @times
  claim @entry_pitches
    == min(@times.entry, spans_in(@gap.note_so_far(), @times.shortest_break).size)
  claim @held.with_ending() == after_entry(@gap.note_so_far(), @times)

pub spec fn Summary.sounds(self) -> [Sound] { @gap.note_so_far() }

// Makes room for pitches at `width` consecutive cents.
pub fn Summary.new(times: Times, width: Size) -> Summary {
  claim result.sounds().size == 0 and result.times == times

  Summary { times, gap: Gap.new(times.shortest_break), held: Held.new(times, width) }
}

// Forgets the note, and moves the room for pitches to start at `lowest`.
pub fn Summary.restart(edit self, lowest: Cents) {
  claim @sounds().size == 0 and @times == old @times

  @sounding = 0
  @unvoiced = 0
  @gap = Gap.new(@times.shortest_break)
  @entry_pitches = 0
  @held.restart(lowest)
}

pub fn Summary.add(edit self, sound: Sound) {
  claim @sounds() == (old self).sounds() + [sound] and @times == old @times
  claim never panics except [out_of_range, increased]

  if sound is not :silent { @sounding = increased(@sounding, 1) }
  if sound is :unvoiced { @unvoiced += 1 }
  span = @gap.add(sound) else return
  if @entry_pitches < @times.entry { @entry_pitches += 1 } else { @held.add(span) }
}

pub fn Summary.verdict(self, tolerance: Tolerance) -> Verdict {
  claim is_verdict_on(@sounds(), @times, tolerance, result)
  claim never panics

  // A few stray pitches in a breath or a cough never give a singer a center.
  claim if result.intonation() is not none {
    4 * @sounds().count(sound => sound is :sung(_)) >= @sounding >= @times.shortest_note
  }

  if @sounding == 0 { return :resting }
  if @sounding < @times.shortest_note { return :too_short }
  center = @held.center() else return @reason_for_too_few_pitches()
  if @has_too_few_pitches(center) { return @reason_for_too_few_pitches() }
  if may_be_skewed(center) { return :unclear }

  sung = Intonation { center: center.cents, drift: @held.drift() }
  if sung.center.abs() > wrong_note_cents { return :wrong_note(sung) }
  if sung.center < -tolerance { return :flat(sung) }
  if sung.center > tolerance { :sharp(sung) } else { :in_tune(sung) }
}

// A quarter of the sounding blocks need a pitch. The ending's pitches count here, though not toward
// the center, since their blocks are among those that sound. Without them, a cleanly sung ending
// would count against its note, as if it were noise.
fn Summary.has_too_few_pitches(self, center: Center) -> Bool {
  4 * (center.kept_pitches + @held.ending_size()) < @sounding
}

fn Summary.reason_for_too_few_pitches(self) -> Verdict {
  if 2 * @unvoiced > @sounding { :no_pitch_in_range } else { :unclear }
}

// The missed blocks may all have been at the top of a vibrato, or all at the bottom, which would
// pull the center the other way. The skew is a measure of that pull, in cents: the missed blocks,
// over the estimates that count, times the swing. It's multiplied out here, to keep it exact.
fn may_be_skewed(center: Center) -> Bool {
  i128(center.missed_blocks) * center.swing > largest_skew * center.counted_estimates
}

// A singer who stays within the tolerance isn't blamed, and one who stays outside it isn't passed
// or told to move the wrong way. It doesn't matter what their entry or their ending was.
pub proof fn verdict_is_fair(
  sounds: [Sound],
  times: Times,
  tolerance: Tolerance,
  verdict: Verdict,
) {
  require is_verdict_on(sounds, times, tolerance, verdict), verdict.intonation() is not none

  spec held = held_in(sounds, times)

  claim if held.all(span => span.is_above(-tolerance - 1) and span.is_below(tolerance + 1)) {
    verdict is :in_tune(_)
  }

  claim if held.all(span => span.is_below(-tolerance)) { verdict is :flat(_) | :wrong_note(_) }
  claim if held.all(span => span.is_above(tolerance)) { verdict is :sharp(_) | :wrong_note(_) }

  center_is_among(held, -tolerance)
  center_is_among(held, tolerance)
  center_is_among(held, -tolerance - 1)
  center_is_among(held, tolerance + 1)
}

// Two notes that differ only in their endings never get different centers or drifts. An ending has
// any pitches at all, with any other blocks before, between and after them.
pub proof fn ending_never_counts(
  body: [Sound],
  ending: [Sound],
  other_ending: [Sound],
  times: Times,
  tolerance: Tolerance,
  verdict: Verdict,
  other_verdict: Verdict,
) {
  require ending.count(sound => sound is :sung(_)) == times.ending
  require other_ending.count(sound => sound is :sung(_)) == times.ending
  require (body + ending).count(sound => sound is :sung(_)) >= times.entry + times.second
  require is_verdict_on(body + ending, times, tolerance, verdict)
  require is_verdict_on(body + other_ending, times, tolerance, other_verdict)

  claim if verdict.intonation() is some(one) and other_verdict.intonation() is some(other) {
    one == other
  }

  // Both notes start with the body's spans, and only those are held.
  gap.spans_stay(body, ending, times.shortest_break)
  gap.spans_stay(body, other_ending, times.shortest_break)
  prove held_in(body + ending, times) == held_in(body + other_ending, times)
}
