// Sums up the blocks of one note, and gives the verdict on it.

import ./tally { Cents, Tally, Window }

// How many cents a center may be from the target, and still be in tune.
pub type Tolerance = Int where 1 <= it <= 50

// Beyond this many cents, a singer isn't flat or sharp but on another note.
const wrong_note_cents = 75

pub data Intonation {
  // How far the held note is above the target. It's negative if the singer is flat.
  center: Cents,
  // The center of the last second, less that of the first, so it's negative if the note sags. It
  // needs two seconds of held pitches.
  drift: Int?,
}

// A note gets the first of these that applies.
pub type Verdict =
  // Every block is silent.
  | resting
  // There's under 0.7 seconds of sound.
  | too_short
  // Too little of the sound has a steady pitch, and most of it has none in the singer's range.
  | no_pitch_in_range
  // Too little of the sound has a steady pitch.
  | unclear
  // The center is over 75 cents from the target.
  | wrong_note(Intonation)
  | flat(Intonation)
  | sharp(Intonation)
  | in_tune(Intonation)

// Returns none if the singer had too little clear pitch.
export fn Verdict.intonation(self) -> Intonation? {
  match self {
    :resting | :too_short | :no_pitch_in_range | :unclear => none
    :wrong_note(sung) | :flat(sung) | :sharp(sung) | :in_tune(sung) => sung
  }
}

// The rules' times, as counts of blocks.
pub data Times { entry: Size, shortest: Size, second: Size } where second > 0

pub fn Times.of(sample_rate: Size, block_size: Size) -> Times {
  require sample_rate > 0, block_size > 0

  Times {
    entry: sample_rate.ceil_div(5 * block_size),
    shortest: (7 * sample_rate).ceil_div(10 * block_size),
    second: sample_rate.ceil_div(block_size),
  }
}

// All that a verdict needs to know of a note's blocks, however many there are.
pub type Summary {
  times: Times,
  sounding: Size = 0,
  unvoiced: Size = 0,
  entry_pitches: Size = 0,
  held: Tally,
  first_second_center: Cents? = none,
  last_second: Window,
}

// Makes room for pitches at `width` consecutive cents.
pub fn Summary.new(times: Times, width: Size) -> Summary {
  Summary { times, held: Tally.new(width), last_second: Window.new(width, times.second) }
}

// Forgets the note, and moves the room for pitches to start at `lowest`.
pub fn Summary.restart(edit self, lowest: Cents) {
  @sounding = 0
  @unvoiced = 0
  @entry_pitches = 0
  @held.restart(lowest)
  @first_second_center = none
  @last_second.restart(lowest)
}

// What a block that isn't silent adds to a note.
pub type Sound = unvoiced | settling | sung(Cents)

pub fn Summary.add(edit self, sound: Sound) {
  @sounding += 1
  match sound {
    :unvoiced => @unvoiced += 1
    :settling => {}
    :sung(_) if @entry_pitches < @times.entry => @entry_pitches += 1
    :sung(cents) => {
      @held.add(cents)
      @last_second.add(cents)
      if @held.size == @times.second { @first_second_center = @held.center()?.cents }
    }
  }
}

pub fn Summary.verdict(self, tolerance: Tolerance) -> Verdict {
  if @sounding == 0 { return :resting }
  if @sounding < @times.shortest { return :too_short }
  center = @clear_center()
    else return if 2 * @unvoiced > @sounding { :no_pitch_in_range } else { :unclear }

  sung = Intonation { center, drift: @drift() }
  if center.abs() > wrong_note_cents { return :wrong_note(sung) }
  if center < -tolerance { return :flat(sung) }
  if center > tolerance { :sharp(sung) } else { :in_tune(sung) }
}

// Returns none if the kept pitches number under a quarter of the sounding blocks.
fn Summary.clear_center(self) -> Cents? {
  center = try @held.center()
  if 4 * center.kept < @sounding { none } else { center.cents }
}

fn Summary.drift(self) -> Int? {
  if @held.size < 2 * @times.second { return none }
  first = try @first_second_center
  last = try @last_second.center()
  last.cents - first
}
