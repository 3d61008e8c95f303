// Cuts a singer's note into blocks as its samples arrive, and gives a verdict on it at any time.

import ./choirpitch { BadBlock, BadSettings, Note, Settings, Tracker, cents_above }
import ./tally { Cents }
import ./verdict { Summary, Times, Tolerance, Verdict }

export const default_tolerance: Tolerance = 10

// Like a BadBlock, these are failures so that refusing a call doesn't allocate.
pub type BadCall = not_a_note(Int) | no_note_started

BadCall is Shown {
  fn text(self) -> Text {
    match self {
      :not_a_note(number) => BadBlock.not_a_note(number).text()
      :no_note_started => "no note has been started"
    }
  }
}

// Listens to one singer. It has all the memory that it will need from the start.
pub type Listener {
  settings: Settings,
  tolerance: Tolerance,
  tracker: Tracker,
  target: Note? = none,
  // The first `filled` of these are waiting for the rest of their block.
  block: List<i16>,
  filled: Size = 0,
  summary: Summary,
}

// This allocates, so call it before the audio starts.
export fn Listener.new(settings: Settings, tolerance: Tolerance = default_tolerance) -> Listener
    fails BadSettings {
  tracker = Tracker.new(settings)
  size = tracker.min_block_size()
  summary = Summary.new(Times.of(settings.sample_rate, size), width_of_range(settings))
  Listener { settings, tolerance, tracker, block: List.filled(size, 0), summary }
}

// Forgets the last note, and starts one whose target is this MIDI note.
export fn Listener.start_note(edit self, target: Int) fails BadCall {
  claim never allocates
  claim never frees

  note = Note.of(target) else fail :not_a_note(target)
  @target = note
  @tracker.restart()
  @filled = 0
  @summary.restart(bottom_of_range(@settings, note))
}

// Takes the note's next samples, however many or few.
export fn Listener.hear(edit self, samples: [i16]) fails BadCall {
  claim never allocates
  claim never frees

  target = @target else fail :no_note_started
  for sample in samples {
    @block[@filled] = sample
    @filled += 1
    if @filled == @block.size {
      @filled = 0
      report = @tracker.analyse(@block, target) catch _ { panic("a whole block was refused") }
      match report {
        :silent => {}
        :unvoiced => @summary.add(:unvoiced)
        :settling => @summary.add(:settling)
        :sung(pitch) => @summary.add(:sung(whole(pitch.cents)))
      }
    }
  }
}

// Returns the verdict on the note so far.
export fn Listener.verdict(self) -> Verdict fails BadCall {
  claim never allocates
  claim never frees

  if @target is none { fail :no_note_started }
  @summary.verdict(@tolerance)
}

// A tracker only reports pitches in the singer's range, so a summary only needs room for those. It
// gets a cent to spare at each end, for rounding.
fn bottom_of_range(settings: Settings, target: Note) -> Cents {
  whole(cents_above(F64(settings.lowest_hz), target, settings.a4_hz) - 1.0)
}

fn width_of_range(settings: Settings) -> Size {
  whole(1200.0 * (F64(settings.highest_hz) / F64(settings.lowest_hz)).log2()) + 3
}

// Halves are rounded away from zero.
fn whole(cents: F64) -> Cents {
  cents.round().to_int(-20_000, 20_000) else panic("audible pitches are within ten octaves")
}
