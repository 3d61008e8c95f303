// Cuts a singer's note into blocks as its samples arrive, and gives a verdict on it at any time.

part proofs/listener

import ./cents { Cents, out_of_range, whole }
import ./count { increased }
import ./gap { Sound }
import ./level { Level }
import ./settling { Estimate }
import ./times { Times }
import ./tracker { BadBlock, BadSettings, Note, Settings, Tracker, cents_above }
import ./verdict { Summary, Tolerance, Verdict, is_verdict_on }

export const default_tolerance: Tolerance = 10

// Like a BadBlock, these are failures so that refusing a call doesn't allocate.
pub type BadCall = not_a_note(Int) | no_note_started | not_a_gate(Int)

BadCall is Shown {
  fn text(self) -> Text {
    match self {
      :not_a_note(number) => BadBlock.not_a_note(number).text()
      :no_note_started => "no note has been started"
      :not_a_gate(number) => "{number} isn't a gate, from 0 to 32768"
    }
  }
}

// What a tracker has made of some blocks: the estimates of its run, and a sound for each block.
pub spec data Progress { estimates: List<Estimate>, sounds: List<Sound> }

// What a new tracker makes of a note's whole blocks.
pub spec fn progress_in(samples: [i16], settings: Settings, target: Note) -> Progress {
  decreases samples.size

  size = settings.min_block_size()
  if samples.size < size { return Progress { estimates: [], sounds: [] } }
  end = samples.size - samples.size % size
  before = progress_in(samples[..end - size], settings, target)
  before.after(samples[end - size..end], settings, target)
}

// This is what a tracker claims to report. A listener would panic before it used the 0.
pub spec fn Progress.after(self, block: [i16], settings: Settings, target: Note) -> Progress {
  opaque

  if level.is_quiet(block, settings.gate) {
    return Progress { estimates: [], sounds: @sounds + [:silent] }
  }

  next = settings.estimate_of(block, target)
    else return Progress { estimates: [], sounds: @sounds + [:unvoiced] }
  estimates = settling.joined(@estimates, next)
  exact = 1200.0 * (next.hz / F64(settings.a4_hz)).log2() - 100.0 * F64(target - 69)
  cents = exact.round().to_int(-20_000, 20_000) else 0
  if not settling.have_settled(estimates, settings.sample_rate) {
    return Progress { estimates, sounds: @sounds + [:settling(cents)] }
  }

  Progress { estimates, sounds: @sounds + [:sung(cents)] }
}

// Each of a note's whole blocks is below this gate.
pub spec fn is_all_quiet(samples: [i16], size: Int, gate: Int) -> Bool {
  require size > 0
  decreases samples.size

  if samples.size < size { return true }
  end = samples.size - samples.size % size
  is_all_quiet(samples[..end - size], size, gate) and level.is_quiet(samples[end - size..end], gate)
}

// Listens to one singer. It has all the memory that it will need from the start.
pub type Listener {
  // Its settings are the present note's.
  tracker: Tracker,
  // The gate for later notes, which this one may have been too far along to get.
  next_gate: Level,
  pub readonly tolerance: Tolerance,
  target: Note? = none,
  // The first `filled` of these are waiting for the rest of their block.
  block: List<i16>,
  filled: Size = 0,
  has_whole_block: Bool = false,
  summary: Summary,
  // The highest level of the note's whole blocks.
  loudest: Level = 0,
  analysed: ProofOnly<List<i16>> = proof_only([]),
} where filled < block.size
  claim @block.size == @tracker.settings.min_block_size()
  claim @summary.times == Times.of(@tracker.settings.sample_rate, @block.size)
  claim @analysed.size % @block.size == 0
  claim if @target is some(note) {
    progress = progress_in(@analysed, @tracker.settings, note)
    identical(@tracker.heard(), progress.estimates) and @summary.sounds() == progress.sounds
  }
  claim @has_whole_block == (@analysed.size > 0)
  claim if @has_whole_block {
    @loudest < 32_768 and every gate in 0..=32_768 {
      is_all_quiet(@analysed, @block.size, gate) == (@loudest < gate)
    }
  }
  claim if not @has_whole_block { @loudest == 0 and @tracker.settings.gate == @next_gate }

// All that has been heard since the note started.
pub spec fn Listener.samples(self) -> [i16] { @analysed + @block[..@filled] }

// The settings of the present note, and of the next. Only their gates can differ.
pub spec fn Listener.note_settings(self) -> Settings { @tracker.settings }

pub spec fn Listener.next_settings(self) -> Settings {
  Settings { ..@tracker.settings, gate: @next_gate }
}

pub spec fn Listener.has_target(self, target: Int) -> Bool {
  @target is some(note) and note == target
}

// This allocates, so call it before the audio starts.
export fn Listener.new(settings: Settings, tolerance: Tolerance = default_tolerance) -> Listener
    fails BadSettings {
  claim succeeds == settings.are_workable()
  claim if succeeds {
    result.next_settings() == settings and result.tolerance == tolerance and result.target is none
  }

  tracker = Tracker.new(settings)
  size = tracker.min_block_size()
  summary = Summary.new(Times.of(settings.sample_rate, size), width_of_range(settings))
  block = List.filled(size, i16(0))
  Listener { tracker, next_gate: settings.gate, tolerance, block, summary }
}

// Forgets the last note, and starts one whose target is this MIDI note.
export fn Listener.start_note(edit self, target: Int) fails BadCall {
  claim never allocates
  claim never frees
  claim never panics except [out_of_range]
  claim terminates

  claim fails == not 0 <= target <= 127
  claim if fails { identical(self, old self) }
  claim if succeeds { @has_target(target) and @samples().size == 0 }
  claim if succeeds { @note_settings() == @next_settings() }
  claim @next_settings() == (old self).next_settings() and @tolerance == old @tolerance

  note = Note.of(target) else fail :not_a_note(target)
  @target = note
  @tracker.restart()
  @tracker.set_gate(@next_gate)
  @filled = 0
  @has_whole_block = false
  @loudest = 0
  @analysed = proof_only([])
  @summary.restart(bottom_of_range(@tracker.settings, note))
}

// Sets the gate for all later notes, and for this one unless it already has a whole block.
export fn Listener.set_gate(edit self, gate: Int) fails BadCall {
  claim never allocates
  claim never frees
  claim never panics
  claim terminates

  spec has_whole_block = (old self).samples().size >= (old self).note_settings().min_block_size()

  claim fails == not 0 <= gate <= 32_768
  claim if fails { identical(self, old self) }
  claim if succeeds {
    @next_settings() == Settings { ..(old self).next_settings(), gate }
  }

  claim if succeeds {
    @note_settings() == if has_whole_block { (old self).note_settings() } else { @next_settings() }
  }

  claim @samples() == (old self).samples()
    and @target == old @target
    and @tolerance == old @tolerance

  @next_gate = Level.of(gate) else fail :not_a_gate(gate)

  // A note has one gate, or its verdict would depend on when this was called.
  if not @has_whole_block { @tracker.set_gate(@next_gate) }
}

// Takes the note's next samples, however many or few.
export fn Listener.hear(edit self, samples: [i16]) fails BadCall {
  claim never allocates
  claim never frees
  claim never panics except [out_of_range, increased]
  claim terminates

  claim fails == (old @target is none)
  claim if fails { identical(self, old self) }
  claim if succeeds { @samples() == (old self).samples() + samples }
  claim @note_settings() == (old self).note_settings() and @next_gate == old @next_gate
  claim @tolerance == old @tolerance and @target == old @target

  target = @target else fail :no_note_started
  for sample in samples { @push(sample, target) }
}

fn Listener.push(edit self, sample: i16, target: Note) {
  proved require @target == target

  claim @samples() == (old self).samples() + [sample]
  claim @note_settings() == (old self).note_settings() and @next_gate == old @next_gate
  claim @tolerance == old @tolerance and @target == target
  claim never panics except [out_of_range, increased]
  claim terminates

  @block[@filled] = sample
  if @filled + 1 < @block.size {
    @filled += 1
    return
  }

  @filled = 0
  proof one_block_more(@analysed, @block, @tracker.settings, target)
  proof one_level_more(@analysed, @block)
  add_block(edit @summary, edit @tracker, @block, target)
  @has_whole_block = true
  @loudest = max(@loudest, level.of(@block))
  @analysed = proof_only(@analysed + @block)
}

fn add_block(edit summary: Summary, edit tracker: Tracker, block: [i16], target: Note) {
  proved require block.size == tracker.settings.min_block_size()

  spec before = Progress { estimates: (old tracker).heard(), sounds: (old summary).sounds() }
  spec after = before.after(block, old tracker.settings, target)

  claim identical(tracker.heard(), after.estimates) and summary.sounds() == after.sounds
  claim tracker.settings == old tracker.settings and summary.times == old summary.times
  claim never panics except [out_of_range, increased]
  claim terminates

  match tracker.take_reading(block, target) {
    :silent => summary.add(:silent)
    :unvoiced => summary.add(:unvoiced)
    :settling(withheld) => summary.add(:settling(whole(withheld.cents)))
    :sung(pitch) => summary.add(:sung(whole(pitch.cents)))
  }
}

// Returns the verdict on the note so far.
export fn Listener.verdict(self) -> Verdict fails BadCall {
  claim never allocates
  claim never frees
  claim never panics
  claim terminates

  spec settings = @note_settings()

  claim fails == (@target is none)
  claim if succeeds and @target is some(note) {
    sounds = progress_in(@samples(), settings, note).sounds
    times = Times.of(settings.sample_rate, settings.min_block_size())
    is_verdict_on(sounds, times, @tolerance, result)
  }

  // A note rests if all of its whole blocks are below its gate, and only then.
  claim if succeeds {
    (result is :resting) == is_all_quiet(@samples(), settings.min_block_size(), settings.gate)
  }

  if @target is none { fail :no_note_started }
  proof if @target is some(note) {
    part_waits(@analysed, @block[..@filled], settings, note)
    only_quiet_notes_rest(@samples(), settings, note)
  }

  @summary.verdict(@tolerance)
}

// Returns the highest level of any of the note's whole blocks so far, or 0 if it has none.
export fn Listener.level(self) -> Level fails BadCall {
  claim never allocates
  claim never frees
  claim never panics
  claim terminates

  spec size = @note_settings().min_block_size()

  claim fails == (@target is none)
  claim if succeeds { result < 32_768 }
  claim if succeeds and @samples().size < size { result == 0 }

  // It's the highest gate that any whole block opens.
  claim if succeeds and @samples().size >= size {
    every gate in 0..=32_768 { is_all_quiet(@samples(), size, gate) == (result < gate) }
  }

  if @target is none { fail :no_note_started }
  proof part_has_no_level(@analysed, @block[..@filled], size)
  @loudest
}

// A tracker's estimates are all in the singer's range, so a summary only needs room for those. It
// gets a cent to spare at each end, for rounding.
fn bottom_of_range(settings: Settings, target: Note) -> Cents {
  whole(cents_above(F64(settings.lowest_hz), target, settings.a4_hz) - 1.0)
}

fn width_of_range(settings: Settings) -> Size {
  whole(1200.0 * (F64(settings.highest_hz) / F64(settings.lowest_hz)).log2()) + 3
}
