// Follows a singer from block to block, and reports how far each is from the score's note.

import ./difference { max_block_size }
import ./level { Level }
import ./octave
import ./period
import ./settling { Estimate, Run }

// A tracker's memory grows with the sample rate, so this stops at the fastest audio converters.
pub type SampleRate = Int where 1 <= it <= 768_000

// An audible frequency.
pub type Hz = Int where 20 <= it <= 20_000

// One singer, and their microphone.
pub data Settings {
  sample_rate: SampleRate,
  // The bottom of the singer's range. Leave room for them to be flat.
  lowest_hz: Hz,
  // The top of the singer's range.
  highest_hz: Hz,
  // A block whose root mean square is below this is silent. The default is about -50 dBFS.
  gate: Level = 100,
  // The pitch that the choir tunes to.
  a4_hz: Hz = 440,
}

// The range isn't empty, and its shortest period is at least 24 samples.
pub spec fn Settings.are_workable(self) -> Bool {
  @lowest_hz < @highest_hz and @sample_rate >= 24 * @highest_hz
}

// The smallest block holds two of the longest periods, with three samples beyond each in which to
// see its dip rise again. It's at most an eighth of a period longer than that.
pub spec fn Settings.suits_min_block(self, size: Int) -> Bool {
  longest_period = @sample_rate.ceil_div(@lowest_hz)
  0 <= size - 2 * (longest_period + 3) <= longest_period / 8
}

fn Settings.lags(self) -> Size { period.lags_needed(@sample_rate.ceil_div(@lowest_hz)) }

internal spec fn Settings.min_block_size(self) -> Size { 2 * @lags() }

// The period that a block has, if that's in the singer's range. It comes from the block and the
// settings alone, so no target can steer it, and nor can an earlier block.
pub spec fn Settings.period_in(self, block: [i16]) -> F64? {
  if not @lags() <= block.size <= max_block_size { return none }
  samples = try period.of(difference.of(block, @lags()))
  if F64(@lowest_hz) <= F64(@sample_rate) / samples <= F64(@highest_hz) { samples } else { none }
}

// The block leaves this period's octave in doubt.
pub spec fn Settings.is_doubtful(self, block: [i16], samples: F64) -> Bool {
  if not 2 * @lags() <= block.size <= max_block_size { return true }
  octave.is_doubtful(block, period.curve_of(difference.of(block, @lags())), samples)
}

internal spec fn Settings.estimate_of(self, block: [i16], target: Int) -> Estimate? {
  require Int.min_value() <= target <= Int.max_value()

  samples = try @period_in(block)
  hz = F64(@sample_rate) / samples
  Estimate { target, hz, size: block.size, is_in_doubt: @is_doubtful(block, samples) }
}

pub type BadSettings = empty_range | sample_rate_too_low(needed: Int)

BadSettings is Shown {
  fn text(self) -> Text {
    match self {
      :empty_range => "the voice's lowest frequency has to be below its highest"
      :sample_rate_too_low(needed) => "this voice needs a sample rate of at least {needed}"
    }
  }
}

// These are failures, and not ranged types, since Rust allocates the message for a rejected
// argument, and that would happen on the audio thread.
pub type BadBlock = too_few_samples(needed: Int) | too_many_samples | not_a_note(Int)

BadBlock is Shown {
  fn text(self) -> Text {
    match self {
      :too_few_samples(needed) => "this voice needs blocks of at least {needed} samples"
      :too_many_samples => "a block can have at most {max_block_size} samples"
      :not_a_note(number) => "{number} isn't a MIDI note, from 0 to 127"
    }
  }
}

pub data Pitch {
  // In samples.
  period: F64,
  hz: F64,
  // How far the singer is above the target note. It's negative if they're flat.
  cents: F64,
}

pub type Report =
  // The block's level is below the gate.
  | silent
  // There's sound, but no pitch within the singer's range.
  | unvoiced
  // There's a pitch, but it hasn't been steady for long enough to trust, or its octave is in doubt.
  | settling
  | sung(Pitch)

// A report that also has the estimate that a settling block withholds. A listener counts those.
internal type Reading = silent | unvoiced | settling(Pitch) | sung(Pitch)

// A MIDI note number. Middle C is 60.
internal type Note = Int where 0 <= it <= 127

const a4_note = 69

// Follows one singer. It has all the memory that it will need from the start.
pub type Tracker {
  pub readonly settings: Settings,
  differences: List<Int>,
  curve: List<F64>,
  run: Run? = none,
  estimates: ProofOnly<List<Estimate>> = proof_only([]),
} where curve.size == differences.size
  claim @settings.are_workable() and @differences.size == @settings.lags()
  claim settling.sums_up(@run, @estimates, @settings.sample_rate)

// The estimates of the latest blocks, back to where the wait last started.
internal spec fn Tracker.heard(self) -> [Estimate] { @estimates }

// This allocates, so call it before the audio starts.
export fn Tracker.new(settings: Settings) -> Tracker fails BadSettings {
  claim never panics
  claim succeeds == settings.are_workable()
  claim if succeeds { result.settings == settings and result.heard().size == 0 }

  if settings.lowest_hz >= settings.highest_hz { fail :empty_range }
  needed = settings.highest_hz * period.shortest_reliable
  if settings.sample_rate < needed { fail :sample_rate_too_low(needed) }

  lags = settings.lags()
  Tracker { settings, differences: List.filled(lags, 0), curve: List.filled(lags, 0.0) }
}

// The fewest samples that a block may have, which is a little over two of the longest periods.
export fn Tracker.min_block_size(self) -> Size {
  claim @settings.suits_min_block(result) and result == @settings.min_block_size()

  2 * @differences.size
}

// Makes the tracker report as a new one would.
internal fn Tracker.restart(edit self) {
  claim @heard().size == 0 and @settings == old @settings

  @run = none
  @estimates = proof_only([])
}

internal fn Tracker.set_gate(edit self, gate: Level) {
  claim @settings == Settings { ..old @settings, gate } and identical(@heard(), (old self).heard())

  @settings.gate = gate
}

// Analyses the singer's next block, against the MIDI note that the score expects.
export fn Tracker.analyse(edit self, block: [i16], target: Int) -> Report fails BadBlock {
  // **Safe on the audio thread.**
  claim never allocates
  claim never frees
  claim never panics
  claim terminates

  // **Bad blocks.** Only these are refused, and they change nothing.
  claim fails == not (old @min_block_size() <= block.size <= 1 << 30 and 0 <= target <= 127)
  claim if fails { identical(self, old self) }
  claim @settings == old @settings and @min_block_size() == old @min_block_size()

  // **The gate.**
  claim if succeeds { (result is :silent) == level.is_quiet(block, @settings.gate) }

  // **The period.** Above the gate, a block is unvoiced only if it has none.
  spec found = (old @settings).period_in(block)

  claim if succeeds and result is not :silent { (result is :unvoiced) == (found is none) }
  claim if succeeds and result is :sung(pitch) {
    found is some(samples) and identical(pitch.period, samples)
  }

  // **The range.**
  claim if succeeds and result is :sung(pitch) {
    pitch.hz == F64(@settings.sample_rate) / pitch.period
      and F64(@settings.lowest_hz) <= pitch.hz <= F64(@settings.highest_hz)
  }

  // **The cents.** An octave has 1,200 and a semitone 100, and the choir's A is MIDI note 69.
  claim if succeeds and result is :sung(pitch) {
    above_a4 = 1200.0 * (pitch.hz / F64(@settings.a4_hz)).log2()
    identical(pitch.cents, above_a4 - 100.0 * F64(target - 69))
  }

  // **Settling.** A block with a period gets a pitch if the estimates have settled, and only then.
  claim if succeeds and result is :silent | :unvoiced { @heard().size == 0 }
  claim if succeeds and result is :settling | :sung(_) {
    @settings.estimate_of(block, target) is some(next)
      and identical(@heard(), settling.joined((old self).heard(), next))
      and (result is :sung(_)) == settling.have_settled(@heard(), @settings.sample_rate)
  }

  // **The octave.**
  claim if succeeds and result is :sung(pitch) { not @settings.is_doubtful(block, pitch.period) }

  if block.size < @min_block_size() { fail :too_few_samples(@min_block_size()) }
  if block.size > max_block_size { fail :too_many_samples }
  note = Note.of(target) else fail :not_a_note(target)
  match @take_reading(block, note) {
    :silent => :silent
    :unvoiced => :unvoiced
    :settling(_) => :settling
    :sung(pitch) => :sung(pitch)
  }
}

// Analyses a block that's known to be good. The claims on `analyse` say which case it returns.
internal fn Tracker.take_reading(edit self, block: [i16], target: Note) -> Reading {
  require @min_block_size() <= block.size <= max_block_size

  claim never panics

  // An estimate's cents are this block's own, whether or not it's withheld.
  claim if result is :settling(pitch) | :sung(pitch) {
    @settings.period_in(block) is some(samples)
      and identical(
        pitch.cents,
        1200.0 * (F64(@settings.sample_rate) / samples / F64(@settings.a4_hz)).log2()
          - 100.0 * F64(target - 69),
      )
  }

  // A block with no pitch leaves no run behind, so the next onset has to settle again.
  spec before = @estimates
  earlier = @run.take()
  @estimates = proof_only([])
  if level.is_below(block, @settings.gate) { return :silent }
  pitch = @estimate(block, target) else return :unvoiced

  is_in_doubt = octave.is_in_doubt(block, @curve, pitch.period)
  next = Estimate { target, hz: pitch.hz, size: block.size, is_in_doubt }
  proof settling.keeps_up(earlier, before, next, @settings.sample_rate)
  run = Run.after(earlier, next, @settings.sample_rate)
  @estimates = proof_only(settling.joined(before, next))
  @run = run
  if run.is_settled() { :sung(pitch) } else { :settling(pitch) }
}

// The target plays no part in finding the period, so that it can't hide a wrong note.
fn Tracker.estimate(edit self, block: [i16], target: Note) -> Pitch? {
  require @differences.size <= block.size <= max_block_size

  difference.fill(block, edit @differences)
  samples = try period.estimate(@differences, edit @curve)
  hz = F64(@settings.sample_rate) / samples
  if not F64(@settings.lowest_hz) <= hz <= F64(@settings.highest_hz) { return none }
  Pitch { period: samples, hz, cents: cents_above(hz, target, @settings.a4_hz) }
}

internal fn cents_above(hz: F64, target: Note, a4_hz: Hz) -> F64 {
  require 20.0 <= hz <= 20_000.0

  // A singer who's flat is never shown as sharp, nor the reverse, and the cents lead back from the
  // target to what was sung. These are only tested, since the prover can't follow a logarithm.
  spec target_hz = F64(a4_hz) * F64(2).pow(F64(target - 69) / 12.0)

  tested claim if hz < 0.999_999 * target_hz { result < 0.0 }
  tested claim if hz > 1.000_001 * target_hz { result > 0.0 }
  tested claim (target_hz * F64(2).pow(result / 1200.0) / hz - 1.0).abs() < 1e-12

  1200.0 * (hz / F64(a4_hz)).log2() - 100.0 * F64(target - a4_note)
}
