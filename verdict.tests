import ./helpers { at }
import ./model

// A block lasts a tenth of a second here, so the entry and the ending are 2 pitches each, and 7
// blocks have to sound.
fn new_summary(sample_rate: Size = 1000) -> Summary {
  var summary = Summary.new(Times.of(sample_rate, 100), 3001)
  summary.restart(-1500)
  summary
}

fn verdict_on(sounds: [Sound]) -> Verdict {
  var summary = new_summary()
  for sound in sounds { summary.add(sound) }
  summary.verdict(10)
}

fn sung(cents: Cents, blocks: Size) -> List<Sound> { List.filled(blocks, Sound.sung(cents)) }

fn withheld(cents: Cents, blocks: Size) -> List<Sound> {
  List.filled(blocks, Sound.settling(cents))
}

// These are withheld too, but are too far from any pitch to count.
fn stray(blocks: Size) -> List<Sound> { withheld(700, blocks) }

fn silent(blocks: Size) -> List<Sound> { List.filled(blocks, Sound.silent) }
fn unvoiced(blocks: Size) -> List<Sound> { List.filled(blocks, Sound.unvoiced) }

test "any sound counts toward a note's length" {
  expect verdict_on(each([], silent(7))) == :resting
  expect verdict_on(unvoiced(1)) == :too_short
  expect verdict_on(sung(0, 6) + silent(each(0, 1))) == :too_short
  expect verdict_on(unvoiced(1) + stray(1) + sung(0, 5)) == :in_tune(at(0))
}

test "the entry is the first pitches, whenever they come" {
  expect verdict_on(stray(3) + sung(-200, 1) + unvoiced(1) + sung(-100, 1) + sung(0, 3))
    == :in_tune(at(0))
  expect verdict_on(sung(-200, 3) + sung(0, 4)) == :flat(at(-40))
}

test "a quarter of the sound has to be kept, which the entry and a slip aren't" {
  expect verdict_on(stray(7) + sung(0, 5)) == :in_tune(at(0))
  expect verdict_on(stray(8) + sung(0, 5)) == :unclear
  expect verdict_on(stray(7) + sung(0, 4) + sung(1200, 1)) == :unclear
}

test "there's no pitch in range only if over half of the sound is unvoiced, and too little is kept" {
  expect verdict_on(unvoiced(4) + stray(4)) == :unclear
  expect verdict_on(unvoiced(5) + stray(4)) == :no_pitch_in_range
  expect verdict_on(unvoiced(7) + sung(0, 5)) == :in_tune(at(0))
}

test "a wrong note is over 75 cents away, on either side" {
  expect verdict_on(sung(75, 7)) == :sharp(at(75))
  cents = each(-76, 76)
  expect verdict_on(sung(cents, 7)) == :wrong_note(at(cents))
}

test "a drift needs two seconds of held pitches, and gaps don't count toward those" {
  expect verdict_on(sung(0, 12) + stray(5) + sung(-8, 11)) == :in_tune(at(-4))
  expect verdict_on(sung(0, 12) + stray(5) + sung(-8, 12)) == :in_tune(at(-4, -8))
}

test "each second of a drift has its own median" {
  expect verdict_on(sung(0, 20) + sung(-1200, 12)) == :in_tune(at(0, -1200))
  expect verdict_on(sung(0, 20) + sung(-1200, 6)) == :in_tune(at(0, 0))
}

test "estimates that were withheld between pitches count toward the center and the drift" {
  expect verdict_on(sung(-30, 6) + withheld(30, 5) + sung(-30, 1)) == :in_tune(at(0))
  expect verdict_on(sung(0, 17) + withheld(-30, 5) + sung(0, 7)) == :in_tune(at(-6, -10))
}

test "estimates that were withheld before the held pitches, or after the last, don't count" {
  expect verdict_on(withheld(90, 2) + sung(0, 1) + withheld(90, 2) + sung(0, 6) + withheld(90, 2))
    == :in_tune(at(0))
}

test "withheld estimates don't make up for too few pitches" {
  expect verdict_on(sung(0, 4) + withheld(0, 8) + sung(0, 1)) == :unclear
}

test "a note is unclear if its swing, times the share that it missed, is over 4 cents" {
  missed = each(silent(1), unvoiced(1), stray(1), silent(50))
  expect verdict_on(sung(40, 7) + missed + sung(-40, 7)) == :in_tune(at(0))
  expect verdict_on(sung(41, 7) + missed + sung(-41, 7)) == :unclear
}

test "what's missed before the held pitches or after the last one doesn't count" {
  expect verdict_on(unvoiced(2) + sung(0, 1) + silent(2) + sung(90, 4) + sung(-90, 3) + unvoiced(2))
    == :in_tune(at(0))
}

test "the latest pitches are the ending, and count again once more have followed" {
  var summary = new_summary()
  for sound in sung(0, 10) + sung(100, 2) { summary.add(sound) }
  expect summary.verdict(10) == :in_tune(at(0))
  for sound in sung(0, 2) { summary.add(sound) }
  expect summary.verdict(10) == :sharp(at(20))
}

test "the ending is the last pitches and their gaps, whatever follows" {
  ending = withheld(200, 3) + sung(200, 1) + silent(4) + sung(-200, 1) + withheld(-200, 5)
  expect verdict_on(sung(20, 7) + sung(-20, 5) + ending + unvoiced(3)) == :in_tune(at(0))
}

test "the ending's pitches count toward the quarter that's needed, whatever they are" {
  note = sung(0, 10) + sung(each(0, 1200), 2)
  expect verdict_on(stray(28) + note) == :in_tune(at(0))
  expect verdict_on(stray(29) + note) == :unclear
}

type Near = Int where -90 <= it <= 90
type Far = Int where -1500 <= it <= 1500
type Repeats = Int where 1 <= it <= 9
type Step = near(Near) | far(Far) | withheld(Near) | stray(Far) | unvoiced | silent | restart

test "a summary agrees with the model after each block" (
  steps: List<(Step, Repeats)>,
  tolerance: Tolerance,
) {
  // At the higher rate, a gap can miss a block without being a break.
  sample_rate = each(1000, 1001)
  var summary = new_summary(sample_rate), sounds = List<Sound>()
  for (step, repeats) in steps {
    sound: Sound = match step {
      :near(cents) => :sung(cents)
      :far(cents) => :sung(cents)
      :unvoiced => :unvoiced
      :withheld(cents) => :settling(cents)
      :stray(cents) => :settling(cents)
      :silent => :silent
      :restart => {
        // Notes have to get long enough for a drift, so most of these are left out.
        if repeats == 1 {
          summary.restart(-1500)
          sounds.clear()
        }

        continue
      }
    }

    for _ in 0..repeats {
      summary.add(sound)
      sounds.push(sound)
      expect summary.verdict(tolerance) == model.verdict_on(sounds, sample_rate, 100, tolerance)
    }
  }
}
