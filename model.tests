// The rules for verdicts and levels, written plainly from the tickets' words, for the tests of
// other modules.

import ./verdict { Intonation, Sound, Verdict }

// Returns the pitches that are within 300 cents of their median.
pub fn kept_of(pitches: [Int]) -> List<Int> {
  if pitches.is_empty() { return [] }
  median = pitches.sorted()[(pitches.size - 1) / 2]
  pitches.filter(pitch => (pitch - median).abs() <= 300)
}

pub fn center_of(pitches: [Int]) -> Int {
  kept = kept_of(pitches)
  (F64(kept.sum()) / F64(kept.size)).round().to_int() else panic("there are no pitches")
}

// `sounds` has an item for each block that isn't silent.
pub fn verdict_on(sounds: [Sound], sample_rate: Int, block_size: Int, tolerance: Int) -> Verdict {
  entry = blocks_in(200, sample_rate, block_size)
  second = blocks_in(1000, sample_rate, block_size)
  pitches = sounds.filter_map(sound => if sound is :sung(cents) { Int(cents) } else { none })
  held = pitches[min(entry, pitches.size)..]
  if sounds.is_empty() { return :resting }
  if sounds.size < blocks_in(700, sample_rate, block_size) { return :too_short }
  if F64(kept_of(held).size) < F64(sounds.size) / 4.0 {
    unvoiced = sounds.count(sound => sound is :unvoiced)
    return if F64(unvoiced) > F64(sounds.size) / 2.0 { :no_pitch_in_range } else { :unclear }
  }

  drift: Int? = if held.size >= 2 * second {
    center_of(held.last_items(second)) - center_of(held.first_items(second))
  } else {
    none
  }

  sung = Intonation { center: center_of(held), drift }
  if sung.center.abs() > 75 { return :wrong_note(sung) }
  if sung.center.abs() <= tolerance { return :in_tune(sung) }
  if sung.center < 0 { :flat(sung) } else { :sharp(sung) }
}

fn blocks_in(milliseconds: Int, sample_rate: Int, block_size: Int) -> Int {
  var blocks = 0
  while 1000 * blocks * block_size < milliseconds * sample_rate { blocks += 1 }
  blocks
}

pub fn level_of(samples: [i16], block_size: Size) -> Int {
  var highest = 0.0
  for block in samples.chunks(block_size) {
    if block.size < block_size { break }
    mean = block.sum(sample => F64(sample)) / F64(block_size)
    power = block.sum(sample => (F64(sample) - mean).powi(2)) / F64(block_size)
    highest = max(highest, power.sqrt())
  }

  highest.floor().to_int() else panic("there's no level")
}
