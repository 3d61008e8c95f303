// The rules for verdicts and levels, written plainly, for the tests of other modules. README.md and
// NOTES.md give them in words. This keeps every block in a list, and shares no function with the
// code or its claims.

import ./center { Center }
import ./gap { Sound }
import ./span { Span }
import ./verdict { Intonation, Verdict }

// Returns each pitch, with the estimates since the last one that are within 300 cents of that. A
// gap that misses `shortest_break` blocks has none.
pub fn spans_in(sounds: [Sound], shortest_break: Int) -> List<Span> {
  var spans = List<Span>(), start = 0
  for end, sound in sounds {
    :sung(pitch) = sound else continue
    near = sounds[start..end].filter_map(each => {
      :settling(cents) = each else return none
      if (cents - try spans.last()?.pitch).abs() <= 300 { Int(cents) } else { none }
    })

    missed = end - start - near.size
    spans.push(
      if missed >= shortest_break or near.is_empty() {
        Span { pitch, withheld: 0, withheld_mean: pitch, missed: min(missed, shortest_break) }
      } else {
        Span { pitch, withheld: near.size, withheld_mean: mean_of(near), missed }
      }
    )

    start = end + 1
  }

  spans
}

fn near_median(spans: [Span], cents: [Int]) -> List<Int> {
  if spans.is_empty() { return [] }
  median = spans.map(span => span.pitch).sorted()[(spans.size - 1) / 2]
  cents.filter(each => (each - median).abs() <= 300)
}

// Returns the pitches that are within 300 cents of their median.
fn kept_pitches_in(spans: [Span]) -> List<Int> {
  near_median(spans, spans.map(span => Int(span.pitch)))
}

// Returns each estimate that counts toward the center.
fn counted_estimates_in(spans: [Span]) -> List<Int> {
  withheld = spans.flat_map(span => List.filled(span.withheld, Int(span.withheld_mean)))
  kept_pitches_in(spans) + near_median(spans, withheld)
}

fn center_of(spans: [Span]) -> Int { mean_of(counted_estimates_in(spans)) }

fn swing_of(spans: [Span]) -> Int {
  center = center_of(spans)
  mean_of(kept_pitches_in(spans).map(pitch => (pitch - center).abs()))
}

pub fn center_for(spans: [Span]) -> Center? {
  if spans.is_empty() { return none }
  Center {
    cents: center_of(spans),
    counted_estimates: counted_estimates_in(spans).size,
    kept_pitches: kept_pitches_in(spans).size,
    swing: swing_of(spans),
    missed_blocks: spans.sum(span => span.missed),
  }
}

fn mean_of(cents: [Int]) -> Int {
  (F64(cents.sum()) / F64(cents.size)).round().to_int() else panic("there are no pitches")
}

// `sounds` has an item for each block.
pub fn verdict_on(sounds: [Sound], sample_rate: Int, block_size: Int, tolerance: Int) -> Verdict {
  entry = blocks_in(200, sample_rate, block_size)
  second = blocks_in(1000, sample_rate, block_size)
  spans = spans_in(sounds, blocks_in(100, sample_rate, block_size))
  later = spans[min(entry, spans.size)..]
  ending = if later.size >= second { blocks_in(200, sample_rate, block_size) } else { 0 }
  held = later[..later.size - ending]
  sounding = sounds.count(sound => sound is not :silent)
  if sounding == 0 { return :resting }
  if sounding < blocks_in(700, sample_rate, block_size) { return :too_short }
  if F64(kept_pitches_in(held).size + ending) < F64(sounding) / 4.0 {
    unvoiced = sounds.count(sound => sound is :unvoiced)
    return if F64(unvoiced) > F64(sounding) / 2.0 { :no_pitch_in_range } else { :unclear }
  }

  if held.sum(span => span.missed) * swing_of(held) > 4 * counted_estimates_in(held).size {
    return :unclear
  }

  drift: Int? = if held.size >= 2 * second {
    center_of(held.last_items(second)) - center_of(held.first_items(second))
  } else {
    none
  }

  sung = Intonation { center: center_of(held), drift }
  if sung.center.abs() > 75 { return :wrong_note(sung) }
  if sung.center.abs() <= tolerance { return :in_tune(sung) }
  if sung.center < 0 { :flat(sung) } else { :sharp(sung) }
}

fn blocks_in(milliseconds: Int, sample_rate: Int, block_size: Int) -> Int {
  var blocks = 0
  while 1000 * blocks * block_size < milliseconds * sample_rate { blocks += 1 }
  blocks
}

pub fn level_of(samples: [i16], block_size: Size) -> Int {
  var highest = 0.0
  for block in samples.chunks(block_size) {
    if block.size < block_size { break }
    mean = block.sum(sample => F64(sample)) / F64(block_size)
    power = block.sum(sample => (F64(sample) - mean).powi(2)) / F64(block_size)
    highest = max(highest, power.sqrt())
  }

  highest.floor().to_int() else panic("there's no level")
}
