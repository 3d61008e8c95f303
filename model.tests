// The rules for verdicts, written plainly from the ticket's words, for the tests of other modules.

// Returns the pitches that are within 300 cents of their median.
pub fn kept_of(pitches: [Int]) -> List<Int> {
  if pitches.is_empty() { return [] }
  median = pitches.sorted()[(pitches.size - 1) / 2]
  pitches.filter(pitch => (pitch - median).abs() <= 300)
}

pub fn center_of(pitches: [Int]) -> Int {
  kept = kept_of(pitches)
  (F64(kept.sum()) / F64(kept.size)).round().to_int() else panic("there are no pitches")
}
