// Finds the center of any number of pitches in fixed memory, by counting those at each whole cent.

part proofs/tally

// Whole cents above a target. No settings can put a pitch as much as 19,000 from one.
pub type Cents = Int where -20_000 <= it <= 20_000

// The rules, in terms of a list of all the pitches. They share no function or constant with the
// code.

// Under half of the pitches are below the median, and at least half are at or below it. So of two
// middle ones, it's the lower.
pub spec fn is_median(pitches: [Int], cents: Int) -> Bool {
  2 * count_below(pitches, cents) < pitches.size <= 2 * count_below(pitches, cents + 1)
}

pub spec fn count_below(pitches: [Int], end: Int) -> Int { pitches.count(pitch => pitch < end) }

pub spec fn kept_of(pitches: [Int]) -> [Int] {
  median = pitches.filter(pitch => is_median(pitches, pitch)).first() else return []
  pitches.filter(pitch => median - 300 <= pitch <= median + 300)
}

// The mean of the kept pitches, with halves rounded away from zero.
pub spec fn center_of(pitches: [Int]) -> Int {
  kept = kept_of(pitches)
  if kept.size == 0 { return 0 }
  distance = (2 * kept.sum().abs() + kept.size) / (2 * kept.size)
  if kept.sum() < 0 { -distance } else { distance }
}

// A pitch that's further than this from the median is a slip, and isn't kept.
const widest_kept = 300

// The mean of the pitches that are kept, and how many those are.
pub data Center { cents: Cents, kept: Size }

// `counts[i]` is how many pitches are at `lowest + i` cents.
pub type Tally {
  lowest: Cents,
  counts: List<Size>,
  pub readonly size: Size = 0,
  added: ProofOnly<List<Int>> = proof_only([]),
}
  claim @size == @added.size
  claim every pitch in @added {
    -20_000 <= pitch <= 20_000 and 0 <= pitch - @lowest < @counts.size
  }
  claim every i, count in @counts { count == @added.count(pitch => pitch == @lowest + i) }

pub spec fn Tally.pitches(self) -> [Int] { @added }

// Makes room for pitches at this many consecutive cents.
pub fn Tally.new(width: Size) -> Tally {
  claim result.pitches().size == 0

  Tally { lowest: 0, counts: List.filled(width, 0) }
}

// Forgets the pitches, and moves the room for them to start at `lowest`.
pub fn Tally.restart(edit self, lowest: Cents) {
  claim @pitches().size == 0

  @lowest = lowest
  @counts.fill(0)
  @size = 0
  @added = proof_only([])
}

pub fn Tally.add(edit self, cents: Cents) {
  claim @pitches() == (old self).pitches() + [cents]
  claim never panics except [out_of_range, one_more]

  if not 0 <= cents - @lowest < @counts.size { out_of_range() }
  @size = one_more(@size)
  @counts[cents - @lowest] += 1
  @added = proof_only(@added + [cents])
}

// Only a faulty logarithm could get here, but the prover can't follow one.
pub fn out_of_range() -> never { panic("a pitch's cents are outside the singer's range") }

// Even with the shortest blocks, a count lasts for 200,000 years.
pub fn one_more(count: Size) -> Size { Size.of(count + 1) else panic("a count is full") }

fn Tally.remove_oldest(edit self, cents: Cents) {
  proved require @added.size > 0 and @added[0] == cents

  claim @added == (old @added)[1..]
  claim never panics

  @counts[cents - @lowest] -= 1
  @size -= 1
  @added = proof_only(@added[1..])
}

pub fn Tally.center(self) -> Center? {
  claim (result is none) == (@size == 0)
  claim if result is some(center) {
    center.cents == center_of(@pitches()) and center.kept == kept_of(@pitches()).size
  }

  claim never panics
  claim terminates

  if @size == 0 { return none }
  middle = @median_index()
  first = max(middle - widest_kept, 0)
  end = min(middle + widest_kept + 1, @counts.size)
  var total: i128 = 0, kept: Size = 0
  proof none_between(@added, @lowest + first)
  for i in first..end {
    invariant kept == between(@added, @lowest + first, @lowest + i).size
    invariant total == between(@added, @lowest + first, @lowest + i).sum()

    proof one_cent_wider(@added, @lowest + first, @lowest + i)
    proof sum_is_bounded(@added, @lowest + first, @lowest + i + 1)
    total += i128(@counts[i]) * (@lowest + i)
    kept += @counts[i]
  }

  proof sum_is_bounded(@added, @lowest + first, @lowest + end)
  proof kept_around(@added, @lowest + middle)
  prove between(@added, @lowest + first, @lowest + end) == kept_of(@added)
  Center { cents: rounded_mean(total, kept), kept }
}

// Of two middle pitches, this finds the lower.
fn Tally.median_index(self) -> Size {
  require @size > 0

  claim result < @counts.size and is_median(@added, @lowest + result)
  claim never panics
  claim terminates

  var i = 0, passed = 0
  while 2 * (passed + @counts[i]) < @size {
    invariant 0 <= i < @counts.size and 2 * passed < @size
    invariant passed == count_below(@added, @lowest + i)
    decreases @counts.size - i

    proof one_cent_higher(@added, @lowest + i)
    passed += @counts[i]
    i += 1
  }

  i
}

// Halves are rounded away from zero.
fn rounded_mean(total: i128, count: Size) -> Cents {
  require count > 0, -20_000 * i128(count) <= total <= 20_000 * i128(count)

  // The mean is within half a cent of the result, and on the side of zero if it's that far.
  claim -count <= 2 * (total - result * count) <= count
  claim if 2 * (total - result * count) == count { total < 0 }
  claim if 2 * (total - result * count) == -count { total > 0 }

  Int((2 * total + if total < 0 { -count } else { count }) / (2 * count))
}

// A tally of just the latest pitches. They're also in `ring`, where each new one goes at `next`.
pub type Window { tally: Tally, ring: List<Cents>, next: Size } where next < ring.size
  claim @tally.size <= @ring.size
  claim every i, pitch in @tally.added {
    at = @next - @tally.size + i
    pitch == @ring[if at < 0 { at + @ring.size } else { at }]
  }

pub spec fn Window.pitches(self) -> [Int] { @tally.added }
pub spec fn Window.capacity(self) -> Int { @ring.size }

pub fn Window.new(width: Size, capacity: Size) -> Window {
  require capacity > 0

  claim result.pitches().size == 0 and result.capacity() == capacity

  Window { tally: Tally.new(width), ring: List.filled(capacity, 0), next: 0 }
}

pub fn Window.restart(edit self, lowest: Cents) {
  claim @pitches().size == 0 and @capacity() == (old self).capacity()

  @tally.restart(lowest)
  @next = 0
}

// Adds a pitch, in place of the oldest one if the window is full.
pub fn Window.add(edit self, cents: Cents) {
  spec before = (old self).pitches()

  claim @pitches() == (if before.size == @capacity() { before[1..] } else { before }) + [cents]
  claim @capacity() == (old self).capacity()
  claim never panics except [out_of_range, one_more]

  if @tally.size == @ring.size { @tally.remove_oldest(@ring[@next]) }
  @tally.add(cents)
  @ring[@next] = cents
  @next = if @next + 1 < @ring.size { @next + 1 } else { 0 }
}

pub fn Window.center(self) -> Center? {
  claim (result is none) == (@pitches().size == 0)
  claim if result is some(center) { center.cents == center_of(@pitches()) }

  @tally.center()
}
