// Finds the center of any number of pitches in fixed memory, by counting those at each whole cent.

// Whole cents above a target. No settings can put a pitch as much as 19,000 from one.
pub type Cents = Int where -20_000 <= it <= 20_000

// A pitch that's further than this from the median is a slip, and isn't kept.
const widest_kept = 300

// The mean of the pitches that are kept, and how many those are.
pub data Center { cents: Cents, kept: Size }

// `counts[i]` is how many pitches are at `lowest + i` cents.
pub type Tally { lowest: Cents, counts: List<Size>, pub readonly size: Size }

// Makes room for pitches at this many consecutive cents.
pub fn Tally.new(width: Size) -> Tally {
  Tally { lowest: 0, counts: List.filled(width, 0), size: 0 }
}

// Forgets the pitches, and moves the room for them to start at `lowest`.
pub fn Tally.restart(edit self, lowest: Cents) {
  @lowest = lowest
  @counts.fill(0)
  @size = 0
}

pub fn Tally.has_room_for(self, cents: Cents) -> Bool { 0 <= cents - @lowest < @counts.size }

pub fn Tally.add(edit self, cents: Cents) {
  require @has_room_for(cents)

  @counts[cents - @lowest] += 1
  @size += 1
}

fn Tally.remove(edit self, cents: Cents) {
  @counts[cents - @lowest] -= 1
  @size -= 1
}

// Returns none if there are no pitches.
pub fn Tally.center(self) -> Center? {
  if @size == 0 { return none }
  middle = @median_index()
  var total: i128 = 0, kept: Size = 0
  for i in max(middle - widest_kept, 0)..min(middle + widest_kept + 1, @counts.size) {
    total += i128(@counts[i]) * (@lowest + i)
    kept += @counts[i]
  }

  Center { cents: Int(rounded_mean(total, kept)), kept }
}

// Of two middle pitches, this finds the lower.
fn Tally.median_index(self) -> Size {
  var i = 0, passed = 0
  while 2 * (passed + @counts[i]) < @size {
    passed += @counts[i]
    i += 1
  }

  i
}

// Halves are rounded away from zero.
fn rounded_mean(total: i128, count: Size) -> i128 {
  require count > 0

  (2 * total + if total < 0 { -count } else { count }) / (2 * count)
}

// A tally of just the latest pitches. They're also in `ring`, where each new one goes at `next`.
pub type Window { tally: Tally, ring: List<Cents>, next: Size } where next < ring.size

pub fn Window.new(width: Size, capacity: Size) -> Window {
  require capacity > 0

  Window { tally: Tally.new(width), ring: List.filled(capacity, 0), next: 0 }
}

pub fn Window.restart(edit self, lowest: Cents) {
  @tally.restart(lowest)
  @next = 0
}

// Adds a pitch, in place of the oldest one if the window is full.
pub fn Window.add(edit self, cents: Cents) {
  if @tally.size == @ring.size { @tally.remove(@ring[@next]) }
  @tally.add(cents)
  @ring[@next] = cents
  @next = if @next + 1 < @ring.size { @next + 1 } else { 0 }
}

pub fn Window.center(self) -> Center? { @tally.center() }
