// Counts of blocks, which grow for as long as a note lasts.

// Even with the shortest blocks, a count of them lasts for 200,000 years.
pub fn increased(count: Size, more: Size) -> Size {
  Size.of(count + more) else panic("a count is full")
}
