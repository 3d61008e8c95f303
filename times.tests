test "times are rounded up to whole blocks" {
  expect Times.of(48_000, 642)
    == Times { shortest_break: 8, entry: 15, ending: 15, shortest_note: 53, second: 75 }
  expect Times.of(1000, 100)
    == Times { shortest_break: 1, entry: 2, ending: 2, shortest_note: 7, second: 10 }
  expect Times.of(1001, 100)
    == Times { shortest_break: 2, entry: 3, ending: 3, shortest_note: 8, second: 11 }
}
