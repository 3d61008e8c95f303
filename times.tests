test "times are rounded up to whole blocks" {
  expect Times.of(48_000, 642)
    == Times { pause: 8, entry: 15, ending: 15, shortest: 53, second: 75 }
  expect Times.of(1000, 100) == Times { pause: 1, entry: 2, ending: 2, shortest: 7, second: 10 }
  expect Times.of(1001, 100) == Times { pause: 2, entry: 3, ending: 3, shortest: 8, second: 11 }
}
