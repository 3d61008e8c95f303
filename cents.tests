test "a pitch's halves are rounded away from zero" {
  expect [-10.5, -0.5, -0.49, 0.49, 0.5, 10.5].map(cents => whole(cents)) == [-11, -1, 0, 0, 1, 11]
}
