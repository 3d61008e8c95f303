test "a run settles once the blocks after its first have filled the wait" {
  first = Run.start(57, 220.0, 100)
  expect not first.is_settled()
  expect first.extended(57, 221.0, 99)?.is_settled() == false
  expect first.extended(57, 221.0, 100)?.is_settled() == true
}

test "a slide ends a run, however small its steps are" {
  run = Run.start(57, 200.0, 100).extended(57, 215.0, 10) else panic("215 is near 200")
  expect run.extended(57, 225.0, 10) is not none
  expect run.extended(57, 226.0, 10) is none
  expect run.extended(57, 191.0, 10) is none
}
