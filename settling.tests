test "a run settles once the blocks after its first have filled the wait" {
  first = Run.start(57, 220.0, 100)
  expect not first.is_settled()
  expect first.extended(57, 221.0, 99)?.is_settled() == false
  expect first.extended(57, 221.0, 100)?.is_settled() == true
}

test "a slide ends a run, however small its steps are" {
  run = Run.start(57, 200.0, 100).extended(57, 215.0, 10) else panic("215 is near 200")
  expect run.extended(57, 240.0, 10) is not none
  expect run.extended(57, 241.0, 10) is none
  expect run.extended(57, 179.0, 10) is none
}

test "a doubt holds a run back for a twentieth of a second, and never shortens its wait" {
  (wait, needed) = each((0, 50), (30, 50), (100, 100))
  var run = Run.start(57, 220.0, wait)
  run.doubt(1000)
  expect run.extended(57, 220.0, needed - 1)?.is_settled() == false
  expect run.extended(57, 220.0, needed)?.is_settled() == true
}
