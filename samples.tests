test "the typical value ignores the extremes" {
  expect typical([7.0]) == 7.0
  expect typical([4.0, 6.0]) == 5.0
  expect typical([9000.0, 5.0, 6.0]) == 6.0
  expect typical([4.0, 9000.0, 0.0, 6.0]) == 5.0
}

test "only the latest samples are remembered" {
  var samples = List<Int>()
  for n in 0..100 { remember(edit samples, n) }
  expect samples.size == 40 and samples.first() == 60 and samples.last() == 99
}
