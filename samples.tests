test "the typical value ignores the extremes" {
  expect typical([7.0]) == 7.0
  expect typical([4.0, 6.0]) == 5.0
  expect typical([9000.0, 5.0, 6.0]) == 6.0
  expect typical([4.0, 9000.0, 0.0, 6.0]) == 5.0
}

test "only the latest samples are remembered" {
  var samples = List<Int>()
  for n in 0..100 { remember(edit samples, n) }
  expect samples.size == 40 and samples.first() == 60 and samples.last() == 99
}

test "a slope is found in spite of a wild point" {
  var points = List.filled_by(12, n => Point { x: F64(n), y: 3.0 + 0.5 * F64(n) })
  points[4].y = 9000.0
  expect slope(points) == 0.5
}

test "there's no slope until x varies" {
  expect slope([]) is none
  expect slope([Point { x: 1.0, y: 2.0 }]) is none
  expect slope([Point { x: 1.0, y: 2.0 }, Point { x: 1.0, y: 5.0 }]) is none
}
