test "starts are running totals" {
  expect starts_of(3, i => [5, 0, 2][i]) == [0, 5, 5, 7] and starts_of(0, _ => 9) == [0]
}

test "jobs have equal weights, unless they'd be too light" {
  starts = starts_of(7, i => [8, 4, 1, 1, 1, 1, 0][i])
  expect divide(starts, 0, 7, 4, 1) == [0, 1, 2, 6, 7]
  expect divide(starts, 0, 7, 4, 100) == [0, 7]
  expect divide(starts, 2, 6, 2, 1) == [2, 4, 6]
  expect divide(starts, 3, 3, 2, 1) == [3]
}

test "jobs cover their range once" (weights: List<u8>, most: u8) {
  bounds = divide(starts_of(weights.size, i => weights[i]), 0, weights.size, Int(most) + 1, 1)
  expect bounds.first() == 0 and bounds.last() == weights.size
  for i in 1..bounds.size { expect bounds[i - 1] < bounds[i] }
}
