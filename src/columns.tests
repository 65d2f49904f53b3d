test "rows are narrowed and counted across several words" {
  var columns = Columns.new(2, 130)
  for row in [0, 63, 64, 129] { columns.set(0, row) }
  for row in [1, 64, 128, 129] { columns.set(1, row) }
  expect columns.count(columns.every_row(), 1) == 4

  first = columns.narrow(columns.every_row(), 0)
  expect columns.count(first, 1) == 2

  var both = List<Int>()
  each_row(columns.narrow(first, 1), row => both.push(row))
  expect both == [64, 129]
}
