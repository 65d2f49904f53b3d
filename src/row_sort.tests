fn expect_sorted<T: Cell>(rows: [List<T>]) {
  var cells = rows.flat_map(row => row + [T.of(0)])
  sort_rows(edit cells)
  expect cells == rows.flat_map(row => row.sorted().reversed() + [T.of(0)])
}

test "rows are sorted" (drawn: List<List<u16>>) {
  rows = drawn.map(row => Set.of(row).keys().filter(number => number != 0))
  expect_sorted(rows)
  expect_sorted(rows.map(row => row.map(number => u32(number) << 16)))
}

test "so are rows of each size, wherever they are" {
  rows =
    List.filled_by(70, size => List.filled_by(size, i => u16((i * 40_503 + 65_534) % 65_535 + 1)))
  expect_sorted(rows)
  expect_sorted(rows.reversed())
}
