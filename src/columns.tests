fn has_bit(row: Size, column: Size) -> Bool { (row * row + 3 * column) % (column % 7 + 2) == 0 }

fn sample_rows(row_count: Size) -> Rows {
  var rows = Rows.new()
  rows.reset(130, row_count)
  for row in 0..row_count {
    for column in 0..130 {
      if has_bit(row, column) { rows.words[3 * row + column / 64] |= u64(1) << (column % 64) }
    }
  }

  rows
}

fn common(a: [Lanes], b: [Lanes]) -> List<Int> {
  var found = List<Int>()
  expect all_common(a, b, row => {
    found.push(row)
    true
  })

  found
}

test "some of the rows are made into columns, and counted" {
  size = each(1, 63, 64, 65, 512, 513)
  rows = sample_rows(2 * size)
  whole = Columns.of_all(2 * size)
  var odd = List.filled(whole.height, [u64(0); 8])
  for i in 0..size { odd[i / 256][i / 32 % 8] |= u64(2) << (2 * i % 64) }

  var table = whole.of_common(odd, whole.every_row(), size), strip = Strip.new()
  expect table.origin(size - 1) == 2 * size - 1
  for column in 0..130 {
    if column % 64 == 0 { strip.fill(rows, column / 64, table) }
    expected = List.filled_by(size, i => i).filter(i => has_bit(2 * i + 1, column))
    expect table.add(strip, column % 64) == column and strip.count(column % 64) == expected.size
    expect common(table.every_row(), table.column(column)) == expected
  }

  thinner = table.of_common(
    table.column(1),
    table.column(73),
    count_common(table.column(1), table.column(73)),
  )
  for row, kept in common(table.column(1), table.column(73)) {
    expect thinner.origin(row) == 2 * kept + 1
  }

  var both = table.every_row()
  intersect(table.column(1), table.column(73), edit both)
  expect common(both, both) == common(table.column(1), table.column(73))
  expect count_common(table.column(1), table.column(73)) == common(both, both).size
}

test "a visit can stop early" {
  rows: List<Lanes> = [[0, 0b110, 0, 0, 0, 0, 0, 1]]
  var last = 0
  expect not all_common(rows, rows, row => replace(edit last, row) == 0)
  expect last == 66
}
