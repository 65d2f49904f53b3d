// A table of bits with a row for each of some orders, and a column for each of some items. Where
// it's small, the miner counts 64 orders at a time in it.
import masks

// A set of rows is a bit for each, and takes `height` words.
internal type Columns { height: Size, words: List<u64> }

internal fn Columns.new(column_count: Size, row_count: Size) -> Columns {
  height = row_count.ceil_div(64)
  Columns { height, words: List.filled(column_count * height, u64(0)) }
}

internal fn Columns.set(edit self, column: Size, row: Size) {
  @words[column * @height + row / 64] |= u64(1) << (row % 64)
}

// Returns a set that leaves out no row.
internal fn Columns.every_row(self) -> List<u64> { List.filled(@height, u64.max_value()) }

// Returns those of the rows that have a bit in the column.
internal fn Columns.narrow(self, rows: [u64], column: Size) -> List<u64> {
  words = @words.chunk(column, @height)
  List.filled_by(@height, i => rows[i] & words[i])
}

// Counts those of the rows that have a bit in the column.
internal inline fn Columns.count(self, rows: [u64], column: Size) -> Int {
  require rows.size == @height

  var total = 0
  for i, word in @words.chunk(column, @height) { total += (word & rows[i]).count_ones() }
  total
}

internal inline fn each_row(rows: [u64], visit: fn(Size)) {
  for i, word in rows {
    var left = word
    while left != 0 {
      visit(i * 64 + left.trailing_zeros())
      left = masks.clear_first_set_bit(left)
    }
  }
}
