// A table of bits with a row for each of some orders, and a column for each of some items. The
// miner counts 512 orders at a time in it.
import masks

import ./cells { Cell }

// A bit for each of 512 rows. A set of rows is a list of these.
internal type Lanes = [u64; 8]

const rows_per_lanes = 512

// `origins` says which row of the branch's Rows each row here is, or is none if it has them all.
internal type Columns {
  row_count: Size,
  internal readonly height: Size,
  origins: List<u32>?,
  words: List<Lanes>,
}

// Starts a table of all of the rows, with no columns yet.
internal fn Columns.of_all(row_count: Size) -> Columns {
  Columns { row_count, height: row_count.ceil_div(rows_per_lanes), origins: none, words: [] }
}

// Starts a table of the `count` rows that are in both of two sets.
internal simd fn Columns.of_common(self, a: [Lanes], b: [Lanes], count: Size) -> Columns {
  require a.size == b.size

  // In so thin a set few words have more than two rows. So taking two at a time, whether or not
  // there are so many, seldom mispredicts a branch.
  var origins = List.filled(count + 2, u32(0)), size = 0
  for first in 0..a.size by 8 {
    var words = [u64(0); 64], filled = u64(0)
    for i in 0..min(8, a.size - first) {
      var lanes = a[first + i], bits = u64(0)
      for k in 0..8 { lanes[k] &= b[first + i][k] }
      for k in 0..8 {
        bits |= if lanes[k] != 0 { u64(1) << k } else { 0 }
      }

      for k in 0..8 { words[8 * i + k] = lanes[k] }
      filled |= bits << (8 * i)
    }

    while filled != 0 {
      k = filled.trailing_zeros()
      var word = words[k], to = size
      size += word.count_ones()
      while word != 0 {
        edit two = origins[to..to + 2]
        for j in 0..2 {
          two[j] = u32(first * rows_per_lanes + k * 64 + word.trailing_zeros() % 64)
          word = masks.clear_first_set_bit(word)
        }

        to += 2
      }

      filled = masks.clear_first_set_bit(filled)
    }
  }

  origins.truncate(count)
  if @origins is some(known) {
    for edit origin in origins { origin = known[origin] }
  }

  Columns { ..Columns.of_all(count), origins }
}

internal inline fn Columns.origin(self, row: Size) -> u32 {
  if @origins is some(origins) { origins[row] } else { u32(row) }
}

internal inline fn Columns.column(self, slot: Size) -> [Lanes] { @words.chunk(slot, @height) }

// Returns a set that leaves out no row.
internal fn Columns.every_row(self) -> List<Lanes> { List.filled(@height, [u64.max_value(); 8]) }

internal inline fn intersect(a: [Lanes], b: [Lanes], edit both: [Lanes]) {
  require a.size == both.size, b.size == both.size

  for i in 0..both.size {
    var lanes = a[i]
    for k in 0..8 { lanes[k] &= b[i][k] }
    both[i] = lanes
  }
}

internal inline fn count_common(a: [Lanes], b: [Lanes]) -> u32 {
  require a.size == b.size

  var sums = [u64(0); 8], total = u64(0)
  for i in 0..a.size {
    for k in 0..8 { sums[k] = sums[k] + u64((a[i][k] & b[i][k]).count_ones()) }
  }

  for k in 0..8 { total = total + sums[k] }
  u32(total)
}

// Calls visit with each row that's in both sets, until it returns false. Says whether it never did.
internal inline fn all_common(a: [Lanes], b: [Lanes], visit: fn(Size) -> Bool) -> Bool {
  require a.size == b.size

  for i in 0..a.size {
    var lanes = a[i], filled = u64(0)
    for k in 0..8 { lanes[k] &= b[i][k] }
    for k in 0..8 {
      filled |= if lanes[k] != 0 { u64(1) << k } else { 0 }
    }

    while filled != 0 {
      k = filled.trailing_zeros()
      var word = lanes[k]
      while word != 0 {
        if not visit(i * rows_per_lanes + k * 64 + word.trailing_zeros()) { return false }
        word = masks.clear_first_set_bit(word)
      }

      filled = masks.clear_first_set_bit(filled)
    }
  }

  true
}

// The same bits by row, from which any of the rows can be made into columns. A row is `width`
// words.
internal type Rows { internal readonly width: Size, words: List<u64> }

// The most words in a row, so that a row is one vector.
internal const widest_row = 8

internal fn Rows.new() -> Rows { Rows { width: 1, words: [] } }

// Clears the table, and makes room for so many columns and rows.
internal fn Rows.reset(edit self, column_count: Size, row_count: Size) {
  require column_count <= 64 * widest_row

  @width = column_count.ceil_div(64)
  @words.clear()
  @words.grow_by(row_count * @width + widest_row, 0)
}

// Sets a bit for each of the cells, which have a row for each row here. `columns` is by number.
internal simd fn Rows.fill<T: Cell>(edit self, cells: [T], columns: [u16]) {
  width = @width
  edit words = @words[..]
  var row_start = 0
  if width > 1 {
    for cell in cells {
      column = columns[cell.number()]
      words[row_start + column / 64] |= u64(1) << (column % 64)
      row_start += if cell.number() == 0 { width } else { 0 }
    }

    return
  }

  // A word that's only ever stored to doesn't have to wait for the cell before.
  var word = u64(0)
  for cell in cells {
    word |= u64(1) << (columns[cell.number()] % 64)
    words[row_start] = word
    row_start += Int(cell.number() == 0)
    word = if cell.number() == 0 { 0 } else { word }
  }
}

// Returns a row, followed by words that aren't part of it.
internal inline fn Rows.get(self, row: u32) -> [u64] {
  @words[row * @width..row * @width + widest_row]
}

// Some rows' bits in 64 of the columns. Each block is 64 rows, as a word for each column.
internal type Strip { blocks: List<[Lanes; 8]>, counts: [Lanes; 8] }

internal fn Strip.new() -> Strip { Strip { blocks: [], counts: [[0; 8]; 8] } }

// Takes the columns that are in word `word` of each of a table's rows.
internal simd fn Strip.fill(edit self, rows: Rows, word: Size, table: Columns) {
  words = rows.words[word..]
  var counts = [[u64(0); 8]; 8], block = [[u64(0); 8]; 8]
  @blocks.clear()
  for first in 0..table.row_count by 64 {
    size = min(64, table.row_count - first)
    if size < 64 { block = [[0; 8]; 8] }
    if table.origins is some(origins) {
      for i, origin in origins[first..first + size] {
        block[i / 8][i % 8] = words[origin * rows.width]
      }
    } else if rows.width == 1 and size == 64 {
      for v in 0..8 {
        for k in 0..8 { block[v][k] = words[first..first + 64][8 * v + k] }
      }
    } else {
      for i in 0..size { block[i / 8][i % 8] = words[(first + i) * rows.width] }
    }

    turned = transposed(block)
    for v in 0..8 {
      for k in 0..8 { counts[v][k] = counts[v][k] + u64(turned[v][k].count_ones()) }
    }

    @blocks.push(turned)
  }

  @counts = counts
}

internal inline fn Strip.count(self, bit: Size) -> u32 { u32(@counts[bit / 8][bit % 8]) }

// Adds one of a strip's columns, and returns its slot. The strip has to have the table's rows.
internal inline fn Columns.add(edit self, strip: Strip, bit: Size) -> Size {
  slot = @words.size / @height
  @words.grow_by(@height, [0; 8])
  edit column = @words.chunk(slot, @height)
  for i, block in strip.blocks { column[i / 8][i % 8] = block[bit / 8][bit % 8] }
  slot
}

// Exchanges the rows and columns of a square of 64 words, by exchanging ever smaller squares.
inline fn transposed(block: [Lanes; 8]) -> [Lanes; 8] {
  var square = block
  exchange_vectors<4>(edit square, 0x0000_0000_ffff_ffff)
  exchange_vectors<2>(edit square, 0x0000_ffff_0000_ffff)
  exchange_vectors<1>(edit square, 0x00ff_00ff_00ff_00ff)
  for v in 0..8 {
    var lanes = exchanged_lanes<4>(square[v], 0x0f0f_0f0f_0f0f_0f0f)
    lanes = exchanged_lanes<2>(lanes, 0x3333_3333_3333_3333)
    square[v] = exchanged_lanes<1>(lanes, 0x5555_5555_5555_5555)
  }

  square
}

inline fn exchange_vectors<n>(edit square: [Lanes; 8], low: u64) {
  for v in 0..8 {
    if v & n != 0 { continue }
    for k in 0..8 {
      difference = ((square[v][k] >> (8 * n)) ^ square[v | n][k]) & low
      square[v | n][k] ^= difference
      square[v][k] ^= difference <<% (8 * n)
    }
  }
}

inline fn exchanged_lanes<n>(lanes: Lanes, low: u64) -> Lanes {
  var others = [u64(0); 8], mixed = [u64(0); 8]
  for k in 0..8 { others[k] = lanes[k ^ n] }
  for k in 0..8 {
    kept = if k & n == 0 { low } else { ~low }
    moved = if k & n == 0 { others[k] <<% n } else { others[k] >> n }
    mixed[k] = (lanes[k] & kept) | (moved & ~kept)
  }

  mixed
}
