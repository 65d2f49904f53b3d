// Sorts each row of cells into falling numbers.
import masks

import ./cells { Cell }

// No row may have a number twice.
internal simd fn sort_rows<T: Cell>(edit cells: [T]) {
  var at = 0
  while at < cells.size {
    var size = 32
    if at + 32 <= cells.size {
      edit ahead = cells[at..at + 32]
      size = masks.first_set_bit(masks.bitmask_x32(k => ahead[k] == T.of(0)))
      if size < 16 {
        sort_short<T, 16>(edit ahead[..16], size)
      } else if size < 32 {
        sort_short<T, 32>(edit ahead, size)
      }
    }

    if size >= 32 {
      size = cells[at..].find(T.of(0)) else panic("every row has an end")
      cells[at..at + size].sort_with((a, b) => a > b)
    }

    at += size + 1
  }
}

// Sorts the first `size` of n cells, with no branches. Each goes after those that are greater.
// The other lanes are taken as zeros, and so all go where the row's 0 is already.
inline fn sort_short<T: Cell, n>(edit cells: [T], size: Int) {
  require cells.size == n, 0 <= size < n

  var row = [T.of(0); n], places = [u16(0); n]
  for k in 0..n {
    row[k] = if k < size { cells[k] } else { T.of(0) }
  }

  for j in 0..n {
    for k in 0..n {
      places[k] = places[k] + if row[j] > row[k] { 1 } else { 0 }
    }
  }

  for k in 0..n { cells[places[k]] = row[k] }
}
