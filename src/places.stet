// Finds the cells that have each of a range of items.
import masks

import ./cells { Cell, Place }
import ./jobs { starts_of }
import ./ranking { Part }

// The cells are searched this many at a time, and then the places that were found are dealt out.
const stretch = 2048

// The places of the items from rank `first` on. Each item's run up to the next one's start.
internal type Places { first: Size, starts: List<Int>, all: List<Place> }

internal fn Places.of(self, rank: Size) -> [Place] {
  @all[@starts[rank - @first]..@starts[rank - @first + 1]]
}

// Searches one part of the cells for the ranks `first..end`.
internal simd fn Places.find<T: Cell>(cells: [T], part: Part, first: Size, end: Size) -> Places {
  starts = starts_of(end - first, i => part.counts[first + i])
  var all = List.filled(starts[end - first], u32(0)), next = starts.map(start => u32(start))
  var found = [u32(0); stretch + 64]
  (low, high) = (T.of(u32(first + 1)), T.of(u32(end)))
  for start in part.start..part.end by stretch {
    var size = 0
    for at in start..min(start + stretch, part.end) by 64 {
      cells.prefetch(at + 1024)
      cells.prefetch(at + 1056)
      block = cells[at..at + 64]
      var hits = masks.bitmask_x64(k => (low <= block[k]) & (block[k] <= high))
      if part.end - at < 64 { hits &= (u64(1) << (part.end - at)) - 1 }

      // Taking eight at a time, whether or not there are so many, seldom mispredicts a branch.
      var to = size
      size += hits.count_ones()
      loop {
        edit eight = found[to..to + 8]
        for k in 0..8 {
          eight[k] = u32(at - start + hits.trailing_zeros())
          hits = masks.clear_first_set_bit(hits)
        }

        if hits == 0 { break }
        to += 8
      }
    }

    for offset in found[..size] {
      edit to = next[cells[start + offset].number() - first - 1]
      all[to] = u32(start + offset)
      to += 1
    }
  }

  Places { first, starts, all }
}
