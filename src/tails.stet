// Copies out what follows an item in each of its orders, and counts the items there.
import masks

import ./cells { Cell, Place, cells_before_end }
import ./ranking { Rank }

// An item's orders are scattered over all the cells, so they're fetched a batch early. A burst of
// fetches is faster than one now and then, since their pages are then looked up together.
const batch_size = 64

// An item that the miner's path can be extended by, in `count` orders.
internal data Extension { rank: Rank, count: u32 }

// The tails are the first `size` of `copied`, each with the 0 that ends it. `tallies` is by a
// cell's number, and is all zeros between calls.
internal type Tails<T: Cell> { copied: List<T>, size: Size, tallies: List<u32> }

// Makes room for the tails of items whose ranks are below `rank_end`.
internal fn Tails.new(rank_end: Size) -> Tails<T> {
  Tails { copied: [], size: 0, tallies: List.filled(rank_end.round_up(32), u32(0)) }
}

internal fn Tails.cells(self) -> [T] { @copied[..@size] }

// Copies the tails after the first `count` of the places, which have `rank`, and fetches some of
// the rest. Returns the items that are in at least `threshold` of them, commonest first.
internal simd fn Tails.gather(
  edit self,
  cells: [T],
  rank: Rank,
  places: [Place],
  count: Int,
  threshold: u32,
) -> List<Extension> {
  @size = 0
  for first in 0..count by batch_size {
    end = min(first + batch_size, count)
    for place in places[min(first + batch_size, places.size)..min(end + batch_size, places.size)] {
      cells.prefetch(Int(place) + 1)
      cells.prefetch(Int(place) + 16)
    }

    start = @size
    @size = copy_tails(cells, places[first..end], edit @copied, start)
    tally(edit @tallies, @copied[start..@size])
  }

  take_extensions(edit @tallies[..(Int(rank) + 1).round_up(32)], @copied[..@size], threshold)
}

// Copies sixteen cells at a time, whatever a tail's size, and returns where the last one ends.
inline fn copy_tails<T: Cell>(
  cells: [T],
  places: [Place],
  edit copied: List<T>,
  start: Size,
) -> Size {
  var size = start, row = 0, at = Int(places[0]) + 1
  while row < places.size {
    copied.grow_to(size + 16 * (places.size - row), T.of(0))
    edit room = copied[..]
    loop {
      sixteen = cells[at..at + 16]
      room[size..size + 16].copy_from(sixteen)
      used = cells_before_end(sixteen)
      if used >= 16 {
        (at, size) = (at + 16, size + 16)
        break
      }

      size += used + 1
      row += 1
      at = Int(places.get(row) else break) + 1
    }
  }

  size
}

inline fn tally<T: Cell>(edit tallies: [u32], cells: [T]) {
  var at = 0
  while at + 4 <= cells.size {
    for k in 0..4 { tallies[cells[at + k].number()] += 1 }
    at += 4
  }

  for cell in cells[at..] { tallies[cell.number()] += 1 }
}

// Clears the tallies, by way of the tails if there are far fewer of those.
simd fn take_extensions<T: Cell>(
  edit tallies: [u32],
  tails: [T],
  threshold: u32,
) -> List<Extension> {
  var extensions = List<Extension>()
  tallies[0] = 0
  if 12 * tails.size < tallies.size {
    for cell in tails {
      count = replace(edit tallies[cell.number()], 0)
      if count >= threshold {
        extensions.push(Extension { rank: cell.number() - 1, count })
      }
    }

    extensions.sort_by(extension => extension.rank)
    return extensions
  }

  for first in 0..tallies.size by 32 {
    edit block = tallies[first..first + 32]
    var popular = u64(masks.bitmask_x32(k => block[k] >= threshold))
    while popular != 0 {
      k = popular.trailing_zeros()
      extensions.push(Extension { rank: u32(first + k - 1), count: block[k] })
      popular = masks.clear_first_set_bit(popular)
    }

    for k in 0..32 { block[k] = 0 }
  }

  extensions
}

// Returns the places of each extension in turn, in the tails that were just gathered from `places`.
internal fn Tails.places_of(edit self, extensions: [Extension], places: [Place]) -> List<Place> {
  // Here an extension's tally is one more than where its next place goes.
  var total = 0
  for extension in extensions {
    @tallies[extension.rank + 1] = u32(total + 1)
    total += extension.count
  }

  var found = List.filled(total, u32(0)), row = 0, offset = u32(0)
  for cell in @copied[..@size] {
    offset += 1
    edit next = @tallies[cell.number()]
    if next != 0 {
      found[next - 1] = places[row] + offset
      next += 1
    } else if cell.number() == 0 {
      (row, offset) = (row + 1, 0)
    }
  }

  for extension in extensions { @tallies[extension.rank + 1] = 0 }
  found
}
