// Ranks the popular items, and rewrites the orders in terms of those ranks for the miner.
import parallel

import ./cells { Cell, padding }
import ./numbering { Item, Numbering }
import ./row_sort { sort_rows }

// The fewest orders that a combination has to be in to be popular.
pub type Threshold = Int where it >= 1

// An item's place among the popular ones, where 0 is the commonest. A set of items is always
// written rarest first, so in falling ranks. Few orders have a rare item, which keeps the branches
// of the tree small, both to mine and to search.
internal type Rank = u32

// The rows from `start` up to `end`, with how many of them have each rank.
internal data Part { start: Size, end: Size, counts: List<u32> }

// `cells` has a row for each order, with one more than the rank of each of its popular items,
// rarest first. `items` and `counts` are by rank.
internal data RankedOrders<T: Cell> {
  items: List<Item>,
  counts: List<u32>,
  cells: List<T>,
  parts: List<Part>,
}

// The cells are ranked and searched in up to this many parts. Each part has its own tallies, so
// it's only worth having if it has several cells for each of those.
const most_parts = 8

// `last_order` counts from 1, so that 0 can stand for no order.
data Tally { count: u32 = 0, last_order: u32 = 0 }

// Rewrites the cells where they are. `items` is by number, or none if each item is its own number.
internal fn ranked_orders<T: Cell>(
  take cells: List<T>,
  items: read List<Item>?,
  threshold: Threshold,
  least_part: Size,
) -> RankedOrders<T> {
  number_end = 1 + (items?.size else largest_number(cells))
  bounds = part_bounds(cells, max(least_part, 2 * number_end))
  counted =
    parallel.map_parts(edit cells, bounds, (_, edit part) => count_items(edit part, number_end))

  var popular = List<(u32, Item, u32)>()
  for number in 1..number_end {
    count = counted.sum(((_, tallies)) => tallies[number].count)
    item = if items is some(known) { known[number - 1] } else { u32(number - 1) }
    if count >= threshold { popular.push((u32(count), item, u32(number))) }
  }

  popular.sort_by_int(((_, item, _)) => item)
  popular.sort_by_int(((count, _, _)) => -Int(count))
  var ranked_cells = List.filled(number_end, T.of(0))
  for rank, (_, _, number) in popular { ranked_cells[number] = T.of(u32(rank + 1)) }

  parts = parallel.map_parts(edit cells, bounds, (i, edit part) => {
    (size, tallies) = counted[i]
    kept = rewrite(edit part[..size], ranked_cells)
    sort_rows(edit part[..kept])
    part[kept..].fill(T.of(0))
    counts = popular.map(((_, _, number)) => tallies[number].count)
    Part { start: bounds[i], end: bounds[i] + kept, counts }
  })

  cells.grow_by(padding, T.of(0))
  RankedOrders {
    items: popular.map(((_, item, _)) => item),
    counts: popular.map(((count, _, _)) => count),
    cells,
    parts,
  }
}

simd fn largest_number<T: Cell>(cells: [T]) -> Int {
  var largest = u32(0)
  for cell in cells { largest = max(largest, cell.number()) }
  largest
}

// Divides the cells between rows.
fn part_bounds<T: Cell>(cells: [T], least_size: Size) -> List<Int> {
  count = (cells.size / least_size).clamp(1, most_parts)
  List.filled_by(count + 1, i => {
    var at = cells.size * i / count
    while at > 0 and cells[at - 1].number() != 0 { at += 1 }
    at
  })
}

// Drops the repeats from each row. Returns how many cells are left, and a tally for each number.
fn count_items<T: Cell>(edit cells: [T], number_end: Size) -> (Size, List<Tally>) {
  var tallies = List.filled(number_end, Tally {}), size = 0, ended = u32(0)
  for at in 0..cells.size {
    cell = cells[at]
    edit tally = tallies[cell.number()]
    order = ended + 1
    is_new = tally.last_order != order
    tally = Tally { count: tally.count + u32(Int(is_new)), last_order: order }
    cells[size] = cell
    size += Int(is_new)
    ended += u32(Int(cell.number() == 0))
  }

  (size, tallies)
}

// Replaces each cell by its ranked one, drops the unpopular items, and returns how many are left.
fn rewrite<T: Cell>(edit cells: [T], ranked_cells: [T]) -> Size {
  var size = 0
  for at in 0..cells.size {
    number = cells[at].number()
    ranked = ranked_cells[number]
    cells[size] = ranked
    size += Int((ranked.number() != 0) | (number == 0))
  }

  size
}
