// Ranks the popular items, and rewrites the orders in terms of those ranks for the miner.
import parallel
import sorted/numbers

import ./cells { Cell, padding }
import ./numbering { Item, Numbering }
import ./orders { Orders }

// The fewest orders that a combination has to be in to be popular.
pub type Threshold = Int where it >= 1

// An item's place among the popular ones, where 0 is the commonest. A set of items is always
// written rarest first, so in falling ranks. Few orders have a rare item, which keeps the branches
// of the tree small, both to mine and to search.
internal type Rank = u32

// Returns the items' ranks, rarest first and once each, or none if an item isn't popular.
internal fn ranks_of(ranks: Numbering, items: [Item]) -> List<Rank>? {
  var cart = List<Rank>()
  for item in items { cart.push(try ranks.get(item)) }
  cart.sort_with((a, b) => a > b)
  cart.dedup()
  cart
}

// The rows from `start` up to `end`, with how many of them have each rank.
internal data Part { start: Size, end: Size, counts: List<u32> }

// `cells` has a row for each order, with one more than the rank of each of its popular items,
// rarest first. `items` and `counts` are by rank.
internal data RankedOrders<T: Cell> {
  items: List<Item>,
  counts: List<u32>,
  cells: List<T>,
  parts: List<Part>,
}

internal fn ranked_orders(orders: Orders, threshold: Threshold) -> RankedOrders<u32> {
  products = orders.products
  var popular = List.filled_by(products.size, number => number)
  popular.retain(number => products[number].count >= threshold)
  popular.sort_by(number => (-Int(products[number].count), products[number].item))

  var ranks = List<Rank?>.filled(products.size, none)
  for rank, number in popular { ranks[number] = u32(rank) }

  var row_starts: List<Int> = [0], cell_count = 0
  for order in 0..orders.size() {
    for number in orders.products_in(order) { cell_count += Int(ranks[number] is not none) }
    cell_count += 1
    row_starts.push(cell_count)
  }

  var cells = List.filled(cell_count + padding, u32(0))
  parallel.parts(edit cells, row_starts, (order, edit row) => {
    write_row(edit row, orders.products_in(order), ranks)
  })

  counts = popular.map(number => products[number].count)
  RankedOrders {
    items: popular.map(number => products[number].item),
    counts,
    cells,
    parts: [Part { start: 0, end: cell_count, counts }],
  }
}

fn write_row(edit row: [u32], products: [u32], ranks: [Rank?]) {
  var size = 0
  for number in products {
    rank = ranks[number] else continue
    row[size] = rank + 1
    size += 1
  }

  numbers.sort_u32s(edit row[..size])
  row[..size].reverse()
}
