// How the miner finds the orders that have an item, without copying them.
import ./ranking { RankedOrders }

// What follows some item in an order's row: the cells from `start` to the end of the row.
internal data Tail { order: u32, start: u32 }

// A list of tails for each of several items.
internal data Tails { all: List<Tail>, starts: List<Int> }

internal fn Tails.of(self, item: Int) -> [Tail] { @all[@starts[item]..@starts[item + 1]] }

// Makes room for as many tails as each item has orders.
internal fn Tails.with_sizes(sizes: [u32]) -> Tails {
  var starts: List<Int> = [0], total = 0
  for size in sizes {
    total += size
    starts.push(total)
  }

  Tails { all: List.filled(total, Tail { order: 0, start: 0 }), starts }
}

internal fn tails_of_each_item(orders: RankedOrders) -> Tails {
  var tails = Tails.with_sizes(orders.counts), next = copy tails.starts
  for order in 0..orders.order_count() {
    for offset, rank in orders.ranks_in(order) {
      start = orders.row_starts[order] + offset + 1
      tails.all[next[rank]] = Tail { order: u32(order), start: u32(start) }
      next[rank] += 1
    }
  }

  tails
}
