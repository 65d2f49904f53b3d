// Answers questions about the shop's items, by putting them to the tree in terms of ranks.
import sorted/numbers

import ./links { Links }
import ./miner
import ./orders { Item, Orders }
import ./ranking { Rank, RankedOrders, Threshold }
import ./saving { LoadError, Loaded }
import ./search { SearchTree }
import ./shortlist { Shortlist, Suggestion, is_best_first }
import ./tree { Tree, root }

// How many orders contain a combination. One that's below the threshold may be in some, or in none.
pub type Count = exactly(Int) | below_threshold

// `items` is by rank, and `ranks` is its inverse.
pub type Index {
  pub readonly order_count: Size,
  items: List<Item>,
  ranks: Map<Item, Rank>,
  sets: SearchTree,
  links: Links?,
}

// Mines the orders, on all cores. The index doesn't refer to them afterward.
pub fn Index.build(orders: Orders, threshold: Threshold) -> Index {
  ranked = RankedOrders.new(orders, threshold)
  mined = miner.mine(ranked, threshold)
  tree = Tree.new(mined.nodes, threshold)
  links = Links.new(tree, mined.drops)
  Index.of_parts(orders.size(), ranked.items, tree, links)
}

// Returns bytes for `from_bytes`. They're the same for the same orders, in whatever sequence.
pub fn Index.to_bytes(self) -> List<u8> {
  saving.encode(u32(@order_count), @items, @sets.tree, @links)
}

// A checksum catches damage. Bytes that were forged to pass it can give false counts, but no panic.
pub fn Index.from_bytes(bytes: [u8]) -> Index fails LoadError {
  Loaded { order_count, items, tree, links } = saving.decode(bytes)
  Index.of_parts(order_count, items, tree, links)
}

fn Index.of_parts(
  order_count: Size,
  take items: List<Item>,
  take sets: Tree,
  take links: Links?,
) -> Index {
  var ranks = Map<Item, Rank>()
  for rank, item in items { ranks[item] = u32(rank) }
  Index { order_count, ranks, sets: SearchTree.new(sets, items.size), items, links }
}

pub fn Index.threshold(self) -> Threshold { @sets.tree.threshold }

// Counts the orders that contain all of the items, which may be repeated or in any sequence. Every
// order contains the empty combination.
pub fn Index.count(self, items: [Item]) -> Count {
  tested claim if result is :exactly(count) { count >= @threshold() }

  if @order_count < @threshold() { return :below_threshold }
  if items.is_empty() { return :exactly(@order_count) }

  cart = @ranks_of(items) else return :below_threshold
  links = @links else return :exactly(@sets.count(cart) else return :below_threshold)
  var node = root
  for rank in cart {
    node = links.follow(@sets.tree, node, rank) else return :below_threshold
  }

  :exactly(@sets.tree.count(node))
}

// Returns the `limit` items that are most often ordered with all of the cart, highest count first,
// and lowest item number first in a tie. Only additions that leave the cart popular are known, so
// there may be fewer, and there are none for a cart that's below the threshold.
pub fn Index.suggest(self, cart: [Item], limit: Size) -> List<Suggestion> {
  claim result.size <= limit
  claim is_best_first(result)

  if limit == 0 { return [] }

  ranks = @ranks_of(cart) else return []
  var best = Shortlist.new(limit)
  @sets.each_addition(ranks, (rank, count) => {
    best.offer(@items[rank], u32(count))
    best.floor
  })

  best.finish()
}

// Returns the items' ranks, rarest first and once each, or none if an item isn't popular.
fn Index.ranks_of(self, items: [Item]) -> List<Rank>? {
  var cart = List<Rank>()
  for item in items { cart.push(try @ranks.get(item)) }
  numbers.sort_u32s(edit cart)
  cart.dedup()
  cart.reverse()
  cart
}
