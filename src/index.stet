// Answers questions about the shop's items, by putting them to the tree in terms of ranks.
import ./carts { ranks_of }
import ./links { Links }
import ./miner { Mined }
import ./numbering { Item, Numbering }
import ./orders { Orders }
import ./ranking { Threshold }
import ./saving { LoadError, Loaded }
import ./search { Signposts }
import ./shortcuts { Shortcuts }
import ./shortlist { Shortlist, Suggestion, is_best_first }
import ./tree { Tree }

// How many orders contain a combination. One that's below the threshold may be in some, or in none.
pub type Count = exactly(Int) | below_threshold

// How a cart's supersets are found. Shortcuts are far faster, but they need the tree's links, and
// are left out where they'd be much larger than the tree. Signposts work for any tree.
type Guide = shortcuts(Shortcuts) | signposts(Signposts)

pub type Index { pub readonly order_count: Size, ranks: Numbering, tree: Tree, guide: Guide }

// Mines the orders, on all cores and in their own memory. A caller that still uses them afterward
// pays for a copy.
pub fn Index.build(take orders: Orders, threshold: Threshold) -> Index {
  order_count = orders.size()
  Mined { items, tree, drops } = miner.mine(orders, threshold)
  if not tree.is_well_formed(items.size, u32(order_count)) { panic("the miner's tree is sound") }

  links = Links.new(tree, drops)
  Index.of_parts(order_count, Numbering.of(items), tree, links)
}

// Returns bytes for `from_bytes`. They're the same for the same orders, in whatever sequence.
pub fn Index.to_bytes(self) -> List<u8> {
  match @guide {
    :shortcuts(shortcuts) => saving.encode(u32(@order_count), @ranks.items, @tree, shortcuts.links)
    :signposts(_) => saving.encode(u32(@order_count), @ranks.items, @tree, none)
  }
}

// A checksum catches damage. Bytes that were forged to pass it can give false counts, but no panic.
pub fn Index.from_bytes(bytes: [u8]) -> Index fails LoadError {
  Loaded { order_count, ranks, tree, links } = saving.decode(bytes)
  Index.of_parts(order_count, ranks, tree, links)
}

fn Index.of_parts(
  order_count: Size,
  take ranks: Numbering,
  take tree: Tree,
  take links: Links?,
) -> Index {
  if take links is some(known) and Shortcuts.new(tree, known, ranks) is some(shortcuts) {
    return Index { order_count, ranks, tree, guide: :shortcuts(shortcuts) }
  }

  Index { order_count, guide: :signposts(Signposts.new(tree, ranks.items.size)), ranks, tree }
}

pub fn Index.threshold(self) -> Threshold { @tree.threshold }

// Counts the orders that contain all of the items, which may be repeated or in any sequence. Every
// order contains the empty combination.
pub fn Index.count(self, items: [Item]) -> Count {
  claim if result is :exactly(count) { count >= @threshold() }

  if @order_count < @threshold() { return :below_threshold }
  if items.is_empty() { return :exactly(@order_count) }

  found = match @guide {
    :shortcuts(shortcuts) => shortcuts.count(@tree, @ranks, items)
    :signposts(signposts) => {
      signposts.count(
        @tree,
        @ranks.items.size,
        ranks_of(@ranks, items) else return :below_threshold,
      )
    }
  }

  :exactly(found else return :below_threshold)
}

// Returns the `limit` items that are most often ordered with all of the cart, highest count first,
// and lowest item number first in a tie. Only additions that leave the cart popular are known, so
// there may be fewer, and there are none for a cart that's below the threshold.
pub fn Index.suggest(self, cart: [Item], limit: Size) -> List<Suggestion> {
  claim result.size <= limit
  tested claim is_best_first(result)

  if limit == 0 { return [] }

  match @guide {
    :shortcuts(shortcuts) => shortcuts.suggest(@tree, @ranks, cart, limit)
    :signposts(signposts) =>
      signposts.suggest(@tree, @ranks, ranks_of(@ranks, cart) else return [], limit)
  }
}
