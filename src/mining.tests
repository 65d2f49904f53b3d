// Builds the parts of an index, for the tests of the modules that use them.
import ../test/helpers { orders_of }
import ./links { Links }
import ./miner
import ./ranking { Threshold }
import ./tree { Tree, root }

// Returns the popular items by rank, their tree and its links.
internal fn linked(baskets: [List<u32>], threshold: Threshold) -> (List<u32>, Tree, Links?) {
  mined = miner.mine(orders_of(baskets), threshold)
  (mined.items, mined.tree, Links.new(mined.tree, mined.drops))
}

internal fn walked_count(items: [u32], tree: Tree, links: Links, cart: [u32]) -> Int? {
  if not cart.all(item => items.has(item)) { return none }

  var node = root
  for rank, item in reverse items {
    if cart.has(item) { node = try links.follow(tree, node, u32(rank)) }
  }

  tree.count(node)
}
