// Builds the parts of an index, for the tests of the modules that use them.
import ./links { Links }
import ./miner
import ./orders { Orders }
import ./ranking { Threshold }
import ./tree { Tree }

// Returns the popular items by rank, their tree and its links.
internal fn linked(baskets: [List<u32>], threshold: Threshold) -> (List<u32>, Tree, Links?) {
  var orders = Orders.new()
  for items in baskets { orders.add(items) }
  mined = miner.mine(orders, threshold)
  (mined.items, mined.tree, Links.new(mined.tree, mined.drops))
}
