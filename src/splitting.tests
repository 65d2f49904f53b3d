import ../test/helpers { orders_of }
import ./links { Links }
import ./mining { walked_count }
import ./plain { Basket, SmallThreshold }

type Cut = Int where 0 <= it <= 7

fn mined_from(baskets: [List<Item>], threshold: Int) -> Mined {
  miner.mine(orders_of(baskets), threshold)
}

// Adds the closed sets that are below a node.
fn add_sets(edit found: List<(List<Item>, Int)>, mined: Mined, parent: Node, path: [Item]) {
  children = mined.tree.children(parent)
  for child in children.start..children.end {
    longer = path + [mined.items[mined.tree.rank(child)]]
    if mined.tree.constant_child(child, mined.tree.children(child)) is none {
      found.push((longer.sorted(), mined.tree.count(child)))
    }

    add_sets(edit found, mined, child, longer)
  }
}

test "each closed set is in the short tree or among the long sets, by its size" (
  drawn: List<Basket>,
  threshold: SmallThreshold,
  cut: Cut,
) {
  baskets = drawn.map(basket => plain.items_in(basket))
  (short, long) = split(mined_from(baskets, threshold), cut) else panic("they're few")
  var in_tree = List<(List<Item>, Int)>()
  add_sets(edit in_tree, short, root, [])

  closed = plain.closed_sets(baskets, threshold).into_list().sorted()
  expect in_tree.sorted() == closed.filter(((items, _)) => 0 < items.size <= cut)
  expect long.all.map(set => (set.items, Int(set.count))).sorted()
    == closed.filter(((items, _)) => items.size > cut)
}

test "the short tree's links lead to each count that the long sets lack" (
  drawn: List<Basket>,
  threshold: SmallThreshold,
  cut: Cut,
) {
  baskets = drawn.map(basket => plain.items_in(basket))
  (short, long) = split(mined_from(baskets, threshold), cut) else panic("they're few")
  links = Links.new(short.tree, short.drops) else panic("a small tree has links")
  for cart in plain.every_combination()[1..] {
    total = plain.count(baskets, cart)
    is_short = total >= threshold and long.count(cart) != total
    expect walked_count(short.items, short.tree, links, cart) == if is_short { total } else { none }
  }
}

// Each order has all of the last one's items, which are the rarer, and one more.
test "sets aren't moved if they'd take far more room than the tree" {
  var baskets = List<List<Item>>()
  for newest in 0..150 {
    baskets.push(List.filled_by(newest + 1, item => u32(item)))
    baskets.extend(List.filled(2 * newest, [u32(newest)]))
  }

  expect split(mined_from(baskets, 1), 24) is none
}
