import random
import tasks

import ../made_up { Shop }
import ../test/helpers { orders_of }
import ./links { Links }
import ./plain { Basket, SmallThreshold }
import ./tree { root }

// Returns each node's items, rarest first, and its count.
fn paths(baskets: [List<u32>], threshold: Threshold) -> List<(List<u32>, Int)> {
  mined = mine(orders_of(baskets), threshold)
  var found = List<(List<u32>, Int)>()
  add_paths(edit found, mined, root, [])
  found
}

fn add_paths(edit found: List<(List<u32>, Int)>, mined: Mined, parent: Int, path: [u32]) {
  children = mined.tree.children(parent)
  for child in children.start..children.end {
    longer = path + [mined.items[mined.tree.rank(child)]]
    found.push((longer, mined.tree.count(child)))
    add_paths(edit found, mined, child, longer)
  }
}

test "a tree worked by hand" {
  // Item 3 never comes without 1, and 4 is too rare.
  expect paths([[1, 2, 3], [1, 2, 3, 4], [1, 3], [1, 2], [2], [2]], 2)
    == [([3], 3), ([3, 1], 3), ([3, 1, 2], 2), ([1], 4), ([1, 2], 3), ([2], 5)]
}

test "no branch begins with an item that always comes with a rarer one" {
  expect paths([[1, 2], [1, 2], [3]], 1) == [([3], 1), ([2], 2), ([2, 1], 2)]
}

test "the tree has the closed sets and no more" (baskets: List<Basket>, threshold: SmallThreshold) {
  orders = baskets.map(basket => plain.items_in(basket))
  nodes = paths(orders, threshold)
  var closed = Map<List<u32>, Int>()
  for (path, count) in nodes {
    expect count == plain.count(orders, path)
    expect nodes.count(((other, _)) => other == path) == 1

    is_closed = not nodes.any(((other, other_count)) => {
      other.size > path.size and other.starts_with(path) and other_count == count
    })

    if is_closed { closed[path.sorted()] = count }
  }

  // The empty set is the root, which has no node.
  var expected = plain.closed_sets(orders, threshold)
  expected.retain((items, _) => not items.is_empty())
  expect closed == expected
}

test "places and tables give the same tree" (baskets: List<Basket>, threshold: SmallThreshold) {
  orders = orders_of(baskets.map(basket => plain.items_in(basket)))
  for widest_table in [0, 2, 4] {
    tuning = Tuning { widest_table, least_wave: 1, least_part: 1 }
    expect mine(orders, threshold, tuning).tree == mine(orders, threshold).tree
  }
}

test "places and tables give the same tree for a made-up shop" {
  var shop = Shop.new(200, 1)
  orders = orders_of(List.filled_by(2000, _ => shop.next_order()))
  tuning = Tuning { widest_table: each(5, 70, most_extensions), least_wave: 1, least_part: 1 }
  expect mine(orders, 4, tuning).tree == mine(orders, 4, Tuning { widest_table: 0 }).tree
}

test "places and tables give the same links" (baskets: List<Basket>, threshold: SmallThreshold) {
  orders = orders_of(baskets.map(basket => plain.items_in(basket)))
  (usual, by_places) =
    (mine(orders, threshold), mine(orders, threshold, Tuning { widest_table: 0 }))
  expect Links.new(usual.tree, usual.drops) == Links.new(by_places.tree, by_places.drops)
}

test "one very long order is one chain" {
  tree = mine(orders_of([List.filled_by(100_000, item => u32(item))]), 1).tree
  expect tree.size() == 100_001 and tree.height() == 100_000
}

// Each order has one more item than the last, and the older items are the rarer. So the miner goes
// a level deeper for each order, with nearly all of the cells each time.
test "a growing standing order is mined in little memory" {
  var orders = Orders.new()
  for newest in 0..200 {
    orders.add(List.filled_by(newest + 1, item => u32(item)))
    for _ in 0..2 * newest { orders.add([u32(newest)]) }
  }

  node_count = tasks.isolated(limits: tasks.Limits { memory: 4_000_000 }, () => {
    mine(orders, 1, Tuning { widest_table: 0 }).tree.size()
  })

  expect node_count == 400
}

type Disorder = Int where 0 <= it <= 12

// The orders are nested, so they have few closed sets, but they can be mined very deep. `disorder`
// is how far an item's rank strays from its age, which varies where in each family that happens.
test "mining takes memory in proportion to the orders and the tree" (
  seed: Int,
  disorder: Disorder,
) {
  var rng = random.new(seed), baskets = List<List<u32>>()
  for newest in 0..rng.between(200, 240) {
    baskets.push(List.filled_by(newest + 1, item => u32(item)))
    baskets.extend(List.filled(2 * newest + rng.between(0, disorder), [u32(newest)]))
  }

  orders = orders_of(baskets)
  tuning = Tuning { widest_table: rng.below(30) }
  cell_count = baskets.sum(items => items.size + 1)
  memory = 48 * (cell_count + mine(orders, 1, tuning).tree.size())
  _ = tasks.isolated(limits: tasks.Limits { memory }, () => mine(orders, 1, tuning).tree.size())
}

test "a drop has the size of its closed set" (drawn: List<Basket>, threshold: SmallThreshold) {
  baskets = drawn.map(basket => plain.items_in(basket))
  for widest_table in [0, most_extensions] {
    mined = mine(orders_of(baskets), threshold, Tuning { widest_table })
    for drop in mined.drops.all {
      items = (drop.path + [drop.rank]).map(rank => mined.items[rank])
      total = plain.count(baskets, items)
      expect drop.closed_size
        == mined.items.count(item => plain.count(baskets, items + [item]) == total)
    }
  }
}

test "places and tables count the same closed sets, in any number of jobs" (
  drawn: List<Basket>,
  threshold: SmallThreshold,
) {
  baskets = drawn.map(basket => plain.items_in(basket))
  total = plain.closed_sets(baskets, threshold).count((items, _) => not items.is_empty())
  tuning = Tuning { widest_table: each(0, 2, most_extensions), least_wave: 1, least_part: 1 }
  expect mine(orders_of(baskets), threshold, tuning, total)
    == mine(orders_of(baskets), threshold, tuning)
  if total > 0 {
    expect mine(orders_of(baskets), threshold, tuning, total - 1) fails _
  }
}
