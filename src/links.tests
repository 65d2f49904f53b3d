import cursor

import ./mining { linked, walked_count }
import ./plain { Basket, SmallThreshold }

test "a walk finds every popular combination" (drawn: List<Basket>, threshold: SmallThreshold) {
  baskets = drawn.map(basket => plain.items_in(basket))
  (items, tree, found) = linked(baskets, threshold)
  links = found else panic("a small tree has links")
  for cart in plain.every_combination()[1..] {
    total = plain.count(baskets, cart)
    expect walked_count(items, tree, links, cart) == if total >= threshold { total } else { none }
  }
}

test "a node's followers are what a walk finds" (drawn: List<Basket>, threshold: SmallThreshold) {
  (items, tree, found) = linked(drawn.map(basket => plain.items_in(basket)), threshold)
  links = found else panic("a small tree has links")
  for node in 0..tree.size() {
    var listed = List.filled(links.follower_count(tree, node), Follower {})
    links.list_followers(tree, node, 0, edit listed)
    for rank in 0..items.size {
      nodes = listed.filter(each => each.rank == rank).map(each => Int(each.node))
      expect nodes.size <= 1 and nodes.first() == links.follow(tree, node, u32(rank))
    }
  }
}

// Items 4 and 5 are always together, so only the rarer of them begins a branch.
fn sample() -> (Tree, Links) {
  (_, tree, links) = linked([[1, 2, 3], [1, 2], [1], [4, 5]], 1)
  (tree, links else panic("a small tree has links"))
}

test "an item that always comes with a rarer one is linked to it" {
  (tree, links) = sample()
  expect links.all == [Link { source: 0, rank: 3, target: u32(tree.node_for([4, 3]) else 0) }]
}

test "a tree goes without links if it's very high" {
  expect linked([List.filled_by(longest_linked_set, item => u32(item))], 1).2 is not none
  expect linked([List.filled_by(longest_linked_set + 1, item => u32(item))], 1).2 is none
}

fn read_back(tree: Tree, ends: [(u32, u32)]) -> Links? {
  var bytes = List<u8>()
  all = ends.map(((source, target)) => Link { source, rank: 0, target })
  Links { is_source: RankedBits.new(Bits.zeros(0)), starts: [], all }.write(edit bytes)
  var input = cursor.new(bytes)
  Links.read(edit input, tree)
}

test "links are read as they were written" {
  (tree, links) = sample()
  expect read_back(tree, links.all.map(link => (link.source, link.target))) == links
}

test "links that leave the tree, go backward or are out of order are refused" {
  (tree, _) = sample()
  outside = u32(tree.size())
  expect read_back(tree, [(0, 5), (5, 3), (5, 2)]) is not none
  expect read_back(tree, [(outside, 2)]) is none and read_back(tree, [(5, outside)]) is none
  expect read_back(tree, [(5, 0)]) is none
  expect read_back(tree, [(2, 1)]) is none and read_back(tree, [(2, 2)]) is none
  expect read_back(tree, [(5, 3), (0, 5)]) is none and read_back(tree, [(5, 2), (5, 3)]) is none
  expect read_back(tree, [(5, 2), (5, 2)]) is none
}

test "a link to an item that its source can reach without it is refused" {
  (tree, _) = sample()

  // The root has a child with node 2's item, and node 1 has a child that's in all of its orders.
  expect read_back(tree, [(0, 2)]) is none and read_back(tree, [(1, 2)]) is none
}
