import ./dropped { Drops }
import ./findings { MinedNode }
import ./mining { linked }
import ./plain { Basket, SmallThreshold }
import ./suggestions { Suggestion, suggestion_for }

fn unpacked(list: [Addition]) -> List<(Item, Int)> {
  list.map(suggestion_for).map(each => (each.item, each.count))
}

test "an addition keeps its item and count" (item: Item, count: u32) {
  expect suggestion_for(addition(item, count)) == Suggestion { item, count }
}

fn small_sets_of(baskets: [List<u32>], threshold: Int) -> (SmallSets, Tree, Links, Numbering) {
  (items, tree, found) = linked(baskets, threshold)
  links = found else panic("it's small")
  sets = SmallSets.of(tree, links, items.size) else panic("it's small")
  (sets, tree, links, Numbering.of(items))
}

test "each list is the plain one" (drawn: List<Basket>, threshold: SmallThreshold) {
  baskets = drawn.map(basket => plain.items_in(basket))
  (sets, tree, links, ranks) = small_sets_of(baskets, threshold)
  items = ranks.items
  singles = AdditionLists.new(:singles, sets, tree, links, ranks) else panic("it has every item")
  pairs = AdditionLists.new(:pairs, sets, tree, links, ranks) else panic("it has every pair")

  expect unpacked(best_sellers(sets, tree, links, ranks)) == plain.additions(baskets, [], threshold)
  for rank, item in items {
    expect unpacked(singles.of(rank)) == plain.additions(baskets, [item], threshold)
  }

  for place, pair in sets.pairs {
    cart = [items[pair.leader], items[pair.rank]]
    expect unpacked(pairs.of(place)) == plain.additions(baskets, cart, threshold)
  }
}

fn node(depth: u32, rank: Rank, count: u32) -> MinedNode { MinedNode { depth, rank, count } }

fn has_lists_for_pairs(mined: [MinedNode]) -> Bool {
  tree = Tree.new(mined, 1)
  links = Links.new(tree, Drops.new()) else panic("it's small")
  sets = SmallSets.of(tree, links, 3) else panic("it's small")
  AdditionLists.new(:pairs, sets, tree, links, Numbering.of([7, 8, 9])) is not none
}

test "a triple that lacks a pair is noticed" {
  rarest = [node(0, 2, 3), node(1, 1, 2), node(2, 0, 1), node(1, 0, 2)]
  others = [node(0, 1, 3), node(1, 0, 2), node(0, 0, 3)]
  expect has_lists_for_pairs(rarest[..] + others)

  // One lacks the middle item's pair, and the other the rarest one's with the commonest.
  expect not has_lists_for_pairs(rarest[..] + [others[0], others[2]])
  expect not has_lists_for_pairs(rarest[..3] + others)
}
