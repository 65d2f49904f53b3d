import ./mining { linked }
import ./partners { Partners }
import ./plain { Basket, SmallThreshold }

fn unpacked(list: [Addition]) -> List<(Item, Int)> {
  list.map(suggestion_for).map(each => (each.item, each.count))
}

test "an addition keeps its item and count" (item: Item, count: u32) {
  expect suggestion_for(addition(item, count)) == Suggestion { item, count }
}

test "each list is the plain one" (drawn: List<Basket>, threshold: SmallThreshold) {
  baskets = drawn.map(basket => plain.items_in(basket))
  (items, tree, links) = linked(baskets, threshold)
  sets = SmallSets.of(tree, links else panic("it's small"), items.size) else panic("it's small")
  singles = AdditionLists.for_singles(sets, threshold, items)
  pairs = AdditionLists.for_pairs(sets, threshold, items) else panic("a mined tree has every pair")

  expect unpacked(best_sellers(sets, items)) == plain.additions(baskets, [], threshold)
  for rank, item in items {
    expect unpacked(singles.of(rank)) == plain.additions(baskets, [item], threshold)
  }

  for place, pair in sets.pairs {
    cart = [items[pair.leader], items[pair.rank]]
    expect unpacked(pairs.of(place)) == plain.additions(baskets, cart, threshold)
  }
}

test "a triple that lacks a pair is noticed" {
  (items, tree, links) = linked([[1, 2, 3]], 1)
  var sets = SmallSets.of(tree, links else panic("it's small"), 3) else panic("it's small")
  expect AdditionLists.for_pairs(sets, 1, items) is not none

  // The first pair is the middle item's, and the second is the rarest one's with the commonest.
  sets.partners = each(Partners.new([0, 0, 0, 2], [0, 1]), Partners.new([0, 0, 1, 2], [0, 1]))
  expect AdditionLists.for_pairs(sets, 1, items) is none
}
