import ./addition { suggestion_for }
import ./mining { linked }
import ./partners { Partners }
import ./plain { Basket, SmallThreshold }
import ./shortlist { Suggestion }

fn unpacked(list: [Addition]) -> List<(Item, Int)> {
  list.map(suggestion_for).map(each => (each.item, each.count))
}

test "an addition keeps its item and count" (item: Item, count: u32) {
  expect suggestion_for(addition(item, count)) == Suggestion { item, count }
}

fn small_sets_of(baskets: [List<u32>], threshold: Int) -> (SmallSets, Tree, Links, Numbering) {
  (items, tree, found) = linked(baskets, threshold)
  links = found else panic("it's small")
  sets = SmallSets.of(tree, links, items.size) else panic("it's small")
  (sets, tree, links, Numbering.of(items))
}

test "each list is the plain one" (drawn: List<Basket>, threshold: SmallThreshold) {
  baskets = drawn.map(basket => plain.items_in(basket))
  (sets, tree, links, ranks) = small_sets_of(baskets, threshold)
  items = ranks.items
  singles = AdditionLists.new(:singles, sets, tree, links, ranks) else panic("it has every item")
  pairs = AdditionLists.new(:pairs, sets, tree, links, ranks) else panic("it has every pair")

  expect unpacked(best_sellers(sets, tree, links, ranks)) == plain.additions(baskets, [], threshold)
  for rank, item in items {
    expect unpacked(singles.of(rank)) == plain.additions(baskets, [item], threshold)
  }

  for place, pair in sets.pairs {
    cart = [items[pair.leader], items[pair.rank]]
    expect unpacked(pairs.of(place)) == plain.additions(baskets, cart, threshold)
  }
}

test "a triple that lacks a pair is noticed" {
  (whole, tree, links, ranks) = small_sets_of([[1, 2, 3]], 1)
  expect AdditionLists.new(:pairs, whole, tree, links, ranks) is not none

  // One lacks the middle item's pair, and the other the rarest one's with the commonest.
  partners = each(Partners.new([0, 0, 0, 2], [0, 1]), Partners.new([0, 0, 1, 2], [0, 1]))
  expect AdditionLists.new(:pairs, SmallSets { ..whole, partners }, tree, links, ranks) is none
}
