import ./mining { linked }
import ./plain { Basket, SmallThreshold }

fn listed(baskets: [List<u32>], threshold: Int) -> List<(List<u32>, Int)>? {
  (items, tree, links) = linked(baskets, threshold)
  sets = try SmallSets.of(tree, try links, items.size)
  var found = List<(List<u32>, Int)>()
  for rank, item in items { found.push(([item], sets.singles[rank].count)) }

  expect sets.pairs.is_sorted_by(pair => (pair.leader, pair.rank))
  for pair in sets.pairs {
    found.push(([items[pair.leader], items[pair.rank]], pair.count))
  }

  for triple in sets.triples {
    pair = sets.pairs[triple.leader]
    found.push(([items[pair.leader], items[pair.rank], items[triple.rank]], triple.count))
  }

  found.map(((set, count)) => (set.sorted(), count)).sorted()
}

test "every popular small set is listed once" (drawn: List<Basket>, threshold: SmallThreshold) {
  baskets = drawn.map(basket => plain.items_in(basket))
  expected = plain.every_combination()
    .map(set => (set.sorted(), plain.count(baskets, set)))
    .filter(((set, count)) => 1 <= set.size <= 3 and count >= threshold)

  expect listed(baskets, threshold) == expected.sorted()
}

test "they aren't listed if they far outnumber the nodes" {
  expect listed([List.filled_by(20, item => u32(item))], 1)?.size == 20 + 190 + 1140
  expect listed([List.filled_by(40, item => u32(item))], 1) is none
}
