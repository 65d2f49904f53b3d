import cursor

import ./plain { Basket }

fn sets_of(all: [LongSet]) -> LongSets { LongSets.of(all, 1) else panic("they're in order") }

fn sample() -> LongSets {
  sets_of([
    LongSet { count: 9, items: [1, 2, 3] },
    LongSet { count: 7, items: [2, 4, 5] },
    LongSet { count: 5, items: [1, 2, 3, 4, 6] },
  ])
}

test "a cart has the count of the commonest set that has all of it" {
  expect sample().count([2]) == 9 and sample().count([4, 2, 4]) == 7 and sample().count([6]) == 5
  expect sample().count([1, 5]) is none and sample().count([2, 99]) is none
}

test "the next set with a cart is the one that a plain search finds" (
  drawn: List<(Basket, u8)>,
  asked: Basket,
  least: u8,
) {
  all = drawn
    .map(((basket, count)) => LongSet {
      count: u32(count) + 1,
      items: plain.items_in(basket).sorted(),
    })
    .sorted_by(set => -Int(set.count))
  (sets, cart) = (sets_of(all), plain.items_in(asked))
  for from in 0..=all.size {
    found = all[from..].find_where(set => set.count >= least and cart.all(i => set.items.has(i)))
    expect sets.next_with(cart, from, least) == found.map(place => from + place)
  }
}

test "suggestions from the tree and from the sets are merged, each with its highest count" {
  from_tree = [Suggestion { item: 2, count: 8 }, Suggestion { item: 9, count: 6 }]
  merged = sample().suggest([4], from_tree, 5).map(each => (each.item, each.count))
  expect merged == [(2, 8), (5, 7), (9, 6), (1, 5), (3, 5)]
  expect sample().suggest([7], from_tree, 5) == from_tree
}

fn read_back(all: [LongSet], threshold: Threshold, order_count: u32) -> LongSets? {
  var bytes = List<u8>()
  write(all, edit bytes)
  var input = cursor.new(bytes)
  LongSets.read(edit input, threshold, order_count)
}

test "sets are read as they were written" { expect read_back(sample().all, 5, 9) == sample() }

test "sets that are out of order or have impossible counts are refused" {
  expect read_back(sample().all, 6, 9) is none and read_back(sample().all, 5, 8) is none
  expect read_back(sample().all.reversed(), 5, 9) is none
  expect read_back([LongSet { count: 5, items: [1, each(0, 1)] }], 5, 9) is none
}
