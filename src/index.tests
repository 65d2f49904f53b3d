import random

import ../made_up { Shop }
import ../test/helpers { expect_plain_answers, index_of, orders_of }
import ./miner { Mined }
import ./plain { Basket, SmallThreshold }
import ./splitting

fn bytes_from(order_count: Size, mined: Mined, links: Links?, long: LongSets) -> List<u8> {
  (ranks, tree) = (Numbering.of(mined.items), mined.tree)
  linked = Linked.of(tree, ranks, links)
  layout = Layout { order_count: u32(order_count), ranks, tree, long, linked }
  (Index.of_layout(layout) else panic("it makes an index")).to_bytes()
}

// A build never cuts this low, but so few items have no longer sets.
type Cut = Int where 0 <= it <= 4

// Loads an index whose sets of over `cut` items are kept apart from its tree.
fn split_at(cut: Cut, baskets: [List<Item>], threshold: Threshold) -> Index {
  whole = miner.mine(orders_of(baskets), threshold)
  (short, long) = splitting.split(whole, cut) else panic("they're few")
  links = Links.new(short.tree, short.drops)
  Index.from_bytes(bytes_from(baskets.size, short, links, long))
}

// Loads an index from version 1 of the format, which has no links, and so has to be searched.
fn unlinked(baskets: [List<Item>], threshold: Threshold) -> Index {
  mined = miner.mine(orders_of(baskets), threshold)
  old_bytes = bytes_from(baskets.size, mined, none, LongSets.empty())
  loaded = Index.from_bytes(old_bytes)
  expect loaded.guide is :signposts(_) and loaded.to_bytes() == old_bytes
  loaded
}

// This is `is_mined_from` for one combination. Here the proofs' own terms are worked out and
// tested.
fn expect_right_about(index: Index, baskets: [List<Item>], items: [Item]) {
  tested claim index.order_count == baskets.size
  tested claim index.is_right_in_long_sets(baskets, items)
  tested claim if path_for(index.ranks, items) is some(path) { index.is_right_about(baskets, path) }
  tested claim if path_for(index.ranks, items) is some(path) and path.size > 1 {
    every at in 0..path.size {
      index.tree_count(path[..at] + path[at + 1..]) >= index.tree_count(path)
    }
  }
}

test "a build leaves what the proofs take on trust" (
  drawn: List<Basket>,
  threshold: SmallThreshold,
  cut: Cut,
  asked: Basket,
) {
  baskets = drawn.first_items(12).map(basket => plain.items_in(basket))
  index = index_of(baskets, threshold)
  loaded = Index.from_bytes(index.to_bytes())
  for each in [index, loaded, unlinked(baskets, threshold), split_at(cut, baskets, threshold)] {
    expect_right_about(each, baskets, plain.items_in(asked))
  }
}

test "signposts give the plain answers too" (drawn: List<Basket>, threshold: SmallThreshold) {
  baskets = drawn.map(basket => plain.items_in(basket))
  index = index_of(baskets, threshold)
  expect index.guide is :shortcuts(_, _)

  searched = unlinked(baskets, threshold)
  for cart in plain.every_combination() { expect_plain_answers(searched, baskets, cart) }
}

test "long sets give the plain answers too" (
  drawn: List<Basket>,
  threshold: SmallThreshold,
  cut: Cut,
) {
  baskets = drawn.map(basket => plain.items_in(basket))
  index = split_at(cut, baskets, threshold)
  for cart in plain.every_combination() { expect_plain_answers(index, baskets, cart) }
}

test "an index from the first release, or with long sets, gives the plain recommendations" (
  drawn: List<Basket>,
  threshold: SmallThreshold,
  cut: Cut,
  carts: [Basket; 8],
  least_share: Percent,
) {
  baskets = drawn.map(basket => plain.items_in(basket))
  index = each(unlinked(baskets, threshold), split_at(cut, baskets, threshold))
  for cart in carts.map(basket => plain.items_in(basket)) {
    expected = plain.recommendations(baskets, cart, threshold)
    for limit in [1, 2, 1000] {
      found = index.recommend(cart, limit).map(r => (r.item, r.reason, r.count, r.base))
      expect found == expected.first_items(limit)
    }

    kept = expected.filter(((_, _, count, base)) => 100 * count >= least_share * base)
    found = index.recommend(cart, 3, least_share: least_share)
    expect found.map(r => (r.item, r.reason, r.count, r.base)) == kept.first_items(3)
  }
}

test "long sets give the plain stand-ins" (
  drawn: List<Basket>,
  threshold: SmallThreshold,
  cut: Cut,
  carts: [Basket; 8],
  listed: Basket,
  pairs: List<(plain.Product, plain.Product)>,
) {
  baskets = drawn.map(basket => plain.items_in(basket))
  (sold_out, substitutes) = (plain.items_in(listed), plain.substitutes_in(pairs))
  (index, on_offer) = (split_at(cut, baskets, threshold), OnOffer.all_but(sold_out, substitutes))
  for cart in carts.map(basket => plain.items_in(basket)) {
    all = plain.recommendations(baskets, cart, threshold)
    expected = plain.offers(all, cart, item => not sold_out.has(item), substitutes)
    for limit in [1, 2, 1000] {
      found = index.recommend(cart, limit, on_offer)
      expect found.map(r => ((r.item, r.reason, r.count, r.base), r.in_place_of))
        == expected.first_items(limit)
    }
  }
}

test "shortcuts and signposts agree on a made-up shop" {
  (seed, threshold) = each((1, 4), (2, 6), (3, 12))
  var shop = Shop.new(300, seed)
  baskets = List.filled_by(800, _ => shop.next_order())
  index = index_of(baskets, threshold)
  expect index.guide is :shortcuts(_, _)

  searched = unlinked(baskets, threshold)
  sold_out = List.filled_by(60, at => u32(5 * at))
  in_stock = OnOffer.all_but(sold_out, sold_out.map(item => (item, item / 2)))
  for _ in 0..100 {
    order = shop.next_order()
    expect index.recommend(order, 10) == searched.recommend(order, 10)
    expect index.recommend(order, 10, in_stock) == searched.recommend(order, 10, in_stock)
    for size in 1..=6 {
      for cart in [order.first_items(size), order.last_items(size)] {
        expect index.count(cart) == searched.count(cart)
        for limit in [1, 10] {
          expect index.suggest(cart, limit) == searched.suggest(cart, limit)
        }
      }
    }
  }
}

test "many items that always come together are kept apart from the tree" {
  together = List.filled_by(each(40, 70), item => u32(item))
  baskets: List<List<Item>> = [together, together, [1, 2], [2, 3]]
  index = Index.from_bytes(index_of(baskets, 2).to_bytes())
  expect index.guide is :shortcuts(_, long) and long.all.map(set => set.items) == [together]
  for size in 0..5 {
    expect_plain_answers(index, baskets, together[1..1 + size])
    expect_plain_answers(unlinked(baskets, 2), baskets, together[1..1 + size])
  }
}

test "a cart of thousands of items is searched to the end of its chain, in the first release's file" {
  long = List.filled_by(20_000, item => u32(item))
  index = unlinked([long, long, long[..10].list()], 2)
  expect index.count(long) == :exactly(2) and index.count([3, 15_000]) == :exactly(2)
  expect index.suggest(long[1..], 5) == [Suggestion { item: 0, count: 2 }]
}

// How many customers repeat an order, and how many products each of those has.
type CustomerCount = Int where 1 <= it <= 40
type OrderSize = Int where 1 <= it <= 80

// Each of them leaves out a product now and then, and picks up something else.
fn regular_orders(
  edit rng: random.Rng,
  customers: Size,
  size: Size,
  weeks: Size,
) -> List<List<Item>> {
  catalog = List.filled_by(6000, item => u32(item))
  var orders = List<List<Item>>()
  for _ in 0..customers {
    usual = rng.sample(catalog, size)
    orders.extend(List.filled(weeks, usual))
    if rng.chance(0.5) { orders.push(usual[1..] + [u32(rng.below(6000))]) }
  }

  orders
}

// Without shortcuts, every cart in the shop takes some 25 times as long.
test "regular customers never cost the other buyers their shortcuts" (
  seed: Int,
  customers: CustomerCount,
  size: OrderSize,
) {
  set_time_limit(120s)
  var rng = random.new(seed), shop = Shop.new(300, seed)
  regulars = regular_orders(edit rng, customers, size, 8)
  baskets = List.filled_by(200, _ => shop.next_order()) + regulars
  built = index_of(baskets, 8)
  for index in [built, Index.from_bytes(built.to_bytes())] {
    expect index.guide is :shortcuts(_, _)
    expect_plain_answers(index, baskets, rng.sample(regulars[0], min(rng.between(1, 3), size)))
  }
}
