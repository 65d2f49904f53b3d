import codec
import crc
import tasks

import ./made_up { Shop }
import ./src/plain { Basket, SmallThreshold }
import ./test/helpers { expect_plain_answers, index_of, orders_of, suggested }

const bread: Item = 1
const butter: Item = 2
const jam: Item = 3
const tea: Item = 4
const caviar: Item = 5

// Jam never comes without bread and butter.
fn breakfast() -> Index {
  index_of(
    [
      [bread, butter, jam],
      [bread, butter, jam, tea],
      [bread, tea],
      [bread, tea, caviar],
      [butter],
      [],
    ],
    2,
  )
}

test "a combination at the threshold is counted, and one just under it isn't" {
  expect breakfast().count([bread, tea]) == :exactly(3)
  expect breakfast().count([bread, butter, jam]) == :exactly(2)
  expect breakfast().count([butter, tea]) == :below_threshold
  expect breakfast().count([caviar]) == :below_threshold
  expect breakfast().count([bread, 99]) == :below_threshold
}

test "a combination that isn't closed gets its count from a superset" {
  expect breakfast().count([jam]) == :exactly(2)
  expect breakfast().count([bread, butter]) == :exactly(2)
}

test "sequence and repeats don't matter" {
  expect breakfast().count([tea, bread, tea]) == :exactly(3)
}

test "the empty combination is in every order, if there are enough of them" {
  expect breakfast().count([]) == :exactly(6)
  expect index_of([[tea], []], 2).count([]) == :exactly(2)
  expect index_of([[tea], []], each(3, Int.max_value())).count([]) == :below_threshold
  expect index_of([], 1).count([]) == :below_threshold
}

test "suggestions come by count, and then by item number" {
  expect suggested(breakfast(), [bread], 10) == [(tea, 3), (butter, 2), (jam, 2)]
  expect suggested(breakfast(), [bread], 2) == [(tea, 3), (butter, 2)]
  expect suggested(breakfast(), [bread], 0).is_empty()
  expect suggested(breakfast(), [butter, bread, butter], 1 << 48) == [(jam, 2)]
}

test "an empty cart gets the best sellers" {
  expect suggested(breakfast(), [], 3) == [(bread, 4), (butter, 3), (tea, 3)]
  expect suggested(index_of([], 1), [], 3).is_empty()
}

test "nothing is suggested for a cart that's unpopular or can't grow" {
  expect suggested(breakfast(), [butter, tea], 5).is_empty()
  expect suggested(breakfast(), [bread, caviar], 5).is_empty()
  expect suggested(breakfast(), [bread, butter, jam], 5).is_empty()
}

test "every combination gets the plain count and suggestions" (
  drawn: List<Basket>,
  threshold: SmallThreshold,
) {
  baskets = drawn.map(basket => plain.items_in(basket))
  index = index_of(baskets, threshold)
  expect index.threshold() == threshold and index.order_count == baskets.size
  for cart in plain.every_combination() { expect_plain_answers(index, baskets, cart) }
}

// This doesn't go through the plain version, so that a mistake there can't hide the harm.
test "a buyer is never offered what they have, or anything twice" (
  drawn: List<Basket>,
  threshold: SmallThreshold,
) {
  index = index_of(drawn.map(basket => plain.items_in(basket)), threshold)
  for cart in plain.every_combination() {
    suggestions = index.suggest(cart + cart, 7)
    expect Set.of(suggestions.map(each => each.item)).size == suggestions.size
    expect suggestions.is_sorted_by(each => -each.count)
    for each in suggestions {
      expect not cart.has(each.item) and index.count(cart + [each.item]) == :exactly(each.count)
    }
  }
}

// This has hundreds of popular items, and so reaches what the small catalog can't: families that
// span several words and blocks, and jobs with several items.
test "a made-up shop gets the plain answers" {
  (seed, threshold) = each((1, 1), (2, 3), (3, 8))
  var shop = Shop.new(300, seed)
  baskets = List.filled_by(500, _ => shop.next_order())
  index = index_of(baskets, threshold)

  // Some of the carts come from the orders, and some from new buyers.
  for order in baskets[..40] + List.filled_by(40, _ => shop.next_order()) {
    for size in 1..=4 {
      for cart in [order.first_items(size), order.last_items(size)] {
        expect_plain_answers(index, baskets, cart)
      }
    }
  }
}

test "a loaded index gives the plain answers" (drawn: List<Basket>, threshold: SmallThreshold) {
  baskets = drawn.map(basket => plain.items_in(basket))
  index = Index.from_bytes(index_of(baskets, threshold).to_bytes())
  expect index.threshold() == threshold and index.order_count == baskets.size
  for cart in plain.every_combination() { expect_plain_answers(index, baskets, cart) }
}

test "the bytes don't depend on the orders' sequence" (drawn: List<Basket>) {
  baskets = drawn.map(basket => plain.items_in(basket))
  backward = baskets.reversed().map(items => items.reversed())
  expect index_of(backward, 2).to_bytes() == index_of(baskets, 2).to_bytes()
}

test "an index with the highest threshold can be saved" {
  index = Index.from_bytes(index_of([[tea]], Int.max_value()).to_bytes())
  expect index.count([tea]) == :below_threshold and index.suggest([], 1).is_empty()
}

// What has to hold even if an index's counts are false.
fn expect_harmless_suggestions(index: Index, cart: [Item], limit: Size) {
  suggestions = index.suggest(cart, limit)
  expect suggestions.size <= limit
  expect Set.of(suggestions.map(each => each.item)).size == suggestions.size
  expect suggestions.is_sorted_by(each => (-each.count, each.item))
  expect suggestions.all(each => not cart.has(each.item) and each.count >= index.threshold())
}

fn expect_harmless_recommendations(index: Index, cart: [Item]) {
  for on_offer in [OnOffer.all_but([butter]), OnOffer.all_but([butter], [(butter, jam)])] {
    items = index.recommend(cart, 3, on_offer).map(each => each.item)
    expect Set.of(items).size == items.size <= 3
    expect items.all(item => item != butter and not cart.has(item))
  }
}

test "forged bytes are refused, or can be searched without a panic" {
  saved = breakfast().to_bytes()
  end = saved.size - 4
  carts: List<List<Item>> = [[], [bread], [tea], [jam, bread], [butter, tea], [jam, butter, tea]]
  var accepted = 0
  for at in 0..end {
    for change in 1..256 {
      var forged = copy saved[..end]
      forged[at] ^= u8(change)
      forged.put_le32(crc.crc32(0, forged))
      index = Index.from_bytes(forged) catch _ { continue }
      accepted += 1
      for cart in carts {
        _ = index.count(cart)
        expect_harmless_suggestions(index, cart, 3)
        expect_harmless_recommendations(index, cart)
      }
    }
  }

  expect 0 < accepted < end * 255
}

test "a cart of thousands of items is answered from its long set" {
  long = List.filled_by(20_000, item => u32(item))
  index = Index.from_bytes(index_of([long, long, long[..10].list()], 2).to_bytes())
  expect index.count(long) == :exactly(2) and index.count([3, 15_000]) == :exactly(2)
  expect index.count([3, 4]) == :exactly(3)
  expect suggested(index, long[1..], 5) == [(0, 2)]
  expect suggested(index, [0], 10).last() == (10, 2)
}

// The cart has 256 stored supersets, and each of them has the whole kit.
test "asking for every suggestion takes little memory" {
  kit = List.filled_by(200, i => u32(100 + i))
  extras = List.filled_by(9, i => u32(i))
  baskets = List.filled_by(512, bits => kit + extras.filter(item => (bits >> item) & 1 == 1))
  index = index_of(baskets + List.filled(512, extras), 1)
  all = tasks.isolated(limits: tasks.Limits { memory: 100_000 }, () => index.suggest([0], 1 << 48))
  expect all.size == 208 and all == index.suggest([0], 208)
}

// Each kit needs a link, which is found by a walk from the root, and the root has a child for each.
test "a huge catalog of kits is built in good time" {
  set_time_limit(120s)
  history = orders_of(List.filled_by(200_000, kit => [u32(2 * kit), u32(2 * kit + 1)].list()))
  suggestions = tasks.isolated(limits: tasks.Limits { cpu: :total(5s) }, () => {
    suggested(Index.build(history, 1), [6], 5)
  })

  expect suggestions == [(7, 1)]
}

test "more items than fit in narrow cells give the same answers" {
  var shop = Shop.new(300, 1)
  baskets = List.filled_by(500, _ => shop.next_order())
  wide = index_of(baskets + [List.filled_by(70_000, i => u32(1000 + i))], 3)
  expect wide.to_bytes() == index_of(baskets + [List<Item>()], 3).to_bytes()
}

// The first release wrote these for the breakfast orders.
test "an index that was saved without links still opens" {
  hex = "42534b54010000000600000004000000010000000200000004000000030000000200000000000000"
    + "08000000000000002700000000000000e200000000000000026c0400000000000000000000000000"
    + "0002501200000000000000000000000000004274bf14"

  index = Index.from_bytes(codec.from_hex(hex) else panic("it's hex"))
  carts: List<List<Item>> = [[], [bread], [jam], [bread, butter], [jam, tea], [bread, butter, jam]]
  for cart in carts {
    expect index.count(cart) == breakfast().count(cart)
    expect index.suggest(cart, 5) == breakfast().suggest(cart, 5)
    expect index.recommend(cart, 5) == breakfast().recommend(cart, 5)
  }
}

test "failures say what's wrong" {
  expect "{Full {}}" == "there can be at most 4294967295 orders and items in orders, taken together"
  expect "{OverCeiling { ceiling: 9 }}"
    == "the orders have more popular closed sets than the ceiling of 9"
  expect "{LoadError.not_an_index}" == "the data isn't a basket index"
  expect "{LoadError.unknown_version(4)}" == "the basket index has version 4, and not 1, 2 or 3"
  expect "{LoadError.damaged}" == "the basket index is damaged or incomplete"
}
