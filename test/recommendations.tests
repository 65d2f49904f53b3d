import baskets { Index, Item, OnOffer, Percent, Recommendation }
import random
import tasks

import ../made_up { Shop }
import ../src/plain { Basket, Product, SmallThreshold }
import ./helpers { built_or_loaded, index_of, repeated, said, twenty_orders }

fn small_shop() -> Index { built_or_loaded(twenty_orders(), 3) }

test "a cart that gets no suggestions gets recommendations from its parts" {
  index = small_shop()
  cart = each([u32(1), 2, 4].list(), [u32(4), 2, 9, 1, 2, 1000].list())
  expect index.suggest(cart, 10).is_empty() and index.recommend(cart, 0).is_empty()
  expect said(index.recommend(cart, each(10, 1 << 56)))
    == "5 for [4], 4 of 6; 3 for [1, 2], 3 of 5; 6 for [4], 3 of 6; 7 for [], 9 of 20"
}

test "best sellers fill in for a cart that's empty or rare" {
  index = small_shop()
  best_sellers = "1 for [], 9 of 20; 7 for [], 9 of 20; 2 for [], 7 of 20"
  expect said(index.recommend([], 3)) == best_sellers
  expect said(index.recommend([9], 3)) == best_sellers
}

test "of reasons with the same share, the best has the highest count, and then the fewest items" {
  index = small_shop()
  expect said(index.recommend([5, 6], 1)) == "4 for [5], 4 of 4"
  expect said(index.recommend([4, 5], 1)) == "6 for [5], 3 of 4"
}

test "an item that isn't on offer takes no place, and still serves in reasons" {
  expect said(small_shop().recommend([1, 2, 4], 2, OnOffer.all_but([5, 1, 5, 1000])))
    == "3 for [1, 2], 3 of 5; 6 for [4], 3 of 6"
}

test "a promotion has only its own items" {
  index = small_shop()
  expect said(index.recommend([1, 2, 4], 10, OnOffer.only([1, 6, 7, 9])))
    == "6 for [4], 3 of 6; 7 for [], 9 of 20"
  expect index.recommend([1, 2, 4], 10, OnOffer.only([])).is_empty()
}

test "an item under the least share is left out, and one exactly at it stays" {
  index = small_shop()
  expect items_at(index, 50) == [5, 3, 6]
  expect items_at(index, 51) == [5, 3] and items_at(index, 60) == [5, 3]
  expect items_at(index, 61) == [5] and items_at(index, 100).is_empty()
  expect said(index.recommend([1, 2, 4], 10, OnOffer.only([1, 6, 7, 9]), 50)) == "6 for [4], 3 of 6"
}

fn items_at(index: Index, least_share: Percent) -> List<Item> {
  index.recommend([1, 2, 4], 10, least_share: least_share).map(each => each.item)
}

test "a reason has at most two items, and the lowest numbers in a tie" {
  index = built_or_loaded(repeated([([1, 2, 3, 4], 3), ([1, 2], 1), ([1, 3], 1), ([2, 3], 1)]), 3)
  expect said(index.recommend([3, 2, 1], 10)) == "4 for [1, 2], 3 of 4"
}

test "nothing is recommended from fewer orders than the threshold" {
  index = built_or_loaded(repeated([([1, 2, 3, 4], 3), ([1, 2], 1), ([1, 3], 1), ([2, 3], 1)]), 7)
  expect index.recommend([3, 2, 1], 10).is_empty() and index.recommend([], 10).is_empty()
}

test "of items with the same share, the one with the highest count comes first" {
  index = built_or_loaded(repeated([([1, 3], 3), ([1], 3), ([2, 4], 4), ([2], 4)]), 3)
  expect said(index.recommend([1, 2], 10)) == "4 for [2], 4 of 8; 3 for [1], 3 of 6"
}

test "a substitute stands in for what's sold out, and uses up a place" {
  index = small_shop()
  on_offer = OnOffer.all_but([5], [(5, 50)])
  expect said(index.recommend([1, 2, 4], 10, on_offer))
    == "50 in place of 5 for [4], 4 of 6; 3 for [1, 2], 3 of 5; 6 for [4], 3 of 6; 7 for [], 9 of 20"
  expect said(index.recommend([1, 2, 4], 1, on_offer)) == "50 in place of 5 for [4], 4 of 6"
}

test "a rare product can stand in, and an item with no substitute is left out" {
  expect said(small_shop().recommend([1, 2, 4], 2, OnOffer.all_but([3, 5], [(3, 9)])))
    == "9 in place of 3 for [1, 2], 3 of 5; 6 for [4], 3 of 6"
}

test "nothing stands in for an item that's on offer, or has no reason" {
  expect said(small_shop().recommend([1, 2, 4], 10, OnOffer.all_but([9], [(5, 50), (9, 90)])))
    == "5 for [4], 4 of 6; 3 for [1, 2], 3 of 5; 6 for [4], 3 of 6; 7 for [], 9 of 20"
}

test "a stand-in wins the tie that its item would have won" {
  expect said(small_shop().recommend([], 3, OnOffer.all_but([1], [(1, 100)])))
    == "100 in place of 1 for [], 9 of 20; 7 for [], 9 of 20; 2 for [], 7 of 20"
}

test "a promotion's item can stand in, and the least share applies to it" {
  index = small_shop()
  on_offer = OnOffer.only([7, 60], [(6, 60)])
  expect said(index.recommend([1, 2, 4], 10, on_offer))
    == "60 in place of 6 for [4], 3 of 6; 7 for [], 9 of 20"
  expect said(index.recommend([1, 2, 4], 10, on_offer, 50)) == "60 in place of 6 for [4], 3 of 6"
  expect index.recommend([1, 2, 4], 10, on_offer, 51).is_empty()
}

test "an item's last substitute stands in for it" {
  on_offer = OnOffer.all_but([3, 5, 6, 7], [(7, 70), (5, 52), (3, 30), (5, 51)])
  expect said(small_shop().recommend([1, 2, 4], 10, on_offer))
    == "51 in place of 5 for [4], 4 of 6; 30 in place of 3 for [1, 2], 3 of 5; "
      + "70 in place of 7 for [], 9 of 20"
}

test "a substitute that's in the cart or isn't on offer takes no place" {
  on_offer = OnOffer.all_but([5, 50], [(5, 51), (5, each(2, 5, 50)), (50, 52)])
  expect said(small_shop().recommend([1, 2, 4], 2, on_offer))
    == "3 for [1, 2], 3 of 5; 6 for [4], 3 of 6"
}

test "nothing stands in for an item that's in the cart" {
  on_offer = each(OnOffer.all_but([1], [(1, 100)]), OnOffer.only([2, 7, 100], [(1, 100)]))
  expect said(small_shop().recommend([1], 2, on_offer)) == "2 for [1], 5 of 9; 7 for [], 9 of 20"
}

test "a substitute that could have several places has just the best one" {
  index = small_shop()
  expect said(index.recommend([1, 2, 4], 2, OnOffer.all_but([3, 5], [(3, 50), (5, 50)])))
    == "50 in place of 5 for [4], 4 of 6; 6 for [4], 3 of 6"
  expect said(index.recommend([1, 2, 4], 2, OnOffer.all_but([5], [(5, 3)])))
    == "3 in place of 5 for [4], 4 of 6; 6 for [4], 3 of 6"
  expect said(index.recommend([1, 2, 4], 2, OnOffer.all_but([3], [(3, 5)])))
    == "5 for [4], 4 of 6; 6 for [4], 3 of 6"
}

fn expect_plain(
  index: Index,
  history: [List<Item>],
  cart: [Item],
  listed: [Item],
  substitutes: [(Item, Item)],
  least_share: Percent,
) {
  all = plain.recommendations(history, cart, index.threshold())
    .filter(((_, _, count, base)) => 100 * count >= least_share * base)
  choices = [
    (OnOffer.everything(), as_themselves(all)),
    (OnOffer.all_but(listed), as_themselves(all.filter(found => not listed.has(found.0)))),
    (OnOffer.only(listed), as_themselves(all.filter(found => listed.has(found.0)))),
    (
      OnOffer.all_but(listed, substitutes),
      plain.offers(all, cart, item => not listed.has(item), substitutes),
    ),
    (
      OnOffer.only(listed, substitutes),
      plain.offers(all, cart, item => listed.has(item), substitutes),
    ),
  ]

  for (on_offer, expected) in choices {
    for limit in [1, 2, 5, 50, 1000] {
      found = index.recommend(cart, limit, on_offer, least_share)
      expect found.map(r => ((r.item, r.reason, r.count, r.base), r.in_place_of))
        == expected.first_items(limit)
    }
  }
}

fn as_themselves(all: [plain.Recommended]) -> List<plain.Offered> {
  all.map(found => (found, none))
}

test "a cart gets the plain recommendations" (
  drawn: List<Basket>,
  threshold: SmallThreshold,
  carts: [Basket; 8],
  listed: Basket,
  pairs: List<(Product, Product)>,
  least_share: Percent,
) {
  substitutes = plain.substitutes_in(pairs)
  history = drawn.map(basket => plain.items_in(basket))
  index = index_of(history, threshold)
  for cart in carts {
    for least in [0, least_share] {
      expect_plain(index, history, plain.items_in(cart), plain.items_in(listed), substitutes, least)
    }
  }
}

// Here a reason has more suggestions than are asked for at first.
test "a made-up shop gets the plain recommendations" {
  (seed, threshold) = each((1, 1), (2, 3), (3, 8))
  var rng = random.new(seed)
  listed = rng.sample(List.filled_by(400, item => u32(item)), each(10, 100, 390))
  substitutes = List.filled_by(400, _ => (u32(rng.below(400)), u32(rng.below(400))))
  var shop = Shop.new(300, seed)
  history = List.filled_by(300, _ => shop.next_order())
  index = index_of(history, threshold)
  for cart in history[..5] + List.filled_by(5, _ => shop.next_order()) {
    for least in [0, 20] {
      expect_plain(index, history, cart, listed, substitutes, least)
    }
  }
}

// This doesn't go through the plain version, so that a mistake there can't hide the harm.
test "a buyer is never recommended what they have or can't buy, or told of a rare combination" (
  drawn: List<Basket>,
  threshold: SmallThreshold,
  sold_out: Basket,
  pairs: List<(Product, Product)>,
) {
  index = index_of(drawn.map(basket => plain.items_in(basket)), threshold)
  substitutes = plain.substitutes_in(pairs.first_items(each(0, pairs.size)))
  on_offer = OnOffer.all_but(plain.items_in(sold_out), substitutes)
  for cart in plain.every_combination() {
    found = index.recommend(cart + cart, 7, on_offer)
    expect Set.of(found.map(r => r.item)).size == found.size
    for r in found {
      expect not cart.has(r.item) and not plain.items_in(sold_out).has(r.item)
      expect r.reason.all(item => cart.has(item)) and index.count(r.reason) == :exactly(r.base)
      expect index.count(r.reason + [r.in_place_of else r.item]) == :exactly(r.count)
      if r.in_place_of is some(missing) {
        expect plain.items_in(sold_out).has(missing) and substitutes.has((missing, r.item))
      }
    }
  }
}

// Each order is a pair that often leads to one more item. All of the pairs make a cart that's too
// large to count every pair of.
test "a cart of thousands of items gets reasons from its pairs" {
  var history = List<List<Item>>()
  for low in 0..1500 {
    (a, b, added) = (u32(low), u32(2999 - low), u32(5000 + low))
    history.extend([[a, b, added], [a, b, added], [a, b], [a], [b]])
  }

  found = index_of(history, 2).recommend(List.filled_by(3000, item => u32(item)), 2000)
  expect found == List.filled_by(1500, low => {
    Recommendation { item: u32(5000 + low), reason: [u32(low), u32(2999 - low)], count: 2, base: 3 }
  })
}

// Every pair in the cart is popular, and has the rest of the kit as suggestions.
test "half of a large kit is answered in good time and little memory" {
  set_time_limit(120s)
  kit = List.filled_by(300, item => u32(item))
  index = index_of([kit, kit], 2)
  found = tasks.isolated(limits: tasks.Limits { cpu: :total(5s), memory: 200_000 }, () => {
    index.recommend(kit[..150], 1 << 48)
  })

  expect found == kit[150..].map(item => Recommendation { item, reason: [], count: 2, base: 2 })
}

// The orders have 1 with 2, 3 and 4 three times each, but only with 2 and 3 in the same three.
test "pairs with the same count are each a reason, unless they're in the same orders" {
  index =
    built_or_loaded(repeated([([1, 2, 3, 8], 3), ([1, 4, 9], 3), ([1], 1), ([2, 3, 4], 1)]), 3)
  expect said(index.recommend([1, 2, 3, 4], 10)) == "8 for [1, 2], 3 of 3; 9 for [1, 4], 3 of 3"
}

// There are more stand-ins than a sieve has slots.
test "hundreds of stand-ins each come once, in the place of their first item" {
  sold_out = List.filled_by(600, at => u32(at + 1))
  index = built_or_loaded(repeated(sold_out.map(item => ([u32(0), item].list(), 2))), 2)
  on_offer = OnOffer.all_but(sold_out, sold_out.map(item => (item, 1000 + item % 300)))
  found = index.recommend([0], 1000, on_offer)
  expect found == sold_out[..300].map(item => {
    Recommendation { item: 1000 + item % 300, reason: [], count: 2, base: 1200, in_place_of: item }
  })

  expect said(found[298..])
    == "1299 in place of 299 for [], 2 of 1200; 1000 in place of 300 for [], 2 of 1200"
}
