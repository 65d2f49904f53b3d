// Makes the orders and indexes that tests share, and compares answers with the plain version's.
import ../baskets { Count, Index, Item, Orders, Recommendation, Threshold }
import ../src/plain

pub fn orders_of(history: [List<Item>]) -> Orders {
  var orders = Orders.new()
  for items in history { orders.add(items) }
  orders
}

pub fn index_of(history: [List<Item>], threshold: Threshold) -> Index {
  Index.build(orders_of(history), threshold)
}

// The test runs once with the index as it was built, and once after saving and loading it.
pub fn built_or_loaded(history: [List<Item>], threshold: Threshold) -> Index {
  index = index_of(history, threshold)
  if each(false, true) { Index.from_bytes(index.to_bytes()) } else { index }
}

// Lists each order as many times as it says.
pub fn repeated(orders: [(List<Item>, Size)]) -> List<List<Item>> {
  orders.flat_map(((order, times)) => List.filled(times, order))
}

pub fn twenty_orders() -> List<List<Item>> {
  repeated([
    ([1, 2, 3], 3),
    ([1, 2], 2),
    ([1, 7], 4),
    ([2, 7], 2),
    ([4, 5, 6], 3),
    ([4, 7], 2),
    ([4, 5], 1),
    ([7], 1),
    ([3, 9], 1),
    ([], 1),
  ])
}

pub fn suggested(index: Index, cart: [Item], limit: Size) -> List<(Item, Int)> {
  index.suggest(cart, limit).map(suggestion => (suggestion.item, suggestion.count))
}

pub fn said(recommendations: [Recommendation]) -> Text {
  lines = recommendations.map(r => {
    in_place = if r.in_place_of is some(missing) { " in place of {missing}" } else { "" }
    "{r.item}{in_place} for {r.reason}, {r.count} of {r.base}"
  })

  lines.join("; ")
}

// Compares a cart's count and its suggestions with the plain version's.
pub fn expect_plain_answers(index: Index, history: [List<Item>], cart: [Item]) {
  total = plain.count(history, cart)
  expected: Count = if total >= index.threshold() { :exactly(total) } else { :below_threshold }
  expect index.count(cart) == expected

  additions = plain.additions(history, cart, index.threshold())
  for limit in [1, 2, 5, 7, 1000] {
    expect suggested(index, cart, limit) == additions.first_items(limit)
  }
}
