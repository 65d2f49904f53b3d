// The promises of SPEC.md and NOTES.md, in terms of the orders alone. Only claims use these.
import ./numbering { Item }
import ./recommendation { Recommendation }

// How many of the orders contain all of the items.
pub spec fn orders_with(orders: [List<Item>], items: [Item]) -> Int {
  opaque

  claim 0 <= result <= orders.size and (items.size > 0 or result == orders.size)

  orders.count(order => items.all(item => order.has(item)))
}

// The same, or 0 if that's below the threshold.
pub spec fn popular_count(orders: [List<Item>], threshold: Int, items: [Item]) -> Int {
  if orders_with(orders, items) >= threshold { orders_with(orders, items) } else { 0 }
}

// The count that an item would be suggested with, or 0 if it mustn't be.
pub spec fn count_if_added(orders: [List<Item>], threshold: Int, cart: [Item], item: Item) -> Int {
  if cart.has(item) { 0 } else { popular_count(orders, threshold, cart + [item]) }
}

pub spec fn is_exact(recommended: Recommendation, orders: [List<Item>]) -> Bool {
  // A stand-in has the sales of the item that it names, and any other has its own.
  sold = recommended.in_place_of else recommended.item
  recommended.base == orders_with(orders, recommended.reason)
    and recommended.count == orders_with(orders, recommended.reason + [sold])
}

internal proof fn more_items_fewer_orders(orders: [List<Item>], some_items: [Item], items: [Item]) {
  require every item in some_items { items.has(item) }
  decreases orders.size
  claim orders_with(orders, items) <= orders_with(orders, some_items)
}

// Adding some items loses no more orders from a larger set than it does from a part of that set.
internal proof fn loses_no_more(
  orders: [List<Item>],
  part: [Item],
  part_with_more: [Item],
  whole: [Item],
  whole_with_more: [Item],
) {
  require every item in part { whole.has(item) and part_with_more.has(item) }
  require every item in whole_with_more { whole.has(item) or part_with_more.has(item) }
  decreases orders.size
  claim orders_with(orders, whole) - orders_with(orders, whole_with_more)
    <= orders_with(orders, part) - orders_with(orders, part_with_more)
}
