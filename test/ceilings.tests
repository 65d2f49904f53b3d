import baskets { Index, Item, Orders, OverCeiling }
import random
import tasks

import ../made_up { Shop }
import ../src/plain { Basket, SmallThreshold }
import ./helpers { orders_of, twenty_orders }

test "a build at its ceiling is the same as with none, and one over it is refused" {
  orders = orders_of(twenty_orders())
  expect Index.build_within(orders, 3, 10).to_bytes() == Index.build(orders, 3).to_bytes()
  expect Index.build_within(orders, 3, 9) fails OverCeiling { ceiling: 9 }
}

test "the empty set doesn't count" {
  index = Index.build_within(orders_of(twenty_orders()), 10, 0)
  expect index.count([]) == :exactly(20)
  expect Index.from_bytes(index.to_bytes()).count([]) == :exactly(20)
  expect Index.build_within(Orders.new(), 1, 0).count([]) == :below_threshold
}

test "a closed set counts once, however long it is" {
  orders = orders_of(List.filled(3, List.filled_by(each(5, 100), at => u32(at + 1))))
  index = Index.build_within(orders, 2, 1)
  expect index.count([2, 4]) == :exactly(3)
  expect Index.from_bytes(index.to_bytes()).count([2, 4]) == :exactly(3)
  expect Index.build_within(orders, 2, 0) fails OverCeiling { ceiling: 0 }
}

test "a build is refused just when the plain version has too many sets, in any sequence" (
  drawn: List<Basket>,
  threshold: SmallThreshold,
  asked: u8,
) {
  history = drawn.map(basket => plain.items_in(basket))
  total = plain.closed_sets(history, threshold).count((items, _) => not items.is_empty())
  whole = Index.build(orders_of(history), threshold).to_bytes()
  for orders in [orders_of(history), orders_of(history.reversed())] {
    for ceiling in [Int(asked), max(total - 1, 0), total, Int.max_value()] {
      if total > ceiling {
        expect Index.build_within(orders, threshold, ceiling) fails OverCeiling { .. }
      } else {
        expect Index.build_within(orders, threshold, ceiling).to_bytes() == whole
      }
    }
  }
}

// Any few of a café's products are a closed set, so this one has billions.
test "a café is refused in little time and memory, wherever its products are in the shop" {
  var rng = random.new(each(0..4)), shop = Shop.new(300, 1)
  usual = rng.sample(List.filled_by(400, item => u32(item)), rng.between(35, 60))
  cafe = List.filled_by(4 * usual.size, day => usual.filter(item => item != usual[day / 4]))
  orders = orders_of(cafe + List.filled_by(1000, _ => shop.next_order()))
  is_refused = tasks.isolated(limits: tasks.Limits { cpu: :total(10s), memory: 4_000_000 }, () => {
    _ = Index.build_within(orders, 20, 10_000) catch _ { return true }
    false
  })

  expect is_refused
}

test "an item in every order counts, and refused orders can be used again and added to" {
  var orders = orders_of([[1, 2], [1, 2], [1, 3], [1, 3]])
  expect Index.build_within(orders, 2, 2) fails OverCeiling { ceiling: 2 }

  first = Index.build_within(orders, 3, 2)
  expect first.count([1]) == :exactly(4) and first.count([1, 2]) == :below_threshold

  orders.add([1, 2])
  second = Index.build_within(orders, 3, 2)
  expect second.count([1]) == :exactly(5) and second.count([1, 2]) == :exactly(3)
}
