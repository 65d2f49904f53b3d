import ../test/helpers { orders_of }

fn rows_of(orders: Orders) -> List<List<Item>> {
  (cells, items) = orders.into_parts()
  numbers = match cells {
    :narrow(narrow) => narrow.map(cell => u32(cell))
    :wide(wide) => wide
  }

  var rows = List<List<Item>>(), row = List<Item>()
  for number in numbers {
    if number == 0 {
      rows.push(row.take())
    } else {
      row.push(if items is some(known) { known[number - 1] } else { number - 1 })
    }
  }

  rows
}

fn expect_read_back(added: [List<Item>]) -> Orders {
  orders = orders_of(added)
  expect orders.size() == added.size and rows_of(orders) == added
  orders
}

test "each order reads back as the items that were added" (
  small: List<List<u8>>,
  any_size: List<List<Item>>,
) {
  _ = expect_read_back(small.map(items => items.map(item => u32(item))) + any_size)
}

test "items are numbered once one is too large for a cell" {
  expect expect_read_back([[0, 65_534], []]).numbering is none
  expect expect_read_back([[0, 65_534], [], [7, 65_535, 0]]).numbering is not none
}

test "cells are widened once there are too many items" {
  many = List.filled_by(narrow_numbers, i => u32(3 * i))
  expect expect_read_back([[3], many, [0, 3]]).cells is :narrow(_)
  expect expect_read_back([[3], many, [0, 1, 3], [2]]).cells is :wide(_)
}

test "an order is refused if it and its items would pass the limit" {
  var orders = Orders.new()
  expect orders.add_within([1, 2, 3, 4], 4) fails Full {}
  orders.add_within([1, 2, 3], 4)
  expect orders.add_within([], 4) fails Full {}
  orders.add_within([], 5)
  expect orders.size() == 2 and rows_of(orders) == [[1, 2, 3], []]
}

test "earlier orders' repeats don't count toward the limit" (added: List<List<u8>>, limit: u8) {
  spacing = u32(each(1, 10_000))
  var orders = Orders.new(), used = 0, kept = List<List<Item>>()
  for drawn in added {
    items = drawn.map(item => u32(item % 8) * spacing)
    if used + items.size + 1 > limit {
      expect orders.add_within(items, limit) fails Full {}
    } else {
      orders.add_within(items, limit)
      kept.push(Set.of(items).keys())
      used += Set.of(items).size + 1
    }
  }

  expect rows_of(orders).map(row => Set.of(row).keys()) == kept
}
