test "popular items are ranked by count and then by number, and the others are dropped" {
  var orders = Orders.new()
  orders.add([30, 10, 99])
  orders.add([20, 30, 10])
  orders.add([98])
  orders.add([30, 20])

  ranked = RankedOrders.new(orders, 2)
  expect ranked.items == [30, 10, 20] and ranked.counts == [3, 2, 2]
  expect ranked.order_count() == 4
  expect ranked.ranks_in(1) == [2, 1, 0] and ranked.ranks_in(2).is_empty()

  end = end_of_row
  expect ranked.cells == [1, 0, end, 2, 1, 0, end, end, 2, 0, end]
}
