test "popular items are ranked by count and then by number, and the others are dropped" {
  var orders = Orders.new()
  orders.add([30, 10, 99])
  orders.add([20, 30, 10])
  orders.add([98])
  orders.add([30, 20])

  ranked = ranked_orders(orders, 2)
  expect ranked.items == [30, 10, 20] and ranked.counts == [3, 2, 2]
  expect ranked.cells[..11] == [2, 1, 0, 3, 2, 1, 0, 0, 3, 1, 0]
}
