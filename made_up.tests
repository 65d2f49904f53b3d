fn orders_from(product_count: ProductCount, seed: Int, size: Size) -> List<List<Item>> {
  var shop = Shop.new(product_count, seed)
  List.filled_by(size, _ => shop.next_order())
}

test "a seed repeats its orders" {
  expect orders_from(50, 1, 20) == orders_from(50, 1, 20)
  expect orders_from(50, 1, 20) != orders_from(50, 2, 20)
}

test "orders have about ten items, and the first product is a best seller" {
  items = orders_from(1000, 1, 1000).flatten()
  expect 9_000 <= items.size <= 11_000
  expect items.count(item => item == 0) > 20 * items.count(item => item == 500)
}

test "a kit is never split, even in a shop of one product" {
  orders = orders_from(1, 1, 100)
  expect orders.any(order => order.has(1))
  expect orders.all(order => order.has(1) == order.has(2) and order.all(item => item <= 2))
}
