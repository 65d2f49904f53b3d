test "an item that's repeated in an order counts once" {
  var orders = Orders.new()
  orders.add([70, 4_000_000_000, 70])
  orders.add([])
  orders.add([70])
  expect orders.size() == 3
  expect orders.products.map(product => (product.item, product.count))
    == [(70, 2), (4_000_000_000, 1)]
}

test "each order reads back as the items that were added" (added: List<List<u8>>) {
  var orders = Orders.new()
  for items in added { orders.add(items.map(item => u32(item))) }

  for order, items in added {
    found = orders.products_in(order).map(number => u8(orders.products[number].item))
    expect found == Set.of(items).keys()
  }
}

test has_room {
  0xffff_fffe, 1 => true
  0xffff_ffff, 1 => false
  0, 0xffff_ffff => true
  1, 0xffff_ffff => false
}
