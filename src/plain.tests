// A slow and obvious version of the package, written from SPEC.md. It keeps the orders, and calls
// none of the package's code.

// With so few items, generated orders overlap a lot, and every combination can be tried.
const catalog: [u32; 7] = [40, 0, 7, 4_294_967_295, 3, 1000, 12]

// Each bit stands for an item of the catalog.
pub type Basket = Int where 0 <= it < 128

pub type SmallThreshold = Int where 1 <= it <= 5

pub fn items_in(basket: Int) -> List<u32> {
  var items = List<u32>()
  for bit, item in catalog {
    if (basket >> bit) & 1 == 1 { items.push(item) }
  }

  items
}

pub fn every_combination() -> List<List<u32>> { List.filled_by(1 << catalog.size, items_in) }

pub fn count(orders: [List<u32>], items: [u32]) -> Int {
  orders.count(order => items.all(item => order.has(item)))
}

// Returns the popular combinations that can't be enlarged without losing an order, with their
// counts. Each is sorted.
pub fn closed_sets(orders: [List<u32>], threshold: Int) -> Map<List<u32>, Int> {
  var found = Map<List<u32>, Int>()
  for items in every_combination() {
    total = count(orders, items)
    is_closed = catalog.all(item => items.has(item) or count(orders, items + [item]) < total)
    if total >= threshold and is_closed { found[items.sorted()] = total }
  }

  found
}

// Returns each item that leaves the cart popular, with its count, best first.
pub fn additions(orders: [List<u32>], cart: [u32], threshold: Int) -> List<(u32, Int)> {
  var found = List<(u32, Int)>()
  with_cart = orders.filter(order => cart.all(item => order.has(item)))
  for item in Set.of(with_cart.flatten()) {
    total = count(with_cart, [item])
    if total >= threshold and not cart.has(item) { found.push((item, total)) }
  }

  found.sorted_by(((item, total)) => (-total, item))
}
