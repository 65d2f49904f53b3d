// The shop of 5 million orders that most of the benchmarks use.
import ../baskets { Item, Orders }
import ../made_up { Shop }

pub const order_count = 5_000_000
pub const product_count = 50_000
pub const threshold = 50

// Returns the shop, whose next orders serve as carts, and its orders so far.
pub fn open() -> (Shop, Orders) {
  var shop = Shop.new(product_count, 1), orders = Orders.new()
  for _ in 0..order_count { orders.add(shop.next_order()) }
  (shop, orders)
}

pub fn past_orders() -> Orders {
  (_, orders) = open()
  orders
}

// Returns a regular customer's products, which others buy too.
pub fn standing_order(size: Size) -> List<Item> { List.filled_by(size, i => u32(50 * i + 49)) }
