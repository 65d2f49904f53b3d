// Times the index on made-up orders, and checks a sample of its answers against those orders.
//
//     spot_check ORDERS PRODUCTS THRESHOLD
import random

import ../baskets { Count, Index, Item, Orders, Suggestion, Threshold }
import ../made_up { ProductCount, Shop }

const carts_timed = 20_000
const carts_checked = 25
const suggestion_limit = 5

data Settings { order_count: Size, product_count: ProductCount, threshold: Threshold }

fn read_settings() -> Settings? {
  [orders, products, threshold] = Env.args() else return none
  Settings {
    order_count: try Size.of(try orders.to_int()),
    product_count: try ProductCount.of(try products.to_int()),
    threshold: try Threshold.of(try threshold.to_int()),
  }
}

fn main() -> u8 {
  settings = read_settings() else {
    Log.line("usage: spot_check ORDERS PRODUCTS THRESHOLD")
    return 2
  }

  var shop = Shop.new(settings.product_count, 1)
  history = List.filled_by(settings.order_count, _ => shop.next_order())
  index = timed_reload(timed_build(history, settings.threshold))

  for size in 1..=4 {
    carts = new_carts(edit shop, size)
    time_queries(index, carts, size)
    for cart in carts[..carts_checked] {
      if not agrees_with_orders(index, history, cart) {
        Log.line("the index is wrong about {cart}")
        return 1
      }
    }
  }

  Console.print("the sampled answers agree with the orders")
  0
}

fn timed_build(history: [List<Item>], threshold: Threshold) -> Index {
  start = Clock.monotonic()
  var orders = Orders.new()
  for items in history { orders.add(items) }

  added = Clock.monotonic()
  index = Index.build(orders, threshold)
  Console.print("added {orders.size()} orders in {added - start}")
  Console.print("built the index in {Clock.monotonic() - added}")
  index
}

fn timed_reload(index: Index) -> Index {
  bytes = index.to_bytes()
  start = Clock.monotonic()
  loaded = Index.from_bytes(bytes)
  Console.print(
    "saved it as {bytes.size.with_commas()} bytes, and loaded those in {Clock.monotonic() - start}"
  )
  loaded
}

// Returns carts that new buyers have partly filled.
fn new_carts(edit shop: Shop, size: Size) -> List<List<Item>> {
  var rng = random.new(size), carts = List<List<Item>>()
  while carts.size < carts_timed {
    order = shop.next_order()
    if order.size >= size { carts.push(rng.sample(order, size)) }
  }

  carts
}

fn time_queries(index: Index, carts: [List<Item>], size: Size) {
  start = Clock.monotonic()
  popular = carts.count(cart => index.count(cart) is :exactly(_))
  counted = Clock.monotonic()
  suggested = carts.sum(cart => index.suggest(cart, suggestion_limit).size)
  end = Clock.monotonic()
  Console.print(
    "carts of {size}: {popular} of {carts.size} popular, {per_cart(counted - start)} to count; "
      + "{suggested} suggestions, {per_cart(end - counted)} to suggest"
  )
}

fn per_cart(total: Duration) -> Text { "{(F64(total.micros()) / F64(carts_timed)).to_fixed(2)} us" }

fn agrees_with_orders(index: Index, history: [List<Item>], cart: [Item]) -> Bool {
  var total = 0, additions = Map<Item, Int>()
  for order in history {
    if not cart.all(item => order.has(item)) { continue }
    total += 1
    for item in Set.of(order) { additions.increment(item) }
  }

  additions.retain((item, count) => count >= index.threshold() and not cart.has(item))
  best = additions
    .map((item, count) => Suggestion { item, count })
    .sorted_by(each => (-each.count, each.item))

  count: Count = if total >= index.threshold() { :exactly(total) } else { :below_threshold }
  index.count(cart) == count
    and index.suggest(cart, suggestion_limit) == best.first_items(suggestion_limit)
}
