// Times a large shop's nightly build and the next day's carts, which are counted and given
// suggestions.
//
//     day [ORDERS PRODUCTS THRESHOLD CARTS]
//
// Orders and carts are made up in small batches while the clock is stopped, so the times and the
// peak memory are the package's own. The times go to the log. What's printed is a digest of the
// saved bytes and of every answer, which two versions of the package have to agree on.
import crc
import random

import ../baskets { Index, Item, Orders }
import ../made_up { Shop }
import ./checks { mixed }
import ./large_shop

const batch_size = 2000
const largest_cart = 6
const suggestion_limit = 10

data Load {
  order_count: Int = large_shop.order_count,
  product_count: Int = large_shop.product_count,
  threshold: Int = large_shop.threshold,
  cart_count: Int = 2_000_000,
}

fn read_load() -> Load? {
  numbers = Env.args().filter_map(arg => arg.to_int()).filter(number => number > 0)
  if numbers.size != Env.args().size { return none }

  match numbers {
    [] => Load {}
    [order_count, product_count, threshold, cart_count] => {
      Load { order_count, product_count, threshold, cart_count }
    }
    else => none
  }
}

fn main() -> u8 {
  load = read_load() else {
    Log.line("usage: day [ORDERS PRODUCTS THRESHOLD CARTS]")
    return 2
  }

  var shop = Shop.new(load.product_count, 1)
  index = loaded(built_and_saved(edit shop, load))
  serve(index, edit shop, load.cart_count)
  0
}

fn built_and_saved(edit shop: Shop, load: Load) -> List<u8> {
  var orders = Orders.new(), adding = 0s
  for first in 0..load.order_count by batch_size {
    batch = List.filled_by(min(batch_size, load.order_count - first), _ => shop.next_order())
    start = Clock.monotonic()
    for items in batch { orders.add(items) }
    adding += Clock.monotonic() - start
  }

  added = Clock.monotonic()
  index = Index.build(orders, load.threshold)
  built = Clock.monotonic()
  bytes = index.to_bytes()
  report("add", adding)
  report("build", built - added)
  report("save", Clock.monotonic() - built)
  Console.print("saved {bytes.size} bytes, with the digest {crc.crc64(0, bytes).hex(16)}")
  bytes
}

fn loaded(bytes: [u8]) -> Index {
  start = Clock.monotonic()
  index = Index.from_bytes(bytes)
  report("load", Clock.monotonic() - start)
  index
}

fn serve(index: Index, edit shop: Shop, cart_count: Int) {
  var rng = random.new(2), serving = 0s, popular = 0, suggested = 0, digest = u64(0)
  for first in 0..cart_count by batch_size {
    batch = List.filled_by(min(batch_size, cart_count - first), _ => new_cart(edit shop, edit rng))
    start = Clock.monotonic()
    for cart in batch {
      if index.count(cart) is :exactly(count) {
        popular += 1
        digest = mixed(digest, count)
      }

      for each in index.suggest(cart, suggestion_limit) {
        suggested += 1
        digest = mixed(mixed(digest, each.item), each.count)
      }
    }

    serving += Clock.monotonic() - start
  }

  report("serve", serving)
  Console.print(
    "{popular} popular carts, {suggested} suggestions, with the digest {digest.hex(16)}"
  )
}

// Returns some of the items of a new buyer's order.
fn new_cart(edit shop: Shop, edit rng: random.Rng) -> List<Item> {
  order = shop.next_order()
  rng.sample(order, min(rng.between(1, largest_cart), order.size))
}

fn report(step: Str, time: Duration) {
  Log.line("time to {step}: {(F64(time.micros()) / 1000.0).to_fixed(2)} ms")
}
