// Times carts in a shop of 5 million orders, under conditions that are drawn at random.
//
// Whatever can't be offered, because it's sold out or in the cart, should cost next to nothing to
// pass over. The exit code is 1 if it doesn't.
import random

import ../baskets { Index, Item, OnOffer }
import ./checks { Missed }
import ./large_shop { product_count, threshold }

const limit = 10
const draws = 20

// An ordinary cart takes about 25 µs when little is sold out.
const most_per_cart = 300us
const most_per_wholesale_cart = 5s

fn main() {
  var (shop, orders) = large_shop.open()
  var rng = random.new(1)
  catalog = List.filled_by(product_count, item => u32(item))
  standing = rng.sample(catalog, rng.between(1000, 1100))
  for week in 0..52 {
    // Now and then the buyer goes without something, or takes more.
    orders.add(
      if week % 20 == 0 { standing[week / 20 + 1..] + shop.next_order() } else { standing }
    )
  }

  index = Index.build(orders, threshold)
  for _ in 0..draws {
    (name, on_offer) = drawn_stock(edit rng, index)
    carts = List.filled_by(2000, _ => shop.next_order())
    serve(name, index, carts, on_offer, most_per_cart)
  }

  for _ in 0..3 {
    (name, on_offer) = drawn_stock(edit rng, index)
    cart = rng.sample(standing, standing.size - rng.below(2) * rng.below(500)) + shop.next_order()
    serve("a cart of {cart.size}, and {name}", index, [cart], on_offer, most_per_wholesale_cart)
  }
}

// Some of the best sellers are sold out, and have no substitutes, a few or many.
fn drawn_stock(edit rng: random.Rng, index: Index) -> (Text, OnOffer) {
  by_sales = index.suggest([], 1 << 20).map(each => each.item)
  sold_out = by_sales[..rng.below(20_000)]
  choices = [0, rng.between(1, 9), rng.between(1, 9), rng.between(10, 5000)]
  new_products = List.filled_by(choices[rng.below(4)], _ => u32(100_000 + rng.below(1 << 30)))
  substitutes = sold_out.filter_map(item => (item, try rng.choice(new_products)))
  name = "{sold_out.size} sold out, with {new_products.size} substitutes"
  if rng.chance(0.5) { return (name, OnOffer.all_but(sold_out, substitutes)) }

  in_stock = by_sales[sold_out.size..] + new_products
  ("{name}, listing the stock", OnOffer.only(in_stock, substitutes))
}

fn serve(name: Str, index: Index, carts: [List<Item>], on_offer: OnOffer, most: Duration) {
  start = Clock.monotonic()
  given = carts.sum(cart => index.recommend(cart, limit, on_offer).size)
  time = (Clock.monotonic() - start) / carts.size
  Console.print("{name}: {given} recommendations, at {time} a cart")
  if time > most { fail Missed { what: "under {most} a cart for {name}" } }
}
