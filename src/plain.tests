// A slow and obvious version of the package, written from SPEC.md and NOTES.md. It keeps the
// orders, and calls none of the package's code.

// With so few items, generated orders overlap a lot, and every combination can be tried.
const catalog: [u32; 7] = [40, 0, 7, 4_294_967_295, 3, 1000, 12]

// Each bit stands for an item of the catalog.
pub type Basket = Int where 0 <= it < 128

pub type SmallThreshold = Int where 1 <= it <= 5

pub fn items_in(basket: Int) -> List<u32> {
  var items = List<u32>()
  for bit, item in catalog {
    if (basket >> bit) & 1 == 1 { items.push(item) }
  }

  items
}

// A position in the catalog, or one of two new products that were never ordered.
pub type Product = Int where 0 <= it < 9

pub fn substitutes_in(pairs: [(Product, Product)]) -> List<(u32, u32)> {
  products = catalog[..] + [u32(1), 500]
  pairs.map(((item, substitute)) => (products[item], products[substitute]))
}

pub fn every_combination() -> List<List<u32>> { List.filled_by(1 << catalog.size, items_in) }

pub fn count(orders: [List<u32>], items: [u32]) -> Int {
  orders.count(order => items.all(item => order.has(item)))
}

// Returns the popular combinations that can't be enlarged without losing an order, with their
// counts. Each is sorted.
pub fn closed_sets(orders: [List<u32>], threshold: Int) -> Map<List<u32>, Int> {
  var found = Map<List<u32>, Int>()
  for items in every_combination() {
    total = count(orders, items)
    is_closed = catalog.all(item => items.has(item) or count(orders, items + [item]) < total)
    if total >= threshold and is_closed { found[items.sorted()] = total }
  }

  found
}

// Returns each item that leaves the cart popular, with its count, best first.
pub fn additions(orders: [List<u32>], cart: [u32], threshold: Int) -> List<(u32, Int)> {
  var found = List<(u32, Int)>()
  with_cart = orders.filter(order => cart.all(item => order.has(item)))
  for item in Set.of(with_cart.flatten()) {
    total = count(with_cart, [item])
    if total >= threshold and not cart.has(item) { found.push((item, total)) }
  }

  found.sorted_by(((item, total)) => (-total, item))
}

// An item, its reason, its count and its base.
pub type Recommended = (u32, List<u32>, Int, Int)

// Returns each item that has a reason and isn't in the cart, with its best reason, best first.
pub fn recommendations(orders: [List<u32>], cart: [u32], threshold: Int) -> List<Recommended> {
  // These are in order of size, and then of item numbers, so the first of any tie is the best.
  items = Set.of(cart).keys().sorted()
  var reasons: List<List<u32>> = [[]]
  for item in items { reasons.push([item]) }
  for at, low in items {
    for high in items[at + 1..] { reasons.push([low, high]) }
  }

  var best = Map<u32, Recommended>()
  for reason in reasons {
    base = count(orders, reason)
    for (item, total) in additions(orders, reason, threshold) {
      found: Recommended = (item, reason, total, base)
      if cart.has(item) { continue }
      if best.get(item) is some(earlier) and standing(found) >= standing(earlier) { continue }
      best[item] = found
    }
  }

  best.values().sorted_by(found => (standing(found), found.0))
}

// What's recommended, and the item that it stands in for.
pub type Offered = (Recommended, u32?)

// Goes down a cart's recommendations, and keeps those that can be offered, as themselves or by
// their last substitute.
pub fn offers(
  all: [Recommended],
  cart: [u32],
  is_on_offer: fn(u32) -> Bool,
  substitutes: [(u32, u32)],
) -> List<Offered> {
  var kept = List<Offered>()
  for (item, reason, total, base) in all {
    var offered = item, in_place_of: u32? = none
    for (original, substitute) in substitutes {
      if original == item and not is_on_offer(item) {
        offered = substitute
        in_place_of = item
      }
    }

    is_repeat = kept.any(((earlier, _)) => earlier.0 == offered)
    if is_on_offer(offered) and not cart.has(offered) and not is_repeat {
      kept.push(((offered, reason, total, base), in_place_of))
    }
  }

  kept
}

// The lower, the better. With under 2^20 orders, different shares differ within 40 binary places.
fn standing(found: Recommended) -> (Int, Int) {
  (_, _, total, base) = found
  (-((total << 40) / base), -total)
}
