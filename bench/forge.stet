// Forges the saves of small shops, and checks that those which load can do a buyer no harm.
//
//     forge SHOPS
//
// A quarter as many again have a large kit, which makes long sets. Each forgery has one to three
// bits flipped and its checksum mended. It may give false counts, but it mustn't panic, or suggest
// an item twice, out of order or from the cart.
import crc
import random

import ../baskets { Index, Item, Orders }

const forgeries_per_shop = 400
const checksum_size = 4

fn main() -> u8 {
  shop_count = Env.args().first()?.to_int() else {
    Log.line("usage: forge SHOPS")
    return 2
  }

  var loaded = 0, harmful = 0
  for seed in 0..shop_count + shop_count / 4 {
    var rng = random.new(seed)
    product_count = rng.between(5, 10)
    saved = small_index(edit rng, product_count, seed >= shop_count).to_bytes()
    for _ in 0..forgeries_per_shop {
      index = Index.from_bytes(forged(edit rng, saved)) catch _ { continue }
      loaded += 1
      for bits in 0..1 << product_count {
        harmful += Int(not is_harmless(index, items_in(bits, product_count)))
      }
    }
  }

  Console.print("{loaded} forgeries loaded, and gave {harmful} harmful answers")
  if loaded > 0 and harmful == 0 { 0 } else { 1 }
}

fn items_in(bits: Int, product_count: Int) -> List<Item> {
  List.filled_by(product_count, item => u32(item)).filter(item => (bits >> item) & 1 == 1)
}

fn small_index(edit rng: random.Rng, product_count: Int, has_long_sets: Bool) -> Index {
  var orders = Orders.new()
  for _ in 0..rng.between(4, 14) {
    orders.add(items_in(rng.below(1 << product_count), product_count))
  }

  if has_long_sets {
    for _ in 0..rng.between(3, 5) {
      kit = List.filled_by(40, at => u32(100 + at))
      orders.add(kit + items_in(rng.below(1 << product_count), product_count))
    }
  }

  Index.build(orders, rng.between(1, 3))
}

fn forged(edit rng: random.Rng, saved: [u8]) -> List<u8> {
  var bytes = copy saved[..saved.size - checksum_size]
  for _ in 0..rng.between(1, 3) { bytes[rng.below(bytes.size)] ^= u8(1) << rng.below(8) }
  bytes.put_le32(crc.crc32(0, bytes))
  bytes
}

fn is_harmless(index: Index, cart: [Item]) -> Bool {
  if index.count(cart) is :exactly(count) and count < index.threshold() { return false }

  // Short and long lists of the best are kept in different ways.
  [3, 100].all(limit => {
    suggestions = index.suggest(cart, limit)
    suggestions.size <= limit
      and Set.of(suggestions.map(each => each.item)).size == suggestions.size
      and suggestions.is_sorted_by(each => (-each.count, each.item))
      and suggestions.all(each => not cart.has(each.item) and each.count >= index.threshold())
  })
}
