// Makes up a shop's orders, for trying and timing the package.
//
// A few products sell far better than the rest. Buyers also shop for themes, which are groups of
// products that tend to go together. Each theme has a kit of two products of its own that are only
// sold with its first one, so that many popular combinations aren't closed.

pub module

import random

import ./src/numbering { Item }

const products_per_theme = 10

// This leaves room among the item numbers for the kits.
pub type ProductCount = Int where 1 <= it <= 1 << 31

pub type Shop { product_count: ProductCount, themes: List<List<Item>>, rng: random.Rng }

// The ordinary products are numbered from 0, best seller first, and the kits follow them. A seed
// always gives the same orders.
pub fn Shop.new(product_count: ProductCount, seed: Int) -> Shop {
  var rng = random.new(seed)
  themes = List.filled_by(product_count.ceil_div(products_per_theme), _ => {
    List.filled_by(rng.between(3, 9), _ => u32(rng.below(product_count)))
  })

  Shop { product_count, themes, rng }
}

// Returns about ten items. Now and then one is repeated.
pub fn Shop.next_order(edit self) -> List<Item> {
  var order = List<Item>()
  for _ in 0..@rng.between(1, 9) { order.push(u32(favor_first(edit @rng, @product_count))) }
  for _ in 0..@rng.between(0, 2) {
    theme = favor_first(edit @rng, @themes.size)
    for item in @themes[theme] {
      if @rng.chance(0.7) { order.push(item) }
    }

    if @rng.chance(0.25) {
      kit = u32(@product_count + 2 * theme)
      order.extend([@themes[theme][0], kit, kit + 1])
    }
  }

  order
}

// Picks a number below `size`. Each is about as likely as 1 / (number + 4), after Zipf's law.
fn favor_first(edit rng: random.Rng, size: Int) -> Int {
  (4.0 * (F64(size) / 4.0 + 1.0).pow(rng.float()) - 4.0).to_int_clamped(0, size - 1)
}
