// Says which items may be recommended.

must only panic explicitly

import ./numbering { Item }

// It's made once, and then serves any number of carts and indexes. Repeats in its list don't
// matter, and nor do items that were never ordered.
pub type OnOffer { listed: Set<Item>, is_only_listed: Bool }

pub fn OnOffer.everything() -> OnOffer {
  claim every item: Item { result.has(item) }

  OnOffer.all_but([])
}

// Leaves some items out, such as those that are out of stock.
pub fn OnOffer.all_but(items: [Item]) -> OnOffer {
  claim every item: Item { result.has(item) == not items.has(item) }

  OnOffer { listed: Set.of(items), is_only_listed: false }
}

// Offers nothing else, as in a promotion.
pub fn OnOffer.only(items: [Item]) -> OnOffer {
  claim every item: Item { result.has(item) == items.has(item) }

  OnOffer { listed: Set.of(items), is_only_listed: true }
}

pub fn OnOffer.has(self, item: Item) -> Bool { @listed.has(item) == @is_only_listed }

// Returns all that's on offer, if that's a list of no more than `most` items.
internal fn OnOffer.few_items(self, most: Size) -> List<Item>? {
  claim if result is some(items) {
    every item: Item { items.has(item) == @has(item) }
  }

  if @is_only_listed and @listed.size <= most { @listed.keys() } else { none }
}
