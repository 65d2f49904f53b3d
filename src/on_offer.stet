// Says which items may be recommended, and what stands in for those that may not.

must only panic explicitly

import ./numbering { Item, Numbering }

// What's offered in an item's place, which is itself or its stand-in. Different stand-ins mostly
// have different slots, so that a small array can tell which of them have been seen.
internal data Offer { item: Item?, slot: u8 = 0 }

internal const slot_count = 256

// It's made once, and then serves any number of carts and indexes. Repeats in its list don't
// matter, and nor do items that were never ordered.
pub type OnOffer {
  listed: Set<Item>,
  is_only_listed: Bool,
  stand_ins: Map<Item, Item>,
  // A cart may ask about 20,000 items, so those that the lists name have their answers ready.
  named: Numbering,
  offers: List<Offer>,
}
  claim every item, substitute in @stand_ins {
    @listed.has(item) != @is_only_listed and @listed.has(substitute) == @is_only_listed
  }

  claim every item: Item {
    @named.items.has(item) or not (@listed.has(item) or @stand_ins.has(item))
  }

  claim @offers.size == @named.items.size and every number, item in @named.items {
    @offers[number].item
      == if @listed.has(item) == @is_only_listed { item } else { @stand_ins.get(item) }
  }

pub fn OnOffer.everything() -> OnOffer {
  claim every item: Item { result.has(item) and result.stand_in_for(item) is none }

  OnOffer.all_but([])
}

// Leaves some items out, such as those that are out of stock. `substitutes` are pairs of an item
// and its substitute. If an item is given several, the last one counts.
pub fn OnOffer.all_but(items: [Item], substitutes: [(Item, Item)] = []) -> OnOffer {
  claim every item: Item { result.has(item) == not items.has(item) }
  claim result.has_stand_ins_from(substitutes)

  OnOffer.prepared(items, false, substitutes)
}

// Offers nothing else, as in a promotion. So a substitute has to be among the items to stand in.
pub fn OnOffer.only(items: [Item], substitutes: [(Item, Item)] = []) -> OnOffer {
  claim every item: Item { result.has(item) == items.has(item) }
  claim result.has_stand_ins_from(substitutes)

  OnOffer.prepared(items, true, substitutes)
}

spec fn OnOffer.has_stand_ins_from(self, substitutes: [(Item, Item)]) -> Bool {
  every item: Item, substitute: Item {
    (@stand_in_for(item) == substitute)
      == (not @has(item) and @has(substitute) and last_substitute(substitutes, item) == substitute)
  }
}

spec fn last_substitute(substitutes: [(Item, Item)], item: Item) -> Item? {
  (original, substitute) = try substitutes.last()
  if original == item {
    substitute
  } else {
    last_substitute(substitutes[..substitutes.size - 1], item)
  }
}

fn OnOffer.prepared(items: [Item], is_only_listed: Bool, substitutes: [(Item, Item)]) -> OnOffer {
  claim every item: Item { result.has(item) == (items.has(item) == is_only_listed) }
  claim result.has_stand_ins_from(substitutes)

  var stand_ins = Map<Item, Item>()
  for at, pair in substitutes {
    invariant every item: Item {
      stand_ins.get(item) == last_substitute(substitutes[..at], item)
    }

    stand_ins[pair.0] = pair.1
  }

  listed = Set.of(items)
  stand_ins.retain((item, substitute) => {
    listed.has(item) != is_only_listed and listed.has(substitute) == is_only_listed
  })

  all = listed.keys() + stand_ins.keys()
  if all.size > u32.max_value() { panic("the lists have fewer than 2^32 items") }

  named = Numbering.of(all)
  slots = Numbering.of(stand_ins.values())
  offers = named.items.map(item => {
    stand_in = stand_ins.get(item)
      else return Offer { item: if listed.has(item) == is_only_listed { item } else { none } }

    Offer { item: stand_in, slot: u8.wrap(slots.get(stand_in) else 0) }
  })

  OnOffer { listed, is_only_listed, stand_ins, named, offers }
}

pub fn OnOffer.has(self, item: Item) -> Bool { @listed.has(item) == @is_only_listed }

// Returns an item's substitute, if that's on offer and the item isn't.
internal fn OnOffer.stand_in_for(self, item: Item) -> Item? { @stand_ins.get(item) }

internal spec fn OnOffer.offered_for(self, item: Item) -> Item? {
  if @has(item) { item } else { @stand_in_for(item) }
}

internal inline fn OnOffer.offer_for(self, item: Item) -> Offer {
  claim never panics
  claim result.item == @offered_for(item)

  number = @named.get(item) else return Offer { item: if @is_only_listed { none } else { item } }
  @offers[number]
}

// Returns all that's on offer or has a stand-in, if that's a list of no more than `most` items.
internal fn OnOffer.few_items(self, most: Size) -> List<Item>? {
  claim if result is some(items) {
    every item: Item {
      items.has(item) == (@has(item) or @stand_in_for(item) is not none)
    }
  }

  if not @is_only_listed or @listed.size + @stand_ins.size > most { return none }
  @listed.keys() + @stand_ins.keys()
}

// Returns how many of `limit` places could be filled with what's on offer and isn't in the cart.
internal fn OnOffer.places_to_fill(self, limit: Size, cart: Set<Item>) -> Size {
  claim never panics
  claim result == limit or (result < limit and result == @left_for(cart).size)
  claim result == limit or every item: Item {
    @left_for(cart).has(item) == (@has(item) and not cart.has(item))
  }

  if not @is_only_listed { return limit }
  min(limit, size_without(@listed, cart))
}

// It takes time by the smaller of the two.
fn size_without(items: Set<Item>, cart: Set<Item>) -> Size {
  claim never panics
  claim result == items.keys().filter(item => not cart.has(item)).size

  shared = items.intersection(cart).size
  prove shared == items.keys().count(item => cart.has(item))
  items.size - shared
}

internal spec fn OnOffer.left_for(self, cart: Set<Item>) -> [Item] {
  opaque

  @listed.keys().filter(item => not cart.has(item))
}
