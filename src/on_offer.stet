// Says which items may be recommended, and what stands in for those that may not.

must only panic explicitly

import ./numbering { Item, Numbering }

// What's offered in an item's place.
internal type Offer = itself | stand_in(StandIn) | nothing

// The different stand-ins are numbered from 0, so that an array can keep track of them.
internal data StandIn { item: Item, number: u32 }

// It's made once, and then serves any number of carts and indexes. Repeats in its list don't
// matter, and nor do items that were never ordered.
pub type OnOffer {
  // A cart may ask about 20,000 items, so those that the lists name have their offers ready.
  named: Numbering,
  offers: List<Offer>,
  // A promotion offers this many items, and they're all named. If this is none, every item that
  // isn't named is on offer.
  promotion_size: Size?,
}
  claim @offers.size == @named.items.size
  claim every offer in @offers {
    if offer is :stand_in(stand_in) {
      offer_in(@named, @offers, @promotion_size, stand_in.item) is :itself
    }
  }

  claim if @promotion_size is some(size) {
    size == @offers.count(offer => offer is :itself) and not @offers.has(:nothing)
  }

spec fn offer_in(named: Numbering, offers: [Offer], promotion_size: Size?, item: Item) -> Offer {
  number = named.number_of(item) else return if promotion_size is none { :itself } else { :nothing }
  offers.get(number) else :nothing
}

pub fn OnOffer.everything() -> OnOffer {
  claim every item: Item { result.has(item) and result.stand_in_for(item) is none }

  OnOffer.all_but([])
}

// Leaves some items out, such as those that are out of stock. `substitutes` are pairs of an item
// and its substitute. If an item is given several, the last one counts.
pub fn OnOffer.all_but(items: [Item], substitutes: [(Item, Item)] = []) -> OnOffer {
  claim every item: Item { result.has(item) == not items.has(item) }
  claim result.has_stand_ins_from(substitutes)

  OnOffer.prepared(Listing { items: Set.of(items), is_promotion: false }, substitutes)
}

// Offers nothing else, as in a promotion. So a substitute has to be among the items to stand in.
pub fn OnOffer.only(items: [Item], substitutes: [(Item, Item)] = []) -> OnOffer {
  claim every item: Item { result.has(item) == items.has(item) }
  claim result.has_stand_ins_from(substitutes)

  OnOffer.prepared(Listing { items: Set.of(items), is_promotion: true }, substitutes)
}

spec fn OnOffer.has_stand_ins_from(self, substitutes: [(Item, Item)]) -> Bool {
  every item: Item, substitute: Item {
    (@stand_in_for(item) == substitute)
      == (not @has(item) and @has(substitute) and last_substitute(substitutes, item) == substitute)
  }
}

spec fn last_substitute(substitutes: [(Item, Item)], item: Item) -> Item? {
  (original, substitute) = try substitutes.last()
  if original == item {
    substitute
  } else {
    last_substitute(substitutes[..substitutes.size - 1], item)
  }
}

// A caller's list, which is only kept until the offers are ready.
data Listing { items: Set<Item>, is_promotion: Bool }

fn Listing.offers(self, item: Item) -> Bool { @items.has(item) == @is_promotion }

fn OnOffer.prepared(listing: Listing, substitutes: [(Item, Item)]) -> OnOffer {
  claim every item: Item { result.has(item) == listing.offers(item) }
  claim result.has_stand_ins_from(substitutes)

  var stand_ins = last_substitutes(substitutes)
  stand_ins.retain((item, substitute) => not listing.offers(item) and listing.offers(substitute))
  OnOffer.with_stand_ins(listing, stand_ins)
}

fn OnOffer.with_stand_ins(listing: Listing, stand_ins: Map<Item, Item>) -> OnOffer {
  proved require every item, stand_in in stand_ins {
    not listing.offers(item) and listing.offers(stand_in)
  }

  claim every item: Item {
    result.has(item) == listing.offers(item) and result.stand_in_for(item) == stand_ins.get(item)
  }

  all = listing.items.keys() + stand_ins.keys()
  if all.size > u32.max_value() { panic("the lists have fewer than 2^32 items") }

  named = Numbering.of(all)
  numbers = Numbering.of(stand_ins.values())
  offers: List<Offer> = named.items.map(item => {
    stand_in = stand_ins.get(item) else return if listing.offers(item) { :itself } else { :nothing }
    number = numbers.get(stand_in) else panic("each stand-in has a number")
    :stand_in(StandIn { item: stand_in, number })
  })

  size = offers.count(offer => offer is :itself)
  promotion_size: Size? = if listing.is_promotion { size } else { none }
  prove every item: Item {
    (offer_in(named, offers, promotion_size, item) is :itself) == listing.offers(item)
  }

  OnOffer { named, offers, promotion_size }
}

fn last_substitutes(substitutes: [(Item, Item)]) -> Map<Item, Item> {
  claim every item: Item { result.get(item) == last_substitute(substitutes, item) }

  var last = Map<Item, Item>()
  for pair in substitutes { last[pair.0] = pair.1 }

  last
}

internal inline fn OnOffer.offer_for(self, item: Item) -> Offer {
  claim never panics
  claim result == offer_in(@named, @offers, @promotion_size, item)

  number = @named.get(item) else return if @promotion_size is none { :itself } else { :nothing }
  @offers[number]
}

pub fn OnOffer.has(self, item: Item) -> Bool { @offer_for(item) is :itself }

// Returns an item's substitute, if that's on offer and the item isn't.
internal fn OnOffer.stand_in_for(self, item: Item) -> Item? {
  if @offer_for(item) is :stand_in(stand_in) { stand_in.item } else { none }
}

internal spec fn OnOffer.offered_for(self, item: Item) -> Item? {
  if @has(item) { item } else { @stand_in_for(item) }
}

// Returns all that's on offer or has a stand-in, unless there's no list of that.
internal fn OnOffer.promoted_items(self) -> [Item]? {
  claim if result is some(items) {
    every item: Item {
      items.has(item) == (@has(item) or @stand_in_for(item) is not none)
    }
  }

  if @promotion_size is none { none } else { @named.items[..] }
}

// Returns how many of `limit` places could be filled with what's on offer and isn't in the cart.
internal fn OnOffer.places_to_fill(self, limit: Size, cart: Set<Item>) -> Size {
  claim never panics
  claim result == limit or (result < limit and result == @left_for(cart).size)
  claim result == limit or every item: Item {
    @left_for(cart).has(item) == (@has(item) and not cart.has(item))
  }

  size = @promotion_size else return limit
  proof @each_in_the_cart_takes_a_place(cart.keys())
  min(limit, size - cart.count(item => @has(item)))
}

internal spec fn OnOffer.left_for(self, cart: Set<Item>) -> [Item] {
  opaque

  @left_without(cart.keys())
}

spec fn OnOffer.left_without(self, cart: [Item]) -> [Item] {
  @named.items.filter(item => @has(item) and not cart.has(item))
}

proof fn OnOffer.each_in_the_cart_takes_a_place(self, cart: [Item]) {
  require every later in 0..cart.size { not cart[..later].has(cart[later]) }
  decreases cart.size
  claim if @promotion_size is some(size) {
    @left_without(cart).size == size - cart.count(item => @has(item))
  }

  if cart.last() is some(last) {
    earlier = cart[..cart.size - 1]
    @each_in_the_cart_takes_a_place(earlier)
    if @named.number_of(last) is some(number) {
      count_differs_at(
        @named.items,
        number,
        item => @has(item) and not cart.has(item),
        item => @has(item) and not earlier.has(item),
      )
    }
  }
}
