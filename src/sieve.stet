// Passes over the entries of one reason's list that couldn't be offered, at a few ns each.
//
// If the best sellers are sold out, a cart's lists have tens of thousands of those.

must only panic explicitly

import ./addition { Addition, suggestion_for }
import ./numbering { Item }
import ./on_offer { OnOffer, slot_count }

// `stood_in` has stand-ins that have had their turn. Further down, each could only do worse.
internal type Sieve {
  on_offer: read OnOffer,
  in_cart: read Set<Item>,
  least: u32,
  stood_in: [Item?; slot_count],
}

// An entry whose count is under `least` is too poor to matter.
internal fn Sieve.new(on_offer: OnOffer, in_cart: Set<Item>, least: u32) -> Sieve {
  Sieve { on_offer, in_cart, least, stood_in: [none; slot_count] }
}

// Returns the place of the first entry, from `from` on, that may be worth offering.
internal fn Sieve.next(self, list: [Addition], from: Size) -> Size? {
  for at in from..list.size {
    each = suggestion_for(list[at])
    if each.count < @least { return none }

    offer = @on_offer.offer_for(each.item)
    if offer.item is none or offer.item == @stood_in[offer.slot] { continue }
    if not @in_cart.has(each.item) { return at }
  }

  none
}

// Notes that an item has had its turn, and so has its stand-in.
internal fn Sieve.note(edit self, item: Item) {
  offer = @on_offer.offer_for(item)
  if offer.item != item { @stood_in[offer.slot] = offer.item }
}
