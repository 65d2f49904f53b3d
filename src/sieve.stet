// Passes over the entries of one reason's list that couldn't be offered, at a few ns each.
//
// If the best sellers are sold out, a cart's lists have tens of thousands of those.

must only panic explicitly

import ./addition { Addition, count_in, are_strictly_sorted, item_in }
import ./numbering { Item }
import ./on_offer { OnOffer, StandIn }
import ./suggestions { suggestion_for }

// Stand-ins share slots if there are more than this. One that loses its slot just gets another
// turn, so this only affects the speed.
const slot_count = 256

inline fn slot_for(stand_in: StandIn) -> Size { stand_in.number % slot_count }

// `stood_in` has stand-ins that have had their turn. Further down, each could only do worse.
internal type Sieve {
  internal readonly on_offer: read OnOffer,
  internal readonly in_cart: read Set<Item>,
  internal readonly least: u32,
  stood_in: [Item?; slot_count],
}

internal spec fn Sieve.had_its_turn(self, stand_in: Item) -> Bool {
  opaque

  any slot in 0..slot_count { @stood_in[slot] == stand_in }
}

internal spec fn Sieve.passes_over(self, packed: Addition) -> Bool {
  offered = @on_offer.offered_for(item_in(packed)) else return true
  count_in(packed) < @least or @had_its_turn(offered) or @in_cart.has(item_in(packed))
}

// An entry whose count is under `least` is too poor to matter.
internal fn Sieve.new(on_offer: OnOffer, in_cart: Set<Item>, least: u32) -> Sieve {
  claim never panics
  claim identical(result.on_offer, on_offer) and identical(result.in_cart, in_cart)
  claim result.least == least and every item: Item { not result.had_its_turn(item) }

  Sieve { on_offer, in_cart, least, stood_in: [none; slot_count] }
}

// Returns the place of the first entry, from `from` on, that may be worth offering.
internal fn Sieve.next(self, list: [Addition], from: Size) -> Size? {
  proved require are_strictly_sorted(list)
  claim never panics
  claim terminates
  claim if result is some(at) {
    from <= at < list.size and not @in_cart.has(item_in(list[at]))
  }

  claim every at in from..(result else list.size) { at >= list.size or @passes_over(list[at]) }

  for at in from..list.size {
    each = suggestion_for(list[at])
    if each.count < @least { return none }

    is_wanted = match @on_offer.offer_for(each.item) {
      :itself => true
      :stand_in(stand_in) => @stood_in[slot_for(stand_in)] != stand_in.item
      :nothing => false
    }

    if is_wanted and not @in_cart.has(each.item) { return at }
  }

  none
}

// Notes that an item has had its turn, and so has its stand-in.
internal fn Sieve.note(edit self, item: Item) {
  claim never panics
  claim identical(@on_offer, old @on_offer) and identical(@in_cart, old @in_cart)
  claim @least == old @least and every other: Item {
    not @had_its_turn(other)
      or (old self).had_its_turn(other)
      or @on_offer.stand_in_for(item) == other
  }

  if @on_offer.offer_for(item) is :stand_in(stand_in) {
    @stood_in[slot_for(stand_in)] = stand_in.item
  }
}
