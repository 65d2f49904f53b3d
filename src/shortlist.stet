// Keeps the best few additions to a cart, when an item may be offered with several counts.
//
// A search and the long sets both come across an item once for each set that has it, and only its
// highest count is right. So offers pile up, and are weeded by item now and then. Where each offer
// has its item's right count, `Best` is quicker.

must only panic explicitly

part proofs/shortlist

import sorted/numbers

import ./addition {
  Addition, addition, count_in, are_strictly_sorted, item_in, no_addition, unpacked_count,
}
import ./numbering { Item }
import ./suggestions { Suggestion, has_no_repeats, is_best_first, is_shut_out, suggestions_for }

// This many repeated offers are too few to be worth weeding out.
const spare_offers = 1024

// The first `kept` offers were left by the last trim. An offer that's over `cutoff` can't make the
// list, since the first `limit` offers are better. Nor can one whose count is under `least`.
internal type Shortlist {
  internal readonly limit: Size,
  internal readonly least: u32,
  offers: List<Addition>,
  kept: Size,
  cutoff: Addition,
}
  claim @limit > 0 and every offer in @offers { count_in(offer) >= @least }
  claim @kept <= @offers.size and are_for_different_items(@offers[..@kept])
  claim @cutoff == no_addition
    or (@limit <= @offers.size and are_leaders(@offers[..@limit], @cutoff))

spec fn are_leaders(offers: [Addition], cutoff: Addition) -> Bool {
  are_for_different_items(offers) and every offer in offers { offer <= cutoff }
}

spec fn are_for_different_items(offers: [Addition]) -> Bool {
  every later in 0..offers.size {
    every earlier in 0..later { item_in(offers[earlier]) != item_in(offers[later]) }
  }
}

// Apart from the spare ones, there are no more than two offers for each different item. So they
// take memory in proportion to the answer, whatever the limit and however often an item is offered.
spec fn are_few(offers: [Addition]) -> Bool {
  are_for_different_items(offers[..max(offers.size - spare_offers, 0).ceil_div(2)])
}

// There's an offer for the same item that's at least as good.
spec fn can_match(offers: [Addition], packed: Addition) -> Bool {
  any offer in offers { item_in(offer) == item_in(packed) and offer <= packed }
}

internal spec fn Shortlist.has(self, packed: Addition) -> Bool {
  opaque

  @offers.has(packed)
}

// An offer would make no difference.
internal spec fn Shortlist.covers(self, packed: Addition) -> Bool {
  opaque

  count_in(packed) < @least or packed > @cutoff or can_match(@offers, packed)
}

internal fn Shortlist.new(limit: Size, least: u32) -> Shortlist {
  require limit > 0
  claim never panics
  claim result.limit == limit and result.least == least
  claim every packed: Addition { not result.has(packed) }

  Shortlist { limit, least, offers: [], kept: 0, cutoff: no_addition }
}

// An offer with a lower count than this can't make the list.
internal inline fn Shortlist.floor(self) -> u32 {
  claim never panics
  claim every packed: Addition { count_in(packed) >= result or @covers(packed) }

  max(unpacked_count(@cutoff), @least)
}

// An item may be offered several times, and keeps its highest count.
internal fn Shortlist.offer(edit self, item: Item, count: u32) {
  spec offered = addition(item, count)
  claim never panics
  claim terminates
  claim @limit == old @limit and @least == old @least and are_few(@offers)
  claim every packed: Addition {
    not @has(packed) or packed == offered or (old self).has(packed)
  }

  claim every packed: Addition {
    if (old self).covers(packed) or (item_in(packed) == item and count_in(packed) <= count) {
      @covers(packed)
    }
  }

  packed = addition(item, count)
  if packed <= @cutoff and count >= @least { @offers.push(packed) }

  if @offers.size >= min(2 * @limit, 2 * @kept + spare_offers) { @trim() }
}

// Leaves the best offer for each of the best items, best first.
fn Shortlist.trim(edit self) {
  claim never panics
  claim terminates
  claim @limit == old @limit and @least == old @least
  claim are_strictly_sorted(@offers) and are_for_different_items(@offers)
  claim @offers.size <= @limit
  claim @cutoff == no_addition or (@offers.size == @limit and @cutoff == @offers[@limit - 1])
  claim every packed: Addition { not @has(packed) or (old self).has(packed) }
  claim every packed: Addition { @covers(packed) or not (old self).covers(packed) }

  spec before = self
  keep_the_best_for_each_item(edit @offers)
  spec all = @offers
  proof if @cutoff != no_addition { leaders_stay_ahead(before.offers[..@limit], @cutoff, all) }
  @offers.truncate(@limit)
  @kept = @offers.size
  if @offers.size == @limit { @cutoff = @offers[@limit - 1] }
}

// Leaves one offer for each item, best first. With their halves swapped, they sort by item.
fn keep_the_best_for_each_item(edit offers: List<Addition>) {
  claim never panics
  claim terminates
  claim are_strictly_sorted(offers) and are_for_different_items(offers)
  claim every kept in offers { (old offers).has(kept) }
  claim every offer in old offers { can_match(offers, offer) }

  spec given = offers
  swap_halves(edit offers)
  spec swapped = offers
  numbers.sort_u64s(edit offers)
  spec by_item = offers
  offers.dedup_by(offer => high_half(offer))
  spec firsts = offers
  proof firsts_are_least(by_item)
  swap_halves(edit offers)
  spec unsorted = offers
  prove are_for_different_items(unsorted)
  prove every i, kept in unsorted { swapped.has(firsts[i]) and given.has(kept) }
  prove every i, offer in given { by_item.has(swapped[i]) and can_match(unsorted, offer) } by {
    if firsts.find_where(first => first <= swapped[i] and high_half(first) == high_half(swapped[i]))
        is some(at) {
      prove item_in(unsorted[at]) == item_in(offer) and unsorted[at] <= offer
    }
  }

  numbers.sort_u64s(edit offers)
  proof permutation_distinct(offers, unsorted, offer => item_in(offer))
  prove every kept in unsorted { offers.has(kept) }
  prove every kept in offers { unsorted.has(kept) }
}

// Returns the highest counts first. Of two items with the same count, the lower number comes first.
internal fn Shortlist.finish(take self) -> List<Suggestion> {
  claim never panics
  claim terminates
  claim result.size <= old @limit
  claim is_best_first(result) and has_no_repeats(result)
  claim every each in result {
    old @least <= each.count <= u32.max_value()
      and (old self).has(addition(each.item, u32(each.count)))
  }

  claim every packed: Addition {
    if (old self).covers(packed) and count_in(packed) >= old @least {
      result.any(each => each.item == item_in(packed) and each.count >= count_in(packed))
        or is_shut_out(result, old @limit, item_in(packed), count_in(packed))
    }
  }

  @trim()
  suggestions_for(@offers)
}

fn high_half(word: u64) -> u32 {
  claim result == word / (1 << 32)

  u32(word >> 32)
}

fn swap_halves(edit offers: [u64]) {
  claim never panics
  claim every i in 0..offers.size { are_swapped(offers[i], (old offers)[i]) }

  for edit offer in offers { offer = offer.rotate_left(32) }
}

spec fn are_swapped(one: u64, other: u64) -> Bool {
  one / (1 << 32) == other % (1 << 32) and one % (1 << 32) == other / (1 << 32)
}

spec fn place_of_item(offers: [Addition], item: Item) -> Int {
  offers.find_where(offer => item_in(offer) == item) else -1
}
