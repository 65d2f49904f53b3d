// Of the items from 1 to 6, the first three are on offer. The test runs with each kind of list.
fn stand_ins(substitutes: [(Item, Item)]) -> List<Item?> {
  on_offer = each(OnOffer.all_but([4, 5, 6], substitutes), OnOffer.only([1, 2, 3], substitutes))
  List.filled_by(6, at => on_offer.stand_in_for(u32(at + 1)))
}

test "only an item that isn't on offer has a stand-in" {
  expect stand_ins([(1, 2), (4, 2), (5, 2)]) == [none, none, none, 2, 2, none]
}

test "an item's last substitute counts, even if it isn't on offer" {
  expect stand_ins([(4, 1), (5, 1), (4, 2), (5, 6)]) == [none, none, none, 2, none, none]
}

test "a substitute that isn't on offer doesn't stand in, and nor does its own substitute" {
  expect stand_ins([(4, 5), (5, 1), (6, 6)]) == [none, none, none, none, 1, none]
}

test "a promotion can only fill as many places as it has items that aren't in the cart" {
  cart = Set.of([u32(2), 9])
  expect OnOffer.only([1, 2, 3, 3], [(4, 1), (5, 1)]).places_to_fill(10, cart) == 2
  expect OnOffer.only([1, 2, 3]).places_to_fill(1, cart) == 1
  expect OnOffer.all_but([1]).places_to_fill(10, cart) == 10
}

test "an item's offer is itself, its stand-in or nothing" (
  listed: List<u8>,
  pairs: List<(u8, u8)>,
  spacing: u16,
) {
  // Small item numbers are looked up in another way than large ones.
  items = listed.map(number => u32(number % 16) * spacing)
  substitutes = pairs.map(((a, b)) => (u32(a % 16) * spacing, u32(b % 16) * spacing))
  (on_offer, is_only) =
    each((OnOffer.all_but(items, substitutes), false), (OnOffer.only(items, substitutes), true))
  for item in List.filled_by(17, number => u32(number) * spacing) {
    is_offered = items.has(item) == is_only
    last = substitutes.last_where(pair => pair.0 == item).map(pair => pair.1)
    can_stand_in = last is some(substitute) and not is_offered and items.has(substitute) == is_only
    expect on_offer.has(item) == is_offered
    expect on_offer.stand_in_for(item) == if can_stand_in { last } else { none }
  }
}
