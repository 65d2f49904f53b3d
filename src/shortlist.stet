// Keeps the best few of the additions that a search comes across.
import sorted/numbers

import ./numbering { Item }

// `count` orders contain both this item and all of the cart.
pub data Suggestion { item: Item, count: Int }

// Counts never rise, and among equal counts item numbers always do.
internal spec fn is_best_first(suggestions: [Suggestion]) -> Bool {
  every later in 0..suggestions.size {
    every earlier in 0..later {
      beats(suggestions[earlier], suggestions[later].item, suggestions[later].count)
    }
  }
}

internal spec fn beats(suggestion: Suggestion, item: Item, count: Int) -> Bool {
  suggestion.count > count or (suggestion.count == count and suggestion.item < item)
}

// The list is full of better suggestions than this one.
internal spec fn is_shut_out(
  suggestions: [Suggestion],
  limit: Int,
  item: Item,
  count: Int,
) -> Bool {
  suggestions.size == limit and every each in suggestions { beats(each, item, count) }
}

// An offer is packed into one word, so that sorting plain numbers does all the work. Its high half
// is the item, and its low half is the count with its bits flipped, which sorts the highest first.
// An offer with a count under `floor` can't make the list.
internal type Shortlist {
  internal readonly limit: Size,
  offers: List<u64>,
  internal readonly floor: u32,
} where limit > 0

internal fn Shortlist.new(limit: Size) -> Shortlist {
  require limit > 0

  Shortlist { limit, offers: [], floor: 0 }
}

// An item may be offered several times, and keeps its highest count.
internal fn Shortlist.offer(edit self, item: Item, count: u32) {
  if count < @floor { return }
  @offers.push((u64(item) << 32) | u64(~count))
  if @offers.size >= 2 * @limit { @trim() }
}

// Leaves the best offer for each of the best items, best first.
fn Shortlist.trim(edit self) {
  claim @offers.size <= @limit
  claim every i in 1..@offers.size { @offers[i - 1].rotate_left(32) <= @offers[i].rotate_left(32) }

  numbers.sort_u64s(edit @offers)
  @offers.dedup_by(item_of)

  swap_halves(edit @offers)
  numbers.sort_u64s(edit @offers)
  @offers.truncate(@limit)
  swap_halves(edit @offers)

  if @offers.get(@limit - 1) is some(last) { @floor = count_of(last) }
}

// Returns the highest counts first. Of two items with the same count, the lower number comes first.
internal fn Shortlist.finish(take self) -> List<Suggestion> {
  claim result.size <= old @limit
  claim is_best_first(result)

  @trim()
  @offers.map(offer => Suggestion { item: item_of(offer), count: count_of(offer) })
}

fn item_of(offer: u64) -> Item { u32(offer >> 32) }

fn count_of(offer: u64) -> u32 { ~u32.wrap(offer) }

fn swap_halves(edit offers: [u64]) {
  claim every i in 0..offers.size { offers[i] == (old offers)[i].rotate_left(32) }

  for edit offer in offers { offer = offer.rotate_left(32) }
}
