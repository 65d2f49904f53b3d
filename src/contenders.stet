// Keeps the best few recommendations, each with the best reason that it was offered with.

must only panic explicitly

import ./numbering { Item }
import ./recommendation { Recommendation, is_better }

// The first `kept` offers were left by the last trim. They're best first, and for different items.
internal type Contenders { limit: Size, offers: List<Recommendation>, kept: Size }

internal fn Contenders.new(limit: Size) -> Contenders {
  require limit > 0

  Contenders { limit, offers: [], kept: 0 }
}

// Returns the worst of the `limit` best, once that many are known.
internal fn Contenders.last_place(self) -> read Recommendation? {
  if @kept == @limit { @offers[@limit - 1] } else { none }
}

// Returns true if `limit` items are known to be better.
internal fn Contenders.shut_out(self, candidate: Recommendation) -> Bool {
  @last_place() is some(last) and is_better(last, candidate)
}

// Repeats are weeded out whenever they may have doubled the list, so that it takes memory in
// proportion to the answer, whatever the limit and however many reasons there are.
internal fn Contenders.offer(edit self, take candidate: Recommendation) {
  @offers.push(candidate)
  if @offers.size > 2 * @kept { @trim() }
}

fn Contenders.trim(edit self) {
  @offers.sort_with(is_better)
  @offers = first_for_each_item(@offers)
  @offers.truncate(@limit)
  @kept = @offers.size
}

fn first_for_each_item(offers: [Recommendation]) -> List<Recommendation> {
  var seen = Set<Item>(), firsts = List<Recommendation>()
  for offer in offers {
    if seen.add(offer.item) { firsts.push(offer) }
  }

  firsts
}

// Returns the best first.
internal fn Contenders.finish(take self) -> List<Recommendation> {
  @trim()
  take @offers
}
