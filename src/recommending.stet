// Recommends items for any cart, from the counts and suggestions of its parts.
//
// For one reason, suggestions come in the same order as recommendations do. So only the top of each
// reason's list is read, down to the first that can't make the answer.
part of index

// A reason's suggestions are asked for again, this many times as many, until there are enough.
const first_batch = 32
const batch_growth = 4

// Counting every pair in a larger cart than this would take too long, and most of them are rare.
const most_counted = 1000
const no_limit = 1 << 56

// Returns the `limit` best items that are on offer and aren't in the cart, each with its best
// reason. The highest share comes first, then the highest count, and then the lowest item number.
// Of an item's reasons, the best has the highest share, then the highest count, then the fewest
// items, and then the lowest item numbers. An item is left out if its best share is under
// `least_share`.
pub fn Index.recommend(
  self,
  cart: [Item],
  limit: Size,
  on_offer: OnOffer = OnOffer.everything(),
  least_share: Percent = 0,
) -> List<Recommendation> {
  if limit == 0 { return [] }

  request = Request { cart: Set.of(cart), on_offer, least_share }
  singles = @counts_with([], request.cart.keys().sorted())
  var best = Contenders.new(limit)
  if @count([]) is :exactly(base) { @offer_for([], base, request, edit best) }
  for single in singles { @offer_for([single.item], single.count, request, edit best) }

  items = singles.map(single => single.item)
  for at, first in singles {
    for second in @partners_of(first.item, items[at + 1..], request.cart) {
      // If the first item never comes without the second, it's a better reason by itself.
      if second.count == first.count { continue }
      @offer_for([first.item, second.item], second.count, request, edit best)
    }
  }

  best.finish()
}

type Request { cart: Set<Item>, on_offer: read OnOffer, least_share: Percent }

// With this base, a candidate whose count is lower than the result is too poor to matter.
fn Request.least_count(self, base: Int, best: Contenders) -> u32 {
  for_least_share = count_at_share(@least_share, 100, base)
  last = best.last_place() else return for_least_share
  max(for_least_share, count_at_share(last.count, last.base, base))
}

// Offers a candidate if it qualifies. Returns false if it's too poor to matter, as any worse one
// is.
fn Request.consider(self, take candidate: Recommendation, edit best: Contenders) -> Bool {
  if not has_share(candidate, @least_share) or best.shut_out(candidate) { return false }

  if not @cart.has(candidate.item) and @on_offer.has(candidate.item) { best.offer(candidate) }
  true
}

// Returns each of the items that's popular together with a reason, with the count of the two.
fn Index.counts_with(self, reason: [Item], items: [Item]) -> List<Suggestion> {
  var found = List<Suggestion>(), together = reason + [u32(0)]
  for item in items {
    together[reason.size] = item
    if @count(together) is :exactly(count) { found.push(Suggestion { item, count }) }
  }

  found
}

// Does the same for an item and `later`, which are the cart's popular items with higher numbers.
fn Index.partners_of(self, item: Item, later: [Item], cart: Set<Item>) -> List<Suggestion> {
  if later.size <= most_counted { return @counts_with([item], later) }
  @suggest([item], no_limit).filter(each => each.item > item and cart.has(each.item))
}

// Offers all that could be recommended for one reason, and could still be among the best.
fn Index.offer_for(self, reason: [Item], base: Int, request: Request, edit best: Contenders) {
  var batch = first_batch
  loop {
    // A small promotion's items may be far down the list, so it's quicker to count each of them.
    if request.on_offer.few_items(batch) is some(items) {
      for each in @counts_with(reason, items) {
        _ = request.consider(with_reason(each, reason, base), edit best)
      }

      return
    }

    top = @best_stored(reason, batch, request.least_count(base, best))
    for each in top {
      if not request.consider(with_reason(each, reason, base), edit best) { return }
    }

    if top.size < batch { return }
    batch *= batch_growth
  }
}

fn with_reason(added: Suggestion, reason: [Item], base: Int) -> Recommendation {
  Recommendation { item: added.item, reason: copy reason, count: added.count, base }
}
