// Recommends items for any cart, from the counts and suggestions of its parts.
//
// src/reasons.stet chooses the parts of the cart that are worth trying as reasons, and
// src/candidates.stet finds what each of those could recommend. Each candidate then comes to
// `consider`, which keeps it if it qualifies and is among the best.
part of index

// Returns the `limit` best items that are on offer and aren't in the cart, each with its best
// reason. The highest share comes first, then the highest count, and then the lowest item number.
// Of an item's reasons, the best has the highest share, then the highest count, then the fewest
// items, and then the lowest item numbers. An item is left out if its best share is under
// `least_share`.
//
// An item that isn't on offer gives its place, reason and counts to its substitute, if that's on
// offer and isn't in the cart. A substitute that could have several places only has the best one.
pub fn Index.recommend(
  self,
  cart: [Item],
  limit: Size,
  on_offer: OnOffer = OnOffer.everything(),
  least_share: Percent = 0,
) -> List<Recommendation> {
  claim never panics
  claim terminates
  claim result.size <= limit and is_ranked(result)
  claim every each in result { not cart.has(each.item) and on_offer.has(each.item) }
  claim every each in result { qualifies(each, @threshold(), cart, on_offer, least_share) }
  claim every orders: List<List<Item>> {
    if @is_mined_from(orders) {
      every each in result { is_exact(each, orders) }
    }
  }

  // No item has a better reason than it's given with, or is left out for a worse item.
  claim every orders: List<List<Item>>, other: Recommendation {
    if @is_mined_from(orders)
        and is_exact(other, orders)
        and qualifies(other, @threshold(), cart, on_offer, least_share) {
      can_match(result, other) or is_full_of_better(result, limit, other)
    }
  } by {
    @knows_what_is_exact(orders, other)
  }

  request = Request { cart, in_cart: Set.of(cart), on_offer, least_share }

  // A reason's list is only cut short once every place is filled, and a few items may stand in for
  // thousands. So there are no more places than they can fill.
  places = on_offer.places_to_fill(limit, request.in_cart)
  if places == 0 { return [] }

  found = @contenders_for(request, places).finish()
  prove every other: Recommendation {
    if places < limit and may_be_offered(other, cart, on_offer) {
      can_match(found, other) or not is_full_of_better(found, places, other)
    }
  } by {
    has_room_for_all(found, on_offer.left_for(request.in_cart), other)
  }

  found
}

// All that's asked of a recommendation, apart from being exact and among the best.
spec fn qualifies(
  candidate: Recommendation,
  threshold: Int,
  cart: [Item],
  on_offer: OnOffer,
  least_share: Percent,
) -> Bool {
  is_reason_in(cart, candidate.reason)
    and may_be_offered(candidate, cart, on_offer)
    and min(candidate.count, candidate.base) >= threshold
    and meets_least_share(candidate, least_share)
}

spec fn may_be_offered(candidate: Recommendation, cart: [Item], on_offer: OnOffer) -> Bool {
  not cart.has(candidate.item)
    and on_offer.has(candidate.item)
    and if candidate.in_place_of is some(missing) {
      not cart.has(missing) and on_offer.stand_in_for(missing) == candidate.item
    }
}

spec fn is_reason_in(cart: [Item], reason: [Item]) -> Bool {
  (reason.size < 2 or (reason.size == 2 and reason[0] < reason[1]))
    and every item in reason { cart.has(item) }
}

type Request { cart: [Item], in_cart: Set<Item>, on_offer: read OnOffer, least_share: Percent }
  claim every item: Item { @in_cart.has(item) == @cart.has(item) }

// Makes a candidate of a suggestion's item, or of its stand-in if it has one.
fn Request.with_reason(self, added: Suggestion, reason: [Item], base: Int) -> Recommendation {
  require added.count >= 0, base > 0

  stand_in = @on_offer.stand_in_for(added.item)
  Recommendation {
    item: stand_in else added.item,
    reason: copy reason,
    count: added.count,
    base,
    in_place_of: stand_in.map(_ => added.item),
  }
}

// With this base, a candidate whose count is lower than the result is too poor to matter.
fn Request.least_count(self, base: Int, best: Contenders) -> u32 {
  proved require base > 0
  claim never panics
  claim every other: Recommendation {
    if other.base == base and other.count < result { @is_settled(best, other) }
  }

  for_least_share = count_at_share(@least_share, 100, base)
  last = best.last_place() else return for_least_share
  max(for_least_share, count_at_share(last.count, last.base, base))
}

// Offers a candidate if it qualifies. Returns false if it's too poor to matter, as any worse one
// is.
fn Index.consider(
  self,
  take candidate: Recommendation,
  request: Request,
  edit best: Contenders,
) -> Bool {
  proved require @are_sound(best, request) and @has_known_counts(candidate)
  proved require is_reason_in(request.cart, candidate.reason)
  proved require if candidate.in_place_of is some(missing) {
    request.on_offer.stand_in_for(missing) == candidate.item
  }

  claim never panics
  claim terminates
  claim @improves(old best, best, request) and request.is_settled(best, old candidate)
  claim result or request.is_too_poor(best, old candidate)

  if not has_share(candidate, request.least_share) or best.shut_out(candidate) {
    prove every other: Recommendation {
      request.is_settled(best, other) or not outranks(candidate, other)
    } by {
      is_an_order(candidate, other, other)
    }

    return false
  }

  is_in_cart = request.in_cart.has(candidate.item)
    or (candidate.in_place_of is some(missing) and request.in_cart.has(missing))
  if not is_in_cart and request.on_offer.has(candidate.item) { best.offer(candidate) }

  true
}
