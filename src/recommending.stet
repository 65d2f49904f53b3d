// Recommends items for any cart, from the counts and suggestions of its parts.
//
// For one reason, suggestions come in the same order as recommendations do. So only the top of each
// reason's list is read, down to the first that can't make the answer.
part of index

// A search is asked for a reason's suggestions again, this many times as many, until there are
// enough.
const first_batch = 32
const batch_growth = 4

// An item is counted with up to this many others in the cart. With more, it's quicker to look for
// them in its own suggestions.
const most_counted = 300

// A sieve passes over about this many items in the time that it takes to count one.
const skips_per_count = 16
const no_limit = 1 << 56

// Returns the `limit` best items that are on offer and aren't in the cart, each with its best
// reason. The highest share comes first, then the highest count, and then the lowest item number.
// Of an item's reasons, the best has the highest share, then the highest count, then the fewest
// items, and then the lowest item numbers. An item is left out if its best share is under
// `least_share`.
//
// An item that isn't on offer gives its place, reason and counts to its substitute, if that's on
// offer and isn't in the cart. A substitute that could have several places only has the best one.
pub fn Index.recommend(
  self,
  cart: [Item],
  limit: Size,
  on_offer: OnOffer = OnOffer.everything(),
  least_share: Percent = 0,
) -> List<Recommendation> {
  claim never panics
  claim terminates
  claim result.size <= limit and is_ranked(result)
  claim every each in result { not cart.has(each.item) and on_offer.has(each.item) }
  claim every each in result { qualifies(each, @threshold(), cart, on_offer, least_share) }
  claim every orders: List<List<Item>> {
    if @is_mined_from(orders) {
      every each in result { is_exact(each, orders) }
    }
  }

  // No item has a better reason than it's given with, or is left out for a worse item.
  claim every orders: List<List<Item>>, other: Recommendation {
    if @is_mined_from(orders)
        and is_exact(other, orders)
        and qualifies(other, @threshold(), cart, on_offer, least_share) {
      can_match(result, other) or is_full_of_better(result, limit, other)
    }
  } by {
    @knows_what_is_exact(orders, other)
  }

  request = Request { cart, in_cart: Set.of(cart), on_offer, least_share }

  // A reason's list is only cut short once every place is filled, and a few items may stand in for
  // thousands. So there are no more places than they can fill.
  places = on_offer.places_to_fill(limit, request.in_cart)
  if places == 0 { return [] }

  found = @contenders_for(request, places).finish()
  prove every other: Recommendation {
    if places < limit and may_be_offered(other, cart, on_offer) {
      can_match(found, other) or not is_full_of_better(found, places, other)
    }
  } by {
    has_room_for_all(found, on_offer.left_for(request.in_cart), other)
  }

  found
}

// All that's asked of a recommendation, apart from being exact and among the best.
spec fn qualifies(
  candidate: Recommendation,
  threshold: Int,
  cart: [Item],
  on_offer: OnOffer,
  least_share: Percent,
) -> Bool {
  is_reason_in(cart, candidate.reason)
    and may_be_offered(candidate, cart, on_offer)
    and min(candidate.count, candidate.base) >= threshold
    and meets_least_share(candidate, least_share)
}

spec fn may_be_offered(candidate: Recommendation, cart: [Item], on_offer: OnOffer) -> Bool {
  not cart.has(candidate.item)
    and on_offer.has(candidate.item)
    and if candidate.in_place_of is some(missing) {
      not cart.has(missing) and on_offer.stand_in_for(missing) == candidate.item
    }
}

spec fn is_reason_in(cart: [Item], reason: [Item]) -> Bool {
  (reason.size < 2 or (reason.size == 2 and reason[0] < reason[1]))
    and every item in reason { cart.has(item) }
}

type Request { cart: [Item], in_cart: Set<Item>, on_offer: read OnOffer, least_share: Percent }
  claim every item: Item { @in_cart.has(item) == @cart.has(item) }

// Goes through the cart's popular parts. The smaller ones come first, so that most of the many
// pairs have to beat a full list.
fn Index.contenders_for(self, request: Request, limit: Size) -> Contenders {
  proved require limit > 0
  claim never panics
  claim terminates
  claim result.limit == limit and @are_sound(result, request)
  claim every other: Recommendation {
    @is_dealt_with(other, request, result) or not is_reason_in(request.cart, other.reason)
  }

  var best = Contenders.new(limit)
  if @popular_count([]) is some(base) { @offer_for([], base, request, edit best) }

  singles = @counts_with([], in_order(request.cart))
  for at, single in singles {
    invariant best.limit == limit and @are_sound(best, request) and @is_done([], request, best)
    invariant every done in 0..at { @is_done([singles[done].item], request, best) }

    spec earlier = best
    @offer_for([single.item], single.count, request, edit best)
    proof @all_stay_done(request, earlier, best)
  }

  items = singles.map(single => single.item)
  for at, single in singles {
    invariant best.limit == limit and @are_sound(best, request) and @is_done([], request, best)
    invariant every item in items { @is_done([item], request, best) }
    invariant every done in 0..at {
      every later in done + 1..items.size { @is_done([items[done], items[later]], request, best) }
    }

    spec earlier = best
    @offer_for_pairs(single, items[at + 1..], request, edit best)
    proof @all_stay_done(request, earlier, best)
  }

  prove every other: Recommendation {
    @is_dealt_with(other, request, best) or not is_reason_in(request.cart, other.reason)
  } by {
    @popular_parts_are_enough(items, other, request, best)
  }

  best
}

fn in_order(cart: [Item]) -> List<Item> {
  claim never panics
  claim terminates
  claim are_rising_items(result) and every item: Item { result.has(item) == cart.has(item) }

  var items = cart.sorted()
  spec sorted = items
  items.dedup()
  prove every item in cart { sorted.has(item) and items.has(item) }
  items
}

fn Index.popular_count(self, items: [Item]) -> Int? {
  proved require items.size <= 3
  claim never panics
  claim terminates
  claim if result is some(count) {
    @has_count(items, count)
  } else {
    not @was_mined() or @known(items) == 0
  }

  found = @count(items)
  prove every orders: List<List<Item>> {
    if @is_mined_from(orders) {
      @known(items) == if found is :exactly(count) { count } else { 0 }
    }
  } by {
    @knows_the_orders(orders, items)
  }

  if found is :exactly(count) { count } else { none }
}

// Returns each of the items that's popular together with a reason, with the count of the two.
fn Index.counts_with(self, reason: [Item], items: [Item]) -> List<Suggestion> {
  proved require reason.size <= 2
  claim never panics
  claim terminates
  claim @have_known_counts(result, reason) and @leave_none_out(result, reason, items)
  claim every each in result { items.has(each.item) }
  claim if are_rising_items(items) { are_rising_items(result.map(each => each.item)) }

  var found = List<Suggestion>(), together = reason + [u32(0)]
  for at, item in items {
    invariant found.size <= at and every each in found { items[..at].has(each.item) }

    together[reason.size] = item
    if @popular_count(together) is some(count) { found.push(Suggestion { item, count }) }
  }

  found
}

// Returns the top of a reason's suggestions. Those whose count is under `least` may be left out.
fn Index.top_for(self, reason: [Item], limit: Size, least: u32) -> List<Suggestion> {
  proved require reason.size <= 2
  claim never panics
  claim terminates
  claim result.size <= limit and is_best_first(result) and @have_known_counts(result, reason)
  claim if @was_mined() {
    leave_out_none_better(result, limit, item => at_least(least, @known_with(reason, item)))
  }

  proof @stores_what_is_known(reason)
  @best_stored(reason, limit, least)
}

// `later` has the cart's popular items whose numbers are higher than the first's.
fn Index.offer_for_pairs(
  self,
  first: Suggestion,
  later: [Item],
  request: Request,
  edit best: Contenders,
) {
  proved require @are_sound(best, request) and @is_done([first.item], request, best)
  proved require request.cart.has(first.item) and @has_count([first.item], first.count)
  proved require every item in later { item > first.item and request.cart.has(item) }
  claim never panics
  claim terminates
  claim @improves(old best, best, request)
  claim every item in later { @is_done([first.item, item], request, best) }

  seconds = @partners_of(first.item, later, request)
  for at, second in seconds {
    invariant every done in 0..at { @is_done([first.item, seconds[done].item], request, best) }

    // If the first item never comes without the second, it's a better reason by itself.
    if second.count == first.count {
      proof @needless_pair_is_done(first.item, second.item, request, best)
      continue
    }

    // Most pairs in a standing order are in just the same orders, and the lowest is the best
    // reason.
    if at > 0 and @are_twins(first.item, seconds[at - 1], second) {
      proof @twin_is_done(first.item, seconds[at - 1].item, second.item, request, best)
      continue
    }

    @offer_for([first.item, second.item], second.count, request, edit best)
  }
}

// Whether an item is in the same orders with one partner as with another, whose number is higher.
fn Index.are_twins(self, item: Item, lower: Suggestion, higher: Suggestion) -> Bool {
  claim never panics
  claim terminates
  claim if result {
    lower.item < higher.item
      and lower.count == higher.count
      and @has_count([item, lower.item, higher.item], higher.count)
  }

  lower.item < higher.item
    and lower.count == higher.count
    and @popular_count([item, lower.item, higher.item]) == higher.count
}

// Returns the items of `later` that are popular together with `item`.
fn Index.partners_of(self, item: Item, later: [Item], request: Request) -> List<Suggestion> {
  proved require every other in later { other > item and request.cart.has(other) }
  claim never panics
  claim terminates
  claim @have_known_counts(result, [item])
  claim @leave_none_out(result, [item], later)
  claim every each in result { each.item > item and request.cart.has(each.item) }

  if later.size <= most_counted { return @counts_with([item], later) }

  all = @top_for([item], no_limit, 0)
  prove @leave_none_out(all, [item], later)
  all.filter(each => each.item > item and request.in_cart.has(each.item))
}

// Offers all that could be recommended for one reason, and could still be among the best.
fn Index.offer_for(self, reason: [Item], base: Int, request: Request, edit best: Contenders) {
  proved require @are_sound(best, request)
  proved require is_reason_in(request.cart, reason) and @has_count(reason, base)
  claim never panics
  claim terminates
  claim @improves(old best, best, request) and @is_done(reason, request, best)

  :shortcuts(shortcuts, long) =
    @guide else return @offer_by_search(reason, base, request, edit best)

  // A small promotion's items may be far down the list, so it's quicker to count each of them.
  list = shortcuts.list_for(@tree, @ranks, reason)
  if request.on_offer.few_items(max(list.size / skips_per_count, first_batch)) is some(items) {
    return @offer_each(reason, base, items, request, edit best)
  }

  proof @list_has_known_counts(reason, list)
  @offer_list(reason, base, list, :tree, request, edit best)

  spec after_tree = best
  @offer_long_sets(reason, base, long, request, edit best)
  proof @tree_and_long_sets_are_enough(reason, list, request, after_tree, best)
}

fn Index.offer_long_sets(
  self,
  reason: [Item],
  base: Int,
  long: LongSets,
  request: Request,
  edit best: Contenders,
) {
  proved require @are_sound(best, request)
  proved require is_reason_in(request.cart, reason) and @has_count(reason, base)
  claim never panics
  claim terminates
  claim @improves(old best, best, request)
  claim every set in long.all { @is_set_done(set, reason, request, best) }

  var from = 0
  loop {
    invariant every done in 0..from { @is_set_done(long.all[done], reason, request, best) }
    decreases long.all.size - from

    place = long.next_with(reason, from, request.least_count(base, best)) else return
    @offer_list(reason, base, long.additions_at(place), :long_set, request, edit best)
    from = place + 1
  }
}

// An item in a long set may have a higher count in the tree, or in another set.
type ListSource = tree | long_set

// Offers the top of a list of a reason's additions, which is best first.
fn Index.offer_list(
  self,
  reason: [Item],
  base: Int,
  list: [Addition],
  source: ListSource,
  request: Request,
  edit best: Contenders,
) {
  proved require @are_sound(best, request) and are_strictly_sorted(list)
  proved require is_reason_in(request.cart, reason) and @has_count(reason, base)
  proved require source is :long_set
    or every packed in list { @has_count(reason + [item_in(packed)], count_in(packed)) }

  claim never panics
  claim terminates
  claim @improves(old best, best, request) and @is_list_done(list, reason, request, best)

  spec before = best
  var sieve = Sieve.new(request.on_offer, request.in_cart, request.least_count(base, best))
  var from = 0
  loop {
    invariant 0 <= from <= list.size and @improves(before, best, request)
    invariant identical(sieve.on_offer, request.on_offer)
      and identical(sieve.in_cart, request.in_cart)
    invariant every done in 0..from {
      @is_dealt_with(request.for_entry(list[done], reason, base), request, best)
    }

    invariant every later in from..list.size {
      request.is_settled(best, request.for_entry(list[later], reason, base))
        or not sieve.passes_over(list[later])
    }

    decreases list.size - from

    at = sieve.next(list, from) else break
    each = suggestion_for(list[at])
    from = at + 1
    if source is :long_set and @popular_count(reason + [each.item]) != each.count { continue }

    is_good_enough = @consider(request.with_reason(each, reason, base), request, edit best)
    prove every later in from..list.size {
      request.is_settled(best, request.for_entry(list[later], reason, base))
        or (is_good_enough and not request.have_one_stand_in(list[at], list[later]))
    } by {
      request.later_entry_is_worse(list[at], list[later], reason, base, best)
    }

    if not is_good_enough { break }
    sieve.note(each.item)
  }

  proof @entries_are_enough(list, reason, base, request, best)
}

// An index that's searched has no lists to read.
fn Index.offer_by_search(self, reason: [Item], base: Int, request: Request, edit best: Contenders) {
  proved require @are_sound(best, request)
  proved require is_reason_in(request.cart, reason) and @has_count(reason, base)
  claim never panics
  claim terminates
  claim @improves(old best, best, request) and @is_done(reason, request, best)

  var batch = first_batch
  loop {
    decreases no_limit - batch

    if request.on_offer.few_items(batch) is some(items) {
      return @offer_each(reason, base, items, request, edit best)
    }

    if @offer_top(reason, base, batch, request, edit best) { return }
    batch *= batch_growth
  }
}

// `items` are all that's on offer or has a stand-in.
fn Index.offer_each(
  self,
  reason: [Item],
  base: Int,
  items: [Item],
  request: Request,
  edit best: Contenders,
) {
  proved require @are_sound(best, request)
  proved require is_reason_in(request.cart, reason) and @has_count(reason, base)
  proved require every item: Item {
    items.has(item)
      == (request.on_offer.has(item) or request.on_offer.stand_in_for(item) is not none)
  }

  claim never panics
  claim terminates
  claim @improves(old best, best, request) and @is_done(reason, request, best)

  found = @counts_with(reason, items)
  for at, each in found {
    invariant every done in 0..at {
      request.is_settled(best, request.with_reason(found[done], reason, base))
    }

    _ = @consider(request.with_reason(each, reason, base), request, edit best)
  }
}

// Returns false if there may be more worth offering after this batch.
fn Index.offer_top(
  self,
  reason: [Item],
  base: Int,
  batch: Size,
  request: Request,
  edit best: Contenders,
) -> Bool {
  proved require @are_sound(best, request)
  proved require is_reason_in(request.cart, reason) and @has_count(reason, base)
  claim never panics
  claim terminates
  claim @improves(old best, best, request)
  claim if result { @is_done(reason, request, best) } else { batch <= 1 << 48 }

  spec before = best
  least = request.least_count(base, best)
  top = @top_for(reason, batch, least)
  for at, each in top {
    invariant @improves(before, best, request)
    invariant every done in 0..at {
      request.is_settled(best, request.with_reason(top[done], reason, base))
    }

    if not @consider(request.with_reason(each, reason, base), request, edit best) {
      prove every other: Recommendation {
        other.reason != reason or @is_dealt_with(other, request, best)
      } by {
        // All that's further down this list is worse than the one that was too poor.
        too_poor = request.with_reason(each, reason, base)
        same_base_ranks_by_count(too_poor, other)
        if other.reason == reason
            and @was_mined()
            and @has_known_counts(other)
            and may_be_offered(other, request.cart, request.on_offer) {
          added = Suggestion { item: other.counted_item(), count: other.count }
          prove other == request.with_reason(added, reason, base)
          prove added.count == @known_with(reason, added.item)
          prove added.count < least or top[..at + 1].has(added) or outranks(too_poor, other)
        }
      }

      return true
    }
  }

  // A batch that isn't full has all that's good enough. This is spelled out to steady the proof.
  prove every other: Recommendation {
    top.size == batch or other.reason != reason or @is_dealt_with(other, request, best)
  } by {
    if top.size < batch
        and other.reason == reason
        and @was_mined()
        and @has_known_counts(other)
        and may_be_offered(other, request.cart, request.on_offer) {
      added = Suggestion { item: other.counted_item(), count: other.count }
      prove other == request.with_reason(added, reason, base)
      prove added.count == @known_with(reason, added.item)
      prove added.count < least or top.has(added)
    }
  }

  top.size < batch
}

// Makes a candidate of a suggestion's item, or of its stand-in if it has one.
fn Request.with_reason(self, added: Suggestion, reason: [Item], base: Int) -> Recommendation {
  require added.count >= 0, base > 0

  stand_in = @on_offer.stand_in_for(added.item)
  Recommendation {
    item: stand_in else added.item,
    reason: copy reason,
    count: added.count,
    base,
    in_place_of: stand_in.map(_ => added.item),
  }
}

// With this base, a candidate whose count is lower than the result is too poor to matter.
fn Request.least_count(self, base: Int, best: Contenders) -> u32 {
  proved require base > 0
  claim never panics
  claim every other: Recommendation {
    if other.base == base and other.count < result { @is_settled(best, other) }
  }

  for_least_share = count_at_share(@least_share, 100, base)
  last = best.last_place() else return for_least_share
  max(for_least_share, count_at_share(last.count, last.base, base))
}

// Offers a candidate if it qualifies. Returns false if it's too poor to matter, as any worse one
// is.
fn Index.consider(
  self,
  take candidate: Recommendation,
  request: Request,
  edit best: Contenders,
) -> Bool {
  proved require @are_sound(best, request) and @has_known_counts(candidate)
  proved require is_reason_in(request.cart, candidate.reason)
  proved require if candidate.in_place_of is some(missing) {
    request.on_offer.stand_in_for(missing) == candidate.item
  }

  claim never panics
  claim terminates
  claim @improves(old best, best, request) and request.is_settled(best, old candidate)
  claim result or every other: Recommendation {
    request.is_settled(best, other) or not outranks(old candidate, other)
  }

  if not has_share(candidate, request.least_share) or best.shut_out(candidate) {
    prove every other: Recommendation {
      request.is_settled(best, other) or not outranks(candidate, other)
    } by {
      is_an_order(candidate, other, other)
    }

    return false
  }

  is_in_cart = request.in_cart.has(candidate.item)
    or (candidate.in_place_of is some(missing) and request.in_cart.has(missing))
  if not is_in_cart and request.on_offer.has(candidate.item) { best.offer(candidate) }

  true
}
