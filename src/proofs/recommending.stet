// Shows that going through a cart's popular parts offers all that qualifies, and nothing else.
part of index

spec fn Index.was_mined(self) -> Bool {
  opaque

  any orders: List<List<Item>> { @is_mined_from(orders) }
}

// The count that the index stores for a reason, with or without an item, or 0 if it has none.
spec fn Index.known(self, items: [Item]) -> Int {
  opaque

  if items.size > 3 { return 0 }
  if items.size == 0 { return at_least(@threshold(), @order_count) }

  path = path_for(@ranks, items) else return 0
  match @guide {
    :shortcuts(shortcuts, _) => count_for(@tree, shortcuts.links, path)
    :signposts(_) => highest_count(@tree, path)
  }
}

spec fn Index.known_with(self, reason: [Item], item: Item) -> Int {
  if reason.has(item) { 0 } else { @known(reason + [item]) }
}

// A forged index may give different counts for the same items, but none is under the threshold.
spec fn Index.has_count(self, items: [Item], count: Int) -> Bool {
  count >= @threshold() and (count == @known(items) or not @was_mined())
}

spec fn Index.has_known_counts(self, candidate: Recommendation) -> Bool {
  @has_count(candidate.reason, candidate.base)
    and @has_count(candidate.reason + [candidate.counted_item()], candidate.count)
}

spec fn Index.have_known_counts(self, additions: [Suggestion], reason: [Item]) -> Bool {
  every each in additions { @has_count(reason + [each.item], each.count) }
}

spec fn Index.leave_none_out(self, additions: [Suggestion], reason: [Item], items: [Item]) -> Bool {
  every item in items {
    not @was_mined()
      or @known(reason + [item]) < @threshold()
      or any each in additions { each.item == item }
  }
}

spec fn is_rising(items: [Item]) -> Bool {
  every later in 0..items.size {
    every earlier in 0..later { items[earlier] < items[later] }
  }
}

spec fn Index.are_sound(self, best: Contenders, request: Request) -> Bool {
  opaque

  every each: Recommendation {
    if best.has(each) {
      @has_known_counts(each)
        and qualifies(each, @threshold(), request.cart, request.on_offer, request.least_share)
    }
  }
}

spec fn grows(before: Contenders, after: Contenders) -> Bool {
  every candidate: Recommendation { after.covers(candidate) or not before.covers(candidate) }
}

spec fn Index.improves(self, before: Contenders, after: Contenders, request: Request) -> Bool {
  @are_sound(after, request) and after.limit == before.limit and grows(before, after)
}

// Nothing more has to be done about a candidate.
spec fn Request.is_settled(self, best: Contenders, candidate: Recommendation) -> Bool {
  best.covers(candidate)
    or not may_be_offered(candidate, @cart, @on_offer)
    or not reaches(candidate, @least_share)
}

// The same, unless its counts are false, or the index was forged.
spec fn Index.is_dealt_with(
  self,
  candidate: Recommendation,
  request: Request,
  best: Contenders,
) -> Bool {
  request.is_settled(best, candidate) or not @was_mined() or not @has_known_counts(candidate)
}

spec fn Index.is_done(self, reason: [Item], request: Request, best: Contenders) -> Bool {
  opaque

  every candidate: Recommendation {
    candidate.reason != reason or @is_dealt_with(candidate, request, best)
  }
}

proof fn Index.all_stay_done(self, request: Request, before: Contenders, after: Contenders) {
  require grows(before, after)
  claim @is_done([], request, after) or not @is_done([], request, before)
  claim every item: Item {
    @is_done([item], request, after) or not @is_done([item], request, before)
  }

  claim every low: Item, high: Item {
    @is_done([low, high], request, after) or not @is_done([low, high], request, before)
  }
}

proof fn Index.knows_the_orders(self, orders: [List<Item>], items: [Item]) {
  require @is_mined_from(orders), items.size <= 3
  claim @known(items) == popular_count(orders, @threshold(), items)

  @has_its_path(items)
  @knows_the_count(orders, items)
}

proof fn Index.knows_what_is_exact(self, orders: [List<Item>], candidate: Recommendation) {
  require @is_mined_from(orders), candidate.reason.size <= 2
  require min(candidate.count, candidate.base) >= @threshold()
  claim @has_known_counts(candidate) == is_exact(candidate, orders) or not @was_mined()

  @knows_the_orders(orders, candidate.reason)
}

proof fn Index.stores_what_is_known(self, reason: [Item]) {
  require reason.size <= 2
  claim every item: Item {
    @stored_with(reason, item) == 0 or @stored_with(reason, item) >= @threshold()
  }

  claim if @was_mined() {
    @has_consistent_counts()
      and every item: Item { @stored_with(reason, item) == @known_with(reason, item) }
  }

  prove every orders: List<List<Item>> {
    if @is_mined_from(orders) {
      @has_consistent_counts()
        and every item: Item { @stored_with(reason, item) == @known_with(reason, item) }
    }
  } by {
    @mined_counts_are_consistent(orders)
    prove every item: Item { @stored_with(reason, item) == @known_with(reason, item) } by {
      @knows_the_addition(orders, reason, item)
      @knows_the_orders(orders, reason + [item])
    }
  }
}

proof fn Index.part_is_known(self, part: [Item], whole: [Item]) {
  require part.size <= 3, whole.size <= 3, every item in part { whole.has(item) }
  claim if @was_mined() { @known(part) >= @known(whole) }

  prove every orders: List<List<Item>> {
    if @is_mined_from(orders) { @known(part) >= @known(whole) }
  } by {
    @knows_the_orders(orders, part)
    more_items_fewer_orders(orders, part, whole)
  }
}

// The first item alone has the same base as the pair, and no lower a count with any other item.
proof fn Index.needless_pair_is_done(
  self,
  first: Item,
  second: Item,
  request: Request,
  best: Contenders,
) {
  require @is_done([first], request, best)
  require if @was_mined() { @known([first]) == @known([first, second]) }
  claim @is_done([first, second], request, best)

  prove every pair: Recommendation {
    if pair.reason == [first, second] and @was_mined() and @has_known_counts(pair) {
      request.is_settled(best, pair)
    }
  } by {
    counted = pair.counted_item()
    @part_is_known([first] + [counted], pair.reason + [counted])
    single = Recommendation { ..pair, reason: [first], count: @known([first] + [counted]) }
    prove @has_known_counts(single) and request.is_settled(best, single)
    if best.covers(single) { best.covers_worse_reasons(single, pair) }
  }
}

// `items` are the cart's popular ones.
proof fn Index.popular_parts_are_enough(
  self,
  items: [Item],
  candidate: Recommendation,
  request: Request,
  best: Contenders,
) {
  require is_rising(items),
    every item in request.cart {
      not @was_mined() or @known([item]) < @threshold() or items.has(item)
    }

  require @is_done([], request, best), every item in items { @is_done([item], request, best) }
  require every first in 0..items.size {
    every later in first + 1..items.size { @is_done([items[first], items[later]], request, best) }
  }

  claim @is_dealt_with(candidate, request, best) or not is_reason_in(request.cart, candidate.reason)

  reason = candidate.reason
  if @was_mined() and @has_known_counts(candidate) and is_reason_in(request.cart, reason) {
    prove every item in reason { items.has(item) } by { @part_is_known([item], reason) }
    prove reason == [] or reason == [reason[0]] or reason == [reason[0], reason[1]]
  }
}
