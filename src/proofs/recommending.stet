// Shows that going through a cart's popular parts offers all that qualifies, and nothing else.
part of index

spec fn Index.was_mined(self) -> Bool {
  opaque

  any orders: List<List<Item>> { @is_mined_from(orders) }
}

// The count that the index stores for a reason, with or without an item, or 0 if it has none.
spec fn Index.known(self, items: [Item]) -> Int {
  opaque

  if items.size > 3 { return 0 }
  if items.size == 0 { return at_least(@threshold(), @order_count) }

  path = path_for(@ranks, items) else return @long_count(items)
  max(@tree_count(path), @long_count(items))
}

spec fn Index.known_with(self, reason: [Item], item: Item) -> Int {
  if reason.has(item) { 0 } else { @known(reason + [item]) }
}

// A forged index may give different counts for the same items, but none is under the threshold.
spec fn Index.has_count(self, items: [Item], count: Int) -> Bool {
  count >= @threshold() and (count == @known(items) or not @was_mined())
}

spec fn Index.has_known_counts(self, candidate: Recommendation) -> Bool {
  @has_count(candidate.reason, candidate.base)
    and @has_count(candidate.reason + [candidate.counted_item()], candidate.count)
}

spec fn Index.have_known_counts(self, additions: [Suggestion], reason: [Item]) -> Bool {
  every each in additions { @has_count(reason + [each.item], each.count) }
}

spec fn Index.leave_none_out(self, additions: [Suggestion], reason: [Item], items: [Item]) -> Bool {
  every item in items {
    not @was_mined()
      or @known(reason + [item]) < @threshold()
      or any each in additions { each.item == item }
  }
}

spec fn are_rising_items(items: [Item]) -> Bool {
  every later in 0..items.size {
    every earlier in 0..later { items[earlier] < items[later] }
  }
}

spec fn Index.are_sound(self, best: Contenders, request: Request) -> Bool {
  opaque

  every each: Recommendation {
    if best.has(each) {
      @has_known_counts(each)
        and qualifies(each, @threshold(), request.cart, request.on_offer, request.least_share)
    }
  }
}

spec fn grows(before: Contenders, after: Contenders) -> Bool {
  every candidate: Recommendation { after.covers(candidate) or not before.covers(candidate) }
}

spec fn Index.improves(self, before: Contenders, after: Contenders, request: Request) -> Bool {
  @are_sound(after, request) and after.limit == before.limit and grows(before, after)
}

// Nothing more has to be done about a candidate.
spec fn Request.is_settled(self, best: Contenders, candidate: Recommendation) -> Bool {
  best.covers(candidate)
    or not may_be_offered(candidate, @cart, @on_offer)
    or not meets_least_share(candidate, @least_share)
}

// The same, unless its counts are false, or the index was forged.
spec fn Index.is_dealt_with(
  self,
  candidate: Recommendation,
  request: Request,
  best: Contenders,
) -> Bool {
  request.is_settled(best, candidate) or not @was_mined() or not @has_known_counts(candidate)
}

spec fn Index.is_done(self, reason: [Item], request: Request, best: Contenders) -> Bool {
  opaque

  every candidate: Recommendation {
    candidate.reason != reason or @is_dealt_with(candidate, request, best)
  }
}

// The same, for the candidates that have an item and its count from a list.
spec fn Index.is_list_done(
  self,
  list: [Addition],
  reason: [Item],
  request: Request,
  best: Contenders,
) -> Bool {
  every candidate: Recommendation {
    candidate.reason != reason
      or @is_dealt_with(candidate, request, best)
      or not any packed in list {
        item_in(packed) == candidate.counted_item() and count_in(packed) == candidate.count
      }
  }
}

// The same, from a long set.
spec fn Index.is_set_done(
  self,
  set: LongSet,
  reason: [Item],
  request: Request,
  best: Contenders,
) -> Bool {
  not set.contains(reason) or every candidate: Recommendation {
    candidate.reason != reason
      or @is_dealt_with(candidate, request, best)
      or not (set.items.has(candidate.counted_item()) and set.count == candidate.count)
  }
}

// Nothing has to be done about any candidate that's worse than this one.
spec fn Request.is_too_poor(self, best: Contenders, candidate: Recommendation) -> Bool {
  every other: Recommendation { @is_settled(best, other) or not outranks(candidate, other) }
}

spec fn Request.for_entry(self, packed: Addition, reason: [Item], base: Int) -> Recommendation {
  require base > 0, reason.size <= 2

  @with_reason(suggestion_for(packed), reason, base)
}

spec fn Request.have_one_stand_in(self, first: Addition, later: Addition) -> Bool {
  @on_offer.stand_in_for(item_in(first)) is some(stand_in)
    and @on_offer.offered_for(item_in(later)) == stand_in
}

proof fn Request.later_entry_is_worse(
  self,
  first: Addition,
  later: Addition,
  reason: [Item],
  base: Int,
  best: Contenders,
) {
  require first < later, base > 0, reason.size <= 2, not @cart.has(item_in(first))

  spec better = @for_entry(first, reason, base)
  spec worse = @for_entry(later, reason, base)
  claim outranks(better, worse)
  claim if @have_one_stand_in(first, later) and @is_settled(best, better) {
    @is_settled(best, worse)
  }

  if @have_one_stand_in(first, later) and best.covers(better) {
    best.covers_worse_reasons(better, worse)
  }
}

// A candidate that may be offered, and has the right counts, is the one that its entry makes.
proof fn Index.entries_are_enough(
  self,
  list: [Addition],
  reason: [Item],
  base: Int,
  request: Request,
  best: Contenders,
) {
  require @has_count(reason, base), reason.size <= 2
  require every packed in list {
    @is_dealt_with(request.for_entry(packed, reason, base), request, best)
  }

  claim @is_list_done(list, reason, request, best)
}

// The first `end` of a search's batch are enough if they're all of a batch that isn't full, or if
// the last of them was too poor to matter.
proof fn Index.top_is_enough(
  self,
  top: [Suggestion],
  end: Int,
  batch: Int,
  least: Int,
  reason: [Item],
  base: Int,
  request: Request,
  best: Contenders,
) {
  require is_reason_in(request.cart, reason), @has_count(reason, base), 0 <= end <= top.size
  require is_best_first(top), @have_known_counts(top, reason)
  require if @was_mined() {
    leave_out_none_better(top, batch, item => at_least(least, @known_with(reason, item)))
  }

  require every other: Recommendation {
    if other.base == base and other.count < least { request.is_settled(best, other) }
  }

  require every done in 0..end {
    request.is_settled(best, request.with_reason(top[done], reason, base))
  }

  require end == top.size < batch
    or (end > 0 and request.is_too_poor(best, request.with_reason(top[end - 1], reason, base)))
  claim @is_done(reason, request, best)

  // This is spelled out to steady the proof, which otherwise takes a long search.
  prove every other: Recommendation {
    other.reason != reason or @is_dealt_with(other, request, best)
  } by {
    if other.reason == reason
        and @was_mined()
        and @has_known_counts(other)
        and may_be_offered(other, request.cart, request.on_offer) {
      added = Suggestion { item: other.counted_item(), count: other.count }
      prove added.count == @known_with(reason, added.item)
      if added.count >= least and not top[..end].has(added) {
        same_base_ranks_by_count(request.with_reason(top[end - 1], reason, base), other)
      }
    }
  }
}

spec fn Index.is_list_for(self, reason: [Item], list: [Addition]) -> Bool {
  :shortcuts(shortcuts, _) = @guide else return false
  path = path_for(@ranks, reason) else return list.size == 0
  are_additions(list, @tree, shortcuts.links, @ranks, path)
    or (list.size == 0 and not @has_consistent_counts())
}

proof fn Index.list_has_known_counts(self, reason: [Item], list: [Addition]) {
  require reason.size <= 2, @is_list_for(reason, list)
  claim addition.are_strictly_sorted(list)
  claim every packed in list { @has_count(reason + [item_in(packed)], count_in(packed)) }
  claim if @has_consistent_counts() {
    every item: Item {
      @tree_with(reason, item) == 0 or any packed in list {
        item_in(packed) == item and count_in(packed) == @tree_with(reason, item)
      }
    }
  }

  @stores_what_is_known(reason)
}

proof fn Index.tree_and_long_sets_are_enough(
  self,
  reason: [Item],
  list: [Addition],
  request: Request,
  earlier: Contenders,
  best: Contenders,
) {
  require is_reason_in(request.cart, reason), @is_list_for(reason, list)
  require @is_list_done(list, reason, request, earlier), grows(earlier, best)
  require @guide is :shortcuts(_, long)
    and every set in long.all { @is_set_done(set, reason, request, best) }
  claim @is_done(reason, request, best)

  @stores_what_is_known(reason)
  @list_has_known_counts(reason, list)
  prove every candidate: Recommendation {
    candidate.reason != reason or @is_dealt_with(candidate, request, best)
  } by {
    item = candidate.counted_item()
    if candidate.reason == reason
        and @was_mined()
        and @has_known_counts(candidate)
        and may_be_offered(candidate, request.cart, request.on_offer) {
      prove candidate.count == @stored_with(reason, item)
      if candidate.count == @tree_with(reason, item) {
        prove @is_dealt_with(candidate, request, earlier)
      } else {
        prove candidate.count == @long_count(reason + [item])
      }
    }
  }
}

proof fn Index.all_stay_done(self, request: Request, before: Contenders, after: Contenders) {
  require grows(before, after)
  claim @is_done([], request, after) or not @is_done([], request, before)
  claim every item: Item {
    @is_done([item], request, after) or not @is_done([item], request, before)
  }

  claim every low: Item, high: Item {
    @is_done([low, high], request, after) or not @is_done([low, high], request, before)
  }
}

proof fn Index.knows_the_orders(self, orders: [List<Item>], items: [Item]) {
  require @is_mined_from(orders), items.size <= 3
  claim @known(items) == popular_count(orders, @threshold(), items)

  @has_its_path(items)
  @knows_the_count(orders, items)
}

proof fn Index.knows_what_is_exact(self, orders: [List<Item>], candidate: Recommendation) {
  require @is_mined_from(orders), candidate.reason.size <= 2
  require min(candidate.count, candidate.base) >= @threshold()
  claim @has_known_counts(candidate) == is_exact(candidate, orders) or not @was_mined()

  @knows_the_orders(orders, candidate.reason)
}

spec fn Index.stores_the_known_count(self, reason: [Item], item: Item) -> Bool {
  @stored_with(reason, item) == @known_with(reason, item)
    and (@tree_with(reason, item) == 0 or @tree_with(reason, item) == @known_with(reason, item))
}

proof fn Index.stores_what_is_known(self, reason: [Item]) {
  require reason.size <= 2
  claim if @was_mined() {
    @has_consistent_counts() and every item: Item { @stores_the_known_count(reason, item) }
  }

  prove every orders: List<List<Item>> {
    if @is_mined_from(orders) {
      @has_consistent_counts() and every item: Item { @stores_the_known_count(reason, item) }
    }
  } by {
    prove every item: Item { @stores_the_known_count(reason, item) } by {
      @knows_the_addition(orders, reason, item)
      @knows_the_orders(orders, reason + [item])
    }
  }
}

proof fn Index.part_is_known(self, part: [Item], whole: [Item]) {
  require part.size <= 3, whole.size <= 3, every item in part { whole.has(item) }
  claim if @was_mined() { @known(part) >= @known(whole) }

  prove every orders: List<List<Item>> {
    if @is_mined_from(orders) { @known(part) >= @known(whole) }
  } by {
    @knows_the_orders(orders, part)
    more_items_fewer_orders(orders, part, whole)
  }
}

// The first item alone has the same base as the pair, and no lower a count with any other item.
proof fn Index.needless_pair_is_done(
  self,
  first: Item,
  second: Item,
  request: Request,
  best: Contenders,
) {
  require @is_done([first], request, best)
  require if @was_mined() { @known([first]) == @known([first, second]) }
  claim @is_done([first, second], request, best)

  prove every pair: Recommendation {
    if pair.reason == [first, second] and @was_mined() and @has_known_counts(pair) {
      request.is_settled(best, pair)
    }
  } by {
    counted = pair.counted_item()
    @part_is_known([first] + [counted], pair.reason + [counted])
    single = Recommendation { ..pair, reason: [first], count: @known([first] + [counted]) }
    prove @has_known_counts(single) and request.is_settled(best, single)
    if best.covers(single) { best.covers_worse_reasons(single, pair) }
  }
}

// Two pairs that are in the same orders have the same counts, and the lower one wins the tie.
proof fn Index.twin_is_done(
  self,
  first: Item,
  lower: Item,
  higher: Item,
  request: Request,
  best: Contenders,
) {
  require lower < higher, @is_done([first, lower], request, best)
  require if @was_mined() {
    @known([first, lower]) == @known([first, higher]) == @known([first, lower, higher])
  }

  claim @is_done([first, higher], request, best)

  prove every pair: Recommendation {
    if pair.reason == [first, higher] and @was_mined() and @has_known_counts(pair) {
      request.is_settled(best, pair)
    }
  } by {
    counted = pair.counted_item()
    @twins_have_one_count(first, lower, higher, counted)
    twin = Recommendation { ..pair, reason: [first, lower] }
    prove @has_known_counts(twin) and request.is_settled(best, twin)
    if best.covers(twin) { best.covers_worse_reasons(twin, pair) }
  }
}

proof fn Index.twins_have_one_count(self, first: Item, one: Item, other: Item, added: Item) {
  spec all = [first, one, other]

  require @was_mined(), @known(all) > 0
  require @known([first, one]) == @known([first, other]) == @known(all)

  claim @known([first, one] + [added]) == @known([first, other] + [added])

  prove every orders: List<List<Item>> {
    if @is_mined_from(orders) {
      @known([first, one] + [added]) == @known([first, other] + [added])
    }
  } by {
    @knows_the_orders(orders, all)
    @twin_has_all_of_the_orders(orders, [first, one], all, added)
    @twin_has_all_of_the_orders(orders, [first, other], all, added)
  }
}

proof fn Index.twin_has_all_of_the_orders(
  self,
  orders: [List<Item>],
  pair: [Item],
  all: [Item],
  added: Item,
) {
  require @is_mined_from(orders), pair.size == 2, every item in pair { all.has(item) }
  require 0 < @known(pair) == orders_with(orders, all)
  claim @known(pair + [added]) == popular_count(orders, @threshold(), all + [added])

  @knows_the_orders(orders, pair)
  @knows_the_orders(orders, pair + [added])
  loses_no_more(orders, pair, all, pair + [added], all + [added])
  more_items_fewer_orders(orders, pair + [added], all + [added])
}

// `items` are the cart's popular ones.
proof fn Index.popular_parts_are_enough(
  self,
  items: [Item],
  candidate: Recommendation,
  request: Request,
  best: Contenders,
) {
  require are_rising_items(items),
    every item in request.cart {
      not @was_mined() or @known([item]) < @threshold() or items.has(item)
    }

  require @is_done([], request, best), every item in items { @is_done([item], request, best) }
  require every first in 0..items.size {
    every later in first + 1..items.size { @is_done([items[first], items[later]], request, best) }
  }

  claim @is_dealt_with(candidate, request, best) or not is_reason_in(request.cart, candidate.reason)

  reason = candidate.reason
  if @was_mined() and @has_known_counts(candidate) and is_reason_in(request.cart, reason) {
    prove every item in reason { items.has(item) } by { @part_is_known([item], reason) }
    prove reason == [] or reason == [reason[0]] or reason == [reason[0], reason[1]]
  }
}
