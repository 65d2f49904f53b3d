// Finds what one reason could recommend, by reading its lists, by a search, or by counting.
//
// For one reason, suggestions come in the same order as recommendations do. So only the top of its
// additions is read, down to the first that can't make the answer.
part of index

// A promotion of up to this many items is always counted.
const small_promotion = 32

// A search is asked for a reason's suggestions again, this many times as many, until there are
// enough.
const first_batch = 32
const batch_growth = 4

// A sieve passes over about this many items in the time that it takes to count one.
const skips_per_count = 16

// Offers all that could be recommended for one reason, and could still be among the best.
fn Index.try_reason(self, reason: [Item], base: Int, request: Request, edit best: Contenders) {
  proved require @are_sound(best, request)
  proved require is_reason_in(request.cart, reason) and @has_count(reason, base)
  claim never panics
  claim terminates
  claim @improves(old best, best, request) and @is_done(reason, request, best)

  // A promotion's items may be far down the reason's additions. So those are only read for as long
  // as it would take to count each item.
  promotion = request.on_offer.promoted_items()
  budget = promotion?.size else no_limit
  if budget > small_promotion and @read_additions(reason, base, budget, request, edit best) {
    return
  }

  if promotion is some(items) { @count_each(reason, base, items, request, edit best) }
}

// Reads the tree's list and the long sets', or else searches. Returns false if it gives up, because
// that may take as long as `budget` counts would.
fn Index.read_additions(
  self,
  reason: [Item],
  base: Int,
  budget: Size,
  request: Request,
  edit best: Contenders,
) -> Bool {
  proved require @are_sound(best, request)
  proved require is_reason_in(request.cart, reason) and @has_count(reason, base)
  claim never panics
  claim terminates
  claim @improves(old best, best, request)
  claim if result { @is_done(reason, request, best) } else { budget < no_limit }

  :shortcuts(shortcuts, long) =
    @guide else return @search_in_batches(reason, base, budget, request, edit best)

  list = shortcuts.list_for(@tree, @ranks, reason)
  if list.size / skips_per_count >= budget { return false }

  proof @list_has_known_counts(reason, list)
  @read_list(reason, base, list, :tree, request, edit best)

  spec after_tree = best
  @read_long_sets(reason, base, long, request, edit best)
  proof @tree_and_long_sets_are_enough(reason, list, request, after_tree, best)
  true
}

fn Index.read_long_sets(
  self,
  reason: [Item],
  base: Int,
  long: LongSets,
  request: Request,
  edit best: Contenders,
) {
  proved require @are_sound(best, request)
  proved require is_reason_in(request.cart, reason) and @has_count(reason, base)
  claim never panics
  claim terminates
  claim @improves(old best, best, request)
  claim every set in long.all { @is_set_done(set, reason, request, best) }

  var from = 0
  loop {
    invariant every done in 0..from { @is_set_done(long.all[done], reason, request, best) }
    decreases long.all.size - from

    place = long.next_with(reason, from, request.least_count(base, best)) else return
    @read_list(reason, base, long.additions_at(place), :long_set, request, edit best)
    from = place + 1
  }
}

// An item in a long set may have a higher count in the tree, or in another set.
type ListSource = tree | long_set

// Offers the top of a list of a reason's additions, which is best first.
fn Index.read_list(
  self,
  reason: [Item],
  base: Int,
  list: [Addition],
  source: ListSource,
  request: Request,
  edit best: Contenders,
) {
  proved require @are_sound(best, request) and are_strictly_sorted(list)
  proved require is_reason_in(request.cart, reason) and @has_count(reason, base)
  proved require source is :long_set
    or every packed in list { @has_count(reason + [item_in(packed)], count_in(packed)) }

  claim never panics
  claim terminates
  claim @improves(old best, best, request) and @is_list_done(list, reason, request, best)

  spec before = best
  var sieve = Sieve.new(request.on_offer, request.in_cart, request.least_count(base, best))
  var from = 0
  loop {
    invariant 0 <= from <= list.size and @improves(before, best, request)
    invariant identical(sieve.on_offer, request.on_offer)
      and identical(sieve.in_cart, request.in_cart)
    invariant every done in 0..from {
      @is_dealt_with(request.for_entry(list[done], reason, base), request, best)
    }

    invariant every later in from..list.size {
      request.is_settled(best, request.for_entry(list[later], reason, base))
        or not sieve.passes_over(list[later])
    }

    decreases list.size - from

    at = sieve.next(list, from) else break
    each = suggestion_for(list[at])
    from = at + 1
    if source is :long_set and @popular_count(reason + [each.item]) != each.count { continue }

    is_good_enough = @consider(request.with_reason(each, reason, base), request, edit best)
    prove every later in from..list.size {
      request.is_settled(best, request.for_entry(list[later], reason, base))
        or (is_good_enough and not request.have_one_stand_in(list[at], list[later]))
    } by {
      request.later_entry_is_worse(list[at], list[later], reason, base, best)
    }

    if not is_good_enough { break }
    sieve.note(each.item)
  }

  proof @entries_are_enough(list, reason, base, request, best)
}

// An index that's searched has no lists to read. Returns false if it would take a batch of `budget`
// or more to finish.
fn Index.search_in_batches(
  self,
  reason: [Item],
  base: Int,
  budget: Size,
  request: Request,
  edit best: Contenders,
) -> Bool {
  proved require @are_sound(best, request)
  proved require is_reason_in(request.cart, reason) and @has_count(reason, base)
  claim never panics
  claim terminates
  claim @improves(old best, best, request)
  claim if result { @is_done(reason, request, best) } else { budget < no_limit }

  var batch = first_batch
  while batch < budget {
    invariant 0 < batch < no_limit
    decreases no_limit - batch

    if @search_batch(reason, base, batch, request, edit best) { return true }
    batch *= batch_growth
  }

  false
}

// Searches for the top `batch` additions. Returns false if there may be more that are worth
// offering.
fn Index.search_batch(
  self,
  reason: [Item],
  base: Int,
  batch: Size,
  request: Request,
  edit best: Contenders,
) -> Bool {
  proved require @are_sound(best, request)
  proved require is_reason_in(request.cart, reason) and @has_count(reason, base)
  claim never panics
  claim terminates
  claim @improves(old best, best, request)
  claim if result { @is_done(reason, request, best) } else { batch <= 1 << 48 }

  spec before = best
  least = request.least_count(base, best)
  top = @top_for(reason, batch, least)
  for at, each in top {
    invariant @improves(before, best, request)
    invariant every done in 0..at {
      request.is_settled(best, request.with_reason(top[done], reason, base))
    }

    if not @consider(request.with_reason(each, reason, base), request, edit best) {
      proof @top_is_enough(top, at + 1, batch, least, reason, base, request, best)
      return true
    }
  }

  proof if top.size < batch {
    @top_is_enough(top, top.size, batch, least, reason, base, request, best)
  }

  top.size < batch
}

// Counts each of a promotion's items with the reason. They're all that's on offer or has a
// stand-in.
fn Index.count_each(
  self,
  reason: [Item],
  base: Int,
  items: [Item],
  request: Request,
  edit best: Contenders,
) {
  proved require @are_sound(best, request)
  proved require is_reason_in(request.cart, reason) and @has_count(reason, base)
  proved require every item: Item {
    items.has(item)
      == (request.on_offer.has(item) or request.on_offer.stand_in_for(item) is not none)
  }

  claim never panics
  claim terminates
  claim @improves(old best, best, request) and @is_done(reason, request, best)

  found = @counts_with(reason, items)
  for at, each in found {
    invariant every done in 0..at {
      request.is_settled(best, request.with_reason(found[done], reason, base))
    }

    _ = @consider(request.with_reason(each, reason, base), request, edit best)
  }
}
