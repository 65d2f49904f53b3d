// Finds what one reason could recommend, by reading its lists, by a search, or by counting.
//
// For one reason, suggestions come in the same order as recommendations do. So only the top of its
// additions is read, down to the first that can't make the answer.
part of index

// A search is asked for a reason's suggestions again, this many times as many, until there are
// enough.
const first_batch = 32
const batch_growth = 4

// A sieve passes over about this many items in the time that it takes to count one.
const skips_per_count = 16

// Offers all that could be recommended for one reason, and could still be among the best.
fn Index.try_reason(self, reason: [Item], base: Int, request: Request, edit best: Contenders) {
  proved require @are_sound(best, request)
  proved require is_reason_in(request.cart, reason) and @has_count(reason, base)
  claim never panics
  claim terminates
  claim @improves(old best, best, request) and @is_done(reason, request, best)

  :shortcuts(shortcuts, long) =
    @guide else return @search_in_batches(reason, base, request, edit best)

  // A small promotion's items may be far down the list, so it's quicker to count each of them.
  list = shortcuts.list_for(@tree, @ranks, reason)
  if request.on_offer.few_items(max(list.size / skips_per_count, first_batch)) is some(items) {
    return @count_each(reason, base, items, request, edit best)
  }

  proof @list_has_known_counts(reason, list)
  @read_list(reason, base, list, :tree, request, edit best)

  spec after_tree = best
  @read_long_sets(reason, base, long, request, edit best)
  proof @tree_and_long_sets_are_enough(reason, list, request, after_tree, best)
}

fn Index.read_long_sets(
  self,
  reason: [Item],
  base: Int,
  long: LongSets,
  request: Request,
  edit best: Contenders,
) {
  proved require @are_sound(best, request)
  proved require is_reason_in(request.cart, reason) and @has_count(reason, base)
  claim never panics
  claim terminates
  claim @improves(old best, best, request)
  claim every set in long.all { @is_set_done(set, reason, request, best) }

  var from = 0
  loop {
    invariant every done in 0..from { @is_set_done(long.all[done], reason, request, best) }
    decreases long.all.size - from

    place = long.next_with(reason, from, request.least_count(base, best)) else return
    @read_list(reason, base, long.additions_at(place), :long_set, request, edit best)
    from = place + 1
  }
}

// An item in a long set may have a higher count in the tree, or in another set.
type ListSource = tree | long_set

// Offers the top of a list of a reason's additions, which is best first.
fn Index.read_list(
  self,
  reason: [Item],
  base: Int,
  list: [Addition],
  source: ListSource,
  request: Request,
  edit best: Contenders,
) {
  proved require @are_sound(best, request) and are_strictly_sorted(list)
  proved require is_reason_in(request.cart, reason) and @has_count(reason, base)
  proved require source is :long_set
    or every packed in list { @has_count(reason + [item_in(packed)], count_in(packed)) }

  claim never panics
  claim terminates
  claim @improves(old best, best, request) and @is_list_done(list, reason, request, best)

  spec before = best
  var sieve = Sieve.new(request.on_offer, request.in_cart, request.least_count(base, best))
  var from = 0
  loop {
    invariant 0 <= from <= list.size and @improves(before, best, request)
    invariant identical(sieve.on_offer, request.on_offer)
      and identical(sieve.in_cart, request.in_cart)
    invariant every done in 0..from {
      @is_dealt_with(request.for_entry(list[done], reason, base), request, best)
    }

    invariant every later in from..list.size {
      request.is_settled(best, request.for_entry(list[later], reason, base))
        or not sieve.passes_over(list[later])
    }

    decreases list.size - from

    at = sieve.next(list, from) else break
    each = suggestion_for(list[at])
    from = at + 1
    if source is :long_set and @popular_count(reason + [each.item]) != each.count { continue }

    is_good_enough = @consider(request.with_reason(each, reason, base), request, edit best)
    prove every later in from..list.size {
      request.is_settled(best, request.for_entry(list[later], reason, base))
        or (is_good_enough and not request.have_one_stand_in(list[at], list[later]))
    } by {
      request.later_entry_is_worse(list[at], list[later], reason, base, best)
    }

    if not is_good_enough { break }
    sieve.note(each.item)
  }

  proof @entries_are_enough(list, reason, base, request, best)
}

// An index that's searched has no lists to read.
fn Index.search_in_batches(
  self,
  reason: [Item],
  base: Int,
  request: Request,
  edit best: Contenders,
) {
  proved require @are_sound(best, request)
  proved require is_reason_in(request.cart, reason) and @has_count(reason, base)
  claim never panics
  claim terminates
  claim @improves(old best, best, request) and @is_done(reason, request, best)

  var batch = first_batch
  loop {
    decreases no_limit - batch

    if request.on_offer.few_items(batch) is some(items) {
      return @count_each(reason, base, items, request, edit best)
    }

    if @search_batch(reason, base, batch, request, edit best) { return }
    batch *= batch_growth
  }
}

// Returns false if there may be more worth offering after this batch.
fn Index.search_batch(
  self,
  reason: [Item],
  base: Int,
  batch: Size,
  request: Request,
  edit best: Contenders,
) -> Bool {
  proved require @are_sound(best, request)
  proved require is_reason_in(request.cart, reason) and @has_count(reason, base)
  claim never panics
  claim terminates
  claim @improves(old best, best, request)
  claim if result { @is_done(reason, request, best) } else { batch <= 1 << 48 }

  spec before = best
  least = request.least_count(base, best)
  top = @top_for(reason, batch, least)
  for at, each in top {
    invariant @improves(before, best, request)
    invariant every done in 0..at {
      request.is_settled(best, request.with_reason(top[done], reason, base))
    }

    if not @consider(request.with_reason(each, reason, base), request, edit best) {
      prove every other: Recommendation {
        other.reason != reason or @is_dealt_with(other, request, best)
      } by {
        // All that's further down this list is worse than the one that was too poor.
        too_poor = request.with_reason(each, reason, base)
        same_base_ranks_by_count(too_poor, other)
        if other.reason == reason
            and @was_mined()
            and @has_known_counts(other)
            and may_be_offered(other, request.cart, request.on_offer) {
          added = Suggestion { item: other.counted_item(), count: other.count }
          prove other == request.with_reason(added, reason, base)
          prove added.count == @known_with(reason, added.item)
          prove added.count < least or top[..at + 1].has(added) or outranks(too_poor, other)
        }
      }

      return true
    }
  }

  // A batch that isn't full has all that's good enough. This is spelled out to steady the proof.
  prove every other: Recommendation {
    top.size == batch or other.reason != reason or @is_dealt_with(other, request, best)
  } by {
    if top.size < batch
        and other.reason == reason
        and @was_mined()
        and @has_known_counts(other)
        and may_be_offered(other, request.cart, request.on_offer) {
      added = Suggestion { item: other.counted_item(), count: other.count }
      prove other == request.with_reason(added, reason, base)
      prove added.count == @known_with(reason, added.item)
      prove added.count < least or top.has(added)
    }
  }

  top.size < batch
}

// `items` are all that's on offer or has a stand-in.
fn Index.count_each(
  self,
  reason: [Item],
  base: Int,
  items: [Item],
  request: Request,
  edit best: Contenders,
) {
  proved require @are_sound(best, request)
  proved require is_reason_in(request.cart, reason) and @has_count(reason, base)
  proved require every item: Item {
    items.has(item)
      == (request.on_offer.has(item) or request.on_offer.stand_in_for(item) is not none)
  }

  claim never panics
  claim terminates
  claim @improves(old best, best, request) and @is_done(reason, request, best)

  found = @counts_with(reason, items)
  for at, each in found {
    invariant every done in 0..at {
      request.is_settled(best, request.with_reason(found[done], reason, base))
    }

    _ = @consider(request.with_reason(each, reason, base), request, edit best)
  }
}
