// Chooses the parts of a cart that are worth trying as reasons for a recommendation.
part of index

// An item is counted with up to this many others in the cart. With more, it's quicker to look for
// them in its own suggestions.
const most_counted = 300

// Goes through the cart's popular parts. The smaller ones come first, so that most of the many
// pairs have to beat a full list.
fn Index.contenders_for(self, request: Request, limit: Size) -> Contenders {
  proved require limit > 0
  claim never panics
  claim terminates
  claim result.limit == limit and @are_sound(result, request)
  claim every other: Recommendation {
    @is_dealt_with(other, request, result) or not is_reason_in(request.cart, other.reason)
  }

  var best = Contenders.new(limit)
  if @popular_count([]) is some(base) { @try_reason([], base, request, edit best) }

  singles = @counts_with([], in_order(request.cart))
  for at, single in singles {
    invariant best.limit == limit and @are_sound(best, request) and @is_done([], request, best)
    invariant every done in 0..at { @is_done([singles[done].item], request, best) }

    spec earlier = best
    @try_reason([single.item], single.count, request, edit best)
    proof @all_stay_done(request, earlier, best)
  }

  items = singles.map(single => single.item)
  for at, single in singles {
    invariant best.limit == limit and @are_sound(best, request) and @is_done([], request, best)
    invariant every item in items { @is_done([item], request, best) }
    invariant every done in 0..at {
      every later in done + 1..items.size { @is_done([items[done], items[later]], request, best) }
    }

    spec earlier = best
    @try_pairs(single, items[at + 1..], request, edit best)
    proof @all_stay_done(request, earlier, best)
  }

  prove every other: Recommendation {
    @is_dealt_with(other, request, best) or not is_reason_in(request.cart, other.reason)
  } by {
    @popular_parts_are_enough(items, other, request, best)
  }

  best
}

fn in_order(cart: [Item]) -> List<Item> {
  claim never panics
  claim terminates
  claim are_rising_items(result) and every item: Item { result.has(item) == cart.has(item) }

  var items = cart.sorted()
  spec sorted = items
  items.dedup()
  prove every item in cart { sorted.has(item) and items.has(item) }
  items
}

// `later` has the cart's popular items whose numbers are higher than the first's.
fn Index.try_pairs(
  self,
  first: Suggestion,
  later: [Item],
  request: Request,
  edit best: Contenders,
) {
  proved require @are_sound(best, request) and @is_done([first.item], request, best)
  proved require request.cart.has(first.item) and @has_count([first.item], first.count)
  proved require every item in later { item > first.item and request.cart.has(item) }
  claim never panics
  claim terminates
  claim @improves(old best, best, request)
  claim every item in later { @is_done([first.item, item], request, best) }

  seconds = @partners_of(first.item, later, request)
  for at, second in seconds {
    invariant every done in 0..at { @is_done([first.item, seconds[done].item], request, best) }

    // If the first item never comes without the second, it's a better reason by itself.
    if second.count == first.count {
      proof @needless_pair_is_done(first.item, second.item, request, best)
      continue
    }

    // Most pairs in a standing order are in just the same orders, and the lowest is the best
    // reason.
    if at > 0 and @are_twins(first.item, seconds[at - 1], second) {
      proof @twin_is_done(first.item, seconds[at - 1].item, second.item, request, best)
      continue
    }

    @try_reason([first.item, second.item], second.count, request, edit best)
  }
}

// Whether an item is in the same orders with one partner as with another, whose number is higher.
fn Index.are_twins(self, item: Item, lower: Suggestion, higher: Suggestion) -> Bool {
  claim never panics
  claim terminates
  claim if result {
    lower.item < higher.item
      and lower.count == higher.count
      and @has_count([item, lower.item, higher.item], higher.count)
  }

  lower.item < higher.item
    and lower.count == higher.count
    and @popular_count([item, lower.item, higher.item]) == higher.count
}

// Returns the items of `later` that are popular together with `item`.
fn Index.partners_of(self, item: Item, later: [Item], request: Request) -> List<Suggestion> {
  proved require every other in later { other > item and request.cart.has(other) }
  claim never panics
  claim terminates
  claim @have_known_counts(result, [item])
  claim @leave_none_out(result, [item], later)
  claim every each in result { each.item > item and request.cart.has(each.item) }

  if later.size <= most_counted { return @counts_with([item], later) }

  all = @top_for([item], no_limit, 0)
  prove @leave_none_out(all, [item], later)
  all.filter(each => each.item > item and request.in_cart.has(each.item))
}
