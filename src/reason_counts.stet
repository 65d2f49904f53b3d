// Looks up the counts of a reason, and of the items that can be added to it.
part of index

// As a limit, this leaves nothing out.
const no_limit = 1 << 56

fn Index.popular_count(self, items: [Item]) -> Int? {
  proved require items.size <= 3
  claim never panics
  claim terminates
  claim if result is some(count) {
    @has_count(items, count)
  } else {
    not @was_mined() or @known(items) == 0
  }

  found = @count(items)
  prove every orders: List<List<Item>> {
    if @is_mined_from(orders) {
      @known(items) == if found is :exactly(count) { count } else { 0 }
    }
  } by {
    @knows_the_orders(orders, items)
  }

  if found is :exactly(count) { count } else { none }
}

// Returns each of the items that's popular together with a reason, with the count of the two.
fn Index.counts_with(self, reason: [Item], items: [Item]) -> List<Suggestion> {
  proved require reason.size <= 2
  claim never panics
  claim terminates
  claim @have_known_counts(result, reason) and @leave_none_out(result, reason, items)
  claim every each in result { items.has(each.item) }
  claim if are_rising_items(items) { are_rising_items(result.map(each => each.item)) }

  var found = List<Suggestion>(), together = reason + [u32(0)]
  for at, item in items {
    invariant found.size <= at and every each in found { items[..at].has(each.item) }

    together[reason.size] = item
    if @popular_count(together) is some(count) { found.push(Suggestion { item, count }) }
  }

  found
}

// Returns the top of a reason's suggestions. Those whose count is under `least` may be left out.
fn Index.top_for(self, reason: [Item], limit: Size, least: u32) -> List<Suggestion> {
  proved require reason.size <= 2
  claim never panics
  claim terminates
  claim result.size <= limit and is_best_first(result) and @have_known_counts(result, reason)
  claim if @was_mined() {
    leave_out_none_better(result, limit, item => at_least(least, @known_with(reason, item)))
  }

  proof @stores_what_is_known(reason)
  @best_stored(reason, limit, least)
}
