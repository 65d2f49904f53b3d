// Answers questions about the shop's items, by putting them to the tree in terms of ranks.
part exactness, saving, recommending, reasons, candidates, reason_counts, proofs/recommending

import crc
import cursor

import ./addition {
  Addition, are_additions, are_strictly_sorted, count_in, count_with_item, item_in,
}
import ./ancestry { has_just, highest_count, same_ranks_same_count }
import ./carts { has_rare_item, is_path_for, path_for, ranks_of }
import ./ceiling { Ceiling, OverCeiling, no_ceiling }
import ./contenders { Contenders }
import ./history {
  count_if_added, is_exact, loses_no_more, more_items_fewer_orders, orders_with, popular_count,
}
import ./layout { Layout, Linked }
import ./links { Links }
import ./long_sets { LongSet, LongSets }
import ./miner
import ./numbering { Item, Numbering }
import ./on_offer { OnOffer }
import ./orders { Orders }
import ./paths {
  Path, count_for, count_with, counts_fit, dead_end, ends_in_the_tree, is_consistent, is_part_of,
  with_rank, with_rank_has_them_all,
}
import ./ranking { Rank, Threshold }
import ./recommendation {
  Percent, Recommendation, can_match, count_at_share, has_higher_share, has_room_for_all, has_share,
  is_an_order, is_full_of_better, is_ranked, meets_least_share, outranks, same_base_ranks_by_count,
}
import ./search { Signposts, highest_with, is_cart }
import ./shortcuts { Shortcuts }
import ./sieve { Sieve }
import ./suggestions {
  Suggestion, at_least, has_no_repeats, have_counts, is_best_first, is_matched, is_shut_out,
  leave_out_none_better, stays_shut_out, suggestion_for,
}
import ./tree { Tree, root }

// How many orders contain a combination. One that's below the threshold may be in some, or in none.
pub type Count = exactly(Int) | below_threshold

// How a cart's supersets are found. Shortcuts are far faster, but they need the tree's links, and
// would be far larger than a tree with long sets in it, so those are kept apart. Signposts work for
// any tree, and theirs has all of the sets.
type Guide = shortcuts(Shortcuts, LongSets) | signposts(Signposts)

pub type Index { pub readonly order_count: Size, ranks: Numbering, tree: Tree, guide: Guide }
  claim @order_count <= u32.max_value()
  claim match @guide {
    :shortcuts(shortcuts, long) =>
      shortcuts.fit(@tree, @ranks) and long.are_popular(@tree.threshold)
    :signposts(signposts) => signposts.fit(@tree, @ranks.items.size)
  }

// Mines the orders, on all cores and in their own memory. A caller that still uses them afterward
// pays for a copy.
pub fn Index.build(take orders: Orders, threshold: Threshold) -> Index {
  // The other claims speak of the index's own threshold, so it has to be the caller's.
  claim result.threshold() == threshold and result.order_count == (old orders).size()

  Index.build_within(orders, threshold, no_ceiling) catch _ { panic("memory runs out first") }
}

// The same, but fails as soon as it's known that there are more than `ceiling` popular closed sets.
pub fn Index.build_within(take orders: Orders, threshold: Threshold, ceiling: Ceiling) -> Index
    fails OverCeiling {
  claim if succeeds {
    result.threshold() == threshold and result.order_count == (old orders).size()
  }

  order_count = u32(orders.size())
  layout = Layout.of(miner.mine(orders, threshold, ceiling: ceiling), order_count)
  Index.of_layout(layout) else panic("a mined triple has all of its pairs")
}

// Returns none if there are long sets beside a tree that can't have shortcuts, as no build leaves.
fn Index.of_layout(take layout: Layout) -> Index? {
  proved require layout.is_sound()
  claim never panics
  claim terminates
  claim if result is some(index) {
    index.order_count == old layout.order_count and index.threshold() == old layout.tree.threshold
  }

  Layout { order_count, ranks, tree, long, linked } = take layout
  if take linked is some(Linked { links, sets })
      and Shortcuts.new(tree, links, sets, ranks) is some(shortcuts) {
    return Index { order_count, ranks, tree, guide: :shortcuts(shortcuts, long) }
  }

  if not long.all.is_empty() { return none }
  Index { order_count, guide: :signposts(Signposts.new(tree, ranks.items.size)), ranks, tree }
}

pub fn Index.threshold(self) -> Threshold { @tree.threshold }

// Counts the orders that contain all of the items, which may be repeated or in any sequence. Every
// order contains the empty combination.
pub fn Index.count(self, items: [Item]) -> Count {
  claim never panics
  claim terminates
  claim if result is :exactly(count) { count >= @threshold() }
  claim every orders: List<List<Item>> {
    if @is_mined_from(orders) {
      match result {
        :exactly(count) => count == orders_with(orders, items)
        :below_threshold => orders_with(orders, items) < @threshold()
      }
    }
  } by {
    @knows_the_count(orders, items)
  }

  proof @has_its_path(items)
  if @order_count < @threshold() { return :below_threshold }
  if items.is_empty() { return :exactly(@order_count) }

  found = match @guide {
    :shortcuts(shortcuts, long) => shortcuts.count(@tree, @ranks, items) else long.count(items)
    :signposts(signposts) => {
      signposts.count(
        @tree,
        @ranks.items.size,
        ranks_of(@ranks, items) else return :below_threshold,
      )
    }
  }

  :exactly(found else return :below_threshold)
}

// Returns the `limit` items that are most often ordered with all of the cart, highest count first,
// and lowest item number first in a tie. Only additions that leave the cart popular are known, so
// there may be fewer, and there are none for a cart that's below the threshold.
pub fn Index.suggest(self, cart: [Item], limit: Size) -> List<Suggestion> {
  claim never panics
  claim terminates
  claim result.size <= limit and is_best_first(result) and has_no_repeats(result)
  claim every each in result { not cart.has(each.item) and each.count >= @threshold() }
  claim every orders: List<List<Item>> {
    if @is_mined_from(orders) {
      (every each in result { each.count == orders_with(orders, cart + [each.item]) })
        and leave_out_none_better(
          result,
          limit,
          item => count_if_added(orders, @threshold(), cart, item),
        )
    }
  } by {
    prove every item: Item {
      @stored_with(cart, item) == count_if_added(orders, @threshold(), cart, item)
    } by {
      @knows_the_addition(orders, cart, item)
    }
  }

  @best_stored(cart, limit, 0)
}

// Returns the best suggestions by the tree's counts, whether or not those are true. Any whose count
// is under `least` may be left out, which saves a search much of its work.
inline fn Index.best_stored(self, cart: [Item], limit: Size, least: u32) -> List<Suggestion> {
  claim never panics
  claim terminates
  claim result.size <= limit and is_best_first(result) and has_no_repeats(result)
  claim every each in result { not cart.has(each.item) and each.count >= @threshold() }
  claim if @has_consistent_counts() {
    have_counts(result, item => @stored_with(cart, item))
      and leave_out_none_better(result, limit, item => at_least(least, @stored_with(cart, item)))
  }

  if limit == 0 { return [] }

  match @guide {
    :shortcuts(shortcuts, long) => {
      from_tree = shortcuts.suggest(@tree, @ranks, cart, limit)
      spec given = from_tree
      proof @are_fit_to_merge(cart, given)
      merged = long.suggest(cart, from_tree, limit)
      proof @merged_are_the_best(cart, given, merged, limit)
      merged
    }
    :signposts(signposts) => {
      signposts.suggest(@tree, @ranks, ranks_of(@ranks, cart) else return [], limit, least)
    }
  }
}
