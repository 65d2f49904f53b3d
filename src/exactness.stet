// Says what a build has to leave in an index, and shows that the right answers follow from it.
part of index

// The index has the right number of orders, and each popular combination has its count in the tree
// or else in a long set. No count is too high, and the tree has the parts of all that it has. This
// is what's taken on trust from the miner, and is only tested.
pub spec fn Index.is_mined_from(self, orders: [List<Item>]) -> Bool {
  opaque

  @order_count == orders.size
    and @has_consistent_counts()
    and (every set: Combination { @is_right_in_long_sets(orders, set.items) })
    and every path: Path { @is_right_about(orders, path.ranks) }
}

spec data Combination { items: List<Item> }

// If an item isn't in the tree, its combinations have their counts in long sets or are unpopular.
spec fn Index.is_right_in_long_sets(self, orders: [List<Item>], items: [Item]) -> Bool {
  count = popular_count(orders, @threshold(), items)
  if has_rare_item(@ranks, items) {
    @long_count(items) == count
  } else {
    @long_count(items) <= count
  }
}

// With links, a walk down the tree ends at the set's count, or fails if that's in a long set or is
// unpopular. Without them, that count is the highest of any stored superset, and is the set's own
// if it's stored.
spec fn Index.is_right_about(self, orders: [List<Item>], path: [Rank]) -> Bool {
  if path.size == 0 or not is_cart(path, @ranks.items.size) { return true }

  count = popular_count(orders, @threshold(), @items_on(path))
  match @guide {
    :shortcuts(shortcuts, long) => {
      walked = count_for(@tree, shortcuts.links, path)
      walked == count or (walked == 0 and long.count_of(@items_on(path)) == count)
    }
    :signposts(_) => {
      highest_count(@tree, path) == count and every node in root + 1..@tree.size() {
        not has_just(@tree, node, path) or @tree.count_of(node) == count
      }
    }
  }
}

spec fn Index.items_on(self, path: [Rank]) -> [Item] {
  path.map(rank => @ranks.items.get(rank) else 0)
}

spec fn Index.tree_count(self, path: [Rank]) -> Int {
  match @guide {
    :shortcuts(shortcuts, _) => count_for(@tree, shortcuts.links, path)
    :signposts(_) => highest_count(@tree, path)
  }
}

spec fn Index.long_count(self, items: [Item]) -> Int {
  if @guide is :shortcuts(_, long) { long.count_of(items) } else { 0 }
}

// The count that the index gives for a cart with one more item, or else 0.
spec fn Index.stored_with(self, cart: [Item], item: Item) -> Int {
  if cart.has(item) { 0 } else { max(@tree_with(cart, item), @long_count(cart + [item])) }
}

spec fn Index.tree_with(self, cart: [Item], item: Item) -> Int {
  path = path_for(@ranks, cart) else return 0
  match @guide {
    :shortcuts(shortcuts, _) => count_with_item(@tree, shortcuts.links, @ranks, path, item)
    :signposts(_) => highest_with(@tree, @ranks, path, item)
  }
}

spec fn Index.has_consistent_counts(self) -> Bool {
  if @guide is :shortcuts(shortcuts, _) { is_consistent(@tree, shortcuts.links) } else { true }
}

proof fn Index.has_its_path(self, items: [Item]) {
  claim if path_for(@ranks, items) is some(path) {
    is_cart(path, @ranks.items.size) and (path.size == 0) == (items.size == 0)
  }
}

// A set's ranks are in the same orders as its items.
proof fn Index.path_has_the_count(self, orders: [List<Item>], path: [Rank], items: [Item]) {
  require is_path_for(path, @ranks, items)
  claim orders_with(orders, @items_on(path)) == orders_with(orders, items)
  claim @long_count(@items_on(path)) == @long_count(items)

  // Each has all of the other's items, so neither is in more orders.
  more_items_fewer_orders(orders, items, @items_on(path))
}

proof fn Index.knows_the_count(self, orders: [List<Item>], items: [Item]) {
  require @is_mined_from(orders)
  claim @order_count == orders.size and @has_consistent_counts()
  claim if path_for(@ranks, items) is some(path) {
    @is_right_about(orders, path)
      and orders_with(orders, @items_on(path)) == orders_with(orders, items)
      and @long_count(@items_on(path))
        == @long_count(items)
        <= popular_count(orders, @threshold(), items)
  } else {
    @long_count(items) == popular_count(orders, @threshold(), items)
  }

  if path_for(@ranks, items) is some(path) { @path_has_the_count(orders, path, items) }
}

// This holds of any index, even a forged one.
proof fn Index.adds_nothing_from_the_cart(self, cart: [Item], item: Item) {
  claim @tree_with(cart, item) == 0
    or (@tree_with(cart, item) >= @threshold() and not cart.has(item))
}

proof fn Index.are_fit_to_merge(self, cart: [Item], from_tree: [Suggestion]) {
  require @guide is :shortcuts(_, _), is_best_first(from_tree)
  require have_counts(from_tree, item => @tree_with(cart, item))
  claim has_no_repeats(from_tree) and every each in from_tree {
    @threshold() <= each.count <= u32.max_value() and not cart.has(each.item)
  }

  if @guide is :shortcuts(shortcuts, _) and path_for(@ranks, cart) is some(path) {
    prove every each in from_tree {
      @threshold() <= each.count <= u32.max_value() and not cart.has(each.item)
    } by {
      if @ranks.number_of(each.item) is some(rank) {
        counts_fit(@tree, shortcuts.links, path, rank)
      }
    }
  }
}

proof fn Index.merged_are_the_best(
  self,
  cart: [Item],
  from_tree: [Suggestion],
  merged: [Suggestion],
  limit: Int,
) {
  require @guide is :shortcuts(_, long) and long.are_merged(merged, cart, from_tree, limit)
  require has_no_repeats(from_tree), have_counts(from_tree, item => @tree_with(cart, item))
  require every each in from_tree { not cart.has(each.item) }
  claim if leave_out_none_better(from_tree, limit, item => @tree_with(cart, item)) {
    have_counts(merged, item => @stored_with(cart, item))
      and leave_out_none_better(merged, limit, item => @stored_with(cart, item))
  }

  if leave_out_none_better(from_tree, limit, item => @tree_with(cart, item)) {
    prove every item: Item {
      @stored_with(cart, item) == 0 or is_matched(merged, limit, item, @stored_with(cart, item))
    } by {
      if is_shut_out(from_tree, limit, item, @tree_with(cart, item)) {
        stays_shut_out(from_tree, merged, limit, item, @tree_with(cart, item))
      }
    }
  }
}

proof fn Index.knows_the_addition(self, orders: [List<Item>], cart: [Item], item: Item) {
  require @is_mined_from(orders)
  claim @stored_with(cart, item) == count_if_added(orders, @threshold(), cart, item)
  claim @tree_with(cart, item) == 0 or @tree_with(cart, item) == @stored_with(cart, item)

  longer = cart + [item]
  @adds_nothing_from_the_cart(cart, item)
  if not cart.has(item)
      and path_for(@ranks, cart) is some(path)
      and @ranks.number_of(item) is some(rank) {
    added = with_rank(path, rank)
    with_rank_has_them_all(path, rank)
    @path_has_the_count(orders, added, longer)
    if @guide is :signposts(_) { same_ranks_same_count(@tree, path + [rank], added) }
  }
}
