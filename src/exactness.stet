// Says what a build has to leave in an index, and shows that the right answers follow from it.
part of index

// The index has the right number of orders and each popular item, and what it stores for each set
// of those items is right. This is what's taken on trust from the miner, and is only tested.
pub spec fn Index.is_mined_from(self, orders: [List<Item>]) -> Bool {
  opaque

  @order_count == orders.size
    and (every item: Item {
      @ranks.number_of(item) is not none or orders_with(orders, [item]) < @threshold()
    })
    and every path: Path { @is_right_about(orders, path.ranks) }
}

// With links, a walk down the tree ends at the set's count, or fails if it's unpopular. Without
// them, that count is the highest of any stored superset, and is the set's own if it's stored.
spec fn Index.is_right_about(self, orders: [List<Item>], path: [Rank]) -> Bool {
  if path.size == 0 or not is_cart(path, @ranks.items.size) { return true }

  count = popular_count(orders, @threshold(), @items_on(path))
  match @guide {
    :shortcuts(shortcuts, _) => count_for(@tree, shortcuts.links, path) == count
    :signposts(_) => {
      highest_count(@tree, path) == count and every node in root + 1..@tree.size() {
        not has_just(@tree, node, path) or @tree.count_of(node) == count
      }
    }
  }
}

spec fn Index.items_on(self, path: [Rank]) -> [Item] {
  path.map(rank => @ranks.items.get(rank) else 0)
}

// The count that the tree gives for a cart with one more item, or else 0.
spec fn Index.stored_with(self, cart: [Item], item: Item) -> Int {
  path = path_for(@ranks, cart) else return 0
  match @guide {
    :shortcuts(shortcuts, _) => count_with_item(@tree, shortcuts.links, @ranks, path, item)
    :signposts(_) => highest_with(@tree, @ranks, path, item)
  }
}

spec fn Index.has_consistent_counts(self) -> Bool {
  if @guide is :shortcuts(shortcuts, _) { is_consistent(@tree, shortcuts.links) } else { true }
}

proof fn Index.has_its_path(self, items: [Item]) {
  claim if path_for(@ranks, items) is some(path) {
    is_cart(path, @ranks.items.size) and (path.size == 0) == (items.size == 0)
  }

  if path_for(@ranks, items) is some(path) {
    if items.size > 0 {
      prove @ranks.number_of(items[0]) is some(rank) and path.has(rank)
    }
  }
}

proof fn Index.knows_a_path(self, orders: [List<Item>], path: [Rank]) {
  require @is_mined_from(orders)
  claim @order_count == orders.size and @is_right_about(orders, path)
}

// A set's ranks are in the same orders as its items.
proof fn Index.path_has_the_count(self, orders: [List<Item>], path: [Rank], items: [Item]) {
  require is_path_for(path, @ranks, items)
  claim orders_with(orders, @items_on(path)) == orders_with(orders, items)

  prove every item in items { @items_on(path).has(item) }

  // Each has all of the other's items, so neither is in more orders.
  more_items_fewer_orders(orders, items, @items_on(path))
  more_items_fewer_orders(orders, @items_on(path), items)
}

proof fn Index.mined_counts_are_consistent(self, orders: [List<Item>]) {
  require @is_mined_from(orders)
  claim @has_consistent_counts()

  if @guide is :shortcuts(shortcuts, _) {
    prove every part: Path, whole: Path {
      if is_part_of(part.ranks, whole.ranks) {
        count_for(@tree, shortcuts.links, part.ranks)
          >= count_for(@tree, shortcuts.links, whole.ranks)
      }
    } by {
      @part_has_more_orders(orders, shortcuts, part.ranks, whole.ranks)
    }
  }
}

proof fn Index.part_has_more_orders(
  self,
  orders: [List<Item>],
  shortcuts: Shortcuts,
  part: [Rank],
  whole: [Rank],
) {
  require @is_mined_from(orders),
    @guide is :shortcuts(own, _) and own == shortcuts,
    is_part_of(part, whole)
  claim count_for(@tree, shortcuts.links, part) >= count_for(@tree, shortcuts.links, whole)

  prove whole.has(part[0])

  if whole[0] < @ranks.items.size {
    @knows_a_path(orders, part)
    @knows_a_path(orders, whole)

    more_items_fewer_orders(orders, @items_on(part), @items_on(whole))
  } else {
    ends_in_the_tree(@tree, shortcuts.links, whole[..1])
    dead_end(@tree, shortcuts.links, whole, 1)
  }
}

proof fn Index.knows_the_count(self, orders: [List<Item>], items: [Item]) {
  require @is_mined_from(orders)
  claim @order_count == orders.size and @has_consistent_counts()
  claim if path_for(@ranks, items) is some(path) {
    @is_right_about(orders, path)
      and orders_with(orders, @items_on(path)) == orders_with(orders, items)
  } else {
    orders_with(orders, items) < @threshold()
  }

  @mined_counts_are_consistent(orders)
  if path_for(@ranks, items) is some(path) { @path_has_the_count(orders, path, items) }
}

// This holds of any index, even a forged one.
proof fn Index.adds_nothing_from_the_cart(self, cart: [Item], item: Item) {
  claim @stored_with(cart, item) == 0
    or (@stored_with(cart, item) >= @threshold() and not cart.has(item))
}

proof fn Index.knows_the_addition(self, orders: [List<Item>], cart: [Item], item: Item) {
  require @is_mined_from(orders)
  claim @stored_with(cart, item) == count_if_added(orders, @threshold(), cart, item)

  longer = cart + [item]
  @adds_nothing_from_the_cart(cart, item)
  if not cart.has(item)
      and path_for(@ranks, cart) is some(path)
      and @ranks.number_of(item) is some(rank) {
    added = with_rank(path, rank)
    with_rank_has_them_all(path, rank)
    @path_has_the_count(orders, added, longer)
    if @guide is :shortcuts(shortcuts, _) {} else {
      same_ranks_same_count(@tree, path + [rank], added)
    }
  }
}
