// Finds the best additions to a cart among the other items of its stored supersets.
part of search

// The count of the commonest stored set that has a cart and one more item. It's 0 if there's none,
// or if the cart has the item already.
internal spec fn highest_with(tree: Tree, ranks: Numbering, cart: [Rank], item: Item) -> Int {
  rank = ranks.number_of(item) else return 0
  if cart.has(rank) { 0 } else { highest_count(tree, cart + [rank]) }
}

// An item is offered with the count of each superset that it's in. The highest of those is that of
// the cart and the item together. An item is left out if that's under `least`.
internal fn Signposts.suggest(
  self,
  tree: Tree,
  ranks: Numbering,
  cart: [Rank],
  limit: Size,
  least: u32,
) -> List<Suggestion> {
  proved require @fit(tree, ranks.items.size) and is_cart(cart, ranks.items.size) and limit > 0
  claim never panics
  claim terminates
  claim result.size <= limit and is_best_first(result) and has_no_repeats(result)
  claim have_counts(result, item => highest_with(tree, ranks, cart, item))
  claim leave_out_none_better(
    result,
    limit,
    item => at_least(least, highest_with(tree, ranks, cart, item)),
  )

  offers = Offers { tree, ranks, cart }
  var best = Shortlist.new(limit, least), parents = List<Node>()
  if cart.is_empty() {
    offers.offer_below(root, edit parents, edit best)
    prove every node in root + 1..tree.size() { offers.has_seen(best, node) } by {
      is_under_the_root(tree, node)
      offers.sees_all_below(best, root, node)
    }
  } else {
    offers.offer_from_matches(Query.new(self, tree, ranks.items.size, cart), edit best)
  }

  offers.suggestions(best)
}

type Offers { tree: read Tree, ranks: read Numbering, cart: [Rank] }
  claim @tree.is_sound() and @tree.has_ranks_under(@ranks.items.size) and is_falling(@cart)

// No offer is for an item in the cart, or has too high a count.
spec fn Offers.fit(self, best: Shortlist) -> Bool {
  opaque

  every packed: Addition {
    not best.has(packed)
      or 0 < count_in(packed) <= highest_with(@tree, @ranks, @cart, item_in(packed))
  }
}

// Offering an item with up to this count would make no difference.
spec fn Offers.is_settled(self, best: Shortlist, rank: Rank, count: Int) -> Bool {
  opaque

  every packed: Addition {
    if @ranks.number_of(item_in(packed)) == rank and count_in(packed) <= count {
      best.covers(packed)
    }
  }
}

// Nothing more has to be done about any of the items of a node's set.
spec fn Offers.has_seen(self, best: Shortlist, node: Int) -> Bool {
  opaque

  every rank: Rank {
    @cart.has(rank)
      or not has_rank(@tree, node, rank)
      or @is_settled(best, rank, @tree.count_of(node))
  }
}

spec fn Offers.improves(self, before: Shortlist, after: Shortlist) -> Bool {
  @fit(after)
    and after.limit == before.limit
    and after.least == before.least
    and grows(before, after)
}

spec fn grows(before: Shortlist, after: Shortlist) -> Bool {
  every packed: Addition { after.covers(packed) or not before.covers(packed) }
}

spec fn Offers.is_offered(self, best: Shortlist, node: Int) -> Bool {
  @is_settled(best, @tree.rank_of(node), @tree.count_of(node))
}

// Offers one of the items of a superset of the cart.
inline fn Offers.offer(self, rank: Rank, node: Node, edit best: Shortlist) {
  proved require @fit(best) and root < node < @tree.size() and contains(@tree, node, @cart)
  proved require has_rank(@tree, node, rank) and not @cart.has(rank)
  claim never panics
  claim terminates
  claim @improves(old best, best) and @is_settled(best, rank, @tree.count_of(node))
  claim every other: Rank, count: u32 {
    @is_settled(best, other, count) or not @is_settled(old best, other, count)
  }

  best.offer(@ranks.items[rank], u32(@tree.count(node)))
}

fn Offers.offer_from_matches(self, query: Query, edit best: Shortlist) {
  proved require @fit(best) and query.tree == @tree and query.cart == @cart
  claim never panics
  claim terminates
  claim @improves(old best, best)
  claim every node in root + 1..@tree.size() {
    @has_seen(best, node) or not contains(@tree, node, @cart)
  }

  var progress = query.start(), parents = List<Node>()
  loop {
    invariant every node in root + 1..@tree.size() {
      not query.is_match(node) or @has_seen_branch(best, node) or query.is_ahead(progress, node)
    }

    decreases (query.branches().size - progress.place, load_of(@tree, progress.leads))

    floor = best.floor()
    prove every node in root + 1..@tree.size() {
      @tree.count_of(node) >= floor or @has_seen_branch(best, node)
    } by {
      @poor_branch_is_seen(best, node, floor)
    }

    found = query.next_match(edit progress, floor) else break
    spec earlier = best
    @offer_branch(found, progress.detours, edit parents, edit best)
    prove every node in root + 1..@tree.size() {
      @has_seen_branch(best, node) or not @has_seen_branch(earlier, node)
    } by {
      @branch_stays_seen(earlier, best, node)
    }
  }

  prove every node in root + 1..@tree.size() {
    @has_seen(best, node) or not contains(@tree, node, @cart)
  } by {
    query.is_under_a_match(node)
  }
}

spec fn Offers.has_seen_branch(self, best: Shortlist, top: Int) -> Bool {
  opaque

  every node in root + 1..@tree.size() { @has_seen(best, node) or not is_under(@tree, node, top) }
}

// Offers all the other items of a match, and of the nodes below it.
inline fn Offers.offer_branch(
  self,
  found: Node,
  detours: [Rank],
  edit parents: List<Node>,
  edit best: Shortlist,
) {
  proved require @fit(best) and root < found < @tree.size() and contains(@tree, found, @cart)
  proved require are_detours(detours, @tree, found, @cart) and parents.is_empty()
  claim never panics
  claim terminates
  claim @improves(old best, best) and @has_seen_branch(best, found) and parents.is_empty()

  spec before = best

  for at, rank in detours {
    invariant @improves(before, best)
      and every i in 0..at { @is_settled(best, detours[i], @tree.count_of(found)) }

    @offer(rank, found, edit best)
  }

  spec with_detours = best
  @offer_below(found, edit parents, edit best)
  proof @stays_seen(with_detours, best, found)
  prove every node in root + 1..@tree.size() {
    @has_seen(best, node) or not is_under(@tree, node, found)
  } by {
    @sees_all_below(best, found, node)
  }
}

// Offers the item of each node that's below `top`. `parents` is only scratch space.
fn Offers.offer_below(self, top: Node, edit parents: List<Node>, edit best: Shortlist) {
  proved require @fit(best)
    and top < @tree.size()
    and contains(@tree, top, @cart)
    and parents.is_empty()
  claim never panics
  claim terminates
  claim @improves(old best, best) and parents.is_empty() and @are_offered_below(best, top, [])

  spec before = best
  parents.push(top)
  loop {
    invariant @improves(before, best) and @are_offered_below(best, top, parents)
    invariant every parent in parents { parent < @tree.size() and contains(@tree, parent, @cart) }
    decreases weight_of_all(@tree, parents)

    spec stack = parents
    parent = parents.pop() else return
    prove stack == parents + [parent] and contains(@tree, parent, @cart)
    prove weight_of_all(@tree, stack) == weight_of_all(@tree, parents) + weight_of(@tree, parent)
    prove every node in root + 1..@tree.size() {
      is_below_any(@tree, node, parents)
        or is_below(@tree, node, parent)
        or not is_below_any(@tree, node, stack)
    }

    @offer_children(parent, edit parents, edit best)
  }
}

spec fn weight_of_all(tree: Tree, nodes: [Node]) -> Int {
  claim result >= 0

  nodes.sum(node => weight_of(tree, node))
}

spec fn is_below(tree: Tree, node: Int, top: Int) -> Bool {
  node != top and is_under(tree, node, top)
}

spec fn is_below_any(tree: Tree, node: Int, tops: [Node]) -> Bool {
  any top in tops { is_below(tree, node, top) }
}

// Each node below `top` has been offered, unless it's below one of the parents that are waiting.
spec fn Offers.are_offered_below(self, best: Shortlist, top: Int, waiting: [Node]) -> Bool {
  every node in root + 1..@tree.size() {
    not is_below(@tree, node, top) or @is_offered(best, node) or is_below_any(@tree, node, waiting)
  }
}

// Offers the children that matter, and adds them to `parents`.
inline fn Offers.offer_children(
  self,
  parent: Node,
  edit parents: List<Node>,
  edit best: Shortlist,
) {
  proved require @fit(best) and parent < @tree.size() and contains(@tree, parent, @cart)
  proved require every other in parents { other < @tree.size() and contains(@tree, other, @cart) }
  claim never panics
  claim terminates
  claim @improves(old best, best) and @are_offered_below(best, parent, parents)
  claim every other in parents { other < @tree.size() and contains(@tree, other, @cart) }
  claim weight_of_all(@tree, parents) < weight_of_all(@tree, old parents) + weight_of(@tree, parent)
  claim every node in root + 1..@tree.size() {
    (@is_offered(best, node) or not @is_offered(old best, node))
      and (is_below_any(@tree, node, parents) or not is_below_any(@tree, node, old parents))
  }

  spec waiting = parents
  proof @tree.sound_at(parent)
  if parent != root and @tree.count(parent) < best.floor() {
    proof @poor_branch_is_offered(best, parent)
    return
  }

  // The commonest items tend to have the highest counts, and so raise the floor soonest.
  children = @tree.children(parent)
  if children.start == children.end {
    prove every node in root + 1..@tree.size() { not is_below(@tree, node, parent) } by {
      is_under_a_child(@tree, node, parent)
    }

    return
  }

  for child in reverse children.start..children.end {
    invariant weight_of_all(@tree, parents)
      < weight_of_all(@tree, waiting) + weight_of(@tree, child - 1)
    invariant every done in child..children.end { @is_dealt_with(best, done, parents) }

    spec earlier = best
    spec stack = parents
    proof @child_adds_an_item(parent, child)

    if @tree.count(child) < best.floor() {
      proof @poor_branch_is_offered(best, child)
    } else {
      @offer(@tree.rank(child), child, edit best)
      parents.push(child)
      prove every done in child + 1..children.end { @is_dealt_with(best, done, parents) } by {
        @stays_dealt_with(earlier, best, done, stack, parents)
      }
    }
  }

  proof if parent < children.start - 1 { later_is_lighter(@tree, parent, children.start - 1) }

  prove every node in root + 1..@tree.size() {
    not is_below(@tree, node, parent)
      or @is_offered(best, node)
      or is_below_any(@tree, node, parents)
  } by {
    is_under_a_child(@tree, node, parent)
    prove @is_dealt_with(best, way_down(@tree, parent, node), parents)
    unfold @is_dealt_with(best, way_down(@tree, parent, node), parents)
  }
}

spec fn Offers.is_dealt_with(self, best: Shortlist, node: Int, waiting: [Node]) -> Bool {
  opaque

  @is_offered(best, node) and @are_offered_below(best, node, waiting)
}

inline fn Offers.suggestions(self, take best: Shortlist) -> List<Suggestion> {
  proved require @fit(best)
  proved require every node in root + 1..@tree.size() {
    @has_seen(best, node) or not contains(@tree, node, @cart)
  }

  claim never panics
  claim terminates
  claim result.size <= (old best).limit and is_best_first(result) and has_no_repeats(result)
  claim have_counts(result, item => highest_with(@tree, @ranks, @cart, item))
  claim leave_out_none_better(
    result,
    (old best).limit,
    item => at_least((old best).least, highest_with(@tree, @ranks, @cart, item)),
  )

  spec kept = best
  suggestions = best.finish()
  prove every item: Item {
    count = highest_with(@tree, @ranks, @cart, item)
    at_least(kept.least, count) == 0
      or suggestions.any(each => each.item == item and each.count >= count)
      or is_shut_out(suggestions, kept.limit, item, count)
  } by {
    @highest_is_covered(kept, item)
  }

  suggestions
}

spec fn is_floor(best: Shortlist, floor: Int) -> Bool {
  every packed: Addition { count_in(packed) >= floor or best.covers(packed) }
}
