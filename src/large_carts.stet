// Finds the best additions to a cart that's too large to have a list of its own.
part of shortcuts

// A popular cart of two or more ranks, rarest first. `nodes[i]` counts its first i + 2.
type LargeCart {
  shortcuts: read Shortcuts,
  tree: read Tree,
  ranks: read Numbering,
  path: [Rank],
  nodes: [Node],
}
  claim @shortcuts.fit(@tree, @ranks) and is_path(@path, @ranks) and @nodes.size == @path.size - 1
  claim are_ends(@nodes, @tree, @shortcuts.links, @path)

spec fn is_path(path: [Rank], ranks: Numbering) -> Bool {
  path.size >= 2 and is_falling(path) and path[0] < ranks.items.size
}

spec fn are_ends(nodes: [Node], tree: Tree, links: Links, path: [Rank]) -> Bool {
  opaque

  nodes.size < path.size and every i, node in nodes {
    node < tree.size() and end_of(tree, links, path[..i + 2]) == Int(node)
  }
}

spec fn LargeCart.count_with(self, rank: Rank) -> Int {
  paths.count_with(@tree, @shortcuts.links, @path, rank)
}

// All that's kept are true additions.
spec fn LargeCart.fits(self, best: Best) -> Bool {
  opaque

  every packed: Addition {
    not best.has(packed) or is_addition(packed, @tree, @shortcuts.links, @ranks, @path)
  }
}

// Nothing more has to be done about an item, since it's kept or it can't be among the best.
spec fn LargeCart.is_settled(self, best: Best, rank: Rank) -> Bool {
  opaque

  count = @count_with(rank)
  not is_consistent(@tree, @shortcuts.links)
    or not (rank < @ranks.items.size and 0 < count <= u32.max_value())
    or best.covers(addition(@ranks.items[rank], u32(count)))
}

spec fn LargeCart.improves(self, before: Best, after: Best) -> Bool {
  @fits(after)
    and after.limit == before.limit
    and every rank: Rank { @is_settled(after, rank) or not @is_settled(before, rank) }
}

// Takes a cart of two or more ranks.
fn Shortcuts.suggest_for_large(
  self,
  tree: Tree,
  ranks: Numbering,
  path: [Rank],
  limit: Size,
) -> List<Suggestion> {
  proved require @fit(tree, ranks) and is_path(path, ranks) and limit > 0
  claim never panics
  claim terminates
  claim result.size <= limit
    and is_best_first(result)
    and are_stored(result, tree, @links, ranks, path)
  claim if is_consistent(tree, @links) { are_the_best(result, limit, tree, @links, ranks, path) }

  proof unpopular_has_no_additions(tree, @links, ranks, path, limit)
  bounds = @scarcest_pair(tree, ranks, path) else return []
  list = @pairs.of(bounds.pair)
  list.prefetch(0)
  list.prefetch(8)

  nodes = @nodes_along(tree, ranks, path) else return []
  cart = LargeCart { shortcuts: self, tree, ranks, path, nodes }
  var best = Best.new(limit)
  cart.offer_commoner(edit best)
  cart.offer_rarer(list, bounds.partner, edit best)
  cart.suggestions(best)
}

data Pair { pair: Size, partner: Rank }

// Returns the one of the rarest item's pairs that's in the fewest orders, unless one is unpopular.
fn Shortcuts.scarcest_pair(self, tree: Tree, ranks: Numbering, path: [Rank]) -> Pair? {
  proved require @fit(tree, ranks) and is_path(path, ranks)
  claim never panics
  claim terminates
  claim if result is some(found) { @is_pair_in(path, found) }
  claim if result is none and is_consistent(tree, @links) { count_for(tree, @links, path) == 0 }

  proof pair_bounds_cart(tree, @links, path, path[1])

  var scarcest = Pair { pair: try @pair_of(path[0], path[1]), partner: path[1] }
  for partner in path[2..] {
    proof @fit_at(tree, ranks, path[0], partner)

    pair = try @pair_of(path[0], partner)
    if @pairs.sets[pair].excess < @pairs.sets[scarcest.pair].excess {
      scarcest = Pair { pair, partner }
    }
  }

  scarcest
}

spec fn Shortcuts.is_pair_in(self, path: [Rank], found: Pair) -> Bool {
  path.has(found.partner)
    and found.partner != path[0]
    and @partners.place_of(path[0], found.partner) == Int(found.pair)
}

inline fn Shortcuts.nodes_along(self, tree: Tree, ranks: Numbering, path: [Rank]) -> List<Node>? {
  proved require @fit(tree, ranks) and is_path(path, ranks)
  claim never panics
  claim terminates
  claim if result is some(nodes) {
    nodes.size == path.size - 1 and are_ends(nodes, tree, @links, path)
  }

  claim if result is none { end_of(tree, @links, path) is none }

  var nodes = List<Node>()
  nodes.reserve(path.size)
  nodes.push(try @pair_node(tree, ranks, path))
  for depth in 2..path.size {
    invariant nodes.size == depth - 1
    invariant every i, node in nodes {
      node < tree.size() and end_of(tree, @links, path[..i + 2]) == Int(node)
    }

    proof if end_of(tree, @links, path[..depth + 1]) is none {
      dead_end(tree, @links, path, depth + 1)
    }

    nodes.push(try @links.follow(tree, nodes[depth - 2], path[depth]))
  }

  nodes
}

inline fn LargeCart.offer(self, item: Item, rank: Rank, count: u32, edit best: Best) {
  proved require @fits(best) and @ranks.number_of(item) == rank and 0 < count == @count_with(rank)
  claim never panics
  claim @improves(old best, best) and @is_settled(best, rank)

  packed = addition(item, count)
  if packed <= best.cutoff { best.offer(packed) }
}

// Offers the items that are commoner than all of the cart's, which come after it in the tree.
simd fn LargeCart.offer_commoner(self, edit best: Best) {
  proved require @fits(best)
  claim never panics
  claim terminates
  claim @improves(old best, best)
  claim every rank: Rank {
    @is_settled(best, rank) or place_in(@path, rank) < @path.size
  }

  last = @nodes[@nodes.size - 1]

  var followers = List.filled(@shortcuts.links.follower_count(@tree, last), Follower {})
  @shortcuts.links.list_followers(@tree, last, 0, edit followers)

  spec before = best
  for at, each in followers {
    invariant @improves(before, best) and every i in 0..at { @is_settled(best, followers[i].rank) }

    proof @commoner_comes_last(each.rank)
    @offer(@ranks.items[each.rank], each.rank, each.count, edit best)
  }

  prove every rank: Rank {
    @is_settled(best, rank) or place_in(@path, rank) < @path.size
  } by {
    @commoner_comes_last(rank)
  }
}

// Any other addition is also one to each of the cart's pairs, and has no higher a count than it has
// there. So only the top of one pair's list has to be tried.
simd fn LargeCart.offer_rarer(self, bounds: [Addition], partner: Rank, edit best: Best) {
  spec pair = [@path[0], partner]
  proved require is_part_of(pair, @path)
    and are_additions(bounds, @tree, @shortcuts.links, @ranks, pair)
  proved require @fits(best)
  proved require every rank: Rank {
    @is_settled(best, rank) or place_in(@path, rank) < @path.size
  }

  claim never panics
  claim terminates
  claim @improves(old best, best) and every rank: Rank { @is_settled(best, rank) }

  spec before = best
  var walks = [Walk {}; walks_at_once], size = 0, tried = 0
  while tried < bounds.size and bounds[tried] <= best.cutoff {
    invariant 0 <= tried <= bounds.size and 0 <= size < walks_at_once and @improves(before, best)
    invariant every i in 0..size { @is_candidate(walks[i]) }
    invariant every done in 0..tried {
      @is_settled(best, @rank_in(bounds[done]))
        or any i in 0..size { walks[i].rank == @rank_in(bounds[done]) }
    }

    item = suggestion_for(bounds[tried]).item
    rank = @ranks.get(item) else panic("an addition is a popular item")
    tried += 1
    place = find_place(@path, rank)
    proof @own_item_is_settled(best, rank)
    if place == @path.size or @path[place] == rank { continue }

    if place == 0 { @shortcuts.partners.starts.prefetch(rank) }
    walks[size] = Walk { item, rank, place }
    size += 1
    if size == walks_at_once {
      @finish_walks(edit walks, edit best)
      size = 0
    }
  }

  prove every later in tried..bounds.size { @is_settled(best, @rank_in(bounds[later])) } by {
    @poor_bound_settles(best, pair, bounds[later])
  }

  @finish_walks(edit walks[..size], edit best)
  prove every rank: Rank { @is_settled(best, rank) } by {
    @all_are_among_the_bounds(best, pair, bounds, rank)
  }
}

spec fn LargeCart.rank_in(self, packed: Addition) -> Rank {
  @ranks.number_of(item_in(packed)) else 0
}

inline fn find_place(path: [Rank], rank: Rank) -> Size {
  proved require is_falling(path)
  claim never panics
  claim result == place_in(path, rank)

  var place = 0
  for other in path { place += Int(other > rank) }

  place
}

inline fn LargeCart.suggestions(self, take best: Best) -> List<Suggestion> {
  proved require @fits(best) and every rank: Rank { @is_settled(best, rank) }
  spec links = @shortcuts.links
  claim never panics
  claim terminates
  claim result.size <= (old best).limit and is_best_first(result)
  claim are_stored(result, @tree, links, @ranks, @path)
  claim if is_consistent(@tree, links) {
    are_the_best(result, (old best).limit, @tree, links, @ranks, @path)
  }

  spec kept = best
  additions = best.finish()
  suggestions = suggestions_for(additions)
  prove every item: Item {
    count = count_with_item(@tree, links, @ranks, @path, item)
    count == 0
      or not is_consistent(@tree, links)
      or suggestions.any(each => each.item == item)
      or is_shut_out(suggestions, kept.limit, item, count)
  } by {
    if @ranks.number_of(item) is some(rank) {
      counts_fit(@tree, links, @path, rank)
      prove @is_settled(kept, rank)
      unfold @is_settled(kept, rank)
    }
  }

  suggestions
}
