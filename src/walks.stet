// Walks down the tree with a large cart and each of several items that might be added to it.
part of shortcuts

const walks_at_once = 16

// A walk down the tree with the cart and one more item, which goes at `place` among the cart's. It
// has taken `depth` items to reach `node`. If the item is among the first two, it starts at `pair`.
data Walk {
  item: Item = 0,
  rank: Rank = 0,
  place: Size = 0,
  depth: Size = 0,
  pair: Size = 0,
  node: Node = 0,
  children: Siblings = Siblings { start: 0, end: 0 },
}

spec fn LargeCart.is_candidate(self, walk: Walk) -> Bool {
  @ranks.number_of(walk.item) == walk.rank
    and not @path.has(walk.rank)
    and walk.place == place_in(@path, walk.rank) < @path.size
}

// A walk with a rank has got to a node, with that many of its items.
spec fn LargeCart.arrives_at(self, rank: Rank, depth: Int, node: Int) -> Bool {
  opaque

  2 <= depth <= @path.size + 1
    and end_of(@tree, @shortcuts.links, with_rank(@path, rank)[..depth]) == node
}

spec fn LargeCart.is_under_way(self, walk: Walk, least_depth: Int) -> Bool {
  @is_candidate(walk)
    and least_depth <= walk.depth <= @path.size
    and walk.node < @tree.size()
    and @arrives_at(walk.rank, walk.depth, walk.node)
}

// Each of the earlier walks is over, or is among the first `size` of these.
spec fn LargeCart.carry_on(self, best: Best, earlier: [Walk], walks: [Walk], size: Int) -> Bool {
  size <= walks.size and every walk in earlier {
    @is_settled(best, walk.rank) or any i in 0..size { walks[i].rank == walk.rank }
  }
}

inline fn Walk.next_rank(self, cart: [Rank]) -> Rank {
  proved require @place == place_in(cart, @rank) < cart.size and @depth <= cart.size
  claim never panics
  claim result == with_rank(cart, @rank)[@depth]

  other = cart[@depth - Int(@depth > @place)]
  if @depth == @place { @rank } else { other }
}

// Nearly every step of a walk waits for memory. So the walks go side by side, and each loop here
// fetches what the next will read for all of them.
simd fn LargeCart.finish_walks(self, edit walks: [Walk], edit best: Best) {
  proved require @fits(best) and every walk in walks { @is_candidate(walk) }
  claim never panics
  claim terminates
  claim @improves(old best, best) and every walk in old walks { @is_settled(best, walk.rank) }

  spec before = best
  spec given = walks
  var size = @start_walks(edit walks, best)

  // Each walk has taken at least this many items.
  var depth = 2
  while size > 0 {
    invariant 0 <= size and @carry_on(best, given, walks, size) and @improves(before, best)
    decreases @path.size + 1 - depth

    @find_children(edit walks, size)
    size = @take_a_step(edit walks, size, depth, edit best)
    depth += 1
  }
}

// Finds where each walk leaves the cart's own. Returns how many are left, which it moves to the
// front.
inline fn LargeCart.start_walks(self, edit walks: [Walk], best: Best) -> Size {
  proved require every walk in walks { @is_candidate(walk) }
  claim never panics
  claim terminates
  claim @carry_on(best, old walks, walks, result)
    and every i in 0..result { @is_under_way(walks[i], 2) }

  spec given = walks
  for walk in walks {
    if walk.place == 0 { @shortcuts.partners.prefetch(walk.rank) }
  }

  var size = 0
  for at in 0..walks.size {
    invariant 0 <= size <= at and every i in at..walks.size { walks[i] == given[i] }
    invariant every i in 0..size { @has_its_pair(walks[i]) }
    invariant every done in 0..at {
      @is_settled(best, given[done].rank) or any i in 0..size { walks[i].rank == given[done].rank }
    }

    var walk = walks[at]
    if walk.place < 2 {
      walk.pair =
        @shortcuts.pair_of(max(walk.rank, @path[0]), min(walk.rank, @path[0])) else continue
      @shortcuts.pairs.sets.prefetch(walk.pair)
    }

    walks[size] = walk
    size += 1
  }

  spec paired = walks
  for at in 0..size {
    invariant every i in 0..at {
      @is_under_way(walks[i], 2) and walks[i].rank == paired[i].rank
    }

    edit walk = walks[at]
    proof if walk.place < 2 { @starts_at_a_pair(best, walk) } else { @starts_on_the_path(walk) }
    walk.depth = max(walk.place, 2)
    walk.node = if walk.place < 2 {
      @shortcuts.pairs.sets[walk.pair].node
    } else {
      @nodes[walk.place - 2]
    }

    @tree.prefetch_shape(walk.node)
  }

  size
}

spec fn LargeCart.has_its_pair(self, walk: Walk) -> Bool {
  @is_candidate(walk) and (walk.place >= 2 or @pair_for(walk.rank) == Int(walk.pair))
}

spec fn LargeCart.pair_for(self, rank: Rank) -> Int? {
  @shortcuts.partners.place_of(max(rank, @path[0]), min(rank, @path[0]))
}

inline fn LargeCart.find_children(self, edit walks: [Walk], size: Size) {
  proved require size <= walks.size and every i in 0..size { @is_under_way(walks[i], 0) }
  claim never panics
  claim terminates
  claim every i in 0..size { walks[i] == with_children((old walks)[i], @tree) }
  claim every i in 0..size { (old walks)[i].rank == walks[i].rank }

  spec given = walks
  proof @shortcuts.fit_the_tree(@tree, @ranks)
  for walk in walks[..size] { @tree.prefetch_family(walk.node) }
  for at in 0..size {
    invariant every i in 0..at { walks[i] == with_children(given[i], @tree) }
    invariant every i in at..size { walks[i] == given[i] }

    walks[at].children = @tree.children(walks[at].node)
    @tree.prefetch_blocks(walks[at].children)
  }

  for walk in walks[..size] {
    proof @tree.sound_at(walk.node)
    @tree.prefetch_search(walk.children, walk.next_rank(@path))
  }
}

spec fn with_children(walk: Walk, tree: Tree) -> Walk {
  Walk { ..walk, children: tree.children_of(walk.node) }
}

// Takes each walk one item further. Returns how many go on, which it moves to the front.
inline fn LargeCart.take_a_step(
  self,
  edit walks: [Walk],
  size: Size,
  depth: Int,
  edit best: Best,
) -> Size {
  proved require @fits(best) and size <= walks.size
  proved require every i in 0..size {
    @is_under_way(walks[i], depth) and walks[i].children == @tree.children_of(walks[i].node)
  }

  claim never panics
  claim terminates
  claim @improves(old best, best) and result <= size
  claim every done in 0..size {
    @is_settled(best, (old walks)[done].rank)
      or any i in 0..result { walks[i].rank == (old walks)[done].rank }
  }

  claim every i in 0..result { @is_under_way(walks[i], depth + 1) }

  spec given = walks
  var kept = 0
  for at in 0..size {
    invariant 0 <= kept <= at and every i in at..size { walks[i] == given[i] }

    if @stepped(walks[at], edit best) is some(walk) {
      @tree.prefetch_shape(walk.node)
      walks[kept] = walk
      kept += 1
    }
  }

  kept
}

// Returns none if the walk is over, since it's lost, too poor to matter, or has offered its item.
inline fn LargeCart.stepped(self, walk: Walk, edit best: Best) -> Walk? {
  proved require @fits(best)
    and @is_under_way(walk, 0)
    and walk.children == @tree.children_of(walk.node)
  claim never panics
  claim terminates
  claim @improves(old best, best)
  claim if result is some(next) {
    next.rank == walk.rank and @is_under_way(next, walk.depth + 1)
  } else {
    @is_settled(best, walk.rank)
  }

  proof @after_a_step(best, walk)

  node = try @shortcuts.links.follow_from(@tree, walk.node, walk.children, walk.next_rank(@path))
  count = u32(@tree.count(node))
  if walk.depth == @path.size {
    @offer(walk.item, walk.rank, count, edit best)
    return none
  }

  if addition(walk.item, count) > best.cutoff {
    none
  } else {
    Walk { ..walk, node, depth: walk.depth + 1 }
  }
}
