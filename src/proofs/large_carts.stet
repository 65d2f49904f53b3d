// Shows that no addition to a large cart is passed over.
part of shortcuts

proof fn unpopular_has_no_additions(
  tree: Tree,
  links: Links,
  ranks: Numbering,
  path: [Rank],
  limit: Int,
) {
  require is_falling(path), path.size > 0
  claim if is_consistent(tree, links) and count_for(tree, links, path) == 0 {
    are_the_best([], limit, tree, links, ranks, path)
  }
}

proof fn LargeCart.node_at(self, size: Int) {
  require 2 <= size <= @path.size
  claim @nodes[size - 2] < @tree.size()
    and end_of(@tree, @shortcuts.links, @path[..size]) == Int(@nodes[size - 2])
}

proof fn LargeCart.commoner_comes_last(self, rank: Rank) {
  spec next = @shortcuts.links.next(@tree, @nodes[@nodes.size - 1], rank)
  claim if next is some(node) {
    rank < @ranks.items.size and 0 < @count_with(rank) == @tree.count_of(node)
  }

  claim if next is none and place_in(@path, rank) == @path.size { @count_with(rank) == 0 }

  links = @shortcuts.links
  @node_at(@path.size)
  ends_in_the_tree(@tree, links, @path)
  links.next_is_commoner(@tree, @nodes[@nodes.size - 1], rank)
}

proof fn LargeCart.own_item_is_settled(self, best: Best, rank: Rank) {
  claim if @path.has(rank) {
    @is_settled(best, rank) and @path.get(place_in(@path, rank)) == rank
  }
}

proof fn LargeCart.poor_bound_settles(self, best: Best, pair: [Rank], bound: Addition) {
  require is_part_of(pair, @path), is_addition(bound, @tree, @shortcuts.links, @ranks, pair)
  require bound > best.cutoff
  claim @is_settled(best, @rank_in(bound))

  if is_consistent(@tree, @shortcuts.links) {
    additions_are_bounded(@tree, @shortcuts.links, pair, @path, @rank_in(bound))
  }
}

proof fn LargeCart.all_are_among_the_bounds(
  self,
  best: Best,
  pair: [Rank],
  bounds: [Addition],
  rank: Rank,
) {
  require is_part_of(pair, @path), are_additions(bounds, @tree, @shortcuts.links, @ranks, pair)
  require every packed in bounds { @is_settled(best, @rank_in(packed)) }
  claim @is_settled(best, rank)

  if is_consistent(@tree, @shortcuts.links) and rank < @ranks.items.size {
    additions_are_bounded(@tree, @shortcuts.links, pair, @path, rank)
    item = @ranks.items[rank]
    prove count_with_item(@tree, @shortcuts.links, @ranks, pair, item) >= @count_with(rank)
  }
}
