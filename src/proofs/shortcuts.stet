// Shows that the shortcuts are the tree's, and that a glance turns no popular cart away.
part of shortcuts

proof fn Shortcuts.fit_at(self, tree: Tree, ranks: Numbering, rarer: Rank, commoner: Rank) {
  require @fit(tree, ranks)
  claim @have_sizes(tree, ranks) and @has_pair(tree, ranks, rarer, commoner)
  claim rarer >= ranks.items.size or @has_single(tree, ranks, rarer)
}

proof fn has_ends(path: [Rank], ranks: Numbering, items: [Item], rarest: Rank, commonest: Rank) {
  require is_path_for(path, ranks, items)
  require every item in items {
    ranks.number_of(item) is some(rank) and commonest <= rank <= rarest
  }

  require items.any(each => ranks.number_of(each) == rarest)
  require items.any(each => ranks.number_of(each) == commonest)
  claim is_falling(path)
    and path.size > 0
    and path[0] == rarest
    and path[path.size - 1] == commonest
  claim if rarest == commonest { path == [rarest] }
  claim if rarest != commonest and items.size == 2 { path == [rarest, commonest] }
}

// A cart is unpopular if its rarest item is with another of them.
proof fn pair_bounds_cart(tree: Tree, links: Links, path: [Rank], rank: Rank) {
  require is_falling(path), path.has(rank), rank != path[0]
  claim is_part_of([path[0], rank], path)
  claim if is_consistent(tree, links) and end_of(tree, links, [path[0], rank]) is none {
    count_for(tree, links, path) == 0
  }
}

proof fn Shortcuts.summary_has_all_or_lacks_a_pair(
  self,
  tree: Tree,
  ranks: Numbering,
  items: [Item],
  path: [Rank],
  size: Int,
) {
  require @fit(tree, ranks), is_path_for(path, ranks, items), path.size > 0, 0 <= size <= items.size
  decreases size
  claim path[0] < @summaries.size
  claim may_have(@summaries[path[0]], wanted_for(ranks, items, size))
    or not is_consistent(tree, @links)
    or count_for(tree, @links, path) == 0

  if size > 0 {
    @summary_has_all_or_lacks_a_pair(tree, ranks, items, path, size - 1)
    rank = ranks.number_of(items[size - 1]) else 0
    if rank != path[0] { pair_bounds_cart(tree, @links, path, rank) }
    may_have_both(@summaries[path[0]], wanted_for(ranks, items, size - 1), bits_for(rank))
  }
}
