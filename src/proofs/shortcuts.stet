// Shows that the shortcuts are the tree's, and that a glance turns no popular cart away.
part of shortcuts

proof fn Shortcuts.fit_at(self, tree: Tree, ranks: Numbering, rarer: Rank, commoner: Rank) {
  require @fit(tree, ranks)
  claim @have_sizes(tree, ranks) and @has_pair(tree, ranks, rarer, commoner)
  claim rarer >= ranks.items.size or @has_single(tree, ranks, rarer)

  unfold @fit(tree, ranks)
}

proof fn Shortcuts.fit_their_sets(self, sets: SmallSets, tree: Tree, ranks: Numbering) {
  require @links.fit(tree), tree.has_ranks_under(ranks.items.size), sets.are_from(tree, @links)
  require sets.singles.size == ranks.items.size, @partners == sets.partners
  require summarize(@summaries, sets, sets.pairs.size)
  require are_additions(@best_sellers, tree, @links, ranks, [])
  require @singles.describe_all(:singles, sets, tree, @links, ranks)
  require @pairs.describe_all(:pairs, sets, tree, @links, ranks)
  claim @fit(tree, ranks)

  sets.sizes(tree, @links)
  prove every rank: Rank { rank >= ranks.items.size or @has_single(tree, ranks, rank) } by {
    sets.single_at(tree, @links, rank)
    prove Carts.singles.path_at(sets, rank) == [rank]
  }

  prove every rarer: Rank, commoner: Rank { @has_pair(tree, ranks, rarer, commoner) } by {
    sets.finds_pair(tree, @links, rarer, commoner)
    if @partners.place_of(rarer, commoner) is some(pair) {
      prove Carts.pairs.path_at(sets, pair) == [rarer, commoner]
    }
  }

  unfold @fit(tree, ranks)
}

proof fn has_ends(path: [Rank], ranks: Numbering, items: [Item], rarest: Rank, commonest: Rank) {
  require is_path_for(path, ranks, items)
  require every item in items {
    ranks.number_of(item) is some(rank) and commonest <= rank <= rarest
  }

  require items.any(each => ranks.number_of(each) == rarest)
  require items.any(each => ranks.number_of(each) == commonest)
  claim is_falling(path)
    and path.size > 0
    and path[0] == rarest
    and path[path.size - 1] == commonest
  claim if rarest == commonest { path == [rarest] }
  claim if rarest != commonest and items.size == 2 { path == [rarest, commonest] }

  unfold is_path_for(path, ranks, items)
  prove every rank in path {
    ranks.number_of(ranks.items[rank]) == rank and commonest <= rank <= rarest
  }

  prove path.has(rarest) and path.has(commonest)
  if items.size == 2 and path.size > 2 { prove path[1] == rarest or path[1] == commonest }
}

// A cart is unpopular if its rarest item is with another of them.
proof fn pair_bounds_cart(tree: Tree, links: Links, path: [Rank], rank: Rank) {
  require is_falling(path), path.has(rank), rank != path[0]
  claim is_part_of([path[0], rank], path)
  claim if is_consistent(tree, links) and end_of(tree, links, [path[0], rank]) is none {
    count_for(tree, links, path) == 0
  }

  part_is_commoner(tree, links, [path[0], rank], path)
}

proof fn Shortcuts.summary_has_all_or_lacks_a_pair(
  self,
  tree: Tree,
  ranks: Numbering,
  items: [Item],
  path: [Rank],
  size: Int,
) {
  require @fit(tree, ranks), is_path_for(path, ranks, items), path.size > 0, 0 <= size <= items.size
  decreases size
  claim path[0] < @summaries.size
  claim may_have(@summaries[path[0]], wanted_for(ranks, items, size))
    or not is_consistent(tree, @links)
    or count_for(tree, @links, path) == 0

  unfold is_path_for(path, ranks, items)
  @fit_the_tree(tree, ranks)
  if size > 0 {
    @summary_has_all_or_lacks_a_pair(tree, ranks, items, path, size - 1)
    rank = ranks.number_of(items[size - 1]) else 0
    @fit_at(tree, ranks, path[0], rank)
    if rank != path[0] { pair_bounds_cart(tree, @links, path, rank) }
    may_have_both(@summaries[path[0]], wanted_for(ranks, items, size - 1), bits_for(rank))
  }
}
