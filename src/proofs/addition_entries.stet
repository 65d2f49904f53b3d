// Shows that each addition that the tree gives has just one entry.
part of addition_lists

proof fn Carts.stands_at(self, sets: SmallSets, tree: Tree, links: Links, place: Int) {
  require sets.are_from(tree, links), 0 <= place < @among(sets).size
  claim small_sets.stands_for(@among(sets)[place], tree, links, @path_at(sets, place))
}

proof fn entry_is_in_range(carts: Carts, sets: SmallSets, tree: Tree, links: Links, i: Int) {
  require sets.are_from(tree, links), 0 <= i < carts.entry_count_of(sets)
  claim carts.has_entry(sets, i)
}

// An entry has the count that the tree gives for its cart and its item.
proof fn entry_is_an_addition(
  carts: Carts,
  sets: SmallSets,
  tree: Tree,
  links: Links,
  i: Int,
  cart: Int,
) {
  require sets.are_from(tree, links), carts.owner_of(sets, i) == cart
  claim 0
    < carts.count_of(sets, i)
    == count_with(tree, links, carts.path_at(sets, cart), carts.rank_of(sets, i))
}

// No cart has two entries for one item.
proof fn entries_differ(
  carts: Carts,
  sets: SmallSets,
  tree: Tree,
  links: Links,
  i: Int,
  j: Int,
  cart: Int,
) {
  require sets.are_from(tree, links), i < j
  require carts.owner_of(sets, i) == cart, carts.owner_of(sets, j) == cart
  claim carts.rank_of(sets, i) != carts.rank_of(sets, j)
}

// All that the tree can add to a cart has an entry.
proof fn addition_has_an_entry(
  carts: Carts,
  sets: SmallSets,
  tree: Tree,
  links: Links,
  cart: Int,
  rank: Rank,
) {
  require sets.are_from(tree, links), 0 <= cart < carts.among(sets).size
  require count_with(tree, links, carts.path_at(sets, cart), rank) != 0

  spec i = entry_for(carts, sets, cart, rank)
  claim 0 <= i < carts.entry_count_of(sets)
  claim carts.owner_of(sets, i) == cart and carts.rank_of(sets, i) == rank

  set = carts.among(sets)[cart]
  if carts is :singles {
    sets.single_at(tree, links, cart)
    short_counts(tree, links, set.rank, 0, rank)
    sets.finds_pair(tree, links, max(set.rank, rank), min(set.rank, rank))
  } else {
    sets.pair_at(tree, links, cart)
    sets.finds_triple(tree, links, rank, set.leader, set.rank)
    sets.finds_triple(tree, links, set.leader, max(set.rank, rank), min(set.rank, rank))
  }

  entry_is_in_range(carts, sets, tree, links, i)
}
