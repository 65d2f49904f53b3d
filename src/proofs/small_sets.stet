// Shows that three levels of followers are the sets of up to three items.
part of small_sets

proof fn levels_are_the_sets(
  sets: SmallSets,
  tree: Tree,
  links: Links,
  singles: Level,
  pairs: Level,
  triples: Level,
) {
  require links.fit(tree), tree.has_ranks_under(sets.singles.size), sets.have_sizes()
  require sets.singles == singles.sets, sets.pairs == pairs.sets, sets.triples == triples.sets
  require singles.follows(tree, links, [Follower { node: u32(root) }])
  require pairs.follows(tree, links, singles.sets), triples.follows(tree, links, pairs.sets)
  require every rank, single in singles.sets { single.rank == rank }
  require are_partners_in(sets.partners, pairs)
  claim sets.are_from(tree, links)

  prove every rank in 0..sets.singles.size { sets.is_single(tree, links, rank) } by {
    singles.set_at(tree, links, [Follower { node: u32(root) }], rank)
    short_ends(tree, links, sets.singles[rank].rank, 0, 0)
  }

  prove every place in 0..sets.pairs.size { sets.is_pair(tree, links, place) } by {
    pair = sets.pairs[place]
    links.next_is_commoner(tree, root, pair.leader)
  }

  prove every place in 0..sets.triples.size { sets.is_triple(tree, links, place) }

  prove every a: Rank, b: Rank { sets.has_pair(tree, links, a, b) } by {
    if a < sets.singles.size { prove sets.is_single(tree, links, a) }
  }

  prove every a: Rank, b: Rank, c: Rank { sets.has_triple(tree, links, a, b, c) } by {
    prove sets.has_pair(tree, links, a, b)
  }
}
