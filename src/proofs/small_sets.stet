// Shows that three levels of followers are the sets of up to three items.
part of small_sets

proof fn levels_are_the_sets(
  sets: SmallSets,
  tree: Tree,
  links: Links,
  singles: Level,
  pairs: Level,
  triples: Level,
) {
  require links.fit(tree), tree.has_ranks_under(sets.singles.size), sets.have_sizes()
  require sets.singles == singles.sets, sets.pairs == pairs.sets, sets.triples == triples.sets
  require singles.follows(tree, links, [Follower { node: u32(root) }])
  require pairs.follows(tree, links, singles.sets), triples.follows(tree, links, pairs.sets)
  require every rank, single in singles.sets { single.rank == rank }
  require are_partners_in(sets.partners, pairs)
  claim sets.are_from(tree, links)

  links.fit_at(tree, root)
  prove every rank in 0..sets.singles.size { sets.is_single(tree, links, rank) } by {
    singles.set_at(tree, links, [Follower { node: u32(root) }], rank)
    short_ends(tree, links, sets.singles[rank].rank, 0, 0)
  }

  prove every place in 0..sets.pairs.size { sets.is_pair(tree, links, place) } by {
    pairs.set_at(tree, links, singles.sets, place)
    pair = sets.pairs[place]
    prove sets.is_single(tree, links, pair.leader)
    links.next_is_commoner(tree, root, pair.leader)
    links.next_is_commoner(tree, sets.singles[pair.leader].node, pair.rank)
    short_ends(tree, links, pair.leader, pair.rank, 0)
  }

  prove every place in 0..sets.triples.size { sets.is_triple(tree, links, place) } by {
    triples.set_at(tree, links, pairs.sets, place)
    triple = sets.triples[place]
    pair = sets.pairs[triple.leader]
    prove sets.is_pair(tree, links, triple.leader)
    pairs.set_at(tree, links, singles.sets, triple.leader)
    links.next_is_commoner(tree, sets.singles[pair.leader].node, pair.rank)
    links.next_is_commoner(tree, pair.node, triple.rank)
    short_ends(tree, links, pair.leader, pair.rank, triple.rank)
  }

  prove every a: Rank, b: Rank { sets.has_pair(tree, links, a, b) } by {
    short_ends(tree, links, a, b, 0)
    links.next_is_commoner(tree, root, a)
    if a < sets.singles.size {
      prove sets.is_single(tree, links, a)
      pairs.has_step(tree, links, singles.sets, a, b)
    }
  }

  prove every a: Rank, b: Rank, c: Rank { sets.has_triple(tree, links, a, b, c) } by {
    short_ends(tree, links, a, b, c)
    prove sets.has_pair(tree, links, a, b)
    if sets.partners.place_of(a, b) is some(place) {
      prove sets.is_pair(tree, links, place)
      triples.has_step(tree, links, pairs.sets, place, c)
    }
  }

  prove sets.has_distinct_triples() by { triples.is_grouped() }
  unfold sets.are_from(tree, links)
}
