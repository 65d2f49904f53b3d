// A pair is an addition to each of its two items, and a triple to each of its three pairs. Each of
// those is an entry, and a set's entries are numbered together, from its commonest item's.
part of additions

// The carts that have lists.
internal type Carts = singles | pairs

internal fn Carts.among(self, sets: SmallSets) -> [Follower] {
  if self is :singles { sets.singles } else { sets.pairs }
}

internal spec fn Carts.path_at(self, sets: SmallSets, place: Int) -> [Rank] {
  set = @among(sets).get(place) else return []
  if self is :singles { [set.rank] } else { [set.leader, set.rank] }
}

spec fn Carts.entry_count_of(self, sets: SmallSets) -> Int {
  if self is :singles { 2 * sets.pairs.size } else { 3 * sets.triples.size }
}

fn Carts.entry_count(self, sets: SmallSets) -> Size {
  if self is :singles { 2 * sets.pairs.size } else { 3 * sets.triples.size }
}

spec fn Carts.has_entry(self, sets: SmallSets, i: Int) -> Bool {
  if not (0 <= i < @entry_count_of(sets)) { return false }
  if self is :singles {
    return sets.pairs[i / 2].rank < sets.pairs[i / 2].leader < sets.singles.size
  }

  triple = sets.triples[i / 3]
  pair = sets.pairs.get(triple.leader) else return false
  triple.rank < pair.rank < pair.leader < sets.singles.size == sets.partners.starts.size - 1
}

// The place of the cart that an entry adds to.
spec fn Carts.owner_of(self, sets: SmallSets, i: Int) -> Int? {
  opaque

  if not @has_entry(sets, i) { return none }
  if self is :singles {
    return Int(if i % 2 == 0 { sets.pairs[i / 2].leader } else { sets.pairs[i / 2].rank })
  }

  triple = sets.triples[i / 3]
  if i % 3 == 0 { return Int(triple.leader) }

  pair = sets.pairs[triple.leader]
  sets.partners.place_of(if i % 3 == 1 { pair.leader } else { pair.rank }, triple.rank)
}

inline fn Carts.owner(self, sets: SmallSets, i: Size) -> Size? {
  proved require @has_entry(sets, i)
  claim never panics
  claim terminates
  claim result == @owner_of(sets, i)
  claim if result is some(place) { place <= u32.max_value() }

  proof unfold @owner_of(sets, i)
  if self is :singles {
    return if i % 2 == 0 { sets.pairs[i / 2].leader } else { sets.pairs[i / 2].rank }
  }

  triple = sets.triples[i / 3]
  if i % 3 == 0 { return triple.leader }

  pair = sets.pairs[triple.leader]
  sets.partners.find(if i % 3 == 1 { pair.leader } else { pair.rank }, triple.rank, _ => {})
}

// The rank that an entry adds.
spec fn Carts.rank_of(self, sets: SmallSets, i: Int) -> Rank {
  opaque

  if @has_entry(sets, i) { @find_added(sets, i).0 } else { 0 }
}

spec fn Carts.count_of(self, sets: SmallSets, i: Int) -> Int {
  opaque

  if @has_entry(sets, i) { @find_added(sets, i).1 } else { 0 }
}

// Returns the rank that an entry adds, and the count with it.
inline fn Carts.added(self, sets: SmallSets, i: Size) -> (Rank, u32) {
  proved require @has_entry(sets, i)
  claim never panics
  claim result.0 == @rank_of(sets, i) < sets.singles.size and result.1 == @count_of(sets, i)

  proof {
    unfold @rank_of(sets, i)
    unfold @count_of(sets, i)
  }

  @find_added(sets, i)
}

inline fn Carts.find_added(self, sets: SmallSets, i: Size) -> (Rank, u32) {
  proved require @has_entry(sets, i)

  if self is :singles {
    pair = sets.pairs[i / 2]
    return (if i % 2 == 0 { pair.rank } else { pair.leader }, pair.count)
  }

  triple = sets.triples[i / 3]
  if i % 3 == 0 { return (triple.rank, triple.count) }

  pair = sets.pairs[triple.leader]
  (if i % 3 == 1 { pair.rank } else { pair.leader }, triple.count)
}

proof fn Carts.stands_at(self, sets: SmallSets, tree: Tree, links: Links, place: Int) {
  require sets.are_from(tree, links), 0 <= place < @among(sets).size
  claim small_sets.stands_for(@among(sets)[place], tree, links, @path_at(sets, place))

  if self is :singles {
    sets.single_at(tree, links, place)
  } else {
    sets.pair_at(tree, links, place)
  }
}

proof fn entry_is_in_range(carts: Carts, sets: SmallSets, tree: Tree, links: Links, i: Int) {
  require sets.are_from(tree, links), 0 <= i < carts.entry_count_of(sets)
  claim carts.has_entry(sets, i)

  sets.sizes(tree, links)
  if carts is :singles {
    sets.pair_at(tree, links, i / 2)
  } else {
    sets.triple_at(tree, links, i / 3)
  }
}

// An entry has the count that the tree gives for its cart and its item.
proof fn entry_is_an_addition(
  carts: Carts,
  sets: SmallSets,
  tree: Tree,
  links: Links,
  i: Int,
  cart: Int,
) {
  require sets.are_from(tree, links), carts.owner_of(sets, i) == cart
  claim 0
    < carts.count_of(sets, i)
    == count_with(tree, links, carts.path_at(sets, cart), carts.rank_of(sets, i))

  unfold carts.owner_of(sets, i)
  unfold carts.rank_of(sets, i)
  unfold carts.count_of(sets, i)
  rank = carts.rank_of(sets, i)
  if carts is :singles {
    sets.pair_at(tree, links, i / 2)
    sets.single_at(tree, links, cart)
    short_counts(tree, links, sets.singles[cart].rank, 0, rank)
  } else {
    sets.triple_at(tree, links, i / 3)
    triple = sets.triples[i / 3]
    pair = sets.pairs[triple.leader]
    sets.finds_pair(tree, links, pair.leader, triple.rank)
    sets.finds_pair(tree, links, pair.rank, triple.rank)
    short_counts(tree, links, sets.pairs[cart].leader, sets.pairs[cart].rank, rank)
  }
}

// No cart has two entries for one item.
proof fn entries_differ(
  carts: Carts,
  sets: SmallSets,
  tree: Tree,
  links: Links,
  i: Int,
  j: Int,
  cart: Int,
) {
  require sets.are_from(tree, links), i < j
  require carts.owner_of(sets, i) == cart, carts.owner_of(sets, j) == cart
  claim carts.rank_of(sets, i) != carts.rank_of(sets, j)

  unfold carts.owner_of(sets, i)
  unfold carts.owner_of(sets, j)
  unfold carts.rank_of(sets, i)
  unfold carts.rank_of(sets, j)
  if carts is :singles {
    sets.pair_at(tree, links, i / 2)
    sets.pair_at(tree, links, j / 2)
  } else {
    sets.triples_differ(tree, links, i / 3, j / 3)
    entry_splits_its_triple(sets, tree, links, i, cart)
    entry_splits_its_triple(sets, tree, links, j, cart)
  }
}

proof fn entry_splits_its_triple(sets: SmallSets, tree: Tree, links: Links, i: Int, cart: Int) {
  require sets.are_from(tree, links), Carts.pairs.owner_of(sets, i) == cart
  claim Carts.pairs.has_entry(sets, i) and 0 <= cart < sets.pairs.size
  claim {
    triple = sets.triples[i / 3]
    pair = sets.pairs[triple.leader]
    sets.partners.place_of(pair.leader, pair.rank) == Int(triple.leader)
      and sets.pairs[cart].leader == (if i % 3 == 2 { pair.rank } else { pair.leader })
      and sets.pairs[cart].rank == (if i % 3 == 0 { pair.rank } else { triple.rank })
  }

  unfold Carts.pairs.owner_of(sets, i)
  sets.triple_at(tree, links, i / 3)
  triple = sets.triples[i / 3]
  pair = sets.pairs[triple.leader]
  sets.finds_pair(tree, links, pair.leader, triple.rank)
  sets.finds_pair(tree, links, pair.rank, triple.rank)
}

// The entry that would add a rank to the cart at a place.
spec fn entry_for(carts: Carts, sets: SmallSets, cart: Int, rank: Rank) -> Int {
  set = carts.among(sets).get(cart) else return 0
  if carts is :singles {
    pair = sets.partners.place_of(max(set.rank, rank), min(set.rank, rank)) else 0
    2 * pair + Int(rank > set.rank)
  } else if rank > set.leader {
    3 * (sets.place_of_triple(rank, set.leader, set.rank) else 0) + 2
  } else {
    triple = sets.place_of_triple(set.leader, max(set.rank, rank), min(set.rank, rank)) else 0
    3 * triple + Int(rank > set.rank)
  }
}

// All that the tree can add to a cart has an entry.
proof fn addition_has_an_entry(
  carts: Carts,
  sets: SmallSets,
  tree: Tree,
  links: Links,
  cart: Int,
  rank: Rank,
) {
  require sets.are_from(tree, links), 0 <= cart < carts.among(sets).size
  require count_with(tree, links, carts.path_at(sets, cart), rank) != 0

  spec i = entry_for(carts, sets, cart, rank)
  claim 0 <= i < carts.entry_count_of(sets)
  claim carts.owner_of(sets, i) == cart and carts.rank_of(sets, i) == rank

  set = carts.among(sets)[cart]
  if carts is :singles {
    sets.single_at(tree, links, cart)
    short_counts(tree, links, set.rank, 0, rank)
    sets.finds_pair(tree, links, max(set.rank, rank), min(set.rank, rank))
  } else {
    sets.pair_at(tree, links, cart)
    short_counts(tree, links, set.leader, set.rank, rank)
    sets.finds_triple(tree, links, rank, set.leader, set.rank)
    sets.finds_triple(tree, links, set.leader, max(set.rank, rank), min(set.rank, rank))
  }

  entry_is_in_range(carts, sets, tree, links, i)
  unfold carts.owner_of(sets, i)
  unfold carts.rank_of(sets, i)
}
