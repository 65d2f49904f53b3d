// A pair is an addition to each of its two items, and a triple to each of its three pairs. Each of
// those is an entry, and a set's entries are numbered together, from its commonest item's.
part of addition_lists

// The carts that have lists.
internal type Carts = singles | pairs

internal fn Carts.among(self, sets: SmallSets) -> [Follower] {
  if self is :singles { sets.singles } else { sets.pairs }
}

internal spec fn Carts.path_at(self, sets: SmallSets, place: Int) -> [Rank] {
  set = @among(sets).get(place) else return []
  if self is :singles { [set.rank] } else { [set.leader, set.rank] }
}

spec fn Carts.entry_count_of(self, sets: SmallSets) -> Int {
  if self is :singles { 2 * sets.pairs.size } else { 3 * sets.triples.size }
}

fn Carts.entry_count(self, sets: SmallSets) -> Size {
  if self is :singles { 2 * sets.pairs.size } else { 3 * sets.triples.size }
}

spec fn Carts.has_entry(self, sets: SmallSets, i: Int) -> Bool {
  if not (0 <= i < @entry_count_of(sets)) { return false }
  if self is :singles {
    return sets.pairs[i / 2].rank < sets.pairs[i / 2].leader < sets.singles.size
  }

  triple = sets.triples[i / 3]
  pair = sets.pairs.get(triple.leader) else return false
  triple.rank < pair.rank < pair.leader < sets.singles.size == sets.partners.starts.size - 1
}

// The place of the cart that an entry adds to.
spec fn Carts.owner_of(self, sets: SmallSets, i: Int) -> Int? {
  opaque

  if not @has_entry(sets, i) { return none }
  if self is :singles {
    return Int(if i % 2 == 0 { sets.pairs[i / 2].leader } else { sets.pairs[i / 2].rank })
  }

  triple = sets.triples[i / 3]
  if i % 3 == 0 { return Int(triple.leader) }

  pair = sets.pairs[triple.leader]
  sets.partners.place_of(if i % 3 == 1 { pair.leader } else { pair.rank }, triple.rank)
}

inline fn Carts.owner(self, sets: SmallSets, i: Size) -> Size? {
  proved require @has_entry(sets, i)
  claim never panics
  claim terminates
  claim result == @owner_of(sets, i)
  claim if result is some(place) { place <= u32.max_value() }

  if self is :singles {
    return if i % 2 == 0 { sets.pairs[i / 2].leader } else { sets.pairs[i / 2].rank }
  }

  triple = sets.triples[i / 3]
  if i % 3 == 0 { return triple.leader }

  pair = sets.pairs[triple.leader]
  sets.partners.find(if i % 3 == 1 { pair.leader } else { pair.rank }, triple.rank, _ => {})
}

// The rank that an entry adds.
spec fn Carts.rank_of(self, sets: SmallSets, i: Int) -> Rank {
  opaque

  if @has_entry(sets, i) { @find_added(sets, i).0 } else { 0 }
}

spec fn Carts.count_of(self, sets: SmallSets, i: Int) -> Int {
  opaque

  if @has_entry(sets, i) { @find_added(sets, i).1 } else { 0 }
}

// Returns the rank that an entry adds, and the count with it.
inline fn Carts.added(self, sets: SmallSets, i: Size) -> (Rank, u32) {
  proved require @has_entry(sets, i)
  claim never panics
  claim result.0 == @rank_of(sets, i) < sets.singles.size and result.1 == @count_of(sets, i)

  @find_added(sets, i)
}

inline fn Carts.find_added(self, sets: SmallSets, i: Size) -> (Rank, u32) {
  proved require @has_entry(sets, i)

  if self is :singles {
    pair = sets.pairs[i / 2]
    return (if i % 2 == 0 { pair.rank } else { pair.leader }, pair.count)
  }

  triple = sets.triples[i / 3]
  if i % 3 == 0 { return (triple.rank, triple.count) }

  pair = sets.pairs[triple.leader]
  (if i % 3 == 1 { pair.rank } else { pair.leader }, triple.count)
}

// The entry that would add a rank to the cart at a place.
spec fn entry_for(carts: Carts, sets: SmallSets, cart: Int, rank: Rank) -> Int {
  set = carts.among(sets).get(cart) else return 0
  if carts is :singles {
    pair = sets.partners.place_of(max(set.rank, rank), min(set.rank, rank)) else 0
    2 * pair + Int(rank > set.rank)
  } else if rank > set.leader {
    3 * (sets.place_of_triple(rank, set.leader, set.rank) else 0) + 2
  } else {
    triple = sets.place_of_triple(set.leader, max(set.rank, rank), min(set.rank, rank)) else 0
    3 * triple + Int(rank > set.rank)
  }
}
