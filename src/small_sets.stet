// Lists the popular sets of one, two and three items, by following the tree and its links.

must only panic explicitly

part proofs/small_sets

import ./levels { Level }
import ./links { Follower, Links }
import ./partners { Partners, are_partners }
import ./paths { count_for, end_of, short_ends }
import ./ranking { Rank }
import ./tree { Tree, root }

// A closed set of n items has about n^3 / 6 small sets in it, so they can far outnumber the nodes.
// They're only listed if there are no more than this many.
const sets_per_node = 2
const spare_sets = 4096

// The lists of additions have up to three entries for each set, at 32-bit positions.
internal const most_sets = 1 << 30

// Each set has its commonest item's rank. `singles` is by rank, a pair's leader is its rarer item's
// rank, and a triple's leader is the place of its two rarest items among the pairs.
internal data SmallSets {
  singles: List<Follower>,
  pairs: List<Follower>,
  partners: Partners,
  triples: List<Follower>,
}

// These are all of the tree's sets of up to three items, once each, with the counts that it gives.
internal spec fn SmallSets.are_from(self, tree: Tree, links: Links) -> Bool {
  opaque

  @have_sizes()
    and (every rank in 0..@singles.size { @is_single(tree, links, rank) })
    and (every pair in 0..@pairs.size { @is_pair(tree, links, pair) })
    and (every triple in 0..@triples.size { @is_triple(tree, links, triple) })
    and (every a: Rank, b: Rank { @has_pair(tree, links, a, b) })
    and (every a: Rank, b: Rank, c: Rank { @has_triple(tree, links, a, b, c) })
    and @has_distinct_triples()
}

internal spec fn SmallSets.have_sizes(self) -> Bool {
  @singles.size <= most_sets
    and @pairs.size + @triples.size <= most_sets
    and @partners.starts.size == @singles.size + 1
    and @partners.ranks.size == @pairs.size
}

internal spec fn stands_for(set: Follower, tree: Tree, links: Links, path: [Rank]) -> Bool {
  end_of(tree, links, path) == Int(set.node)
    and root < set.node < tree.size()
    and set.count == tree.count_of(set.node)
}

internal spec fn SmallSets.is_single(self, tree: Tree, links: Links, rank: Int) -> Bool {
  0 <= rank < @singles.size
    and @singles[rank].rank == rank
    and stands_for(@singles[rank], tree, links, [@singles[rank].rank])
}

internal spec fn SmallSets.is_pair(self, tree: Tree, links: Links, place: Int) -> Bool {
  pair = @pairs.get(place) else return false
  pair.rank < pair.leader < @singles.size
    and @partners.place_of(pair.leader, pair.rank) == place
    and stands_for(pair, tree, links, [pair.leader, pair.rank])
}

internal spec fn SmallSets.is_triple(self, tree: Tree, links: Links, place: Int) -> Bool {
  triple = @triples.get(place) else return false
  pair = @pairs.get(triple.leader) else return false
  triple.rank < pair.rank and stands_for(triple, tree, links, [pair.leader, pair.rank, triple.rank])
}

internal spec fn SmallSets.has_pair(self, tree: Tree, links: Links, a: Rank, b: Rank) -> Bool {
  place = @partners.place_of(a, b) else return end_of(tree, links, [a, b]) is none
  @pairs.get(place) is some(pair) and pair.leader == a and pair.rank == b
}

internal spec fn SmallSets.has_triple(
  self,
  tree: Tree,
  links: Links,
  a: Rank,
  b: Rank,
  c: Rank,
) -> Bool {
  end_of(tree, links, [a, b, c]) is none or any triple in @triples {
    @partners.place_of(a, b) == Int(triple.leader) and triple.rank == c
  }
}

internal spec fn SmallSets.has_distinct_triples(self) -> Bool {
  every later in 0..@triples.size {
    every earlier in 0..later {
      @triples[earlier].leader != @triples[later].leader
        or @triples[earlier].rank != @triples[later].rank
    }
  }
}

internal spec fn SmallSets.place_of_triple(self, a: Rank, b: Rank, c: Rank) -> Int? {
  opaque

  @triples.find_where(triple => @partners.place_of(a, b) == Int(triple.leader) and triple.rank == c)
}

internal proof fn SmallSets.sizes(self, tree: Tree, links: Links) {
  require @are_from(tree, links)
  claim @have_sizes()
}

internal proof fn SmallSets.single_at(self, tree: Tree, links: Links, rank: Int) {
  require @are_from(tree, links), 0 <= rank < @singles.size
  claim @is_single(tree, links, rank)
}

internal proof fn SmallSets.pair_at(self, tree: Tree, links: Links, place: Int) {
  require @are_from(tree, links), 0 <= place < @pairs.size
  claim @is_pair(tree, links, place)
}

internal proof fn SmallSets.triple_at(self, tree: Tree, links: Links, place: Int) {
  require @are_from(tree, links), 0 <= place < @triples.size
  claim @is_triple(tree, links, place) and @is_pair(tree, links, @triples[place].leader)
}

internal proof fn SmallSets.finds_pair(self, tree: Tree, links: Links, a: Rank, b: Rank) {
  require @are_from(tree, links)
  claim @has_pair(tree, links, a, b)
}

internal proof fn SmallSets.finds_triple(
  self,
  tree: Tree,
  links: Links,
  a: Rank,
  b: Rank,
  c: Rank,
) {
  require @are_from(tree, links)
  claim if end_of(tree, links, [a, b, c]) is not none {
    @place_of_triple(a, b, c) is some(place)
      and @triples.get(place) is some(triple)
      and @pairs.get(triple.leader) is some(pair)
      and pair.leader == a
      and pair.rank == b
      and triple.rank == c
  }

  prove @has_triple(tree, links, a, b, c)
}

internal proof fn SmallSets.triples_differ(self, tree: Tree, links: Links, i: Int, j: Int) {
  require @are_from(tree, links), 0 <= i <= j < @triples.size
  claim i == j or @triples[i].leader != @triples[j].leader or @triples[i].rank != @triples[j].rank
}

// Returns none if there are too many, or if a forged tree lacks an item.
internal fn SmallSets.of(tree: Tree, links: Links, item_count: Size) -> SmallSets? {
  proved require links.fit(tree) and tree.has_ranks_under(item_count)
  claim never panics
  claim terminates
  claim if result is some(sets) {
    sets.are_from(tree, links) and sets.singles.size == item_count
  }

  if tree.size() > most_sets { return none }
  budget = min(sets_per_node * tree.size() + spare_sets, most_sets)

  singles = try Level.after(tree, links, [Follower { node: u32(root) }], budget)
  if singles.sets.size != item_count { return none }
  if not every rank, single in singles.sets { single.rank == rank } { return none }

  pairs = try Level.after(tree, links, singles.sets, budget)
  triples = try Level.after(tree, links, pairs.sets, budget - pairs.sets.size)
  partners = partners_in(pairs)
  spec levels = (singles, pairs, triples)
  sets = SmallSets {
    singles: singles.into_sets(),
    pairs: pairs.into_sets(),
    partners,
    triples: triples.into_sets(),
  }

  proof levels_are_the_sets(sets, tree, links, levels.0, levels.1, levels.2)
  sets
}

fn partners_in(pairs: Level) -> Partners {
  proved require pairs.sets.size <= most_sets
  claim never panics
  claim terminates
  claim are_partners_in(result, pairs)

  starts = pairs.starts.map(start => u32(start))
  ranks = pairs.sets.map(pair => pair.rank)
  Partners.new(starts, ranks)
}

spec fn are_partners_in(partners: Partners, pairs: Level) -> Bool {
  partners.starts.size == pairs.starts.size
    and partners.ranks.size == pairs.sets.size
    and (every place, pair in pairs.sets { partners.place_of(pair.leader, pair.rank) == place })
    and every a: Rank, b: Rank {
      if partners.place_of(a, b) is some(place) {
        pairs.sets.get(place) is some(pair) and pair.leader == a and pair.rank == b
      }
    }
}
