// Answers a cart from a linked tree, with an index of the tree's first levels.
//
// A cart's items can only be together in its rarest item's branch, or where that branch's links
// lead. Most carts are turned away by a summary of what's there. One or two items have their count
// and their additions listed. A larger cart walks on down the tree from its rarest pair.

must only panic explicitly

part large_carts, walks, proofs/shortcuts, proofs/large_carts, proofs/walks

import parallel

import ./addition { Addition, addition, are_additions, count_with_item, is_addition, item_in }
import ./addition_lists { AdditionLists, Carts, best_sellers }
import ./best { Best }
import ./carts { has_rare_item, is_path_for, path_for, ranks_of }
import ./links { Follower, Links }
import ./numbering { Item, Numbering }
import ./partners { Partners }
import ./paths {
  additions_are_bounded, count_for, counts_fit, dead_end, end_of, ends_in_the_tree, is_consistent,
  is_falling, is_part_of, next_end, one_step, part_is_commoner, place_in, with_rank,
  with_rank_has_them_all,
}
import ./ranking { Rank }
import ./small_sets { SmallSets }
import ./suggestions {
  Suggestion, are_stored, are_the_best, is_best_first, is_shut_out, suggestion_for, suggestions_for,
  top_of,
}
import ./summaries { Summary, may_have, may_have_both, more_bits_keep_the_others }
import ./tree { Node, Siblings, Tree, root }

// A pair is a place in `partners` and in `pairs`. An item's summary has itself and its partners.
internal type Shortcuts {
  internal readonly links: Links,
  summaries: List<Summary>,
  partners: Partners,
  best_sellers: List<Addition>,
  singles: AdditionLists,
  pairs: AdditionLists,
}
  claim @best_sellers.is_sorted()

// Each shortcut gives what a walk down the tree would.
internal spec fn Shortcuts.fit(self, tree: Tree, ranks: Numbering) -> Bool {
  opaque

  @have_sizes(tree, ranks)
    and are_additions(@best_sellers, tree, @links, ranks, [])
    and (every rank: Rank { rank >= ranks.items.size or @has_single(tree, ranks, rank) })
    and every rarer: Rank, commoner: Rank { @has_pair(tree, ranks, rarer, commoner) }
}

spec fn Shortcuts.have_sizes(self, tree: Tree, ranks: Numbering) -> Bool {
  @links.fit(tree)
    and tree.has_ranks_under(ranks.items.size)
    and @summaries.size == ranks.items.size == @partners.starts.size - 1
}

spec fn Shortcuts.has_single(self, tree: Tree, ranks: Numbering, rank: Rank) -> Bool {
  @singles.describe(rank, tree, @links, ranks, [rank]) and is_summarized(@summaries, rank, rank)
}

spec fn Shortcuts.has_pair(
  self,
  tree: Tree,
  ranks: Numbering,
  rarer: Rank,
  commoner: Rank,
) -> Bool {
  pair =
    @partners.place_of(rarer, commoner) else return end_of(tree, @links, [rarer, commoner]) is none
  @pairs.describe(pair, tree, @links, ranks, [rarer, commoner])
    and is_summarized(@summaries, rarer, commoner)
}

spec fn is_summarized(summaries: [Summary], rarer: Rank, commoner: Rank) -> Bool {
  rarer < summaries.size and may_have(summaries[rarer], bits_for(commoner))
}

internal proof fn Shortcuts.fit_the_tree(self, tree: Tree, ranks: Numbering) {
  require @fit(tree, ranks)
  claim @links.fit(tree)
    and tree.is_sound()
    and tree.has_matching_parts()
    and @have_sizes(tree, ranks)
  claim are_additions(@best_sellers, tree, @links, ranks, [])
}

// Two bits for each item turn away more carts than one, since most items have few partners.
inline fn bits_for(rank: Rank) -> Summary {
  scrambled = rank *% 0x9e37_79b9
  (u64(1) << (scrambled >> 26)) | (u64(1) << ((scrambled >> 20) & 63))
}

// Returns none if a forged tree has a triple without one of its pairs.
internal fn Shortcuts.new(
  tree: Tree,
  take links: Links,
  take sets: SmallSets,
  ranks: Numbering,
) -> Shortcuts? {
  proved require links.fit(tree) and tree.has_ranks_under(ranks.items.size)
  proved require sets.are_from(tree, links) and sets.singles.size == ranks.items.size
  claim never panics
  claim terminates
  claim if result is some(shortcuts) { shortcuts.fit(tree, ranks) and shortcuts.links == old links }

  // The pairs' lists take as long as all the rest, and much of that is on one core.
  (for_pairs, (for_singles, best, summaries)) = parallel.both_complete(
    () => AdditionLists.new(:pairs, sets, tree, links, ranks),
    () => {
      lists = AdditionLists.new(:singles, sets, tree, links, ranks)
      (lists, best_sellers(sets, tree, links, ranks), summaries_of(sets, tree, links))
    },
  )

  singles = try for_singles
  pairs = try for_pairs

  Shortcuts { links, summaries, partners: take sets.partners, best_sellers: best, singles, pairs }
}

fn summaries_of(sets: SmallSets, tree: Tree, links: Links) -> List<Summary> {
  proved require sets.are_from(tree, links)
  claim never panics
  claim terminates
  claim summarize(result, sets, sets.pairs.size)

  var summaries = List.filled_by(sets.singles.size, rank => bits_for(u32(rank)))
  for at, pair in sets.pairs {
    invariant summarize(summaries, sets, at)

    proof more_bits_keep_the_others(summaries[pair.leader], bits_for(pair.rank))

    summaries[pair.leader] |= bits_for(pair.rank)
  }

  summaries
}

spec fn summarize(summaries: [Summary], sets: SmallSets, pair_count: Int) -> Bool {
  summaries.size == sets.singles.size
    and (every rank: Rank {
      rank >= summaries.size or is_summarized(summaries, rank, rank)
    })
    and every at, pair in sets.pairs {
      at >= pair_count or is_summarized(summaries, pair.leader, pair.rank)
    }
}

// What one look at each of a cart's items says about it.
type Glance = unpopular | single(Rank) | pair(Size) | larger

inline fn Shortcuts.glance(self, tree: Tree, ranks: Numbering, items: [Item]) -> Glance {
  proved require @fit(tree, ranks) and items.size > 0
  claim never panics
  claim terminates
  claim result is :unpopular or not has_rare_item(ranks, items)
  claim result is not :larger or items.size > 2
  claim if path_for(ranks, items) is some(path) { @is_glance_at(result, tree, path) }

  var rarest = u32(0), commonest = u32.max_value(), wanted = u64(0)
  for at, item in items {
    invariant every i in 0..at {
      ranks.number_of(items[i]) is some(rank) and commonest <= rank <= rarest
    }

    invariant if at == 0 {
      rarest == 0 and commonest == u32.max_value()
    } else {
      items.any(each => ranks.number_of(each) == rarest)
        and items.any(each => ranks.number_of(each) == commonest)
    }

    invariant wanted == wanted_for(ranks, items, at)

    rank = ranks.get(item) else return :unpopular
    (rarest, commonest) = (max(rarest, rank), min(commonest, rank))
    wanted |= bits_for(rank)
  }

  spec path = path_for(ranks, items) else []
  proof has_ends(path, ranks, items, rarest, commonest)
  if rarest == commonest { return :single(rarest) }

  proof @summary_has_all_or_lacks_a_pair(tree, ranks, items, path, items.size)
  if not may_have(@summaries[rarest], wanted) { return :unpopular }

  proof @fit_at(tree, ranks, rarest, commonest)

  pair = @pair_of(rarest, commonest) else return :unpopular
  if items.size == 2 { :pair(pair) } else { :larger }
}

spec fn Shortcuts.is_glance_at(self, glance: Glance, tree: Tree, path: [Rank]) -> Bool {
  match glance {
    :unpopular => not is_consistent(tree, @links) or count_for(tree, @links, path) == 0
    :single(rank) => path == [rank] and rank < @summaries.size
    :pair(pair) => path.size == 2
      and @partners.place_of(path[0], path[1]) == Int(pair)
      and path == [path[0], path[1]]
    :larger => path.size >= 2
  }
}

// The bits of the first few items.
spec fn wanted_for(ranks: Numbering, items: [Item], size: Int) -> Summary {
  decreases max(size, 0)

  if not (0 < size <= items.size) { return 0 }
  wanted_for(ranks, items, size - 1) | bits_for(ranks.number_of(items[size - 1]) else 0)
}

fn Shortcuts.pair_of(self, rarer: Rank, commoner: Rank) -> Size? {
  proved require rarer < @partners.starts.size - 1
  claim never panics
  claim terminates
  claim result == @partners.place_of(rarer, commoner)

  @partners.find(rarer, commoner, place => @pairs.sets.prefetch(place))
}

// Counts a cart that isn't empty, unless it's unpopular.
internal fn Shortcuts.count(self, tree: Tree, ranks: Numbering, items: [Item]) -> Int? {
  proved require @fit(tree, ranks) and items.size > 0
  claim never panics
  claim terminates
  claim if result is some(count) {
    path_for(ranks, items) is some(path)
      and tree.threshold <= count == count_for(tree, @links, path)
  }

  claim if result is none and is_consistent(tree, @links) and path_for(ranks, items) is some(path) {
    count_for(tree, @links, path) == 0
  }

  match @glance(tree, ranks, items) {
    :unpopular => none
    :single(rank) => tree.threshold + @singles.sets[rank].excess
    :pair(pair) => tree.threshold + @pairs.sets[pair].excess
    :larger => {
      cart = try ranks_of(ranks, items)
      proof ends_in_the_tree(tree, @links, cart)

      tree.count(try @walk(tree, ranks, cart))
    }
  }
}

// Returns the node for a cart's two rarest items.
fn Shortcuts.pair_node(self, tree: Tree, ranks: Numbering, cart: [Rank]) -> Node? {
  proved require @fit(tree, ranks) and cart.size >= 2 and cart[0] < ranks.items.size
  claim never panics
  claim terminates
  claim result == end_of(tree, @links, cart[..2])
  claim if result is some(node) {
    root < node < tree.size()
  } else {
    end_of(tree, @links, cart) is none
  }

  proof if end_of(tree, @links, cart[..2]) is none { dead_end(tree, @links, cart, 2) }
  @pairs.sets[try @pair_of(cart[0], cart[1])].node
}

fn Shortcuts.walk(self, tree: Tree, ranks: Numbering, cart: [Rank]) -> Node? {
  proved require @fit(tree, ranks) and cart.size >= 2 and cart[0] < ranks.items.size
  claim never panics
  claim terminates
  claim result == end_of(tree, @links, cart)

  var node = try @pair_node(tree, ranks, cart)
  for depth in 2..cart.size {
    invariant 0 <= node < tree.size() and end_of(tree, @links, cart[..depth]) == node

    proof if end_of(tree, @links, cart[..depth + 1]) is none {
      dead_end(tree, @links, cart, depth + 1)
    }

    node = try @links.follow(tree, node, cart[depth])
  }

  node
}

// Returns all that can be added to a cart of up to two items, best first.
internal fn Shortcuts.list_for(self, tree: Tree, ranks: Numbering, items: [Item]) -> [Addition] {
  proved require @fit(tree, ranks) and items.size <= 2
  claim never panics
  claim terminates
  claim if path_for(ranks, items) is some(path) {
    are_additions(result, tree, @links, ranks, path)
      or (result.is_empty() and not is_consistent(tree, @links))
  } else {
    result.is_empty()
  }

  spec path = path_for(ranks, items) else []
  if items.is_empty() {
    prove path == []
    return @best_sellers
  }

  match @glance(tree, ranks, items) {
    :single(rank) => {
      proof @fit_at(tree, ranks, rank, rank)
      @singles.of(rank)
    }
    :pair(pair) => @pairs.of(pair)
    :unpopular | :larger => {
      proof if path_for(ranks, items) is not none {
        unpopular_has_no_additions(tree, @links, ranks, path, 1)
      }

      @best_sellers[..0]
    }
  }
}

internal fn Shortcuts.suggest(
  self,
  tree: Tree,
  ranks: Numbering,
  items: [Item],
  limit: Size,
) -> List<Suggestion> {
  proved require @fit(tree, ranks) and limit > 0
  claim never panics
  claim terminates
  claim result.size <= limit and is_best_first(result)
  claim if path_for(ranks, items) is some(path) {
    are_stored(result, tree, @links, ranks, path)
      and if is_consistent(tree, @links) { are_the_best(result, limit, tree, @links, ranks, path) }
  } else {
    result.is_empty()
  }

  spec path = path_for(ranks, items) else []

  if items.is_empty() {
    prove path == []
    return top_of(@best_sellers, limit, tree, @links, ranks, proof_only(path))
  }

  match @glance(tree, ranks, items) {
    :unpopular => {
      proof if path_for(ranks, items) is not none {
        unpopular_has_no_additions(tree, @links, ranks, path, limit)
      }

      []
    }
    :single(rank) => top_of(@singles.of(rank), limit, tree, @links, ranks, proof_only(path))
    :pair(pair) => top_of(@pairs.of(pair), limit, tree, @links, ranks, proof_only(path))
    :larger => @suggest_for_large(tree, ranks, ranks_of(ranks, items) else return [], limit)
  }
}
