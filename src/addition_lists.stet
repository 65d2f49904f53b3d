// Lists what can be added to the empty cart, to each item and to each popular pair, best first.

must only panic explicitly

part addition_entries, proofs/addition_lists, proofs/addition_entries

import parallel
import sorted/numbers

import ./addition {
  Addition, addition, are_additions, count_in, count_with_item, is_addition, are_strictly_sorted,
  item_in,
}
import ./dealing { Hands, deal, is_hand }
import ./links { Follower, Links }
import ./numbering { Item, Numbering }
import ./paths { count_for, count_with, end_of, short_counts, short_ends }
import ./ranking { Rank }
import ./small_sets { SmallSets }
import ./tree { Tree, root }

// A set is in `excess` more orders than the threshold. Its additions run from its `start` to the
// next one's.
internal data Listed { excess: u32, node: u32, start: u32 }

// `sets` ends with a spare one, for its `start`.
internal type AdditionLists { internal readonly sets: List<Listed>, all: List<Addition> }
  claim every set in 0..@sets.size - 1 {
    @all.slice(@sets[set].start, @sets[set + 1].start)?.is_sorted() == true
  }

internal inline fn AdditionLists.of(self, set: Size) -> [Addition] {
  proved require set < @sets.size - 1
  claim never panics
  claim result == @list_of(set)

  @all[@sets[set].start..@sets[set + 1].start]
}

internal spec fn AdditionLists.list_of(self, set: Int) -> [Addition] {
  if not (0 <= set < @sets.size - 1) { return [] }
  @all.slice(@sets[set].start, @sets[set + 1].start) else []
}

// The set at a place has the node, the count and the additions that the tree gives for a cart.
internal spec fn AdditionLists.describe(
  self,
  set: Int,
  tree: Tree,
  links: Links,
  ranks: Numbering,
  cart: [Rank],
) -> Bool {
  0 <= set < @sets.size - 1
    and end_of(tree, links, cart) == Int(@sets[set].node)
    and root < @sets[set].node < tree.size()
    and tree.threshold + @sets[set].excess == tree.count_of(@sets[set].node) <= u32.max_value()
    and are_additions(@list_of(set), tree, links, ranks, cart)
}

internal spec fn AdditionLists.describe_all(
  self,
  carts: Carts,
  sets: SmallSets,
  tree: Tree,
  links: Links,
  ranks: Numbering,
) -> Bool {
  every set in 0..carts.among(sets).size {
    @describe(set, tree, links, ranks, carts.path_at(sets, set))
  }
}

// Returns none if a forged tree has a triple without one of its pairs.
internal fn AdditionLists.new(
  carts: Carts,
  sets: SmallSets,
  tree: Tree,
  links: Links,
  ranks: Numbering,
) -> AdditionLists? {
  proved require sets.are_from(tree, links) and sets.singles.size == ranks.items.size
  claim never panics
  claim terminates
  claim if result is some(lists) { lists.describe_all(carts, sets, tree, links, ranks) }

  proof sets.sizes(tree, links)
  owners = try owners_of_entries(carts, sets, tree, links)
  own = carts.among(sets)
  var hands = deal(owners, own.size)
  starts = take hands.starts
  var all = take hands.all
  spec dealt = all
  parallel.parts(edit all, starts, (set, edit list) => {
    invariant all.size == owners.size
    invariant every done in 0..set {
      are_additions(
        all[starts[done]..starts[done + 1]],
        tree,
        links,
        ranks,
        carts.path_at(sets, done),
      )
    }

    invariant every later in set..own.size {
      is_hand(all[starts[later]..starts[later + 1]], owners, later)
    }

    prove list == dealt[starts[set]..starts[set + 1]]
    look_up_and_sort(edit list, set, owners, carts, sets, tree, links, ranks)
  })

  prove every set in 0..own.size {
    small_sets.stands_for(own[set], tree, links, carts.path_at(sets, set))
  } by {
    carts.stands_at(sets, tree, links, set)
  }

  listed = List.filled_by(starts.size, i => {
    if i == own.size { return Listed { excess: 0, node: 0, start: u32(starts[i]) } }
    Listed { excess: u32(own[i].count - tree.threshold), node: own[i].node, start: u32(starts[i]) }
  })

  prove every set in 0..own.size { all[starts[set]..starts[set + 1]].is_sorted() } by {
    unfold are_additions(
      all[starts[set]..starts[set + 1]],
      tree,
      links,
      ranks,
      carts.path_at(sets, set),
    )
  }

  AdditionLists { sets: listed, all }
}

// Returns the place of each entry's cart, unless one is missing.
fn owners_of_entries(carts: Carts, sets: SmallSets, tree: Tree, links: Links) -> List<u32>? {
  proved require sets.are_from(tree, links)
  claim never panics
  claim terminates
  claim if result is some(owners) { are_owners(owners, carts, sets) }

  missing = u32(carts.among(sets).size)
  owners =
    parallel.filled_by(carts.entry_count(sets), i => { u32(carts.owner(sets, i) else missing) })

  if owners.any(owner => owner >= missing) { none } else { owners }
}

spec fn are_owners(owners: [u32], carts: Carts, sets: SmallSets) -> Bool {
  owners.size == carts.entry_count_of(sets) and every i, owner in owners {
    owner < carts.among(sets).size and carts.owner_of(sets, i) == Int(owner)
  }
}

// Turns a cart's entries into its additions.
inline fn look_up_and_sort(
  edit list: [u64],
  set: Int,
  owners: [u32],
  carts: Carts,
  sets: SmallSets,
  tree: Tree,
  links: Links,
  ranks: Numbering,
) {
  spec cart = carts.path_at(sets, set)
  proved require sets.are_from(tree, links) and sets.singles.size == ranks.items.size
  proved require are_owners(owners, carts, sets) and is_hand(list, owners, set)
  proved require 0 <= set < carts.among(sets).size
  claim never panics
  claim terminates
  claim are_additions(list, tree, links, ranks, cart)

  spec entries = list
  for at in 0..list.size {
    // The list turns from entries' numbers into additions, in place.
    invariant every done in 0..at { is_entry(list[done], carts, sets, ranks, Int(entries[done])) }

    (rank, count) = carts.added(sets, Int(list[at]))
    list[at] = addition(ranks.items[rank], count)
  }

  spec unsorted = list
  proof entries_are_the_additions(unsorted, entries, set, owners, carts, sets, tree, links, ranks)
  if list.size > 1 { numbers.sort_u64s(edit list) }
  proof sorted_additions(list, unsorted, tree, links, ranks, cart)
}

spec fn is_entry(
  packed: Addition,
  carts: Carts,
  sets: SmallSets,
  ranks: Numbering,
  i: Int,
) -> Bool {
  ranks.number_of(item_in(packed)) == carts.rank_of(sets, i)
    and count_in(packed) == carts.count_of(sets, i)
}

spec fn are_unsorted_additions(
  list: [Addition],
  tree: Tree,
  links: Links,
  ranks: Numbering,
  cart: [Rank],
) -> Bool {
  opaque

  (every later in 0..list.size {
    every earlier in 0..later { list[earlier] != list[later] }
  })
    and (every packed in list { is_addition(packed, tree, links, ranks, cart) })
    and every item: Item {
      count_with_item(tree, links, ranks, cart, item) == 0
        or any packed in list { item_in(packed) == item }
    }
}

internal fn best_sellers(
  sets: SmallSets,
  tree: Tree,
  links: Links,
  ranks: Numbering,
) -> List<Addition> {
  proved require links.fit(tree) and tree.has_ranks_under(ranks.items.size)
  proved require sets.are_from(tree, links) and sets.singles.size == ranks.items.size
  claim never panics
  claim terminates
  claim are_additions(result, tree, links, ranks, [])

  var list =
    List.filled_by(ranks.items.size, rank => addition(ranks.items[rank], sets.singles[rank].count))
  proof ranks.has_no_repeats()

  prove every rank in 0..list.size { is_addition(list[rank], tree, links, ranks, []) }

  prove every item: Item {
    if ranks.number_of(item) is some(rank) { item_in(list[rank]) == item }
  }

  spec unsorted = list
  proof unfold are_unsorted_additions(unsorted, tree, links, ranks, [])
  numbers.sort_u64s(edit list)
  list
}
