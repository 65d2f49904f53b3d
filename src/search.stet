// Answers a cart from the stored sets that contain it, in a tree that has no shortcuts. A cart here
// is a list of ranks, rarest first.

must only panic explicitly

part matches, searched_additions, proofs/matches, proofs/searched_additions

import ./addition { Addition, addition, count_in, item_in }
import ./ancestry {
  adds_its_rank, commonest_superset, contains, has_just, has_only_rarer_ranks, has_rank,
  highest_count, inherits, is_on_one_path, is_under, is_under_a_child, is_under_the_root, node_with,
  way_down,
}
import ./branches { BranchLists, Entry, is_list_for, leads_to }
import ./numbering { Item, Numbering }
import ./paths { is_falling }
import ./ranking { Rank }
import ./shortlist { Shortlist }
import ./suggestions {
  Suggestion, at_least, has_no_repeats, have_counts, is_best_first, is_shut_out,
  leave_out_none_better,
}
import ./summaries { Summaries, Summary, bit_for, has_what_its_parts_have, may_have, may_have_both }
import ./tree { Node, Tree, root }

// What a search needs to skip the branches that lack an item.
internal type Signposts { branches: BranchLists, summaries: Summaries }

internal spec fn Signposts.fit(self, tree: Tree, item_count: Int) -> Bool {
  @summaries.fit(tree)
    and tree.is_sound()
    and tree.has_ranks_under(item_count)
    and @branches.fit(tree, @summaries, item_count)
}

internal fn Signposts.new(tree: Tree, item_count: Size) -> Signposts {
  proved require tree.is_sound()
    and tree.has_ranks_under(item_count)
    and item_count <= u32.max_value()
  claim never panics
  claim terminates
  claim result.fit(tree, item_count)

  summaries = Summaries.new(tree)
  Signposts { branches: BranchLists.new(tree, summaries, item_count), summaries }
}

internal spec fn is_cart(cart: [Rank], item_count: Int) -> Bool {
  is_falling(cart) and every rank in cart { rank < item_count }
}

// Returns the count of the commonest stored superset of a cart, which is the cart's own count. An
// unpopular cart has no stored superset.
internal fn Signposts.count(self, tree: Tree, item_count: Size, cart: [Rank]) -> Int? {
  require not cart.is_empty()
  proved require @fit(tree, item_count) and is_cart(cart, item_count)
  claim never panics
  claim terminates
  claim if result is some(count) {
    count >= tree.threshold
      and (count == highest_count(tree, cart) or has_own_count(tree, cart, count))
  } else {
    highest_count(tree, cart) == 0
  }

  if tree.node_for(cart) is some(node) { return tree.count(node) }

  query = Query.new(self, tree, item_count, cart)
  var progress = query.start(), best = 0
  loop {
    invariant best <= highest_count(tree, cart)
    invariant every node in root + 1..tree.size() {
      not query.is_match(node) or tree.count_of(node) <= best or query.is_ahead(progress, node)
    }

    decreases (query.branches().size - progress.place, load_of(tree, progress.leads))

    best = tree.count(query.next_match(edit progress, best + 1) else break)
  }

  proof if commonest_superset(tree, cart) is some(node) { query.is_under_a_match(node) }
  if best == 0 { none } else { best }
}

// The cart is a stored set, with this count.
internal spec fn has_own_count(tree: Tree, cart: [Rank], count: Int) -> Bool {
  any node in root + 1..tree.size() { has_just(tree, node, cart) and tree.count_of(node) == count }
}
