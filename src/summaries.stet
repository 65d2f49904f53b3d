// A word for each parent in the tree that says which items may be below it, so that a search can
// skip the branches that lack one.

must only panic explicitly

import ./ancestry { adds_its_rank, has_rank, inherits, is_under, is_under_a_child, way_down }
import ./ranking { Rank }
import ./tree { Node, Tree, root }

// A bit for each item. Items can share a bit, so only a clear one is certain.
internal type Summary = u64

// The commonest items are in most branches. They get bits of their own, since any item that shared
// one would seem to be everywhere too.
const own_bits = 16
const shared_bits = 48

internal fn bit_for(rank: Rank) -> Summary {
  u64(1) << if rank < own_bits { rank } else { own_bits + rank % shared_bits }
}

internal fn may_have(summary: Summary, wanted: Summary) -> Bool { summary & wanted == wanted }

// `words` has one for each parent, by its `Tree.parents_before`.
internal type Summaries { internal readonly words: List<Summary> }

internal spec fn Summaries.below_of(self, tree: Tree, node: Int) -> Summary {
  word_for(@words, tree, node)
}

spec fn word_for(words: [Summary], tree: Tree, node: Int) -> Summary {
  if tree.is_a_parent(node) { words.get(tree.parent_number(node)) else 0 } else { 0 }
}

// A parent's summary has each child's item and summary.
internal spec fn Summaries.fit(self, tree: Tree) -> Bool {
  opaque

  tree.is_sound() and @words.size == tree.parent_count() and are_done_from(@words, tree, 0)
}

spec fn are_done_from(words: [Summary], tree: Tree, number: Int) -> Bool {
  every node in root + 1..tree.size() {
    tree.family_number(node) < number
      or is_in(words.get(tree.family_number(node)) else 0, words, tree, node)
  }
}

spec fn is_in(summary: Summary, words: [Summary], tree: Tree, node: Int) -> Bool {
  may_have(summary, bit_for(tree.rank_of(node))) and may_have(summary, word_for(words, tree, node))
}

internal fn Summaries.new(tree: Tree) -> Summaries {
  proved require tree.is_sound()
  claim never panics
  claim terminates
  claim result.fit(tree)

  var words = List.filled(tree.parent_count(), u64(0))
  prove are_done_from(words, tree, words.size) by { tree.has_families_in_order() }

  // Children come after their parent, so going backward finishes them first.
  for parent in reverse 0..words.size {
    invariant words.size == tree.parent_count() and are_done_from(words, tree, parent)

    words[parent] = summary_of_family(words, tree, parent)
  }

  Summaries { words }
}

inline fn summary_of_family(words: [Summary], tree: Tree, number: Size) -> Summary {
  proved require tree.is_sound() and number < words.size == tree.parent_count()
  claim never panics
  claim terminates
  claim every node in root + 1..tree.size() {
    tree.family_number(node) != number or is_in(result, words, tree, node)
  }

  proof tree.has_its_family(number)

  children = tree.family(number)
  var summary = u64(0)
  for child in children.start..children.end {
    invariant every done in children.start..child { may_have(summary, bit_for(tree.rank_of(done))) }

    proof more_bits_keep_the_others(summary, bit_for(tree.rank_of(child)))
    summary |= bit_for(tree.rank(child))
  }

  var parent = tree.next_parent(children.start, children.end)
  var next = tree.parents_before(children.start)
  while parent < children.end {
    invariant children.start <= parent <= children.end and next == tree.parent_number(parent)
    invariant parent == children.end
      or (tree.is_a_parent(parent) and tree.parent_number(parent + 1) == next + 1 <= words.size)
    invariant every child in children.start..children.end {
      may_have(summary, bit_for(tree.rank_of(child)))
    }

    invariant every done in children.start..parent {
      may_have(summary, word_for(words, tree, done))
    }

    proof more_bits_keep_the_others(summary, words[next])
    summary |= words[next]
    next += 1
    parent = tree.next_parent(parent + 1, children.end)
  }

  summary
}

internal fn Summaries.below(self, tree: Tree, node: Node) -> Summary {
  proved require @fit(tree) and node < tree.size()
  claim never panics
  claim result == @below_of(tree, node)

  proof tree.has_a_number(node)

  if tree.has_children(node) { @words[tree.parents_before(node)] } else { 0 }
}

internal proof fn Summaries.fit_a_sound_tree(self, tree: Tree) {
  require @fit(tree)
  claim tree.is_sound() and tree.has_a_shape() and @words.size == tree.parent_count()
}

// A clear bit is certain: a summary has each item that's anywhere below.
internal proof fn Summaries.have_all_below(self, tree: Tree, node: Int, top: Int, rank: Rank) {
  require @fit(tree), root < top <= node < tree.size(), is_under(tree, node, top)
  require has_rank(tree, node, rank), rank < tree.rank_of(top)
  decreases node - top
  claim may_have(@below_of(tree, top), bit_for(rank)) and tree.is_a_parent(top)

  inherits(tree, node, top)
  is_under_a_child(tree, node, top)
  child = way_down(tree, top, node)
  adds_its_rank(tree, child)
  inherits(tree, node, child)
  prove is_in(@below_of(tree, top), @words, tree, child)
  if rank < tree.rank_of(child) { @have_all_below(tree, node, child, rank) }
}

internal proof fn has_what_its_parts_have(summary: Summary, part: Summary, wanted: Summary) {
  claim if may_have(summary, part) and may_have(part, wanted) { may_have(summary, wanted) }
}

internal proof fn more_bits_keep_the_others(summary: Summary, more: Summary) {
  claim may_have(summary | more, more)
  claim every wanted: Summary {
    may_have(summary | more, wanted) or not may_have(summary, wanted)
  }
}

internal proof fn may_have_both(summary: Summary, one: Summary, other: Summary) {
  claim may_have(summary, one | other) == (may_have(summary, one) and may_have(summary, other))
}
