// What's above and below a node. A node stands for the set of ranks on the path down to it.
import ./ranking { Rank }
import ./tree { Tree, root }

// A node is another, or is somewhere below it.
internal spec fn is_under(tree: Tree, node: Int, top: Int) -> Bool {
  opaque

  decreases max(node, 0)
  claim if result { node >= top } else { node != top }

  node == top or (tree.parent_of(node) < node and is_under(tree, tree.parent_of(node), top))
}

// The node with a rank on the path down to another, or else the root.
internal spec fn node_with(tree: Tree, node: Int, rank: Rank) -> Int {
  opaque

  decreases max(node, 0)
  claim result == root or (root < result <= node and tree.rank_of(result) == rank)

  if node <= root or tree.parent_of(node) >= node { return root }
  if tree.rank_of(node) == rank { node } else { node_with(tree, tree.parent_of(node), rank) }
}

internal spec fn has_rank(tree: Tree, node: Int, rank: Rank) -> Bool {
  node_with(tree, node, rank) != root
}

// A node's set has all of these ranks.
internal spec fn contains(tree: Tree, node: Int, ranks: [Rank]) -> Bool {
  every rank in ranks { has_rank(tree, node, rank) }
}

// A node's set has these ranks, and no others.
internal spec fn has_just(tree: Tree, node: Int, ranks: [Rank]) -> Bool {
  opaque

  contains(tree, node, ranks) and every other in root + 1..tree.size() {
    ranks.has(tree.rank_of(other)) or not has_rank(tree, node, tree.rank_of(other))
  }
}

// The count of the commonest stored set that has all of these ranks, or else 0.
internal spec fn highest_count(tree: Tree, ranks: [Rank]) -> Int {
  superset = commonest_superset(tree, ranks) else return 0
  tree.count_of(superset)
}

internal spec fn commonest_superset(tree: Tree, ranks: [Rank]) -> Int? {
  opaque

  claim is_commonest_superset(result, tree, ranks, tree.size())

  var best: Int? = none
  for node in 0..tree.size() {
    invariant is_commonest_superset(best, tree, ranks, node)

    if node != root and contains(tree, node, ranks) {
      if best is none or (best is some(other) and tree.count_of(other) < tree.count_of(node)) {
        best = node
      }
    }
  }

  best
}

// Among the nodes that come before `end`.
internal spec fn is_commonest_superset(best: Int?, tree: Tree, ranks: [Rank], end: Int) -> Bool {
  (if best is some(node) { root < node < end and contains(tree, node, ranks) })
    and every other in root + 1..end {
      not contains(tree, other, ranks)
        or (best is some(node) and tree.count_of(other) <= tree.count_of(node))
    }
}

// The child of `top` that another node is under.
internal spec fn way_down(tree: Tree, top: Int, node: Int) -> Int {
  opaque

  decreases max(node, 0)

  parent = tree.parent_of(node)
  if parent == top or parent >= node { node } else { way_down(tree, top, parent) }
}

internal proof fn is_under_a_child(tree: Tree, node: Int, top: Int) {
  require tree.is_sound(), root <= top < node < tree.size(), is_under(tree, node, top)
  decreases node

  spec child = way_down(tree, top, node)
  claim tree.is_child(top, child)
    and is_under(tree, node, child)
    and tree.parent_of(child) == top < child

  tree.has_a_parent(node)
  if tree.parent_of(node) != top { is_under_a_child(tree, tree.parent_of(node), top) }
}

internal proof fn is_under_the_root(tree: Tree, node: Int) {
  require tree.is_sound(), root <= node < tree.size()
  decreases node
  claim is_under(tree, node, root)

  if node != root { is_under_the_root(tree, tree.parent_of(node)) }
}

// A node has what its parent has, and one commoner item.
internal proof fn adds_its_rank(tree: Tree, node: Int) {
  require tree.is_sound(), root < node < tree.size()

  spec parent = tree.parent_of(node)
  claim parent < node and (parent == root or tree.rank_of(node) < tree.rank_of(parent))
  claim every rank: Rank {
    has_rank(tree, node, rank) == (rank == tree.rank_of(node) or has_rank(tree, parent, rank))
  }

  claim every top: Int { is_under(tree, node, top) or not is_under(tree, parent, top) }

  tree.has_a_parent(node)
}

internal proof fn has_only_rarer_ranks(tree: Tree, node: Int, rank: Rank) {
  require tree.is_sound(), root <= node < tree.size()
  decreases node
  claim if has_rank(tree, node, rank) {
    rank >= tree.rank_of(node) and is_under(tree, node, node_with(tree, node, rank))
  }

  if node != root {
    adds_its_rank(tree, node)
    has_only_rarer_ranks(tree, tree.parent_of(node), rank)
  }
}

// Going down, counts fall, and only commoner items are added.
internal proof fn inherits(tree: Tree, node: Int, top: Int) {
  require tree.is_sound(), root < top <= node < tree.size(), is_under(tree, node, top)
  decreases node
  claim tree.count_of(node) <= tree.count_of(top)
    and tree.rank_of(node) + Int(node != top) <= tree.rank_of(top)
  claim every rank: Rank {
    has_rank(tree, top, rank) == (has_rank(tree, node, rank) and rank >= tree.rank_of(top))
  }

  if node == top {
    prove every rank: Rank { not has_rank(tree, top, rank) or rank >= tree.rank_of(top) } by {
      has_only_rarer_ranks(tree, top, rank)
    }
  } else {
    tree.has_a_parent(node)
    inherits(tree, tree.parent_of(node), top)
  }
}

// All that's above a node is on one path.
internal proof fn is_on_one_path(tree: Tree, node: Int, one: Int, other: Int) {
  require is_under(tree, node, one), one >= other
  decreases max(node, 0)
  claim is_under(tree, node, other) == is_under(tree, one, other)

  if node != one { is_on_one_path(tree, tree.parent_of(node), one, other) }
}

internal proof fn same_ranks_same_count(tree: Tree, one: [Rank], other: [Rank]) {
  require every rank: Rank { one.has(rank) == other.has(rank) }
  claim highest_count(tree, one) == highest_count(tree, other)

  if commonest_superset(tree, one) is some(node) { prove contains(tree, node, other) }
  if commonest_superset(tree, other) is some(node) { prove contains(tree, node, one) }
}
