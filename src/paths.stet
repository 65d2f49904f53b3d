// What the tree and its links say about a set of items. These are the terms in which counts and
// suggestions are proved. A path is a set's ranks, rarest first.
import ./links { Links }
import ./ranking { Rank }
import ./tree { Tree, root }

// The node at which a walk from the root with a path ends.
internal spec fn end_of(tree: Tree, links: Links, path: [Rank]) -> Int? {
  opaque

  if path.size == 0 { return root }
  links.next(tree, try end_of(tree, links, path[..path.size - 1]), path[path.size - 1])
}

// The count that's stored for a path, or 0 if it has none.
internal spec fn count_for(tree: Tree, links: Links, path: [Rank]) -> Int {
  end = end_of(tree, links, path) else return 0
  tree.count_of(end)
}

internal proof fn short_ends(tree: Tree, links: Links, a: Rank, b: Rank, c: Rank) {
  claim end_of(tree, links, [a]) == links.next(tree, root, a)
  claim end_of(tree, links, [a, b]) == step(tree, links, end_of(tree, links, [a]), b)
  claim end_of(tree, links, [a, b, c]) == step(tree, links, end_of(tree, links, [a, b]), c)

  unfold end_of(tree, links, [])
  one_step(tree, links, [], a)
  one_step(tree, links, [a], b)
  one_step(tree, links, [a, b], c)
}

internal spec fn step(tree: Tree, links: Links, from: Int?, rank: Rank) -> Int? {
  links.next(tree, try from, rank)
}

internal proof fn one_step(tree: Tree, links: Links, path: [Rank], rank: Rank) {
  claim end_of(tree, links, path + [rank]) == step(tree, links, end_of(tree, links, path), rank)

  unfold end_of(tree, links, path + [rank])
  prove (path + [rank])[..path.size] == path
}
