// What the tree and its links say about a set of items. These are the terms in which counts and
// suggestions are proved. A path is a set's ranks, rarest first.
import ./links { Links }
import ./ranking { Rank }
import ./tree { Tree, root }

// The node at which a walk from the root with a path ends.
internal spec fn end_of(tree: Tree, links: Links, path: [Rank]) -> Int? {
  opaque

  if path.size == 0 { return root }
  links.next(tree, try end_of(tree, links, path[..path.size - 1]), path[path.size - 1])
}

// The count that's stored for a path, or 0 if it has none.
internal spec fn count_for(tree: Tree, links: Links, path: [Rank]) -> Int {
  end = end_of(tree, links, path) else return 0
  tree.count_of(end)
}

internal proof fn short_ends(tree: Tree, links: Links, a: Rank, b: Rank, c: Rank) {
  claim end_of(tree, links, [a]) == links.next(tree, root, a)
  claim end_of(tree, links, [a, b]) == step(tree, links, end_of(tree, links, [a]), b)
  claim end_of(tree, links, [a, b, c]) == step(tree, links, end_of(tree, links, [a, b]), c)

  unfold end_of(tree, links, [])
  one_step(tree, links, [], a)
  one_step(tree, links, [a], b)
  one_step(tree, links, [a, b], c)
}

internal spec fn step(tree: Tree, links: Links, from: Int?, rank: Rank) -> Int? {
  links.next(tree, try from, rank)
}

internal proof fn one_step(tree: Tree, links: Links, path: [Rank], rank: Rank) {
  claim end_of(tree, links, path + [rank]) == step(tree, links, end_of(tree, links, path), rank)

  unfold end_of(tree, links, path + [rank])
  prove (path + [rank])[..path.size] == path
}

internal spec fn is_falling(path: [Rank]) -> Bool {
  every later in 0..path.size {
    every earlier in 0..later { path[earlier] > path[later] }
  }
}

// How many of a path's ranks come before another.
internal spec fn place_in(path: [Rank], rank: Rank) -> Int {
  opaque

  claim 0 <= result <= path.size
  claim every i in 0..result { path[i] > rank }
  claim result == path.size or path[result] <= rank

  path.find_where(other => other <= rank) else path.size
}

internal spec fn with_rank(path: [Rank], rank: Rank) -> [Rank] {
  place = place_in(path, rank)
  path[..place] + [rank] + path[place..]
}

// The count that's stored for a path with one more rank, or 0 if the path has that rank already.
internal spec fn count_with(tree: Tree, links: Links, path: [Rank], rank: Rank) -> Int {
  opaque

  if path.has(rank) { 0 } else { count_for(tree, links, with_rank(path, rank)) }
}

internal proof fn short_counts(tree: Tree, links: Links, a: Rank, b: Rank, rank: Rank) {
  claim count_with(tree, links, [], rank) == count_for(tree, links, [rank])
  claim count_with(tree, links, [a], rank)
    == if rank == a { 0 } else { count_for(tree, links, [max(a, rank), min(a, rank)]) }
  claim if a > b {
    count_with(tree, links, [a, b], rank)
      == if rank == a or rank == b {
        0
      } else if rank > a {
        count_for(tree, links, [rank, a, b])
      } else {
        count_for(tree, links, [a, max(b, rank), min(b, rank)])
      }
  }

  unfold count_with(tree, links, [], rank)
  unfold count_with(tree, links, [a], rank)
  unfold count_with(tree, links, [a, b], rank)
  prove with_rank([], rank) == [rank]
  prove with_rank([a], rank) == [max(a, rank), min(a, rank)]
  prove if a > b and rank > a { with_rank([a, b], rank) == [rank, a, b] }
  prove if a > b and rank < a { with_rank([a, b], rank) == [a, max(b, rank), min(b, rank)] }
}
