// What the tree and its links say about a set of items. These are the terms in which counts and
// suggestions are proved. A path is a set's ranks, rarest first.
import ./links { Links }
import ./ranking { Rank }
import ./tree { Tree, root }

// The node at which a walk from the root with a path ends.
internal spec fn end_of(tree: Tree, links: Links, path: [Rank]) -> Int? {
  opaque

  if path.size == 0 { return root }
  links.next(tree, try end_of(tree, links, path[..path.size - 1]), path[path.size - 1])
}

// The count that's stored for a path, or 0 if it has none.
internal spec fn count_for(tree: Tree, links: Links, path: [Rank]) -> Int {
  end = end_of(tree, links, path) else return 0
  tree.count_of(end)
}

internal proof fn short_ends(tree: Tree, links: Links, a: Rank, b: Rank, c: Rank) {
  claim end_of(tree, links, [a]) == links.next(tree, root, a)
  claim end_of(tree, links, [a, b]) == step(tree, links, end_of(tree, links, [a]), b)
  claim end_of(tree, links, [a, b, c]) == step(tree, links, end_of(tree, links, [a, b]), c)
}

internal spec fn step(tree: Tree, links: Links, from: Int?, rank: Rank) -> Int? {
  links.next(tree, try from, rank)
}

internal proof fn one_step(tree: Tree, links: Links, path: [Rank], rank: Rank) {
  claim end_of(tree, links, path + [rank]) == step(tree, links, end_of(tree, links, path), rank)
}

internal spec fn is_falling(path: [Rank]) -> Bool {
  every later in 0..path.size {
    every earlier in 0..later { path[earlier] > path[later] }
  }
}

// How many of a path's ranks come before another.
internal spec fn place_in(path: [Rank], rank: Rank) -> Int {
  opaque

  claim 0 <= result <= path.size
  claim every i in 0..result { path[i] > rank }
  claim result == path.size or path[result] <= rank

  path.find_where(other => other <= rank) else path.size
}

internal spec fn with_rank(path: [Rank], rank: Rank) -> [Rank] {
  place = place_in(path, rank)
  path[..place] + [rank] + path[place..]
}

// The count that's stored for a path with one more rank, or 0 if the path has that rank already.
internal spec fn count_with(tree: Tree, links: Links, path: [Rank], rank: Rank) -> Int {
  opaque

  claim result == 0 or result >= tree.threshold

  if path.has(rank) { 0 } else { count_for(tree, links, with_rank(path, rank)) }
}

internal proof fn short_counts(tree: Tree, links: Links, a: Rank, b: Rank, rank: Rank) {
  claim count_with(tree, links, [], rank) == count_for(tree, links, [rank])
  claim count_with(tree, links, [a], rank)
    == if rank == a { 0 } else { count_for(tree, links, [max(a, rank), min(a, rank)]) }
  claim if a > b {
    count_with(tree, links, [a, b], rank)
      == if rank == a or rank == b {
        0
      } else if rank > a {
        count_for(tree, links, [rank, a, b])
      } else {
        count_for(tree, links, [a, max(b, rank), min(b, rank)])
      }
  }
}

internal spec data Path { ranks: List<Rank> }

// No set has a higher count than a part of it. That's true of a tree that was mined, and may not be
// of one that was forged.
internal spec fn is_consistent(tree: Tree, links: Links) -> Bool {
  opaque

  every part: Path, whole: Path {
    if is_part_of(part.ranks, whole.ranks) {
      count_for(tree, links, part.ranks) >= count_for(tree, links, whole.ranks)
    }
  }
}

internal spec fn is_part_of(part: [Rank], whole: [Rank]) -> Bool {
  part.size > 0
    and is_falling(part)
    and is_falling(whole)
    and every rank in part { whole.has(rank) }
}

internal proof fn part_is_commoner(tree: Tree, links: Links, part: [Rank], whole: [Rank]) {
  require is_part_of(part, whole)
  claim if is_consistent(tree, links) {
    count_for(tree, links, part) >= count_for(tree, links, whole)
  }
}

internal proof fn with_rank_has_them_all(path: [Rank], rank: Rank) {
  require is_falling(path), not path.has(rank)

  spec longer = with_rank(path, rank)
  claim is_falling(longer) and longer.has(rank) and longer.size == path.size + 1
  claim every other in path { longer.has(other) }
  claim every other in longer { other == rank or path.has(other) }
}

// Whatever is added to a cart, the count is no higher than the cart's, or than that of a part of
// the cart with the same addition.
internal proof fn additions_are_bounded(
  tree: Tree,
  links: Links,
  part: [Rank],
  cart: [Rank],
  rank: Rank,
) {
  require is_part_of(part, cart), is_consistent(tree, links)
  claim count_with(tree, links, cart, rank) <= count_with(tree, links, part, rank)
  claim count_with(tree, links, cart, rank) <= count_for(tree, links, part)

  if not cart.has(rank) {
    part_is_commoner(tree, links, with_rank(part, rank), with_rank(cart, rank))
  }
}

internal proof fn next_end(tree: Tree, links: Links, path: [Rank], size: Int) {
  require 0 <= size < path.size
  claim end_of(tree, links, path[..size + 1])
    == step(tree, links, end_of(tree, links, path[..size]), path[size])
}

// A walk that has lost its way doesn't find it again.
internal proof fn dead_end(tree: Tree, links: Links, path: [Rank], size: Int) {
  require 0 <= size <= path.size, end_of(tree, links, path[..size]) is none
  decreases path.size - size
  claim end_of(tree, links, path) is none

  if size < path.size { dead_end(tree, links, path, size + 1) }
}

internal proof fn ends_in_the_tree(tree: Tree, links: Links, path: [Rank]) {
  require links.fit(tree)
  decreases path.size
  claim if end_of(tree, links, path) is some(end) {
    0 <= end < tree.size()
      and if path.size > 0 {
        end != root
          and tree.rank_of(end) == path[path.size - 1]
          and tree.count_of(end) <= u32.max_value()
      }
  }

  if path.size > 0 {
    ends_in_the_tree(tree, links, path[..path.size - 1])
    if end_of(tree, links, path[..path.size - 1]) is some(node) {
      links.next_is_commoner(tree, node, path[path.size - 1])
    }
  }
}

internal proof fn counts_fit(tree: Tree, links: Links, path: [Rank], rank: Rank) {
  require links.fit(tree)
  claim count_with(tree, links, path, rank) <= u32.max_value()

  ends_in_the_tree(tree, links, with_rank(path, rank))
}
