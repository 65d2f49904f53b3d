// Shows that each walk ends at its item's count, or can be given up.
part of shortcuts

proof fn LargeCart.starts_at_a_pair(self, best: Best, walk: Walk) {
  require @is_candidate(walk), walk.place < 2
  claim if @pair_for(walk.rank) is some(pair) {
    @shortcuts.pairs.sets.get(pair) is some(set)
      and set.node < @tree.size()
      and @arrives_at(walk.rank, 2, set.node)
  } else {
    @is_settled(best, walk.rank)
  }

  (rarer, commoner) = (max(walk.rank, @path[0]), min(walk.rank, @path[0]))
  @shortcuts.fit_at(@tree, @ranks, rarer, commoner)
  if @pair_for(walk.rank) is none { @lost_walk_is_settled(best, walk.rank, 2) }
}

proof fn LargeCart.starts_on_the_path(self, walk: Walk) {
  require @is_candidate(walk), walk.place >= 2
  claim @nodes[walk.place - 2] < @tree.size()
    and @arrives_at(walk.rank, walk.place, @nodes[walk.place - 2])
}

proof fn LargeCart.lost_walk_is_settled(self, best: Best, rank: Rank, depth: Int) {
  require 0 <= depth <= @path.size + 1
  require end_of(@tree, @shortcuts.links, with_rank(@path, rank)[..depth]) is none
  claim @is_settled(best, rank)

  dead_end(@tree, @shortcuts.links, with_rank(@path, rank), depth)
}

// A walk's count only falls as it goes on.
proof fn LargeCart.after_a_step(self, best: Best, walk: Walk) {
  require @is_under_way(walk, 0)

  spec longer = with_rank(@path, walk.rank)
  claim if @shortcuts.links.next(@tree, walk.node, longer[walk.depth]) is some(node) {
    count = @tree.count_of(node)
    @arrives_at(walk.rank, walk.depth + 1, node)
      and count <= u32.max_value()
      and (walk.depth < @path.size or count == @count_with(walk.rank))
      and (addition(walk.item, u32(count)) <= best.cutoff or @is_settled(best, walk.rank))
  } else {
    @is_settled(best, walk.rank)
  }

  links = @shortcuts.links
  links.next_is_commoner(@tree, walk.node, longer[walk.depth])
  if links.next(@tree, walk.node, longer[walk.depth]) is some(node) {
    part_is_commoner(@tree, links, longer[..walk.depth + 1], longer)
  } else {
    @lost_walk_is_settled(best, walk.rank, walk.depth + 1)
  }
}
