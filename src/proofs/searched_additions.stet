// Shows that each item of a cart's supersets is offered, or is too poor to matter.
part of search

proof fn Offers.highest_is_covered(self, best: Shortlist, item: Item) {
  require every node in root + 1..@tree.size() {
    @has_seen(best, node) or not contains(@tree, node, @cart)
  }

  spec count = highest_with(@tree, @ranks, @cart, item)
  claim count == 0 or (0 < count <= u32.max_value() and best.covers(addition(item, u32(count))))

  if @ranks.number_of(item) is some(rank)
      and commonest_superset(@tree, @cart + [rank]) is some(node) {
    @tree.sound_at(node)
  }
}

proof fn Offers.child_adds_an_item(self, parent: Int, child: Int) {
  require contains(@tree, parent, @cart), @tree.is_child(parent, child)
  claim root < child < @tree.size() and contains(@tree, child, @cart)
  claim has_rank(@tree, child, @tree.rank_of(child)) and not @cart.has(@tree.rank_of(child))

  @tree.is_the_parent(parent, child)
  has_only_rarer_ranks(@tree, parent, @tree.rank_of(child))
}

proof fn Offers.stays_settled(self, before: Shortlist, after: Shortlist, rank: Rank, count: Int) {
  require grows(before, after)
  claim @is_settled(after, rank, count) or not @is_settled(before, rank, count)
}

proof fn Offers.stays_seen(self, before: Shortlist, after: Shortlist, node: Int) {
  require grows(before, after)
  claim @has_seen(after, node) or not @has_seen(before, node)
}

proof fn Offers.branch_stays_seen(self, before: Shortlist, after: Shortlist, top: Int) {
  require grows(before, after)
  claim @has_seen_branch(after, top) or not @has_seen_branch(before, top)

  prove every node in root + 1..@tree.size() {
    @has_seen(after, node) or not @has_seen(before, node)
  }
}

proof fn Offers.stays_dealt_with(
  self,
  before: Shortlist,
  after: Shortlist,
  top: Int,
  waiting: [Node],
  more: [Node],
) {
  require grows(before, after), waiting.is_prefix_of(more), @is_dealt_with(before, top, waiting)
  claim @is_dealt_with(after, top, more)

  @stays_settled(before, after, @tree.rank_of(top), @tree.count_of(top))
}

proof fn Offers.poor_branch_is_offered(self, best: Shortlist, top: Int) {
  require root < top < @tree.size(), is_floor(best, @tree.count_of(top) + 1)
  claim every node in root + 1..@tree.size() {
    @is_offered(best, node) or not is_under(@tree, node, top)
  } by {
    inherits(@tree, node, top)
  }
}

proof fn Offers.poor_branch_is_seen(self, best: Shortlist, top: Int, floor: Int) {
  require root < top < @tree.size(), is_floor(best, floor), @tree.count_of(top) < floor
  claim @has_seen_branch(best, top)

  prove every node in root + 1..@tree.size() {
    @has_seen(best, node) or not is_under(@tree, node, top)
  } by {
    inherits(@tree, node, top)
  }
}

// Each item of a node was offered where it joined the path, with no lower a count.
proof fn Offers.sees_all_below(self, best: Shortlist, top: Int, node: Int) {
  require root <= top <= node < @tree.size(), is_under(@tree, node, top)
  require top == root or @has_seen(best, top), @are_offered_below(best, top, [])
  decreases node
  claim @has_seen(best, node)

  if node != top {
    parent = @tree.parent_of(node)
    @tree.has_a_parent(node)
    @sees_all_below(best, top, parent)
  }
}
