// Shows that the two bits of each node make a tree, and that checking each node is enough.
part of tree

// A node is before a family's start just if it's in an earlier family.
proof fn Tree.starts_divide_families(self, number: Int, node: Int) {
  require @has_a_shape(), number >= 0, root <= node < @size()
  claim (node < @family_of(number).start) == (@family_number(node) < number)

  starts = @starts_family.bits
  start = starts.position_of(number)
  if start == @size() {
    if number < starts.ones_before(node + 1) { starts.has_a_position(number, node + 1) }
  } else if start <= node {
    starts.counts_rise(start, node + 1)
  } else {
    starts.counts_rise(node, start)
  }
}

proof fn Tree.is_in_a_family(self, node: Int) {
  require @has_a_shape(), root < node < @size()

  spec parent = @parent_of(node)
  claim parent < @size() and @is_a_parent(parent) and @is_child(parent, node)
  claim @parent_number(parent) == @family_number(node) < @parent_count()
  claim parent == @is_parent.bits.position_of(@family_number(node))

  @starts_family.bits.counts_rise(root + 1, node + 1)
  @starts_family.bits.counts_rise(node, @size())
  @is_parent.bits.has_a_position(@family_number(node), @size())
  @starts_divide_families(@family_number(node), node)
  @starts_divide_families(@family_number(node) + 1, node)
}

proof fn Tree.is_in_one_family(self, node: Int, child: Int) {
  require @has_a_shape(), @is_child(node, child)
  claim @parent_of(child) == node < @size() and @is_a_parent(node) and root < child < @size()
  claim @starts_family.bits.has(child) == (child == @children_of(node).start)

  @is_parent.bits.is_at_its_position(node)
  @starts_divide_families(@parent_number(node), child)
  @starts_divide_families(@parent_number(node) + 1, child)
}

// A parent is before a node just if it has a lower number.
proof fn Tree.numbers_divide_parents(self, parent: Int, node: Int) {
  require @is_a_parent(parent)
  claim (parent < node) == (@parent_number(parent) < @parent_number(node))

  if parent < node { @is_parent.bits.counts_rise(parent, node) }
  if node < parent { @is_parent.bits.counts_rise(node, parent) }
}

proof fn Tree.runs_have_runs_of_children(self, first: Int, end: Int) {
  require @has_a_shape(), 0 <= first < end <= @size()

  spec (low, high) = (@parent_number(first), @parent_number(end))
  claim if low == high {
    @are_children_of_run(first, end, Siblings { start: 0, end: 0 })
  } else {
    @are_children_of_run(first, end, Siblings {
      start: @family_of(low).start,
      end: @family_of(high).start,
    })
  }

  @is_parent.bits.counts_rise(first, end)
  prove every node in root + 1..@size() {
    (first <= @parent_of(node) < end) == (@family_of(low).start <= node < @family_of(high).start)
  } by {
    @is_in_a_family(node)
    @numbers_divide_parents(@parent_of(node), first)
    @numbers_divide_parents(@parent_of(node), end)
    @starts_divide_families(low, node)
    @starts_divide_families(high, node)
  }

  if @family_of(high).start < @size() { @starts_divide_families(low, @family_of(high).start) }
}

proof fn Tree.is_in_a_run(self, first: Int, end: Int, run: Siblings, node: Int) {
  require @has_a_shape(), @are_children_of_run(first, end, run), run.start <= node < run.end
  claim @parent_number(first) <= @family_number(node) < @parent_number(end)
  claim @parent_of(node) == @is_parent.bits.position_of(@family_number(node))
  claim @family_number(node) == @family_number(node - 1) + Int(@starts_family.bits.has(node))
  claim if node == run.start {
    @starts_family.bits.has(node) and @family_number(node) == @parent_number(first)
  }

  @is_in_a_family(node)
  @numbers_divide_parents(@parent_of(node), first)
}

spec fn Tree.all_are_under_their_parents(self, top: Limit) -> Bool {
  @has_a_shape() and every node in root + 1..@size() { @is_under_its_parent(node, top) }
}

proof fn Tree.ranks_fall_along_a_family(self, top: Limit, parent: Int, child: Int) {
  require @all_are_under_their_parents(top), @is_child(parent, child)
  decreases child
  claim every earlier in @children_of(parent).start..child { @rank_of(child) < @rank_of(earlier) }
  claim @rank_of(child) < if parent == root { top.rank } else { Int(@rank_of(parent)) }

  @is_in_one_family(parent, child)
  prove @is_under_its_parent(child, top)
  if child > @children_of(parent).start { @ranks_fall_along_a_family(top, parent, child - 1) }
}

proof fn Tree.is_under_the_top(self, top: Limit, node: Int) {
  require @all_are_under_their_parents(top), root < node < @size()
  decreases node
  claim @rank_of(node) < top.rank and @count_of(node) <= @threshold + top.excess
  claim @parent_of(node) < node

  @is_in_a_family(node)
  prove @is_under_its_parent(node, top)
  @ranks_fall_along_a_family(top, @parent_of(node), node)
  if @parent_of(node) != root { @is_under_the_top(top, @parent_of(node)) }
}

proof fn Tree.is_sound_at_each(self, top: Limit, node: Int) {
  require @all_are_under_their_parents(top), @threshold + top.excess <= u32.max_value()
  require root <= node < @size()
  claim @is_sound_at(node)

  children = @children_of(node)
  if node != root { @is_under_the_top(top, node) }
  prove children.start <= children.end <= @size() by {
    if children.end < @size() { @starts_divide_families(@parent_number(node), children.end) }
  }

  prove every child in children.start..children.end {
    node < child
      and (node == root
        or (@rank_of(child) < @rank_of(node) and @count_of(child) <= @count_of(node)))
      and every earlier in children.start..child { @rank_of(child) < @rank_of(earlier) }
  } by {
    @is_in_one_family(node, child)
    @ranks_fall_along_a_family(top, node, child)
    prove @is_under_its_parent(child, top)
  }
}

proof fn Tree.is_sound_throughout(self, top: Limit) {
  require @all_are_under_their_parents(top), @threshold + top.excess <= u32.max_value()
  claim @is_sound() and @has_ranks_under(top.rank)

  prove every node in 0..@size() { @is_sound_at(node) } by { @is_sound_at_each(top, node) }
  prove every node in root + 1..@size() { @parent_of(node) < node and @rank_of(node) < top.rank }
}
