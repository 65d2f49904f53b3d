// Says what a search relies on in a tree, and checks it.
part of tree

// What it takes to search a tree safely. It's checked after each build and each load.
internal spec fn Tree.is_sound(self) -> Bool {
  opaque

  @has_a_shape() and every node in 0..@size() {
    @is_sound_at(node) and (node == root or @parent_of(node) < node)
  }
}

// Each node but the root is in a family, and each family has a parent.
internal spec fn Tree.has_a_shape(self) -> Bool {
  @has_matching_parts()
    and not @starts_family.bits.has(root)
    and (@size() == 1 or @starts_family.bits.has(root + 1))
}

// A node's children come after it, ranks fall along every path and in every family, and no count is
// above its parent's.
internal spec fn Tree.is_sound_at(self, node: Int) -> Bool {
  children = @children_of(node)
  (children.start == children.end or node < children.start < children.end)
    and children.end <= @size()
    and (node == root or @count_of(node) <= u32.max_value())
    and (node == root or every child in children.start..children.end {
      @rank_of(child) < @rank_of(node) and @count_of(child) <= @count_of(node)
    })
    and @has_falling_ranks(children.start, children.end)
}

internal spec fn Tree.has_falling_ranks(self, start: Int, end: Int) -> Bool {
  every later in start..end {
    every earlier in start..later { @rank_of(later) < @rank_of(earlier) }
  }
}

internal spec fn Tree.has_ranks_under(self, item_count: Int) -> Bool {
  every node in root + 1..@size() { @rank_of(node) < item_count }
}

internal proof fn Tree.sound_at(self, node: Int) {
  require @is_sound(), 0 <= node < @size()
  claim @has_matching_parts() and @is_sound_at(node)
}

internal proof fn Tree.has_a_root(self) {
  require @is_sound()
  claim @has_a_shape()
}

// Each node but the root is the child of just one node, which comes before it.
internal proof fn Tree.has_a_parent(self, node: Int) {
  require @is_sound(), root < node < @size()

  spec parent = @parent_of(node)
  claim parent < node and @is_child(parent, node) and @is_sound_at(parent)
  claim @is_a_parent(parent) and @parent_number(parent) == @family_number(node) < @parent_count()

  @is_in_a_family(node)
}

internal proof fn Tree.is_the_parent(self, node: Int, child: Int) {
  require @is_sound(), @is_child(node, child)
  claim @parent_of(child) == node < child < @size() and @is_a_parent(node)

  @is_in_one_family(node, child)
}

// A parent's own family comes after the one that it's in.
internal proof fn Tree.has_families_in_order(self) {
  require @is_sound()
  claim every node in root + 1..@size() {
    0 <= @family_number(node) < min(@parent_number(node), @parent_count())
  } by {
    @has_a_parent(node)
    @numbers_divide_parents(@parent_of(node), node)
  }
}

internal proof fn Tree.has_its_family(self, number: Int) {
  require @has_a_shape(), number >= 0
  claim every node in root..@size() {
    (@family_of(number).start <= node < @family_of(number).end) == (@family_number(node) == number)
  } by {
    @starts_divide_families(number, node)
    @starts_divide_families(number + 1, node)
  }
}

internal proof fn Tree.has_a_number(self, node: Int) {
  require @has_matching_parts(), node < @size()
  claim if @is_a_parent(node) { @parent_number(node) < @parent_count() }

  @is_parent.bits.counts_rise(node, @size())
}

// The root has no more children than there are items, and they come first.
internal proof fn Tree.has_few_branches(self, item_count: Int, top: Int) {
  require @is_sound(), @has_ranks_under(item_count), @is_child(root, top)
  claim root < top <= item_count

  @has_a_parent(root + 1)
  @ranks_have_room(@children_of(root).start, @children_of(root).end)
  prove @rank_of(root + 1) >= @children_of(root).end - 2
}

// Whether the tree is sound, and no rank or count is too high.
internal fn Tree.is_well_formed(self, item_count: Size, order_count: u32) -> Bool {
  claim never panics
  claim terminates
  claim if result { @is_sound() and @has_ranks_under(item_count) }

  if not @has_matching_parts() or @starts_family.bits.next_one(root, @size()) != root + 1 {
    return false
  }

  top = Limit { rank: item_count, excess: order_count - @threshold, parent: root }
  jobs = parallel.filled_by(@size().ceil_div(nodes_per_job), job => {
    @has_sound_families(job * nodes_per_job, min((job + 1) * nodes_per_job, @size()), top)
  })

  if jobs.has(false) { return false }
  prove every node in root + 1..@size() { @is_under_its_parent(node, top) } by {
    @is_in_a_family(node)
    prove jobs[@parent_of(node) / nodes_per_job]
  }

  proof @is_sound_throughout(top)
  true
}

// Whether each part has a place for every node, and there's a family for each parent.
internal fn Tree.has_matching_parts(self) -> Bool {
  @size() > 0
    and @size() == @excess_counts.size == @is_parent.bits.size == @starts_family.bits.size
    and @starts_family.one_count == @parent_count()
}

// What a family has to be under.
data Limit { rank: Int, excess: Int, parent: Node }

// Whether a limit is a parent's. `top` is the root's.
spec fn Tree.is_limit_for(self, limit: Limit, parent: Int, top: Limit) -> Bool {
  limit.parent == parent
    and limit.rank == (if parent == root { top.rank } else { Int(@rank_of(parent)) })
    and limit.excess == (if parent == root { top.excess } else { @count_of(parent) - @threshold })
}

spec fn Tree.is_under_its_parent(self, node: Int, top: Limit) -> Bool {
  opaque

  parent = @parent_of(node)
  rank_above = if parent == root { top.rank } else { Int(@rank_of(parent)) }
  parent < node
    and @rank_of(node)
      < (if @starts_family.bits.has(node) { rank_above } else { Int(@rank_of(node - 1)) })
    and @count_of(node)
      <= (if parent == root { @threshold + top.excess } else { @count_of(parent) })
}

// Checks the children of the nodes `first..end`.
simd fn Tree.has_sound_families(self, first: Node, end: Node, top: Limit) -> Bool {
  proved require @has_a_shape() and first < end <= @size() and top.parent == root
  claim never panics
  claim terminates
  claim if result {
    every node in root + 1..@size() {
      not (first <= @parent_of(node) < end) or @is_under_its_parent(node, top)
    }
  }

  limits = @limits_of(first, end, top)
  children = @children_of_run(first, end)
  var ranks = List<u32>(), excesses = List<u32>()
  @ranks.unpack(children.start, children.end, edit ranks)
  @excess_counts.unpack(children.start, children.end, edit excesses)

  var family = -1, rank_before = 0, is_sound = true
  for i, rank in ranks {
    spec node = children.start + i

    invariant if i == 0 {
      family == -1
    } else {
      family == @family_number(node - 1) - @parent_number(first)
    }

    invariant i == 0 or rank_before == @rank_of(node - 1)
    invariant if is_sound {
      every done in children.start..node { @is_under_its_parent(done, top) }
    }

    proof @is_in_a_run(first, end, children, node)

    prove rank == @rank_of(node) and @threshold + excesses[i] == @count_of(node)

    is_first = @starts_family.bits.get(children.start + i)
    family += Int(is_first)
    limit = limits[family]
    rank_before = if is_first { limit.rank } else { rank_before }
    is_sound &= (rank < rank_before)
      & (excesses[i] <= limit.excess)
      & (limit.parent < children.start + i)
    rank_before = rank
  }

  is_sound
}

// Returns the limit of each parent among the nodes `first..end`.
inline fn Tree.limits_of(self, first: Node, end: Node, top: Limit) -> List<Limit> {
  proved require @has_matching_parts() and first < end <= @size() and top.parent == root
  claim never panics
  claim terminates
  claim result.size == @parent_number(end) - @parent_number(first)
  claim every i, limit in result {
    @is_limit_for(limit, @is_parent.bits.position_of(@parent_number(first) + i), top)
  }

  var ranks = List<u32>(), excesses = List<u32>(), limits = List<Limit>()
  @ranks.unpack(first, end, edit ranks)
  @excess_counts.unpack(first, end, edit excesses)
  var parent = @next_parent(first, end)
  while parent < end {
    proof @is_parent.bits.is_at_its_position(parent)

    prove ranks[parent - first] == @rank_of(parent)
      and @threshold + excesses[parent - first] == @count_of(parent)

    own = Limit { rank: ranks[parent - first], excess: excesses[parent - first], parent }
    limits.push(if parent == root { top } else { own })
    parent = @next_parent(parent + 1, end)
  }

  limits
}
