// Says what a search relies on in a tree, and checks it.
part of tree

// What it takes to search a tree safely. It's checked after each build and each load.
internal spec fn Tree.is_sound(self) -> Bool {
  opaque

  @has_matching_parts() and every node in 0..@size() { @is_sound_at(node) }
}

// A node's children come after it, ranks fall along every path and in every family, and no count is
// above its parent's.
internal spec fn Tree.is_sound_at(self, node: Int) -> Bool {
  children = @children_of(node)
  (children.start == children.end or node < children.start < children.end)
    and children.end <= @size()
    and (node == root or @count_of(node) <= u32.max_value())
    and (node == root or every child in children.start..children.end {
      @rank_of(child) < @rank_of(node) and @count_of(child) <= @count_of(node)
    })
    and @has_falling_ranks(children.start, children.end)
}

internal spec fn Tree.has_falling_ranks(self, start: Int, end: Int) -> Bool {
  every later in start..end {
    every earlier in start..later { @rank_of(later) < @rank_of(earlier) }
  }
}

internal spec fn Tree.has_ranks_under(self, item_count: Int) -> Bool {
  every node in root + 1..@size() { @rank_of(node) < item_count }
}

internal proof fn Tree.sound_at(self, node: Int) {
  require @is_sound(), 0 <= node < @size()
  claim @has_matching_parts() and @is_sound_at(node)

  unfold @is_sound()
}

internal proof fn Tree.has_a_root(self) {
  require @is_sound()
  claim @has_matching_parts()

  unfold @is_sound()
}

// Whether the tree is sound, each node but the root has a parent, and no rank or count is too high.
internal fn Tree.is_well_formed(self, item_count: Size, order_count: u32) -> Bool {
  claim never panics
  claim terminates
  claim if result { @is_sound() and @has_ranks_under(item_count) }

  if not @has_matching_parts() or @starts_family.bits.next_one(root) != root + 1 { return false }

  jobs = parallel.filled_by(@size().ceil_div(nodes_per_job), job => {
    end = min((job + 1) * nodes_per_job, @size())
    @has_sound_nodes(job * nodes_per_job, end, item_count, order_count)
  })

  if jobs.has(false) { return false }
  prove every node in 0..@size() {
    jobs[node / nodes_per_job]
      and @is_sound_at(node)
      and (node == root or @rank_of(node) < item_count)
  }

  proof unfold @is_sound()
  true
}

// Whether each part has a place for every node, and there's a family for each parent.
internal fn Tree.has_matching_parts(self) -> Bool {
  @size() > 0
    and @size() == @excess_counts.size == @is_parent.bits.size == @starts_family.bits.size
    and @starts_family.one_count == @parent_count()
}

simd fn Tree.has_sound_nodes(
  self,
  first: Node,
  end: Node,
  item_count: Size,
  order_count: u32,
) -> Bool {
  require first <= end <= @size()
  proved require @has_matching_parts()
  claim never panics
  claim terminates
  claim if result {
    every node in first..end {
      @is_sound_at(node) and (node == root or @rank_of(node) < item_count)
    }
  }

  for node in first..end {
    invariant every done in first..node {
      @is_sound_at(done) and (done == root or @rank_of(done) < item_count)
    }

    if node != root and (@rank(node) >= item_count or @excess(node) > order_count - @threshold) {
      return false
    }

    if not @has_sound_family(node) { return false }
  }

  true
}

inline fn Tree.has_sound_family(self, node: Node) -> Bool {
  proved require @has_matching_parts() and node < @size()
  proved require node == root or @count_of(node) <= u32.max_value()
  claim never panics
  claim terminates
  claim if result { @is_sound_at(node) }

  children = @children(node)
  if children.end == 0 and children.start == 0 { return true }
  if not (node < children.start < children.end <= @size()) { return false }

  var rank_before = if node == root { 1 << 32 } else { Int(@rank(node)) }
  most = if node == root { u32.max_value() } else { @excess(node) }
  for child in children.start..children.end {
    invariant @has_falling_ranks(children.start, child)
    invariant node == root or rank_before <= @rank_of(node)
    invariant every done in children.start..child {
      rank_before <= @rank_of(done)
        and (node == root
          or (@rank_of(done) < @rank_of(node) and @count_of(done) <= @count_of(node)))
    }

    rank = @rank(child)
    if rank >= rank_before or @excess(child) > most { return false }
    rank_before = rank
  }

  true
}
