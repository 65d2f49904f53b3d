// The mined tree, stored level by level with no pointers.
//
// A node is a number: the root is 0, its children come next, then theirs, and so on. The shape
// takes two bits for each node. One says whether it has children, and the other whether it's the
// first of a family of siblings. The nth parent's children are the nth family. This is the sparse
// form of LOUDS, the level-order unary degree sequence.
import cursor { Cursor }
import parallel

import ./bits { Bits, RankedBits, SampledBits }
import ./findings { MinedNode }
import ./jobs { starts_of }
import ./packed { PackedList }
import ./ranking { Rank, Threshold }

internal type Node = Size

// The root stands for the empty set. It has no rank and no count here, so those hold zeros.
internal const root: Node = 0

// A job is a whole number of a packed list's blocks.
const nodes_per_job = 1 << 15

// Most counts are near the threshold, so `excess_counts` holds how far above it they are.
internal type Tree {
  internal readonly threshold: Threshold,
  is_parent: RankedBits,
  starts_family: SampledBits,
  ranks: PackedList,
  excess_counts: PackedList,
}

// The nodes have to be depth first, as the miner returns them.
internal fn Tree.new(mined: [MinedNode], threshold: Threshold) -> Tree {
  size = mined.size + 1
  var is_parent = Bits.zeros(size), starts_family = Bits.zeros(size)
  var ranks = List.filled(size, u32(0)), excess_counts = List.filled(size, u32(0))

  // Depth-first order has each level's nodes in the right order already, so they're just dealt out.
  var next_in_level = level_starts(mined), previous = root, previous_depth = -1
  for each in mined {
    node = next_in_level[each.depth]
    next_in_level[each.depth] += 1
    ranks[node] = each.rank
    excess_counts[node] = u32(each.count - threshold)
    if each.depth > previous_depth {
      is_parent.set(previous)
      starts_family.set(node)
    }

    (previous, previous_depth) = (node, Int(each.depth))
  }

  Tree {
    threshold,
    is_parent: RankedBits.new(is_parent),
    starts_family: SampledBits.new(starts_family),
    ranks: PackedList.of(ranks),
    excess_counts: PackedList.of(excess_counts),
  }
}

// Returns the first node at each depth.
fn level_starts(mined: [MinedNode]) -> List<Node> {
  var sizes = List<Size>()
  for each in mined {
    if each.depth == sizes.size { sizes.push(0) }
    sizes[each.depth] += 1
  }

  var starts = List<Node>(), next = root + 1
  for size in sizes {
    starts.push(next)
    next += size
  }

  starts
}

// Some of the nodes of one level of one of the trees that are being joined.
data Run { tree: Size, start: Node, end: Node }

// Joins trees into one that has all of their branches, in the same sequence.
internal fn Tree.join(trees: [Tree], threshold: Threshold) -> Tree {
  var levels = List<List<Run>>()
  for i, tree in trees {
    ends = tree.level_ends()
    levels.grow_to(ends.size - 1, [])
    for depth in 1..ends.size {
      levels[depth - 1].push(Run { tree: i, start: ends[depth - 1], end: ends[depth] })
    }
  }

  runs = levels.flatten()
  var is_parent = Bits.zeros(1), starts_family = Bits.zeros(1)
  for i, run in runs {
    is_parent.extend(trees[run.tree].is_parent.bits, run.start, run.end)

    // All of the first level is one family.
    if run.start == root + 1 and i > 0 {
      starts_family.extend(Bits.zeros(run.end - run.start), 0, run.end - run.start)
    } else {
      starts_family.extend(trees[run.tree].starts_family.bits, run.start, run.end)
    }
  }

  if not runs.is_empty() { is_parent.set(root) }
  Tree {
    threshold,
    is_parent: RankedBits.new(is_parent),
    starts_family: SampledBits.new(starts_family),
    ranks: joined(
      runs,
      (run, edit out) => trees[run.tree].ranks.unpack(run.start, run.end, edit out),
    ),
    excess_counts: joined(runs, (run, edit out) => {
      trees[run.tree].excess_counts.unpack(run.start, run.end, edit out)
    }),
  }
}

// Packs a zero for the root and then the numbers of each run, on all cores.
fn joined(runs: [Run], unpack: pure fn(Run, edit List<u32>)) -> PackedList {
  starts = starts_of(runs.size, i => runs[i].end - runs[i].start).map(start => start + 1)
  size = starts[runs.size]
  PackedList.join(parallel.filled_by(size.ceil_div(nodes_per_job), job => {
    (first, end) = (job * nodes_per_job, min((job + 1) * nodes_per_job, size))
    var numbers = List.filled(Int(first == root), u32(0))
    for i in max(starts.partition_point(start => start <= first) - 1, 0)..runs.size {
      if starts[i] >= end { break }
      (skipped, wanted) = (max(first - starts[i], 0), min(end, starts[i + 1]) - starts[i])
      unpack(
        Run { ..runs[i], start: runs[i].start + skipped, end: runs[i].start + wanted },
        edit numbers,
      )
    }

    PackedList.of(numbers)
  }))
}

internal fn Tree.size(self) -> Size { @ranks.size }

// The last item on the path to a node.
internal inline fn Tree.rank(self, node: Node) -> Rank { @ranks.get(node) }

// How many orders have all the items on the path to a node.
internal inline fn Tree.count(self, node: Node) -> Int { @threshold + @excess_counts.get(node) }

// A run of nodes. A family has its rarest item first.
internal data Siblings { start: Node, end: Node }

internal inline fn Tree.children(self, node: Node) -> Siblings {
  if @has_children(node) { @family(@parents_before(node)) } else { Siblings { start: 0, end: 0 } }
}

internal fn Tree.has_children(self, node: Node) -> Bool { @is_parent.bits.get(node) }

internal fn Tree.parent_count(self) -> Size { @is_parent.one_count }

// This numbers the parents from 0, and a parent's number is also its family's.
internal fn Tree.parents_before(self, node: Node) -> Size { @is_parent.rank(node) }

internal inline fn Tree.family(self, number: Size) -> Siblings {
  start = @starts_family.select(number)
  Siblings { start, end: @starts_family.bits.next_one(start + 1) }
}

// Calls visit with each of the siblings that has children, and its number among the parents.
internal inline fn Tree.each_parent(self, siblings: Siblings, visit: fn(Node, Size)) {
  if siblings.start == siblings.end { return }

  var number = @parents_before(siblings.start)
  @is_parent.bits.each_one(siblings.start, siblings.end, node => {
    visit(node, number)
    number += 1
  })
}

// Calls visit with a node and all that's below it. Those are one run of nodes in each level.
internal inline fn Tree.each_in_branch(self, top: Node, visit: fn(Node)) {
  var start = top, end = top + 1
  loop {
    for node in start..end { visit(node) }

    first_parent = @parents_before(start)
    end_parent = @parents_before(end - 1) + Int(@has_children(end - 1))
    if first_parent == end_parent { break }
    (start, end) = (@family(first_parent).start, @family(end_parent - 1).end)
  }
}

// Returns the first of the siblings whose item isn't rarer than `rank`, or else their end.
internal inline fn Tree.seek(self, siblings: Siblings, rank: Rank) -> Node {
  // No more than `rank` siblings can be commoner.
  var low = max(siblings.start, siblings.end - 1 - rank), size = siblings.end - low
  while size > 1 {
    half = size / 2
    low += half * Int(@rank(low + half - 1) > rank)
    size -= half
  }

  if size == 1 { low + Int(@rank(low) > rank) } else { low }
}

// Returns the node whose path is just these ranks, rarest first. A popular set has one, unless it
// always comes with some other item that's rarer than its commonest.
internal fn Tree.node_for(self, path: [Rank]) -> Node? {
  var node = root
  for rank in path {
    children = @children(node)
    node = @seek(children, rank)
    if node == children.end or @rank(node) != rank { return none }
  }

  node
}

// `missing` has the node that would have been the item's parent.
internal type Descent = found(Node) | missing(Node)

// Looks for the item that comes next after a node. If the node's last child is in all of its
// orders, then any commoner item is below that child.
internal inline fn Tree.descend(self, from: Node, its_children: Siblings, rank: Rank) -> Descent {
  var node = from, children = its_children
  loop {
    place = @seek(children, rank)
    if place < children.end {
      return if @rank(place) == rank { :found(place) } else { :missing(node) }
    }

    node = @constant_child(node, children) else return :missing(node)
    children = @children(node)
  }
}

// Returns the child that's in all of a node's orders. Only the last one can be.
internal fn Tree.constant_child(self, node: Node, children: Siblings) -> Node? {
  if node == root or children.start == children.end { return none }

  last = children.end - 1
  if @excess_counts.get(last) == @excess_counts.get(node) { last } else { none }
}

// Returns where each level ends, starting with the root's.
fn Tree.level_ends(self) -> List<Node> {
  var ends: List<Node> = [root + 1], end = root + 1
  while end < @size() {
    end = @family(@parents_before(end) - 1).end
    ends.push(end)
  }

  ends
}

// Returns the number of nodes on the longest path, without the root.
internal fn Tree.height(self) -> Size { @level_ends().size - 1 }

// These fetch, in turn, what it takes to get from a node to its children's ranks and counts.
internal inline fn Tree.prefetch_shape(self, node: Node) { @is_parent.prefetch(node) }

internal inline fn Tree.prefetch_family(self, node: Node) {
  @starts_family.prefetch(@parents_before(node))
}

internal inline fn Tree.prefetch_blocks(self, children: Siblings) {
  @ranks.prefetch_block(children.end - 1)
  @excess_counts.prefetch_block(children.end - 1)
}

internal inline fn Tree.prefetch_search(self, children: Siblings, rank: Rank) {
  if children.start == children.end { return }

  first = max(children.start, children.end - 1 - rank)
  @ranks.prefetch(first)
  @ranks.prefetch(children.end - 1)
  @excess_counts.prefetch(first)
  @is_parent.prefetch(first)
}

internal fn Tree.write(self, edit out: List<u8>) {
  out.put_le64(u64(@threshold))
  out.put_le64(u64(@size()))
  @is_parent.bits.write(edit out)
  @starts_family.bits.write(edit out)
  @ranks.write(edit out)
  @excess_counts.write(edit out)
}

// Returns none unless the bytes hold a tree that's safe to search, for that many items and orders.
internal fn Tree.read(edit input: Cursor, item_count: Size, order_count: u32) -> Tree? {
  threshold = try Threshold.of(try Int.of(input.le64() catch _ { return none }))
  size = try Size.of(input.le64() catch _ { return none })
  tree = Tree {
    threshold,
    is_parent: RankedBits.new(try Bits.read(edit input, size)),
    starts_family: SampledBits.new(try Bits.read(edit input, size)),
    ranks: try PackedList.read(edit input, size),
    excess_counts: try PackedList.read(edit input, size),
  }

  if tree.is_well_formed(item_count, order_count) { tree } else { none }
}

// Whether each node but the root has a parent that comes before it, ranks fall along every path and
// in every family, and no count is above its parent's.
fn Tree.is_well_formed(self, item_count: Size, order_count: u32) -> Bool {
  starts = @starts_family
  if @size() == 0 or starts.bits.next_one(root) != root + 1 { return false }
  if starts.one_count != @parent_count() { return false }

  jobs = parallel.filled_by(@size().ceil_div(nodes_per_job), job => {
    end = min((job + 1) * nodes_per_job, @size())
    @has_sound_families(job * nodes_per_job, end, item_count, order_count)
  })

  not jobs.has(false)
}

// Checks the children of the nodes `first..end`, given that each parent has a family.
simd fn Tree.has_sound_families(
  self,
  first: Node,
  end: Node,
  item_count: Size,
  order_count: u32,
) -> Bool {
  // What each family has to be under, by its place among these families.
  var ranks = List<u32>(), excesses = List<u32>(), limits = List<(Int, Int, Node)>()
  @ranks.unpack(first, end, edit ranks)
  @excess_counts.unpack(first, end, edit excesses)
  @is_parent.bits.each_one(first, end, parent => {
    limits.push((ranks[parent - first], excesses[parent - first], parent))
  })

  if limits.is_empty() { return true }
  if limits[0].2 == root { limits[0] = (item_count, order_count - @threshold, root) }

  first_family = @parents_before(first)
  start = @family(first_family).start
  ranks.clear()
  excesses.clear()
  children_end = @family(first_family + limits.size - 1).end
  @ranks.unpack(start, children_end, edit ranks)
  @excess_counts.unpack(start, children_end, edit excesses)

  var family = -1, rank_before = 0, is_sound = true
  for i, rank in ranks {
    is_first = @starts_family.bits.get(start + i)
    family += Int(is_first)
    (rank_above, excess_above, parent) = limits[family]
    rank_before = if is_first { rank_above } else { rank_before }
    is_sound &= (rank < rank_before) & (excesses[i] <= excess_above) & (parent < start + i)
    rank_before = rank
  }

  is_sound
}
