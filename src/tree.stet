// The mined tree, stored level by level with no pointers.
//
// A node is a number: the root is 0, its children come next, then theirs, and so on. The shape
// takes two bits for each node. One says whether it has children, and the other whether it's the
// first of a family of siblings. The nth parent's children are the nth family. This is the sparse
// form of LOUDS, the level-order unary degree sequence.
part tree_building, tree_soundness, proofs/tree

import cursor { Cursor }
import parallel

import ./ancestry { adds_its_rank, has_just, has_rank }
import ./bits { Bits, RankedBits, SampledBits }
import ./findings { MinedNode }
import ./jobs { starts_of }
import ./packed { PackedList }
import ./ranking { Rank, Threshold }

internal type Node = Size

// The root stands for the empty set. It has no rank and no count here, so those hold zeros.
internal const root: Node = 0

// A job is a whole number of a packed list's blocks.
const nodes_per_job = 1 << 15

// Most counts are near the threshold, so `excess_counts` holds how far above it they are.
internal type Tree {
  internal readonly threshold: Threshold,
  is_parent: RankedBits,
  starts_family: SampledBits,
  ranks: PackedList,
  excess_counts: PackedList,
}

// What proofs know of a node. The functions that read the tree claim to return these.
internal spec fn Tree.rank_of(self, node: Int) -> Rank {
  opaque

  @ranks.number_at(node)
}

internal spec fn Tree.count_of(self, node: Int) -> Int {
  opaque

  claim result >= @threshold

  @threshold + @excess_counts.number_at(node)
}

internal spec fn Tree.children_of(self, node: Int) -> Siblings {
  opaque

  if not @is_parent.bits.has(node) { return Siblings { start: 0, end: 0 } }
  @family_of(@parent_number(node))
}

internal spec fn Tree.family_of(self, number: Int) -> Siblings {
  starts = @starts_family.bits
  Siblings { start: starts.position_of(number), end: starts.position_of(number + 1) }
}

// The number of parents that come before a node.
internal spec fn Tree.parent_number(self, node: Int) -> Int { @is_parent.bits.ones_before(node) }

// The number of the family that a node is in.
internal spec fn Tree.family_number(self, node: Int) -> Int {
  @starts_family.bits.ones_before(node + 1) - 1
}

internal spec fn Tree.parent_of(self, node: Int) -> Int {
  opaque

  claim result >= 0

  @is_parent.bits.position_of(@family_number(node))
}

internal spec fn Tree.is_a_parent(self, node: Int) -> Bool { @is_parent.bits.has(node) }

// The child that has a rank.
internal spec fn Tree.child_of(self, node: Int, rank: Rank) -> Int? {
  opaque

  claim if result is some(child) { @is_child(node, child) and @rank_of(child) == rank }
  claim if result is none {
    every child in @children_of(node).start..@children_of(node).end { @rank_of(child) != rank }
  }

  for child in @children_of(node).start..@children_of(node).end {
    invariant every other in @children_of(node).start..child { @rank_of(other) != rank }

    if @rank_of(child) == rank { return child }
  }

  none
}

internal spec fn Tree.is_child(self, node: Int, child: Int) -> Bool {
  @children_of(node).start <= child < @children_of(node).end
}

// The child that's in all of a node's orders. Only the last one can be.
internal spec fn Tree.constant_of(self, node: Int) -> Int? {
  last = @children_of(node).end - 1
  is_constant = root < node < last and @is_child(node, last) and @count_of(last) == @count_of(node)
  if is_constant { last } else { none }
}

internal fn Tree.size(self) -> Size { @ranks.size }

// The last item on the path to a node.
internal inline fn Tree.rank(self, node: Node) -> Rank {
  require node < @size()
  claim never panics
  claim result == @rank_of(node)

  @ranks.get(node)
}

// How many orders have all the items on the path to a node.
internal inline fn Tree.count(self, node: Node) -> Int {
  require node < @size()
  proved require (@is_sound() and node != root)
    or (@has_matching_parts() and @count_of(node) <= u32.max_value())
  claim never panics
  claim result == @count_of(node) and result <= u32.max_value()

  proof {
    if @is_sound() { @sound_at(node) }
  }

  @threshold + @excess_counts.get(node)
}

inline fn Tree.excess(self, node: Node) -> u32 {
  require node < @excess_counts.size
  claim never panics
  claim @threshold + result == @count_of(node)

  @excess_counts.get(node)
}

// A run of nodes. A family has its rarest item first.
internal data Siblings { start: Node, end: Node }

internal inline fn Tree.children(self, node: Node) -> Siblings {
  require node < @size()
  proved require @has_matching_parts()
  claim never panics
  claim terminates
  claim result == @children_of(node)

  proof @is_parent.bits.counts_rise(node, @size())

  if @has_children(node) { @family(@parents_before(node)) } else { Siblings { start: 0, end: 0 } }
}

internal fn Tree.has_children(self, node: Node) -> Bool { @is_parent.bits.get(node) }

internal fn Tree.parent_count(self) -> Size { @is_parent.one_count }

// This numbers the parents from 0, and a parent's number is also its family's.
internal fn Tree.parents_before(self, node: Node) -> Size { @is_parent.rank(node) }

// Returns the first of the nodes `start..end` that has children, or else `end`.
internal inline fn Tree.next_parent(self, start: Node, end: Node) -> Node {
  proved require start <= end <= @size() and @has_matching_parts()
  claim never panics
  claim terminates
  claim start <= result <= end and (result == end or @is_a_parent(result))
  claim every node in start..result { not @is_a_parent(node) }
  claim @parent_number(result) == @parent_number(start)
  claim if result < end {
    @parent_number(result + 1) == @parent_number(result) + 1 <= @parent_count()
  }

  parent = @is_parent.bits.next_one(start, end)
  proof @is_parent.bits.zeros_add_nothing(start, parent)
  proof if parent < end { @is_parent.bits.counts_rise(parent, @size()) }
  parent
}

internal inline fn Tree.family(self, number: Size) -> Siblings {
  require number < @starts_family.one_count
  claim never panics
  claim terminates
  claim result == @family_of(number) and result.start < result.end <= @starts_family.bits.size

  start = @starts_family.select(number)
  Siblings { start, end: @starts_family.next_after(number, start) }
}

// Returns all the children of the nodes `first..end`, which are one run of the next level.
internal inline fn Tree.children_of_run(self, first: Node, end: Node) -> Siblings {
  proved require @has_a_shape() and first < end <= @size()
  claim never panics
  claim terminates
  claim @are_children_of_run(first, end, result)

  proof {
    @is_parent.bits.counts_rise(end - 1, @size())
    @is_parent.bits.counts_rise(first, end)
  }

  first_parent = @parents_before(first)
  end_parent = @parents_before(end - 1) + Int(@has_children(end - 1))
  proof @runs_have_runs_of_children(first, end)
  if first_parent == end_parent { return Siblings { start: 0, end: 0 } }
  Siblings { start: @family(first_parent).start, end: @family(end_parent - 1).end }
}

internal spec fn Tree.are_children_of_run(self, first: Int, end: Int, run: Siblings) -> Bool {
  run.start <= run.end <= @size()
    and (run.start == run.end
      or (run.start != root and run.start == @family_of(@parent_number(first)).start))
    and every node in root + 1..@size() {
      (first <= @parent_of(node) < end) == (run.start <= node < run.end)
    }
}

// Returns the first of the siblings whose item isn't rarer than `rank`, or else their end.
internal inline fn Tree.seek(self, siblings: Siblings, rank: Rank) -> Node {
  proved require siblings.start <= siblings.end <= @size()
  proved require @has_falling_ranks(siblings.start, siblings.end)
  claim never panics
  claim terminates
  claim siblings.start <= result <= siblings.end
  claim every node in siblings.start..siblings.end { (node < result) == (@rank_of(node) > rank) }

  // No more than `rank` siblings can be commoner.
  proof @ranks_have_room(siblings.start, siblings.end)
  var low = max(siblings.start, siblings.end - 1 - rank), size = siblings.end - low
  while size > 1 {
    invariant siblings.start <= low and size >= 0 and low + size <= siblings.end
    invariant every node in siblings.start..low { @rank_of(node) > rank }
    invariant every node in low + size..siblings.end { @rank_of(node) <= rank }

    half = size / 2
    low += half * Int(@rank(low + half - 1) > rank)
    size -= half
  }

  if size == 1 { low + Int(@rank(low) > rank) } else { low }
}

proof fn Tree.ranks_have_room(self, start: Int, end: Int) {
  require @has_falling_ranks(start, end)
  decreases end - start
  claim every node in start..end { @rank_of(node) >= end - 1 - node }

  if start < end { @ranks_have_room(start + 1, end) }
}

// Returns the node whose path is just these ranks, rarest first. A popular set has one, unless it
// always comes with some other item that's rarer than its commonest.
internal fn Tree.node_for(self, path: [Rank]) -> Node? {
  proved require @is_sound()
  claim never panics
  claim terminates
  claim if result is some(found) { found < @size() and (found != root or path.is_empty()) }
  claim if result is some(found) { has_just(self, found, path) }

  var node = root
  for depth, rank in path {
    invariant every each: Rank { has_rank(self, node, each) == path[..depth].has(each) }

    spec parent = node
    children = @children(node)
    node = @seek(children, rank)
    if node == children.end or @rank(node) != rank { return none }
    proof {
      @is_the_parent(parent, node)
      adds_its_rank(self, node)
    }
  }

  node
}

// `missing` has the node that would have been the item's parent.
internal type Descent = found(Node) | missing(Node)

// The node whose family an item belongs in, if it comes next after `node`. If that node's last
// child is in all of its orders, then any commoner item is below that child.
internal spec fn Tree.parent_for(self, node: Int, rank: Rank) -> Int {
  opaque

  decreases max(@size() - node, 0)
  claim result >= node

  constant = @constant_of(node) else return node
  if node < @size() and rank < @rank_of(constant) { @parent_for(constant, rank) } else { node }
}

// Looks for the item that comes next after a node.
internal inline fn Tree.descend(self, from: Node, its_children: Siblings, rank: Rank) -> Descent {
  require from < @size()
  proved require @is_sound() and its_children == @children_of(from)
  claim never panics
  claim terminates
  claim match result {
    :found(child) => child < @size() and @child_of(@parent_for(from, rank), rank) == Int(child)
    :missing(parent) => {
      parent < @size() and parent == @parent_for(from, rank) and @child_of(parent, rank) is none
    }
  }

  var node = from, children = its_children
  loop {
    invariant @parent_for(node, rank) == @parent_for(from, rank)
    decreases @size() - node

    place = @seek(children, rank)
    if place < children.end {
      return if @rank(place) == rank { :found(place) } else { :missing(node) }
    }

    node = @constant_child(node, children) else return :missing(node)
    children = @children(node)
  }
}

internal fn Tree.constant_child(self, node: Node, children: Siblings) -> Node? {
  proved require @is_sound() and node < @size() and children == @children_of(node)
  claim never panics
  claim if result is some(child) { @constant_of(node) == Int(child) and child < @size() }
  claim if result is none { @constant_of(node) is none }

  if node == root or children.start == children.end { return none }

  last = children.end - 1
  if @excess(last) == @excess(node) { last } else { none }
}

// Returns where each level ends, starting with the root's.
fn Tree.level_ends(self) -> List<Node> {
  var ends: List<Node> = [root + 1], end = root + 1
  while end < @size() {
    end = @family(@parents_before(end) - 1).end
    ends.push(end)
  }

  ends
}

// Returns the number of nodes on the longest path, without the root.
internal fn Tree.height(self) -> Size { @level_ends().size - 1 }

// These fetch, in turn, what it takes to get from a node to its children's ranks and counts.
internal inline fn Tree.prefetch_shape(self, node: Node) { @is_parent.prefetch(node) }

internal inline fn Tree.prefetch_family(self, node: Node) {
  @starts_family.prefetch(@parents_before(node))
}

internal inline fn Tree.prefetch_blocks(self, children: Siblings) {
  @ranks.prefetch_block(children.end - 1)
  @excess_counts.prefetch_block(children.end - 1)
}

internal inline fn Tree.prefetch_search(self, children: Siblings, rank: Rank) {
  if children.start == children.end { return }

  first = max(children.start, children.end - 1 - rank)
  @ranks.prefetch(first)
  @ranks.prefetch(children.end - 1)
  @excess_counts.prefetch(first)
  @is_parent.prefetch(first)
}

internal fn Tree.write(self, edit out: List<u8>) {
  out.put_le64(u64(@threshold))
  out.put_le64(u64(@size()))
  @is_parent.bits.write(edit out)
  @starts_family.bits.write(edit out)
  @ranks.write(edit out)
  @excess_counts.write(edit out)
}

// Returns none unless the bytes hold a tree that's safe to search, for that many items and orders.
internal fn Tree.read(edit input: Cursor, item_count: Size, order_count: u32) -> Tree? {
  claim never panics
  claim terminates
  claim if result is some(tree) { tree.is_sound() and tree.has_ranks_under(item_count) }

  threshold = try Threshold.of(try Int.of(input.le64() catch _ { return none }))
  size = try Size.of(input.le64() catch _ { return none })
  tree = Tree {
    threshold,
    is_parent: RankedBits.new(try Bits.read(edit input, size)),
    starts_family: SampledBits.new(try Bits.read(edit input, size)),
    ranks: try PackedList.read(edit input, size),
    excess_counts: try PackedList.read(edit input, size),
  }

  if tree.is_well_formed(item_count, order_count) { tree } else { none }
}
