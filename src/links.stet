// Leads a cart straight to its commonest stored superset, an item at a time, rarest first.
//
// Usually the next item is a child of the node that has been reached. If it's commoner than a child
// that's in all of the node's orders, then it's below that child. Otherwise it's either unpopular
// with the node's items, or always comes with a rarer item that isn't one of them. For that last
// case the node has a link, to the place in the tree where the rarer items have been filled in.
import cursor { Cursor }
import parallel

import ./bits { Bits, RankedBits }
import ./dropped { Drop, Drops, longest_linked_path }
import ./packed { PackedList }
import ./ranking { Rank }
import ./tree { Descent, Node, Siblings, Tree, root }

data Link { source: u32, rank: Rank, target: u32 }

// Links are kept by source, and then commonest first.
fn Link.key(self) -> Int { (Int(@source) << 32) | Int(@rank) }

// A source has to fit in a key.
const largest_linked_tree = 1 << 31

const drops_per_job = 1024

// The nth source's links run from `starts[n]` to the next start.
internal type Links { is_source: RankedBits, starts: List<Size>, all: List<Link> }

// Returns none if the tree is better off without links.
internal fn Links.new(tree: Tree, drops: Drops) -> Links? {
  dropped = try drops.all
  if tree.size() > largest_linked_tree or tree.height() > longest_linked_path { return none }

  // In the draft, a link's target is its place among the drops.
  sources = map_drops(dropped, (edit trail, drop) => {
    :found(source) = trail.walk(tree, drop.path) else panic("the miner's path has a node")
    source
  })

  var all = List.filled_by(dropped.size, place => {
    Link { source: sources[place], rank: dropped[place].rank, target: u32(place) }
  })

  parallel.sort_by_int(edit all, Link.key)
  var links = Links.of_sorted(tree, all)
  targets =
    map_drops(dropped, (edit trail, drop) => links.target_for(drop, edit trail, tree, dropped))
  for edit link in links.all { link.target = targets[link.target] }
  links
}

// Finds a node for each drop, on all cores.
fn map_drops(drops: [Drop], node_for: pure fn(edit Trail, Drop) -> Node) -> List<u32> {
  var nodes = List.filled(drops.size, u32(0))
  nodes.parallel_chunks(drops_per_job, (first, edit chunk) => {
    var trail = Trail {}
    for i in 0..chunk.size { chunk[i] = u32(node_for(edit trail, drops[first + i])) }
  })

  nodes
}

// The last walk from the root, as far as it got. Drops that come together begin alike, so the next
// walk can start from part of the way down. `nodes` has the root too.
type Trail { ranks: List<Rank> = [], nodes: List<Node> = [root] }

fn Trail.walk(edit self, tree: Tree, ranks: [Rank]) -> Descent {
  shared = @ranks.common_prefix(ranks).size
  @ranks.truncate(shared)
  @nodes.truncate(shared + 1)
  var node = @nodes[shared]
  for rank in ranks[shared..] {
    descent = tree.descend(node, tree.children(node), rank)
    :found(child) = descent else return descent
    node = child
    @ranks.push(rank)
    @nodes.push(node)
  }

  :found(node)
}

// Walks down with a drop's items. Each drop that it meets adds an item, and it tries again.
fn Links.target_for(self, drop: Drop, edit trail: Trail, tree: Tree, dropped: [Drop]) -> Node {
  var ranks = drop.path + [drop.rank], implied = drop.implied
  for _ in 0..longest_linked_path {
    ranks.insert(ranks.partition_point(rank => rank > implied), implied)
    match trail.walk(tree, ranks) {
      :found(node) => return node
      :missing(parent) => {
        place =
          @target(parent, ranks[trail.ranks.size]) else panic("a popular set has a node or a drop")
        implied = dropped[place].implied
      }
    }
  }

  panic("a set's superset is no longer than the tree is high")
}

fn Links.of_sorted(tree: Tree, take all: List<Link>) -> Links {
  var is_source = Bits.zeros(tree.size()), starts = List<Size>()
  for at, link in all {
    if not is_source.get(link.source) { starts.push(at) }
    is_source.set(link.source)
  }

  starts.push(all.size)
  Links { is_source: RankedBits.new(is_source), starts, all }
}

fn Links.target(self, source: Node, rank: Rank) -> Node? {
  links = @from(source)
  link = try links.get(links.partition_point(link => link.rank < rank))
  if link.rank == rank { link.target } else { none }
}

fn Links.from(self, source: Node) -> [Link] {
  if not @is_source.bits.get(source) { return @all[..0] }

  number = @is_source.rank(source)
  @all[@starts[number]..@starts[number + 1]]
}

// Returns the node that counts a node's items and one that's commoner, unless they're unpopular.
internal fn Links.follow(self, tree: Tree, node: Node, rank: Rank) -> Node? {
  children = tree.children(node)
  tree.prefetch_search(children, rank)
  @follow_from(tree, node, children, rank)
}

// The same, for a caller that has the node's children already.
internal inline fn Links.follow_from(
  self,
  tree: Tree,
  node: Node,
  children: Siblings,
  rank: Rank,
) -> Node? {
  match tree.descend(node, children, rank) {
    :found(child) => child
    :missing(parent) => @target(parent, rank)
  }
}

// Calls visit with each rank that `follow` would find after a node, and what it would return.
internal inline fn Links.each_follower(self, tree: Tree, from: Node, visit: fn(Rank, Node)) {
  var node = from
  loop {
    children = tree.children(node)
    for child in children.start..children.end { visit(tree.rank(child), child) }
    for link in @from(node) { visit(link.rank, link.target) }
    node = tree.constant_child(node, children) else break
  }
}

internal fn Links.follower_count(self, tree: Tree, from: Node) -> Size {
  var node = from, total = 0
  loop {
    children = tree.children(node)
    total += children.end - children.start + @from(node).size
    node = tree.constant_child(node, children) else return total
  }
}

// Writes the number of links, their sources and their targets. A link has its target's rank.
internal fn Links.write(self, edit out: List<u8>) {
  out.put_le64(u64(@all.size))
  PackedList.of(@all.map(link => link.source)).write(edit out)
  PackedList.of(@all.map(link => link.target)).write(edit out)
}

// Returns none unless the links are in order, and each leads to a commoner item in the tree that
// its source has no other way to. With two ways, the item would be suggested twice.
internal fn Links.read(edit input: Cursor, tree: Tree) -> Links? {
  size = try Size.of(input.le64() catch _ { return none })
  sources = try PackedList.read(edit input, size)
  targets = try PackedList.read(edit input, size)
  if tree.size() > largest_linked_tree { return none }

  var all = List<Link>()
  for at in 0..size {
    (source, target) = (sources.get(at), targets.get(at))
    if source >= tree.size() or not (root < target < tree.size()) { return none }

    link = Link { source, rank: tree.rank(target), target }
    if source != root and link.rank >= tree.rank(source) { return none }
    if tree.descend(source, tree.children(source), link.rank) != :missing(source) { return none }
    if all.last() is some(last) and last.key() >= link.key() { return none }
    all.push(link)
  }

  Links.of_sorted(tree, all)
}
