// Leads a cart straight to its commonest stored superset, an item at a time, rarest first.
//
// Usually the next item is a child of the node that has been reached. If it's commoner than a child
// that's in all of the node's orders, then it's below that child. Otherwise it's either unpopular
// with the node's items, or always comes with a rarer item that isn't one of them. For that last
// case the node has a link, to the place in the tree where the rarer items have been filled in.
import cursor { Cursor }
import parallel

import ./bits { Bits }
import ./dropped { Drop, Drops, longest_linked_path }
import ./packed { PackedList }
import ./ranking { Rank }
import ./tree { Node, Siblings, Tree, root }

data Link { source: u32, rank: Rank, target: u32 }

// Links are kept by source, and then commonest first.
fn Link.key(self) -> (u32, Rank) { (@source, @rank) }

internal type Links { is_source: Bits, all: List<Link> }

// Returns none if the tree is better off without links.
internal fn Links.new(tree: Tree, drops: Drops) -> Links? {
  dropped = try drops.all
  if tree.size() > u32.max_value() or tree.height() > longest_linked_path { return none }

  // At first a link's target is its place among the drops.
  var all = parallel.filled_by(dropped.size, place => {
    drop = dropped[place]
    source = tree.node_for(drop.path) else panic("the miner has a node for the path that it's on")
    Link { source: u32(source), rank: drop.rank, target: u32(place) }
  })

  all.sort_by(Link.key)
  draft = Links.of_sorted(tree, all)
  all.parallel_each((_, edit link) => {
    link.target = u32(draft.target_for(dropped[link.target], tree, dropped))
  })

  Links.of_sorted(tree, all)
}

fn Links.of_sorted(tree: Tree, take all: List<Link>) -> Links {
  var is_source = Bits.zeros(tree.size())
  for link in all { is_source.set(link.source) }
  Links { is_source, all }
}

// Walks down with a drop's items. Each drop that it meets adds an item, and the walk starts again.
fn Links.target_for(self, drop: Drop, tree: Tree, dropped: [Drop]) -> Node {
  var ranks = drop.path + [drop.rank], implied = drop.implied, node = root, at = 0
  ranks.insert(ranks.partition_point(rank => rank > implied), implied)
  while at < ranks.size {
    match tree.descend(node, tree.children(node), ranks[at]) {
      :found(child) => (node, at) = (child, at + 1)
      :missing(parent) => {
        place = @target(parent, ranks[at]) else panic("a popular set has a node or a drop")
        implied = dropped[place].implied
        ranks.insert(ranks.partition_point(rank => rank > implied), implied)
        (node, at) = (root, 0)
      }
    }
  }

  node
}

fn Links.target(self, source: Node, rank: Rank) -> Node? {
  links = @from(source)
  link = try links.get(links.partition_point(link => link.rank < rank))
  if link.rank == rank { link.target } else { none }
}

fn Links.from(self, source: Node) -> [Link] {
  if not @is_source.get(source) { return @all[..0] }

  rest = @all[@all.partition_point(link => link.source < source)..]
  rest[..rest.partition_point(link => link.source == source)]
}

// Returns the node that counts a node's items and one that's commoner, unless they're unpopular.
internal fn Links.follow(self, tree: Tree, node: Node, rank: Rank) -> Node? {
  children = tree.children(node)
  tree.prefetch_search(children, rank)
  @follow_from(tree, node, children, rank)
}

// The same, for a caller that has the node's children already.
internal inline fn Links.follow_from(
  self,
  tree: Tree,
  node: Node,
  children: Siblings,
  rank: Rank,
) -> Node? {
  match tree.descend(node, children, rank) {
    :found(child) => child
    :missing(parent) => @target(parent, rank)
  }
}

// Calls visit with each rank that `follow` would find after a node, and what it would return.
internal inline fn Links.each_follower(self, tree: Tree, from: Node, visit: fn(Rank, Node)) {
  var node = from
  loop {
    children = tree.children(node)
    for child in children.start..children.end { visit(tree.rank(child), child) }
    for link in @from(node) { visit(link.rank, link.target) }
    node = tree.constant_child(node, children) else break
  }
}

internal fn Links.follower_count(self, tree: Tree, from: Node) -> Size {
  var node = from, total = 0
  loop {
    children = tree.children(node)
    total += children.end - children.start + @from(node).size
    node = tree.constant_child(node, children) else return total
  }
}

// Writes the number of links, their sources and their targets. A link has its target's rank.
internal fn Links.write(self, edit out: List<u8>) {
  out.put_le64(u64(@all.size))
  PackedList.of(@all.map(link => link.source)).write(edit out)
  PackedList.of(@all.map(link => link.target)).write(edit out)
}

// Returns none unless the links are in order, and each leads to a commoner item in the tree.
internal fn Links.read(edit input: Cursor, tree: Tree) -> Links? {
  size = try Size.of(input.le64() catch _ { return none })
  sources = try PackedList.read(edit input, size)
  targets = try PackedList.read(edit input, size)
  var all = List<Link>()
  for at in 0..size {
    (source, target) = (sources.get(at), targets.get(at))
    if source >= tree.size() or not (root < target < tree.size()) { return none }

    link = Link { source, rank: tree.rank(target), target }
    if source != root and link.rank >= tree.rank(source) { return none }
    if all.last() is some(last) and last.key() >= link.key() { return none }
    all.push(link)
  }

  Links.of_sorted(tree, all)
}
