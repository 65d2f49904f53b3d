// Leads a cart straight to its commonest stored superset, an item at a time, rarest first.
//
// Usually the next item is a child of the node that has been reached. If it's commoner than a child
// that's in all of the node's orders, then it's below that child. Otherwise it's either unpopular
// with the node's items, or always comes with a rarer item that isn't one of them. For that last
// case the node has a link, to the place in the tree where the rarer items have been filled in.
part followers, proofs/followers

import cursor { Cursor }
import parallel

import ./bits { Bits, RankedBits }
import ./cutting { longest_linked_set }
import ./dropped { Drop, Drops }
import ./packed { PackedList }
import ./ranking { Rank }
import ./tree { Descent, Node, Siblings, Tree, root }

data Link { source: u32, rank: Rank, target: u32 }

// Links are kept by source, and then commonest first.
fn Link.key(self) -> Int { (Int(@source) << 32) | Int(@rank) }

// A source has to fit in a key.
const largest_linked_tree = 1 << 31

const drops_per_job = 1024

// Most links are from the first nodes, so larger jobs would leave cores idle.
const sources_per_job = 1 << 10

// The nth source's links run from `starts[n]` to the next start.
internal type Links { is_source: RankedBits, starts: List<Size>, all: List<Link> }

// What proofs know of a node's links.
spec fn Links.links_of(self, node: Int) -> [Link] {
  opaque

  number = @is_source.bits.ones_before(node)
  if not @is_source.bits.has(node) or number + 1 >= @starts.size { return [] }
  if @starts[number] <= @starts[number + 1] <= @all.size {
    @all[@starts[number]..@starts[number + 1]]
  } else {
    []
  }
}

spec fn Links.target_of(self, node: Int, rank: Rank) -> Int? {
  @links_of(node).first_where(link => link.rank == rank).map(link => Int(link.target))
}

// The node that counts a node's items and one that's commoner, unless they're unpopular.
internal spec fn Links.next(self, tree: Tree, node: Int, rank: Rank) -> Int? {
  opaque

  parent = tree.parent_for(node, rank)
  tree.child_of(parent, rank) else @target_of(parent, rank)
}

// What it takes to follow the links safely. It's checked after each build and each load.
internal spec fn Links.fit(self, tree: Tree) -> Bool {
  opaque

  tree.is_sound()
    and @has_matching_parts()
    and @is_source.bits.size == tree.size() <= largest_linked_tree
    and every node in 0..tree.size() { are_sound_links(tree, node, @links_of(node)) }
}

// Each link leads to a commoner item that its source has no other way to. With two ways, the item
// would be suggested twice.
spec fn are_sound_links(tree: Tree, source: Int, links: [Link]) -> Bool {
  (every link in links { is_sound_link(tree, source, link) }) and every later in 0..links.size {
    every earlier in 0..later { links[earlier].rank < links[later].rank }
  }
}

spec fn is_sound_link(tree: Tree, source: Int, link: Link) -> Bool {
  root < link.target < tree.size()
    and tree.rank_of(link.target) == link.rank
    and (source == root or link.rank < tree.rank_of(source))
    and tree.parent_for(source, link.rank) == source
    and tree.child_of(source, link.rank) is none
}

internal proof fn Links.fit_a_sound_tree(self, tree: Tree) {
  require @fit(tree)
  claim tree.is_sound() and tree.has_matching_parts() and tree.size() <= largest_linked_tree
}

internal proof fn Links.fit_at(self, tree: Tree, node: Int) {
  require @fit(tree), 0 <= node < tree.size()
  claim tree.is_sound() and tree.has_matching_parts() and tree.is_sound_at(node)
  claim @has_matching_parts() and @is_source.bits.size == tree.size() <= largest_linked_tree
  claim are_sound_links(tree, node, @links_of(node))
}

// Each step of a walk stays in the tree, and goes to a commoner item.
internal proof fn Links.next_is_commoner(self, tree: Tree, node: Int, rank: Rank) {
  require @fit(tree), 0 <= node < tree.size()
  decreases tree.size() - node
  claim if @next(tree, node, rank) is some(next) {
    root < next < tree.size()
      and tree.rank_of(next) == rank
      and (node == root or rank < tree.rank_of(node))
      and tree.count_of(next) <= u32.max_value()
  }

  @fit_at(tree, node)
  @next_by_cases(tree, node, rank)
  if tree.constant_of(node) is some(constant) { @next_is_commoner(tree, constant, rank) }
}

proof fn Links.next_by_cases(self, tree: Tree, node: Int, rank: Rank) {
  require 0 <= node < tree.size()
  claim if tree.constant_of(node) is some(constant) and rank < tree.rank_of(constant) {
    tree.parent_for(node, rank) > node and @next(tree, node, rank) == @next(tree, constant, rank)
  } else {
    tree.parent_for(node, rank) == node
      and @next(tree, node, rank) == (tree.child_of(node, rank) else @target_of(node, rank))
  }
}

// Returns none if the tree is too large, or has a set that's too long for its drops to be there.
internal fn Links.new(tree: Tree, drops: Drops) -> Links? {
  proved require tree.is_sound()
  claim if result is some(links) { links.fit(tree) }

  dropped = drops.all
  if tree.size() > largest_linked_tree or tree.height() > try drops.cut { return none }

  // In the draft, a link's target is its place among the drops.
  sources = map_drops(dropped, (edit trail, drop) => {
    :found(source) = trail.walk(tree, drop.path) else panic("the miner's path has a node")
    source
  })

  var all = List.filled_by(dropped.size, place => {
    Link { source: sources[place], rank: dropped[place].rank, target: u32(place) }
  })

  parallel.sort_by_int(edit all, Link.key)
  var links = Links.of_sorted(tree, all)
  if not links.has_matching_parts() { panic("each source has its links") }

  targets =
    map_drops(dropped, (edit trail, drop) => links.target_for(drop, edit trail, tree, dropped))
  for edit link in links.all { link.target = targets[link.target] }
  if links.are_well_formed(tree) { links } else { panic("the miner's links are sound") }
}

// Finds a node for each drop, on all cores.
fn map_drops(drops: [Drop], node_for: pure fn(edit Trail, Drop) -> Node) -> List<u32> {
  var nodes = List.filled(drops.size, u32(0))
  nodes.parallel_chunks(drops_per_job, (first, edit chunk) => {
    var trail = Trail {}
    for i in 0..chunk.size { chunk[i] = u32(node_for(edit trail, drops[first + i])) }
  })

  nodes
}

// The last walk from the root, as far as it got. Drops that come together begin alike, so the next
// walk can start from part of the way down. `nodes` has the root too.
type Trail { ranks: List<Rank> = [], nodes: List<Node> = [root] }

fn Trail.walk(edit self, tree: Tree, ranks: [Rank]) -> Descent {
  proved require tree.is_sound()

  shared = @ranks.common_prefix(ranks).size
  @ranks.truncate(shared)
  @nodes.truncate(shared + 1)
  var node = @nodes[shared]
  for rank in ranks[shared..] {
    descent = tree.descend(node, tree.children(node), rank)
    :found(child) = descent else return descent
    node = child
    @ranks.push(rank)
    @nodes.push(node)
  }

  :found(node)
}

// Walks down with a drop's items. Each drop that it meets adds an item, and it tries again.
fn Links.target_for(self, drop: Drop, edit trail: Trail, tree: Tree, dropped: [Drop]) -> Node {
  proved require tree.is_sound() and @has_matching_parts()

  var ranks = drop.path + [drop.rank], implied = drop.implied
  for _ in 0..longest_linked_set {
    ranks.insert(ranks.partition_point(rank => rank > implied), implied)
    match trail.walk(tree, ranks) {
      :found(node) => return node
      :missing(parent) => {
        place =
          @target(parent, ranks[trail.ranks.size]) else panic("a popular set has a node or a drop")
        implied = dropped[place].implied
      }
    }
  }

  panic("a set's superset is no longer than the tree is high")
}

fn Links.of_sorted(tree: Tree, take all: List<Link>) -> Links {
  require every link in all { link.source < tree.size() }
  claim never panics
  claim terminates

  var is_source = Bits.zeros(tree.size()), starts = List<Size>()
  for at, link in all {
    if not is_source.get(link.source) { starts.push(at) }
    is_source.set(link.source)
  }

  starts.push(all.size)
  Links { is_source: RankedBits.new(is_source), starts, all }
}

fn Links.target(self, source: Node, rank: Rank) -> Node? {
  require source < @is_source.bits.size
  proved require @has_matching_parts()
  spec all = @links_of(source)
  claim never panics
  claim terminates
  claim if every later in 0..all.size {
    every earlier in 0..later { all[earlier].rank < all[later].rank }
  } {
    result == @target_of(source, rank)
  }

  links = @from(source)
  link = try links.get(links.partition_point(link => link.rank < rank))
  if link.rank == rank { link.target } else { none }
}

inline fn Links.from(self, source: Node) -> [Link] {
  require source < @is_source.bits.size
  proved require @has_matching_parts()
  claim never panics
  claim result == @links_of(source)

  proof @is_source.bits.counts_rise(source, @is_source.bits.size)

  if not @is_source.bits.get(source) { return @all[..0] }

  number = @is_source.rank(source)
  @all[@starts[number]..@starts[number + 1]]
}

// Returns the node that counts a node's items and one that's commoner, unless they're unpopular.
internal fn Links.follow(self, tree: Tree, node: Node, rank: Rank) -> Node? {
  proved require @fit(tree) and node < tree.size()
  claim never panics
  claim terminates
  claim result == @next(tree, node, rank)
  claim if result is some(next) { root < next < tree.size() }

  children = tree.children(node)
  tree.prefetch_search(children, rank)
  @follow_from(tree, node, children, rank)
}

// The same, for a caller that has the node's children already.
internal inline fn Links.follow_from(
  self,
  tree: Tree,
  node: Node,
  children: Siblings,
  rank: Rank,
) -> Node? {
  proved require @fit(tree) and node < tree.size() and children == tree.children_of(node)
  claim never panics
  claim terminates
  claim result == @next(tree, node, rank)
  claim if result is some(next) { root < next < tree.size() }

  match tree.descend(node, children, rank) {
    :found(child) => child
    :missing(parent) => @target(parent, rank)
  }
}

// Writes the number of links, their sources and their targets. A link has its target's rank.
internal fn Links.write(self, edit out: List<u8>) {
  out.put_le64(u64(@all.size))
  PackedList.of(@all.map(link => link.source)).write(edit out)
  PackedList.of(@all.map(link => link.target)).write(edit out)
}

// Returns none unless the links are in order, and fit the tree.
internal fn Links.read(edit input: Cursor, tree: Tree) -> Links? {
  proved require tree.is_sound()
  claim never panics
  claim terminates
  claim if result is some(links) { links.fit(tree) }

  size = try Size.of(input.le64() catch _ { return none })
  sources = try PackedList.read(edit input, size)
  targets = try PackedList.read(edit input, size)
  if tree.size() > largest_linked_tree { return none }

  var all = List<Link>()
  for at in 0..size {
    (source, target) = (sources.get(at), targets.get(at))
    if source >= tree.size() or target >= tree.size() { return none }

    link = Link { source, rank: tree.rank(target), target }
    if all.last() is some(last) and last.key() >= link.key() { return none }
    all.push(link)
  }

  links = Links.of_sorted(tree, all)
  if links.are_well_formed(tree) { links } else { none }
}

// Whether each source has a run of `all`.
fn Links.has_matching_parts(self) -> Bool {
  @starts.size == @is_source.one_count + 1
    and every i in 1..@starts.size { @starts[i - 1] <= @starts[i] <= @all.size }
}

fn Links.are_well_formed(self, tree: Tree) -> Bool {
  proved require tree.is_sound()
  claim never panics
  claim terminates
  claim if result { @fit(tree) }

  if not @has_matching_parts() or @is_source.bits.size != tree.size() { return false }
  if tree.size() > largest_linked_tree { return false }

  jobs = parallel.filled_by(tree.size().ceil_div(sources_per_job), job => {
    @has_sound_sources(tree, job * sources_per_job, min((job + 1) * sources_per_job, tree.size()))
  })

  if jobs.has(false) { return false }
  prove every node in 0..tree.size() {
    jobs[node / sources_per_job] and are_sound_links(tree, node, @links_of(node))
  }

  true
}

simd fn Links.has_sound_sources(self, tree: Tree, first: Node, end: Node) -> Bool {
  require end <= @is_source.bits.size
  proved require tree.is_sound() and @has_matching_parts() and @is_source.bits.size == tree.size()
  claim never panics
  claim terminates
  claim if result {
    every node in first..end { are_sound_links(tree, node, @links_of(node)) }
  }

  for node in first..end {
    if @is_source.bits.get(node) {
      if not check_links(tree, node, @from(node)) { return false }
    } else {
      prove @links_of(node).size == 0
    }
  }

  true
}

fn check_links(tree: Tree, source: Node, links: [Link]) -> Bool {
  proved require tree.is_sound() and source < tree.size()
  claim never panics
  claim terminates
  claim if result { are_sound_links(tree, source, links) }

  children = tree.children(source)
  for at, link in links {
    if at > 0 and links[at - 1].rank >= link.rank { return false }
    if not (root < link.target < tree.size()) or tree.rank(link.target) != link.rank {
      return false
    }

    if source != root and link.rank >= tree.rank(source) { return false }
    if tree.descend(source, children, link.rank) != :missing(source) { return false }
  }

  true
}
