// Lists all that a walk can go on to from a node.
part of links

// An item that's popular with a set of rarer ones, which is at `leader` in some list. `node` is
// where a walk with all of those items ends.
internal data Follower { leader: u32 = 0, rank: Rank = 0, count: u32 = 0, node: u32 = 0 }

// The list has each step that `next` can take from a node, once, and nothing else.
internal spec fn Links.are_followers(self, tree: Tree, from: Int, list: [Follower]) -> Bool {
  opaque

  (every each in list { @is_follower(tree, from, each) })
    and (every rank: Rank {
      @next(tree, from, rank) is none or any each in list { each.rank == rank }
    })
    and every later in 0..list.size {
      every earlier in 0..later { list[earlier].rank != list[later].rank }
    }
}

internal spec fn Links.is_follower(self, tree: Tree, from: Int, follower: Follower) -> Bool {
  @next(tree, from, follower.rank) == Int(follower.node)
    and follower.count == tree.count_of(follower.node)
    and root < follower.node < tree.size()
}

// A node's children and its links' targets, and then those of the child that's in all its orders.
internal spec fn Links.followers_of(self, tree: Tree, node: Int) -> [Int] {
  opaque

  decreases max(tree.size() - node, 0)

  own = @own_followers(tree, node)
  constant = tree.constant_of(node) else return own
  if node < tree.size() { own + @followers_of(tree, constant) } else { own }
}

spec fn Links.own_followers(self, tree: Tree, node: Int) -> [Int] {
  children = tree.children_of(node)
  range_list(children.start, children.end) + @links_of(node).map(link => Int(link.target))
}

internal fn Links.follower_count(self, tree: Tree, from: Node) -> Size {
  proved require @fit(tree) and from < tree.size()
  claim never panics
  claim terminates
  claim result == @followers_of(tree, from).size <= 1 << 32

  proof @followers_are_few(tree, from)
  var node = from, total = 0
  loop {
    invariant total + @followers_of(tree, node).size == @followers_of(tree, from).size
    decreases tree.size() - node

    children = tree.children(node)
    total += children.end - children.start + @from(node).size
    node = tree.constant_child(node, children) else return total
  }
}

// Fills in a list of the size that `follower_count` gives.
internal inline fn Links.list_followers(
  self,
  tree: Tree,
  from: Node,
  leader: u32,
  edit list: [Follower],
) {
  proved require @fit(tree) and from < tree.size() and list.size == @followers_of(tree, from).size
  claim never panics
  claim terminates
  claim @are_followers(tree, from, list) and every each in list { each.leader == leader }

  spec all = @followers_of(tree, from)
  proof @followers_are_steps(tree, from)
  var node = from, size = 0
  loop {
    invariant all[size..] == @followers_of(tree, node)
    decreases tree.size() - node

    proof @fit_at(tree, node)

    children = tree.children(node)
    links = @from(node)
    spec start = size
    for child in children.start..children.end {
      invariant every i in 0..size { stands_for(list[i], tree, leader, all[i]) }

      list[size] = follower_at(tree, child, leader, tree.rank(child))
      size += 1
    }

    for at, link in links {
      invariant size == start + children.end - children.start + at
      invariant every i in 0..size { stands_for(list[i], tree, leader, all[i]) }

      list[size] = follower_at(tree, link.target, leader, link.rank)
      size += 1
    }

    node = tree.constant_child(node, children) else break
  }

  prove size == all.size
  prove every rank: Rank {
    @next(tree, from, rank) is none or any each in list { each.rank == rank }
  } by {
    @step_is_a_follower(tree, from, rank)
  }
}

spec fn stands_for(follower: Follower, tree: Tree, leader: u32, node: Int) -> Bool {
  follower.leader == leader
    and follower.node == node
    and follower.rank == tree.rank_of(node)
    and follower.count == tree.count_of(node)
}

inline fn follower_at(tree: Tree, node: Node, leader: u32, rank: Rank) -> Follower {
  proved require tree.is_sound() and root < node < tree.size() <= largest_linked_tree

  Follower { leader, rank, count: u32(tree.count(node)), node: u32(node) }
}

spec fn Links.are_steps(self, tree: Tree, from: Int, nodes: [Int]) -> Bool {
  (every each in nodes {
    root < each < tree.size() and @next(tree, from, tree.rank_of(each)) == each
  })
    and every later in 0..nodes.size {
      every earlier in 0..later { tree.rank_of(nodes[earlier]) != tree.rank_of(nodes[later]) }
    }
}
