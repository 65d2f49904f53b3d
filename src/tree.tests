fn node(depth: u32, rank: Rank, count: u32) -> MinedNode { MinedNode { depth, rank, count } }

fn written_out(bits: Bits) -> Text {
  List.filled_by(bits.size, at => "{Int(bits.get(at))}").join("")
}

fn sample() -> Tree {
  Tree.new(
    [node(0, 2, 3), node(1, 1, 3), node(2, 0, 2), node(0, 1, 4), node(1, 0, 3), node(0, 0, 5)],
    2,
  )
}

test "a tree is laid out level by level" {
  tree = sample()
  expect written_out(tree.is_parent.bits) == "1110100"
  expect written_out(tree.starts_family.bits) == "0100111"
  expect List.filled_by(6, i => (tree.rank(i + 1), tree.count(i + 1)))
    == [(2, 3), (1, 4), (0, 5), (1, 3), (0, 3), (0, 2)]
}

test "seek passes over the rarer siblings" {
  tree = sample()
  expect [9, 2, 1, 0].map(rank => tree.seek(tree.children(root), u32(rank))) == [1, 1, 2, 3]
  expect tree.seek(tree.children(1), 0) == tree.children(1).end
}

fn add_depth_first(edit found: List<MinedNode>, tree: Tree, parent: Node, depth: u32) {
  children = tree.children(parent)
  for child in children.start..children.end {
    found.push(node(depth, tree.rank(child), u32(tree.count(child))))
    add_depth_first(edit found, tree, child, depth + 1)
  }
}

test "a tree of any shape reads back" (drawn: List<(u8, u32, u16)>) {
  var mined = List<MinedNode>(), deepest = u32(0)
  for (depth, rank, excess) in drawn {
    mined.push(node(min(u32(depth), deepest), rank, u32(excess) + 7))
    deepest = min(u32(depth), deepest) + 1
  }

  var found = List<MinedNode>()
  add_depth_first(edit found, Tree.new(mined, 7), root, 0)
  expect found == mined
}
