import cursor
import tasks

fn node(depth: u32, rank: Rank, count: u32) -> MinedNode { MinedNode { depth, rank, count } }

fn written_out(bits: Bits) -> Text {
  List.filled_by(bits.size, at => "{Int(bits.get(at))}").join("")
}

fn sample() -> Tree {
  Tree.new(
    [node(0, 2, 3), node(1, 1, 3), node(2, 0, 2), node(0, 1, 4), node(1, 0, 3), node(0, 0, 5)],
    2,
  )
}

test "a tree is laid out level by level" {
  tree = sample()
  expect written_out(tree.is_parent.bits) == "1110100"
  expect written_out(tree.starts_family.bits) == "0100111"
  expect List.filled_by(6, i => (tree.rank(i + 1), tree.count(i + 1)))
    == [(2, 3), (1, 4), (0, 5), (1, 3), (0, 3), (0, 2)]
}

test "seek passes over the rarer siblings" {
  tree = sample()
  expect [9, 2, 1, 0].map(rank => tree.seek(tree.children(root), u32(rank))) == [1, 1, 2, 3]
  expect tree.seek(tree.children(1), 0) == tree.children(1).end
}

fn add_depth_first(edit found: List<MinedNode>, tree: Tree, parent: Node, depth: u32) {
  children = tree.children(parent)
  for child in children.start..children.end {
    found.push(node(depth, tree.rank(child), u32(tree.count(child))))
    add_depth_first(edit found, tree, child, depth + 1)
  }
}

fn any_shape(drawn: [(u8, u32, u16)]) -> List<MinedNode> {
  var mined = List<MinedNode>(), deepest = u32(0)
  for (depth, rank, excess) in drawn {
    mined.push(node(min(u32(depth), deepest), rank, u32(excess) + 7))
    deepest = min(u32(depth), deepest) + 1
  }

  mined
}

test "a tree of any shape reads back" (drawn: List<(u8, u32, u16)>) {
  mined = any_shape(drawn)
  var found = List<MinedNode>()
  add_depth_first(edit found, Tree.new(mined, 7), root, 0)
  expect found == mined
}

type FamilySize = Size where 1 <= it <= 600
type FamilySizes = List<FamilySize> where it.size <= 12

// Builds, loads and carts all look up families, and some do so for every item or link.
test "a family is found in a few steps, however large it or its neighbors are" (
  drawn: FamilySizes,
  huge_at: Size,
) {
  var sizes = drawn.map(size => Int(size))
  sizes.insert(huge_at % (sizes.size + 1), 50_000)
  tree =
    Tree.new(sizes.flat_map(size => List.filled_by(size + 1, i => node(u32(min(i, 1)), 0, 7))), 7)
  var start = root + 1 + sizes.size
  for i, size in sizes {
    found = tasks.isolated(limits: tasks.Limits { cpu: :total(2ms) }, () => {
      List.filled_by(500, _ => tree.children(root + 1 + i))
    })

    expect found[0] == Siblings { start, end: start + size }
    start += size
  }
}

test "trees are joined as if they had been mined together" (drawn: List<List<(u8, u32, u16)>>) {
  parts = drawn.map(each => any_shape(each))
  expect Tree.join(parts.map(mined => Tree.new(mined, 7)), 7) == Tree.new(parts.flatten(), 7)
}

// Each branch is a node with two children.
fn large_sample() -> List<MinedNode> {
  List.filled_by(3 * nodes_per_job, i => node(u32(min(i % 3, 1)), u32(3 * nodes_per_job - i), 9))
}

test "so are trees that take several jobs" {
  mined = large_sample()
  trees = [mined[..3], mined[3..70_002], mined[70_002..]].map(each => Tree.new(each, 7))
  expect Tree.join(trees, 7) == Tree.new(mined, 7)
}

test "each job checks its own families" {
  var mined = large_sample()
  expect read_back(Tree.new(mined, 7), mined.size + 1, 9) is not none
  mined[each(1, mined.size - 1)].count = 10
  expect read_back(Tree.new(mined, 7), mined.size + 1, 10) is none
}

fn read_back(tree: Tree, item_count: Size, order_count: u32) -> Tree? {
  var bytes = List<u8>()
  tree.write(edit bytes)
  var input = cursor.new(bytes)
  Tree.read(edit input, item_count, order_count)
}

test "a tree is read as it was written" {
  expect read_back(sample(), 3, 5) == sample()
  expect read_back(Tree.new([], 9), 0, 0) == Tree.new([], 9)
}

test "ranks and counts that no mining gives are refused" {
  expect read_back(sample(), 2, 5) is none and read_back(sample(), 3, 4) is none
  expect read_back(Tree.new([node(0, 1, 3), node(1, 1, 3)], 2), 9, 9) is none
  expect read_back(Tree.new([node(0, 1, 3), node(0, 2, 3)], 2), 9, 9) is none
  expect read_back(Tree.new([node(0, 1, 3), node(1, 0, 4)], 2), 9, 9) is none
}

fn four_bits(number: Int) -> Bits {
  var bits = Bits.zeros(4)
  for at in 0..4 {
    if (number >> at) & 1 == 1 { bits.set(at) }
  }

  bits
}

test "of all shapes of four nodes, just the five that are trees are read" {
  chain = Tree.new([node(0, 2, 1), node(1, 1, 1), node(2, 0, 1)], 1)
  var accepted = 0
  for parents in 0..16 {
    for starts in 0..16 {
      tree = Tree {
        ..chain,
        is_parent: RankedBits.new(four_bits(parents)),
        starts_family: SampledBits.new(four_bits(starts)),
      }

      if read_back(tree, 3, 1) is not none { accepted += 1 }
    }
  }

  expect accepted == 5
}
