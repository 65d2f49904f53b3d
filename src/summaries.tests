import ./findings { MinedNode }

fn node(depth: u32, rank: Rank) -> MinedNode { MinedNode { depth, rank, count: 1 } }

test "a summary has the items below a node, and not its own" {
  tree = Tree.new([node(0, 4), node(1, 3), node(2, 0), node(1, 1), node(0, 2), node(1, 1)], 1)
  expect Summaries.new(tree).words == [0b11111, 0b01011, 0b00010, 0b00001]
  expect Summaries.new(Tree.new([], 1)).words.is_empty()
}

test "nothing shares a bit with one of the commonest items" (rank: Rank) {
  for common in u32(0)..own_bits {
    expect may_have(bit_for(rank), bit_for(common)) == (rank == common)
  }
}
