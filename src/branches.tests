import ./findings { MinedNode }

fn node(depth: u32, rank: Rank, count: u32) -> MinedNode { MinedNode { depth, rank, count } }

fn listed(lists: BranchLists, rank: Rank) -> List<(Node, Int)> {
  List
    .filled_by(lists.summaries_for(rank).size, place => lists.get(rank, place))
    .map(branch => (branch.top, branch.count))
}

test "a branch is listed once for each of its items, with the item's highest count there" {
  first_branch = [node(0, 3, 6), node(1, 1, 5), node(2, 0, 2), node(1, 0, 4)]
  others = [node(0, 1, 7), node(1, 0, 3), node(0, 0, 9)]
  tree = Tree.new(first_branch[..] + others, 2)
  lists = BranchLists.new(tree, Summaries.new(tree), 4)
  expect listed(lists, 0) == [(3, 9), (1, 4), (2, 3)]
  expect listed(lists, 1) == [(2, 7), (1, 5)]
  expect listed(lists, 2).is_empty()
  expect listed(lists, 3) == [(1, 6)]
  expect lists.summaries_for(3) == [0b11] and lists.summaries_for(1) == [0b1, 0b1]
  expect lists.summaries_for(0) == [0, 0, 0]
}
