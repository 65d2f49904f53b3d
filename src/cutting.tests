fn cuts_tried(miners_cut: Size?, tree_height: Size) -> List<Size> {
  var cuts = List<Size>(), next = first_cut(miners_cut, tree_height)
  while next is some(cut) {
    cuts.push(cut)
    next = next_cut(cut, tree_height)
  }

  cuts
}

test "a tree that's higher than the miner's cut is first cut there" {
  expect cuts_tried(15, 1000) == [15, 11, 8, 6]
  expect cuts_tried(none, 1000).is_empty()
}

test "any other is first cut under its height" {
  expect cuts_tried(64, 40) == [24, 18, 13, 9, 6]
  expect cuts_tried(64, 7) == [6] and cuts_tried(64, 6).is_empty()
}
