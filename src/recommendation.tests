fn for_reason(item: Item, reason: [Item], count: Int, base: Int) -> Recommendation {
  Recommendation { item, reason: copy reason, count, base }
}

test "the share comes first, then the count, the item, and the reason's size and items" {
  best_first = [
    for_reason(9, [8], 3, 4),
    for_reason(9, [8], 4, 8),
    for_reason(7, [8], 3, 6),
    for_reason(9, [], 3, 6),
    for_reason(9, [7], 3, 6),
    for_reason(9, [8], 3, 6),
    for_reason(9, [1, 5], 3, 6),
    for_reason(9, [1, 6], 3, 6),
    for_reason(9, [2, 3], 3, 6),
  ]

  for i, one in best_first {
    for j, other in best_first { expect is_better(one, other) == (i < j) }
  }
}

// The shares differ by about 2^-64, and the products don't fit in an Int.
test "shares are compared exactly at the most orders that there can be" {
  most = Int(u32.max_value())
  higher = for_reason(2, [], most / 2, most - 2)
  lower = for_reason(1, [], most / 2 + 1, most)
  expect is_better(higher, lower) and not is_better(lower, higher)
  expect is_better(for_reason(2, [], most - 2, most - 2), for_reason(1, [], most - 1, most))
}

test "a stand-in has its item's place in a tie, whatever its own number" {
  stand_in = Recommendation { ..for_reason(each(1, 50), [8], 3, 6), in_place_of: 5 }
  expect is_better(for_reason(4, [8], 3, 6), stand_in)
  expect is_better(stand_in, for_reason(6, [], 3, 6))
}
