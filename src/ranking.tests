test "popular items are ranked by count and then by number, and the others are dropped" {
  items: List<Item> = [30, 20, 99, 10, 98]
  cells: List<u16> = [1, 4, 3, 3, 0, 2, 1, 4, 1, 0, 5, 0, 1, 2, 0]
  ranked = ranked_orders(cells, items, 2, 1)
  expect ranked.items == [30, 10, 20] and ranked.counts == [3, 2, 2]
  expect ranked.parts == [Part { start: 0, end: 11, counts: [3, 2, 2] }]
  expect ranked.cells[..11] == [2, 1, 0, 3, 2, 1, 0, 0, 3, 1, 0]
  expect ranked.cells[11..].size >= padding and ranked.cells[11..].all(cell => cell == 0)
}

test "each part has whole rows, and its own counts" {
  cells: List<u32> = [1, 2, 0, 2, 2, 2, 2, 0, 2, 0, 1, 0]
  ranked = ranked_orders(cells, none, 1, 1)
  expect ranked.items == [1, 0] and ranked.cells[..12] == [2, 1, 0, 1, 0, 0, 0, 0, 1, 0, 2, 0]
  expect ranked.parts
    == [Part { start: 0, end: 5, counts: [2, 1] }, Part { start: 8, end: 12, counts: [1, 1] }]
}
