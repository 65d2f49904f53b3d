import ./cells { padding }

test "just the cells of a part and of a range of ranks are found" (skipped: u8, left: u8) {
  var cells = List.filled_by(2 * stretch + 600, at => u16(at * at / 7 % 5))
  (start, end) = (Int(skipped), cells.size - left)
  cells.grow_by(padding, 0)

  everywhere = List.filled_by(end - start, i => u32(start + i))
  expected = List.filled_by(4, rank => everywhere.filter(at => cells[at] == rank + 1))
  part = Part { start, end, counts: expected.map(places => u32(places.size)) }
  for (first, last) in [(0, 3), (1, 2), (3, 3)] {
    places = Places.find(cells, part, first, last + 1)
    for rank in first..=last { expect places.of(rank) == expected[rank] }
  }
}
