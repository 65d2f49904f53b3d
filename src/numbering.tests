fn expect_numbered_as_they_appear(items: [Item], absent: Item) {
  var numbering = Numbering.of([])
  distinct = Set.of(items).keys()
  for item in items {
    expect Int(numbering.number_for(item)) == distinct.find(item)
  }

  for each in [numbering, Numbering.of(items)] {
    expect each.items == distinct
    for number, item in distinct { expect each.get(item) == u32(number) }
    expect (each.get(absent) is not none) == items.has(absent)
  }
}

test "items are numbered as they first appear" (items: List<Item>, absent: Item) {
  expect_numbered_as_they_appear(items + items, absent)
}

test "so are items that are small, or evenly spaced" {
  step = each(1, 7, 1024, 1 << 22)
  expect_numbered_as_they_appear(List.filled_by(1000, i => u32((999 - i) * step)), u32(1000 * step))
}

test "a catalog that's numbered from 0 has a slot for each item" {
  expect Numbering.of(List.filled_by(1000, i => u32(i))).slots.crowded_out.is_empty()
}
