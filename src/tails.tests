import ./cells { padding }

// Each row has the item of rank 999, and then as many of the commonest ones as its size says.
fn expect_extensions(sizes: [u8], threshold: u32) {
  var cells = List<u16>(), places = List<Place>(), expected_tails = List<u16>()
  for size in sizes {
    tail = List.filled_by(Int(size) + 1, i => u16(size - i))
    places.push(u32(cells.size))
    cells.extend([u16(1000)][..] + tail)
    expected_tails.extend(tail)
  }

  cells.grow_by(padding, 0)
  expected = List
    .filled_by(256, rank => Extension {
      rank: u32(rank),
      count: u32(sizes.count(size => size > rank)),
    })
    .filter(extension => extension.count >= threshold)

  // The second round sees whether the first left the tallies clear.
  var tails = Tails<u16>.new(1000)
  for _ in 0..2 {
    expect tails.gather(cells, 999, places, sizes.size, threshold) == expected
    expect tails.cells() == expected_tails
    expect tails.places_of(expected, places) == expected.flat_map(each => {
      List.filled_by(cells.size, at => u32(at)).filter(at => cells[at] == each.rank + 1)
    })
  }
}

test "tails of any size are copied and counted" {
  expect_extensions([0], 1)
  expect_extensions([3, 0, 2], 2)
  expect_extensions([14, 15, 16, 17, 31, 32, 33, 255], 2)
  expect_extensions(List.filled_by(3 * batch_size + 1, i => u8(i % 20)), 50)
}
