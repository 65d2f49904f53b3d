import ../test/helpers { orders_of }
import ./dropped { Drop, Drops }
import ./findings { MinedNode }

// Five orders have item 7, and four of them have item 9 too. The threshold is 2.
fn sample_tree() -> Tree {
  mined = [
    MinedNode { depth: 0, rank: 1, count: 4 },
    MinedNode { depth: 1, rank: 0, count: 4 },
    MinedNode { depth: 0, rank: 0, count: 5 },
  ]

  Tree.new(mined, 2)
}

fn layout_of(order_count: u32, tree: Tree, links: Links?, long: [LongSet] = []) -> Layout {
  ranks = Numbering.of([7, 9])
  sets = LongSets.of(long, tree.threshold) else panic("they're in order")
  Layout { order_count, ranks, tree, long: sets, linked: Linked.of(tree, ranks, links) }
}

fn bytes_of(layout: Layout) -> List<u8> {
  (Index.of_layout(layout) else panic("it makes an index")).to_bytes()
}

fn sample() -> List<u8> { bytes_of(layout_of(6, sample_tree(), none)) }

fn with_checksum(bytes: [u8]) -> List<u8> { bytes + crc.crc32(0, bytes).le_bytes() }

fn word(number: u64) -> List<u8> { copy number.le_bytes()[..] }

test "the format, worked by hand" {
  start = concat(["BSKT", [1, 0, 0, 0], [6, 0, 0, 0], [2, 0, 0, 0], [7, 0, 0, 0], [9, 0, 0, 0]])
  shape = concat([word(2), word(4), word(0b0011), word(0b1010)])
  numbers = concat([[1], word(0b0010), [2], word(0b10_11_10_00), word(0)])
  expect sample() == with_checksum(concat([start, shape, numbers]))
  expect decode(sample()) == layout_of(6, sample_tree(), none)
}

// Both of the two orders have items 7 and 9, so the root has a link for the commoner one.
test "the format with links, worked by hand" {
  mined = [MinedNode { depth: 0, rank: 1, count: 2 }, MinedNode { depth: 1, rank: 0, count: 2 }]
  tree = Tree.new(mined, 2)
  var drops = Drops.new()
  drops.add(Drop { path: [], rank: 0, implied: 1, closed_size: 2 }, 2)
  links = Links.new(tree, drops)

  start = concat(["BSKT", [2, 0, 0, 0], [2, 0, 0, 0], [2, 0, 0, 0], [7, 0, 0, 0], [9, 0, 0, 0]])
  shape = concat([word(2), word(3), word(0b011), word(0b110)])
  numbers = concat([[1], word(0b010), [0]])
  ends = concat([word(1), [0], [2], word(2), word(0)])
  bytes = bytes_of(layout_of(2, tree, links))
  expect bytes == with_checksum(concat([start, shape, numbers, ends]))
  expect decode(bytes) == layout_of(2, tree, links) and decode(bytes).linked?.links == links
}

test "the format with long sets, worked by hand" {
  links = Links.new(sample_tree(), Drops.new())
  long = [LongSet { count: 3, items: [7, 8] }]
  var start = bytes_of(layout_of(6, sample_tree(), links))
  start.truncate(start.size - checksum_size)
  start[4] = 3

  bytes = bytes_of(layout_of(6, sample_tree(), links, long))
  sets = concat([word(1), [3, 0, 0, 0], word(2), [7, 0, 0, 0], [8, 0, 0, 0]])
  expect bytes == with_checksum(start + sets) and decode(bytes).long.all == long
  for size in 0..sets.size {
    expect decode(with_checksum(start + sets[..size])) fails :damaged
  }
}

test "other data and other versions are told apart from damage" {
  expect decode("") fails :not_an_index
  expect decode("order,item\n1,7\n") fails :not_an_index

  var later = sample()
  later[4] = 4
  expect decode(later) fails :unknown_version(4)
}

test "any flipped bit is noticed" {
  for bit in 0..8 * sample().size {
    var bytes = sample()
    bytes[bit / 8] ^= u8(1) << (bit % 8)
    expect decode(bytes) fails _
  }
}

test "bytes that are cut short or added to are refused, even with a right checksum" {
  unchecked = copy sample()[..sample().size - checksum_size]
  for size in header_size..unchecked.size {
    expect decode(unchecked[..size]) fails :damaged
    expect decode(with_checksum(unchecked[..size])) fails :damaged
  }

  expect decode(with_checksum(unchecked + [0])) fails :damaged
}

test "an item with two ranks is refused" {
  var forged = copy sample()[..sample().size - checksum_size]
  expect replace(edit forged[20], 7) == 9
  expect decode(with_checksum(forged)) fails :damaged
}

// No index is saved like this, so its links and long sets are written by hand.
test "long sets are refused beside a tree that can't have shortcuts" {
  orders = orders_of([List.filled_by(40, item => u32(item))])
  mined = miner.mine(orders, 1)
  links = Links.new(mined.tree, mined.drops) else panic("it's low enough")
  ranks = Numbering.of(mined.items)
  var forged = bytes_of(Layout {
    order_count: 1,
    ranks,
    tree: mined.tree,
    long: LongSets.empty(),
    linked: none,
  })

  forged.truncate(forged.size - checksum_size)
  forged[4] = 3
  links.write(edit forged)
  long_sets.write([LongSet { count: 1, items: [100, 101] }], edit forged)
  expect decode(with_checksum(forged)).long.all.size == 1
  expect Index.from_bytes(with_checksum(forged)) fails :damaged
}
