// The bytes that an index is saved as. All numbers are little-endian.
//
//   4 bytes   "BSKT"
//   4 bytes   the format's version, which is 3, or 2 if there are no long sets, or 1 if no links
//   4 bytes   the number of orders
//   4 bytes   the number of items in the tree, and then 4 bytes for each, by rank
//   8 bytes   the threshold
//   8 bytes   the number of nodes, with the root
//   bits      for each node, whether it's a parent, in words of 8 bytes
//   bits      for each node, whether it starts a family
//   packed    each node's rank. There's a byte with the width of each block of 64, then the blocks
//   packed    each node's count, less the threshold
//   8 bytes   from version 2, the number of links
//   packed    from version 2, each link's source
//   packed    from version 2, each link's target
//   8 bytes   in version 3, the number of long sets, which aren't in the tree
//   sets      in version 3, each one's count in 4 bytes, its size in 8, and 4 for each item
//   4 bytes   the CRC-32 of all of the above
//
// Only the miner can find the links. All else that speeds up a search is worked out after loading.
part of index

const magic = "BSKT"
const unlinked_version: u32 = 1
const linked_version: u32 = 2
const split_version: u32 = 3
const header_size = 8
const checksum_size = 4

pub type LoadError = not_an_index | unknown_version(u32) | damaged

LoadError is Shown {
  fn text(self) -> Text {
    match self {
      :not_an_index => "the data isn't a basket index"
      :unknown_version(found) => "the basket index has version {found}, and not 1, 2 or 3"
      :damaged => "the basket index is damaged or incomplete"
    }
  }
}

// Returns bytes for `from_bytes`. They're the same for the same orders, in whatever sequence.
pub fn Index.to_bytes(self) -> List<u8> {
  claim never panics
  claim terminates

  var out = copy magic.bytes
  out.put_le32(@format_version())
  out.put_le32(u32(@order_count))
  out.put_le32(u32(@ranks.items.size))
  out.put_le32s(@ranks.items, item => item)
  @tree.write(edit out)
  if @guide is :shortcuts(shortcuts, long) {
    shortcuts.links.write(edit out)
    if not long.all.is_empty() { long_sets.write(long.all, edit out) }
  }

  out.put_le32(crc.crc32(0, out))
  out
}

// Returns the earliest version that can hold the index.
fn Index.format_version(self) -> u32 {
  match @guide {
    :signposts(_) => unlinked_version
    :shortcuts(_, long) => if long.all.is_empty() { linked_version } else { split_version }
  }
}

// A checksum catches damage. Bytes that were forged to pass it can give false counts, but no panic,
// and no suggestion that's repeated, out of order or in the cart.
pub fn Index.from_bytes(bytes: [u8]) -> Index fails LoadError {
  claim never panics
  claim terminates

  Index.of_layout(decode(bytes)) else fail :damaged
}

fn decode(bytes: [u8]) -> Layout fails LoadError {
  claim never panics
  claim terminates
  claim if succeeds { result.is_sound() }

  if not bytes.starts_with(magic) { fail :not_an_index }
  if bytes.size < header_size + checksum_size { fail :damaged }

  version = bytes.load_le32(magic.size)
  if not (unlinked_version <= version <= split_version) { fail :unknown_version(version) }

  end = bytes.size - checksum_size
  if crc.crc32(0, bytes[..end]) != bytes.load_le32(end) { fail :damaged }
  read_body(bytes[header_size..end], version) else fail :damaged
}

fn read_body(body: [u8], version: u32) -> Layout? {
  claim never panics
  claim terminates
  claim if result is some(layout) { layout.is_sound() }

  var input = cursor.new(body)
  order_count = input.le32() catch _ { return none }
  item_count = Int(input.le32() catch _ { return none })
  item_bytes = input.bytes(4 * item_count) catch _ { return none }
  ranks = Numbering.of(item_bytes.load_le32s(item => item))
  if ranks.items.size != item_count { return none }

  tree = try Tree.read(edit input, item_count, order_count)
  links: Links? = if version >= linked_version { try Links.read(edit input, tree) } else { none }
  long = if version == split_version {
    try LongSets.read(edit input, tree.threshold, order_count)
  } else {
    LongSets.empty()
  }

  if not input.is_at_end() { return none }

  linked = Linked.of(tree, ranks, links)
  Layout { order_count, ranks, tree, long, linked }
}
