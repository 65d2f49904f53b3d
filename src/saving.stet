// The bytes that an index is saved as. All numbers are little-endian.
//
//   4 bytes   "BSKT"
//   4 bytes   the format's version, which is 3, or 2 if there are no long sets, or 1 if no links
//   4 bytes   the number of orders
//   4 bytes   the number of items in the tree, and then 4 bytes for each, by rank
//   8 bytes   the threshold
//   8 bytes   the number of nodes, with the root
//   bits      for each node, whether it's a parent, in words of 8 bytes
//   bits      for each node, whether it starts a family
//   packed    each node's rank. There's a byte with the width of each block of 64, then the blocks
//   packed    each node's count, less the threshold
//   8 bytes   from version 2, the number of links
//   packed    from version 2, each link's source
//   packed    from version 2, each link's target
//   8 bytes   in version 3, the number of long sets, which aren't in the tree
//   sets      in version 3, each one's count in 4 bytes, its size in 8, and 4 for each item
//   4 bytes   the CRC-32 of all of the above
//
// Only the miner can find the links. All else that speeds up a search is worked out after loading.
import crc
import cursor

import ./links { Links }
import ./long_sets { LongSet, LongSets }
import ./numbering { Item, Numbering }
import ./tree { Tree }

const magic = "BSKT"
const unlinked_version: u32 = 1
const linked_version: u32 = 2
const split_version: u32 = 3
const header_size = 8
const checksum_size = 4

pub type LoadError = not_an_index | unknown_version(u32) | damaged

LoadError is Shown {
  fn text(self) -> Text {
    match self {
      :not_an_index => "the data isn't a basket index"
      :unknown_version(found) => "the basket index has version {found}, and not 1, 2 or 3"
      :damaged => "the basket index is damaged or incomplete"
    }
  }
}

internal data Loaded {
  order_count: u32,
  ranks: Numbering,
  tree: Tree,
  links: Links?,
  long: LongSets,
}

internal spec fn Loaded.is_sound(self) -> Bool {
  @tree.is_sound()
    and @tree.has_ranks_under(@ranks.items.size)
    and @long.are_popular(@tree.threshold)
    and if @links is some(links) { links.fit(@tree) }
}

internal fn encode(
  order_count: u32,
  items: [Item],
  tree: Tree,
  links: read Links?,
  long: [LongSet] = [],
) -> List<u8> {
  var out = copy magic.bytes
  out.put_le32(
    if links is none {
      unlinked_version
    } else if long.is_empty() {
      linked_version
    } else {
      split_version
    }
  )
  out.put_le32(order_count)
  out.put_le32(u32(items.size))
  out.put_le32s(items, item => item)
  tree.write(edit out)
  if links is some(known) {
    known.write(edit out)
    if not long.is_empty() { long_sets.write(long, edit out) }
  }

  out.put_le32(crc.crc32(0, out))
  out
}

internal fn decode(bytes: [u8]) -> Loaded fails LoadError {
  claim never panics
  claim terminates
  claim if succeeds { result.is_sound() }

  if not bytes.starts_with(magic) { fail :not_an_index }
  if bytes.size < header_size + checksum_size { fail :damaged }

  version = bytes.load_le32(magic.size)
  if not (unlinked_version <= version <= split_version) { fail :unknown_version(version) }

  end = bytes.size - checksum_size
  if crc.crc32(0, bytes[..end]) != bytes.load_le32(end) { fail :damaged }
  read_body(bytes[header_size..end], version) else fail :damaged
}

fn read_body(body: [u8], version: u32) -> Loaded? {
  claim never panics
  claim terminates
  claim if result is some(loaded) { loaded.is_sound() }

  var input = cursor.new(body)
  order_count = input.le32() catch _ { return none }
  item_count = Int(input.le32() catch _ { return none })
  item_bytes = input.bytes(4 * item_count) catch _ { return none }
  ranks = Numbering.of(item_bytes.load_le32s(item => item))
  if ranks.items.size != item_count { return none }

  tree = try Tree.read(edit input, item_count, order_count)
  links: Links? = if version >= linked_version { try Links.read(edit input, tree) } else { none }
  long = if version == split_version {
    try LongSets.read(edit input, tree.threshold, order_count)
  } else {
    LongSets.empty()
  }

  if input.is_at_end() { Loaded { order_count, ranks, tree, links, long } } else { none }
}
