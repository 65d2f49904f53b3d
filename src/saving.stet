// The bytes that an index is saved as. All numbers are little-endian.
//
//   4 bytes   "BSKT"
//   4 bytes   the format's version, which is 1
//   4 bytes   the number of orders
//   4 bytes   the number of popular items, and then 4 bytes for each, by rank
//   8 bytes   the threshold
//   8 bytes   the number of nodes, with the root
//   bits      for each node, whether it's a parent, in words of 8 bytes
//   bits      for each node, whether it starts a family
//   packed    each node's rank. There's a byte with the width of each block of 64, then the blocks
//   packed    each node's count, less the threshold
//   4 bytes   the CRC-32 of all of the above
//
// What only speeds up a search is left out, and worked out again after loading.
import crc
import cursor

import ./orders { Item }
import ./tree { Tree }

const magic = "BSKT"
const version: u32 = 1
const header_size = 8
const checksum_size = 4

pub type LoadError = not_an_index | unknown_version(u32) | damaged

LoadError is Shown {
  fn text(self) -> Text {
    match self {
      :not_an_index => "the data isn't a basket index"
      :unknown_version(found) => "the basket index has version {found}, and not {version}"
      :damaged => "the basket index is damaged or incomplete"
    }
  }
}

internal data Loaded { order_count: u32, items: List<Item>, tree: Tree }

internal fn encode(order_count: u32, items: [Item], tree: Tree) -> List<u8> {
  var out = copy magic.bytes
  out.put_le32(version)
  out.put_le32(order_count)
  out.put_le32(u32(items.size))
  out.put_le32s(items, item => item)
  tree.write(edit out)
  out.put_le32(crc.crc32(0, out))
  out
}

internal fn decode(bytes: [u8]) -> Loaded fails LoadError {
  if not bytes.starts_with(magic) { fail :not_an_index }
  if bytes.size < header_size + checksum_size { fail :damaged }

  found = bytes.load_le32(magic.size)
  if found != version { fail :unknown_version(found) }

  end = bytes.size - checksum_size
  if crc.crc32(0, bytes[..end]) != bytes.load_le32(end) { fail :damaged }
  read_body(bytes[header_size..end]) else fail :damaged
}

fn read_body(body: [u8]) -> Loaded? {
  var input = cursor.new(body)
  order_count = input.le32() catch _ { return none }
  item_count = Int(input.le32() catch _ { return none })
  item_bytes = input.bytes(4 * item_count) catch _ { return none }
  items = List.filled_by(item_count, rank => item_bytes.load_le32(4 * rank))
  if Set.of(items).size != item_count { return none }

  tree = try Tree.read(edit input, item_count, order_count)
  if input.is_at_end() { Loaded { order_count, items, tree } } else { none }
}
