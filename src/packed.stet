// A list of numbers, each of which takes only as many bits as the largest of its block needs.

must only panic explicitly

part proofs/packed

import cursor { Cursor }

// With 64 numbers, a block takes 8 bytes for each bit of its width. So the width needn't be stored:
// it's the distance to the next block.
const block_size = 64
const max_width = 32

type Width = Int where 0 <= it <= max_width

// `bytes` ends with spare zeros, so that any number can be read with one 64-bit load.
const padding = 8

// `block_starts` counts in words of 8 bytes. Within a block, the lowest bit comes first.
internal type PackedList { internal readonly size: Size, block_starts: List<Size>, bytes: List<u8> }
  claim @block_starts.size == @size.ceil_div(block_size) + 1
  claim are_block_starts(@block_starts, @bytes.size - padding)

// The blocks take up all of that many bytes, and none is too wide.
spec fn are_block_starts(starts: [Int], byte_count: Int) -> Bool {
  starts.size > 0
    and starts[0] == 0
    and starts[starts.size - 1] * 8 == byte_count
    and (every start in starts { 0 <= start * 8 <= byte_count })
    and (every i in 1..starts.size { 0 <= starts[i] - starts[i - 1] <= max_width })
}

// What proofs know of a number in the list.
internal spec fn PackedList.number_at(self, at: Int) -> u32 {
  opaque

  if not (0 <= at < @size) { return 0 }
  block = at / block_size
  field(
    @bytes,
    @block_starts[block],
    @block_starts[block + 1] - @block_starts[block],
    at % block_size,
  )
}

spec fn word_at(bytes: [u8], at: Int) -> u64 {
  if 0 <= at <= bytes.size - 8 { bytes[at..at + 8].load_le64(0) } else { 0 }
}

// The ith number of a block that starts at a word.
spec fn field(bytes: [u8], start: Int, width: Int, i: Int) -> u32 {
  at = start * 8 + i * width / 8
  if not (0 <= width <= max_width and i >= 0 and 0 <= at <= bytes.size - 8) { return 0 }
  u32((word_at(bytes, at) >> (i * width % 8)) & ((u64(1) << width) - 1))
}

internal fn PackedList.of(numbers: [u32]) -> PackedList {
  claim never panics
  claim terminates
  claim result.size == numbers.size
    and every at, number in numbers { result.number_at(at) == number }

  var block_starts: List<Size> = [0], bytes = List<u8>()
  for index in 0..numbers.size.ceil_div(block_size) {
    invariant block_starts.size == index + 1 and are_block_starts(block_starts, bytes.size)
    invariant every done in 0..index {
      holds_block(
        bytes[8 * block_starts[done]..8 * block_starts[done + 1]],
        block_at(numbers, done),
      )
    }

    put_block(edit bytes, block_at(numbers, index))

    block_starts.push(bytes.size / 8)
  }

  bytes.grow_by(padding, 0)
  list = PackedList { size: numbers.size, block_starts, bytes }
  prove every at, number in numbers { list.number_at(at) == number } by {
    (start, end) = (list.block_starts[at / block_size], list.block_starts[at / block_size + 1])
    field_is_the_number(
      list.bytes,
      start,
      end - start,
      block_at(numbers, at / block_size),
      at % block_size,
    )
  }

  list
}

inline fn block_at(numbers: [u32], index: Size) -> [u32] {
  require index * block_size < numbers.size

  numbers[index * block_size..].first_items(block_size)
}

inline fn put_block(edit bytes: List<u8>, block: [u32]) {
  proved require block.size <= block_size
  claim never panics
  claim terminates
  claim old bytes.size <= bytes.size <= old bytes.size + 8 * max_width
    and (bytes.size - old bytes.size) % 8 == 0
  claim bytes[..old bytes.size] == old bytes and holds_block(bytes[old bytes.size..], block)

  var all_bits = u32(0)
  for number in block { all_bits |= number }

  width: Width = all_bits.bit_width()
  var words = [u64(0); max_width + 1]
  for i, number in block {
    invariant every k in i * width..64 * words.size { not has_word_bit(words, k) }

    proof fits_its_width(number, all_bits)
    put_number(edit words, i * width, number)
  }

  spec start = bytes.size
  bytes.put_le64s(words[..width], word => word)

  proof bytes_hold_the_block(bytes[start..], words, width, block)
}

inline fn put_number(edit words: [u64; max_width + 1], at: Size, number: u32) {
  proved require at < 64 * max_width
  claim never panics
  claim every k in 0..64 * words.size {
    has_word_bit(words, k) == (has_word_bit(old words, k) or has_bit(number, k - at))
  }

  (word, shift) = (at / 64, at % 64)
  words[word] |= u64(number) <<% shift
  words[word + 1] |= (u64(number) >> 1) >> (63 - shift)
}

internal inline fn PackedList.get(self, at: Size) -> u32 {
  require at < @size
  claim never panics
  claim result == @number_at(at)

  start = @block_starts[at / block_size]
  width = @block_starts[at / block_size + 1] - start
  bit = at % block_size * width
  word = @bytes.load_le64(start * 8 + bit / 8) >> (bit % 8)
  u32(word & ((u64(1) << width) - 1))
}

internal inline fn PackedList.prefetch_block(self, at: Int) {
  @block_starts.prefetch(at / block_size)
}

internal inline fn PackedList.prefetch(self, at: Size) {
  require at < @size
  claim never panics

  start = @block_starts[at / block_size]
  @bytes.prefetch(start * 8 + at % block_size * (@block_starts[at / block_size + 1] - start) / 8)
}

// Appends the numbers from `start` up to `end` to a list.
internal simd fn PackedList.unpack(self, start: Size, end: Size, edit out: List<u32>) {
  require start <= end <= @size
  claim never panics
  claim terminates
  claim out.size == old out.size + end - start
  claim every at in start..end { out[old out.size + at - start] == @number_at(at) }

  spec offset = out.size - start
  for block in start / block_size..end.ceil_div(block_size) {
    spec done = max(start, min(block * block_size, end))

    invariant out.size == offset + done
      and every at in start..done { out[offset + at] == @number_at(at) }

    width: Width = @block_starts[block + 1] - @block_starts[block]
    bytes = @bytes[@block_starts[block] * 8..][..8 * width + padding]
    mask = (u64(1) << width) - 1
    var numbers = [u32(0); block_size]
    for i in 0..block_size {
      invariant every j in 0..i { numbers[j] == field(@bytes, @block_starts[block], width, j) }

      numbers[i] = u32((bytes.load_le64(i * width / 8) >> (i * width % 8)) & mask)
    }

    first = block * block_size

    out.extend(numbers[max(start - first, 0)..min(end - first, block_size)])
  }
}

// All of the lists but the last have to be whole blocks.
internal fn PackedList.join(lists: [PackedList]) -> PackedList {
  require every i in 0..lists.size - 1 { lists[i].size % block_size == 0 }

  var block_starts: List<Size> = [0], bytes = List<u8>(), size = 0, room: Size = 0
  for list in lists {
    room = Size.of(room + list.bytes.size) else panic("the lists are all in memory")
  }

  bytes.reserve(room)
  for i, list in lists {
    invariant size >= 0 and (i == lists.size or size % block_size == 0)

    for block in 1..list.block_starts.size {
      block_starts.push(bytes.size / 8 + list.block_starts[block])
    }

    size += list.size
    bytes.extend(list.bytes[..list.bytes.size - padding])
  }

  bytes.grow_by(padding, 0)
  PackedList { size, block_starts, bytes }
}

// Writes a byte with each block's width, and then the blocks.
internal fn PackedList.write(self, edit out: List<u8>) {
  for i in 1..@block_starts.size { out.push(u8(@block_starts[i] - @block_starts[i - 1])) }
  out.extend(@bytes[..@bytes.size - padding])
}

internal fn PackedList.read(edit input: Cursor, size: Size) -> PackedList? {
  claim never panics
  claim if result is some(list) { list.size == size }

  widths = input.bytes(size.ceil_div(block_size)) catch _ { return none }
  var block_starts: List<Size> = [0], word_count = 0
  for block, width in widths {
    invariant block_starts.size == block + 1 and are_block_starts(block_starts, 8 * word_count)

    if width > max_width { return none }
    word_count += width
    block_starts.push(word_count)
  }

  blocks = input.bytes(word_count * 8) catch _ { return none }
  PackedList { size, block_starts, bytes: blocks + [u8(0); padding] }
}
