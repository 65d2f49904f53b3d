import cursor

fn unpacked(packed: PackedList) -> List<u32> { List.filled_by(packed.size, at => packed.get(at)) }

test "every number reads back" (numbers: List<u32>) {
  expect unpacked(PackedList.of(numbers)) == numbers
}

test "every width, at the edges of a block" {
  for width in 0..=32 {
    largest = u32((1 << width) - 1)
    for size in [1, 63, 64, 65, 128] {
      numbers = List.filled_by(size, i => largest >> (i % 3))
      expect unpacked(PackedList.of(numbers)) == numbers
    }
  }
}

test "any range is unpacked" (numbers: List<u32>, skipped: u8, left: u8) {
  all = numbers.repeat(5)
  start = min(skipped, all.size)
  end = max(start, all.size - left)
  var out: List<u32> = [7]
  PackedList.of(all).unpack(start, end, edit out)
  expect out[1..] == all[start..end]
}

test "a large number widens only its own block" {
  var numbers = List.filled(3 * block_size, u32(1))
  numbers[block_size] = 1000
  expect PackedList.of(numbers).bytes.size == 8 * (1 + 10 + 1) + padding
}

fn read_from(bytes: [u8], size: Size) -> PackedList? {
  var input = cursor.new(bytes)
  PackedList.read(edit input, size)
}

test "a list is read as it was written" (numbers: List<u32>) {
  var bytes = List<u8>()
  PackedList.of(numbers).write(edit bytes)
  expect read_from(bytes, numbers.size) == PackedList.of(numbers)
}

test "a block that's too wide or cut short is refused" {
  expect read_from(List.filled(1000, u8(33)), 1) is none
  expect read_from([1, 0, 0, 0, 0, 0, 0, 0], 1) is none
}
