import cursor

type Gaps = List<u8> where it.size <= 100

// Each number is a run of zeros before a one, so that some words are empty and some are full.
fn from_gaps(gaps: [u8], last_gap: u8) -> (Bits, List<Int>) {
  var ones = List<Int>(), size = 0
  for gap in gaps {
    ones.push(size + gap)
    size += Int(gap) + 1
  }

  var bits = Bits.zeros(size + last_gap)
  for at in ones { bits.set(at) }
  (bits, ones)
}

fn expect_agreement(bits: Bits, ones: [Int]) {
  ranked = RankedBits.new(bits)
  sampled = SampledBits.new(bits)
  for rank, at in ones {
    expect sampled.select(rank) == at
    expect sampled.next_after(rank, at) == (ones.get(rank + 1) else bits.size)
  }

  var passed = 0
  for at in 0..bits.size {
    next = ones.get(passed) else bits.size
    expect bits.get(at) == (next == at)
      and bits.next_one(at, bits.size) == next
      and ranked.rank(at) == passed
    if next == at { passed += 1 }
  }
}

test "rank and select agree with a list of the ones" (gaps: Gaps, last_gap: u8) {
  (bits, ones) = from_gaps(gaps, last_gap)
  expect_agreement(bits, ones)
}

test "words that are all ones" {
  (bits, ones) = from_gaps(List.filled(each(63, 64, 65, 128, 200), u8(0)), 0)
  expect_agreement(bits, ones)
  expect bits.next_one(bits.size, bits.size) == bits.size
}

test "next_one visits just the ones in its range" {
  (bits, ones) = from_gaps([0, 0, 5, 55, 0, 0, 61, 0, 70], 3)
  for start in 0..=bits.size {
    for end in start..=bits.size {
      var visited = List<Int>(), at = bits.next_one(start, end)
      while at < end {
        visited.push(at)
        at = bits.next_one(at + 1, end)
      }

      expect visited == ones.filter(one => start <= one < end)
    }
  }
}

fn read_from(bytes: [u8], size: Size) -> Bits? {
  var input = cursor.new(bytes)
  Bits.read(edit input, size)
}

test "bits are read as they were written, unless they're cut short or run over" {
  (bits, _) = from_gaps([3, 70], 0)
  var bytes = List<u8>()
  bits.write(edit bytes)
  expect read_from(bytes, bits.size) == bits
  expect read_from(bytes[..15], bits.size) is none and read_from(bytes, bits.size - 1) is none
}
