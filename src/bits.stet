// A list of bits that can quickly count its ones (rank) and find the nth of them (select).
import cursor { Cursor }
import masks

// `select` starts from the known position of every so many ones.
const ones_per_sample = 8

// The lowest bit of each word comes first. The last word's unused bits are zeros.
internal type Bits { words: List<u64>, internal readonly size: Size }
  claim @words.size == @size.ceil_div(64)

internal fn Bits.zeros(size: Size) -> Bits {
  Bits { words: List.filled(size.ceil_div(64), u64(0)), size }
}

internal fn Bits.set(edit self, at: Size) {
  require at < @size

  @words[at / 64] |= u64(1) << (at % 64)
}

// Appends the bits of another list from `start` up to `end`.
internal fn Bits.extend(edit self, from: Bits, start: Size, end: Size) {
  require start <= end <= from.size

  @words.grow_to((@size + end - start).ceil_div(64), 0)
  var at = start
  while at < end {
    invariant at <= end and @words.size == (@size + end - at).ceil_div(64)

    taken = min(end - at, 64 - max(at % 64, @size % 64))
    word = from.words[at / 64] >> (at % 64)
    @words[@size / 64] |= (word & (u64.max_value() >> (64 - taken))) << (@size % 64)
    at += taken
    @size += taken
  }
}

internal fn Bits.get(self, at: Size) -> Bool {
  require at < @size
  claim never panics

  (@words[at / 64] >> (at % 64)) & 1 == 1
}

// Calls visit with the position of each one from `start` up to `end`.
internal inline fn Bits.each_one(self, start: Size, end: Size, visit: fn(Size)) {
  var at = start
  while at < end {
    var word = @words[at / 64] >> (at % 64)
    if end - at < 64 { word &= ones_below(end - at) }
    while word != 0 {
      visit(at + word.trailing_zeros())
      word = masks.clear_first_set_bit(word)
    }

    at += 64 - at % 64
  }
}

// Returns the first one at or after a position, or the size if there's none.
internal inline fn Bits.next_one(self, from: Size) -> Size {
  claim never panics
  claim terminates

  var at = from
  while at < @size {
    word = @words[at / 64] >> (at % 64)
    if word != 0 { return at + word.trailing_zeros() }
    at += 64 - at % 64
  }

  @size
}

internal fn Bits.write(self, edit out: List<u8>) { out.put_le64s(@words, word => word) }

internal fn Bits.read(edit input: Cursor, size: Size) -> Bits? {
  claim never panics
  claim if result is some(bits) { bits.size == size }

  bytes = input.bytes(size.ceil_div(64) * 8) catch _ { return none }
  words = List.filled_by(bytes.size / 8, i => bytes.load_le64(i * 8))
  if size % 64 != 0 and words[size / 64] > ones_below(size % 64) { return none }
  Bits { words, size }
}

fn ones_below(bit: masks.Lane64) -> u64 { (u64(1) << bit) - 1 }

spec fn ones_in(words: [u64]) -> Int {
  claim 0 <= result <= 64 * words.size

  words.sum(word => word.count_ones())
}

internal type RankedBits {
  internal readonly bits: Bits,
  internal readonly one_count: Size,
  ones_before_word: List<Size>,
}
  claim @one_count == ones_in(@bits.words) and @ones_before_word.size == @bits.words.size
  claim every i, ones in @ones_before_word { ones == ones_in(@bits.words[..i]) }

internal fn RankedBits.new(take bits: Bits) -> RankedBits {
  claim never panics
  claim result.bits == old bits

  var ones_before_word = List<Size>(), total = 0
  for index, word in bits.words {
    invariant total == ones_in(bits.words[..index]) and ones_before_word.size == index
    invariant every i, ones in ones_before_word { ones == ones_in(bits.words[..i]) }

    ones_before_word.push(total)
    total += word.count_ones()
  }

  RankedBits { bits, one_count: total, ones_before_word }
}

// Counts the ones that come before a bit.
internal fn RankedBits.rank(self, at: Size) -> Size {
  require at < @bits.size
  claim never panics
  claim result + Int(@bits.get(at)) <= @one_count

  proof ones_below_a_bit(@bits.words[at / 64], at % 64)
  prove ones_in(@bits.words[..at / 64]) + @bits.words[at / 64].count_ones() <= @one_count
  @ones_before_word[at / 64] + (@bits.words[at / 64] & ones_below(at % 64)).count_ones()
}

proof fn ones_below_a_bit(word: u64, bit: masks.Lane64) {
  claim (word & ones_below(bit)).count_ones() + Int((word >> bit) & 1 == 1) <= word.count_ones()
}

internal inline fn RankedBits.prefetch(self, at: Size) {
  @ones_before_word.prefetch(at / 64)
  @bits.words.prefetch(at / 64)
}

internal type SampledBits {
  internal readonly bits: Bits,
  internal readonly one_count: Size,
  samples: List<Size>,
}
  claim @one_count == ones_in(@bits.words) and @samples.size == @one_count.ceil_div(ones_per_sample)
  claim every i, at in @samples { is_sample(@bits.words, i, at) }

// All but the ones of the first `number` samples are at this position or after it.
spec fn is_sample(words: [u64], number: Int, at: Int) -> Bool {
  0 <= at < 64 * words.size
    and ones_in(words[..at / 64 + 1]) - (words[at / 64] & ~ones_below(at % 64)).count_ones()
      == number * ones_per_sample
}

internal fn SampledBits.new(take bits: Bits) -> SampledBits {
  claim never panics
  claim terminates
  claim result.bits == old bits

  var samples = List<Size>(), total = 0
  for index, word in bits.words {
    invariant total == ones_in(bits.words[..index])
    invariant samples.size == total.ceil_div(ones_per_sample)
    invariant every i, at in samples { is_sample(bits.words, i, at) }

    var rest = word
    while rest != 0 {
      invariant 0 <= total == ones_in(bits.words[..index + 1]) - rest.count_ones()
      invariant rest == 0 or rest == word & ~ones_below(rest.trailing_zeros())
      invariant samples.size == total.ceil_div(ones_per_sample)
      invariant every i, at in samples { is_sample(bits.words, i, at) }

      proof clearing_takes_one(rest)
      if total % ones_per_sample == 0 { samples.push(64 * index + rest.trailing_zeros()) }
      total += 1
      rest = masks.clear_first_set_bit(rest)
    }
  }

  SampledBits { bits, one_count: total, samples }
}

proof fn clearing_takes_one(word: u64) {
  require word != 0
  claim masks.clear_first_set_bit(word).count_ones() == word.count_ones() - 1
}

internal inline fn SampledBits.prefetch(self, rank: Size) {
  @samples.prefetch(rank / ones_per_sample)
}

// Returns the position of the one that has `rank` others before it, which has to exist.
internal inline fn SampledBits.select(self, rank: Size) -> Size {
  require rank < @one_count
  claim never panics
  claim terminates
  claim result <= 64 * @bits.words.size

  sample = @samples[rank / ones_per_sample]
  var index = sample / 64
  var word = @bits.words[index] & ~ones_below(sample % 64), to_skip = rank % ones_per_sample
  while word.count_ones() <= to_skip {
    invariant 0 <= index < @bits.words.size and 0 <= to_skip
    invariant ones_in(@bits.words[..index + 1]) - word.count_ones() + to_skip == rank
    decreases @bits.words.size - index

    to_skip -= word.count_ones()
    index += 1
    word = @bits.words[index]
  }

  for _ in 0..to_skip { word = masks.clear_first_set_bit(word) }
  index * 64 + word.trailing_zeros()
}
