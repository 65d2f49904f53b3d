// A list of bits that can quickly count its ones (rank) and find the nth of them (select).

must only panic explicitly

part proofs/bits

import cursor { Cursor }
import masks

// `select` starts from the known position of every so many ones.
const ones_per_sample = 8

// Up to this far, reading on to the next one is quicker than `select`.
const near_bits = 256

// The lowest bit of each word comes first. The last word's unused bits are zeros.
internal type Bits { words: List<u64>, internal readonly size: Size }
  claim @words.size == @size.ceil_div(64) and are_zeros_from(@words, @size)

spec fn are_zeros_from(words: [u64], start: Int) -> Bool {
  every i in start / 64..words.size {
    i < 0 or if i == start / 64 { words[i] >> (start % 64) == 0 } else { words[i] == 0 }
  }
}

internal spec fn Bits.has(self, at: Int) -> Bool {
  opaque

  claim if result { 0 <= at < 64 * @words.size }

  0 <= at < 64 * @words.size and (@words[at / 64] >> (at % 64)) & 1 == 1
}

internal spec fn Bits.ones_before(self, at: Int) -> Int {
  opaque

  claim result >= 0 and (at > 0 or result == 0)

  if at <= 0 { return 0 }
  if at >= 64 * @words.size { return ones_in(@words) }
  ones_in(@words[..at / 64]) + (@words[at / 64] & ones_below(at % 64)).count_ones()
}

// The position of the one that has `rank` others before it.
internal spec fn Bits.position_of(self, rank: Int) -> Int {
  opaque

  claim 0 <= result <= @size
  claim if result < @size { @has(result) and @ones_before(result) == rank }
  claim every at in 0..result { not @has(at) or @ones_before(at) != rank }

  for at in 0..@size {
    invariant every earlier in 0..at { not @has(earlier) or @ones_before(earlier) != rank }

    if @has(at) and @ones_before(at) == rank { return at }
  }

  @size
}

internal fn Bits.zeros(size: Size) -> Bits {
  Bits { words: List.filled(size.ceil_div(64), u64(0)), size }
}

internal fn Bits.set(edit self, at: Size) {
  require at < @size

  @words[at / 64] |= u64(1) << (at % 64)
}

// Appends the bits of another list from `start` up to `end`.
internal fn Bits.extend(edit self, from: Bits, start: Size, end: Size) {
  require start <= end <= from.size

  @words.grow_to((@size + end - start).ceil_div(64), 0)
  var at = start
  while at < end {
    invariant at <= end and @words.size == (@size + end - at).ceil_div(64)
    invariant are_zeros_from(@words, @size)

    taken = min(end - at, 64 - max(at % 64, @size % 64))
    word = from.words[at / 64] >> (at % 64)
    proof zeros_stay_above(@words[@size / 64], @size % 64, word, taken)
    @words[@size / 64] |= (word & (u64.max_value() >> (64 - taken))) << (@size % 64)
    at += taken
    @size += taken
  }
}

internal fn Bits.get(self, at: Size) -> Bool {
  require at < @size
  claim never panics
  claim result == @has(at)

  (@words[at / 64] >> (at % 64)) & 1 == 1
}

// Returns the first one from `start` up to `end`, or else `end`.
internal inline fn Bits.next_one(self, start: Size, end: Size) -> Size {
  require end <= @size
  proved require start <= end
  claim never panics
  claim terminates
  claim start <= result <= end and (result == end or @has(result))
  claim every at in start..result { not @has(at) }

  var at = start
  while at < end {
    word = @words[at / 64] >> (at % 64)
    proof @lowest_one_is_next(at)
    if word != 0 { return min(at + word.trailing_zeros(), end) }
    at += 64 - at % 64
  }

  end
}

internal fn Bits.write(self, edit out: List<u8>) { out.put_le64s(@words, word => word) }

internal fn Bits.read(edit input: Cursor, size: Size) -> Bits? {
  claim never panics
  claim if result is some(bits) { bits.size == size }

  bytes = input.bytes(size.ceil_div(64) * 8) catch _ { return none }
  words = List.filled_by(bytes.size / 8, i => bytes.load_le64(i * 8))
  if size % 64 != 0 and words[size / 64] > ones_below(size % 64) { return none }
  Bits { words, size }
}

fn ones_below(bit: masks.Lane64) -> u64 { (u64(1) << bit) - 1 }

spec fn ones_in(words: [u64]) -> Int {
  claim 0 <= result <= 64 * words.size

  words.sum(word => word.count_ones())
}

internal type RankedBits {
  internal readonly bits: Bits,
  internal readonly one_count: Size,
  ones_before_word: List<Size>,
}
  claim @one_count == @bits.ones_before(@bits.size) and @ones_before_word.size == @bits.words.size
  claim every i, ones in @ones_before_word { ones == ones_in(@bits.words[..i]) }

internal fn RankedBits.new(take bits: Bits) -> RankedBits {
  claim never panics
  claim result.bits == old bits

  var ones_before_word = List<Size>(), total = 0
  for word in bits.words {
    ones_before_word.push(total)
    total += word.count_ones()
  }

  proof bits.has_no_ones_past_its_end()
  RankedBits { bits, one_count: total, ones_before_word }
}

// Counts the ones that come before a bit.
internal fn RankedBits.rank(self, at: Size) -> Size {
  require at < @bits.size
  claim never panics
  claim result == @bits.ones_before(at)

  @ones_before_word[at / 64] + (@bits.words[at / 64] & ones_below(at % 64)).count_ones()
}

internal inline fn RankedBits.prefetch(self, at: Size) {
  @ones_before_word.prefetch(at / 64)
  @bits.words.prefetch(at / 64)
}

// `next_filled` has the next word after each that isn't all zeros, or else the end. So a long run
// of zeros is crossed in one step.
internal type SampledBits {
  internal readonly bits: Bits,
  internal readonly one_count: Size,
  samples: List<Size>,
  next_filled: List<Size>,
}
  claim @one_count == @bits.ones_before(@bits.size) == ones_in(@bits.words)
  claim @samples.size == @one_count.ceil_div(ones_per_sample)
  claim every i, at in @samples { is_sample(@bits.words, i, at) }
  claim @next_filled.size == @bits.words.size
  claim every index, next in @next_filled { skips_no_ones(@bits.words, index, next) }

// All but the ones of the first `number` samples are at this position or after it.
spec fn is_sample(words: [u64], number: Int, at: Int) -> Bool {
  0 <= at < 64 * words.size
    and ones_in(words[..at / 64 + 1]) - (words[at / 64] & ~ones_below(at % 64)).count_ones()
      == number * ones_per_sample
}

spec fn skips_no_ones(words: [u64], index: Int, next: Int) -> Bool {
  0 <= index < next <= words.size and ones_in(words[..next]) == ones_in(words[..index + 1])
}

fn next_filled_words(words: [u64]) -> List<Size> {
  claim never panics
  claim terminates
  claim result.size == words.size
    and every index, next in result { skips_no_ones(words, index, next) }

  var all = List<Size>.filled(words.size, 0), next = words.size
  for index in reverse 0..words.size {
    invariant all.size == words.size and index <= next <= words.size
    invariant ones_in(words[..next]) == ones_in(words[..index])

    // The words that have been passed have their answers.
    invariant every done in index..words.size { skips_no_ones(words, done, all[done]) }

    all[index] = next
    if words[index] != 0 { next = index }
  }

  all
}

internal fn SampledBits.new(take bits: Bits) -> SampledBits {
  claim never panics
  claim terminates
  claim result.bits == old bits

  var samples = List<Size>(), total = 0
  for index, word in bits.words {
    invariant total == ones_in(bits.words[..index])
    invariant samples.size == total.ceil_div(ones_per_sample)

    var rest = word
    while rest != 0 {
      invariant 0 <= total == ones_in(bits.words[..index + 1]) - rest.count_ones()
      invariant samples.size == total.ceil_div(ones_per_sample)
      invariant every i, at in samples { is_sample(bits.words, i, at) }

      proof {
        clearing_takes_one(rest)
        clearing_keeps_the_top(rest, word)
      }

      if total % ones_per_sample == 0 { samples.push(64 * index + rest.trailing_zeros()) }
      total += 1
      rest = masks.clear_first_set_bit(rest)
    }
  }

  proof bits.has_no_ones_past_its_end()
  SampledBits { next_filled: next_filled_words(bits.words), bits, one_count: total, samples }
}

internal inline fn SampledBits.prefetch(self, rank: Size) {
  @samples.prefetch(rank / ones_per_sample)
}

// Returns the position of the one that has `rank` others before it, which has to exist.
internal inline fn SampledBits.select(self, rank: Size) -> Size {
  require rank < @one_count
  claim never panics
  claim terminates
  claim result == @bits.position_of(rank) < @bits.size

  sample = @samples[rank / ones_per_sample]
  var index = sample / 64
  var word = @bits.words[index] & ~ones_below(sample % 64), to_skip = rank % ones_per_sample
  while word.count_ones() <= to_skip {
    invariant 0 <= index < @bits.words.size and 0 <= to_skip
    invariant ones_in(@bits.words[..index + 1]) - word.count_ones() + to_skip == rank
    invariant is_top_of(word, @bits.words[index])
    decreases @bits.words.size - index

    to_skip -= word.count_ones()
    index = if word == 0 { @next_filled[index] } else { index + 1 }
    word = @bits.words[index]
  }

  spec ones = word.count_ones()
  for skipped in 0..to_skip {
    invariant word.count_ones() == ones - skipped and is_top_of(word, @bits.words[index])

    proof {
      clearing_takes_one(word)
      clearing_keeps_the_top(word, @bits.words[index])
    }

    word = masks.clear_first_set_bit(word)
  }

  proof @bits.lowest_of_top(index, word)
  index * 64 + word.trailing_zeros()
}

// Returns the position of the next one after that of `rank`, which is at `at`, or else the size.
internal inline fn SampledBits.next_after(self, rank: Size, at: Size) -> Size {
  proved require at == @bits.position_of(rank) < @bits.size
  claim never panics
  claim terminates
  claim at < result == @bits.position_of(rank + 1)

  near = min(at + near_bits, @bits.size)
  next = @bits.next_one(at + 1, near)
  if next < near or next == @bits.size {
    proof @bits.next_one_is_at_its_position(at, next)
    return next
  }

  proof @bits.positions_rise(rank)
  @select_or_end(rank + 1)
}

fn SampledBits.select_or_end(self, rank: Size) -> Size {
  claim never panics
  claim terminates
  claim result == @bits.position_of(rank)

  proof if @bits.position_of(rank) < @bits.size {
    @bits.counts_rise(@bits.position_of(rank), @bits.size)
  }

  if rank < @one_count { @select(rank) } else { @bits.size }
}

// Counts never fall, and rise at each one.
internal proof fn Bits.counts_rise(self, at: Int, later: Int) {
  require at < later
  decreases later - at
  claim @ones_before(at + 1) == @ones_before(at) + Int(@has(at))
  claim @ones_before(at + 1) <= @ones_before(later)

  @count_steps(at)
  if at + 1 < later { @counts_rise(at + 1, later) }
}

internal proof fn Bits.zeros_add_nothing(self, start: Int, end: Int) {
  require start <= end, every at in start..end { not @has(at) }
  decreases end - start
  claim @ones_before(start) == @ones_before(end)

  if start < end {
    @count_steps(start)
    @zeros_add_nothing(start + 1, end)
  }
}

internal proof fn Bits.is_at_its_position(self, at: Int) {
  require @has(at)
  claim @position_of(@ones_before(at)) == at < @size

  @has_no_ones_past_its_end()
  found = @position_of(@ones_before(at))
  if found < at { @counts_rise(found, at) }
}

internal proof fn Bits.has_a_position(self, rank: Int, end: Int) {
  require 0 <= rank < @ones_before(end)
  decreases max(end, 0)
  claim @position_of(rank) < min(end, @size)

  @count_steps(end - 1)
  if rank < @ones_before(end - 1) {
    @has_a_position(rank, end - 1)
  } else {
    @is_at_its_position(end - 1)
  }
}
