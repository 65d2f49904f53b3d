// Ties the words of a list of bits to its single bits and their counts.
part of bits

// The word has all of another's bits from its own lowest one on.
spec fn is_top_of(top: u64, word: u64) -> Bool {
  top == 0 or top == word & ~ones_below(top.trailing_zeros())
}

proof fn clearing_keeps_the_top(top: u64, word: u64) {
  require is_top_of(top, word)
  claim is_top_of(masks.clear_first_set_bit(top), word) by bits
}

proof fn zeros_stay_above(word: u64, used: masks.Lane64, more: u64, taken: Int) {
  require word >> used == 0, 0 < taken <= 64 - used

  spec filled = word | ((more & (u64.max_value() >> (64 - taken))) << used)
  claim used + taken == 64 or filled >> (used + taken) == 0 by bits
}

proof fn clearing_takes_one(word: u64) {
  require word != 0
  claim masks.clear_first_set_bit(word).count_ones() == word.count_ones() - 1
}

proof fn one_more_bit(word: u64, bit: masks.Lane64) {
  spec with_bit = if bit == 63 { word } else { word & ones_below(bit + 1) }
  claim with_bit.count_ones() == (word & ones_below(bit)).count_ones() + Int((word >> bit) & 1 == 1)
}

proof fn halves_add_up(word: u64, bit: masks.Lane64) {
  claim (word & ones_below(bit)).count_ones() + (word & ~ones_below(bit)).count_ones()
    == word.count_ones()
}

proof fn Bits.count_steps(self, at: Int) {
  claim @ones_before(at + 1) == @ones_before(at) + Int(@has(at))

  if 0 <= at < 64 * @words.size {
    one_more_bit(@words[at / 64], at % 64)
    prove ones_in(@words[..at / 64 + 1])
      == ones_in(@words[..at / 64]) + @words[at / 64].count_ones()
  }
}

proof fn Bits.has_no_ones_past_its_end(self) {
  claim every at in @size..64 * @words.size { not @has(at) }
  claim @ones_before(@size) == ones_in(@words)

  @zeros_add_nothing(@size, 64 * @words.size)
}

proof fn Bits.lowest_one_is_next(self, at: Int) {
  require 0 <= at < @size

  spec word = @words[at / 64] >> (at % 64)
  spec zeros = if word == 0 { 64 - at % 64 } else { word.trailing_zeros() }
  claim word == 0 or @has(at + zeros)
  claim every passed in at..at + zeros { not @has(passed) }

  prove at % 64 + zeros + Int(word != 0) <= 64
}

proof fn Bits.lowest_of_top(self, index: Int, top: u64) {
  require 0 <= index < @words.size, top != 0, is_top_of(top, @words[index])

  spec at = 64 * index + top.trailing_zeros()
  claim @position_of(ones_in(@words[..index + 1]) - top.count_ones()) == at < @size

  prove at / 64 == index and at % 64 == top.trailing_zeros()
  unfold @has(at)
  unfold @ones_before(at)
  halves_add_up(@words[index], top.trailing_zeros())
  prove @ones_before(at) == ones_in(@words[..index + 1]) - top.count_ones()
  @is_at_its_position(at)
}

proof fn Bits.next_one_is_at_its_position(self, one: Int, next: Int) {
  require @has(one), one < next <= @size, next == @size or @has(next)
  require every at in one + 1..next { not @has(at) }
  claim next == @position_of(@ones_before(one) + 1)

  @count_steps(one)
  @zeros_add_nothing(one + 1, next)
  found = @position_of(@ones_before(one) + 1)
  if next < @size { @is_at_its_position(next) } else if found < @size { @counts_rise(found, @size) }
}

proof fn Bits.positions_rise(self, rank: Int) {
  require @position_of(rank) < @size
  claim @position_of(rank) < @position_of(rank + 1)

  if @position_of(rank + 1) < @position_of(rank) {
    @counts_rise(@position_of(rank + 1), @position_of(rank))
  }
}
