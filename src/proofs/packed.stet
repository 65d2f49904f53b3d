// Follows each bit of a number into a block's words, then its bytes, and back out.
part of packed

spec fn has_word_bit(words: [u64], k: Int) -> Bool {
  opaque

  0 <= k < 64 * words.size and has_bit(words[k / 64], k % 64)
}

spec fn has_byte_bit(bytes: [u8], k: Int) -> Bool {
  opaque

  0 <= k < 8 * bytes.size and has_bit(bytes[k / 8], k % 8)
}

spec fn is_narrow(number: u32, width: Int) -> Bool {
  every bit in width..64 { not has_bit(number, bit) }
}

spec fn are_word_bits(words: [u64], at: Int, width: Int, number: u32) -> Bool {
  every k in at..at + width { has_word_bit(words, k) == has_bit(number, k - at) }
}

spec fn are_byte_bits(bytes: [u8], at: Int, width: Int, number: u32) -> Bool {
  opaque

  is_narrow(number, width)
    and every k in at..at + width { has_byte_bit(bytes, k) == has_bit(number, k - at) }
}

spec fn holds_block(bytes: [u8], block: [u32]) -> Bool {
  opaque

  width = bytes.size / 8
  every i, number in block { are_byte_bits(bytes, i * width, width, number) }
}

proof fn fits_its_width(number: u32, all_bits: u32) {
  require number & all_bits == number
  claim is_narrow(number, all_bits.bit_width())
}

proof fn bytes_have_the_bits(word: u64, bit: Int) {
  require 0 <= bit < 64
  claim has_bit(word, bit) == has_bit(byte_of(word, bit / 8), bit % 8) by bits
}

proof fn loaded_word_has_bit(bytes: [u8], at: Int, bit: Int) {
  require 0 <= at <= bytes.size - 8, 0 <= bit < 64
  claim has_bit(word_at(bytes, at), bit) == has_byte_bit(bytes, 8 * at + bit)

  bytes_have_the_bits(word_at(bytes, at), bit)
}

proof fn bytes_hold_the_block(bytes: [u8], words: [u64], width: Int, block: [u32]) {
  require 0 <= width < words.size, bytes.size == 8 * width, block.size <= block_size
  require every i in 0..width { word_at(bytes, 8 * i) == words[i] }
  require every i, number in block {
    is_narrow(number, width) and are_word_bits(words, i * width, width, number)
  }

  claim holds_block(bytes, block)

  prove every k in 0..64 * width { has_byte_bit(bytes, k) == has_word_bit(words, k) } by {
    loaded_word_has_bit(bytes, 8 * (k / 64), k % 64)
  }
}

proof fn field_is_the_number(bytes: [u8], start: Int, width: Int, block: [u32], i: Int) {
  require start >= 0, 0 <= width <= max_width, 8 * (start + width) + padding <= bytes.size
  require holds_block(bytes[8 * start..8 * (start + width)], block),
    0 <= i < block.size <= block_size
  claim field(bytes, start, width, i) == block[i]

  own = bytes[8 * start..8 * (start + width)]
  first = i * width
  prove are_byte_bits(own, first, width, block[i])
  at = 8 * start + first / 8
  prove every bit in 0..64 {
    has_bit(field(bytes, start, width, i), bit) == has_bit(block[i], bit)
  } by {
    if bit < width { loaded_word_has_bit(bytes, at, first % 8 + bit) }
  }
}
