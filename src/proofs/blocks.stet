// What a block's bytes are, bit by bit, and why the shifts and masks agree with that.

part of blocks

// Has each bit that any of the numbers has.
spec fn union_of(numbers: [u64]) -> u64 {
  last = numbers.last() else return 0
  union_of(numbers[..numbers.size - 1]) | last
}

spec fn width_needed(block: [u64]) -> Int {
  claim 0 <= result <= 64

  union_of(block).bit_width()
}

// Counts through the first number's `width` bits, then the second's, and so on.
spec fn bit_of(block: [u64], width: Int, position: Int) -> Int {
  opaque

  claim 0 <= result <= 1

  if width <= 0 or position < 0 { return 0 }
  Int(has_bit(block.get(position / width) else 0, position % width))
}

spec fn byte_in(block: [u64], width: Int, at: Int) -> u8 {
  opaque

  u8(
    bit_of(block, width, 8 * at)
      + 2 * bit_of(block, width, 8 * at + 1)
      + 4 * bit_of(block, width, 8 * at + 2)
      + 8 * bit_of(block, width, 8 * at + 3)
      + 16 * bit_of(block, width, 8 * at + 4)
      + 32 * bit_of(block, width, 8 * at + 5)
      + 64 * bit_of(block, width, 8 * at + 6)
      + 128 * bit_of(block, width, 8 * at + 7)
  )
}

spec fn block_bytes(block: [u64]) -> [u8] {
  opaque

  claim result.size == 1 + 2 * width_needed(block), result[0] == width_needed(block)

  width = width_needed(block)
  [u8(width)] + range_list(0, 2 * width).map(at => byte_in(block, width, at))
}

// Whether the bytes have the bits of the first `count` numbers, and then only zeros.
spec fn holds_first(bytes: [u8], block: [u64], width: Int, count: Int) -> Bool {
  every position in 0..8 * bytes.size {
    bit_at(bytes, position)
      == if position < count * width { bit_of(block, width, position) } else { 0 }
  }
}

proof fn bit_of_number(block: [u64], width: Int, i: Int, k: Int) {
  require 0 <= i, 0 <= k < width
  claim bit_of(block, width, i * width + k) == Int(has_bit(block.get(i) else 0, k))

  prove (i * width + k) / width == i and (i * width + k) % width == k

  unfold bit_of(block, width, i * width + k)
}

proof fn union_has(numbers: [u64], i: Int) {
  require 0 <= i < numbers.size
  claim numbers[i] & ~union_of(numbers) == 0
  decreases numbers.size

  if i < numbers.size - 1 { union_has(numbers[..numbers.size - 1], i) }
}

proof fn part_is_no_wider(number: u64, union: u64, k: Int) {
  require number & ~union == 0, union.bit_width() <= k < 64
  claim not has_bit(number, k) by bits
}

proof fn number_fits(block: [u64], i: Int) {
  require 0 <= i < block.size
  claim every k in width_needed(block)..64 { not has_bit(block[i], k) } by {
    union_has(block, i)
    part_is_no_wider(block[i], union_of(block), k)
  }
}

proof fn merged_bit(word: u64, number: u64, shift: Int, k: Int) {
  require 0 <= shift < 8, 0 <= k < 64
  claim has_bit(word | (number <<% shift), k)
    == (has_bit(word, k) or k >= shift and has_bit(number, k - shift)) by bits
}

proof fn one_more_is_held(before: [u8], after: [u8], block: [u64], width: Int, i: Int) {
  spec at = i * width / 8
  spec shift = i * width % 8

  require 0 <= i < block.size, width == width_needed(block), width <= max_width
  require before.size == after.size, at + 8 <= before.size, holds_first(before, block, width, i)
  require has_le64(after, at, before.load_le64(at) | (block[i] <<% shift))
  require every j in 0..before.size { at <= j < at + 8 or after[j] == before[j] }

  claim holds_first(after, block, width, i + 1)

  word = before.load_le64(at)
  low_bits.load_matches(before, at)
  low_bits.stored_word_matches(word | (block[i] <<% shift), after, at)
  number_fits(block, i)
  prove every position in 0..8 * after.size {
    bit_at(after, position)
      == if position < i * width + width { bit_of(block, width, position) } else { 0 }
  } by {
    k = position - 8 * at
    if 0 <= k < 64 {
      merged_bit(word, block[i], shift, k)
      prove Int(has_bit(word, k)) == bit_at(before, position)
      prove Int(has_bit(word | (block[i] <<% shift), k)) == bit_at(after, position)
      if 0 <= k - shift < width { bit_of_number(block, width, i, k - shift) }
    } else {
      prove after[position / 8] == before[position / 8]
      prove bit_at(after, position) == bit_at(before, position)
    }
  }
}

proof fn byte_is_its_bits(bytes: [u8], at: Int) {
  require 0 <= at < bytes.size
  claim bytes[at]
    == bit_at(bytes, 8 * at)
      + 2 * bit_at(bytes, 8 * at + 1)
      + 4 * bit_at(bytes, 8 * at + 2)
      + 8 * bit_at(bytes, 8 * at + 3)
      + 16 * bit_at(bytes, 8 * at + 4)
      + 32 * bit_at(bytes, 8 * at + 5)
      + 64 * bit_at(bytes, 8 * at + 6)
      + 128 * bit_at(bytes, 8 * at + 7)

  low_bits.byte_is_number(bytes, at)
  unfold number_at(bytes, 8 * at, 8) 9
}

proof fn padding_is_zero(block: [u64], width: Int, position: Int) {
  require 0 <= width, block.size * width <= position
  claim bit_of(block, width, position) == 0

  if width > 0 { prove position / width >= block.size }
  unfold bit_of(block, width, position)
}

proof fn all_are_held(bytes: [u8], block: [u64], width: Int) {
  require width == width_needed(block), 2 * width <= bytes.size
  require holds_first(bytes, block, width, block.size)
  claim block_bytes(block) == [u8(width)] + bytes[..2 * width]

  prove every position in 0..8 * bytes.size {
    bit_at(bytes, position) == bit_of(block, width, position)
  } by {
    if position >= block.size * width { padding_is_zero(block, width, position) }
  }

  prove every at in 0..2 * width { bytes[at] == byte_in(block, width, at) } by {
    byte_is_its_bits(bytes, at)
    unfold byte_in(block, width, at)
  }

  unfold block_bytes(block)
}
