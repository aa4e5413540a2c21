// What a block's bytes are, bit by bit, and why the shifts and masks agree with that.

part of blocks

// Has each bit that any of the numbers has.
spec fn union_of(numbers: [u64]) -> u64 {
  last = numbers.last() else return 0
  union_of(numbers[..numbers.size - 1]) | last
}

spec fn width_needed(block: [u64]) -> Int {
  claim 0 <= result <= 64

  union_of(block).bit_width()
}

// Counts through the first number's `width` bits, then the second's, and so on.
spec fn bit_of(block: [u64], width: Int, position: Int) -> Int {
  opaque

  claim 0 <= result <= 1

  if width <= 0 or position < 0 { return 0 }
  Int(has_bit(block.get(position / width) else 0, position % width))
}

spec fn byte_in(block: [u64], width: Int, at: Int) -> u8 {
  opaque

  u8(
    bit_of(block, width, 8 * at)
      + 2 * bit_of(block, width, 8 * at + 1)
      + 4 * bit_of(block, width, 8 * at + 2)
      + 8 * bit_of(block, width, 8 * at + 3)
      + 16 * bit_of(block, width, 8 * at + 4)
      + 32 * bit_of(block, width, 8 * at + 5)
      + 64 * bit_of(block, width, 8 * at + 6)
      + 128 * bit_of(block, width, 8 * at + 7)
  )
}

spec fn block_bytes(block: [u64]) -> [u8] {
  opaque

  claim result.size == 1 + 2 * width_needed(block), result[0] == width_needed(block)

  width = width_needed(block)
  [u8(width)] + range_list(0, 2 * width).map(at => byte_in(block, width, at))
}

// Whether the bytes have the bits of the first `count` numbers, and then only zeros.
spec fn holds_first(bytes: [u8], block: [u64], width: Int, count: Int) -> Bool {
  every position in 0..8 * bytes.size {
    bit_at(bytes, position)
      == if position < count * width { bit_of(block, width, position) } else { 0 }
  }
}

proof fn union_has(numbers: [u64], i: Int) {
  require 0 <= i < numbers.size
  claim numbers[i] & ~union_of(numbers) == 0
  decreases numbers.size

  if i < numbers.size - 1 { union_has(numbers[..numbers.size - 1], i) }
}

proof fn part_is_no_wider(number: u64, union: u64, k: Int) {
  require number & ~union == 0, union.bit_width() <= k < 64
  claim not has_bit(number, k) by bits
}

proof fn number_fits(block: [u64], i: Int) {
  require 0 <= i < block.size
  claim every k in width_needed(block)..64 { not has_bit(block[i], k) } by {
    union_has(block, i)
    part_is_no_wider(block[i], union_of(block), k)
  }
}

proof fn one_more_is_held(before: [u8], after: [u8], block: [u64], width: Int, i: Int) {
  spec at = i * width / 8
  spec shift = i * width % 8

  require 0 <= i < block.size, width == width_needed(block), width <= max_width
  require before.size == after.size, at + 8 <= before.size, holds_first(before, block, width, i)
  require has_le64(after, at, before.load_le64(at) | (block[i] <<% shift))
  require every j in 0..before.size { at <= j < at + 8 or after[j] == before[j] }

  claim holds_first(after, block, width, i + 1)

  word = before.load_le64(at)
  low_bits.load_matches(before, at)
  low_bits.stored_word_matches(word | (block[i] <<% shift), after, at)
  number_fits(block, i)
  prove every position in 0..8 * after.size {
    bit_at(after, position)
      == if position < i * width + width { bit_of(block, width, position) } else { 0 }
  } by {
    k = position - 8 * at
    if 0 <= k < 64 {
      prove Int(has_bit(word | (block[i] <<% shift), k)) == bit_at(after, position)
    } else {
      prove after[position / 8] == before[position / 8]
    }
  }
}

proof fn byte_is_its_bits(bytes: [u8], at: Int) {
  require 0 <= at < bytes.size
  claim bytes[at]
    == bit_at(bytes, 8 * at)
      + 2 * bit_at(bytes, 8 * at + 1)
      + 4 * bit_at(bytes, 8 * at + 2)
      + 8 * bit_at(bytes, 8 * at + 3)
      + 16 * bit_at(bytes, 8 * at + 4)
      + 32 * bit_at(bytes, 8 * at + 5)
      + 64 * bit_at(bytes, 8 * at + 6)
      + 128 * bit_at(bytes, 8 * at + 7)
}

proof fn all_are_held(bytes: [u8], block: [u64], width: Int) {
  require width == width_needed(block), 2 * width <= bytes.size
  require holds_first(bytes, block, width, block.size)
  claim block_bytes(block) == [u8(width)] + bytes[..2 * width]

  prove every position in 0..8 * bytes.size {
    bit_at(bytes, position) == bit_of(block, width, position)
  }

  prove every at in 0..2 * width { bytes[at] == byte_in(block, width, at) }
}

// ## Reading

// One of the numbers in the block that starts at `at`.
spec fn number_in(bytes: [u8], at: Int, i: Int) -> Int {
  opaque

  width = Int(bytes.get(at) else 0)
  number_at(bytes, 8 * (at + 1) + i * width, width)
}

proof fn load_has_number(bytes: [u8], at: Int, padded: [u8], width: Int, i: Int) {
  require 0 <= at, 0 <= width <= max_width, at + 1 + 2 * width <= bytes.size, width == bytes[at]
  require padded.size == 2 * max_width + 8, padded[..2 * width] == bytes[at + 1..at + 1 + 2 * width]
  require 0 <= i < block_size
  claim (padded.load_le64(i * width / 8) >> (i * width % 8)) & ((u64(1) << width) - 1)
    == number_in(bytes, at, i)

  bit = i * width
  low_bits.shifted_load_matches(padded, bit)
  low_bits.field_is_number(padded.load_le64(bit / 8) >> (bit % 8), padded, bit, 0, width)
  low_bits.slice_has_same_number(padded, 0, 2 * width, bit, width)
  low_bits.slice_has_same_number(bytes, at + 1, at + 1 + 2 * width, bit, width)
}

proof fn byte_has_bit(bytes: [u8], at: Int, block: [u64], width: Int, j: Int, k: Int) {
  require 0 <= at < bytes.size, 0 <= k < 8, bytes[at] == byte_in(block, width, j)
  claim bit_at(bytes, 8 * at + k) == bit_of(block, width, 8 * j + k)

  byte_is_its_bits(bytes, at)
  unfold byte_in(block, width, j)
}

proof fn mask_keeps_number(number: u64, union: u64) {
  require number & ~union == 0, union.bit_width() <= max_width
  claim number & ((u64(1) <<% union.bit_width()) -% 1) == number by bits
}

proof fn number_reads_back(bytes: [u8], at: Int, block: [u64], i: Int) {
  require appears_at(bytes, block_bytes(block), at), width_needed(block) <= max_width
  require 0 <= i < block.size <= block_size
  claim number_in(bytes, at, i) == block[i]

  width = width_needed(block)
  prove 0 <= i * width and i * width + width <= 16 * width
  prove every k in 0..width {
    Int(has_bit(block[i], k)) == bit_at(bytes, 8 * (at + 1) + i * width + k)
  } by {
    position = i * width + k
    prove block_bytes(block)[1 + position / 8] == byte_in(block, width, position / 8) by {
      unfold block_bytes(block)
    }

    byte_has_bit(bytes, at + 1 + position / 8, block, width, position / 8, position % 8)
  }

  low_bits.field_is_number(block[i], bytes, 8 * (at + 1) + i * width, 0, width)
  union_has(block, i)
  mask_keeps_number(block[i], union_of(block))
}

proof fn union_of_two_fits(a: u64, b: u64, width: Int) {
  require 0 <= width <= max_width, a < 1 << width, b < 1 << width
  claim (a | b) < 1 << width and (a | b).bit_width() <= width by bits
}

proof fn union_fits(numbers: [u64], width: Int) {
  require fit_in(numbers, width)
  claim union_of(numbers) < 1 << width and width_needed(numbers) <= width
  decreases numbers.size

  if numbers.last() is some(last) {
    union_fits(numbers[..numbers.size - 1], width)
    union_of_two_fits(union_of(numbers[..numbers.size - 1]), last, width)
  }
}

// Whether a reader that began at `start`, and is now at `at`, has the numbers from `first` on left.
spec fn has_rest(bytes: [u8], start: Int, at: Int, numbers: [u64], first: Int) -> Bool {
  0 <= first <= numbers.size
    and appears_at(bytes, series_bytes(numbers[first..]), at)
    and at + series_bytes(numbers[first..]).size == start + series_bytes(numbers).size
}

pub proof fn both_appear(bytes: [u8], a: [u8], b: [u8], at: Int) {
  require appears_at(bytes, a + b, at)
  claim appears_at(bytes, a, at) and appears_at(bytes, b, at + a.size)
}

proof fn next_block(bytes: [u8], start: Int, at: Int, numbers: [u64], first: Int, widest: Int) {
  spec end = min(first + block_size, numbers.size)

  require fit_in(numbers, widest), has_rest(bytes, start, at, numbers, first), first < numbers.size

  claim 0 <= at < bytes.size and bytes[at] <= widest
  claim has_rest(bytes, start, at + 1 + 2 * bytes[at], numbers, end)
  claim every i in first..end { numbers[i] == number_in(bytes, at, i - first) } by {
    number_reads_back(bytes, at, numbers[first..end], i - first)
  }

  block = numbers[first..end]
  union_fits(block, widest)
}

proof fn code_reads_back(code: u64, difference: Int) {
  require -(1 << 54) <= difference <= 1 << 54, code == code_of(difference)
  claim leb128.from_zigzag(code) == difference
}

// ## The same facts as a reader uses them, for whichever series may have been written

proof fn written_block_is_next(bytes: [u8], start: Int, at: Int, first: Int, widest: Int) {
  claim every numbers: List<u64> {
    if fit_in(numbers, widest)
        and has_rest(bytes, start, at, numbers, first)
        and first < numbers.size {
      end = min(first + block_size, numbers.size)
      0 <= at < bytes.size
        and bytes[at] <= widest
        and has_rest(bytes, start, at + 1 + 2 * bytes[at], numbers, end)
        and every i in first..end { numbers[i] == number_in(bytes, at, i - first) }
    }
  } by {
    next_block(bytes, start, at, numbers, first, widest)
  }
}

proof fn written_code_reads_back(codes: [u64], i: Int) {
  require 0 <= i < codes.size
  claim every coded: List<Int> {
    if are_within(coded, 1 << 53) and codes == differences(coded) {
      leb128.from_zigzag(codes[i]) == coded[i] - (coded.get(i - 1) else 0)
    }
  } by {
    code_reads_back(codes[i], coded[i] - (coded.get(i - 1) else 0))
  }
}
