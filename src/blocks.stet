// Stores a series of numbers in blocks of 16, each with only as many bits as its largest needs.
//
// A block is one byte that gives the width in bits, and then 16 numbers of that width, lowest bit
// first. That's always a whole number of bytes. A series is padded with zeros to fill its last
// block, and doesn't record its own length.

part proofs/blocks

import leb128
import cursor/low_bits { bit_at, number_at }

pub const block_size = 16

// A number this wide can still be read with one 64-bit load, wherever in a byte it starts.
pub const max_width = 56

pub type Width = Int where 0 <= it <= max_width

// The bytes that stand for a series.
pub spec fn series_bytes(numbers: [u64]) -> [u8] {
  decreases numbers.size

  if numbers.size == 0 { return [] }
  count = min(block_size, numbers.size)
  block_bytes(numbers[..count]) + series_bytes(numbers[count..])
}

pub spec fn fit_in(numbers: [u64], width: Int) -> Bool {
  0 <= width <= max_width and every number in numbers { number < 1 << width }
}

// Whether the bytes have this series at `at`, and none of its numbers is wider than `widest`.
pub spec fn has_series(bytes: [u8], at: Int, numbers: [u64], widest: Int) -> Bool {
  fit_in(numbers, widest) and appears_at(bytes, series_bytes(numbers), at)
}

pub spec fn widened(counts: [u16]) -> [u64] { counts.map(count => u64(count)) }

fn width_of(block: [u64]) -> Width {
  claim result == width_needed(block)

  var bits = u64(0)
  for i, number in block {
    invariant bits == union_of(block[..i])

    bits |= number
  }

  bits.bit_width()
}

fn stored_size(width: Width) -> Size { 1 + 2 * width }

fn block_at(numbers: [u64], first: Size) -> [u64] {
  numbers[first..min(first + block_size, numbers.size)]
}

pub fn put(edit out: List<u8>, numbers: [u64]) {
  claim out == old out + series_bytes(numbers)

  var first: Size = 0
  while first < numbers.size {
    invariant out + series_bytes(numbers[first..]) == old out + series_bytes(numbers)

    block = block_at(numbers, first)
    put_block(edit out, block)
    first += block.size
  }
}

inline fn put_block(edit out: List<u8>, block: [u64]) {
  proved require block.size <= block_size
  claim out == old out + block_bytes(block)

  width = width_of(block)
  var bytes = [u8(0); 2 * max_width + 8]
  for i, number in block {
    bit = i * width
    spec before = bytes
    bytes.store_le64(bit / 8, bytes.load_le64(bit / 8) | (number << (bit % 8)))
    proof one_more_is_held(before, bytes, block, width, i)
  }

  proof all_are_held(bytes, block, width)
  out.push(u8(width))
  out.extend(bytes[..2 * width])
}

// Returns how many bytes `put` would write.
pub fn size_of(numbers: [u64]) -> Size {
  claim result == series_bytes(numbers).size

  var size = 0, first: Size = 0
  while first < numbers.size {
    invariant size + series_bytes(numbers[first..]).size == series_bytes(numbers).size

    block = block_at(numbers, first)
    size += stored_size(width_of(block))
    first += block.size
  }

  size
}

// The same for a spectrum's counts. Choosing the basis asks this of nearly every pixel.
pub simd fn size_of_counts(counts: [u16]) -> Size {
  spec numbers = widened(counts)

  claim result == series_bytes(numbers).size

  var size = 0, at: Size = 0
  while at + block_size <= counts.size {
    invariant size + series_bytes(numbers[at..]).size == series_bytes(numbers).size

    var bits = u16(0)
    for k in 0..block_size {
      invariant u64(bits) == union_of(numbers[at..at + k])

      bits |= counts[at + k]
    }

    size += stored_size(u64(bits).bit_width())
    at += block_size
  }

  if at < counts.size { size += size_of(counts[at..].map(count => u64(count))) }
  size
}

// Returns where a series of `count` numbers ends. Returns none if the bytes end first, or if a
// block is wider than `widest`.
pub fn end_of(bytes: [u8], start: Size, count: Size, widest: Width) -> Size? {
  claim never panics
  claim if result is some(end) { start <= end <= bytes.size }
  claim every numbers: List<u64> {
    if numbers.size == count and has_series(bytes, start, numbers, widest) {
      result is some(end) and end == start + series_bytes(numbers).size
    }
  }

  if start > bytes.size { return none }
  var at = start, first = 0
  while first < count {
    // If a series was written here, the reader is at the start of one of its blocks.
    invariant every numbers: List<u64> {
      if numbers.size == count and has_series(bytes, start, numbers, widest) {
        has_rest(bytes, start, at, numbers, first)
      }
    }

    proof written_block_is_next(bytes, start, at, first, widest)

    width = try bytes.get(at)
    if width > widest or stored_size(width) > bytes.size - at { return none }
    at += stored_size(width)
    first = min(first + block_size, count)
  }

  at
}

// Reads a series, and moves `at` past it.
pub fn read(bytes: [u8], edit at: Size, count: Size) -> List<u64> {
  require end_of(bytes, at, count, max_width) is not none
  claim result.size == count
  claim every written: List<u64> {
    if written.size == count and has_series(bytes, old at, written, max_width) {
      result == written and at == old at + series_bytes(written).size
    }
  }

  var numbers = List.filled(count.round_up(block_size), u64(0)), first = 0
  while first < count {
    invariant every written: List<u64> {
      if written.size == count and has_series(bytes, old at, written, max_width) {
        has_rest(bytes, old at, at, written, first) and numbers[..first] == written[..first]
      }
    }

    proof written_block_is_next(bytes, old at, at, first, max_width)
    read_block(bytes, edit at, edit numbers[first..first + block_size])
    first = min(first + block_size, count)
  }

  numbers.truncate(count)
  numbers
}

inline fn read_block(bytes: [u8], edit at: Size, edit numbers: [u64]) {
  require numbers.size == block_size
  claim old at < bytes.size and at == old at + 1 + 2 * bytes[old at]
  claim every i in 0..block_size { numbers[i] == number_in(bytes, old at, i) }

  width: Width = bytes[at]
  var padded = [u8(0); 2 * max_width + 8]
  padded[..2 * width].copy_from(bytes[at + 1..at + stored_size(width)])

  mask = (u64(1) << width) - 1
  for i in 0..block_size {
    bit = i * width
    numbers[i] = (padded.load_le64(bit / 8) >> (bit % 8)) & mask
    proof load_has_number(bytes, at, padded, width, i)
  }

  at += stored_size(width)
}

// Codes each value by its difference from the one before, so that a smooth series is narrow.
pub spec fn differences(values: [Int]) -> [u64] {
  range_list(0, values.size).map(i => code_of(values[i] - (values.get(i - 1) else 0)))
}

spec fn code_of(difference: Int) -> u64 {
  u64.of(if difference < 0 { -2 * difference - 1 } else { 2 * difference }) else 0
}

pub spec fn are_within(values: [Int], limit: Int) -> Bool {
  every value in values { -limit <= value <= limit }
}

pub fn to_differences(values: [Int]) -> List<u64> {
  claim result == differences(values)

  List.filled_by(
    values.size,
    i => leb128.zigzag(values[i] - if i == 0 { 0 } else { values[i - 1] }),
  )
}

pub fn from_differences(codes: [u64]) -> List<Int> {
  claim every coded: List<Int> {
    if are_within(coded, 1 << 53) and codes == differences(coded) { result == coded }
  }

  var values = List.filled(codes.size, 0), value = 0
  for i, code in codes {
    invariant every coded: List<Int> {
      if are_within(coded, 1 << 53) and codes == differences(coded) {
        value == (coded.get(i - 1) else 0) and every j in 0..i { values[j] == coded[j] }
      }
    }

    proof written_code_reads_back(codes, i)

    value += leb128.from_zigzag(code)
    values[i] = value
  }

  values
}
