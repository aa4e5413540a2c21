// Stores a series of numbers in blocks of 16, each with only as many bits as its largest needs.
//
// A block is one byte that gives the width in bits, and then 16 numbers of that width, lowest bit
// first. That's always a whole number of bytes. A series is padded with zeros to fill its last
// block, and doesn't record its own length.

import leb128

pub const block_size = 16

// A number this wide can still be read with one 64-bit load, wherever in a byte it starts.
pub const max_width = 56

pub type Width = Int where 0 <= it <= max_width

fn width_of(block: [u64]) -> Width {
  var bits = u64(0)
  for number in block { bits |= number }
  bits.bit_width()
}

fn stored_size(width: Width) -> Size { 1 + 2 * width }

pub fn put(edit out: List<u8>, numbers: [u64]) {
  for block in numbers.chunks(block_size) {
    width = width_of(block)
    var bytes = [u8(0); 2 * max_width + 8]
    for i, number in block {
      bit = i * width
      bytes.store_le64(bit / 8, bytes.load_le64(bit / 8) | (number << (bit % 8)))
    }

    out.push(u8(width))
    out.extend(bytes[..2 * width])
  }
}

// Returns how many bytes `put` would write.
pub fn size_of(numbers: [u64]) -> Size {
  var size = 0
  for block in numbers.chunks(block_size) { size += stored_size(width_of(block)) }
  size
}

// The same for a spectrum's counts. Choosing the basis asks this of nearly every pixel.
pub simd fn size_of_counts(counts: [u16]) -> Size {
  tested claim result == size_of(counts.map(count => u64(count)))

  var size = 0, at: Size = 0
  while at + block_size <= counts.size {
    var bits = u16(0)
    for k in 0..block_size { bits |= counts[at + k] }
    size += stored_size(u64(bits).bit_width())
    at += block_size
  }

  if at < counts.size { size += size_of(counts[at..].map(count => u64(count))) }
  size
}

// Returns where a series of `count` numbers ends. Returns none if the bytes end first, or if a
// block is wider than `widest`.
pub fn end_of(bytes: [u8], start: Size, count: Size, widest: Width) -> Size? {
  claim never panics
  claim if result is some(end) { start <= end <= bytes.size }

  if start > bytes.size { return none }
  var at = start
  for _ in 0..count by block_size {
    width = try bytes.get(at)
    if width > widest or stored_size(width) > bytes.size - at { return none }
    at += stored_size(width)
  }

  at
}

// Reads a series, and moves `at` past it.
pub fn read(bytes: [u8], edit at: Size, count: Size) -> List<u64> {
  require end_of(bytes, at, count, max_width) is not none

  var numbers = List.filled(count.round_up(block_size), u64(0))
  var padded = [u8(0); 2 * max_width + 8]
  for first in 0..count by block_size {
    width: Width = bytes[at]
    padded[..2 * width].copy_from(bytes[at + 1..at + stored_size(width)])
    at += stored_size(width)

    mask = (u64(1) << width) - 1
    for i in 0..block_size {
      bit = i * width
      numbers[first + i] = (padded.load_le64(bit / 8) >> (bit % 8)) & mask
    }
  }

  numbers.truncate(count)
  numbers
}

// Codes each value by its difference from the one before, so that a smooth series is narrow.
pub fn to_differences(values: [Int]) -> List<u64> {
  List.filled_by(
    values.size,
    i => leb128.zigzag(values[i] - if i == 0 { 0 } else { values[i - 1] }),
  )
}

pub fn from_differences(codes: [u64]) -> List<Int> {
  var values = List.filled(codes.size, 0), value = 0
  for i, code in codes {
    value += leb128.from_zigzag(code)
    values[i] = value
  }

  values
}
