fn stored(numbers: [u64]) -> List<u8> {
  var out = List<u8>()
  put(edit out, numbers)
  out
}

test "a block, worked by hand" {
  expect stored([]) == []
  expect stored([0, 0, 0]) == [0]
  expect stored([1, 2, 3, 0, 2]) == [2, 0b00_11_10_01, 0b10, 0, 0]
}

test "a series reads back, at every width and on both sides of a block's edge" {
  width = each(0..=max_width)
  count = each(1, 15, 16, 17, 40)
  largest = (u64(1) << width) - 1
  numbers = List.filled_by(count, i => largest / u64(1 + i % 5))
  bytes = stored(numbers)

  var at: Size = 0
  expect read(bytes, edit at, count) == numbers
  expect at == bytes.size and size_of(numbers) == bytes.size
  expect end_of(bytes, 0, count, width) == bytes.size
}

test "the size of counts is what storing them takes" (counts: List<u16>, repeats: u8) {
  spectrum = List.filled(repeats % 8, counts).flatten()
  expect size_of_counts(spectrum) == stored(spectrum.map(count => u64(count))).size
}

test "a series that's cut short or too wide has no end" {
  bytes = stored(List.filled(20, u64(5)))
  expect end_of(bytes[..each(0..bytes.size)], 0, 20, 3) is none
  expect end_of(bytes, 0, 20, 2) is none
}

test "differences read back" (numbers: List<i32>) {
  values = numbers.map(number => Int(number))
  expect from_differences(to_differences(values)) == values
}

expect to_differences([3, 2, 4, 4]) == [6, 1, 4, 0]
