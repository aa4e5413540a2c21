// The numbers are small and whole, so that floats hold every product and sum exactly.
test "a group's products match plain loops, even if it isn't full" {
  channels = each(1, 5, 40)
  pixels = each(1..=group_pixels)
  counts = List.filled_by(pixels * channels, at => u16(at * 7 % 23))
  vectors =
    List.filled_by(lanes, lane => List.filled_by(channels, c => F64((lane * 3 + c) % 11 - 5)))

  var group = Group.new(channels), rows = to_rows(vectors, channels)
  group.load(List.filled(group_pixels * channels, u16(9)))
  group.load(counts)
  scores = group.scores(rows)
  group.add_to(edit rows, scores)

  for lane, vector in vectors {
    var expected = copy vector
    for pixel, spectrum in counts.chunks(channels).list() {
      var score = 0.0
      for c, count in spectrum { score += F64(count) * vector[c] }
      for c, count in spectrum { expected[c] += F64(count) * score }
      expect F64(scores[pixel][lane]) == score
    }

    expect rows.map(row => F64(row[lane])) == expected
  }
}
