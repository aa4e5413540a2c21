// The piece is the middle two of four channels.
fn shared(mixed: [F32], first_spectrum: [F32], kept: Int) -> List<F32> {
  share_out(mixed, first_spectrum, [Span { first: 1, end: 3 }], [kept])
}

test "a kept count is shared in proportion to the mixture, and other channels are left alone" {
  expect shared([7.0, 1.0, 3.0, -0.5], [0.25, 0.25, 0.25, 0.25], 8) == [7.0, 2.0, 6.0, -0.5]
  expect shared([7.0, -1.0, 3.0, 0.0], [0.25, 0.25, 0.25, 0.25], 0) == [7.0, 0.0, 0.0, 0.0]
}

test "a mixture that's faint, zero or negative is topped up in the first spectrum's shape" {
  first_spectrum: List<F32> = [0.5, 0.125, 0.375, 0.0]
  expect shared([0.0, 0.5, 0.0, 0.0], first_spectrum, 8) == [0.0, 5.0, 3.0, 0.0]
  expect shared([0.0, 0.0, 0.0, 0.0], first_spectrum, 8) == [0.0, 2.0, 6.0, 0.0]
  expect shared([0.0, -0.25, -0.75, 0.0], first_spectrum, 8) == [0.0, 2.0, 6.0, 0.0]
  expect shared([0.0, 0.0, 0.0, 0.0], [0.0, -0.5, 0.5, 0.0], 8) == [0.0, 0.0, 8.0, 0.0]
}

test "the top-up is even where the first spectrum has nothing" {
  expect shared([0.0, 0.0, 0.0, 0.0], [1.0, 0.0, each(0.0, -0.5), 0.0], 8) == [0.0, 4.0, 4.0, 0.0]
}
