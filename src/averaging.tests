import random
import ../tests/plain

test "each pixel has the plain mean of its square, however that's cut off" (seed: u32) {
  var rng = random.new(Int(seed))
  (width, height, radius) = (1 + rng.below(14), 1 + rng.below(14), 1 + rng.below(1 << rng.below(6)))

  // Some counts are negative, and some repeat.
  counts = List.filled_by(width * height, _ => if rng.below(2) == 0 { 0.1 } else { rng.normal() })
  means = square_means(counts, width, height, radius)

  expect means.size == counts.size
  for pixel, shown in means {
    expect (shown - plain.square_mean(counts, width, pixel, radius)).abs() <= 1e-12
  }
}

test "a square is cut off at both ends of a long row or column" {
  (width, height) = each((70, 2), (2, 70))
  radius = each(1..=32)
  counts = List.filled_by(140, pixel => F64(pixel * pixel % 17))
  for pixel, shown in square_means(counts, width, height, radius) {
    expect (shown - plain.square_mean(counts, width, pixel, radius)).abs() <= 1e-12
  }
}

test "a flat map stays exactly flat, even if its count doesn't add up exactly" {
  counts = List.filled(9 * 7, each(0.0, 0.1, -0.7, 10.3, 4_294_901_760.1))
  expect square_means(counts, 9, 7, each(1, 2, 3, 32)) == counts
}

test "a blinding pixel leaves no trace out of its reach" {
  var counts = List.filled_by(12 * 12, pixel => F64(pixel % 7) / 1000.0)
  before = square_means(counts, 12, 12, 2)
  counts[12 + 1] = 4_294_901_760.0
  for pixel, shown in square_means(counts, 12, 12, 2) {
    expect (shown == before[pixel]) == (pixel % 12 > 3 or pixel / 12 > 3)
  }
}
