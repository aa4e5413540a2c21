import ../tests/helpers/cubes { Cube }

fn numbered(pixels: Int, channels: Int) -> Cube {
  shape = Shape { width: pixels, height: 1, channels }
  Cube.of(shape, (pixel, channel) => u16.wrap(pixel * 257 + channel))
}

test "each pass sees every count once, in order" {
  cube = numbered(each(1, 255, 256, 257, 4096, 4097, 9000), 3)
  var scan = Scan.new(cube.shape)
  for _ in 0..2 {
    var seen = List<u16>()
    scan.pass(
      (first, edit counts) => cube.read(first, edit counts),
      (first, counts) => (first, copy counts),
      (take tile) => {
        expect tile.0 * 3 == seen.size
        seen.extend(tile.1)
      },
    )

    expect seen == cube.counts
  }
}

test "the sum spectrum is exact, beyond 32 bits" {
  var scan = Scan.new(Shape { width: 300, height: 300, channels: 2 })
  expect scan.sum_spectrum((_, edit counts) => counts.fill(65_535))
    == [5_898_150_000, 5_898_150_000]
}

test "the sum spectrum keeps its channels apart" {
  cube = numbered(700, 37)
  var scan = Scan.new(cube.shape)
  expect scan.sum_spectrum((first, edit counts) => cube.read(first, edit counts)) == cube.totals()
}

test "one changed count is noticed, wherever it is" (place: u16, change: u16) {
  var cube = numbered(300, 5), scan = Scan.new(cube.shape)
  _ = scan.sum_spectrum((first, edit counts) => cube.read(first, edit counts))

  cube.counts[Int(place) % 1500] ^= max(change, 1)
  expect scan.sum_spectrum(
    (first, edit counts) => cube.read(first, edit counts)
  ) fails ScanChanged {}
}

test "a change is noticed in any batch, even if it only swaps two pixels or two tiles" {
  var cube = numbered(9000, 3), scan = Scan.new(cube.shape)
  _ = scan.sum_spectrum((first, edit counts) => cube.read(first, edit counts))

  start = 3 * each(0, 4096, 8192)
  size = 3 * each(1, 256)
  for at in start..start + size { cube.counts.swap(at, at + size) }
  expect scan.sum_spectrum(
    (first, edit counts) => cube.read(first, edit counts)
  ) fails ScanChanged {}
}
